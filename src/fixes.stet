// Decides which of a catalog's translations get new numbers.
import io
import ./asking
import ./catalog { Entry, Form }
import ./choices { Question }
import ./compare { Original }
import ./matching
import ./memory { Memory }
import ./messages { Message }
import ./repairs
import ./rewrite { Change }
import ./strings { quote }
import ./verdicts { Comparison, Standing }

// Picks out one translation, in a way that a save doesn't change.
pub data Spot { real_path: Text, line: Int, context: Text?, singular: Text, keyword: Text }

// What --ask carries from one question to the next, and from file to file.
pub data Session {
  memory: Memory = Memory {},
  has_input_ended: Bool = false,
  real_path: Text = "",        // of the file that she's being asked about
  skipped: Set<Spot> = Set(),  // These come up again if their file is named twice.
}

fn Session.spot(self, entry: Entry, form: Form) -> Spot {
  Spot {
    real_path: @real_path,
    line: form.line,
    context: entry.context,
    singular: entry.singular,
    keyword: form.keyword,
  }
}

// What the run does before it reports.
pub type Mode = check | fix | ask(Session)

// Returns the translation as she numbers it, now or earlier, or none if the choice stays open.
fn Session.settle(
  edit self,
  file_name: Str,
  entry: Entry,
  form: Form,
  original: Original,
  translation: Message,
  question: Question,
) -> Message? {
  claim if succeeds and result is some(numbered) {
    repairs.is_valid_numbering(original, translation, numbered)
  }

  // The text is her answer to this question, or else one that she gave before on this topic.
  spec topic = memory.topic(original, translation, question)
  claim if succeeds and result is some(numbered) {
    (any asking.ask(_, _, against, about, _) returned :answered(answer) {
      against == original and about == translation and answer.numbered == numbered
    }) or ((old @memory).answers.get(topic) is some(earlier) and earlier.text == numbered.text)
  }

  // She's asked just when there's no answer to recall, and the input hasn't ended.
  claim (asking.ask called) == (not old @has_input_ended and Memory.recall returned none)

  // An accepted answer is remembered in place of any earlier one, and nothing else is.
  claim every asking.ask(_, _, _, _, _) returned reply {
    if reply is :answered(answer) {
      @memory.answers.get(topic) is some(kept)
        and kept.numbers == answer.numbers
        and kept.text == answer.numbered.text
    }
  }

  claim every other: memory.Topic {
    @memory.answers.get(other) == (old @memory).answers.get(other)
      or (other == topic and asking.ask returned :answered(_))
  }

  if @memory.recall(original, translation, question) is some(numbered) {
    return if @skipped.has(@spot(entry, form)) { none } else { numbered }
  }

  if @has_input_ended { return none }

  match asking.ask("{file_name}:{form.line}", entry, original, translation, question) {
    :answered(answer) => {
      @memory.remember(memory.topic(original, translation, question), answer)
      return answer.numbered
    }
    :skipped => @skipped.add(@spot(entry, form))
    :ended => @has_input_ended = true
  }

  none
}

// Returns the translation as a repair or her answer numbers it, or none if it stays as it is.
fn renumber(
  file_name: Str,
  entry: Entry,
  form: Form,
  take comparison: Comparison,
  edit mode: Mode,
) -> Message? {
  spec original = (old comparison).original
  spec translation = (old comparison).translation
  claim if succeeds and result is some(numbered) {
    repairs.is_valid_numbering(original, translation, numbered)
  }

  // If nothing shows which placeholder is which, it can only be numbered by her answer.
  spec sources = original.message.format.placeholders
  claim if succeeds
      and result is some(numbered)
      and matching.has_open_choice(sources, translation.format.placeholders) {
    any Session.settle(_, _, _, _, against, about, _) returned some(answer) {
      against == original and about == translation and answer == numbered
    }
  }

  // Without --ask, a new text can only be the repair.
  claim if succeeds and result is some(numbered) and old mode is not :ask(_) {
    (old comparison).remedy == :repair(numbered)
  }

  match comparison.remedy {
    :nothing | :withheld(_) => none
    :repair(repair) => repair
    :her_choice => {
      :ask(session) = edit mode else return none
      question = try choices.question(comparison.original, comparison.translation)
      session.settle(file_name, entry, form, comparison.original, comparison.translation, question)
    }
  }
}

fn new_text(
  file_name: Str,
  entry: Entry,
  standing: Standing,
  form: Form,
  edit mode: Mode,
) -> Text? {
  // It's this form that was numbered, against this entry's original.
  claim if succeeds and result is some(text) {
    any renumber(_, _, _, compared, _) returned some(made) {
      made.text == text
        and compared.translation.text == form.text
        and any verdicts.parse_original(asked) returned read {
          asked == entry and read == compared.original
        }
    }
  }

  // Numbers can't mend the other verdicts, and the report will show them.
  :compared(comparison) = verdicts.judge(entry, standing, form) else return none
  numbered = try renumber(file_name, entry, form, comparison, edit mode)
  numbered.text
}

// Returns the changes in file order.
pub fn find(file_name: Str, entries: [Entry], edit mode: Mode) -> List<Change> {
  // Each change is to a form that's checked and isn't shared, and has the text that was worked out
  // for that form.
  claim if succeeds {
    every change in result {
      any new_text(_, entry, _, form, _) returned some(text) {
        entries.has(entry)
          and not entry.flags.is_shared()
          and verdicts.forms_to_check(entry).has(form)
          and form == change.form
          and text == change.text
      }
    }
  }

  claim before asking.ask(_, entry, _, _, _) { not entry.flags.is_shared() }
  claim old mode is :ask(_) or (mode == old mode and io.read_stdin_line never called)

  var changes = List<Change>()
  for entry in entries {
    standing = Standing.of(entry)
    if standing is not :printf_only { continue }

    for form in entry.forms {
      if new_text(file_name, entry, standing, form, edit mode) is some(text) {
        changes.push(Change { form, text })
      }
    }
  }

  changes
}

// Returns what's printed once the changes have been saved.
pub fn listing(file_name: Str, changes: [Change]) -> Text {
  lines = changes.map(change => "{file_name}:{change.form.line}: fixed: {quote(change.text)}\n")
  lines.join("") + "\n"
}
