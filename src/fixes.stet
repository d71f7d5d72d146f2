// Decides which of a catalog's translations get new numbers.
import io
import ./asking
import ./catalog { Entry, Form }
import ./choices { Question }
import ./compare { Original }
import ./matching
import ./memory { Memory }
import ./messages { Message }
import ./repairs
import ./report
import ./review
import ./rewrite { Change }
import ./strings { quote }

// Picks out one translation, in a way that a save doesn't change.
pub data Spot { real_path: Text, line: Int, context: Text?, singular: Text, keyword: Text }

// What --ask carries from one question to the next, and from file to file.
pub data Session {
  memory: Memory = Memory {},
  has_input_ended: Bool = false,
  real_path: Text = "",        // of the file that she's being asked about
  skipped: Set<Spot> = Set(),  // These come up again if their file is named twice.
}

fn Session.spot(self, entry: Entry, form: Form) -> Spot {
  Spot {
    real_path: @real_path,
    line: form.line,
    context: entry.context,
    singular: entry.singular,
    keyword: form.keyword,
  }
}

// What the run does before it reports.
pub type Mode = check | fix | ask(Session)

// Returns the translation as she numbers it, now or earlier, or none if the choice stays open.
fn Session.settle(
  edit self,
  file_name: Str,
  entry: Entry,
  form: Form,
  original: Original,
  translation: Message,
  question: Question,
) -> Message? {
  claim if succeeds and result is some(numbered) {
    repairs.is_valid_numbering(original, translation, numbered)
  }

  // The text is her answer to this question, or else one that she gave before on this topic.
  spec topic = memory.topic(original, translation, question)
  claim if succeeds and result is some(numbered) {
    (any asking.ask(_, _, against, about, _) returned :answered(answer) {
      against == original and about == translation and answer.numbered == numbered
    }) or ((old @memory).answers.get(topic) is some(earlier) and earlier.text == numbered.text)
  }

  // She's asked just when there's no answer to recall, and the input hasn't ended.
  claim (asking.ask called) == (not old @has_input_ended and Memory.recall returned none)

  // An accepted answer is remembered in place of any earlier one, and nothing else is.
  claim every asking.ask(_, _, _, _, _) returned reply {
    if reply is :answered(answer) {
      @memory.answers.get(topic) is some(kept)
        and kept.numbers == answer.numbers
        and kept.text == answer.numbered.text
    }
  }

  claim every other: memory.Topic {
    @memory.answers.get(other) == (old @memory).answers.get(other)
      or (other == topic and asking.ask returned :answered(_))
  }

  if @memory.recall(original, translation, question) is some(numbered) {
    return if @skipped.has(@spot(entry, form)) { none } else { numbered }
  }

  if @has_input_ended { return none }

  match asking.ask("{file_name}:{form.line}", entry, original, translation, question) {
    :answered(answer) => {
      @memory.remember(memory.topic(original, translation, question), answer)
      return answer.numbered
    }
    :skipped => @skipped.add(@spot(entry, form))
    :ended => @has_input_ended = true
  }

  none
}

// Returns the translation as a repair or her answer numbers it, or none if it stays as it is.
fn renumber(
  file_name: Str,
  entry: Entry,
  form: Form,
  original: Original,
  translation: Message,
  edit mode: Mode,
) -> Message? {
  claim if succeeds and result is some(numbered) {
    repairs.is_valid_numbering(original, translation, numbered)
  }

  // If nothing shows which placeholder is which, it can only be numbered by her answer.
  spec sources = original.message.format.placeholders
  claim if succeeds
      and result is some(numbered)
      and matching.has_open_choice(sources, translation.format.placeholders) {
    any Session.settle(_, _, _, _, against, about, _) returned some(answer) {
      against == original and about == translation and answer == numbered
    }
  }

  // Without --ask, a new text can only be the repair.
  claim if succeeds and result is some(numbered) and old mode is not :ask(_) {
    any repairs.suggest(against, about) returned some(repair) {
      against == original and about == translation and repair == numbered
    }
  }

  outcome = review.review(original, translation)
  if not outcome.has_ambiguity() {
    return if outcome.fault is none { none } else { repairs.suggest(original, translation) }
  }

  :ask(session) = edit mode else return none
  question = try choices.question(original, translation)
  session.settle(file_name, entry, form, original, translation, question)
}

fn new_text(file_name: Str, entry: Entry, form: Form, edit mode: Mode) -> Text? {
  // It's this form that was numbered, against this entry's original.
  claim if succeeds and result is some(text) {
    any renumber(_, _, _, source, message, _) returned some(made) {
      made.text == text
        and message.text == form.text
        and any report.parse_original(asked) returned read { asked == entry and read == source }
    }
  }

  // Numbers can't mend these faults, and the report will show them.
  original = report.parse_original(entry) catch _ { return none }
  translation = report.parse_form(entry, form) catch _ { return none }
  numbered = try renumber(file_name, entry, form, original, translation, edit mode)
  numbered.text
}

// Returns the changes in file order.
pub fn find(file_name: Str, entries: [Entry], edit mode: Mode) -> List<Change> {
  // Each change is to a form that's checked and isn't shared, and has the text that was worked out
  // for that form.
  claim if succeeds {
    every change in result {
      any new_text(_, entry, form, _) returned some(text) {
        entries.has(entry)
          and not entry.flags.is_shared()
          and report.forms_to_check(entry).has(form)
          and form == change.form
          and text == change.text
      }
    }
  }

  claim before asking.ask(_, entry, _, _, _) { not entry.flags.is_shared() }
  claim old mode is :ask(_) or (mode == old mode and io.read_stdin_line never called)

  var changes = List<Change>()
  for entry in entries {
    if entry.is_header() or not entry.is_translated() or not entry.flags.is_printf() { continue }
    if entry.flags.other_format() is not none { continue }  // Its other language may have no `N$`.

    for form in entry.forms {
      if new_text(file_name, entry, form, edit mode) is some(text) {
        changes.push(Change { form, text })
      }
    }
  }

  changes
}

// Returns what's printed once the changes have been saved.
pub fn listing(file_name: Str, changes: [Change]) -> Text {
  lines = changes.map(change => "{file_name}:{change.form.line}: fixed: {quote(change.text)}\n")
  if lines.is_empty() { "" } else { lines.join("") + "\n" }
}
