// Collects the changes that --fix and --ask write: each verdict's repair, and her answers.
import io
import ./asking
import ./catalog { Entry, Form }
import ./choices
import ./matching
import ./memory { FileNames, Memory }
import ./messages { Message }
import ./repairs
import ./rewrite { Change }
import ./strings { quote }
import ./verdicts { Comparison, Standing }

// What the run does before it reports.
pub type Mode = check | fix | ask(Memory)

// Returns the translation as a repair or her answer numbers it, or none if it stays as it is.
fn renumber(
  file: FileNames,
  entry: Entry,
  form: Form,
  take comparison: Comparison,
  edit mode: Mode,
) -> Message? {
  proved require comparison.has_valid_remedy()

  spec original = (old comparison).original
  spec translation = (old comparison).translation
  claim if succeeds and result is some(numbered) {
    repairs.is_valid_numbering(original, translation, numbered)
  }

  // If nothing shows which placeholder is which, it can only be numbered by her answer.
  spec sources = original.message.format.placeholders
  claim if succeeds
      and result is some(numbered)
      and matching.has_open_choice(sources, translation.format.placeholders) {
    any Memory.recall_or_ask(_, _, _, _, against, about, _) returned some(answer) {
      against == original and about == translation and answer == numbered
    }
  }

  // Without --ask, a new text can only be the repair.
  claim if succeeds and result is some(numbered) and old mode is not :ask(_) {
    (old comparison).remedy == :repair(numbered)
  }

  match comparison.remedy {
    :nothing | :withheld(_) => none
    :repair(repair) => repair
    :her_choice => {
      :ask(remembered) = edit mode else return none
      question = try choices.question(comparison.original, comparison.translation)
      remembered.recall_or_ask(
        file, entry, form, comparison.original, comparison.translation, question,
      )
    }
  }
}

fn new_text(
  file: FileNames,
  entry: Entry,
  standing: Standing,
  form: Form,
  edit mode: Mode,
) -> Text? {
  // It's this form that was numbered, against this entry's original.
  claim if succeeds and result is some(text) {
    any renumber(_, _, _, compared, _) returned some(made) {
      made.text == text and compared.is_of(entry, form)
    }
  }

  // Without --ask, its text is that of the repair that was suggested for it.
  claim if succeeds and result is some(text) and old mode is not :ask(_) {
    any renumber(_, _, _, compared, _) returned some(made) {
      made.text == text and compared.is_of(entry, form) and compared.was_suggested(made)
    }
  }

  // Numbers can't mend the other verdicts, and the report will show them.
  :compared(comparison) = verdicts.judge(entry, standing, form) else return none
  numbered = try renumber(file, entry, form, comparison, edit mode)
  numbered.text
}

// Returns the changes in file order.
pub fn find(file: FileNames, entries: [Entry], edit mode: Mode) -> List<Change> {
  // Each change is to a form that's checked and isn't shared, and has the text that was worked out
  // for that form.
  claim if succeeds {
    every change in result {
      any new_text(_, entry, _, form, _) returned some(text) {
        entries.has(entry)
          and not entry.flags.is_shared()
          and verdicts.forms_to_check(entry).has(form)
          and form == change.form
          and text == change.text
      }
    }
  }

  claim before asking.ask(_, entry, _, _, _) { not entry.flags.is_shared() }
  claim old mode is :ask(_) or (mode == old mode and io.read_stdin_line never called)

  var changes = List<Change>()
  for entry in entries {
    standing = Standing.of(entry)
    if standing is not :printf_only { continue }

    for form in entry.forms {
      if new_text(file, entry, standing, form, edit mode) is some(text) {
        changes.push(Change { form, text })
      }
    }
  }

  changes
}

// Returns what's printed once the changes have been saved.
pub fn listing(file_name: Str, changes: [Change]) -> Text {
  lines = changes.map(change => "{file_name}:{change.form.line}: fixed: {quote(change.text)}\n")
  lines.join("") + "\n"
}
