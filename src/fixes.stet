// Decides which of a catalog's translations get new numbers.
import ./asking
import ./catalog { Entry, Translation, quote }
import ./choices
import ./repairs
import ./report
import ./review
import ./rewrite { Change }

// What the run does before it reports. At the end of the input, `ask` becomes `fix`.
pub type Mode = check | fix | ask

// Returns the translation's new text, or none if it stays as it is.
fn new_text(file_name: Str, entry: Entry, form: Translation, edit mode: Mode) -> Text? {
  // Numbers can't mend these faults, and the report will show them.
  original = report.parse_original(entry) catch _ { return none }
  translated = report.parse_translation(entry, form) catch _ { return none }

  outcome = review.review(original, translated)
  if not outcome.has_ambiguity() {
    return if outcome.fault is none { none } else { repairs.suggest(original, translated)?.text }
  }

  if mode is not :ask { return none }
  question = try choices.question(original, translated)
  match asking.ask("{file_name}:{form.line}", entry, original, translated, question) {
    :answered(numbered) => return numbered.text
    :skipped => {}
    :ended => mode = :fix
  }

  none
}

// Returns the changes in file order.
pub fn find(file_name: Str, entries: [Entry], edit mode: Mode) -> List<Change> {
  var changes = List<Change>()
  for entry in entries {
    if entry.is_header() or not entry.is_translated() or not entry.is_printf() { continue }
    for form in entry.translations {
      if new_text(file_name, entry, form, edit mode) is some(text) {
        changes.push(Change { form, text })
      }
    }
  }

  changes
}

// Returns what's printed once the changes have been saved.
pub fn listing(file_name: Str, changes: [Change]) -> Text {
  lines = changes.map(change => "{file_name}:{change.form.line}: fixed: {quote(change.text)}\n")
  if lines.is_empty() { "" } else { lines.join("") + "\n" }
}
