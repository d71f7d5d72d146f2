// Decides which of a catalog's translations get new numbers.
import ./catalog { Entry, Translation, quote }
import ./repairs
import ./report
import ./review
import ./rewrite { Change }

// Returns the translation's new text, or none if it stays as it is.
fn new_text(entry: Entry, form: Translation) -> Text? {
  // Numbers can't mend these faults, and the report will show them.
  original = report.parse_original(entry) catch _ { return none }
  translated = report.parse_translation(entry, form) catch _ { return none }

  if review.review(original, translated).fault is none { return none }
  repairs.suggest(original, translated)?.text
}

// Returns the changes in file order.
pub fn find(entries: [Entry]) -> List<Change> {
  var changes = List<Change>()
  for entry in entries {
    if entry.is_header() or not entry.is_translated() or not entry.is_printf() { continue }
    for form in entry.translations {
      if new_text(entry, form) is some(text) { changes.push(Change { form, text }) }
    }
  }

  changes
}

// Returns what's printed once the changes have been saved.
pub fn listing(file_name: Str, changes: [Change]) -> Text {
  lines = changes.map(change => "{file_name}:{change.form.line}: fixed: {quote(change.text)}\n")
  if lines.is_empty() { "" } else { lines.join("") + "\n" }
}
