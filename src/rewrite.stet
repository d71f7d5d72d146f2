// Writes new numbers into a catalog's text, and leaves every other byte as the translator wrote it.
import ./catalog { Catalog, Entry, Form }
import ./strings { Span }

// A new text for one of the catalog's translations, which differs from it only in its numbers.
pub data Change { form: Form, text: Text }

// What to write in place of a part of the file.
data Edit { place: Span, text: Text }

const digits = ascii_set("0123456789")

// Returns the `N$` at `start`, or nothing if there isn't one.
fn number_at(text: Str, start: Size) -> Str {
  end = text.skip(start, digits)
  if end > start and text.get(end) == '$' { text[start..end + 1] } else { "" }
}

// Returns the number as it has to be written after `sign`, which is a % or a * as the file has it.
// An escape such as \x25 or \45 would swallow a plain digit.
fn written_after(sign: Str, number: Str) -> Text {
  is_short_octal = sign.starts_with("\\") and sign.size < 4
  swallows = sign.starts_with("\\x") or (is_short_octal and number[0] <= '7')
  if swallows { "\\{Int(number[0]).to_radix(8, 3)}{number[1..]}" } else { number }
}

// Returns the edits that put `number` right after `sign`, in place of the old number's bytes.
fn replace_number(file: Str, sign: Span, previous: [Span], number: Str) -> List<Edit> {
  // If the old number begins in the same place, its $ can stay as it's written.
  keeps_dollar = previous.first()?.start == sign.end
  added = if keeps_dollar { number.trim_suffix("$") } else { number }
  removed = if keeps_dollar { previous[..previous.size - 1] } else { previous }

  text = written_after(file[sign.start..sign.end], added)
  var edits: List<Edit> = [Edit { place: Span { start: sign.end, end: sign.end }, text }]
  for place in removed { edits.push(Edit { place, text: "" }) }
  edits
}

// Walks through both texts in step. They can only part just after a % or a *.
fn Change.edits(self, file: Str) -> List<Edit> {
  spans = @form.spans(file)
  var edits = List<Edit>(), at = 0, new_at = 0
  while @form.text.get(at) is some(byte) {
    at += 1
    new_at += 1
    if byte is not '%' | '*' { continue }

    previous = number_at(@form.text, at)
    number = number_at(@text, new_at)
    if number != previous {
      edits.append(replace_number(file, spans[at - 1], spans[at..at + previous.size], number))
    }

    at += previous.size
    new_at += number.size
  }

  edits
}

// The edits are in file order, and don't overlap.
fn splice(file: Str, edits: [Edit]) -> Text {
  var text = "", done = 0
  for next in edits {
    text.add(file[done..next.place.start])
    text.add(next.text)
    done = next.place.end
  }

  text + file[done..]
}

// What a number can't account for, even one that's written with escapes.
fn apart_from_numbers(file: [u8]) -> List<u8> {
  file.filter(byte => byte is not '0'..='9' | '$' | '\\' | 'x')
}

// Returns what the entries say once these changes are made, without the offsets, which move.
fn contents(entries: [Entry], changes: [Change]) -> List<Entry> {
  texts = Map.of(changes, change => (change.form.start, change.text))
  entries.map(entry => Entry {
    ..entry,
    forms: entry.forms.map(form => {
      Form { ..form, start: 0, text: texts.get(form.start) else form.text }
    }),
  })
}

// Whether `changed` says just what `source` does after these changes, and is laid out as it is.
pub spec fn is_renumbered(source: Catalog, changed: Catalog, changes: [Change]) -> Bool {
  contents(changed.entries, []) == contents(source.entries, changes)
    and apart_from_numbers(changed.text) == apart_from_numbers(source.text)
}

// The changes are in file order. The new text is read again like any file, and set beside the old.
pub fn apply(source: Catalog, changes: [Change]) -> Catalog {
  claim is_renumbered(source, result, changes)

  text = splice(source.text, changes.flat_map(change => change.edits(source.text)))
  changed = Catalog.new(text) catch _ { panic("numbering damaged the catalog") }
  if contents(changed.entries, []) != contents(source.entries, changes) {
    panic("numbering changed what the catalog says")
  }

  if apart_from_numbers(changed.text) != apart_from_numbers(source.text) {
    panic("numbering changed the catalog's layout")
  }

  changed
}
