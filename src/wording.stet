// Sets a repair's text beside the text that the translator wrote. It shares nothing with formats,
// which builds the repair, so that a slip in the scan or in a spelling can't change both sides.

const digits = ascii_set("0123456789")

// What can stand between a placeholder's % and its length or letter.
const modifiers = ascii_set("-+ #'I.*0123456789")

// What a number such as `12$` can't account for.
pub spec fn apart_from_digits(text: [u8]) -> [u8] {
  text.filter(byte => byte is not '0'..='9' | '$')
}

// Returns where the `N$` at `start` ends, or `start` if there isn't one.
fn skip_number(text: [u8], start: Size) -> Size {
  claim start <= result <= text.size
  claim apart_from_digits(text[start..result]) == []

  end = text.skip(start, digits)
  if end > start and text.get(end) == '$' { end + 1 } else { start }
}

// Takes out each `N$` that comes just after a placeholder's % or one of its stars.
fn strip_numbers(text: [u8]) -> List<u8> {
  claim apart_from_digits(result) == apart_from_digits(text)

  var kept = List<u8>(), at = 0, is_in_placeholder = false
  while at < text.size {
    byte = text[at]
    kept.push(byte)
    at += 1

    is_in_placeholder = if is_in_placeholder { modifiers.has(byte) } else { byte == '%' }
    if is_in_placeholder and byte is '%' | '*' { at = skip_number(text, at) }
  }

  kept
}

// Whether the two texts are the same, byte for byte, but for their placeholders' numbers.
pub fn differs_only_in_numbers(repair: Str, translation: Str) -> Bool {
  claim if result { apart_from_digits(repair) == apart_from_digits(translation) }

  strip_numbers(repair) == strip_numbers(translation)
}
