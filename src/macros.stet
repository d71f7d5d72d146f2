// The scan reads a macro such as <PRIu64> as gettext expands it, but gettext doesn't always. printf
// then skips that placeholder, and gives its argument to the next one.
import ./catalog { Entry }
import ./compare { Fault }
import ./formats { Format }

fn first_macro(format: Format) -> Text? {
  format.placeholders.first_where(found => found.conversion.is_macro())?.written
}

// The program asks for its msgid with the macros expanded, and so misses an entry that kept them.
fn is_never_looked_up(entry: Entry) -> Bool {
  singular = formats.parse(entry.singular) catch _ { return false }
  not entry.flags.expands_macros() and first_macro(singular) is not none
}

// Fails if printf could be handed a translation of this format with a macro still in it.
pub fn check(entry: Entry, format: Format) {
  claim if fails {
    any found in format.placeholders { found.conversion.is_macro() }
  }

  macro = first_macro(format) else return
  if is_never_looked_up(entry) { return }
  if not entry.flags.expands_macros() { fail Fault.macro_without_flag(macro) }

  // msgfmt expands nothing in a format that it can't parse, and 0.21 doesn't know %b.
  for found in format.placeholders {
    if found.conversion.letter is 'b' | 'B' { fail Fault.macro_with_binary(macro, found.written) }
  }
}
