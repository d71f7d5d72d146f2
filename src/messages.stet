// A message whose arguments the C library and the checker's own scan agree on.
import ./formats { Conversion, Format, Malformed, Read }
import ./glibc { Signature, CType, Glibc }
import ./kinds { Kind }

// glibc's NL_ARGMAX, which is the highest argument number that printf promises to handle.
pub const max_arguments = 4096

// `count` is the C library's, and `reads` is from the scan.
pub type Message {
  pub readonly text: Text,
  pub readonly format: Format,
  pub readonly reads: List<Read>,
  pub readonly count: Size,
}
  // The text that's shown is the one that was scanned.
  claim formats.parse(@text) returns scanned and scanned == @format
  claim @reads == @format.all_reads()
  claim formats.takes_in_turn(@format.placeholders)
  claim every placeholder in @format.placeholders { formats.has_string_letter(placeholder) }

  // The claim on `reads` covers this, but the proofs in compare.stet and review.stet need it.
  claim every placeholder in @format.placeholders { @reads.has(placeholder.value) }

  // The count is bounded, and it's the highest argument that the scan found.
  claim @count <= 4096
  claim every read in @reads { read.argument <= @count }
  claim @count == 0 or any read in @reads { read.argument == @count }

pub type Unreadable =
  | zero_byte
  | malformed(Malformed)
  | too_many_arguments(reported: u64)
  | counts_differ(reported: Int, scanned: Int)
  | types_differ(argument: Int, reported: CType, scanned: CType)

// What parse_printf_format should report for each kind on a 64-bit machine. It's coarser than the
// scan. It even takes %ls for %s, so its answer alone would pass a translation that swaps those.
table reported_as(kind: Kind, letter: Char) -> CType {
  :signed_char or :unsigned_char or :character   | _   => :char
  :short or :unsigned_short                      | _   => :short
  :int or :unsigned_int                          | _   => :int
  :long or :unsigned_long                        | _   => :long
  :long_long or :unsigned_long_long              | _   => :long
  :intmax or :uintmax or :ssize or :size         | _   => :long
  :ptrdiff or :unsigned_ptrdiff                  | _   => :long
  :int8 or :int16 or :int32                      | _   => :int
  :uint8 or :uint16 or :uint32                   | _   => :int
  :int64 or :uint64 or :intptr or :uintptr       | _   => :long
  :int_least8 or :int_least16 or :int_least32    | _   => :int
  :uint_least8 or :uint_least16 or :uint_least32 | _   => :int
  :int_least64 or :uint_least64                  | _   => :long
  :int_fast8 or :uint_fast8                      | _   => :int
  :int_fast16 or :int_fast32 or :int_fast64      | _   => :long
  :uint_fast16 or :uint_fast32 or :uint_fast64   | _   => :long
  :double                                        | _   => :double
  :long_double                                   | _   => :long_double
  :wide_character                                | 'C' => :wide_char
  :wide_character                                | _   => :char
  :wide_string                                   | 'S' => :wide_string
  :string or :wide_string                        | _   => :string
  :pointer                                       | _   => :pointer
}

// If an argument is read more than once, the C library reports its last use.
fn expected_types(format: Format, count: Size) -> List<CType> {
  var types = List.filled(count, CType.unused)
  for placeholder in format.placeholders {
    if placeholder.width is :star(width) { types[width.argument - 1] = :int }
    if placeholder.precision is :star(precision) { types[precision.argument - 1] = :int }
    value = placeholder.value
    types[value.argument - 1] = reported_as(value.kind, placeholder.conversion.letter)
  }

  types
}

// Whether the C library's answer is within bounds, and is just what the scan expects.
spec fn agrees(format: Format, signature: Signature) -> Bool {
  signature.count <= 4096
    and (every read in format.all_reads() { read.argument <= signature.count })
    and (signature.count == 0
      or any read in format.all_reads() { read.argument == signature.count })
    and signature.types == expected_types(format, Size(signature.count))
}

fn confirm(text: Str, take format: Format, signature: Signature) -> Message {
  proved require formats.parse(text) returns scanned and scanned == format
  proved require formats.takes_in_turn(format.placeholders)
  proved require every placeholder in format.placeholders { formats.has_string_letter(placeholder) }
  claim succeeds == agrees(old format, signature)
  claim if succeeds { result.text == text }
  claim if succeeds {
    result.count == signature.count and result.format == old format
  }

  if signature.count > max_arguments { fail Unreadable.too_many_arguments(signature.count) }
  count = Size(signature.count)

  reads = format.reads()
  scanned = reads.map(read => Int(read.argument)).max() else 0
  if count != scanned { fail Unreadable.counts_differ(count, scanned) }
  if signature.types.size != count { fail Unreadable.counts_differ(signature.types.size, scanned) }

  for index, expected in expected_types(format, count) {
    reported = signature.types[index]
    if reported != expected { fail Unreadable.types_differ(index + 1, reported, expected) }
  }

  Message { text, format, reads, count }
}

// The C library's answer for a whole message hides all but the last use of an argument. So if one
// is used twice, this asks about each conversion by itself.
fn confirm_hidden_uses(message: Message) {
  claim if fails {
    any placeholder in message.format.placeholders {
      any Glibc.parse_printf_format(_, _) returned signature {
        signature.types.first()
          != reported_as(placeholder.value.kind, placeholder.conversion.letter)
      }
    }
  }

  if Set.of(message.reads.map(read => read.argument)).size == message.reads.size { return }

  var asked = Set<Text>()
  for placeholder in message.format.placeholders {
    Conversion { expanded, letter, .. } = placeholder.conversion
    if asked.has(expanded) { continue }
    asked.add(expanded)

    reported = Glibc.parse_printf_format("%{expanded}", 1).types.first() else CType.unused
    expected = reported_as(placeholder.value.kind, letter)
    if reported != expected {
      fail Unreadable.types_differ(placeholder.value.argument, reported, expected)
    }
  }
}

// Returns the text as gettext would hand it to printf. It isn't rebuilt from the scan, so that the
// C library still sees anything that the scan missed.
fn expand_macros(text: Str, format: Format) -> Text {
  var expanded: Text = text
  for conversion in Set.of(format.placeholders.map(placeholder => placeholder.conversion)) {
    if conversion.is_macro() {
      expanded = expanded.replace(conversion.written, conversion.expanded)
    }
  }

  expanded
}

pub fn Message.parse(text: Str) -> Message {
  // The C library was asked about this text, and answered just as the scan expects.
  claim if succeeds {
    Glibc.parse_printf_format(format: expand_macros(text, result.format)) returned Signature {
      count: u64(result.count),
      types: expected_types(result.format, result.count),
    }
  }

  claim if succeeds { result.text == text }

  // A text that the scan accepts is refused only if the C library doesn't agree.
  claim if fails and not text.has(0) and formats.parse(text) returns format {
    confirm_hidden_uses failed _
      or any Glibc.parse_printf_format(asked, _) returned signature {
        asked == expand_macros(text, format) and not agrees(format, signature)
      }
  }

  // C would see only what comes before a zero byte.
  if text.has(0) { fail Unreadable.zero_byte }

  format = formats.parse(text) catch malformed { fail Unreadable.malformed(malformed) }
  signature = Glibc.parse_printf_format(expand_macros(text, format), max_arguments)
  message = confirm(text, format, signature)
  confirm_hidden_uses(message)
  message
}
