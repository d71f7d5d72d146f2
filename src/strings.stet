// Reads and writes the quoted strings of a PO file. Several in a row make one text.
import scan { Scanner }

// Each letter after a backslash stands for the byte at the same place in `escaped_bytes`.
const escape_letters = "ntrabfv\\\""
const escaped_bytes = "\n\t\r\x07\x08\x0c\x0b\\\""

const word_characters = ascii_set("abcdefghijklmnopqrstuvwxyz_[]0123456789")
const hex_digits = ascii_set("0123456789abcdefABCDEF")
const string_stops = ascii_set("\"\\\n")

// Consumes a keyword that strings follow, such as `msgid`, if it comes next as a whole word.
pub fn eat_keyword(edit input: Scanner, keyword: Str) -> Bool {
  input.eat_keyword(keyword, word_characters)
}

fn read_octal(edit input: Scanner) -> Str {
  start = input.offset()
  for _ in 0..3 {
    if input.peek() is some('0'..='7') { _ = input.next() }
  }

  input.text_since(start)
}

// Consumes what follows a backslash.
fn read_escape(edit input: Scanner) -> u8 {
  if input.peek_byte() is some(letter) and escape_letters.bytes.find(letter) is some(index) {
    _ = input.next()
    return escaped_bytes[index]
  }

  value = if input.eat("x") {
    input.eat_while(hex_digits).parse_digits(16)
  } else {
    read_octal(edit input).parse_digits(8)
  }

  number = value else fail input.error("this isn't an escape that PO files have")
  u8.of(number) else fail input.error("this escape doesn't fit in a byte")
}

// A run of bytes that stand for themselves, or the one byte that an escape stands for.
type Piece = plain(Str) | escape(u8)

// Consumes the next piece of a string that has been opened. Returns none for its closing quote.
fn read_piece(edit input: Scanner) -> Piece? {
  if input.eat("\"") { return none }
  if input.eat("\\") { return :escape(read_escape(edit input)) }

  plain = input.eat_until_one_of(string_stops)
  if plain.is_empty() { fail input.error("this string has no closing quote") }
  :plain(plain)
}

// Consumes one or more quoted strings, and joins them.
pub fn read(edit input: Scanner) -> Text {
  start = input.offset()
  if input.skip_to_token() != '"' { fail input.error_at(start, "expected a quoted string") }

  var bytes = List<u8>()
  while input.eat_token("\"") {
    while read_piece(edit input) is some(piece) {
      match piece {
        :plain(text) => bytes.extend(text)
        :escape(byte) => bytes.push(byte)
      }
    }
  }

  bytes.into_text() else fail input.error_at(start, "this string's escapes aren't UTF-8")
}

// Consumes any quoted strings that come next, even if what they say isn't UTF-8.
pub fn skip(edit input: Scanner) {
  while input.eat_token("\"") {
    while read_piece(edit input) is not none {}
  }
}

// A range of offsets in the file.
pub data Span { start: Size, end: Size }

// Returns where each byte of a text is written, if its strings follow the offset `from`.
pub fn spans(file: Str, from: Size) -> List<Span> {
  var input = scan.new(file[from..]), places = List<Span>()
  while input.eat_token("\"") {
    loop {
      start = from + input.offset()
      piece = read_piece(edit input) catch _ { panic("this file has been read before") }
      end = from + input.offset()
      match piece {
        none => break
        some(:plain(_)) => for at in start..end { places.push(Span { start: at, end: at + 1 }) }
        some(:escape(_)) => places.push(Span { start, end })
      }
    }
  }

  places
}

// Writes text as a PO string that's safe to show in a terminal, and reads back exactly.
pub fn quote(text: Str) -> Text {
  var quoted = "\""
  for char in text.chars {
    if u8.of(Int(char)) is some(byte) and escaped_bytes.bytes.find(byte) is some(index) {
      quoted.add("\\{Char(escape_letters[index])}")
    } else if char.is_unsafe_to_print() {
      for byte in "{char}".bytes { quoted.add("\\{Int(byte).to_radix(8, 3)}") }
    } else {
      quoted.push_char(char)
    }
  }

  quoted + "\""
}
