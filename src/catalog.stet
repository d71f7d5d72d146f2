// Reads a gettext PO file, which is how translators keep their messages.
import scan { Scanner }

// One `msgstr` or `msgstr[N]`, as the file has it. `start` is the offset just after the keyword.
pub data Form { keyword: Text, line: Int, start: Size, text: Text }

pub data Entry {
  flags: List<Text>,     // from the `#,` comments, such as c-format
  expands_macros: Bool,  // whether msgfmt would replace a macro such as <PRIu64> in it
  context: Text?,
  singular: Text,
  plural: Text?,
  forms: List<Form>,
}

pub fn Entry.is_header(self) -> Bool {
  @singular.is_empty() and @plural is none and @context is none
}

pub fn Entry.is_translated(self) -> Bool { @forms.any(form => not form.text.is_empty()) }

const c_flags: List<Text> = ["c-format", "possible-c-format"]
const not_c_flags: List<Text> = ["no-c-format", "impossible-c-format"]

// A flag such as no-python-format only says what the entry isn't.
fn names_other_format(flag: Str) -> Bool {
  flag.ends_with("-format")
    and not c_flags.has(flag)
    and not flag.starts_with("no-")
    and not flag.starts_with("impossible-")
}

// Returns the first flag that says that another language prints it.
pub fn Entry.other_format(self) -> Text? {
  try @flags.first_where(flag => names_other_format(flag))
}

// An entry with no flag counts as a printf format, since a program may well print it as one.
pub fn Entry.is_printf(self) -> Bool {
  // Only a flag about its format excuses it, and none does if it's also flagged as C's.
  claim result or (not @flags.has("c-format") and any flag in @flags { flag.ends_with("-format") })

  if @flags.any(flag => c_flags.has(flag)) { return true }
  if @flags.any(flag => not_c_flags.has(flag)) { return false }
  @other_format() is none
}

// Whether it's checked as C's, though a flag says that another language prints it too.
pub spec fn Entry.is_shared(self) -> Bool {
  @is_printf() and any flag in @flags { names_other_format(flag) }
}

// Each letter after a backslash stands for the byte at the same place in `escaped_bytes`.
const escape_letters = "ntrabfv\\\""
const escaped_bytes = "\n\t\r\x07\x08\x0c\x0b\\\""

const word_characters = ascii_set("abcdefghijklmnopqrstuvwxyz_[]0123456789")
const hex_digits = ascii_set("0123456789abcdefABCDEF")
const flag_gaps = ascii_set(", \t\r\x0b\x0c")
const string_stops = ascii_set("\"\\\n")

fn read_octal(edit input: Scanner) -> Str {
  start = input.offset()
  for _ in 0..3 {
    if input.peek() is some('0'..='7') { _ = input.next() }
  }

  input.text_since(start)
}

// Consumes what follows a backslash.
fn read_escape(edit input: Scanner) -> u8 {
  if input.peek_byte() is some(letter) and escape_letters.bytes.find(letter) is some(index) {
    _ = input.next()
    return escaped_bytes[index]
  }

  value = if input.eat("x") {
    input.eat_while(hex_digits).parse_digits(16)
  } else {
    read_octal(edit input).parse_digits(8)
  }

  number = value else fail input.error("this isn't an escape that PO files have")
  u8.of(number) else fail input.error("this escape doesn't fit in a byte")
}

// A range of offsets in the file.
pub data Span { start: Size, end: Size }

// Consumes quoted strings. `add` gets each escape and each run of plain bytes, with its place.
fn read_pieces(edit input: Scanner, add: fn([u8], Span)) {
  while input.eat_token("\"") {
    loop {
      start = input.offset()
      plain = input.eat_until_one_of(string_stops)
      end = input.offset()
      add(plain, Span { start, end })

      if input.eat("\"") { break }
      if not input.eat("\\") { fail input.error("this string has no closing quote") }
      byte = read_escape(edit input)
      add([byte], Span { start: end, end: input.offset() })
    }
  }
}

// Consumes one or more quoted strings, and joins them.
fn read_string(edit input: Scanner) -> Text {
  start = input.offset()
  if input.skip_to_token() != '"' { fail input.error_at(start, "expected a quoted string") }

  var bytes = List<u8>()
  read_pieces(edit input, (piece, _) => bytes.extend(piece))
  bytes.into_text() else fail input.error_at(start, "this string's escapes aren't UTF-8")
}

// Returns where each byte of its text is written, in the file that it was read from.
pub fn Form.spans(self, file: Str) -> List<Span> {
  var input = scan.new(file[@start..]), spans = List<Span>()
  read_pieces(edit input, (piece, place) => {
    for index in 0..piece.size {
      start = @start + place.start + index
      spans.push(Span { start, end: if piece.size == 1 { @start + place.end } else { start + 1 } })
    }
  }) catch _ {
    panic("this file has been read before")
  }

  spans
}

// Consumes what follows a #. As in gettext, a backslash at the end of a line joins the next to it.
fn read_comment(edit input: Scanner) -> Text {
  var comment = ""
  loop {
    line = input.eat_until('\n')
    start = line.strip_suffix("\\") else return comment + line
    comment.add(start)
    _ = input.eat("\n")
  }
}

// gettext reads on after a `#~`, so `#~ #, fuzzy` is the same comment as `#, fuzzy`.
fn without_marks(comment: Str) -> Str {
  var rest = comment
  loop {
    marked = rest.strip_prefix("~") else return rest
    rest = marked.trim_start().strip_prefix("#") else return rest
  }
}

// Whether the comment is an obsolete entry's `#~ msgid`, which may share a line with its context.
fn is_obsolete_msgid(comment: Str) -> Bool {
  var input = scan.new(comment.strip_prefix("~") else return false)
  _ = input.eat_keyword("msgctxt", word_characters)
  read_pieces(edit input, (_, _) => {}) catch _ { return false }
  input.eat_keyword("msgid", word_characters)
}

// Consumes the comments before an entry, and returns the flags on each line that has them.
fn read_flags(edit input: Scanner) -> List<List<Text>> {
  var flags = List<List<Text>>()
  while input.eat_token("#") {
    written = read_comment(edit input)
    comment = without_marks(written)

    // The flags so far belonged to an obsolete entry, and mustn't excuse the next one.
    if is_obsolete_msgid(comment) { flags.clear() }
    if (comment.strip_prefix(",") else comment.strip_prefix("!")) is some(list) {
      flags.push(
        list.split_in(flag_gaps).filter(flag => not flag.is_empty()).map(flag => Text(flag))
      )
    }
  }

  flags
}

// msgfmt heeds only the last line of flags, and on that, the last word about C.
fn expands_macros(flags: [List<Text>]) -> Bool {
  line = flags.last() else return false
  word = line.last_where(flag => c_flags.has(flag) or not_c_flags.has(flag)) else return false
  c_flags.has(word)
}

fn read_field(edit input: Scanner, keyword: Str) -> Text? {
  if input.eat_keyword(keyword, word_characters) { read_string(edit input) } else { none }
}

fn read_form(edit input: Scanner, lines: scan.LineIndex, keyword: Str) -> Form? {
  _ = input.skip_to_token()
  line = lines.line_at(input.offset())
  start = input.offset() + keyword.size
  Form { keyword, line, start, text: try read_field(edit input, keyword) }
}

fn read_entry(edit input: Scanner, lines: scan.LineIndex, flags: [List<Text>]) -> Entry {
  context = read_field(edit input, "msgctxt")
  singular = read_field(edit input, "msgid") else fail input.error("expected msgid")
  plural = read_field(edit input, "msgid_plural")

  keyword = if plural is none { "msgstr" } else { "msgstr[0]" }
  first = read_form(edit input, lines, keyword) else fail input.error("expected {keyword}")

  var forms: List<Form> = [first]
  while plural is not none {
    next = read_form(edit input, lines, "msgstr[{forms.size}]") else break
    forms.push(next)
  }

  Entry {
    flags: flags.flat_map(line => line),
    expands_macros: expands_macros(flags),
    context,
    singular,
    plural,
    forms,
  }
}

pub fn parse(file: Str) -> List<Entry> {
  lines = scan.LineIndex.new(file)
  var input = scan.new(file), entries = List<Entry>()
  _ = input.eat("\u{feff}")
  loop {
    flags = read_flags(edit input)
    if input.is_at_end() { return entries }
    entries.push(read_entry(edit input, lines, flags))
  }
}

// A file's text, and what it says.
pub type Catalog { pub readonly text: Text, pub readonly entries: List<Entry> }
  claim parse(@text) returns entries and entries == @entries

pub fn Catalog.new(take text: Text) -> Catalog {
  entries = parse(text)
  Catalog { text, entries }
}

// Writes text as a PO string that's safe to show in a terminal, and reads back exactly.
pub fn quote(text: Str) -> Text {
  var quoted = "\""
  for char in text.chars {
    if u8.of(Int(char)) is some(byte) and escaped_bytes.bytes.find(byte) is some(index) {
      quoted.add("\\{Char(escape_letters[index])}")
    } else if char.is_unsafe_to_print() {
      for byte in "{char}".bytes { quoted.add("\\{Int(byte).to_radix(8, 3)}") }
    } else {
      quoted.push_char(char)
    }
  }

  quoted + "\""
}
