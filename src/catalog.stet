// Reads a gettext PO file, which is how translators keep their messages.
import scan { Scanner }
import ./flags { Flags }
import ./strings { Span }

// One `msgstr` or `msgstr[N]`, as the file has it. `start` is the offset just after the keyword.
pub data Form { keyword: Text, line: Int, start: Size, text: Text }

// Returns where each byte of its text is written, in the file that it was read from.
pub fn Form.spans(self, file: Str) -> List<Span> { strings.spans(file, @start) }

pub data Entry { flags: Flags, context: Text?, singular: Text, plural: Text?, forms: List<Form> }

pub fn Entry.is_header(self) -> Bool {
  @singular.is_empty() and @plural is none and @context is none
}

pub fn Entry.is_translated(self) -> Bool { @forms.any(form => not form.text.is_empty()) }

fn read_field(edit input: Scanner, keyword: Str) -> Text? {
  if strings.eat_keyword(edit input, keyword) { strings.read(edit input) } else { none }
}

fn read_form(edit input: Scanner, lines: scan.LineIndex, keyword: Str) -> Form? {
  _ = input.skip_to_token()
  line = lines.line_at(input.offset())
  start = input.offset() + keyword.size
  Form { keyword, line, start, text: try read_field(edit input, keyword) }
}

fn read_entry(edit input: Scanner, lines: scan.LineIndex, take flags: Flags) -> Entry {
  context = read_field(edit input, "msgctxt")
  singular = read_field(edit input, "msgid") else fail input.error("expected msgid")
  plural = read_field(edit input, "msgid_plural")

  keyword = if plural is none { "msgstr" } else { "msgstr[0]" }
  first = read_form(edit input, lines, keyword) else fail input.error("expected {keyword}")

  var forms: List<Form> = [first]
  while plural is not none {
    next = read_form(edit input, lines, "msgstr[{forms.size}]") else break
    forms.push(next)
  }

  Entry { flags, context, singular, plural, forms }
}

pub fn parse(file: Str) -> List<Entry> {
  lines = scan.LineIndex.new(file)
  var input = scan.new(file), entries = List<Entry>()
  _ = input.eat("\u{feff}")
  loop {
    flags = Flags.read(edit input)
    if input.is_at_end() { return entries }
    entries.push(read_entry(edit input, lines, flags))
  }
}

// A file's text, and what it says.
pub type Catalog { pub readonly text: Text, pub readonly entries: List<Entry> }
  claim parse(@text) returns entries and entries == @entries

pub fn Catalog.new(take text: Text) -> Catalog {
  entries = parse(text)
  Catalog { text, entries }
}
