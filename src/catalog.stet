// Reads a gettext PO file, which is how translators keep their messages.
import scan { Scanner }
import ./strings { Span }

// One `msgstr` or `msgstr[N]`, as the file has it. `start` is the offset just after the keyword.
pub data Form { keyword: Text, line: Int, start: Size, text: Text }

// Returns where each byte of its text is written, in the file that it was read from.
pub fn Form.spans(self, file: Str) -> List<Span> { strings.spans(file, @start) }

pub data Entry {
  flags: List<Text>,     // from the `#,` comments, such as c-format
  expands_macros: Bool,  // whether msgfmt would replace a macro such as <PRIu64> in it
  context: Text?,
  singular: Text,
  plural: Text?,
  forms: List<Form>,
}

pub fn Entry.is_header(self) -> Bool {
  @singular.is_empty() and @plural is none and @context is none
}

pub fn Entry.is_translated(self) -> Bool { @forms.any(form => not form.text.is_empty()) }

const c_flags: List<Text> = ["c-format", "possible-c-format"]
const not_c_flags: List<Text> = ["no-c-format", "impossible-c-format"]

// A flag such as no-python-format only says what the entry isn't.
fn names_other_format(flag: Str) -> Bool {
  flag.ends_with("-format")
    and not c_flags.has(flag)
    and not flag.starts_with("no-")
    and not flag.starts_with("impossible-")
}

// Returns the first flag that says that another language prints it.
pub fn Entry.other_format(self) -> Text? {
  try @flags.first_where(flag => names_other_format(flag))
}

// An entry with no flag counts as a printf format, since a program may well print it as one.
pub fn Entry.is_printf(self) -> Bool {
  // Only a flag about its format excuses it, and none does if it's also flagged as C's.
  claim result or (not @flags.has("c-format") and any flag in @flags { flag.ends_with("-format") })

  if @flags.any(flag => c_flags.has(flag)) { return true }
  if @flags.any(flag => not_c_flags.has(flag)) { return false }
  @other_format() is none
}

// Whether it's checked as C's, though a flag says that another language prints it too.
pub spec fn Entry.is_shared(self) -> Bool {
  @is_printf() and any flag in @flags { names_other_format(flag) }
}

const word_characters = ascii_set("abcdefghijklmnopqrstuvwxyz_[]0123456789")
const flag_gaps = ascii_set(", \t\r\x0b\x0c")

// Consumes what follows a #. As in gettext, a backslash at the end of a line joins the next to it.
fn read_comment(edit input: Scanner) -> Text {
  var comment = ""
  loop {
    line = input.eat_until('\n')
    start = line.strip_suffix("\\") else return comment + line
    comment.add(start)
    _ = input.eat("\n")
  }
}

// gettext reads on after a `#~`, so `#~ #, fuzzy` is the same comment as `#, fuzzy`.
fn without_marks(comment: Str) -> Str {
  var rest = comment
  loop {
    marked = rest.strip_prefix("~") else return rest
    rest = marked.trim_start().strip_prefix("#") else return rest
  }
}

// Whether the comment is an obsolete entry's `#~ msgid`, which may share a line with its context.
fn is_obsolete_msgid(comment: Str) -> Bool {
  var input = scan.new(comment.strip_prefix("~") else return false)
  _ = input.eat_keyword("msgctxt", word_characters)
  strings.skip(edit input) catch _ { return false }
  input.eat_keyword("msgid", word_characters)
}

// Consumes the comments before an entry, and returns the flags on each line that has them.
fn read_flags(edit input: Scanner) -> List<List<Text>> {
  var flags = List<List<Text>>()
  while input.eat_token("#") {
    written = read_comment(edit input)
    comment = without_marks(written)

    // The flags so far belonged to an obsolete entry, and mustn't excuse the next one.
    if is_obsolete_msgid(comment) { flags.clear() }
    if (comment.strip_prefix(",") else comment.strip_prefix("!")) is some(list) {
      flags.push(
        list.split_in(flag_gaps).filter(flag => not flag.is_empty()).map(flag => Text(flag))
      )
    }
  }

  flags
}

// msgfmt heeds only the last line of flags, and on that, the last word about C.
fn expands_macros(flags: [List<Text>]) -> Bool {
  line = flags.last() else return false
  word = line.last_where(flag => c_flags.has(flag) or not_c_flags.has(flag)) else return false
  c_flags.has(word)
}

fn read_field(edit input: Scanner, keyword: Str) -> Text? {
  if input.eat_keyword(keyword, word_characters) { strings.read(edit input) } else { none }
}

fn read_form(edit input: Scanner, lines: scan.LineIndex, keyword: Str) -> Form? {
  _ = input.skip_to_token()
  line = lines.line_at(input.offset())
  start = input.offset() + keyword.size
  Form { keyword, line, start, text: try read_field(edit input, keyword) }
}

fn read_entry(edit input: Scanner, lines: scan.LineIndex, flags: [List<Text>]) -> Entry {
  context = read_field(edit input, "msgctxt")
  singular = read_field(edit input, "msgid") else fail input.error("expected msgid")
  plural = read_field(edit input, "msgid_plural")

  keyword = if plural is none { "msgstr" } else { "msgstr[0]" }
  first = read_form(edit input, lines, keyword) else fail input.error("expected {keyword}")

  var forms: List<Form> = [first]
  while plural is not none {
    next = read_form(edit input, lines, "msgstr[{forms.size}]") else break
    forms.push(next)
  }

  Entry {
    flags: flags.flat_map(line => line),
    expands_macros: expands_macros(flags),
    context,
    singular,
    plural,
    forms,
  }
}

pub fn parse(file: Str) -> List<Entry> {
  lines = scan.LineIndex.new(file)
  var input = scan.new(file), entries = List<Entry>()
  _ = input.eat("\u{feff}")
  loop {
    flags = read_flags(edit input)
    if input.is_at_end() { return entries }
    entries.push(read_entry(edit input, lines, flags))
  }
}

// A file's text, and what it says.
pub type Catalog { pub readonly text: Text, pub readonly entries: List<Entry> }
  claim parse(@text) returns entries and entries == @entries

pub fn Catalog.new(take text: Text) -> Catalog {
  entries = parse(text)
  Catalog { text, entries }
}
