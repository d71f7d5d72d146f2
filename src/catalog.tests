const sample = """
  # A comment, with a "quote
  msgid ""
  msgstr "Language: de\\n"

  #: main.c:7
  #, fuzzy, c-format
  msgctxt "status"
  msgid "%d file"
  msgid_plural ""
  "%d " "files"
  msgstr[0] "%d Datei"
  msgstr[1] ""
  "%d Dateien"
  """

pub fn only_entry(text: Str) -> Entry {
  [entry] = parse(text) else panic("expected one entry")
  entry
}

test "a catalog is read, with either line ending and a byte-order mark" {
  file = each("", "\u{feff}") + sample.replace("\n", each("\n", "\r\n"))
  entries = parse(file)
  expect entries.map(entry => entry.is_header()) == [true, false]
  expect entries[1] == Entry {
    flags: ["fuzzy", "c-format"],
    expands_macros: true,
    context: "status",
    singular: "%d file",
    plural: "%d files",
    forms: [
      Form {
        keyword: "msgstr[0]",
        line: 11,
        start: file.cut_text(` "%d Datei"`).0.size,
        text: "%d Datei",
      },
      Form {
        keyword: "msgstr[1]",
        line: 12,
        start: file.cut_text("[1]").0.size + 3,
        text: "%d Dateien",
      },
    ],
  }
}

expect parse("") == []

test "only a flag for something else excuses an entry" {
  pair = "\nmsgid \"a\"\nmsgstr \"b\""
  checked = each("", "#, fuzzy", "#, no-python-format", "#, c-format, sh-format", "# no-c-format")
  expect only_entry(checked + pair).is_printf()
  expect only_entry("#, possible-c-format, sh-format" + pair).is_printf()
  expect not only_entry(each("#, no-c-format", "#, fuzzy, python-format") + pair).is_printf()
  expect only_entry("#, no-c-format\n#~ msgid \"old\"\n#~ msgstr \"alt\"" + pair).is_printf()
}

test "a C format is checked however gettext lets its flags be written" {
  comments = each(
    "#, fuzzy c-format",
    "#, range: 0..9 c-format",
    "#, sh-format\n#! c-format",
    "#, sh-format, c-\\\nformat",
    "#, impossible-python-format",
  )
  expect only_entry(comments + "\nmsgid \"%d\"\nmsgstr \"%s\"").is_printf()
}

type Says = nothing | is_c | is_not_c

table Flag     | text: Str                  | says: Says {
  fuzzy        | "fuzzy"                    | :nothing
  range        | "range: 0..9"              | :nothing
  no_wrap      | "no-wrap"                  | :nothing
  no_python    | "no-python-format"         | :nothing
  never_python | "impossible-python-format" | :nothing
  c            | "c-format"                 | :is_c
  maybe_c      | "possible-c-format"        | :is_c
  no_c         | "no-c-format"              | :is_not_c
  never_c      | "impossible-c-format"      | :is_not_c
  python       | "python-format"            | :is_not_c
  maybe_python | "possible-python-format"   | :is_not_c
}

// All that gettext takes between two flags.
table Gap   | text: Str {
  comma     | ","
  usual     | ", "
  space     | " "
  blanks    | "\t\x0b\x0c\r"
  joined    | " \\\n"
  new_line  | "\r\n#,"
  old_style | "\n#!"
}

test "an entry is skipped only if its flags say that it isn't C, and none says that it is" (
  written: List<(Gap, Flag)>,
) {
  comments = "#," + written.map(((gap, flag)) => "{gap.text}{flag.text}").join("")
  entry = only_entry(comments + "\nmsgid \"%d\"\nmsgstr \"%s\"")
  said = written.map(((_, flag)) => flag.says)
  expect entry.is_printf() == (said.has(:is_c) or not said.has(:is_not_c))
}

// What gettext lets stand before any line.
table Marks | text: Str {
  unmarked  | ""
  usual     | "#~ "
  tight     | "#~"
  twice     | "#~\t#~ "
}

// None of these makes an entry that the flags above it could belong to.
table Stray   | text: Str {
  blank       | ""
  crlf        | "\r"
  place       | "#: a.c:1"
  remark      | `# msgid "a"`
  previous    | `#| msgid "a"`
  old_msgid   | `#~| msgid "a"`
  old_context | `#~ msgctxt "msgid"`
  old_plural  | `#~ msgid_plural "a"`
  old_msgstr  | `#~ msgstr "msgid"`
  old_string  | `#~ "msgid`
}

table Obsolete | text: Str {
  usual        | "#~ msgid \"a\"\n#~ msgstr \"b\""
  tight        | "#~msgid\"a\"\r\n#~msgstr\"b\""
  wrapped      | "#~\tmsgid\n#~ \"a\"\n#~ msgstr \"b\""
  joined       | "#~ \\\nmsgid \"a\"\n#~ msgstr \"b\""
  with_context | "#~ msgctxt \"c\"\n#~ msgid \"a\"\n#~ msgstr \"b\""
  one_line     | `#~ msgctxt "\"" "c" msgid "a" msgstr "b"`
}

type Above = flag(Flag) | stray(Stray) | obsolete(Obsolete)

test "an entry's flags are those since the last obsolete entry" (lines: List<(Marks, Above)>) {
  var file = "", flags = List<Text>()
  for (marks, line) in lines {
    file.add(marks.text)
    match line {
      :flag(flag) => {
        file.add("#, {flag.text}\n")
        flags.extend(flag.text.words().map(word => Text(word)))
      }
      :stray(stray) => file.add("{stray.text}\n")
      :obsolete(entry) => {
        file.add("{entry.text}\n")
        flags.clear()
      }
    }
  }

  expect only_entry(file + `msgid "a" msgstr "b"`).flags == flags
}

fn mistake_in(text: Str) -> Text {
  _ = parse(text) catch e { return "{e.line}: {e.message}" }
  "none"
}

test "a damaged catalog is refused with its line" {
  expect mistake_in("\nmsgstr \"a\"") == "2: expected msgid"
  expect mistake_in("msgid \"a\"\nmsgid \"b\"") == "2: expected msgstr"
  expect mistake_in("msgid \"a\"\nmsgstr[0] \"b\"") == "2: expected msgstr"
  expect mistake_in("msgid \"a\" msgid_plural \"b\"\nmsgstr[1] \"c\"") == "2: expected msgstr[0]"
  expect mistake_in("msgid a") == "1: expected a quoted string"
  expect mistake_in("msgid \"a\nmsgstr \"b\"") == "1: this string has no closing quote"
  expect mistake_in(`msgid "\q"`) == "1: this isn't an escape that PO files have"
  expect mistake_in(`msgid "\777"`) == "1: this escape doesn't fit in a byte"
  expect mistake_in(`msgid "\377"`) == "1: this string's escapes aren't UTF-8"
}

test "damage anywhere is refused or read, and never panics" (position: u16, new_byte: u8?) {
  var bytes = copy sample.bytes
  index = Int(position) % bytes.size
  if new_byte is some(byte) { bytes[index] = byte } else { bytes.truncate(index) }
  _ = mistake_in(bytes.utf8_lossy())
}
