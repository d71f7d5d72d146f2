import ./catalog { only_entry }

test "only a flag for something else excuses an entry" {
  pair = "\nmsgid \"a\"\nmsgstr \"b\""
  checked = each("", "#, fuzzy", "#, no-python-format", "#, c-format, sh-format", "# no-c-format")
  expect only_entry(checked + pair).flags.is_printf()
  expect only_entry("#, possible-c-format, sh-format" + pair).flags.is_printf()
  expect not only_entry(each("#, no-c-format", "#, fuzzy, python-format") + pair).flags.is_printf()
  expect only_entry("#, no-c-format\n#~ msgid \"old\"\n#~ msgstr \"alt\"" + pair).flags.is_printf()
}

test "a C format is checked however gettext lets its flags be written" {
  comments = each(
    "#, fuzzy c-format",
    "#, range: 0..9 c-format",
    "#, sh-format\n#! c-format",
    "#, sh-format, c-\\\nformat",
    "#, impossible-python-format",
  )
  expect only_entry(comments + "\nmsgid \"%d\"\nmsgstr \"%s\"").flags.is_printf()
}

type Says = nothing | is_c | is_not_c

table Flag     | text: Str                  | says: Says {
  fuzzy        | "fuzzy"                    | :nothing
  range        | "range: 0..9"              | :nothing
  no_wrap      | "no-wrap"                  | :nothing
  no_python    | "no-python-format"         | :nothing
  never_python | "impossible-python-format" | :nothing
  c            | "c-format"                 | :is_c
  maybe_c      | "possible-c-format"        | :is_c
  no_c         | "no-c-format"              | :is_not_c
  never_c      | "impossible-c-format"      | :is_not_c
  python       | "python-format"            | :is_not_c
  maybe_python | "possible-python-format"   | :is_not_c
}

// All that gettext takes between two flags.
table Gap   | text: Str {
  comma     | ","
  usual     | ", "
  space     | " "
  blanks    | "\t\x0b\x0c\r"
  joined    | " \\\n"
  new_line  | "\r\n#,"
  old_style | "\n#!"
}

test "an entry is skipped only if its flags say that it isn't C, and none says that it is" (
  written: List<(Gap, Flag)>,
) {
  comments = "#," + written.map(((gap, flag)) => "{gap.text}{flag.text}").join("")
  entry = only_entry(comments + "\nmsgid \"%d\"\nmsgstr \"%s\"")
  said = written.map(((_, flag)) => flag.says)
  expect entry.flags.is_printf() == (said.has(:is_c) or not said.has(:is_not_c))
}

// What gettext lets stand before any line.
table Marks | text: Str {
  unmarked  | ""
  usual     | "#~ "
  tight     | "#~"
  twice     | "#~\t#~ "
}

// None of these makes an entry that the flags above it could belong to.
table Stray   | text: Str {
  blank       | ""
  crlf        | "\r"
  place       | "#: a.c:1"
  remark      | `# msgid "a"`
  previous    | `#| msgid "a"`
  old_msgid   | `#~| msgid "a"`
  old_context | `#~ msgctxt "msgid"`
  old_plural  | `#~ msgid_plural "a"`
  old_msgstr  | `#~ msgstr "msgid"`
  old_string  | `#~ "msgid`
}

table Obsolete | text: Str {
  usual        | "#~ msgid \"a\"\n#~ msgstr \"b\""
  tight        | "#~msgid\"a\"\r\n#~msgstr\"b\""
  wrapped      | "#~\tmsgid\n#~ \"a\"\n#~ msgstr \"b\""
  joined       | "#~ \\\nmsgid \"a\"\n#~ msgstr \"b\""
  with_context | "#~ msgctxt \"c\"\n#~ msgid \"a\"\n#~ msgstr \"b\""
  one_line     | `#~ msgctxt "\"" "c" msgid "a" msgstr "b"`
}

type Above = flag(Flag) | stray(Stray) | obsolete(Obsolete)

test "an entry's flags are those since the last obsolete entry" (lines: List<(Marks, Above)>) {
  var file = "", flags = List<Text>()
  for (marks, line) in lines {
    file.add(marks.text)
    match line {
      :flag(flag) => {
        file.add("#, {flag.text}\n")
        flags.extend(flag.text.words().map(word => Text(word)))
      }
      :stray(stray) => file.add("{stray.text}\n")
      :obsolete(entry) => {
        file.add("{entry.text}\n")
        flags.clear()
      }
    }
  }

  expect only_entry(file + `msgid "a" msgstr "b"`).flags.lines.flat_map(line => line) == flags
}
