const sample = """
  # A comment, with a "quote
  msgid ""
  msgstr "Language: de\\n"

  #: main.c:7
  #, fuzzy, c-format
  msgctxt "status"
  msgid "%d file"
  msgid_plural ""
  "%d " "files"
  msgstr[0] "%d Datei"
  msgstr[1] ""
  "%d Dateien"
  """

pub fn only_entry(text: Str) -> Entry {
  [entry] = parse(text) else panic("expected one entry")
  entry
}

test "a catalog is read, with either line ending and a byte-order mark" {
  file = each("", "\u{feff}") + sample.replace("\n", each("\n", "\r\n"))
  entries = parse(file)
  expect entries.map(entry => entry.is_header()) == [true, false]
  expect entries[1].flags.expands_macros()
  expect entries[1] == Entry {
    flags: Flags { lines: [["fuzzy", "c-format"]] },
    context: "status",
    singular: "%d file",
    plural: "%d files",
    forms: [
      Form {
        keyword: "msgstr[0]",
        line: 11,
        start: file.cut_text(` "%d Datei"`).0.size,
        text: "%d Datei",
      },
      Form {
        keyword: "msgstr[1]",
        line: 12,
        start: file.cut_text("[1]").0.size + 3,
        text: "%d Dateien",
      },
    ],
  }
}

expect parse("") == []

fn mistake_in(text: Str) -> Text {
  _ = parse(text) catch e { return "{e.line}: {e.message}" }
  "none"
}

test "a damaged catalog is refused with its line" {
  expect mistake_in("\nmsgstr \"a\"") == "2: expected msgid"
  expect mistake_in("msgid \"a\"\nmsgid \"b\"") == "2: expected msgstr"
  expect mistake_in("msgid \"a\"\nmsgstr[0] \"b\"") == "2: expected msgstr"
  expect mistake_in("msgid \"a\" msgid_plural \"b\"\nmsgstr[1] \"c\"") == "2: expected msgstr[0]"
  expect mistake_in("msgid a") == "1: expected a quoted string"
  expect mistake_in("msgid \"a\nmsgstr \"b\"") == "1: this string has no closing quote"
  expect mistake_in(`msgid "\q"`) == "1: this isn't an escape that PO files have"
  expect mistake_in(`msgid "\777"`) == "1: this escape doesn't fit in a byte"
  expect mistake_in(`msgid "\377"`) == "1: this string's escapes aren't UTF-8"
}

test "damage anywhere is refused or read, and never panics" (position: u16, new_byte: u8?) {
  var bytes = copy sample.bytes
  index = Int(position) % bytes.size
  if new_byte is some(byte) { bytes[index] = byte } else { bytes.truncate(index) }
  _ = mistake_in(bytes.utf8_lossy())
}
