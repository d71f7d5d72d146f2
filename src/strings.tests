import ./catalog { only_entry }

test "an escape can't hide a placeholder" {
  expect only_entry(`msgid "\045s \x25" "d \303\2441 \t\"\\" msgstr ""`).singular
    == "%s %d ä1 \t\"\\"
}

test "each byte of a translation is found in the file" {
  file = each("", "\u{feff}") + `msgid "ö" msgstr "" "a\045" "\x25s\n"` + "\r\n" + `"bc\45" # "d"`
  spans = only_entry(file).forms[0].spans(file)
  expect spans.map(span => Text(file[span.start..span.end]))
    == ["a", `\045`, `\x25`, "s", `\n`, "b", "c", `\45`]
}

expect quote("ä\n\"\x1b1\u{200f}") == `"ä\n\"\0331\342\200\217"`

test "quoted text reads back exactly" (text: Text) {
  expect only_entry("msgid {quote(text)} msgstr \"\"").singular == text
  expect not quote(text).chars.any(char => char.is_unsafe_to_print())
}
