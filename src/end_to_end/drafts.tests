// Generated catalogs, for the tests of a rule that has to hold whatever she has written.
import ./helpers { pair }

pub table Preamble | text: Str                               | is_checked: Bool {
  nothing          | ""                                      | true
  fuzzy            | "#, fuzzy, c-format\n#| msgid \"%s\"\n" | true
  context          | "\n# no-c-format\nmsgctxt \"\"\n"       | true
  obsolete         | "#, no-c-format\n#~ msgid \"a\"\n#~ msgstr \"\"\n" | true
  plain            | "#, no-c-format\n"                      | false
  python           | "#, python-format\n"                    | false
}

table Source | text: Str {
  distinct   | "%d in %s"
  twins      | "%d: %s, %s"
  letters    | "%u at %x"
  repeated   | "%1$s %2$d %1$s"
  starred    | "%.*s %d"
  macro      | "%jd in %s"
  faulty     | "%d in %s %"
}

table Token | text: Str {
  number    | "%d"
  name      | "%s"
  first     | "%1$s"
  second    | "%2$d"
  address   | "%x %u"
  starred   | "%.*s"
  macro     | "%<PRIdMAX>"
}

type Tokens = List<Token> where it.size <= 3
pub data Draft { preamble: Preamble, source: Source, is_plural: Bool, tokens: Tokens }
pub type Drafts = List<Draft> where it.size <= 12

// Each translation is the last thing on its line.
pub fn draft_catalog(drafts: [Draft]) -> Text {
  drafts
    .map(draft => {
      text = draft.tokens.map(token => Text(token.text)).join(" ")
      entry = if draft.is_plural {
        "msgid \"one\" msgid_plural \"{draft.source.text}\"\nmsgstr[0] \"{text}\"\n"
      } else {
        pair(draft.source.text, text)
      }

      "{draft.preamble.text}{entry}"
    })
    .join("")
}
