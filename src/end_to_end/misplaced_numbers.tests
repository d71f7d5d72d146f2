// A number that's written beside a placeholder, and not after its %.
import server/scenarios { CommandResult }
import ../main { with_tool }
import ./helpers { error_for, pair, run_on }

test "a number in the wrong place fails, with no warning, repair or question" with scenarios {
  contents = """
    #, c-format
    msgid "%d files in %s"
    msgstr "In %s$2 sind %d$1 Dateien"

    #, c-format
    msgid "no %s in %s"
    msgstr "2$%s hat kein 1$%s"

    #, c-format
    msgid "%1$d links in %2$s"
    msgstr "In %2$s$2 sind %1$d Links"

    """
  stdout = """
    de.po:3: error: it has a number in the wrong place; write it after the %, as in %2$s
      original:    "%d files in %s"
      translation: "In %s$2 sind %d$1 Dateien"

    de.po:7: error: it has a number in the wrong place; write it after the %, as in %2$s
      original:    "no %s in %s"
      translation: "2$%s hat kein 1$%s"

    de.po:11: error: it has a number in the wrong place; write it after the %, as in %2$s
      original:    "%1$d links in %2$s"
      translation: "In %2$s$2 sind %1$d Links"

    de.po: 0 passed, 3 failed

    """
  with_tool(() => {
    expect run_on(contents, "--ask", "2 1\n") == CommandResult { exit_code: 1, stdout }
  })
}

test "a number in the wrong place outranks a mismatch, but not a message that can't be read"
    with scenarios {
  with_tool(() => {
    for translation in ["%2$s %d$1", "%s$2 5% der", "%s$2", "%d$1 %s %m", "%d %s %s$3"] {
      expect error_for("%d %s", translation).starts_with("it has a number in the wrong place")
    }

    expect error_for("%d", "%d$1 5%").starts_with("it ends in the middle of the placeholder")
    expect error_for("%d 5%", "%d$1").starts_with("in the original, ")
    expect not run_on("#, c-format, sh-format\n" + pair("%d %s", "%s$2 %d$1")).stdout
      .contains("warning")
  })
}

test "a price or a width isn't taken for a number in the wrong place" with scenarios {
  contents = """
    #, c-format
    msgid "%d items at $5 in %s"
    msgstr "%s: %d$5-Artikel"

    #, c-format
    msgid "%.2f dollars"
    msgstr "%.2f$"

    #, c-format
    msgid "%s costs 5 dollars"
    msgstr "%s kostet $5"

    #, c-format
    msgid "Code %s"
    msgstr "Code %2s"

    """
  stdout = """
    de.po:3: fixed: "%2$s: %1$d$5-Artikel"

    de.po: 4 passed, 0 failed

    """
  with_tool(() => { expect run_on(contents, "--fix") == CommandResult { stdout } })
}

table Bit      | text: Str    | is_placeholder: Bool {
  count        | "%d"         | true
  name         | "%s"         | true
  numbered     | "%2$s"       | true
  wide         | "%2s"        | true
  macro        | "%<PRIdMAX>" | true
  percent      | "%%"         | false
  error_text   | "%m"         | false
  dollar       | "$"          | false
  digit        | "9"          | false
  dollar_digit | "$0"         | false
  digit_dollar | "2$"         | false
  word         | "ü"          | false
}

table Priced | source: Str                              | has_dollar: Bool {
  plain      | `"%d in %s"`                             | false
  twins      | `"%s in %s"`                             | false
  numbered   | `"%1$d in %2$s"`                         | false
  first      | `"US$ %d in %s"`                         | true
  between    | `"%s$%s"`                                | true
  last       | `"%d in %s for $"`                       | true
  singular   | `"$%d in %s" msgid_plural "%d in %s"`    | false
  plural     | `"%d in %s" msgid_plural "%d in %s: $5"` | true
}

type Bits = List<Bit> where it.size <= 6

// This model knows which bits are placeholders, so it needs no scan.
fn has_number_beside(bits: [Bit]) -> Bool {
  outline = bits.map(bit => if bit.is_placeholder { "P" } else { Text(bit.text) }).join("")
  "0123456789".chars.any(digit => outline.contains("P${digit}") or outline.contains("{digit}$P"))
}

test "a number beside a placeholder fails, and any other $ is just wording" (
  bits: Bits,
  priced: Priced,
) with scenarios {
  keyword = if priced.source.contains("msgid_plural") { "msgstr[0]" } else { "msgstr" }
  start = "#, c-format\nmsgid {priced.source}\n{keyword}"
  text = bits.map(bit => Text(bit.text)).join("")
  with_tool(() => {
    outcome = run_on("{start} \"{text}\"\n", "--ask", "=\n")
    if has_number_beside(bits) and not priced.has_dollar {
      expect outcome.exit_code == 1
      expect outcome.stdout.lines().filter(line => not line.starts_with("  original:")) == [
        "de.po:3: error: it has a number in the wrong place; write it after the %, as in %2$s",
        "  translation: \"{text}\"",
        "",
        "de.po: 0 passed, 1 failed",
      ]
    } else {
      disguised = bits.map(bit => {
        if bit.is_placeholder { Text(bit.text) } else { bit.text.replace("$", "&") }
      })

      usual = run_on("{start} \"{disguised.join("")}\"\n", "--ask", "=\n")
      expect outcome == CommandResult { ..usual, stdout: usual.stdout.replace("&", "$") }
    }
  })
}
