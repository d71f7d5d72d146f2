// The entries that their flags have skipped, and the ones that are shared with another language.
import server/scenarios { CommandResult }
import ../main { with_tool }
import ./drafts { Draft, Drafts, draft_catalog }
import ./helpers { pair, run_on, twins }

test "objc-format and a mistyped format flag are skipped, and counted" with scenarios {
  with_tool(() => {
    expect run_on(each("#, objc-format\n", "#, C-format\n") + pair("%d", "%s"))
      == CommandResult { stdout: "de.po: 0 passed, 0 failed, 1 skipped as not printf formats\n" }
  })
}

test "a stray #~ line keeps the flags above it, and an obsolete entry takes them" with scenarios {
  contents = """
    #, no-c-format
    #~
    msgid "%a %d"
    msgstr "%d %a"

    #, no-c-format
    #~ #: a.c:1
    msgid "%a, %d"
    msgstr "%d, %a"

    #, no-c-format
    #~ msgid "old"
    #~ msgstr "alt"

    msgid "%d files in %s"
    msgstr "In %s: %d Dateien"

    """
  stdout = """
    de.po:16: fixed: "In %2$s: %1$d Dateien"

    de.po: 1 passed, 0 failed, 2 skipped as not printf formats

    """
  with_tool(() => { expect run_on(contents, "--fix") == CommandResult { stdout } })
}

test "every line of flags counts for skipping and sharing, and the last for a macro"
    with scenarios {
  contents = """
    #~ #, no-c-format
    msgid "%a %d"
    msgstr "%d %a"

    #! no-c-format
    #, fuzzy
    msgid "%a, %d"
    msgstr "%d, %a"

    #, python-format
    #, c-format
    msgid "%d in %s"
    msgstr "%s: %d"

    #, c-format
    #, fuzzy
    msgid "%jd bytes"
    msgstr "%<PRIdMAX> Bytes"

    #, fuzzy
    #, c-format
    msgid "%jd bytes in %s"
    msgstr "In %s: %<PRIdMAX> Bytes"

    """
  stdout = """
    de.po:23: fixed: "In %2$s: %1$<PRIdMAX> Bytes"

    de.po:13: error: it reads argument 1 as a string, but the program passes an int
    de.po:13: warning: the entry is also python-format, which numbers could break
      original:    "%d in %s"
      translation: "%s: %d"

    de.po:18: error: gettext won't expand "%<PRIdMAX>" unless the entry's last line of flags says c-format
      original:    "%jd bytes"
      translation: "%<PRIdMAX> Bytes"

    de.po: 1 passed, 2 failed, 2 skipped as not printf formats

    """
  with_tool(() => {
    expect run_on(contents, "--fix") == CommandResult { exit_code: 1, stdout }
  })
}

test "a shared entry gets no question and no remembered answer" with scenarios {
  contents = """
    #, c-format
    msgctxt "menu"
    msgid "Copy %s to %s"
    msgstr "Nach %s wird %s kopiert"

    #, c-format, python-format
    msgid "Copy %s to %s"
    msgstr "Nach %s wird %s kopiert"

    #, python-format, c-format
    msgid "Rename %s to %s"
    msgstr "%s in %s umbenennen"

    """
  stdout = """
    de.po:4: which arguments go with "%s" and "%s"?
      context:     "menu"
      arguments:   "Copy %1$s to %2$s"
      translation: "Nach %s wird %s kopiert"

    de.po:4: fixed: "Nach %2$s wird %1$s kopiert"

    de.po:8: warning: nothing shows which argument goes with "%s" and "%s"; choose by writing 1$ or 2$ after the %
    de.po:8: warning: the entry is also python-format, which numbers could break
      original:    "Copy %s to %s"
      translation: "Nach %s wird %s kopiert"
      arguments:   "Copy %1$s to %2$s"

    de.po:12: warning: nothing shows which argument goes with "%s" and "%s"; choose by writing 1$ or 2$ after the %
    de.po:12: warning: the entry is also python-format, which numbers could break
      original:    "Rename %s to %s"
      translation: "%s in %s umbenennen"
      arguments:   "Rename %1$s to %2$s"

    de.po: 3 passed (2 with warnings), 0 failed

    """
  with_tool(() => {
    expect run_on(contents, "--ask", "2 1\n1 2\n") == CommandResult { stdout }
  })
}

test "a shared entry gets no repair, and its warning names the first other format" with scenarios {
  contents = """
    #, c-format, lua-format, python-format
    msgid "%d files in %s"
    msgstr "In %s: %d Dateien"

    #, c-format, no-python-format
    msgid "%d links in %s"
    msgstr "In %s: %d Links"

    #, c-format, python-format
    msgid "Open %s"
    msgstr "%s öffnen"

    """
  stdout = """
    de.po:7: fixed: "In %2$s: %1$d Links"

    de.po:3: error: it reads argument 1 as a string, but the program passes an int
    de.po:3: warning: the entry is also lua-format, which numbers could break
      original:    "%d files in %s"
      translation: "In %s: %d Dateien"

    de.po: 2 passed, 1 failed

    """
  with_tool(() => {
    expect run_on(contents, "--fix") == CommandResult { exit_code: 1, stdout }
  })
}

test "a shared entry is only warned of numbers where it would have had a repair" with scenarios {
  contents = """
    #, c-format
    msgid "%d bytes of tag %.4s"
    msgstr "Tag %s: %d Bytes"

    #, c-format, python-format
    msgid "%d bytes of key %.4s"
    msgstr "Schlüssel %s: %d Bytes"

    #, c-format, python-format
    msgid "Tag %.4s"
    msgstr "Marke %s"

    #, c-format, python-format
    msgid "%d files"
    msgstr "%s Dateien"

    """
  stdout = """
    de.po:3: error: it reads argument 1 as a string, but the program passes an int
    de.po:3: warning: in the repair, "%2$s" reads past the original's limit of 4, which is safe only if the program's string has an end marker
      original:    "%d bytes of tag %.4s"
      translation: "Tag %s: %d Bytes"
      repair:      "Tag %2$s: %1$d Bytes"

    de.po:7: error: it reads argument 1 as a string, but the program passes an int
    de.po:7: warning: the entry is also python-format, which numbers could break
      original:    "%d bytes of key %.4s"
      translation: "Schlüssel %s: %d Bytes"

    de.po:11: warning: "%s" reads past the original's limit of 4, which is safe only if the program's string has an end marker
      original:    "Tag %.4s"
      translation: "Marke %s"

    de.po:15: error: it reads argument 1 as a string, but the program passes an int
      original:    "%d files"
      translation: "%s Dateien"

    de.po: 1 passed (1 with warnings), 3 failed

    """
  with_tool(() => {
    expect run_on(contents) == CommandResult { exit_code: 1, stdout }
  })
}

test "a flag can't put a control character in the report" with scenarios {
  with_tool(() => {
    stdout = run_on("#, c-format, \x1b[2J-format\n" + twins).stdout
    expect stdout.contains("[2J-format, which numbers could break") and not stdout.has(0x1b)
  })
}

table Sharing | flags: Str                              | named: Str {
  after       | "c-format, python-format"               | "python-format"
  before      | "lua-format sh-format c-format"         | "lua-format"
  possible    | "possible-c-format, possible-qt-format" | "possible-qt-format"
  two_lines   | "objc-format\n#, c-format"              | "objc-format"
  denied      | "no-sh-format, impossible-qt-format, awk-format, c-format" | "awk-format"
}

// Returns what the report on some entries becomes once they're shared.
fn shared_report(report: Str, flag: Str) -> Text {
  findings = report.split_text("\n\n").map(finding => {
    if not finding.contains("  repair:") and not finding.contains("nothing shows") {
      return Text(finding)
    }

    lines = finding.lines().filter(line => not line.contains(" repair"))
    headings = lines.filter(line => not line.starts_with(" ")).join("\n")
    details = lines.filter(line => line.starts_with(" ")).join("\n")
    place = finding.cut(' ').0
    "{headings}\n{place} warning: the entry is also {flag}, which numbers could break\n{details}"
  })

  findings.join("\n\n")
}

test "a shared entry has the same verdict, but is never numbered" (drafts: Drafts, sharing: Sharing)
    with scenarios {
  entries = draft_catalog(drafts.map(draft => Draft { ..draft, preamble: :nothing }))
    + pair("%d: %.4s", "%s: %d")
    + pair("%.4s", "%s")
    + twins
  contents = entries.replace("msgid ", "#, {sharing.flags}\nmsgid ")
  blank_lines = "\n".repeat(sharing.flags.count("\n"))
  with_tool(() => {
    alone = run_on(entries.replace("msgid ", "{blank_lines}#, c-format\nmsgid "))
    stdout = shared_report(alone.stdout, sharing.named)
    for option in ["", "--fix", "--ask"] {
      expect run_on(contents, option, "=\n") == CommandResult { ..alone, stdout }
    }
  })
}
