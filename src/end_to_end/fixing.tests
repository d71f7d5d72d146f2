// What --fix writes into a file, and what it leaves alone.
import server/scenarios { CommandResult, read_file, run_command, write_file }
import ../main { with_tool }
import ./drafts { Drafts, draft_catalog }
import ./helpers { run_on, three_messages, with_pasted }

test "without an option, the file stays as it is" with scenarios {
  with_tool(() => {
    expect run_on(three_messages).exit_code == 1
    expect read_file("de.po") == three_messages
  })
}

test "--fix writes the repairs, and leaves a choice open" with scenarios {
  stdout = """
    de.po:3: fixed: "Im Ordner %2$s wurden %1$d Dateien gefunden"

    de.po:7: error: it reads argument 1 as a string, but the program passes an int
    de.po:7: warning: nothing shows which argument goes with "%s" and "%s"; choose by writing 2$ or 3$ after the %
      original:    "Copied %d files from %s to %s"
      translation: "Nach %s wurden %d Dateien von %s kopiert"
      arguments:   "Copied %1$d files from %2$s to %3$s"

    de.po: 2 passed, 1 failed

    """
  with_tool(() => {
    expect run_on(three_messages, "--fix", "3 2\n") == CommandResult { exit_code: 1, stdout }
    expect read_file("de.po")
      == three_messages.replace("%s wurden %d Dateien g", "%2$s wurden %1$d Dateien g")
  })
}

test "--fix changes nothing but the numbers, and then has nothing more to do" with scenarios {
  lines = """
    # 50%s so lassen
    #, fuzzy, c-format
    msgid "%d links in %s\\n"
    msgstr ""
    "In %"
    "s sind \\045d Links\\n"

    #, c-format
    msgid "%d file in %s"
    msgid_plural "%d files in %s"
    msgstr[0] "In %s: %d Datei"
    msgstr[1] "In %1$s: %1$d Dateien"

    #, python-format
    msgid "%d of %s"
    msgstr "%s: %d"

    #~ msgid "%d in %s"
    #~ msgstr "%s hat %d"

    #, c-format
    msgid "%d bytes of tag %.4s"
    msgstr "Tag %s: %d Bytes"

    """
  stdout = """
    de.po:4: fixed: "In %2$s sind %1$d Links\\n"
    de.po:11: fixed: "In %2$s: %1$d Datei"
    de.po:12: fixed: "In %2$s: %1$d Dateien"
    de.po:23: fixed: "Tag %2$s: %1$d Bytes"

    de.po:23: warning: "%2$s" reads past the original's limit of 4, which is safe only if the program's string has an end marker
      original:    "%d bytes of tag %.4s"
      translation: "Tag %2$s: %1$d Bytes"

    de.po: 4 passed (1 with warnings), 0 failed, 1 skipped as not printf formats

    """
  contents = "\u{feff}" + lines.replace("\n", "\r\n")
  saved = contents
    .replace(`"In %"`, `"In %2$"`)
    .replace(`\045d`, `\0451$d`)
    .replace("In %s: %d", "In %2$s: %1$d")
    .replace("In %1$s", "In %2$s")
    .replace("Tag %s: %d", "Tag %2$s: %1$d")
  with_tool(() => {
    write_file("de.po", contents)
    expect run_command("--fix de.po") == CommandResult { stdout }
    expect read_file("de.po") == saved

    expect run_command("--fix de.po") == CommandResult { stdout: stdout.cut_text("\n\n").1 else "" }
    expect read_file("de.po") == saved
  })
}

test "--fix keeps her escapes, and a second run leaves them alone" with scenarios {
  start = "#, c-format\nmsgid \"%d in %s\"\n"
  saved = start + `msgstr "\x25\062$s: \45\061$" "d"` + "\n"
  summary = "de.po: 1 passed, 0 failed\n"
  with_tool(() => {
    write_file("de.po", start + `msgstr "\x25s: \45" "d"` + "\n")
    expect run_command("--fix de.po")
      == CommandResult { stdout: "de.po:3: fixed: \"%2$s: %1$d\"\n\n{summary}" }
    expect read_file("de.po") == saved

    expect run_command("--fix de.po") == CommandResult { stdout: summary }
    expect read_file("de.po") == saved
  })
}

test "--fix leaves each form of a faulty original to the report" with scenarios {
  contents = """
    #, c-format
    msgctxt "status"
    msgid "%s file"
    msgid_plural "%d files"
    msgstr[0] "%d Datei"
    msgstr[1] ""

    #, c-format
    msgid "%2$s only"
    msgstr "nur %s"

    """
  stdout = """
    de.po:5: error: in the original, it reads argument 1 as both an int and a string
      singular:    "%s file"
      context:     "status"
      original:    "%d files"
      translation: "%d Datei"
      advice:      tell the programmer, who can mend it or mark it no-c-format

    de.po:6: error: in the original, it reads argument 1 as both an int and a string
      singular:    "%s file"
      context:     "status"
      original:    "%d files"
      translation: ""
      advice:      tell the programmer, who can mend it or mark it no-c-format

    de.po:10: error: in the original, it leaves out argument 1
      original:    "%2$s only"
      translation: "nur %s"
      advice:      tell the programmer, who can mend it or mark it no-c-format

    de.po: 0 passed, 3 failed

    """
  with_tool(() => {
    expect run_on(contents, "--fix") == CommandResult { exit_code: 1, stdout }
  })
}

test "--fix does what pasting each of the report's repairs would" (drafts: Drafts) with scenarios {
  contents = draft_catalog(drafts)
  with_tool(() => {
    var place = "", fixed_lines = List<Text>()
    for line in run_on(contents).stdout.lines() {
      if line.cut_text(": error: ") is (start, some(_)) { place = start }
      if line.strip_prefix("  repair:      ") is some(text) {
        fixed_lines.push("{place}: fixed: {text}")
      }
    }

    outcome = run_command("--fix de.po")
    expect read_file("de.po") == with_pasted(contents, fixed_lines)

    later = run_command("de.po")
    listed = if fixed_lines.is_empty() { "" } else { fixed_lines.join("\n") + "\n\n" }
    expect outcome == CommandResult { exit_code: later.exit_code, stdout: listed + later.stdout }
    expect run_command("--fix de.po") == later
  })
}
