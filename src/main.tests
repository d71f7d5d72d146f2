// These tests run the real main on a simulated machine, with the real C library.
import server/scenarios {
  CommandResult, becomes_true, read_file, run_command, start_command, write_file,
}
import ./end_to_end/drafts { Drafts, draft_catalog }
import ./end_to_end/helpers {
  mended, moved, pair, places_asked, run_on, run_on_files, three_messages, twins, twins_question,
  with_pasted,
}

const good = """
  msgid ""
  msgstr "100% header"

  msgid "%d files in %s"
  msgstr "%d Dateien in %s"

  msgid "Open %s"
  msgstr ""

  #, no-c-format
  msgid "100%"
  msgstr "100 %"
  """

pub const good_summary =
  "good.po: 1 passed, 0 failed, 1 untranslated, 1 skipped as not printf formats\n"

// Runs the scene on a machine that has the checker and good.po.
pub fn with_tool(scene: fn()) {
  scenarios.run(main, autostart: false, files: [("good.po", good)], scene)
}

const sample: [u8] = embed "../samples/de.po"
const sample_report: [u8] = embed "../samples/de.txt"

test "the sample gives the report that's kept beside it" with scenarios {
  with_tool(() => {
    write_file("samples/de.po", sample)
    expect run_command("samples/de.po")
      == CommandResult { exit_code: 1, stdout: sample_report.utf8_lossy() }
  })
}

test "a good catalog passes" with scenarios {
  with_tool(() => {
    expect run_command("good.po") == CommandResult { stdout: good_summary }
  })
}

test "a file that can't be read doesn't stop the others" with scenarios {
  with_tool(() => {
    write_file("cut.po", "\nmsgid \"a\"")
    write_file("latin.po", concat(["# ", [0xe4]]))
    outcome = run_command("missing.po cut.po latin.po good.po")
    expect outcome.exit_code == 2 and outcome.stdout == good_summary
    expect outcome.stderr.lines() == [
      "placeholders: missing.po: no such file or folder",
      "placeholders: cut.po:2: expected msgstr",
      "placeholders: latin.po: it isn't UTF-8 text",
    ]
  })
}

test "a later good file doesn't hide a failure" with scenarios {
  with_tool(() => {
    write_file("bad.po", pair("%d", "%s"))
    expect run_command("bad.po good.po").exit_code == 1
  })
}

test "it needs a file" with scenarios {
  with_tool(() => {
    expect run_command("").exit_code == 2
    expect run_command("--help").stdout.contains("usage")
  })
}

test "a lost report isn't a pass" with scenarios {
  with_tool(() => {
    process = start_command("good.po")
    process.close_output()
    expect process.wait_for_exit(1m) == 3
  })
}

test "a file that can't be read outranks a failure, in either order" with scenarios {
  with_tool(() => {
    write_file("bad.po", pair("%d", "%s"))
    expect run_command(each("bad.po missing.po", "missing.po bad.po")).exit_code == 2
  })
}

test "--ask settles what --fix left open, and then has nothing to ask" with scenarios {
  stdout = """
    de.po:7: which arguments go with "%s" and "%s"?
      arguments:   "Copied %1$d files from %2$s to %3$s"
      translation: "Nach %s wurden %d Dateien von %s kopiert"

    de.po:7: fixed: "Nach %3$s wurden %1$d Dateien von %2$s kopiert"

    de.po: 3 passed, 0 failed

    """
  with_tool(() => {
    _ = run_on(three_messages, "--fix")
    expect run_command("--ask de.po", input: "3 2\n") == CommandResult { stdout }
    expect run_command("--ask --fix de.po")
      == CommandResult { stdout: "de.po: 3 passed, 0 failed\n" }
    expect read_file("de.po") == with_pasted(three_messages, [
      `de.po:3: fixed: "Im Ordner %2$s wurden %1$d Dateien gefunden"`,
      `de.po:7: fixed: "Nach %3$s wurden %1$d Dateien von %2$s kopiert"`,
    ])
  })
}

test "a wrong answer is refused, and another is read only at a terminal" with scenarios {
  contents = """
    #, c-format
    msgctxt "menu"
    msgid "Move %s to %s in %d steps"
    msgstr "Nach %s kommt %s in %d Schritten"

    """
  stdout = """
    de.po:4: which arguments go with "%s" and "%s"?
      context:     "menu"
      arguments:   "Move %1$s to %2$s in %3$d steps"
      translation: "Nach %s kommt %s in %d Schritten"
      refused:     give each placeholder one of its arguments
      refused:     give each placeholder one of its arguments
      refused:     give each placeholder one of its arguments
      refused:     give each placeholder one of its arguments
      refused:     it leaves out argument 2

    de.po:4: fixed: "Nach %2$s kommt %1$s in %3$d Schritten"

    de.po: 1 passed, 0 failed

    """
  piped_stdout = """
    de.po:4: which arguments go with "%s" and "%s"?
      context:     "menu"
      arguments:   "Move %1$s to %2$s in %3$d steps"
      translation: "Nach %s kommt %s in %d Schritten"
      refused:     give each placeholder one of its arguments

    de.po:4: warning: nothing shows which argument goes with "%s" and "%s"; choose by writing 1$ or 2$ after the %
      context:     "menu"
      original:    "Move %s to %s in %d steps"
      translation: "Nach %s kommt %s in %d Schritten"
      arguments:   "Move %1$s to %2$s in %3$d steps"

    de.po: 1 passed (1 with warnings), 0 failed

    """
  input = "2\n2 1 3\n3 1\nja\n1 1\n 2  1 \n"
  with_tool(() => {
    expect run_on(contents, "--ask", input, has_terminal: true) == CommandResult { stdout }
    expect run_on(contents, "--ask", input) == CommandResult { stdout: piped_stdout }
  })
}

test "= answers, an empty line skips, and the end of the input ends the questions" with scenarios {
  contents = """
    #, c-format
    msgid "%s has %d, %s has %d"
    msgstr "%d hat %s, %d hat %s"

    #, c-format
    msgid "%s or %s"
    msgstr "%s oder %s"

    #, c-format
    msgid "%s and %s"
    msgstr "%s und %s"

    #, c-format
    msgid "%s with %s"
    msgstr "%s mit %s"

    #, c-format
    msgid "%d in %s"
    msgstr "%s: %d"

    """
  stdout = """
    de.po:3: which arguments go with "%d", "%s", "%d" and "%s"?
      arguments:   "%1$s has %2$d, %3$s has %4$d"
      translation: "%d hat %s, %d hat %s"

    de.po:7: which arguments go with "%s" and "%s"?
      arguments:   "%1$s or %2$s"
      translation: "%s oder %s"

    de.po:11: which arguments go with "%s" and "%s"?
      arguments:   "%1$s and %2$s"
      translation: "%s und %s"

    de.po:3: fixed: "%2$d hat %1$s, %4$d hat %3$s"
    de.po:19: fixed: "%2$s: %1$d"

    de.po: 5 passed (3 with warnings), 0 failed

    """
  with_tool(() => {
    expect run_on(contents, "--ask --quiet", "=\n\n") == CommandResult { stdout }
  })
}

test "stars follow their values, and a plural's forms are asked about one by one" with scenarios {
  contents = """
    #, c-format
    msgid "%.*s before %.*s"
    msgstr "%.*s nach %.*s"

    #, c-format
    msgid "%1$*2$s or %1$*3$s"
    msgstr "%*s oder %*s"

    #, c-format
    msgid "%d of %d file"
    msgid_plural "%d of %d files"
    msgstr[0] "%d von einer Datei"
    msgstr[1] "Von %d Dateien %d"

    """
  stdout = """
    de.po:3: which arguments go with "%.*s" and "%.*s"?
      arguments:   "%2$.*1$s before %4$.*3$s"
      translation: "%.*s nach %.*s"

    de.po:12: which arguments go with "%d"?
      arguments:   "%1$d of %2$d files"
      translation: "%d von einer Datei"
      refused:     it leaves out argument 1

    de.po:13: which arguments go with "%d" and "%d"?
      arguments:   "%1$d of %2$d files"
      translation: "Von %d Dateien %d"

    de.po:3: fixed: "%4$.*3$s nach %2$.*1$s"
    de.po:12: fixed: "%1$d von einer Datei"
    de.po:13: fixed: "Von %2$d Dateien %1$d"

    de.po:7: error: it reads argument 1 as an int, but the program passes a string
    de.po:7: warning: nothing shows which argument goes with "%*s" and "%*s"; choose by writing 1$ after the %, and its own number after each *
      original:    "%1$*2$s or %1$*3$s"
      translation: "%*s oder %*s"
      arguments:   "%1$*2$s or %1$*3$s"

    de.po:12: warning: it leaves out argument 2, which is right only if this form is for just one number
      original:    "%d of %d files"
      translation: "%1$d von einer Datei"

    de.po: 3 passed (1 with warnings), 1 failed

    """
  piped_stdout = """
    de.po:3: which arguments go with "%.*s" and "%.*s"?
      arguments:   "%2$.*1$s before %4$.*3$s"
      translation: "%.*s nach %.*s"

    de.po:12: which arguments go with "%d"?
      arguments:   "%1$d of %2$d files"
      translation: "%d von einer Datei"
      refused:     it leaves out argument 1

    de.po:13: which arguments go with "%d" and "%d"?
      arguments:   "%1$d of %2$d files"
      translation: "Von %d Dateien %d"
      refused:     give each placeholder one of its arguments

    de.po:3: fixed: "%4$.*3$s nach %2$.*1$s"

    de.po:7: error: it reads argument 1 as an int, but the program passes a string
    de.po:7: warning: nothing shows which argument goes with "%*s" and "%*s"; choose by writing 1$ after the %, and its own number after each *
      original:    "%1$*2$s or %1$*3$s"
      translation: "%*s oder %*s"
      arguments:   "%1$*2$s or %1$*3$s"

    de.po:12: warning: nothing shows which argument goes with "%d"; choose by writing 1$ or 2$ after the %
    de.po:12: warning: it leaves out argument 2, which is right only if this form is for just one number
      original:    "%d of %d files"
      translation: "%d von einer Datei"
      arguments:   "%1$d of %2$d files"

    de.po:13: warning: nothing shows which argument goes with "%d" and "%d"; choose by writing 1$ or 2$ after the %
      original:    "%d of %d files"
      translation: "Von %d Dateien %d"
      arguments:   "%1$d of %2$d files"

    de.po: 3 passed (2 with warnings), 1 failed

    """
  input = "4 2\n2\n1\n2 1\n"
  with_tool(() => {
    expect run_on(contents, "--ask", input, has_terminal: true)
      == CommandResult { exit_code: 1, stdout }
    expect run_on(contents, "--ask", input) == CommandResult { exit_code: 1, stdout: piped_stdout }
  })
}

test "answers go on from file to file, and the repairs go on after they end" with scenarios {
  unanswered = pair("%s and %s", "%s, %s")
  with_tool(() => {
    write_file("a.po", twins + twins + moved)
    write_file("b.po", pair("%s or %s", "%s, %s") + unanswered + moved)
    write_file("c.po", unanswered + unanswered + moved)
    outcome = run_command("--ask -q a.po b.po c.po", input: " \t\r\n2 1\r\n=")
    expect outcome.exit_code == 0
    expect places_asked(outcome.stdout) == ["a.po:2", "a.po:4", "b.po:2", "b.po:4"]
    expect outcome.stdout.count(`: which arguments go with "%s" and "%s"?` + "\n") == 4

    expect read_file("a.po") == twins + pair("%s to %s", "%2$s, %1$s") + mended
    expect read_file("b.po") == pair("%s or %s", "%1$s, %2$s") + unanswered + mended
    expect read_file("c.po") == unanswered + unanswered + mended
  })
}

test "she sees a question and a refusal before she has to type" with scenarios {
  with_tool(() => {
    write_file("de.po", moved + twins)
    process = start_command("--ask de.po", has_piped_output: each(false, true), has_terminal: true)
    expect becomes_true(1s, () => process.stdout() == twins_question("de.po:4"))

    process.type_text("1 1\n")
    expect becomes_true(1s, () => process.stdout().ends_with("it leaves out argument 2\n"))
    expect read_file("de.po") == moved + twins

    process.type_text("2 1\n")
    expect process.wait_for_exit(1m) == 0
  })
}

type Typed = List<u8> where it.size <= 20

test "whatever she types, what's written passes and is listed" (
  drafts: Drafts,
  typed: Typed,
  has_terminal: Bool,
) with scenarios {
  lines = ["=", "", "3 2", "2 3", "2", "3", "2 2", "1 3"]
  input = typed.map(index => "{lines[Int(index) % lines.size]}\n").join("")
  with_tool(() => {
    outcome = run_on(draft_catalog(drafts), "--ask", input, has_terminal)
    later = run_command("--fix de.po")
    expect not later.stdout.contains(": fixed: ")
    expect outcome.exit_code == later.exit_code and outcome.stdout.ends_with(later.stdout)

    for line in outcome.stdout.lines() {
      (place, some(_)) = line.cut_text(": fixed: ") else continue
      expect not later.stdout.contains("{place}: error: ")
      expect not later.stdout.contains("{place}: warning: nothing shows")
    }
  })
}

test "an answer fills in a plural's other form" with scenarios {
  contents = """
    #, c-format
    msgid "%d file from %s to %s"
    msgid_plural "%d files from %s to %s"
    msgstr[0] "Nach %s %d-mal von %s"
    msgstr[1] "Nach %s %d-mal von %s"

    #, c-format
    msgid "Rename %s to %s"
    msgstr "%s in %s umbenennen"

    """
  stdout = """
    de.po:4: which arguments go with "%s" and "%s"?
      arguments:   "%1$d files from %2$s to %3$s"
      translation: "Nach %s %d-mal von %s"

    de.po:9: which arguments go with "%s" and "%s"?
      arguments:   "Rename %1$s to %2$s"
      translation: "%s in %s umbenennen"

    de.po:4: fixed: "Nach %3$s %1$d-mal von %2$s"
    de.po:5: fixed: "Nach %3$s %1$d-mal von %2$s"
    de.po:9: fixed: "%1$s in %2$s umbenennen"

    de.po: 3 passed, 0 failed

    """
  with_tool(() => {
    expect run_on(contents, "--ask", "3 2\n1 2\n") == CommandResult { stdout }
  })
}

test "an answer fills in another context and another file" with scenarios {
  german = """
    #, c-format
    msgctxt "menu"
    msgid "Copy %s to %s"
    msgstr "Nach %s wird %s kopiert"

    #, c-format
    msgid "Rename %s to %s"
    msgstr "%s in %s umbenennen"

    #, c-format
    msgctxt "tooltip"
    msgid "Copy %s to %s"
    msgstr "Nach %s wird %s kopiert"

    """
  austrian = """
    #, c-format
    msgid "Rename %s to %s"
    msgstr "%s in %s umbenennen"

    #, c-format
    msgid "Link %s to %s"
    msgstr "%s mit %s verknüpfen"

    #, c-format
    msgid "Copy %s to %s"
    msgstr "Nach %s wird %s kopiert"

    """
  stdout = """
    de.po:4: which arguments go with "%s" and "%s"?
      context:     "menu"
      arguments:   "Copy %1$s to %2$s"
      translation: "Nach %s wird %s kopiert"

    de.po:8: which arguments go with "%s" and "%s"?
      arguments:   "Rename %1$s to %2$s"
      translation: "%s in %s umbenennen"

    de.po:4: fixed: "Nach %2$s wird %1$s kopiert"
    de.po:8: fixed: "%1$s in %2$s umbenennen"
    de.po:13: fixed: "Nach %2$s wird %1$s kopiert"

    de.po: 3 passed, 0 failed
    de_AT.po:7: which arguments go with "%s" and "%s"?
      arguments:   "Link %1$s to %2$s"
      translation: "%s mit %s verknüpfen"

    de_AT.po:3: fixed: "%1$s in %2$s umbenennen"
    de_AT.po:7: fixed: "%1$s mit %2$s verknüpfen"
    de_AT.po:11: fixed: "Nach %2$s wird %1$s kopiert"

    de_AT.po: 3 passed, 0 failed

    """
  with_tool(() => {
    files: List<(Text, Text)> = [("de.po", german), ("de_AT.po", austrian)]
    expect run_on_files(files, "--ask de.po de_AT.po", "2 1\n=\n1 2\n") == CommandResult { stdout }
  })
}

// One translation, which is on line 4, 9 or 14 of `copies`.
table Copied | line: Int {
  menu       | 4
  button     | 9
  tooltip    | 14
}

fn copies(entries: [Copied]) -> Text {
  entries
    .map(entry => {
      "#, c-format\nmsgctxt \"{entry.name}\"\n" + pair("Copy %s to %s", "Nach %s wird %s kopiert")
    })
    .join("\n")
}

fn Copied.question(self) -> Text {
  """
    de.po:{@line}: which arguments go with "%s" and "%s"?
      context:     "{@name}"
      arguments:   "Copy %1$s to %2$s"
      translation: "Nach %s wird %s kopiert"

    """
}

fn Copied.fixed(self) -> Text { "de.po:{@line}: fixed: \"Nach %2$s wird %1$s kopiert\"\n" }

fn Copied.warning(self) -> Text {
  """
    de.po:{@line}: warning: nothing shows which argument goes with "%s" and "%s"; choose by writing 1$ or 2$ after the %
      context:     "{@name}"
      original:    "Copy %s to %s"
      translation: "Nach %s wird %s kopiert"
      arguments:   "Copy %1$s to %2$s"

    """
}

test "neither a refusal nor a skip is remembered, and the next run remembers nothing"
    with scenarios {
  // At a terminal, the first question takes both the refused line and the empty one.
  has_terminal = each(true, false)
  asked_later: List<Copied> = if has_terminal { [:button] } else { [:button, :tooltip] }
  fixed: List<Copied> = if has_terminal { [:button, :tooltip] } else { [:tooltip] }
  skipped: List<Copied> = if has_terminal { [:menu] } else { [:menu, :button] }

  report = skipped.map(entry => entry.warning() + "\n").join("")
    + "de.po: 3 passed ({skipped.size} with warnings), 0 failed\n"
  stdout = Copied.menu.question()
    + "  refused:     give each placeholder one of its arguments\n\n"
    + asked_later.map(entry => entry.question() + "\n").join("")
    + fixed.map(entry => entry.fixed()).join("")
    + "\n{report}"
  with_tool(() => {
    expect run_on(copies(Copied.all), "--ask", "3 1\n\n2 1\n", has_terminal)
      == CommandResult { stdout }

    saved = read_file("de.po")
    expect run_command("--ask de.po", has_terminal: has_terminal)
      == CommandResult { stdout: "{Copied.menu.question()}\n{report}" }
    expect read_file("de.po") == saved
  })
}

test "repeats are still filled in after the end of the input" with scenarios {
  german = """
    #, c-format
    msgid "Copy %s to %s"
    msgstr "Nach %s wird %s kopiert"

    #, c-format
    msgid "Rename %s to %s"
    msgstr "%s in %s umbenennen"

    """
  austrian = """
    #, c-format
    msgid "Link %s to %s"
    msgstr "%s mit %s verknüpfen"

    #, c-format
    msgid "Copy %s to %s"
    msgstr "Nach %s wird %s kopiert"

    #, c-format
    msgid "%d files in %s"
    msgstr "In %s sind %d Dateien"

    """
  stdout = """
    de.po:3: which arguments go with "%s" and "%s"?
      arguments:   "Copy %1$s to %2$s"
      translation: "Nach %s wird %s kopiert"

    de.po:7: which arguments go with "%s" and "%s"?
      arguments:   "Rename %1$s to %2$s"
      translation: "%s in %s umbenennen"

    de.po:3: fixed: "Nach %2$s wird %1$s kopiert"

    de.po: 2 passed (1 with warnings), 0 failed
    de_AT.po:7: fixed: "Nach %2$s wird %1$s kopiert"
    de_AT.po:11: fixed: "In %2$s sind %1$d Dateien"

    de_AT.po: 3 passed (1 with warnings), 0 failed

    """
  with_tool(() => {
    files: List<(Text, Text)> = [("de.po", german), ("de_AT.po", austrian)]
    expect run_on_files(files, "--ask --quiet de.po de_AT.po", "2 1\n") == CommandResult { stdout }
  })
}

test "if the remembered numbers would be refused, she's asked" with scenarios {
  contents = """
    #, c-format
    msgid "%d of %d file"
    msgid_plural "%d of %d files"
    msgstr[0] "%d von einer Datei"
    msgstr[1] "%1$d von %2$d Dateien"

    #, c-format
    msgctxt "status"
    msgid "%d of %d files"
    msgstr "%d von einer Datei"

    """
  stdout = """
    de.po:4: which arguments go with "%d"?
      arguments:   "%1$d of %2$d files"
      translation: "%d von einer Datei"

    de.po:10: which arguments go with "%d"?
      context:     "status"
      arguments:   "%1$d of %2$d files"
      translation: "%d von einer Datei"

    de.po:4: fixed: "%1$d von einer Datei"

    de.po:4: warning: it leaves out argument 2, which is right only if this form is for just one number
      original:    "%d of %d files"
      translation: "%1$d von einer Datei"

    de.po:10: error: it leaves out argument 2
    de.po:10: warning: nothing shows which argument goes with "%d"; choose by writing 1$ or 2$ after the %
      context:     "status"
      original:    "%d of %d files"
      translation: "%d von einer Datei"
      arguments:   "%1$d of %2$d files"

    de.po: 2 passed (1 with warnings), 1 failed

    """
  with_tool(() => {
    expect run_on(contents, "--ask", "1\n\n") == CommandResult { exit_code: 1, stdout }
  })
}

test "an answer isn't put into another wording, which may have another order" with scenarios {
  target_first = pair("Copy %s to %s", "Nach %s wird %s kopiert")
  source_first = pair("Copy %s to %s", "%s wird nach %s kopiert")
  saved = pair("Copy %s to %s", "Nach %2$s wird %1$s kopiert")
    + pair("Copy %s to %s", "%1$s wird nach %2$s kopiert")
  with_tool(() => {
    outcome = run_on((target_first + source_first).repeat(2), "--ask", "2 1\n1 2\n")
    expect places_asked(outcome.stdout) == ["de.po:2", "de.po:4"]
    expect read_file("de.po") == saved.repeat(2)
  })
}

test "a repeat may have numbers of her own, unless they change its order" with scenarios {
  original = "%d in %s, %x in %s"
  contents = pair(original, "%d %s, %x %s")
    + pair(original, "%1$d %s, %3$x %s")
    + pair("%d in %s, %d in %s", "%1$d %s, %3$d %s")
    + pair("%d in %s, %d in %s", "%3$d %s, %1$d %s")
  with_tool(() => {
    outcome = run_on(contents, "--ask", "2 4\n2 4\n4 2\n")
    expect outcome.exit_code == 0
    expect places_asked(outcome.stdout) == ["de.po:2", "de.po:6", "de.po:8"]
  })
}

test "another original, or another list of placeholders, isn't a repeat" with scenarios {
  other = each(pair("%s To %s", "%s, %s"), pair("%s to %s", "%3$s, %s"))
  with_tool(() => {
    outcome = run_on(twins + other, "--ask", "2 1\n")
    expect places_asked(outcome.stdout) == ["de.po:2", "de.po:4"]
  })
}

test "the latest accepted answer is the one remembered" with scenarios {
  (middle, last) = (pair("%s %s %s", "%s %2$s %s"), pair("%s %s %s", "%s %3$s %s"))
  with_tool(() => {
    contents = middle + last + last + middle + last
    outcome = run_on(contents, "--ask -q", "3 1\n2 1\n\n")
    expect places_asked(outcome.stdout) == ["de.po:2", "de.po:4", "de.po:8"]
    expect not outcome.stdout.contains("refused")

    filled = pair("%s %s %s", "%2$s %3$s %1$s")
    expect read_file("de.po")
      == pair("%s %s %s", "%3$s %2$s %1$s") + filled + filled + middle + filled
  })
}

test "an answer is remembered even if its file can't be saved" with scenarios {
  with_tool(() => {
    write_file("a.po", twins)
    write_file("b.po", twins)
    process = start_command("--ask a.po b.po")
    expect becomes_true(1s, () => process.stdout() == twins_question("a.po:2"))
    write_file("a.po", moved)

    process.type_text("2 1\n")
    expect process.wait_for_exit(1m) == 2
    expect process.stdout()
      == twins_question("a.po:2") + "\nb.po:2: fixed: \"%2$s, %1$s\"\n\nb.po: 1 passed, 0 failed\n"
    expect read_file("a.po") == moved
    expect read_file("b.po") == pair("%s to %s", "%2$s, %1$s")
  })
}

table Line | text: Str | numbers: Str {
  in_order | "1 2"     | "12"
  swapped  | "2 1"     | "21"
  lowest   | "="       | "12"
  skip     | ""        | ""
  doubled  | "1 1"     | "11"
  refused  | "1 3"     | "13"
}

// One of two originals, in one of two wordings.
data Open { is_copy: Bool, has_comma: Bool, is_plural: Bool }
type Opens = List<Open> where it.size <= 4
type OpenFiles = List<Opens> where 1 <= it.size <= 3
type Lines = List<Line> where it.size <= 8

// Only a plural may leave out its last argument.
fn Open.accepts(self, numbers: Str) -> Bool {
  numbers == "12" or numbers == "21" or (numbers == "11" and @is_plural)
}

// `numbers` has a digit for each placeholder, or is empty.
fn Open.entry(self, numbers: Str) -> Text {
  original = if @is_copy { "Copy %s to %s" } else { "Move %s to %s" }
  gap = if @has_comma { ", " } else { " " }
  text = if numbers.is_empty() { "%s{gap}%s" } else { "%{numbers[..1]}$s{gap}%{numbers[1..]}$s" }
  if not @is_plural { return pair(original, text) }
  "msgctxt \"menu\" msgid \"one\" msgid_plural \"{original}\"\nmsgstr[0] \"{text}\"\n"
}

test "she's asked just what she hasn't answered" (
  opens: OpenFiles,
  lines: Lines,
  has_terminal: Bool,
) with scenarios {
  var command = "--ask", files = List<(Text, Text)>(), saved = List<Text>(), asked = List<Text>()
  var unread = lines.reversed(), has_ended = false
  var answers = Map<(Bool, Bool), Text>()
  for index, entries in opens {
    var contents = ""
    for position, open in entries {
      message = (open.is_copy, open.has_comma)
      var numbers = Text(answers.get(message) else "")
      if not open.accepts(numbers) {
        numbers = ""
        if not has_ended { asked.push("{index}.po:{2 * position + 2}") }
        while has_terminal
            and unread.last() is some(line)
            and line != :skip
            and not open.accepts(line.numbers) {
          _ = unread.pop()
        }

        if unread.pop() is some(line) {
          if open.accepts(line.numbers) { numbers = line.numbers }
        } else {
          has_ended = true
        }
      }

      if not numbers.is_empty() { answers[message] = numbers }
      contents.add(open.entry(numbers))
    }

    command.add(" {index}.po")
    files.push(("{index}.po", entries.map(open => open.entry("")).join("")))
    saved.push(contents)
  }

  with_tool(() => {
    outcome =
      run_on_files(files, command, lines.map(line => "{line.text}\n").join(""), has_terminal)
    expect outcome.exit_code == 0 and places_asked(outcome.stdout) == asked
    for index, contents in saved { expect read_file("{index}.po") == contents }
  })
}

test "a skipped translation stays as it is, even if its file is named again" with scenarios {
  command = "--ask de.po {each("de.po", "./de.po")} copy.po"
  input = each("\n2 1\n", "2,1\n2 1\n")  // A refused line from a pipe is a skip too.
  numbered = pair("%s to %s", "%2$s, %1$s")
  with_tool(() => {
    files: List<(Text, Text)> = [("de.po", twins + twins), ("copy.po", twins + twins)]
    expect places_asked(run_on_files(files, command, input).stdout) == ["de.po:2", "de.po:4"]
    expect read_file("de.po") == twins + numbered
    expect read_file("copy.po") == numbered + numbered
  })
}

test "a skip leaves out just its own form, even if others share its line" with scenarios {
  start = `msgid "one" msgid_plural "%s to %s" msgstr[0] "%s, %s"`
  with_tool(() => {
    write_file("de.po", start + ` msgstr[1] "%s, %s" msgstr[2] "%s, %s"`)
    expect run_command("--ask de.po", input: "\n2 1\n").exit_code == 0
    expect read_file("de.po") == start + ` msgstr[1] "%2$s, %1$s" msgstr[2] "%2$s, %1$s"`
  })
}

test "a refused line from a pipe doesn't take the next question's answer" with scenarios {
  contents = """
    #, c-format
    msgid "Copy %s to %s"
    msgstr "Nach %s wird %s kopiert"

    #, c-format
    msgid "%s to %s"
    msgstr "nach %s"

    #, c-format
    msgid "Rename %s to %s"
    msgstr "%s in %s umbenennen"

    """
  stdout = """
    de.po:3: which arguments go with "%s" and "%s"?
      arguments:   "Copy %1$s to %2$s"
      translation: "Nach %s wird %s kopiert"
      refused:     give each placeholder one of its arguments

    de.po:7: which arguments go with "%s"?
      arguments:   "%1$s to %2$s"
      translation: "nach %s"
      refused:     it leaves out argument 2

    de.po:11: which arguments go with "%s" and "%s"?
      arguments:   "Rename %1$s to %2$s"
      translation: "%s in %s umbenennen"

    de.po:11: fixed: "%1$s in %2$s umbenennen"

    de.po:3: warning: nothing shows which argument goes with "%s" and "%s"; choose by writing 1$ or 2$ after the %
      original:    "Copy %s to %s"
      translation: "Nach %s wird %s kopiert"
      arguments:   "Copy %1$s to %2$s"

    de.po:7: error: it leaves out argument 2
    de.po:7: warning: nothing shows which argument goes with "%s"; choose by writing 1$ or 2$ after the %
      original:    "%s to %s"
      translation: "nach %s"
      arguments:   "%1$s to %2$s"

    de.po: 2 passed (1 with warnings), 1 failed

    """
  with_tool(() => {
    expect run_on(contents, "--ask", "2,1\n=\n1 2\n") == CommandResult { exit_code: 1, stdout }
  })
}

test "piped lines stay in step even if the questions go to a terminal" with scenarios {
  other = pair("%s or %s", "%s, %s")
  with_tool(() => {
    write_file("de.po", twins + other)
    process = start_command("--ask de.po", piped_input: "2,1\n1 2\n", has_terminal: true)
    expect process.wait_for_exit(1m) == 0
    expect read_file("de.po") == twins + pair("%s or %s", "%1$s, %2$s")
  })
}

test "= is refused if it would change her numbers, but typed ones may" with scenarios {
  contents = """
    #, c-format
    msgid "%s to %s: %d"
    msgstr "%2$s nach %1$s: %4$d"

    #, c-format
    msgid "%s or %s: %d"
    msgstr "%1$s oder %2$s: %4$d"

    #, c-format
    msgid "%s and %s: %d"
    msgstr "%2$s und %1$s: %4$d"

    """
  stdout = """
    de.po:3: which arguments go with "%2$s" and "%1$s"?
      arguments:   "%1$s to %2$s: %3$d"
      translation: "%2$s nach %1$s: %4$d"
      refused:     give each placeholder one of its arguments

    de.po:7: which arguments go with "%1$s" and "%2$s"?
      arguments:   "%1$s or %2$s: %3$d"
      translation: "%1$s oder %2$s: %4$d"

    de.po:11: which arguments go with "%2$s" and "%1$s"?
      arguments:   "%1$s and %2$s: %3$d"
      translation: "%2$s und %1$s: %4$d"

    de.po:7: fixed: "%1$s oder %2$s: %3$d"
    de.po:11: fixed: "%1$s und %2$s: %3$d"

    de.po:3: error: it reads argument 4, but the program passes 3 arguments
    de.po:3: warning: nothing shows which argument goes with "%2$s" and "%1$s"; choose by writing 1$ or 2$ after the %
      original:    "%s to %s: %d"
      translation: "%2$s nach %1$s: %4$d"
      arguments:   "%1$s to %2$s: %3$d"

    de.po: 2 passed, 1 failed

    """
  with_tool(() => {
    expect run_on(contents, "--ask", "=\n=\n1 2\n") == CommandResult { exit_code: 1, stdout }
  })
}

test "a remembered = doesn't change her numbers in another entry" with scenarios {
  original = "%s to %s: %d"
  reversed = pair(original, "%2$s, %1$s: %4$d")
  with_tool(() => {
    _ = run_on(pair(original, "%s, %s: %4$d") + reversed, "--ask", "=\n=\n")
    expect read_file("de.po") == pair(original, "%1$s, %2$s: %3$d") + reversed
  })
}
