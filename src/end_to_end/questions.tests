// What --ask asks, and what it makes of each line that she types or pipes in.
import server/scenarios {
  CommandResult, becomes_true, read_file, run_command, start_command, write_file,
}
import ../main { with_tool }
import ./drafts { Drafts, draft_catalog }
import ./helpers {
  mended, moved, pair, places_asked, run_on, three_messages, twins, twins_question, with_pasted,
}

test "--ask settles what --fix left open, and then has nothing to ask" with scenarios {
  stdout = """
    de.po:7: which arguments go with "%s" and "%s"?
      arguments:   "Copied %1$d files from %2$s to %3$s"
      translation: "Nach %s wurden %d Dateien von %s kopiert"

    de.po:7: fixed: "Nach %3$s wurden %1$d Dateien von %2$s kopiert"

    de.po: 3 passed, 0 failed

    """
  with_tool(() => {
    _ = run_on(three_messages, "--fix")
    expect run_command("--ask de.po", input: "3 2\n") == CommandResult { stdout }
    expect run_command("--ask --fix de.po")
      == CommandResult { stdout: "de.po: 3 passed, 0 failed\n" }
    expect read_file("de.po") == with_pasted(three_messages, [
      `de.po:3: fixed: "Im Ordner %2$s wurden %1$d Dateien gefunden"`,
      `de.po:7: fixed: "Nach %3$s wurden %1$d Dateien von %2$s kopiert"`,
    ])
  })
}

test "= answers, an empty line skips, and the end of the input ends the questions" with scenarios {
  contents = """
    #, c-format
    msgid "%s has %d, %s has %d"
    msgstr "%d hat %s, %d hat %s"

    #, c-format
    msgid "%s or %s"
    msgstr "%s oder %s"

    #, c-format
    msgid "%s and %s"
    msgstr "%s und %s"

    #, c-format
    msgid "%s with %s"
    msgstr "%s mit %s"

    #, c-format
    msgid "%d in %s"
    msgstr "%s: %d"

    """
  stdout = """
    de.po:3: which arguments go with "%d", "%s", "%d" and "%s"?
      arguments:   "%1$s has %2$d, %3$s has %4$d"
      translation: "%d hat %s, %d hat %s"

    de.po:7: which arguments go with "%s" and "%s"?
      arguments:   "%1$s or %2$s"
      translation: "%s oder %s"

    de.po:11: which arguments go with "%s" and "%s"?
      arguments:   "%1$s and %2$s"
      translation: "%s und %s"

    de.po:3: fixed: "%2$d hat %1$s, %4$d hat %3$s"
    de.po:19: fixed: "%2$s: %1$d"

    de.po: 5 passed (3 with warnings), 0 failed

    """
  with_tool(() => {
    expect run_on(contents, "--ask --quiet", "=\n\n") == CommandResult { stdout }
  })
}

test "= is refused if it would change her numbers, but typed ones may" with scenarios {
  contents = """
    #, c-format
    msgid "%s to %s: %d"
    msgstr "%2$s nach %1$s: %4$d"

    #, c-format
    msgid "%s or %s: %d"
    msgstr "%1$s oder %2$s: %4$d"

    #, c-format
    msgid "%s and %s: %d"
    msgstr "%2$s und %1$s: %4$d"

    """
  stdout = """
    de.po:3: which arguments go with "%2$s" and "%1$s"?
      arguments:   "%1$s to %2$s: %3$d"
      translation: "%2$s nach %1$s: %4$d"
      refused:     give each placeholder one of its arguments

    de.po:7: which arguments go with "%1$s" and "%2$s"?
      arguments:   "%1$s or %2$s: %3$d"
      translation: "%1$s oder %2$s: %4$d"

    de.po:11: which arguments go with "%2$s" and "%1$s"?
      arguments:   "%1$s and %2$s: %3$d"
      translation: "%2$s und %1$s: %4$d"

    de.po:7: fixed: "%1$s oder %2$s: %3$d"
    de.po:11: fixed: "%1$s und %2$s: %3$d"

    de.po:3: error: it reads argument 4, but the program passes 3 arguments
    de.po:3: warning: nothing shows which argument goes with "%2$s" and "%1$s"; choose by writing 1$ or 2$ after the %
      original:    "%s to %s: %d"
      translation: "%2$s nach %1$s: %4$d"
      arguments:   "%1$s to %2$s: %3$d"

    de.po: 2 passed, 1 failed

    """
  with_tool(() => {
    expect run_on(contents, "--ask", "=\n=\n1 2\n") == CommandResult { exit_code: 1, stdout }
  })
}

test "stars follow their values, and a plural's forms are asked about one by one" with scenarios {
  contents = """
    #, c-format
    msgid "%.*s before %.*s"
    msgstr "%.*s nach %.*s"

    #, c-format
    msgid "%1$*2$s or %1$*3$s"
    msgstr "%*s oder %*s"

    #, c-format
    msgid "%d of %d file"
    msgid_plural "%d of %d files"
    msgstr[0] "%d von einer Datei"
    msgstr[1] "Von %d Dateien %d"

    """
  stdout = """
    de.po:3: which arguments go with "%.*s" and "%.*s"?
      arguments:   "%2$.*1$s before %4$.*3$s"
      translation: "%.*s nach %.*s"

    de.po:12: which arguments go with "%d"?
      arguments:   "%1$d of %2$d files"
      translation: "%d von einer Datei"
      refused:     it leaves out argument 1

    de.po:13: which arguments go with "%d" and "%d"?
      arguments:   "%1$d of %2$d files"
      translation: "Von %d Dateien %d"

    de.po:3: fixed: "%4$.*3$s nach %2$.*1$s"
    de.po:12: fixed: "%1$d von einer Datei"
    de.po:13: fixed: "Von %2$d Dateien %1$d"

    de.po:7: error: it reads argument 1 as an int, but the program passes a string
    de.po:7: warning: nothing shows which argument goes with "%*s" and "%*s"; choose by writing 1$ after the %, and its own number after each *
      original:    "%1$*2$s or %1$*3$s"
      translation: "%*s oder %*s"
      arguments:   "%1$*2$s or %1$*3$s"

    de.po:12: warning: it leaves out argument 2, which is right only if this form is for just one number
      original:    "%d of %d files"
      translation: "%1$d von einer Datei"

    de.po: 3 passed (1 with warnings), 1 failed

    """
  piped_stdout = """
    de.po:3: which arguments go with "%.*s" and "%.*s"?
      arguments:   "%2$.*1$s before %4$.*3$s"
      translation: "%.*s nach %.*s"

    de.po:12: which arguments go with "%d"?
      arguments:   "%1$d of %2$d files"
      translation: "%d von einer Datei"
      refused:     it leaves out argument 1

    de.po:13: which arguments go with "%d" and "%d"?
      arguments:   "%1$d of %2$d files"
      translation: "Von %d Dateien %d"
      refused:     give each placeholder one of its arguments

    de.po:3: fixed: "%4$.*3$s nach %2$.*1$s"

    de.po:7: error: it reads argument 1 as an int, but the program passes a string
    de.po:7: warning: nothing shows which argument goes with "%*s" and "%*s"; choose by writing 1$ after the %, and its own number after each *
      original:    "%1$*2$s or %1$*3$s"
      translation: "%*s oder %*s"
      arguments:   "%1$*2$s or %1$*3$s"

    de.po:12: warning: nothing shows which argument goes with "%d"; choose by writing 1$ or 2$ after the %
    de.po:12: warning: it leaves out argument 2, which is right only if this form is for just one number
      original:    "%d of %d files"
      translation: "%d von einer Datei"
      arguments:   "%1$d of %2$d files"

    de.po:13: warning: nothing shows which argument goes with "%d" and "%d"; choose by writing 1$ or 2$ after the %
      original:    "%d of %d files"
      translation: "Von %d Dateien %d"
      arguments:   "%1$d of %2$d files"

    de.po: 3 passed (2 with warnings), 1 failed

    """
  input = "4 2\n2\n1\n2 1\n"
  with_tool(() => {
    expect run_on(contents, "--ask", input, has_terminal: true)
      == CommandResult { exit_code: 1, stdout }
    expect run_on(contents, "--ask", input) == CommandResult { exit_code: 1, stdout: piped_stdout }
  })
}

test "answers go on from file to file, and the repairs go on after they end" with scenarios {
  unanswered = pair("%s and %s", "%s, %s")
  with_tool(() => {
    write_file("a.po", twins + twins + moved)
    write_file("b.po", pair("%s or %s", "%s, %s") + unanswered + moved)
    write_file("c.po", unanswered + unanswered + moved)
    outcome = run_command("--ask -q a.po b.po c.po", input: " \t\r\n2 1\r\n=")
    expect outcome.exit_code == 0
    expect places_asked(outcome.stdout) == ["a.po:2", "a.po:4", "b.po:2", "b.po:4"]
    expect outcome.stdout.count(`: which arguments go with "%s" and "%s"?` + "\n") == 4

    expect read_file("a.po") == twins + pair("%s to %s", "%2$s, %1$s") + mended
    expect read_file("b.po") == pair("%s or %s", "%1$s, %2$s") + unanswered + mended
    expect read_file("c.po") == unanswered + unanswered + mended
  })
}

test "she sees a question and a refusal before she has to type" with scenarios {
  with_tool(() => {
    write_file("de.po", moved + twins)
    process = start_command("--ask de.po", has_piped_output: each(false, true), has_terminal: true)
    expect becomes_true(1s, () => process.stdout() == twins_question("de.po:4"))

    process.type_text("1 1\n")
    expect becomes_true(1s, () => process.stdout().ends_with("it leaves out argument 2\n"))
    expect read_file("de.po") == moved + twins

    process.type_text("2 1\n")
    expect process.wait_for_exit(1m) == 0
  })
}

test "a wrong answer is refused, and another is read only at a terminal" with scenarios {
  contents = """
    #, c-format
    msgctxt "menu"
    msgid "Move %s to %s in %d steps"
    msgstr "Nach %s kommt %s in %d Schritten"

    """
  stdout = """
    de.po:4: which arguments go with "%s" and "%s"?
      context:     "menu"
      arguments:   "Move %1$s to %2$s in %3$d steps"
      translation: "Nach %s kommt %s in %d Schritten"
      refused:     give each placeholder one of its arguments
      refused:     give each placeholder one of its arguments
      refused:     give each placeholder one of its arguments
      refused:     give each placeholder one of its arguments
      refused:     it leaves out argument 2

    de.po:4: fixed: "Nach %2$s kommt %1$s in %3$d Schritten"

    de.po: 1 passed, 0 failed

    """
  piped_stdout = """
    de.po:4: which arguments go with "%s" and "%s"?
      context:     "menu"
      arguments:   "Move %1$s to %2$s in %3$d steps"
      translation: "Nach %s kommt %s in %d Schritten"
      refused:     give each placeholder one of its arguments

    de.po:4: warning: nothing shows which argument goes with "%s" and "%s"; choose by writing 1$ or 2$ after the %
      context:     "menu"
      original:    "Move %s to %s in %d steps"
      translation: "Nach %s kommt %s in %d Schritten"
      arguments:   "Move %1$s to %2$s in %3$d steps"

    de.po: 1 passed (1 with warnings), 0 failed

    """
  input = "2\n2 1 3\n3 1\nja\n1 1\n 2  1 \n"
  with_tool(() => {
    expect run_on(contents, "--ask", input, has_terminal: true) == CommandResult { stdout }
    expect run_on(contents, "--ask", input) == CommandResult { stdout: piped_stdout }
  })
}

test "a refused line from a pipe doesn't take the next question's answer" with scenarios {
  contents = """
    #, c-format
    msgid "Copy %s to %s"
    msgstr "Nach %s wird %s kopiert"

    #, c-format
    msgid "%s to %s"
    msgstr "nach %s"

    #, c-format
    msgid "Rename %s to %s"
    msgstr "%s in %s umbenennen"

    """
  stdout = """
    de.po:3: which arguments go with "%s" and "%s"?
      arguments:   "Copy %1$s to %2$s"
      translation: "Nach %s wird %s kopiert"
      refused:     give each placeholder one of its arguments

    de.po:7: which arguments go with "%s"?
      arguments:   "%1$s to %2$s"
      translation: "nach %s"
      refused:     it leaves out argument 2

    de.po:11: which arguments go with "%s" and "%s"?
      arguments:   "Rename %1$s to %2$s"
      translation: "%s in %s umbenennen"

    de.po:11: fixed: "%1$s in %2$s umbenennen"

    de.po:3: warning: nothing shows which argument goes with "%s" and "%s"; choose by writing 1$ or 2$ after the %
      original:    "Copy %s to %s"
      translation: "Nach %s wird %s kopiert"
      arguments:   "Copy %1$s to %2$s"

    de.po:7: error: it leaves out argument 2
    de.po:7: warning: nothing shows which argument goes with "%s"; choose by writing 1$ or 2$ after the %
      original:    "%s to %s"
      translation: "nach %s"
      arguments:   "%1$s to %2$s"

    de.po: 2 passed (1 with warnings), 1 failed

    """
  with_tool(() => {
    expect run_on(contents, "--ask", "2,1\n=\n1 2\n") == CommandResult { exit_code: 1, stdout }
  })
}

test "piped lines stay in step even if the questions go to a terminal" with scenarios {
  other = pair("%s or %s", "%s, %s")
  with_tool(() => {
    write_file("de.po", twins + other)
    process = start_command("--ask de.po", piped_input: "2,1\n1 2\n", has_terminal: true)
    expect process.wait_for_exit(1m) == 0
    expect read_file("de.po") == twins + pair("%s or %s", "%1$s, %2$s")
  })
}

type Typed = List<u8> where it.size <= 20

test "whatever she types, what's written passes and is listed" (
  drafts: Drafts,
  typed: Typed,
  has_terminal: Bool,
) with scenarios {
  lines = ["=", "", "3 2", "2 3", "2", "3", "2 2", "1 3"]
  input = typed.map(index => "{lines[Int(index) % lines.size]}\n").join("")
  with_tool(() => {
    outcome = run_on(draft_catalog(drafts), "--ask", input, has_terminal)
    later = run_command("--fix de.po")
    expect not later.stdout.contains(": fixed: ")
    expect outcome.exit_code == later.exit_code and outcome.stdout.ends_with(later.stdout)

    for line in outcome.stdout.lines() {
      (place, some(_)) = line.cut_text(": fixed: ") else continue
      expect not later.stdout.contains("{place}: error: ")
      expect not later.stdout.contains("{place}: warning: nothing shows")
    }
  })
}
