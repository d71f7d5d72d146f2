// Which of her answers --ask uses again, and when it has to ask after all.
import server/scenarios {
  CommandResult, becomes_true, read_file, run_command, start_command, write_file,
}
import ../main { with_tool }
import ./helpers { moved, pair, places_asked, run_on, run_on_files, twins, twins_question }

test "an answer fills in a plural's other form" with scenarios {
  contents = """
    #, c-format
    msgid "%d file from %s to %s"
    msgid_plural "%d files from %s to %s"
    msgstr[0] "Nach %s %d-mal von %s"
    msgstr[1] "Nach %s %d-mal von %s"

    #, c-format
    msgid "Rename %s to %s"
    msgstr "%s in %s umbenennen"

    """
  stdout = """
    de.po:4: which arguments go with "%s" and "%s"?
      arguments:   "%1$d files from %2$s to %3$s"
      translation: "Nach %s %d-mal von %s"

    de.po:9: which arguments go with "%s" and "%s"?
      arguments:   "Rename %1$s to %2$s"
      translation: "%s in %s umbenennen"

    de.po:4: fixed: "Nach %3$s %1$d-mal von %2$s"
    de.po:5: fixed: "Nach %3$s %1$d-mal von %2$s"
    de.po:9: fixed: "%1$s in %2$s umbenennen"

    de.po: 3 passed, 0 failed

    """
  with_tool(() => {
    expect run_on(contents, "--ask", "3 2\n1 2\n") == CommandResult { stdout }
  })
}

test "an answer fills in another context and another file" with scenarios {
  german = """
    #, c-format
    msgctxt "menu"
    msgid "Copy %s to %s"
    msgstr "Nach %s wird %s kopiert"

    #, c-format
    msgid "Rename %s to %s"
    msgstr "%s in %s umbenennen"

    #, c-format
    msgctxt "tooltip"
    msgid "Copy %s to %s"
    msgstr "Nach %s wird %s kopiert"

    """
  austrian = """
    #, c-format
    msgid "Rename %s to %s"
    msgstr "%s in %s umbenennen"

    #, c-format
    msgid "Link %s to %s"
    msgstr "%s mit %s verknüpfen"

    #, c-format
    msgid "Copy %s to %s"
    msgstr "Nach %s wird %s kopiert"

    """
  stdout = """
    de.po:4: which arguments go with "%s" and "%s"?
      context:     "menu"
      arguments:   "Copy %1$s to %2$s"
      translation: "Nach %s wird %s kopiert"

    de.po:8: which arguments go with "%s" and "%s"?
      arguments:   "Rename %1$s to %2$s"
      translation: "%s in %s umbenennen"

    de.po:4: fixed: "Nach %2$s wird %1$s kopiert"
    de.po:8: fixed: "%1$s in %2$s umbenennen"
    de.po:13: fixed: "Nach %2$s wird %1$s kopiert"

    de.po: 3 passed, 0 failed
    de_AT.po:7: which arguments go with "%s" and "%s"?
      arguments:   "Link %1$s to %2$s"
      translation: "%s mit %s verknüpfen"

    de_AT.po:3: fixed: "%1$s in %2$s umbenennen"
    de_AT.po:7: fixed: "%1$s mit %2$s verknüpfen"
    de_AT.po:11: fixed: "Nach %2$s wird %1$s kopiert"

    de_AT.po: 3 passed, 0 failed

    """
  with_tool(() => {
    files: List<(Text, Text)> = [("de.po", german), ("de_AT.po", austrian)]
    expect run_on_files(files, "--ask de.po de_AT.po", "2 1\n=\n1 2\n") == CommandResult { stdout }
  })
}

test "repeats are still filled in after the end of the input" with scenarios {
  german = """
    #, c-format
    msgid "Copy %s to %s"
    msgstr "Nach %s wird %s kopiert"

    #, c-format
    msgid "Rename %s to %s"
    msgstr "%s in %s umbenennen"

    """
  austrian = """
    #, c-format
    msgid "Link %s to %s"
    msgstr "%s mit %s verknüpfen"

    #, c-format
    msgid "Copy %s to %s"
    msgstr "Nach %s wird %s kopiert"

    #, c-format
    msgid "%d files in %s"
    msgstr "In %s sind %d Dateien"

    """
  stdout = """
    de.po:3: which arguments go with "%s" and "%s"?
      arguments:   "Copy %1$s to %2$s"
      translation: "Nach %s wird %s kopiert"

    de.po:7: which arguments go with "%s" and "%s"?
      arguments:   "Rename %1$s to %2$s"
      translation: "%s in %s umbenennen"

    de.po:3: fixed: "Nach %2$s wird %1$s kopiert"

    de.po: 2 passed (1 with warnings), 0 failed
    de_AT.po:7: fixed: "Nach %2$s wird %1$s kopiert"
    de_AT.po:11: fixed: "In %2$s sind %1$d Dateien"

    de_AT.po: 3 passed (1 with warnings), 0 failed

    """
  with_tool(() => {
    files: List<(Text, Text)> = [("de.po", german), ("de_AT.po", austrian)]
    expect run_on_files(files, "--ask --quiet de.po de_AT.po", "2 1\n") == CommandResult { stdout }
  })
}

test "an answer is remembered even if its file can't be saved" with scenarios {
  with_tool(() => {
    write_file("a.po", twins)
    write_file("b.po", twins)
    process = start_command("--ask a.po b.po")
    expect becomes_true(1s, () => process.stdout() == twins_question("a.po:2"))
    write_file("a.po", moved)

    process.type_text("2 1\n")
    expect process.wait_for_exit(1m) == 2
    expect process.stdout()
      == twins_question("a.po:2") + "\nb.po:2: fixed: \"%2$s, %1$s\"\n\nb.po: 1 passed, 0 failed\n"
    expect read_file("a.po") == moved
    expect read_file("b.po") == pair("%s to %s", "%2$s, %1$s")
  })
}

test "the latest accepted answer is the one remembered" with scenarios {
  (middle, last) = (pair("%s %s %s", "%s %2$s %s"), pair("%s %s %s", "%s %3$s %s"))
  with_tool(() => {
    contents = middle + last + last + middle + last
    outcome = run_on(contents, "--ask -q", "3 1\n2 1\n\n")
    expect places_asked(outcome.stdout) == ["de.po:2", "de.po:4", "de.po:8"]
    expect not outcome.stdout.contains("refused")

    filled = pair("%s %s %s", "%2$s %3$s %1$s")
    expect read_file("de.po")
      == pair("%s %s %s", "%3$s %2$s %1$s") + filled + filled + middle + filled
  })
}

test "an answer isn't put into another wording, which may have another order" with scenarios {
  target_first = pair("Copy %s to %s", "Nach %s wird %s kopiert")
  source_first = pair("Copy %s to %s", "%s wird nach %s kopiert")
  saved = pair("Copy %s to %s", "Nach %2$s wird %1$s kopiert")
    + pair("Copy %s to %s", "%1$s wird nach %2$s kopiert")
  with_tool(() => {
    outcome = run_on((target_first + source_first).repeat(2), "--ask", "2 1\n1 2\n")
    expect places_asked(outcome.stdout) == ["de.po:2", "de.po:4"]
    expect read_file("de.po") == saved.repeat(2)
  })
}

test "each wording keeps its own answer from one context to the next" with scenarios {
  contents = """
    #, c-format
    msgctxt "menu"
    msgid "Copy %s to %s"
    msgstr "Nach %s wird %s kopiert"

    #, c-format
    msgctxt "button"
    msgid "Copy %s to %s"
    msgstr "%s wird nach %s kopiert"

    #, c-format
    msgctxt "tooltip"
    msgid "Copy %s to %s"
    msgstr "Nach %s wird %s kopiert"

    #, c-format
    msgctxt "status"
    msgid "Copy %s to %s"
    msgstr "%s wird nach %s kopiert"

    """
  stdout = """
    de.po:4: which arguments go with "%s" and "%s"?
      context:     "menu"
      arguments:   "Copy %1$s to %2$s"
      translation: "Nach %s wird %s kopiert"

    de.po:9: which arguments go with "%s" and "%s"?
      context:     "button"
      arguments:   "Copy %1$s to %2$s"
      translation: "%s wird nach %s kopiert"

    de.po:4: fixed: "Nach %2$s wird %1$s kopiert"
    de.po:9: fixed: "%1$s wird nach %2$s kopiert"
    de.po:14: fixed: "Nach %2$s wird %1$s kopiert"
    de.po:19: fixed: "%1$s wird nach %2$s kopiert"

    de.po: 4 passed, 0 failed

    """
  with_tool(() => {
    expect run_on(contents, "--ask", "2 1\n1 2\n") == CommandResult { stdout }
  })
}

test "another original, or another list of placeholders, isn't a repeat" with scenarios {
  other = each(pair("%s To %s", "%s, %s"), pair("%s to %s", "%3$s, %s"))
  with_tool(() => {
    outcome = run_on(twins + other, "--ask", "2 1\n")
    expect places_asked(outcome.stdout) == ["de.po:2", "de.po:4"]
  })
}

test "a repeat may have numbers of her own, unless they change its order" with scenarios {
  original = "%d in %s, %x in %s"
  contents = pair(original, "%d %s, %x %s")
    + pair(original, "%1$d %s, %3$x %s")
    + pair("%d in %s, %d in %s", "%1$d %s, %3$d %s")
    + pair("%d in %s, %d in %s", "%3$d %s, %1$d %s")
  with_tool(() => {
    outcome = run_on(contents, "--ask", "2 4\n2 4\n4 2\n")
    expect outcome.exit_code == 0
    expect places_asked(outcome.stdout) == ["de.po:2", "de.po:6", "de.po:8"]
  })
}

test "if the remembered numbers would be refused, she's asked" with scenarios {
  contents = """
    #, c-format
    msgid "%d of %d file"
    msgid_plural "%d of %d files"
    msgstr[0] "%d von einer Datei"
    msgstr[1] "%1$d von %2$d Dateien"

    #, c-format
    msgctxt "status"
    msgid "%d of %d files"
    msgstr "%d von einer Datei"

    """
  stdout = """
    de.po:4: which arguments go with "%d"?
      arguments:   "%1$d of %2$d files"
      translation: "%d von einer Datei"

    de.po:10: which arguments go with "%d"?
      context:     "status"
      arguments:   "%1$d of %2$d files"
      translation: "%d von einer Datei"

    de.po:4: fixed: "%1$d von einer Datei"

    de.po:4: warning: it leaves out argument 2, which is right only if this form is for just one number
      original:    "%d of %d files"
      translation: "%1$d von einer Datei"

    de.po:10: error: it leaves out argument 2
    de.po:10: warning: nothing shows which argument goes with "%d"; choose by writing 1$ or 2$ after the %
      context:     "status"
      original:    "%d of %d files"
      translation: "%d von einer Datei"
      arguments:   "%1$d of %2$d files"

    de.po: 2 passed (1 with warnings), 1 failed

    """
  with_tool(() => {
    expect run_on(contents, "--ask", "1\n\n") == CommandResult { exit_code: 1, stdout }
  })
}

test "a remembered = doesn't change her numbers in another entry" with scenarios {
  original = "%s to %s: %d"
  reversed = pair(original, "%2$s, %1$s: %4$d")
  with_tool(() => {
    _ = run_on(pair(original, "%s, %s: %4$d") + reversed, "--ask", "=\n=\n")
    expect read_file("de.po") == pair(original, "%1$s, %2$s: %3$d") + reversed
  })
}

test "a skipped translation stays as it is, even if its file is named again" with scenarios {
  command = "--ask de.po {each("de.po", "./de.po")} copy.po"
  input = each("\n2 1\n", "2,1\n2 1\n")  // A refused line from a pipe is a skip too.
  numbered = pair("%s to %s", "%2$s, %1$s")
  with_tool(() => {
    files: List<(Text, Text)> = [("de.po", twins + twins), ("copy.po", twins + twins)]
    expect places_asked(run_on_files(files, command, input).stdout) == ["de.po:2", "de.po:4"]
    expect read_file("de.po") == twins + numbered
    expect read_file("copy.po") == numbered + numbered
  })
}

test "a skip leaves out just its own form, even if others share its line" with scenarios {
  start = `msgid "one" msgid_plural "%s to %s" msgstr[0] "%s, %s"`
  with_tool(() => {
    write_file("de.po", start + ` msgstr[1] "%s, %s" msgstr[2] "%s, %s"`)
    expect run_command("--ask de.po", input: "\n2 1\n").exit_code == 0
    expect read_file("de.po") == start + ` msgstr[1] "%2$s, %1$s" msgstr[2] "%2$s, %1$s"`
  })
}

// One translation, which is on line 4, 9 or 14 of `copies`.
table Copied | line: Int {
  menu       | 4
  button     | 9
  tooltip    | 14
}

fn copies(entries: [Copied]) -> Text {
  entries
    .map(entry => {
      "#, c-format\nmsgctxt \"{entry.name}\"\n" + pair("Copy %s to %s", "Nach %s wird %s kopiert")
    })
    .join("\n")
}

fn Copied.question(self) -> Text {
  """
    de.po:{@line}: which arguments go with "%s" and "%s"?
      context:     "{@name}"
      arguments:   "Copy %1$s to %2$s"
      translation: "Nach %s wird %s kopiert"

    """
}

fn Copied.fixed(self) -> Text { "de.po:{@line}: fixed: \"Nach %2$s wird %1$s kopiert\"\n" }

fn Copied.warning(self) -> Text {
  """
    de.po:{@line}: warning: nothing shows which argument goes with "%s" and "%s"; choose by writing 1$ or 2$ after the %
      context:     "{@name}"
      original:    "Copy %s to %s"
      translation: "Nach %s wird %s kopiert"
      arguments:   "Copy %1$s to %2$s"

    """
}

test "a skip holds for its own file under any name, and not for a copy of it" with scenarios {
  contents = copies([:menu, :button])
  stdout = "{Copied.menu.question()}\n{Copied.button.question()}\n{Copied.button.fixed()}\n"
  summaries = """
    de.po: 2 passed (1 with warnings), 0 failed
    ./de.po: 2 passed (1 with warnings), 0 failed
    de_AT.po:4: fixed: "Nach %2$s wird %1$s kopiert"
    de_AT.po:9: fixed: "Nach %2$s wird %1$s kopiert"

    de_AT.po: 2 passed, 0 failed

    """
  with_tool(() => {
    files: List<(Text, Text)> = [("de.po", contents), ("de_AT.po", contents)]
    expect run_on_files(files, "--ask -q de.po ./de.po de_AT.po", "\n2 1\n")
      == CommandResult { stdout: stdout + summaries }
  })
}

test "neither a refusal nor a skip is remembered, and the next run remembers nothing"
    with scenarios {
  // At a terminal, the first question takes both the refused line and the empty one.
  has_terminal = each(true, false)
  asked_later: List<Copied> = if has_terminal { [:button] } else { [:button, :tooltip] }
  fixed: List<Copied> = if has_terminal { [:button, :tooltip] } else { [:tooltip] }
  skipped: List<Copied> = if has_terminal { [:menu] } else { [:menu, :button] }

  report = skipped.map(entry => entry.warning() + "\n").join("")
    + "de.po: 3 passed ({skipped.size} with warnings), 0 failed\n"
  stdout = Copied.menu.question()
    + "  refused:     give each placeholder one of its arguments\n\n"
    + asked_later.map(entry => entry.question() + "\n").join("")
    + fixed.map(entry => entry.fixed()).join("")
    + "\n{report}"
  with_tool(() => {
    expect run_on(copies(Copied.all), "--ask", "3 1\n\n2 1\n", has_terminal)
      == CommandResult { stdout }

    saved = read_file("de.po")
    expect run_command("--ask de.po", has_terminal: has_terminal)
      == CommandResult { stdout: "{Copied.menu.question()}\n{report}" }
    expect read_file("de.po") == saved
  })
}

table Line | text: Str | numbers: Str {
  in_order | "1 2"     | "12"
  swapped  | "2 1"     | "21"
  lowest   | "="       | "12"
  skip     | ""        | ""
  doubled  | "1 1"     | "11"
  refused  | "1 3"     | "13"
}

// One of two originals, in one of two wordings.
data Open { is_copy: Bool, has_comma: Bool, is_plural: Bool }

type Opens = List<Open> where it.size <= 4
type OpenFiles = List<Opens> where 1 <= it.size <= 3
type Lines = List<Line> where it.size <= 8

// Only a plural may leave out its last argument.
fn Open.accepts(self, numbers: Str) -> Bool {
  numbers == "12" or numbers == "21" or (numbers == "11" and @is_plural)
}

// `numbers` has a digit for each placeholder, or is empty.
fn Open.entry(self, numbers: Str) -> Text {
  original = if @is_copy { "Copy %s to %s" } else { "Move %s to %s" }
  gap = if @has_comma { ", " } else { " " }
  text = if numbers.is_empty() { "%s{gap}%s" } else { "%{numbers[..1]}$s{gap}%{numbers[1..]}$s" }
  if not @is_plural { return pair(original, text) }
  "msgctxt \"menu\" msgid \"one\" msgid_plural \"{original}\"\nmsgstr[0] \"{text}\"\n"
}

test "she's asked just what she hasn't answered" (
  opens: OpenFiles,
  lines: Lines,
  has_terminal: Bool,
) with scenarios {
  var command = "--ask", files = List<(Text, Text)>(), saved = List<Text>(), asked = List<Text>()
  var unread = lines.reversed(), has_ended = false
  var answers = Map<(Bool, Bool), Text>()
  for index, entries in opens {
    var contents = ""
    for position, open in entries {
      message = (open.is_copy, open.has_comma)
      var numbers = Text(answers.get(message) else "")
      if not open.accepts(numbers) {
        numbers = ""
        if not has_ended { asked.push("{index}.po:{2 * position + 2}") }
        while has_terminal
            and unread.last() is some(line)
            and line != :skip
            and not open.accepts(line.numbers) {
          _ = unread.pop()
        }

        if unread.pop() is some(line) {
          if open.accepts(line.numbers) { numbers = line.numbers }
        } else {
          has_ended = true
        }
      }

      if not numbers.is_empty() { answers[message] = numbers }
      contents.add(open.entry(numbers))
    }

    command.add(" {index}.po")
    files.push(("{index}.po", entries.map(open => open.entry("")).join("")))
    saved.push(contents)
  }

  with_tool(() => {
    outcome =
      run_on_files(files, command, lines.map(line => "{line.text}\n").join(""), has_terminal)
    expect outcome.exit_code == 0 and places_asked(outcome.stdout) == asked
    for index, contents in saved { expect read_file("{index}.po") == contents }
  })
}
