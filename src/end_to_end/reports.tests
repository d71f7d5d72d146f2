// What a plain check says about each translation, and the repairs that it offers.
import server/scenarios { CommandResult, run_command, write_file }
import ../main { with_tool }
import ./drafts { Preamble }
import ./helpers { error_for, pair, run_on, run_on_files }

test "a moved folder name fails, and its repair passes" with scenarios {
  stdout = """
    de.po:2: error: it reads argument 1 as a string, but the program passes an int
      original:    "%d files in %s\\n"
      translation: "In %s sind %d Dateien\\n"
      repair:      "In %2$s sind %1$d Dateien\\n"

    de.po: 0 passed, 1 failed

    """
  with_tool(() => {
    expect run_on(pair(`%d files in %s\n`, `In %s sind %d Dateien\n`))
      == CommandResult { exit_code: 1, stdout }
    expect run_on(pair(`%d files in %s\n`, `In %2$s sind %1$d Dateien\n`))
      == CommandResult { stdout: "de.po: 1 passed, 0 failed\n" }
  })
}

test "a faulty original is shown whole, and blamed on the program" with scenarios {
  stdout = """
    de.po:1: error: in the original, it reads argument 1 as both an int and a string
      singular:    "%s file"
      original:    "%d files"
      translation: "%d Datei"
      advice:      tell the programmer, who can mend it or mark it no-c-format

    de.po: 0 passed, 1 failed

    """
  with_tool(() => {
    expect run_on(`msgid "%s file" msgid_plural "%d files" msgstr[0] "%d Datei"`)
      == CommandResult { exit_code: 1, stdout }
  })
}

test "a choice is left to her, and doesn't fail the run" with scenarios {
  stdout = """
    de.po:2: warning: nothing shows which argument goes with "%s" and "%s"; choose by writing 1$ or 2$ after the %
      original:    "%s to %s"
      translation: "%s nach %s"
      arguments:   "%1$s to %2$s"

    de.po: 1 passed (1 with warnings), 0 failed

    """
  with_tool(() => {
    expect run_on(pair("%s to %s", "%s nach %s")) == CommandResult { stdout }
  })
}

test "--quiet shows only what fails, and still counts the warnings" with scenarios {
  stdout = """
    de.po:4: error: it reads argument 1 as a string, but the program passes an int
    de.po:4: warning: nothing shows which argument goes with "%s" and "%s"; choose by writing 2$ or 3$ after the %
      original:    "%d: %s to %s"
      translation: "%s nach %s: %d"
      arguments:   "%1$d: %2$s to %3$s"

    de.po: 1 passed (1 with warnings), 1 failed

    """
  contents = pair("%s to %s", "%s nach %s") + pair("%d: %s to %s", "%s nach %s: %d")
  with_tool(() => {
    expect run_on(contents, "--quiet") == CommandResult { exit_code: 1, stdout }
  })
}

test "each fault is explained" with scenarios {
  with_tool(() => {
    expect error_for("%d", "%d %s") == "it reads argument 2, but the program passes 1 argument"
    expect error_for("%d %s", "%d") == "it leaves out argument 2"
    expect error_for("%d %s", "%2$s %d") == "it has numbers on only some of its placeholders"
    expect error_for("%d", "%9999$d") == "it takes 9999 arguments, and printf allows 4096"
    expect error_for("%d", "%0$d") == `"%0$" has a number that printf can't use`
    expect error_for("%d", `%d\0`) == "it has a zero byte, which would cut it short"
    expect error_for("a", `%\033`) == `"%\033" isn't a placeholder; write %% for a percent sign`
    expect error_for("a", "%n").starts_with(`"%n" would write to the program's memory`)
    expect error_for("a", "5%").starts_with(`it ends in the middle of the placeholder "%"`)
    expect error_for("a", "5% sicher").starts_with(`printf would take "% s" for a placeholder`)
    expect error_for("%*s", "%d%s").starts_with(`"%d" doesn't use its arguments`)
    expect error_for("%u %x", "%x %u").starts_with(`"%x" gets argument 1, but the original`)
    expect error_for("%m", "a").starts_with("it has %m, the system's error text, 0 times")
    expect error_for("%jd", "%<PRIdMAX>").starts_with(`gettext won't expand "%<PRIdMAX>" unless`)
    expect run_on("#, c-format\n" + pair("%<PRIu8> %u", "%<PRIu8> %b")).stdout
      .contains(`error: gettext may not expand "%<PRIu8>" in a message that also has "%b"`)
    expect error_for("%1$d %1$s", "a")
      == "in the original, it reads argument 1 as both an int and a string"
  })
}

test "a fault comes with a repair only if numbers can mend it" with scenarios {
  contents = """
    #, c-format
    msgid "%u at %x"
    msgstr "Bei %x: %u"

    #, c-format
    msgid "%d%% of the files"
    msgstr "50% der Dateien"

    #, c-format
    msgid "Failed: %m"
    msgstr "Fehler"

    #, c-format
    msgid "Done"
    msgstr "Fertig%n"

    #, c-format
    msgid "%d files in %s"
    msgstr "In %2$s: %d Dateien"

    """
  stdout = """
    de.po:3: error: "%x" gets argument 1, but the original writes another argument that way
      original:    "%u at %x"
      translation: "Bei %x: %u"
      repair:      "Bei %2$x: %1$u"

    de.po:7: error: printf would take "% d" for a placeholder; write %% for a percent sign
      original:    "%d%% of the files"
      translation: "50% der Dateien"

    de.po:11: error: it has %m, the system's error text, 0 times, and the original has it 1 time
      original:    "Failed: %m"
      translation: "Fehler"

    de.po:15: error: "%n" would write to the program's memory; write %% for a percent sign
      original:    "Done"
      translation: "Fertig%n"

    de.po:19: error: it has numbers on only some of its placeholders
      original:    "%d files in %s"
      translation: "In %2$s: %d Dateien"
      repair:      "In %2$s: %1$d Dateien"

    de.po: 0 passed, 5 failed

    """
  with_tool(() => {
    expect run_on_files([("de.po", contents)], "de.po missing.po") == CommandResult {
      exit_code: 2,
      stdout,
      stderr: "placeholders: missing.po: no such file or folder\n",
    }
  })
}

// Returns what the first line of the report says about a catalog that passes with a warning.
fn warning_for(contents: Str) -> Text {
  outcome = run_on(contents)
  expect outcome.exit_code == 0
  outcome.stdout.lines()[0].trim_prefix("de.po:1: warning: ")
}

test "each warning is explained" with scenarios {
  with_tool(() => {
    expect warning_for(`msgid "%.4s" msgstr "%s"`)
      .starts_with(`"%s" reads past the original's limit of 4,`)
    expect warning_for(`msgid "a" msgid_plural "%d of %d" msgstr[0] "%d"`)
      == `nothing shows which argument goes with "%d"; choose by writing 1$ or 2$ after the %`
    expect warning_for(`msgid "%.*s %.*s" msgstr "%.*s %.*s"`)
      .ends_with("choose by writing 2$ or 4$ after the %, and its own number after each *")
    expect warning_for(`msgid "%s%s%s" msgstr "%s%5s%9s"`)
      == `nothing shows which argument goes with "%s", "%5s" and "%9s"; choose by writing 1$, 2$ or 3$ after the %`
  })
}

test "a macro that gettext won't expand doesn't pass" with scenarios {
  contents = each(
    pair("%jd in %s", "%<PRIdMAX> in %s"),
    "#, c-format\n" + pair("%<PRIu64>: %u in %s", "%<PRIu64>: %b in %s"),
    "#, c-format\n" + pair("%<PRIu64> in %s", "%1$<PRIu64>, %1$<PRIuLEAST64> in %2$s"),
  )
  with_tool(() => { expect run_on(contents).exit_code == 1 })
}

test "flags and widths aren't limited" with scenarios {
  with_tool(() => {
    expect run_on(pair("%s %c %d", "%#s %.3c %2147483647d"))
      == CommandResult { stdout: "de.po: 1 passed, 0 failed\n" }
  })
}

test "an argument that's kept only as a star counts as kept" with scenarios {
  with_tool(() => {
    expect run_on(pair("%1$d files %2$*1$s", "%2$*1$s"))
      == CommandResult { stdout: "de.po: 1 passed, 0 failed\n" }
  })
}

test "a repair that's pasted back passes, whatever it had to escape" with scenarios {
  with_tool(() => {
    report = run_on(pair("%d %s", `\"\x25s\"\t\\\0331" "\342\200\217%d\n`)).stdout
    repair = report.lines()[3].trim_prefix("  repair:      ")
    expect repair == `"\"%2$s\"\t\\\0331\342\200\217%1$d\n"`
    expect run_on(`msgid "%d %s" msgstr ` + repair)
      == CommandResult { stdout: "de.po: 1 passed, 0 failed\n" }
  })
}

test "a repair that reads past the original's limit comes with its warning" with scenarios {
  stdout = """
    de.po:2: error: it reads argument 1 as a string, but the program passes an int
    de.po:2: warning: in the repair, "%2$s" reads past the original's limit of 4, which is safe only if the program's string has an end marker
      original:    "%d: %.4s"
      translation: "%s: %d"
      repair:      "%2$s: %1$d"

    de.po: 0 passed, 1 failed

    """
  with_tool(() => {
    expect run_on(pair("%d: %.4s", "%s: %d")) == CommandResult { exit_code: 1, stdout }
  })
}

// Returns the text of each warning in the report that begins with `prefix`.
fn warnings_in(report: Str, prefix: Str) -> List<Text> {
  report.lines().filter_map(line => Text(try line.cut_text("warning: {prefix}").1))
}

test "pasting a repair brings no warning that wasn't shown with it" with scenarios {
  keywords = each(("", "msgstr"), (`"a" msgid_plural`, "msgstr[0]"))
  source = "msgid {keywords.0} \"%x %.4s %d\" {keywords.1} "
  translation = each("%.2s", "%.4s", "%.9s", "%s") + each(" %x %d", " %x")
  with_tool(() => {
    report = run_on("{source}\"{translation}\"").stdout
    repair = report.lines().filter_map(line => line.strip_prefix("  repair:")).first() else {
      expect keywords.0 == "" and not translation.contains("%d")
      return
    }

    pasted = run_on(source + repair)
    expect pasted.exit_code == 0
    expect warnings_in(report, "in the repair, ") == warnings_in(pasted.stdout, "")
  })
}

// Each is a translation of "%d: %s, %s", with the headings that it should get.
table ModelForm | text: Str             | fails_check: Bool | warns: Bool {
  numbered      | "%3$s, %2$s: %1$d"    | false             | false
  unsettled     | "%d: %s; %s"          | false             | true
  moved         | "%s, %s: %d"          | true              | true
  hidden        | `%1$d %2$s %3$\154s`  | true              | false
  malformed     | "%1$d: %2$s, %3$s 5%" | true              | false
  empty         | ""                    | true              | false
}

type ModelForms = List<ModelForm> where 1 <= it.size <= 4
data ModelEntry { preamble: Preamble, forms: ModelForms, has_faulty_original: Bool }
type ModelEntries = List<ModelEntry> where it.size <= 5
type ModelFiles = List<ModelEntries> where 1 <= it.size <= 3

// A catalog, and the start of each line of its report that isn't a detail.
data ModelCatalog { contents: Text = "", headings: List<Text> = [], failed: Int = 0 }

fn model_catalog(name: Str, entries: [ModelEntry], is_quiet: Bool) -> ModelCatalog {
  var model = ModelCatalog {}, passed = 0, warned = 0
  for entry in entries {
    is_plural = entry.forms.size > 1
    original = if entry.has_faulty_original { "%d: %s, %s %" } else { "%d: %s, %s" }
    model.contents.add(entry.preamble.text)
    model.contents.add(if is_plural { `msgid "one" msgid_plural` } else { "msgid" })
    model.contents.add(" \"{original}\"\n")

    is_checked = entry.preamble.is_checked and entry.forms.any(form => form != :empty)
    for index, form in entry.forms {
      place = "{name}:{model.contents.count("\n") + 1}"
      keyword = if is_plural { "msgstr[{index}]" } else { "msgstr" }
      model.contents.add("{keyword} \"\"\n\"{form.text}\"\n")
      if not is_checked { continue }

      is_failure = form.fails_check or entry.has_faulty_original
      warns = form.warns and not entry.has_faulty_original
      if is_failure {
        model.failed += 1
        model.headings.push("{place}: error: ")
      } else {
        passed += 1
        warned += Int(warns)
      }

      if warns and (is_failure or not is_quiet) { model.headings.push("{place}: warning: nothing") }
    }
  }

  warnings = if warned > 0 { " ({warned} with warnings)" } else { "" }
  model.headings.push("{name}: {passed} passed{warnings}, {model.failed} failed")
  model
}

test "each form of each entry of each file is reported and counted" (
  files: ModelFiles,
  is_quiet: Bool,
) with scenarios {
  with_tool(() => {
    var command = if is_quiet { "-q" } else { "" }, headings = List<Text>(), failed = 0
    for index, entries in files {
      model = model_catalog("{index}.po", entries, is_quiet)
      write_file("{index}.po", model.contents)
      command.add(" {index}.po")
      headings.extend(model.headings)
      failed += model.failed
    }

    outcome = run_command(command)
    expect outcome.exit_code == Int(failed > 0) and outcome.stderr == ""

    lines = outcome.stdout.lines().filter(line => not line.is_empty() and not line.starts_with(" "))
    expect lines.size == headings.size
    for index, heading in headings { expect lines[index].first_bytes(heading.size) == heading }
  })
}
