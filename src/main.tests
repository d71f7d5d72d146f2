// These tests run the real main on a simulated machine, with the real C library. They cover the
// command line and the exit codes, and end_to_end/ has a file for each of the other subjects.
import server/scenarios { CommandResult, read_file, run_command, start_command, write_file }
import ./end_to_end/helpers { pair }

const good = """
  msgid ""
  msgstr "100% header"

  msgid "%d files in %s"
  msgstr "%d Dateien in %s"

  msgid "Open %s"
  msgstr ""

  #, no-c-format
  msgid "100%"
  msgstr "100 %"
  """

pub const good_summary =
  "good.po: 1 passed, 0 failed, 1 untranslated, 1 skipped as not printf formats\n"

// Runs the scene on a machine that has the checker and good.po.
pub fn with_tool(scene: fn()) {
  scenarios.run(main, autostart: false, files: [("good.po", good)], scene)
}

const sample: [u8] = embed "../samples/de.po"
const sample_report: [u8] = embed "../samples/de.txt"

test "the sample gives the report that's kept beside it" with scenarios {
  with_tool(() => {
    write_file("samples/de.po", sample)
    expect run_command("samples/de.po")
      == CommandResult { exit_code: 1, stdout: sample_report.utf8_lossy() }
  })
}

const readme: [u8] = embed "../README.md"

test "README.md's examples print what it shows, and leave the sample alone" with scenarios {
  examples = readme.utf8_lossy().lines().filter_map(line => Text(try line.strip_prefix("    ")))
  with_tool(() => {
    write_file("samples/de.po", sample)
    var printed = ""
    for line in examples {
      match line.words().list() {
        ["stet", "build"] => {}
        ["cp", from, to] => write_file(to, read_file(from) else panic("there's no such file"))
        ["tmp/main", ..] => printed = run_command(line.trim_prefix("tmp/main "), "2 3\n").stdout
        else => expect printed.contains("{line}\n")
      }
    }

    expect printed.ends_with("tmp/de.po: 5 passed, 1 failed\n")
    expect read_file("samples/de.po") == sample.utf8_lossy()
  })
}

test "a good catalog passes" with scenarios {
  with_tool(() => {
    expect run_command("good.po") == CommandResult { stdout: good_summary }
  })
}

test "a file that can't be read doesn't stop the others" with scenarios {
  with_tool(() => {
    write_file("cut.po", "\nmsgid \"a\"")
    write_file("latin.po", concat(["# ", [0xe4]]))
    outcome = run_command("missing.po cut.po latin.po good.po")
    expect outcome.exit_code == 2 and outcome.stdout == good_summary
    expect outcome.stderr.lines() == [
      "placeholders: missing.po: no such file or folder",
      "placeholders: cut.po:2: expected msgstr",
      "placeholders: latin.po: it isn't UTF-8 text",
    ]
  })
}

test "a later good file doesn't hide a failure" with scenarios {
  with_tool(() => {
    write_file("bad.po", pair("%d", "%s"))
    expect run_command("bad.po good.po").exit_code == 1
  })
}

test "a file that can't be read outranks a failure, in either order" with scenarios {
  with_tool(() => {
    write_file("bad.po", pair("%d", "%s"))
    expect run_command(each("bad.po missing.po", "missing.po bad.po")).exit_code == 2
  })
}

test "it needs a file" with scenarios {
  with_tool(() => {
    expect run_command("").exit_code == 2
    expect run_command("--help").stdout.contains("usage")
  })
}

test "a lost report isn't a pass" with scenarios {
  with_tool(() => {
    process = start_command("good.po")
    process.close_output()
    expect process.wait_for_exit(1m) == 3
  })
}
