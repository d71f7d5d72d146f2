// placeholders [--quiet] FILE...
//
// Checks the translations in gettext PO files, and prints a report on each file.
import cli
import io
import system
import ./catalog { Entry }
import ./report { Report }

// Checks the translations in PO files for placeholders that would crash or garble a program.
data Options {
  files: Files,
  quiet: Bool,  // show only the translations that fail
}

type Files = List<cli.File> where it.size > 0, "name at least one PO file"

Options is cli.Cli { files as "FILE", quiet as "-q --quiet" }

// A run's exit code is the highest of its files'.
const all_passed: u8 = 0
const some_failed: u8 = 1
const unreadable_file: u8 = 2
const lost_output: u8 = 3

type BadFile { message: Text }

fn read_catalog(file: cli.File) -> List<Entry> {
  text = io.read_text(file.path()) catch e { fail BadFile { message: e.unquoted() } }
  catalog.parse(text) catch e {
    fail BadFile { message: "{file.text()}:{e.line}: {e.message}" }
  }
}

fn check_file(file: cli.File, is_quiet: Bool) -> u8 {
  entries = read_catalog(file) catch e {
    return io.report(unreadable_file, "placeholders: {system.unquoted_line(e.message)}")
  }

  findings = Report.new(file.text(), entries, is_quiet)
  io.write_stdout(findings.text())
  if findings.failed > 0 { some_failed } else { all_passed }
}

fn main() -> u8 {
  options = cli.read<Options>("placeholders") catch e { return cli.report(e) }

  var exit_code = all_passed
  for file in options.files {
    file_code = check_file(file, options.quiet) catch e {
      return io.report(lost_output, "placeholders: the report is incomplete: {e}")
    }

    exit_code = max(exit_code, file_code)
  }

  exit_code
}
