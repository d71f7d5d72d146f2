// placeholders [--quiet] [--fix] [--ask] FILE...
//
// Checks the translations in gettext PO files, and prints a report on each file. With --fix or
// --ask, it first writes numbers into the files' placeholders, and saves the files that it changed.
import cli
import io
import printf
import system
import ./asking
import ./catalog { Entry }
import ./fixes { Mode }
import ./memory { FileNames, Memory }
import ./report { Report }
import ./rewrite
import ./storage { BadFile, read_catalog, save_catalog }
import ./verdicts

// Checks the translations in PO files for placeholders that would crash or garble a program.
data Options {
  files: Files,
  quiet: Bool,  // show only the translations that fail
  fix: Bool,    // write the repairs into the files
  ask: Bool,    // do that, and also ask where the choice is yours
}

type Files = List<cli.File> where it.size > 0, "name at least one PO file"

Options is cli.Cli { files as "FILE", quiet as "-q --quiet" }

fn Options.mode(self) -> Mode {
  if @ask { :ask(Memory.new()) } else if @fix { :fix } else { :check }
}

// A run's exit code is the highest of its files'.
const all_passed: u8 = 0
const some_failed: u8 = 1
const bad_file: u8 = 2
const lost_output: u8 = 3

// Reads the file. With --fix or --ask, it then asks any questions, saves the new numbers and lists
// them. Returns the entries that the file holds in the end.
fn read_and_fix(file: cli.File, edit mode: Mode) -> List<Entry> {
  // What's saved is the file as it was read, with just the changes that were found for it.
  claim before save_catalog(target, from, to) {
    target == file
      and (any read_catalog(asked) returned read { asked == file and read == from })
      and any fixes.find(_, entries, _) returned found {
        entries == from.entries and rewrite.is_renumbered(from, to, found)
      }
  }

  // The entries are those that were saved, or else those that were read.
  claim if succeeds {
    if save_catalog called {
      any save_catalog(_, _, to) returned _ { to.entries == result }
    } else {
      any read_catalog(asked) returned read { asked == file and read.entries == result }
    }
  }

  // Changes are listed only once they're saved, and a save is always followed by its list.
  claim before fixes.listing(_, listed) {
    save_catalog returned _ and any fixes.find(_, _, _) returned found { found == listed }
  }

  claim if succeeds {
    not save_catalog called
      or any fixes.listing(_, _) returned text { io.write_stdout(text) returned _ }
  }

  source = read_catalog(file)
  if mode is :check { return source.entries }

  names = FileNames {
    shown: printf.replace_control_chars(file.text()),
    real_path: if mode is :ask(_) { storage.real_path(file) } else { none },
  }

  changes = fixes.find(names, source.entries, edit mode)
  if changes.is_empty() {
    storage.check_unchanged(file, source)
    return source.entries
  }

  changed = rewrite.apply(source, changes)
  save_catalog(file, source, changed)
  io.write_stdout(fixes.listing(names.shown, changes))
  changed.entries
}

// Whether the file was read, and none of its translations has a wrong type or has lost its text.
spec fn is_cleared(file: cli.File) -> Bool {
  any read_and_fix(asked, _) returned entries { asked == file and verdicts.all_are_intact(entries) }
}

fn check_file(file: cli.File, is_quiet: Bool, edit mode: Mode) -> u8 {
  claim if succeeds { result <= 2 and (result == 2) == (read_and_fix failed _) }

  // The code is that of the report on this file's entries, and that report was printed.
  claim if succeeds and result != 2 {
    any read_and_fix(asked, _) returned entries {
      asked == file
        and any Report.new(_, checked, _) returned findings {
          checked == entries
            and result == Int(findings.failed > 0)
            and (old mode is not :check or io.printed() == findings.text())
            and io.write_stdout(findings.text()) returned _
        }
    }
  }

  // The harm, apart from the report: a file with a broken translation never gets the code 0.
  claim if succeeds and result == 0 { is_cleared(file) }

  claim old mode is :ask(_) or (mode == old mode and io.read_stdin_line never called)

  entries = read_and_fix(file, edit mode) catch BadFile(e) {
    return io.report(bad_file, "placeholders: {system.unquoted_line(e.message)}")
  }

  findings = Report.new(file.text(), entries, is_quiet)
  io.write_stdout(findings.text())
  if findings.failed > 0 { some_failed } else { all_passed }
}

fn check_files(files: Files, is_quiet: Bool, first_mode: Mode) -> u8 {
  // The code is 0 only if every file is cleared.
  claim result != 0 or every file in files { is_cleared(file) }

  // It's the highest of the files' codes, unless the report was lost.
  claim (result == 3) == (check_file failed _)
  claim every check_file(_, _, _) returned code { code <= result }
  claim result == 3 or any check_file(_, _, _) returned code { code == result }

  claim first_mode is :ask(_) or io.read_stdin_line never called

  var exit_code = all_passed, mode = first_mode
  for file in files {
    // Only --ask carries anything from one file to the next.
    invariant first_mode is :ask(_) or mode == first_mode

    file_code = check_file(file, is_quiet, edit mode) catch e {
      return io.report(lost_output, "placeholders: the report is incomplete: {e}")
    }

    exit_code = max(exit_code, file_code)
  }

  exit_code
}

// Files are written in just one way, and only with an option.
claim never uses files except [files.read, storage.replace_catalog]
claim never uses storage.replace_catalog except [save_catalog]
claim never uses save_catalog except [read_and_fix]

claim before save_catalog(_, _, _) {
  any cli.read<Options>(_, _, _, _, _) returned options { options.fix or options.ask }
}

// Only a question takes a line of the input.
claim never uses Stdin except [asking.ask]

fn main() -> u8 {
  // The exit code is that of checking the files that were named.
  claim cli.read<Options> called
  claim after cli.read<Options>(_, _, _, _, _) returned options {
    any check_files(files, _, _) returned code { files == options.files and code == result }
  }

  // No answer is read without --ask.
  claim io.read_stdin_line never called
    or any cli.read<Options>(_, _, _, _, _) returned given { given.ask }

  options = cli.read<Options>("placeholders") catch e { return cli.report(e) }
  check_files(options.files, options.quiet, options.mode())
}
