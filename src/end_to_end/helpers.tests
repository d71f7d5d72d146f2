// What the tests of several subjects share: small catalogs, a way to run the checker on them, and
// ways to read what it printed.
import server/scenarios { CommandResult, read_file, run_command, write_file }

pub fn pair(original: Str, translation: Str) -> Text {
  "msgid \"{original}\"\nmsgstr \"{translation}\"\n"
}

// A translation that has a repair, and the same once it's repaired.
pub const moved = "msgid \"%d in %s\"\nmsgstr \"%s: %d\"\n"
pub const mended = "msgid \"%d in %s\"\nmsgstr \"%2$s: %1$d\"\n"

// A translation that passes, and leaves her a choice.
pub const twins = "msgid \"%s to %s\"\nmsgstr \"%s, %s\"\n"

pub fn twins_question(place: Str) -> Text {
  "{place}: which arguments go with \"%s\" and \"%s\"?\n"
    + "  arguments:   \"%1$s to %2$s\"\n  translation: \"%s, %s\"\n"
}

// One with a repair, one with a choice and one that passes.
pub const three_messages = """
  #, c-format
  msgid "Found %d files in %s"
  msgstr "Im Ordner %s wurden %d Dateien gefunden"

  #, c-format
  msgid "Copied %d files from %s to %s"
  msgstr "Nach %s wurden %d Dateien von %s kopiert"

  #, c-format
  msgid "Open %s"
  msgstr "%s öffnen"

  """

// Returns the catalog with the text of each `fixed` line pasted in by hand.
pub fn with_pasted(contents: Str, fixed_lines: [Text], name: Str = "de.po") -> Text {
  var lines = contents.split('\n').map(line => Text(line))
  for fixed in fixed_lines {
    (number, some(text)) =
      fixed.trim_prefix("{name}:").cut_text(": fixed: ") else panic("a fixed line")
    edit line = lines[(number.to_int() else panic("a line number")) - 1]
    line = "{line.cut(' ').0} {text}"
  }

  lines.join("\n")
}

// Writes the files and runs the command. Each file then has to hold just the changes that its
// `fixed` lines show.
pub fn run_on_files(
  files: [(Text, Text)],
  command: Str,
  input: Str = "",
  has_terminal: Bool = false,
) -> CommandResult {
  for (name, contents) in files { write_file(name, contents) }
  outcome = run_command(command, input, has_terminal: has_terminal)

  fixed_lines =
    outcome.stdout.lines().filter(line => line.contains(": fixed: ")).map(line => Text(line))
  expect fixed_lines.all(line => files.any(((name, _)) => line.starts_with("{name}:")))
  for (name, contents) in files {
    expect read_file(name)
      == with_pasted(contents, fixed_lines.filter(line => line.starts_with("{name}:")), name)
  }

  outcome
}

// Does the same for one file, de.po.
pub fn run_on(
  contents: Str,
  options: Str = "",
  input: Str = "",
  has_terminal: Bool = false,
) -> CommandResult {
  run_on_files([("de.po", contents)], "{options} de.po", input, has_terminal)
}

// Returns what the first line of the report says about a translation that fails.
pub fn error_for(original: Str, translation: Str) -> Text {
  outcome = run_on(pair(original, translation))
  expect outcome.exit_code == 1
  outcome.stdout.lines()[0].trim_prefix("de.po:2: error: ")
}

// Returns the place of each question that was printed.
pub fn places_asked(stdout: Str) -> List<Text> {
  stdout.lines().filter_map(line => {
    (place, some(_)) = line.cut_text(": which arguments go with ") else return none
    Text(place)
  })
}
