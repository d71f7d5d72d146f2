// An entry's flags, such as c-format: how they're read from its comments, and what they say.
import scan { Scanner }
import ./strings

// The flags on each of an entry's lines that has them. The lines are kept apart because gettext
// heeds only the last, and `expands_macros` has to know what gettext will do. The other rules here
// add all the lines up.
pub data Flags { lines: List<List<Text>> }

const c_flags: List<Text> = ["c-format", "possible-c-format"]
const not_c_flags: List<Text> = ["no-c-format", "impossible-c-format"]

// A flag such as no-python-format only says what the entry isn't.
fn names_other_format(flag: Str) -> Bool {
  flag.ends_with("-format")
    and not c_flags.has(flag)
    and not flag.starts_with("no-")
    and not flag.starts_with("impossible-")
}

// Returns the first flag that says that another language prints the entry.
pub fn Flags.other_format(self) -> Text? {
  for line in @lines {
    if line.first_where(flag => names_other_format(flag)) is some(flag) { return flag }
  }

  none
}

fn Flags.has_any(self, wanted: [Text]) -> Bool {
  @lines.any(line => line.any(flag => wanted.has(flag)))
}

// An entry with no flag counts as a printf format, since a program may well print it as one.
pub fn Flags.is_printf(self) -> Bool {
  // Only a flag about its format excuses it, and none does if it's also flagged as C's.
  claim result or every line in @lines { not line.has("c-format") }
  claim result or any line in @lines {
    any flag in line { flag.ends_with("-format") }
  }

  if @has_any(c_flags) { return true }
  if @has_any(not_c_flags) { return false }
  @other_format() is none
}

// Whether the entry is checked as C's, though a flag says that another language prints it too.
pub spec fn Flags.is_shared(self) -> Bool {
  @is_printf() and any line in @lines {
    any flag in line { names_other_format(flag) }
  }
}

// Whether msgfmt would replace a macro such as <PRIu64> in the entry. It heeds only the last line
// of flags, and on that, the last word about C.
pub fn Flags.expands_macros(self) -> Bool {
  line = @lines.last() else return false
  word = line.last_where(flag => c_flags.has(flag) or not_c_flags.has(flag)) else return false
  c_flags.has(word)
}

// What a comment means for the next entry's flags.
type Meaning = flag_line(List<Text>) | obsolete_entry | nothing

const flag_gaps = ascii_set(", \t\r\x0b\x0c")

// Consumes what follows a #. As in gettext, a backslash at the end of a line joins the next to it.
fn read_comment(edit input: Scanner) -> Text {
  var comment = ""
  loop {
    line = input.eat_until('\n')
    start = line.strip_suffix("\\") else return comment + line
    comment.add(start)
    _ = input.eat("\n")
  }
}

// Whether the line has an entry's msgid, which may share it with the entry's context.
fn has_msgid(line: Str) -> Bool {
  var input = scan.new(line)
  _ = strings.eat_keyword(edit input, "msgctxt")
  strings.skip(edit input) catch _ { return false }
  strings.eat_keyword(edit input, "msgid")
}

// gettext reads on after a `#~`. What follows is either a line of an obsolete entry or another
// comment, so `#~ #, fuzzy` means the same as `#, fuzzy`.
fn meaning(comment: Str) -> Meaning {
  var rest = comment
  while rest.strip_prefix("~") is some(marked) {
    rest = marked.trim_start().strip_prefix("#") else {
      return if has_msgid(marked) { :obsolete_entry } else { :nothing }
    }
  }

  list = (rest.strip_prefix(",") else rest.strip_prefix("!")) else return :nothing
  :flag_line(list.split_in(flag_gaps).filter(flag => not flag.is_empty()).map(flag => Text(flag)))
}

// Consumes the comments before an entry.
pub fn Flags.read(edit input: Scanner) -> Flags {
  var lines = List<List<Text>>()
  while input.eat_token("#") {
    match meaning(read_comment(edit input)) {
      :flag_line(line) => lines.push(line)
      :obsolete_entry => lines.clear()  // They were its own, and mustn't excuse the next entry.
      :nothing => {}
    }
  }

  Flags { lines }
}
