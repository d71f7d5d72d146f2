import sim
import tasks

const start = `msgid "%d" msgstr `

// Returns how the strings are written once they say `text`.
fn rewritten(strings: Str, text: Str) -> Text {
  source = Catalog.new(start + strings)
  change = Change { form: source.entries[0].forms[0], text }
  apply(source, [change]).text.trim_prefix(start)
}

test "a new number goes right after its % or *" {
  expect rewritten(`"ä %s: %05d"`, "ä %2$s: %1$05d") == `"ä %2$s: %1$05d"`
  expect rewritten(`"%" "-*" "" ".*" "s"`, "%3$-*1$.*2$s") == `"%3$" "-*1$" "" ".*2$" "s"`
  expect rewritten(`"\045d \045\052s"`, "%3$d %2$*1$s") == `"\0453$d \0452$\0521$s"`
}

test "an escape doesn't swallow the number after it" {
  expect rewritten(`"\x25s"`, "%12$s") == `"\x25\0612$s"`
  expect rewritten(`"\45\52s"`, "%7$*8$s") == `"\45\067$\528$s"`
  expect rewritten(`"\x25\061$s"`, "%9$s") == `"\x25\071$s"`
}

test "a number that stays the same keeps its bytes" {
  expect rewritten(`"%" "\061" "\044s %d"`, "%1$s %2$d") == `"%" "\061" "\044s %2$d"`
}

test "a wrong number is replaced, and the strings stay apart" {
  expect rewritten(`"%01$s %2$d"`, "%1$s %12$d") == `"%1$s %12$d"`
  expect rewritten(`"%1" "\x32" "\044s"`, "%3$s") == `"%3" "" "\044s"`
  expect rewritten(`"%" "1$s"`, "%2$s") == `"%2$" "s"`
}

test "wording that looks like a number is left alone" {
  expect rewritten(`"%%1$ *2$ %d*3$"`, "%%1$ *2$ %1$d*3$") == `"%%1$ *2$ %1$d*3$"`
}

test "a change that isn't just in the numbers stops the checker" {
  sim.allow_panics(1)
  expect tasks.isolated(() => rewritten(`"%s a"`, "%1$s b")) fails tasks.StopReport { .. }
}

type Style = plain | octal | short_octal | hex

table Gap | text: Str {
  nothing | ""
  blank   | `" "`
  line    | "\"\r\n\"\"\n\t\""
}

// How one byte is written, and what follows it.
data Look { style: Style, gap: Gap }
type Looks = List<Look> where 1 <= it.size <= 12

// Writes the text in these looks, which are used in turn. After each % or *, it adds the next of
// the numbers, with a first digit that's escaped just where the sign's escape could go on.
fn model_string(text: Str, looks: Looks, numbers: [Text]) -> Text {
  var written = "\"", open_radix: Int? = none, signs = 0
  for index, byte in text.bytes {
    look = looks[index % looks.size]
    is_swallowed = open_radix is some(radix) and byte.to_digit(radix) is not none
    style = if look.style is :plain and is_swallowed { Style.octal } else { look.style }
    written.add(match style {
      :plain => "{Char(byte)}"
      :octal => "\\{Int(byte).to_radix(8, 3)}"
      :short_octal => "\\{Int(byte).to_radix(8, 1)}"
      :hex => "\\x{Int(byte).hex(2)}"
    })

    open_radix = if style is :hex {
      16
    } else if style is :short_octal and byte < 64 {
      8
    } else {
      none
    }

    if byte is '%' | '*' and numbers.get(signs) is some(number) {
      needs_escape = open_radix is some(base) and number[0].to_digit(base) is not none
      escaped = "\\0{60 + Int(number[0] - '0') + 2 * Int(number[0] >= '8')}{number[1..]}"
      written.add(if needs_escape { escaped } else { number })
      signs += 1
    }

    written.add(look.gap.text)
  }

  written + "\""
}

fn model_file(first: Str, second: Str) -> Text {
  "\u{feff}# %s 1$\r\nmsgid \"%s\" msgid_plural \"%d\"\nmsgstr[0] {first} msgstr[1] \"%s\"\n"
    + "msgstr[2]\r\n{second}#~ msgstr \"%s\""
}

test "however a translation is written, just its numbers are added" (looks: Looks) {
  source = Catalog.new(
    model_file(model_string("a%-*.*s %05d", looks, []), model_string("%x%s", looks, []))
  )

  forms = source.entries[0].forms
  changes = [
    Change { form: forms[0], text: "a%12$-*7$.*8$s %1$05d" },
    Change { form: forms[2], text: "%9$x%2$s" },
  ]

  expect apply(source, changes).text == model_file(
    model_string("a%-*.*s %05d", looks, ["12$", "7$", "8$", "1$"]),
    model_string("%x%s", looks, ["9$", "2$"]),
  )
}

test "however its old numbers are written, the new ones read back" (looks: Looks) {
  strings = model_string("%12$*2$s %3$05d %s", looks, [])
  changed = rewritten(strings, "%4$*2$s %10$05d %1$s")
  expect catalog.parse(start + changed)[0].forms[0].text == "%4$*2$s %10$05d %1$s"
  expect changed.count("\"") == strings.count("\"") and changed.count("\n") == strings.count("\n")
}
