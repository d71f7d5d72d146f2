import ./compare { original_of }
import ./glibc

fn repair_of(original: Str, translation: Str) -> Text? {
  suggest(original_of(original), Message.parse(translation))?.text
}

test "the folder can stay ahead of the count" {
  expect repair_of("%d files in %s", "In %s sind %d Dateien") == "In %2$s sind %1$d Dateien"
}

test "her flags, widths and percent signs stay as they are" {
  expect repair_of("%d%% of %s costs %f: %m", "%m: %-9s$ 1$ %'.f für %03i %%")
    == "%m: %2$-9s$ 1$ %3$'.f für %1$03i %%"
}

expect repair_of("%<PRIu64> in %s", "%s: %9<PRIu64>") == "%2$s: %1$9<PRIu64>"

expect repair_of("DWARF %6<PRIuFAST16> in %s", "%s: %6<PRIuFAST16>") == "%2$s: %1$6<PRIuFAST16>"

test "a star goes with its value" {
  expect repair_of("%d: %*.*s", "%*.*s: %d") == "%4$*2$.*3$s: %1$d"
  expect repair_of("%d: %.*s", "%3$.*s: %1$d") == "%3$.*2$s: %1$d"
}

test "a number after the % settles a choice, even if its star has none" {
  expect repair_of("%.*s %.*s", "%4$.*s %2$.*s") == "%4$.*3$s %2$.*1$s"
  expect repair_of("%u %x %.*s", "%1$x %2$u %4$.*s") == "%1$x %2$u %4$.*3$s"
}

test "the order of her stars doesn't choose for her" {
  expect repair_of("%3$.*1$s %3$.*2$s", "%3$.*s %3$.*s") is none
}

test "numbers that she began are finished, and wrong ones are replaced" {
  expect repair_of("%d from %s to %s", "nach %3$s von %s: %d") == "nach %3$s von %2$s: %1$d"
  expect repair_of("%d files in %s", "In %1$s: %2$d") == "In %2$s: %1$d"
}

test "there's no repair that would take a guess" {
  expect repair_of("%d from %s to %s", "von %s nach %s: %d") is none
}

test "the order of an original that repeats its arguments doesn't choose for her" {
  original = each("%1$x %1$u %2$u %2$x", "%1$u %1$x %2$u %2$x")
  expect repair_of(original, "%1$u %2$u %x") is none
}

test "there's no repair where numbers can't help" {
  expect repair_of("%d files in %s", each("In %s", "In %s: %ld", "%s %d %d", "%s: 5% d")) is none
}

test "there's no repair that the C library doesn't agree with" {
  original = original_of("%d %s")
  translation = Message.parse("%s %d")
  glibc.Glibc.parse_printf_format.answer_next(glibc.Signature { count: 2, types: [:string, :int] })
  expect suggest(original, translation) is none
}

table Conversion | spelling: Str {
  count          | "d"
  name           | "s"
  column         | "-9s"
  size           | "u"
  address        | "x"
  price          | ".2f"
}

table Wording | text: Str {
  nothing     | ""
  word        | " für "
  percent     | "%%"
  dollars     | "1$"
  error       | "%m"
}

// One argument of the original. The translation has them in order of `rank`, each after `wording`.
data Piece { conversion: Conversion, rank: u8, wording: Wording }
type Pieces = List<Piece> where it.size <= 6

// This model knows which argument she meant by each placeholder, which the checker isn't told.
test "what passes in silence, or is suggested, is what she meant" (pieces: Pieces) {
  order = List.filled_by(pieces.size, index => index).sorted_by(index => pieces[index].rank)
  var source = "", written = "", meant = ""
  for index, piece in pieces {
    source.add("{piece.wording.text}%{piece.conversion.spelling}")

    moved = pieces[order[index]]
    written.add("{moved.wording.text}%{moved.conversion.spelling}")
    meant.add("{moved.wording.text}%{order[index] + 1}${moved.conversion.spelling}")
  }

  original = original_of(source)
  outcome = review.review(original, Message.parse(written))
  has_twins = Set.of(pieces.map(piece => piece.conversion)).size < pieces.size
  looks_unmoved =
    order.map(index => pieces[index].conversion) == pieces.map(each => each.conversion)

  expect (outcome.fault is none) == looks_unmoved
  expect outcome.warnings.is_empty() == not has_twins
  expect repair_of(source, written) == if has_twins { none } else { meant }
  expect review.review(original, Message.parse(meant)) == review.Review { fault: none }
}

// The expected repair is written out here from the same parts, and not by the checker's spelling.
test "a repair keeps every flag, width, precision and conversion" {
  flags = each("", "-", "+", " ", "#", "0", "'", "I", "0-0'")
  (width, precision) = each(("", ""), ("10", ""), ("", "."), ("7", ".0"), ("", ".010"))
  conversion = each("d", "hhX", "Zu", "lf", "llG", "S", "<PRIxLEAST16>")
  body = "{flags}{width}{precision}{conversion}"
  expect repair_of("%{body}$%p%m", "ä*1$%%2$%p3$%-5m%{body}4$") == "ä*1$%%2$%2$p3$%-5m%1${body}4$"
  expect repair_of("%{flags}*.*{conversion} %p", "%p%{flags}*.*{conversion}")
    == "%4$p%3${flags}*1$.*2${conversion}"
}

// One placeholder of the original, and whether she numbers each star that it has.
data Starred { conversion: Conversion, width: Bool?, precision: Bool?, rank: u8 }
type StarredPieces = List<Starred> where it.size <= 4

fn star_text(star: Bool?, number: Int, is_always_numbered: Bool) -> Text {
  is_numbered = star else return ""
  if is_numbered or is_always_numbered { "*{number}$" } else { "*" }
}

// She writes every unsigned value with an o, so that only her numbers show which is which.
test "if she numbers each value rightly, the repair keeps those numbers" (pieces: StarredPieces) {
  var source = "", count = 0, moved = List<(u8, Text, Text)>()
  for piece in pieces {
    (width_at, precision_at) = (count + 1, count + 1 + Int(piece.width is not none))
    count = precision_at + Int(piece.precision is not none)
    point = if piece.precision is none { "" } else { "." }
    [written, meant] = [false, true].map(is_whole => {
      width = star_text(piece.width, width_at, is_whole)
      "%{count}${width}{point}{star_text(piece.precision, precision_at, is_whole)}"
    }) else panic("there are two")

    letter = piece.conversion.spelling.last_bytes(1)
    her_letter = if letter is "u" | "x" { "o" } else { letter }
    source.add(meant + letter)
    moved.push((piece.rank, written + her_letter, meant + her_letter))
  }

  moved.sort_by(each => each.0)
  expect repair_of(source, moved.map(each => each.1).join(" "))
    == moved.map(each => each.2).join(" ")
}
