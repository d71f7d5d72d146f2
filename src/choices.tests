import ./compare { original_of }

fn listed_in(original: Str, translation: Str) -> List<Size>? {
  asked = try question(original_of(original), Message.parse(translation))
  asked.listed.map(choice => choice.position)
}

fn answered(source: Str, written: Str, line: [u8]) -> Text {
  original = original_of(source)
  translation = Message.parse(written)
  asked = question(original, translation) else panic("expected a question")
  asked.answer(original, translation, line).numbered.text
}

test "a question lists the open placeholders in her word order" {
  expect listed_in("%s %d %s %d %f", "%d %s %f %d %s") == [0, 1, 3, 4]
  expect listed_in("%s %s %s", "%s %2$s %s") == [0, 2]
}

test "there's no question without a choice, or with a placeholder too many" {
  expect listed_in("%d %s", "%s %d") is none
  expect listed_in("%s %s", each("%2$s %1$s", "%s %s %s")) is none
}

test "there's no question if a number could mean different stars" {
  expect listed_in("%1$*2$s %1$*3$s", "%*s %*s") is none
  expect listed_in("%1$*2$s %1$*3$s %4$f %5$f", "%f %f %*s %*s") is none
  expect listed_in("%1$*2$s %1$*3$s %4$f %5$f", "%f %f %1$*2$s %1$*3$s") == [0, 1]
  expect answered("%1$*2$s %1$-*3$s %4$*2$s", "%*s %-*s %*s", "4 1") == "%4$*2$s %1$-*3$s %1$*2$s"
}

test "the other placeholders and the stars are numbered as in a repair" {
  expect answered("%d: %.*s %.*s", "%.*s %.*s: %d", each("5 3", " 5\t 03 "))
    == "%5$.*4$s %3$.*2$s: %1$d"
  expect answered("%s %s %s", "%s %2$s %s", "3 1") == "%3$s %2$s %1$s"
}

test "= takes the lowest choices, whatever the original's order" {
  expect answered("%3$s %2$d %1$s", "%d %s %s", each("=", " = ")) == "%2$d %1$s %3$s"
}

test "= is refused if a placeholder has no choice left" {
  expect answered("%1$s %1$s %2$s", "%s %s %s", "=") fails Refusal.not_offered
  expect answered("%1$s %1$s %2$s", "%s %s %s", "1 2 1") == "%1$s %2$s %1$s"
}

test "= is refused just if it would change a number after a listed %" {
  (first, second) = (each("", "1$", "2$", "5$"), each("", "1$", "2$", "5$"))
  written = "%{first}s %{second}s %4$d"
  if first is "" | "1$" and second is "" | "2$" {
    expect answered("%s %s %d", written, "=") == "%1$s %2$s %3$d"
  } else {
    expect answered("%s %s %d", written, each("=", " = ")) fails Refusal.not_offered
  }

  expect answered("%s %s %d", written, "2 1") == "%2$s %1$s %3$d"
}

test "= may still mend the number on a star" {
  expect answered("%.*s %.*s", "%2$.*3$s %4$.*1$s", "=") == "%2$.*1$s %4$.*3$s"
}

test "anything but one offered number for each is refused" {
  line = each("1", "1 2 2", "1 3", "0 1", "1,2", "1$ 2$", "+1 2", "= =", "1 18446744073709551618")
  expect answered("%s %s %d", "%s %s %d", line) fails Refusal.not_offered
  expect answered("%s %s %d", "%s %s %d", [0xff]) fails Refusal.not_offered
}

test "an answer that would fail the check is refused with its fault" {
  expect answered("%s %s", "%s %s", "2 2") fails Refusal.fails_check(:left_out(1))
  expect answered("%s %s %m", "%s %s", "2 1") fails Refusal.fails_check(:error_texts(0, 1))
}

// One argument of the original. The translation has them in order of `rank`.
type Letter = s | d | f
data Piece { letter: Letter, rank: u8 }
type Pieces = List<Piece> where it.size <= 7

test "answering with what she meant gives what she meant" (pieces: Pieces) {
  order = List.filled_by(pieces.size, index => index).sorted_by(index => pieces[index].rank)
  source = pieces.map(piece => "%{piece.letter.name}").join(" ")
  written = order.map(index => "%{pieces[index].letter.name}").join(" ")
  meant = order.map(index => "%{index + 1}${pieces[index].letter.name}").join(" ")

  twins = order.filter(index => pieces.count(piece => piece.letter == pieces[index].letter) > 1)
  if twins.is_empty() {
    expect listed_in(source, written) is none
  } else {
    expect answered(source, written, twins.map(index => "{index + 1}").join(" ")) == meant
  }
}
