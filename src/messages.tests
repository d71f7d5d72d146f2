import ./wording

test "the C library and the scan agree on every conversion" {
  conversion = each(
    "hhd",
    "hhu",
    "hd",
    "hx",
    "d",
    "i",
    "u",
    "o",
    "X",
    "ld",
    "lu",
    "lld",
    "llx",
    "jd",
    "ju",
    "zd",
    "zu",
    "Zu",
    "td",
    "tu",
    "f",
    "lE",
    "g",
    "a",
    "Lf",
    "llf",
    "c",
    "lc",
    "C",
    "s",
    "ls",
    "S",
    "p",
  )
  expect Message.parse("%{conversion}").count == 1
  expect Message.parse("%3$-*1$.*2${conversion} %m %%").count == 3
}

test "the C library and the scan agree on every macro" {
  size = each(
    ["", "LEAST", "FAST"].flat_map(sort => [8, 16, 32, 64].map(bits => "{sort}{bits}"))
      + ["MAX", "PTR"]
  )
  expect Message.parse("%5<PRI{each("d", "u")}{size}> %%<PRIu64> %s").count == 2
}

test "the count is bounded" {
  expect Message.parse("%d".repeat(4096)).count == 4096
  expect Message.parse("%d".repeat(4097)) fails :too_many_arguments(4097)
  expect Message.parse("%2147483647$d") fails :too_many_arguments(2_147_483_647)
}

test "a zero byte can't hide a placeholder from C" {
  expect Message.parse("a\0%s") fails :zero_byte
}

// `answer_next` stands in for the C library.
test "a wrong answer from C is refused" {
  Glibc.parse_printf_format.answer_next(Signature { count: u64.max_value(), types: [] })
  expect Message.parse("%d") fails :too_many_arguments(_)

  Glibc.parse_printf_format.answer_next(Signature { count: 2, types: [:int, :int] })
  expect Message.parse("%d") fails :counts_differ(2, 1)

  Glibc.parse_printf_format.answer_next(Signature { count: 0, types: [] })
  expect Message.parse("%d") fails :counts_differ(0, 1)

  Glibc.parse_printf_format.answer_next(Signature { count: 1, types: [] })
  expect Message.parse("%d") fails :counts_differ(0, 1)

  // glibc 2.36 gives this answer, and its printf then cuts %1$Ld down to an int.
  Glibc.parse_printf_format.answer_next(Signature { count: 1, types: [:int] })
  expect Message.parse("%Ld") fails :types_differ(1, :int, :long)
}

test "a later use of an argument doesn't hide one that the C library takes for another type" {
  // Some versions of glibc take %Ld for a long long, as the scan does.
  if Glibc.parse_printf_format("%Ld", 1).types == [:int] {
    expect Message.parse("%1$Ld %1$lld") fails :types_differ(1, :int, :long)
  }
}

fn is_accepted(text: Str) -> Bool {
  _ = Message.parse(text) catch _ { return false }
  true
}

test "two uses of an argument are accepted just when each is accepted alone" {
  conversions = ["", "hh", "h", "l", "ll", "L", "q", "j", "z", "Z", "t"].flat_map(length => {
    ["d", "x", "f", "c", "C", "s", "S", "p"].map(letter => "%1${length}{letter}")
  })

  for first in conversions {
    for second in conversions {
      expect (first, second, is_accepted(first + second))
        == (first, second, is_accepted(first) and is_accepted(second))
    }
  }
}

table Fragment | text: Str {
  percent      | "%"
  int          | "%d"
  string       | "%s"
  first        | "1$"
  third        | "3$"
  zero         | "0"
  space        | " "
  star         | "*"
  point        | "."
  long         | "l"
  short        | "h"
  d            | "d"
  s            | "s"
  f            | "f"
  m            | "m"
  accent       | "é"
}

test "whatever the scan accepts, the C library agrees with" (fragments: List<Fragment>) {
  text = fragments.map(fragment => fragment.text).join("")
  format = formats.parse(text) catch _ { return }
  expect Message.parse(text).format == format

  pieces = format.placeholders.map(found => found.before + found.written)
  expect pieces.join("") + format.after == text
}

test "numbering whatever the scan accepts keeps its wording" (fragments: List<Fragment>) {
  text = fragments.map(fragment => fragment.text).join("")
  format = formats.parse(text) catch _ { return }
  expect wording.differs_only_in_numbers(format.with_numbers(), text)
  expect wording.differs_only_in_numbers(format.without_numbers(), text)
}
