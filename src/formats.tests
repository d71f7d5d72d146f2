fn reads_of(text: Str) -> List<(Int, Kind)> {
  parse(text).reads().map(read => (Int(read.argument), read.kind))
}

test "placeholders are found among the wording" {
  format = parse("Größe: %-8.2f, 100%% in »%s« (%m)")
  expect format.placeholders.map(found => found.before) == ["Größe: ", ", 100%% in »"]
  expect format.placeholders.map(found => found.written) == ["%-8.2f", "%s"]
  expect format.after == "« (%m)" and format.error_texts == ["%m"]
}

test "arguments are taken in order, stars first" {
  expect reads_of("") == []
  expect reads_of("%d %s") == [(1, :int), (2, :string)]
  expect reads_of("%*.*f %c") == [(1, :int), (2, :int), (3, :double), (4, :character)]
}

test "a number chooses the argument, and a width doesn't" {
  expect reads_of("%2$s %1$d") == [(2, :string), (1, :int)]
  expect reads_of("%1$*3$.*2$s") == [(3, :int), (2, :int), (1, :string)]
  expect reads_of("%02$d") == [(2, :int)]
  expect reads_of("%02d$") == [(1, :int)]
  expect reads_of("%2$s %d") == [(2, :string), (1, :int)]
}

test "spellings of one type are the same kind" {
  (a, b) = each(("%d", "%i"), ("%u", "%X"), ("%f", "%lg"), ("%ls", "%S"), ("%lc", "%C"))
  expect reads_of(a) == reads_of(b)
}

test "different C types are different kinds" {
  all = "%hhd %hhu %hd %hu %d %u %ld %lu %lld %llu %jd %ju %zd %zu %td %tu "
    + "%<PRId8> %<PRIu8> %<PRIi16> %<PRIo16> %<PRId32> %<PRIx32> %<PRId64> %<PRIX64> "
    + "%<PRIdLEAST8> %<PRIuLEAST8> %<PRIdLEAST16> %<PRIuLEAST16> "
    + "%<PRIdLEAST32> %<PRIuLEAST32> %<PRIdLEAST64> %<PRIuLEAST64> "
    + "%<PRIdFAST8> %<PRIuFAST8> %<PRIdFAST16> %<PRIuFAST16> "
    + "%<PRIdFAST32> %<PRIuFAST32> %<PRIdFAST64> %<PRIuFAST64> "
    + "%<PRIdPTR> %<PRIuPTR> %f %Lf %c %lc %s %ls %p"
  expect parse(all).reads().map(read => read.kind) == Kind.all
}

test "what printf doesn't define is refused" {
  expect parse("100%") fails Malformed { written: "%", mistake: :unfinished }
  expect parse("%1$l") fails Malformed { written: "%1$l", mistake: :unfinished }
  expect parse("5% über") fails Malformed { written: "% ü", mistake: :unknown }
  expect parse(
    each("%<PRIu7>", "%<PRIs64>", "%<PRIu>", "%<PRIu64", "%l<PRIu64>", "%<b>")
  ) fails Malformed { mistake: :unknown, .. }
  expect parse("a %hn b") fails Malformed { written: "%hn", mistake: :writes_memory }
  expect parse(
    each("%y", "%hs", "%llld", "%5%", "%1$m", "%*m", "%*5d", "%$s", "%.-1f")
  ) fails Malformed { mistake: :unknown, .. }
  expect parse(
    each("%0$d", "%2147483648$d", "%2147483648d", "%.99999999999999999999f")
  ) fails Malformed { mistake: :number_out_of_range, .. }
}

test "numbers go on and come off, and nothing else changes" {
  plain = "a %-05d%% %*.*Lf $ %.s %.007x %m1$"
  numbered = "a %1$-05d%% %4$*2$.*3$Lf $ %5$.s %6$.007x %m1$"
  expect parse(plain).with_numbers() == numbered
  expect parse(numbered).without_numbers() == plain
}

expect parse("%<PRI") fails Malformed { written: "%<PRI", mistake: :unfinished }

table Wording | text: Str {
  nothing     | ""
  percent     | "%%"
  disguised   | "%%d 1$ *"
  error       | "é%-9m"
}

table Ending | text: Str  | kind: Kind {
  int        | "i"        | :int
  string     | "s"        | :string
  wide       | "ls"       | :wide_string
  real       | "LG"       | :long_double
  macro      | "<PRIx64>" | :uint64
}

type Number = Int where 1 <= it <= 12
type Extent = absent | fixed(u8) | star(Number?)

data Part {
  wording: Wording,
  number: Number?,
  flag: Flag,
  width: Extent,
  precision: Extent,
  ending: Ending,
}

type Flag = Int where 0 <= it <= 7

// glibc reports only the last use of an argument, so it wouldn't notice if the scan lost or misread
// an earlier one. This test knows each use, since it writes them.
test "the scan finds every read that was written, and no other" (parts: List<Part>) {
  var text = "", uses = List<(Number?, Kind)>()
  for part in parts {
    text.add("{part.wording.text}%{number_text_of(part.number)}")
    text.add(["", "-", "+", " ", "#", "0", "'", "I"][part.flag])
    for (point, extent) in [("", part.width), (".", part.precision)] {
      match extent {
        :absent => {}
        :fixed(amount) => text.add("{point}{amount}")
        :star(number) => {
          text.add("{point}*{number_text_of(number)}")
          uses.push((number, :int))
        }
      }
    }

    text.add(part.ending.text)
    uses.push((part.number, part.ending.kind))
  }

  format = parse(text)
  expect format.error_texts
    == List<Text>.filled(parts.count(part => part.wording == :error), "%-9m")
  expect format.reads() == List.filled_by(uses.size, index => {
    (number, kind) = uses[index]
    argument = number else (1 + uses[..index].count(earlier => earlier.0 is none))
    Read { argument, kind, is_numbered: number is not none }
  })
}

fn number_text_of(number: Number?) -> Text { number.map(each => "{each}$") else "" }
