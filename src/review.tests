import ./compare { original_of }
import ./formats

fn review_of(original: Str, translation: Str, is_plural: Bool = false) -> Review {
  review(original_of(original, is_plural), Message.parse(translation))
}

const clean = Review { fault: none }

test "a translation that leaves no doubt passes without a warning" {
  expect review_of("%d files in %s", "%d Dateien in %s") == clean
  expect review_of("%u at %x", "%u bei %x") == clean
  expect review_of("%s to %s", each("%1$s nach %2$s", "nach %2$s: %1$s")) == clean
}

test "two placeholders of one type are left to her" {
  expect review_of("%s to %s", "%s nach %s")
    == Review { fault: none, warnings: [:ambiguous(["%s", "%s"], [1, 2])] }

  moved = review_of("%d from %s to %s", "Von %s nach %s: %d")
  expect moved.fault is some(:wrong_type(_, _))
  expect moved.warnings == [:ambiguous(["%s", "%s"], [2, 3])]
}

test "a swap within one type fails if the spelling shows it" {
  expect review_of("%u at %x", "bei %x: %u").fault == :swapped("%x", 1)
  expect review_of("%u at %x", "bei %1$x: %2$u") == clean  // Her numbers have the last word.
}

test "a plural form may leave out its last argument, with a warning" {
  expect review_of("%s: %d files", "%s: eine Datei", is_plural: true)
    == Review { fault: none, warnings: [:count_left_out(2)] }
  expect review_of("files", "Datei", is_plural: true) == clean
  expect review_of("%d files in %d folders", "eine Datei in %d Ordnern", is_plural: true).warnings
    == [:ambiguous(["%d"], [1, 2]), :count_left_out(2)]
}

test "a plural form can't leave out any other" {
  expect review_of("%d files in %s", "eine Datei in %s", is_plural: true).fault
    is some(:wrong_type(_, _))
  expect review_of("%d files in %s", "eine Datei in %2$s", is_plural: true).fault == :left_out(1)
  expect review_of("%s: %d files", "eine Datei", is_plural: true).fault == :left_out(1)
  expect review_of("%*d files", "%d Dateien", is_plural: true).fault == :wrong_stars("%d")
}

test "reading more of a string than the original does gets a warning" {
  longer = each("%s", "%.5s", "%1$4s")
  expect review_of("%.4s", longer) == Review { fault: none, warnings: [:reads_further(longer, 4)] }
  expect review_of("%.4s", each("%.4s", "%9.3s", "%.s")) == clean
  expect review_of("%1$.4s %1$s", "%s") == clean
  expect review_of("%.2f", "%f") == clean
}

test "a star elsewhere in the original doesn't excuse reading a whole string" {
  expect review_of("%1$.*2$s %1$.4s", "%1$.*2$s %1$s").warnings == [:reads_further("%1$s", 4)]
}

table Limit | spelling: Str | bytes_read: [Int; 2] {
  whole     | ""            | [99, 99]
  short     | ".2"          | [2, 2]
  long      | ".4"          | [4, 4]
  passed    | ".*2$"        | [0, 9]
}

// `bytes_read` is of a 99-byte string, when the program passes 0 for the star, and when it
// passes 9.
test "a translation that passes is warned just when it can read more than the original" {
  sources = [each(Limit.all), each(Limit.all)]
  written = [each(Limit.all), each(Limit.all)]
  outcome = review_of(
    sources.map(limit => "%1${limit.spelling}s").join(" "),
    written.map(limit => "%1${limit.spelling}s").join(" "),
  )

  if outcome.fault is not none { return }

  reads_more = [0, 1].any(call => {
    written.any(limit => sources.all(source => limit.bytes_read[call] > source.bytes_read[call]))
  })

  expect outcome.warnings.any(warning => warning is :reads_further(_, _)) == reads_more
}

test "a placeholder too many fails, and the choice waits until it's mended" {
  expect review_of("%s to %s", "%s nach %s: %s") == Review {
    fault: :extra_argument(formats.Read { argument: 3, kind: :string, is_numbered: false }, 2),
  }
}

// One use of an argument, and whether it prints that argument as an integer. N stands for the
// argument's number. A star belongs to a string that is argument 1.
const uses: List<(Text, Bool)> = [
  ("%N$d", true),
  ("%N$hhi", true),
  ("%N$#o", true),
  ("%N$zu", true),
  ("%N$llx", true),
  ("%N$08X", true),
  ("%N$b", true),
  ("%N$lB", true),
  ("%N$<PRIu64>", true),
  ("%N$<PRIdFAST8>", true),
  ("%N$d %1$*N$s", true),
  ("%1$*N$s", false),
  ("%1$.*N$s", false),
  ("%N$c", false),
  ("%N$lc", false),
  ("%N$s", false),
  ("%N$S", false),
  ("%N$.0f", false),
  ("%N$La", false),
  ("%N$p", false),
]

test "a form may leave out a last argument that's an integer, or any last one if none is" {
  is_plural = each(true, false)
  for (middle, is_middle_integer) in uses {
    for (last, is_last_integer) in uses {
      (second, third) = (middle.replace("N", "2"), last.replace("N", "3"))
      form = "%1$s {second}"
      expected = if is_plural and (is_last_integer or not is_middle_integer) {
        Review { fault: none, warnings: [:count_left_out(3)] }
      } else {
        Review { fault: :left_out(3) }
      }

      // The last argument is the one with the highest number, wherever it's written.
      for source in ["{form} {third}", "{third} {form}"] {
        expect (source, review_of(source, form, is_plural)) == (source, expected)
        expect review_of(source, "%1$s", is_plural).fault == :left_out(2)
      }
    }
  }
}
