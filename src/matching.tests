// Returns the arguments that each translated placeholder could stand for.
fn candidates(original: Str, translation: Str) -> List<List<Int>>? {
  translated = formats.parse(translation).placeholders
  var found = List.filled(translated.size, List<Int>())
  for group in try find_matches(formats.parse(original).placeholders, translated) {
    for position in group.positions {
      found[position] = group.candidates.map(binding => Int(binding.value))
    }
  }

  found
}

test "a type shows which is which" {
  expect candidates("%d %s", "%s %5i") == [[2], [1]]
  expect candidates("%s %.*s", "%.*s %s") == [[3], [1]]
}

test "order shows nothing" {
  expect candidates("%s %s", "%s %s") == [[1, 2], [1, 2]]
  expect candidates("%d %s %s", "%s %s %d") == [[2, 3], [2, 3], [1]]
}

test "a letter or a spelling that she kept shows which is which" {
  expect candidates("%u %x", "%08x %u") == [[2], [1]]
  expect candidates("%.2f %.1f %.1f", "%.1f %.1f %.2f") == [[2, 3], [2, 3], [1]]
}

test "a spelling shows nothing once she has changed one" {
  expect candidates("%-10s %-20s", "%-20s %-30s") == [[1, 2], [1, 2]]
  expect candidates("%u %x", "%x %x") == [[1, 2], [1, 2]]
}

test "her own numbers show which is which, unless one is wrong" {
  expect candidates("%s %s", "%2$s %s") == [[2], [1]]
  expect candidates("%s %s %s", "%s %2$s %s") == [[1, 3], [2], [1, 3]]
  expect candidates("%d %s %s", "%1$s %2$s %3$d") == [[2, 3], [2, 3], [1]]
}

test "an argument that the original repeats is one candidate" {
  expect candidates("%1$s %2$d %1$s", "%d %s %s") == [[2], [1], [1]]
  expect candidates("%1$s %1$s %2$s", "%1$s %s %s") == [[1], [1, 2], [1, 2]]
}

test "a placeholder with no counterpart has no match" {
  expect candidates("%d", each("%s", "%d %d", "%*d")) is none
}
