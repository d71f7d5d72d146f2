test "numbers may be added, changed or dropped" {
  expect differs_only_in_numbers("In %2$s: %1$d", each("In %s: %d", "In %1$s: %02$d"))
  expect differs_only_in_numbers("%3$-*1$.*12$f %%%4$<PRIu64>", "%-*.*f %%%<PRIu64>")
  expect differs_only_in_numbers("", "")
}

test "no other part of a placeholder may change" {
  slip = each("%1$08.3ld", "%1$-8.3ld", "%1$-0.3ld", "%1$-08.03ld", "%1$-083ld", "%1$-08.3d")
  expect differs_only_in_numbers("%1$-08.3ld", "%-08.3ld")
  expect not differs_only_in_numbers(slip, "%-08.3ld")
}

test "nor may the wording or its order" {
  expect not differs_only_in_numbers(each("%1$d in %2$s", "%2$s In %1$d", "%2$s %1$d"), "%s in %d")
}

test "wording that looks like a number isn't one" {
  before = each("", "%%", "*", "%d", "%d*", "%m", "%%*", "%5", "%.", "%1$")
  expect not differs_only_in_numbers("{before}1$", before)
  expect not differs_only_in_numbers("%$d", "%d")
}
