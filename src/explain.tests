// The real C library agrees with the scan, so main.tests can't reach these.
test "a disagreement with the C library gives both sides" {
  expect describe_unreadable(:counts_differ(1, 2))
    == "the C library counts 1 argument, but the checker finds 2"
  expect describe_unreadable(:types_differ(3, :int, :long))
    == "the C library takes argument 3 for an int, but it's written as a long"
}
