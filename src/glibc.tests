// These tests call the real C library.

test "it reports each argument's type" {
  expect Glibc.parse_printf_format("none", 0) == Signature { count: 0, types: [] }
  expect Glibc.parse_printf_format("%*s %Lf", 9)
    == Signature { count: 3, types: [:int, :string, :long_double] }
  expect Glibc.parse_printf_format("%2$ld", 9) == Signature { count: 2, types: [:unused, :long] }
  expect Glibc.parse_printf_format("%n", 9) == Signature { count: 1, types: [:other] }
}

test "a huge count fills only the room that it's given" {
  expect Glibc.parse_printf_format("%2000000000$d %1$s", 2)
    == Signature { count: 2_000_000_000, types: [:string, :unused] }
}
