// Asks the GNU C library what arguments a format takes. glibc.c answers the port.

// The types that parse_printf_format tells apart. `unused` is an argument that the format skips.
pub table CType | description: Str {
  unused        | "nothing"
  char          | "a char"
  short         | "a short"
  int           | "an int"
  long          | "a long"
  double        | "a double"
  long_double   | "a long double"
  wide_char     | "a wide character"
  string        | "a string"
  wide_string   | "a wide string"
  pointer       | "a pointer"
  other         | "an unknown type"
}

// The arguments that a format takes. The count is whatever the format says, and a short one such as
// %2000000000$d can say billions. So `types` has only as many as the caller made room for.
pub data Signature { count: u64, types: List<CType> }

pub port Glibc {
  parse_printf_format(format: Str, room: u16) readonly -> Signature
    require not format.has(0)
}
