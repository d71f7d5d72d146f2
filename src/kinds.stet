// The C types that a placeholder can read.

// Types that happen to have one size on this machine, such as long and long long, are kept apart,
// since a translation is shipped to other machines too.
pub table Kind       | description: Str {
  signed_char        | "a signed char"
  unsigned_char      | "an unsigned char"
  short              | "a short"
  unsigned_short     | "an unsigned short"
  int                | "an int"
  unsigned_int       | "an unsigned int"
  long               | "a long"
  unsigned_long      | "an unsigned long"
  long_long          | "a long long"
  unsigned_long_long | "an unsigned long long"
  intmax             | "an intmax_t"
  uintmax            | "a uintmax_t"
  ssize              | "an ssize_t"
  size               | "a size_t"
  ptrdiff            | "a ptrdiff_t"
  unsigned_ptrdiff   | "an unsigned ptrdiff_t"
  double             | "a double"
  long_double        | "a long double"
  character          | "a character"
  wide_character     | "a wide character"
  string             | "a string"
  wide_string        | "a wide string"
  pointer            | "a pointer"
}

// The signed and the unsigned type for each length modifier.
table integers(length: Str) -> (Kind, Kind)? {
  "hh"               => (:signed_char, :unsigned_char)
  "h"                => (:short, :unsigned_short)
  ""                 => (:int, :unsigned_int)
  "l"                => (:long, :unsigned_long)
  "ll" or "L" or "q" => (:long_long, :unsigned_long_long)
  "j"                => (:intmax, :uintmax)
  "z" or "Z"         => (:ssize, :size)
  "t"                => (:ptrdiff, :unsigned_ptrdiff)
  else               => none
}

// Returns the type that a conversion such as `ld` reads, or none if printf doesn't define it.
pub fn of_conversion(length: Str, letter: Char) -> Kind? {
  match (length, letter) {
    (_, 'd' | 'i') => (try integers(length)).0
    (_, 'u' | 'o' | 'x' | 'X' | 'b' | 'B') => (try integers(length)).1
    ("" | "l", 'f' | 'F' | 'e' | 'E' | 'g' | 'G' | 'a' | 'A') => :double
    ("L" | "ll", 'f' | 'F' | 'e' | 'E' | 'g' | 'G' | 'a' | 'A') => :long_double
    ("", 'c') => :character
    ("l", 'c') | ("", 'C') => :wide_character
    ("", 's') => :string
    ("l", 's') | ("", 'S') => :wide_string
    ("", 'p') => :pointer
    else => none
  }
}
