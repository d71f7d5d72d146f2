// The C types that a placeholder can read.

// Types that happen to have one size on this machine, such as long and long long, are kept apart,
// since a translation is shipped to other machines too.
pub table Kind       | description: Str {
  signed_char        | "a signed char"
  unsigned_char      | "an unsigned char"
  short              | "a short"
  unsigned_short     | "an unsigned short"
  int                | "an int"
  unsigned_int       | "an unsigned int"
  long               | "a long"
  unsigned_long      | "an unsigned long"
  long_long          | "a long long"
  unsigned_long_long | "an unsigned long long"
  intmax             | "an intmax_t"
  uintmax            | "a uintmax_t"
  ssize              | "an ssize_t"
  size               | "a size_t"
  ptrdiff            | "a ptrdiff_t"
  unsigned_ptrdiff   | "an unsigned ptrdiff_t"
  int8               | "an int8_t"
  uint8              | "a uint8_t"
  int16              | "an int16_t"
  uint16             | "a uint16_t"
  int32              | "an int32_t"
  uint32             | "a uint32_t"
  int64              | "an int64_t"
  uint64             | "a uint64_t"
  int_least8         | "an int_least8_t"
  uint_least8        | "a uint_least8_t"
  int_least16        | "an int_least16_t"
  uint_least16       | "a uint_least16_t"
  int_least32        | "an int_least32_t"
  uint_least32       | "a uint_least32_t"
  int_least64        | "an int_least64_t"
  uint_least64       | "a uint_least64_t"
  int_fast8          | "an int_fast8_t"
  uint_fast8         | "a uint_fast8_t"
  int_fast16         | "an int_fast16_t"
  uint_fast16        | "a uint_fast16_t"
  int_fast32         | "an int_fast32_t"
  uint_fast32        | "a uint_fast32_t"
  int_fast64         | "an int_fast64_t"
  uint_fast64        | "a uint_fast64_t"
  intptr             | "an intptr_t"
  uintptr            | "a uintptr_t"
  double             | "a double"
  long_double        | "a long double"
  character          | "a character"
  wide_character     | "a wide character"
  string             | "a string"
  wide_string        | "a wide string"
  pointer            | "a pointer"
}

// The signed and the unsigned type for each length modifier, and for each size of a PRI macro.
table integers(length: Str) -> (Kind, Kind)? {
  "hh"               => (:signed_char, :unsigned_char)
  "h"                => (:short, :unsigned_short)
  ""                 => (:int, :unsigned_int)
  "l"                => (:long, :unsigned_long)
  "ll" or "L" or "q" => (:long_long, :unsigned_long_long)
  "j" or "MAX"       => (:intmax, :uintmax)
  "z" or "Z"         => (:ssize, :size)
  "t"                => (:ptrdiff, :unsigned_ptrdiff)
  "8"                => (:int8, :uint8)
  "16"               => (:int16, :uint16)
  "32"               => (:int32, :uint32)
  "64"               => (:int64, :uint64)
  "LEAST8"           => (:int_least8, :uint_least8)
  "LEAST16"          => (:int_least16, :uint_least16)
  "LEAST32"          => (:int_least32, :uint_least32)
  "LEAST64"          => (:int_least64, :uint_least64)
  "FAST8"            => (:int_fast8, :uint_fast8)
  "FAST16"           => (:int_fast16, :uint_fast16)
  "FAST32"           => (:int_fast32, :uint_fast32)
  "FAST64"           => (:int_fast64, :uint_fast64)
  "PTR"              => (:intptr, :uintptr)
  else               => none
}

// Returns the type that a conversion such as `ld` reads, or none if printf doesn't define it.
pub fn of_conversion(length: Str, letter: Char) -> Kind? {
  match (length, letter) {
    (_, 'd' | 'i') => (try integers(length)).0
    (_, 'u' | 'o' | 'x' | 'X' | 'b' | 'B') => (try integers(length)).1
    ("" | "l", 'f' | 'F' | 'e' | 'E' | 'g' | 'G' | 'a' | 'A') => :double
    ("L" | "ll", 'f' | 'F' | 'e' | 'E' | 'g' | 'G' | 'a' | 'A') => :long_double
    ("", 'c') => :character
    ("l", 'c') | ("", 'C') => :wide_character
    ("", 's') => :string
    ("l", 's') | ("", 'S') => :wide_string
    ("", 'p') => :pointer
    else => none
  }
}

// The length modifier that a PRI macro of this size has in glibc on a 64-bit machine.
pub table macro_length(size: Str) -> Str? {
  "8" or "16" or "32"                 => ""
  "LEAST8" or "LEAST16" or "LEAST32"  => ""
  "64" or "LEAST64" or "MAX" or "PTR" => "l"
  "FAST8"                             => ""
  "FAST16" or "FAST32" or "FAST64"    => "l"
  else                                => none
}
