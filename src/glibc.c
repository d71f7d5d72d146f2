// The C side of glibc.stet.
#include "stet.h"
#include <printf.h>
#include <stdlib.h>

// parse_printf_format writes nothing for an argument that the format skips, so each slot starts as
// a value that isn't a type.
enum { UNUSED = -1 };

static CType type_of(int code) {
  switch (code) {
    case UNUSED: return CType_unused;
    case PA_CHAR: return CType_char;
    case PA_INT | PA_FLAG_SHORT: return CType_short;
    case PA_INT: return CType_int;
    case PA_INT | PA_FLAG_LONG: return CType_long;
    case PA_DOUBLE: return CType_double;
    case PA_DOUBLE | PA_FLAG_LONG_DOUBLE: return CType_long_double;
    case PA_WCHAR: return CType_wide_char;
    case PA_STRING: return CType_string;
    case PA_WSTRING: return CType_wide_string;
    case PA_POINTER: return CType_pointer;
    default: return CType_other;
  }
}

static Signature glibc_parse_printf_format(Text format, uint16_t room) {
  int *codes = malloc((room + 1) * sizeof *codes);  // One spare, since malloc(0) may return NULL.
  if (!codes) abort();
  for (size_t i = 0; i < room; i++) codes[i] = UNUSED;

  Signature signature = {.count = parse_printf_format(format.data, room, codes)};
  for (size_t i = 0; i < room && i < signature.count; i++) stet_push(&signature.types, type_of(codes[i]));

  free(codes);
  return signature;
}
