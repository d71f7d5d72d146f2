#!/bin/sh
# Sets the checker's table of types beside the C compiler's. For each length and letter, the checker
# names the type that it reads, and the compiler has to accept that type for it.
set -eu

# Every original takes a pointer, so that the error names the type that the translation reads.
for length in '' hh h l ll L q j z Z t; do
  for letter in d i u o x X f F e E g G a A c C s S p; do
    printf 'msgid "%%p"\nmsgstr "%s"\n' "%1\$$length$letter"
  done
done > all.po

"$PROGRAM" all.po > report || [ $? = 1 ]

# glibc takes ll for L before a floating letter, which compilers don't.
awk '
  BEGIN {
    print "#include <stddef.h>\n#include <stdint.h>\n#include <stdio.h>\n#include <sys/types.h>"
    print "#include <wchar.h>\nvoid try_all(void) {"
    c_types["character"] = "char"; c_types["wide character"] = "wint_t"
    c_types["string"] = "char *"; c_types["wide string"] = "wchar_t *"
    c_types["unsigned ptrdiff_t"] = "size_t"
  }
  / error: / { type = "" }
  sub(/.* it reads argument 1 as an? /, "") && sub(/, but .*/, "") { type = $0 }
  /^  translation:/ && type != "" && $2 !~ /ll[fFeEgGaA]/ {
    print "  printf(" $2 ", (" (type in c_types ? c_types[type] : type) ") 1);"
  }
  END { print "}" }
' report > types.c

# Six integer letters with nine lengths, eight floating ones with three, and six for text. %Ld and
# %qd are refused or not, by glibc's version.
tried=$(grep -v '[Lq][diuoxX]"' types.c | grep -c 'printf(')
[ "$tried" = 84 ] || { echo "expected 84 conversions, but got $tried"; exit 1; }

"${CC:-cc}" -fsyntax-only -Werror=format -Wformat-signedness types.c
