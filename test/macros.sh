#!/bin/sh
# Tries every PRI macro in the system's inttypes.h. The checker has to name the type that each one
# reads, and the C compiler has to accept that type for it.
set -eu

echo '#include <inttypes.h>' | "${CC:-cc}" -dM -E - | awk '$2 ~ /^PRI[diouxX]/ { print $2 }' > macros
awk '{ print "#, c-format\nmsgid \"%p\"\nmsgstr \"%<" $1 ">\"" }' macros > all.po
"$PROGRAM" all.po > report || [ $? = 1 ]

awk '
  BEGIN { print "#include <inttypes.h>\n#include <stdio.h>\nvoid try_all(void) {" }
  / error: / { type = "" }
  sub(/.* it reads argument 1 as an? /, "") && sub(/, but .*/, "") { type = $0 }
  /^  translation:/ && type != "" {
    gsub(/["%<>]/, "", $2)
    print "  printf(\"%\" " $2 ", (" type ") 1);"

    # The sign is checked here, since -Wformat-signedness faults a uint8_t for becoming an int.
    print "  _Static_assert(((" type ") -1 < 0) == " ($2 ~ /^PRI[di]/) ", \"" $2 "\");"
  }
  END { print "}" }
' report > macros.c

# Six letters with fourteen sizes.
tried=$(grep -c 'printf(' macros.c)
[ "$tried" = 84 ] || { echo "expected 84 macros, but got $tried"; exit 1; }

"${CC:-cc}" -fsyntax-only -Werror=format macros.c
