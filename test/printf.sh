#!/bin/sh
# Hands the checker's repairs to the real printf, in a hardened build that aborts on bad numbering.
set -eu

cat > print.c <<'END'
#include <stdio.h>
int main(int argc, char **argv) { return printf(argv[1], 3, "Fotos", 2, 1.5, 1LL << 40) < 0; }
END
"${CC:-cc}" -O2 -D_FORTIFY_SOURCE=2 print.c -o print

expect_repair_prints() {
  printf 'msgid "%s"\nmsgstr "%s"\n' '%d files in %s, %.*f s, %lld bytes' "$1" > de.po
  repair=$("$PROGRAM" de.po | sed -n 's/^  repair: *"\(.*\)"$/\1/p')
  printed=$(./print "$repair")
  [ "$printed" = "$2" ] || { echo "'$1' was repaired to '$repair', which prints '$printed'"; exit 1; }
}

expect_repair_prints 'In %s: %d Dateien, %.*f s, %lld B' 'In Fotos: 3 Dateien, 1.50 s, 1099511627776 B'
expect_repair_prints '%lld B, %.*f s für %-6s|%02d, 100%%' '1099511627776 B, 1.50 s für Fotos |03, 100%'
expect_repair_prints '%1$s %2$d %3$lld %4$.*f' 'Fotos 3 1099511627776 1.50'
