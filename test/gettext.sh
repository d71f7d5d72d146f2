#!/bin/sh
# Hands what passes to the real msgfmt. If it leaves a macro in a translation that the program can
# look up, printf skips that placeholder, and gives its argument to the next.
set -eu

command -v msgfmt > /dev/null || { echo "skipped, since there's no msgfmt"; exit 0; }

passed=0

try_entry() {
  for flags in '' '#, fuzzy' '#, c-format' '#! fuzzy possible-c-format' '#, no-c-format, c-format' \
    '#, c-format, no-c-format' '#, c-format impossible-c-format' '#, c-format\n#, fuzzy' \
    '#, fuzzy\n#, c-format' '# C:\\\n#, c-format' '#, c-format\n#~ msgid "a"\n#~ msgstr "b"' \
    '#, c-format\n#~' '#, c-format\n#~ #, fuzzy' '#, fuzzy\n#~ #, c-format'
  do
    printf "$flags"'\n%s\n' "$1" > de.po
    "$PROGRAM" de.po > report || { [ $? = 1 ]; continue; }
    passed=$((passed + 1))

    # The program looks up its msgid with the macros expanded, so it won't find one that kept them.
    msgfmt --use-fuzzy -o de.mo de.po 2> /dev/null
    tr '\0' '\n' < de.mo > strings
    if grep -aq '<PRI.*Ordner' strings && ! grep -aq '<PRI.*folder' strings; then
      echo "this passed, but msgfmt leaves its macro:"
      cat de.po
      exit 1
    fi
  done
}

try_pair() { try_entry "msgid \"$1 folder\" msgstr \"$2 Ordner\""; }

try_pair '%jd %s' '%<PRIdMAX> %s'
try_pair '%<PRIdMAX> %s' '%jd %s'
try_entry 'msgid "a folder" msgid_plural "%<PRIu64>" msgstr[0] "%<PRIu64> Ordner"'

for second in u x b B "'u" Iu; do try_pair '%<PRIu64> %u' "%<PRIu64> %$second"; done
for second in Zu zx; do try_pair '%<PRIu64> %zu %m' "%<PRIu64> %$second %-m"; done
for size in 8 16 32 64; do
  for sort in '' LEAST FAST; do try_pair "%<PRIu$size>" "%1\$<PRIu$size> %1\$<PRIx$sort$size>"; done
done

# Six of the fourteen ways to write the flags leave an entry c-format. The pair with no macro in its
# translation passes with all of them, as do the ten sound pairs with one on each side. The two
# with %b pass where they'd never be looked up.
expected=$((2 * 6 + 11 * 14 + 2 * 8))
[ "$passed" = "$expected" ] || { echo "expected $expected entries to pass, but got $passed"; exit 1; }
