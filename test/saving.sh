#!/bin/sh
# Tries --fix and --ask on a real disk, and on the largest inputs.
set -eu

fail() { echo "$1: $(head -c 2000 out)"; exit 1; }

expect_text() { grep -qF -- "$1" "${2:-out}" || fail "expected '$1' in ${2:-out}"; }

moved() { printf '%s\n' '#, c-format' 'msgid "%d in %s"' 'msgstr "\x25s: \45" "d"'; }

# A link stays a link, and the file keeps its permissions. Nothing is left beside either.
mkdir links files
moved > files/de.po
chmod 640 files/de.po
ln -s ../files/de.po links/de.po
"$PROGRAM" --fix links/de.po > out
expect_text 'msgstr "\x25\062$s: \45\061$" "d"' files/de.po
[ -L links/de.po ] || fail "the link was replaced"
[ "$(stat -c %a files/de.po)" = 640 ] || fail "the permissions changed"
[ "$(ls -A links)$(ls -A files)" = de.pode.po ] || fail "something was left behind"

# gettext reads those escapes as the checker does.
if command -v msgfmt > /dev/null; then
  msgfmt --check-format -o - files/de.po | msgunfmt > out
  expect_text 'msgstr "%2$s: %1$d"'
fi

# A second run doesn't write, and --fix reads no input.
before=$(stat -c '%i %y' files/de.po)
echo unread | { "$PROGRAM" --fix files/de.po; cat; } > out
expect_text unread
[ "$(stat -c '%i %y' files/de.po)" = "$before" ] || fail "a file with nothing to change was written"

# A pipe can be checked, but not saved.
cat files/de.po | "$PROGRAM" --fix /dev/stdin > out
"$PROGRAM" --fix /dev/stdin < files/de.po > out
code=0
moved | "$PROGRAM" --fix /dev/stdin > out 2>&1 || code=$?
[ "$code" = 2 ] || fail "saving a pipe gave $code"
expect_text 'nothing was saved'

# Input that can't be read ends the questions, and the repairs are still written.
{ printf '%s\n' 'msgid "%s %s"' 'msgstr "%s %s"'; moved; } > broken.po
"$PROGRAM" --ask broken.po < files > out 2>&1
expect_text 'no more is asked'
expect_text 'broken.po:5: fixed: "%2$s: %1$d"'

# A skipped translation isn't filled in when a link leads back to its file.
twins() { printf '%s\n' 'msgid "%s to %s"' 'msgstr "%s, %s"'; }
{ twins; twins; } > files/skip.po
ln -s ../files/skip.po links/skip.po
printf '\n2 1\n' | "$PROGRAM" --ask files/skip.po links/skip.po > out
expect_text 'links/skip.po: 2 passed (1 with warnings), 0 failed'

# An endless pipe gets past a question that has no good answer.
{ printf '%s\n' 'msgid "%s or %s"' 'msgstr "oder %s"'; twins; } > endless.po
yes = | "$PROGRAM" --ask endless.po | head -n 100 > out
expect_text 'endless.po:4: fixed: "%1$s, %2$s"'

# The most arguments that printf allows, all of them her choice. The last entry is a repeat.
names=$(awk 'BEGIN { for (i = 0; i < 4096; i++) printf "%%s" }')
printf 'msgid "%s"\nmsgstr "%s"\n' "$names" "$names" "$names" "a$names" "$names" "$names" > most.po
{ seq -s ' ' 4096 -1 1; echo =; } | "$PROGRAM" --ask most.po > out
expect_text 'msgstr "%4096$s%4095$s' most.po
expect_text '%4095$s%4096$s"' most.po
expect_text 'most.po:6: fixed: "%4096$s%4095$s'

awk 'BEGIN {
  for (i = 0; i < 25000; i++) {
    print "msgid \"" i ": %d %s\"\nmsgstr \"%s %d\"\nmsgid \"" i ": %s %s\"\nmsgstr \"%s %s\""
  }
}' > many.po
cp many.po hers.po
cp many.po again.po
awk 'BEGIN { for (i = 0; i < 25000; i++) print "2 1" }' | "$PROGRAM" --ask many.po again.po > out
expect_text 'many.po: 50000 passed, 0 failed'
sed 's/%[12]\$/%/g' many.po | cmp - hers.po
cmp many.po again.po
