#!/bin/sh
# Tests the output and exit codes of the built program, $PROGRAM. It runs in an empty folder.
set -eu

# Runs the program, saves what it prints in the file out, and checks its exit code.
expect_exit() {
  expected_code=$1
  shift
  code=0
  "$PROGRAM" "$@" > out 2>&1 || code=$?
  if [ "$code" != "$expected_code" ]; then
    echo "$*: expected exit code $expected_code, but got $code: $(head -c 2000 out)"
    exit 1
  fi
}

expect_text() {
  grep -qF -- "$1" out || { echo "expected '$1', but got: $(head -c 2000 out)"; exit 1; }
}

printf '%s\n' 'msgid "%d files in %s"' 'msgstr "%d Dateien in %s"' > good.po
expect_exit 0 good.po
expect_text 'good.po: 1 passed, 0 failed'

printf '%s\n' 'msgid "%d files in %s"' 'msgstr "In %s sind %d Dateien"' > moved.po
expect_exit 1 moved.po
expect_text 'moved.po:2: error: it reads argument 1 as a string, but the program passes an int'

expect_exit 2 missing.po
expect_text 'no such file or folder'

# The most arguments that printf allows, with the last moved to the front, and then one too many.
counts=$(awk 'BEGIN { for (i = 0; i < 4095; i++) printf "%%%dd", i + 1 }')
printf 'msgid "%s"\nmsgstr "%s"\n' "$counts%s" "%s$counts" > most.po
expect_exit 1 most.po
expect_text 'repair:      "%4096$s%1$1d%2$2d'

printf 'msgid "%s"\nmsgstr "%s"\n' "$counts%s" "$counts%s%s" > over.po
expect_exit 1 over.po
expect_text 'it takes 4097 arguments, and printf allows 4096'

# A plural of that size, with one form that's whole, one that loses the string and one that's empty.
printf 'msgid "a" msgid_plural "%s"\nmsgstr[0] "%s"\nmsgstr[1] "%s"\nmsgstr[2] ""\n' \
  "$counts%s" "$counts%s" "$counts" > plural.po
expect_exit 1 plural.po
expect_text 'plural.po:3: error: it leaves out argument 4096'
expect_text 'plural.po:4: error: this plural form is empty'
expect_text 'plural.po: 1 passed, 2 failed'

awk 'BEGIN { for (i = 0; i < 50000; i++) print "msgid \"" i ": %d %s\"\nmsgstr \"%s %d\"" }' > many.po
expect_exit 1 many.po
expect_text 'many.po: 0 passed, 50000 failed'
