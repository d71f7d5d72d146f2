#!/bin/sh
# Tests the output and exit codes of the built program, $PROGRAM. It runs in an empty folder.
set -eu

# Runs the program, saves what it prints in the file out, and checks its exit code.
expect_exit() {
  expected_code=$1
  shift
  code=0
  "$PROGRAM" "$@" > out 2>&1 || code=$?
  if [ "$code" != "$expected_code" ]; then
    echo "$*: expected exit code $expected_code, but got $code: $(head -c 2000 out)"
    exit 1
  fi
}

expect_text() {
  grep -qF -- "$1" out || { echo "expected '$1', but got: $(head -c 2000 out)"; exit 1; }
}

printf '%s\n' 'msgid "%d files in %s"' 'msgstr "%d Dateien in %s"' > good.po
expect_exit 0 good.po
expect_text 'good.po: 1 passed, 0 failed'

printf '%s\n' 'msgid "%d files in %s"' 'msgstr "In %s sind %d Dateien"' > moved.po
expect_exit 1 moved.po
expect_text 'moved.po:2: error: it reads argument 1 as a string, but the program passes an int'

expect_exit 2 missing.po
expect_text 'no such file or folder'
