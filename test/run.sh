#!/bin/sh
# Tries the built program, $PROGRAM, on what only a real disk has. It runs in an empty folder.
set -eu

expect_line() {
  grep -qF -- "$1" out || { echo "expected '$1', but got:"; cat out; exit 1; }
}

mkdir cy en
echo '# Y ffair' > "cy/$(printf 'caf\351').md"
echo '# The fair' > en/fair.md
mkfifo en/pipe.md
"$PROGRAM" survey cy en > out
expect_line 'cy/ (1 page) and en/ (1 page)'
