#!/bin/sh
# Tries the built program, $PROGRAM, on what only a real disk has. It runs in an empty folder.
set -eu

expect_line() {
  grep -qF -- "$1" out || { echo "expected '$1', but got:"; cat out; exit 1; }
}

mkdir cy en outside
echo '# Y ffair' > "cy/$(printf 'caf\351').md"
echo '# The fair' > en/fair.md
mkfifo en/pipe.md
"$PROGRAM" survey cy en > out
expect_line 'cy/ (1 page) and en/ (1 page)'

# A symbolic link into the other tree stands in for a page, and a hard link is a copy.
echo 'Mae croeso i bawb yn y neuadd.' > cy/croeso.md
echo 'The hall is open to all of us.' > 'en/hall #1.md'
echo 'There will be a bus on Monday.' > en/bus.md
echo 'Our choir is the best in Wales.' > en/choir.md
ln -s '../en/hall #1.md' cy/neuadd.md
ln -s "$(pwd -P)/en/bus.md" cy/bws.md
ln en/choir.md cy/cor.md

# No other link is followed.
echo 'Secret' > outside/secret.md
ln -s ../outside cy/outside
ln -s ../outside/secret.md cy/secret.md
ln -s ../en/gone.md cy/gone.md
ln -s loop.md cy/loop.md
"$PROGRAM" survey cy en > out
expect_line 'cy/neuadd.md is just a link to en/hall #1.md'
expect_line 'cy/bws.md is just a link to en/bus.md'
expect_line 'cy/cor.md is a copy of en/choir.md'
expect_line "Symbolic links that weren't followed (4)"

# File times are never looked at, and a survey leaves the trees as they were.
touch -d '2040-01-01' en/fair.md
ls -lR --full-time cy en > before
"$PROGRAM" survey en cy > again
ls -lR --full-time cy en | diff before -
diff out again

# A name that isn't UTF-8 can be confirmed, and is remembered.
"$PROGRAM" confirm cy/caf*.md en/fair.md > out
echo '# The big fair' > en/fair.md
"$PROGRAM" survey cy en > out
expect_line 'en/fair.md changed, but cy/caf'

# Markup that's repeated or never closed doesn't make a survey take quadratic time.
repeat() { awk -v text="$1" 'BEGIN { for (n = 0; n < 200000; n++) printf "%s", text }'; }
{ repeat '['; repeat ']'; } > cy/brackets.md
repeat '[a](' > cy/parentheses.md
repeat 'word <s>x</s> ' > cy/struck.html
repeat 'last\n' > cy/labels.html
repeat '(\n' > cy/punctuation.html
repeat 'Updated 3 May 2026\n' > cy/stamps.md
repeat '<tr><td> </td></tr>\n' > cy/empty_rows.html
repeat '<table><td rowspan=9>x' > cy/tables.html
repeat '<section><footer>x' > cy/sections.html
repeat '[a](b c "d") ' > cy/titles.md
repeat '<pre>\n' > cy/raw.md
{ echo ---; repeat 'a: ["\n'; repeat '  - # b\n'; echo ---; } > cy/settings.md
{ echo '|-|'; echo '|-|'; repeat '|<s>a</s>||\n'; } > cy/rows.md
timeout 60 "$PROGRAM" survey cy en > out
expect_line 'cy/struck.html'
{ repeat '<div id=x><b class=x>'; repeat '</i></b></div>'; } > cy/nested.html
repeat '<p class=x></b><span>' > cy/unclosed.html
timeout 60 "$PROGRAM" survey cy en --ignore x > out
expect_line 'cy/nested.html'

# A long page is soon shown, whether it's all rewritten or repeats itself.
mkdir -p long/cy long/en
cd long
repeat 'gair ' > cy/hir.md
paragraphs() { awk -v text="$1" -v count="$2" 'BEGIN { while (n++ < count) printf text "\n\n", n }'; }
check_long_page() {
  paragraphs "$1" "$2" > en/long.md
  "$PROGRAM" survey cy en > out
  "$PROGRAM" confirm cy/hir.md en/long.md > out
  "$PROGRAM" settle cy/hir.md en/long.md > out
  { echo Start; echo; paragraphs "$3" "$2"; echo End; } > en/long.md
  "$PROGRAM" survey cy en > out
  timeout 60 "$PROGRAM" changes | cut -c3 | sort | uniq -c | tr -s ' ' > out
  expect_line " $(($4 + 2)) +"
}

check_long_page 'The fair is on day %d.' 5000 'The fair is off on day %d.' 5000
expect_line ' 5000 -'
check_long_page 'The same.' 50000 'The same.' 0
