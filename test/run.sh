#!/bin/sh
# Tests the output and exit codes of the built program, $PROGRAM. It runs in an empty folder.
set -eu

# Runs a command, saves what it prints in the files out and err, and checks its exit code.
expect_exit() {
  expected_code=$1
  shift
  code=0
  "$@" > out 2> err || code=$?
  if [ "$code" != "$expected_code" ]; then
    echo "$*: expected exit code $expected_code, but got $code: $(cat err)"
    exit 1
  fi
}

expect_text() {
  grep -qF -- "$2" "$1" || { echo "expected '$2' in $1, but got: $(cat "$1")"; exit 1; }
}

echo 'Animals: tiger, mouse, panda' > list
expect_exit 0 "$PROGRAM" list --grade hard --seed 1 --sheet sheet.svg --key key.svg
expect_text out 'Three Words in One Line (hard, seed 1)'
expect_text out PANDA
expect_text sheet.svg 'hard, seed 1'
expect_text key.svg PANDA

ln -s list link.svg
expect_exit 2 "$PROGRAM" list --key link.svg
expect_text list 'Animals: tiger'

# The two names only turn out to be one file once the sheet has been saved.
ln -s later.svg early.svg
expect_exit 2 "$PROGRAM" list --sheet early.svg --key later.svg
expect_text err 'have to be separate files'
expect_text later.svg 'words are mingled'

ln list same.svg
expect_exit 2 "$PROGRAM" list --sheet same.svg
expect_text list 'Animals: tiger'

for other_name in link.svg same.svg; do
  expect_exit 2 "$PROGRAM" list --hint starts --hint-sheet $other_name
  expect_text err 'have to be separate files'
  expect_text list 'Animals: tiger'
done

# A link to a page that's yet to be saved doesn't let the hint sheet replace it.
for page in sheet key; do
  ln -s new-$page.svg to-$page.svg
  expect_exit 2 "$PROGRAM" list --hint starts --$page new-$page.svg --hint-sheet to-$page.svg
  expect_text err 'have to be separate files'
done
expect_text new-sheet.svg 'words are mingled'
expect_text new-key.svg 'lifted onto its own track'

# Another list isn't replaced, by any of its names.
echo 'Autumn: acorn, conker' > autumn.txt
ln -s autumn.txt soft.svg
ln -s "$PWD/soft.svg" softer.svg
ln autumn.txt hard.svg
for name in autumn.txt soft.svg softer.svg hard.svg; do
  expect_exit 2 "$PROGRAM" list --sheet unsaved.svg --key $name
  expect_text err "\"$name\" isn't an SVG page"
  expect_text $name 'Autumn: acorn'
  test ! -e unsaved.svg
  test ! -s out
done

# Devices and folders aren't judged, and nor is a stream that's being added to a file.
expect_exit 0 "$PROGRAM" list --sheet /dev/null
mkdir folder
expect_exit 3 "$PROGRAM" list --sheet folder
echo Earlier | tee sheets.log > keys.log
"$PROGRAM" list --sheet /dev/stdout --key /dev/stderr >> sheets.log 2>> keys.log
for log in sheets.log keys.log; do
  expect_text $log Earlier
  expect_text $log '<svg'
done

expect_exit 0 "$PROGRAM" list --hint starts --hint-sheet hints.svg
expect_text out Hints
expect_text hints.svg 'in each box'

expect_exit 0 "$PROGRAM" list --title ' Q&A  <2>' --seed 1 --key key.svg
expect_text out 'Q&A <2> (medium, seed 1)'
expect_text key.svg '<title>Q&amp;A &lt;2&gt;: Key</title>'

# This é isn't UTF-8.
expect_exit 2 "$PROGRAM" list --title "$(printf 'Caf\351')" --sheet unsaved.svg
expect_text err --title
test ! -e unsaved.svg

expect_exit 1 "$PROGRAM" list --count 2
expect_text err 'found only 1 puzzle.'

expect_exit 2 "$PROGRAM" missing
expect_text err 'no such file or folder'

expect_exit 0 "$PROGRAM" --help
expect_text out usage
