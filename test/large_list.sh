#!/bin/sh
# Makes full sheets from 5,000 made-up words, which give most long rows a second answer.
set -eu

awk 'BEGIN {
  letters = "eeeeeeeeeeeetttttttttaaaaaaaaooooooooiiiiiiinnnnnnnsssssshhhhhhrrrrrrddddllllcccuuummwwffggyyppbvk"
  state = 1
  for (count = 0; count < 5000; count++) {
    if (count % 500 == 0) print "Group " count ":"
    word = ""
    while (length(word) < 3 + count % 8) {
      state = state * 16807 % 2147483647
      word = word substr(letters, 1 + state % length(letters), 1)
    }
    print word
  }
}' > list

# The list's last two words still count: they make QJXZ a compound, so it can't be woven.
{ echo 'Odd: qjxz, zzqq'; cat list; } > longer
"$PROGRAM" longer --group Odd --seed 1 > odd.txt
grep -q QJXZ odd.txt
printf 'qj\nxz\n' >> longer
"$PROGRAM" longer --group Odd --seed 1 2>&1 | grep -q 'found no puzzles'

check_grade() {
  "$PROGRAM" list --grade "$1" --count 8 --seed 1 --sheet "$1.svg" --key "$1-key.svg" \
    --hint choices --hint-sheet "$1-hints.svg" > "$1.txt"
  test "$(grep -c 'hiding score' "$1.txt")" = 8
  test "$(grep -c '<g ' "$1.svg")" = 8
  test "$(grep -c '<g ' "$1-key.svg")" = 8
  test "$(grep -c '^[1-8]\. [A-Z]*\(, [A-Z]*\)\{3,5\}$' "$1.txt")" = 8
  test "$(grep -c '<g ' "$1-hints.svg")" = 9  # One is the example.
}

# A title of 60 characters that has one of the usual answers, so that the puzzles are made twice.
check_title() {
  answer=$("$PROGRAM" list --count 8 --seed 1 | sed -n 's/^1\. \([A-Z]*\) + .*/\1/p')
  title=$(printf '%s %060d' "$answer" 0 | cut -c 1-60)
  "$PROGRAM" list --count 8 --seed 1 --title "$title" --key titled.svg > titled.txt
  test "$(grep -c 'hiding score' titled.txt)" = 8
  test "$(grep -cw "$answer" titled.txt)" = 1
  grep -q "<title>$title: Key<" titled.svg
}

check_title &
checks=$!
for grade in easy medium hard expert; do
  check_grade $grade &
  checks="$checks $!"
done

status=0
for check in $checks; do wait "$check" || status=1; done
exit $status
