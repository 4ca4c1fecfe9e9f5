#!/bin/sh
# Makes full sheets from 5,000 made-up words, which give most long rows a second answer.
set -eu

awk 'BEGIN {
  letters = "eeeeeeeeeeeetttttttttaaaaaaaaooooooooiiiiiiinnnnnnnsssssshhhhhhrrrrrrddddllllcccuuummwwffggyyppbvk"
  state = 1
  for (count = 0; count < 5000; count++) {
    if (count % 500 == 0) print "Group " count ":"
    word = ""
    while (length(word) < 3 + count % 8) {
      state = state * 16807 % 2147483647
      word = word substr(letters, 1 + state % length(letters), 1)
    }
    print word
  }
}' > list

for grade in easy medium hard expert; do
  "$PROGRAM" list --grade $grade --count 8 --seed 1 --sheet sheet.svg --key key.svg > out
  test "$(grep -c 'hiding score' out)" = 8
  test "$(grep -c '<g ' sheet.svg)" = 8
  test "$(grep -c '<g ' key.svg)" = 8
done
