#!/bin/sh
# No expert row can be woven from words that all end in ING, and finding that out has to be quick.
set -eu

echo 'Hobbies:' > list
for start in b c d f g h l m p r s t; do
  for rest in ak anc ead ish ook oat ow ail unn ik ald ump; do echo "$start${rest}ing"; done
done >> list

code=0
timeout 20 "$PROGRAM" list --grade expert --seed 1 2> err || code=$?
[ "$code" = 1 ] || { echo "expected exit code 1, but got $code (124 is a timeout)"; exit 1; }
grep -q 'found no puzzles' err

"$PROGRAM" list --grade hard --count 8 --seed 1 > out
