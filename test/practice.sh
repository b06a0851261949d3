#!/bin/sh
# Makes practice sheets with the built program, $PROGRAM. It runs in an empty folder.
set -eu

# Counts the different orders of reasons in a plain key, leaving out the places in brackets.
count_orders() {
  sed 's/ ([^)]*)//' "$1" |
    awk '/^Puzzle/ { n++ } /^    / { key[n] = key[n] $0 } END { for (n in key) print key[n] }' |
    sort -u | wc -l
}

# Any fact can be practiced at 2 to 6 steps. The slowest takes about a second on a quiet machine.
for fact in $("$PROGRAM" --list-facts | cut -d ' ' -f 1); do
  for steps in 2 3 4 5 6; do
    echo "$fact at $steps steps"
    timeout 10 "$PROGRAM" --seed 5 --steps $steps --practice "$fact" --print text > out
    test "$(grep -c "(practices $fact in step [1-$steps])" out)" = 6
    test $steps = 2 || test "$(count_orders out)" -eq 6
  done
done

# The orders soon run out. A long search for a new one at every puzzle would take minutes.
timeout 60 "$PROGRAM" --seed 5 --steps 2 --count 200 --practice square --print text > out
test "$(grep -c '(practices square in step 1)' out)" = 200

# These facts have such puzzles, but seldom on a figure that starts with a plain quadrilateral.
"$PROGRAM" --seed 1 --steps 4 --facts square,quadrilateral --practice quadrilateral > out
