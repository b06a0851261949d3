#!/bin/sh
# Makes practice sheets and usual ones with the built program, $PROGRAM. It runs in an empty folder.
set -eu

# Counts the keys, taking as one those that give the same reasons, each as many times.
count_unlike_keys() {
  sed 's/ ([^)]*)//' "$1" |
    awk -F '[.] ?' '/^Puzzle/ { n++ } sub(/^    /, "") { for (i = 1; i < NF; i++) print n ":" $i }' |
    sort -t : -k 2 |
    awk -F : '{ key[$1] = key[$1] $2 } END { for (n in key) print key[n] }' |
    sort -u | wc -l
}

# Any fact can be practiced at 2 to 6 steps. The slowest takes a few seconds.
for fact in $("$PROGRAM" --list-facts | cut -d ' ' -f 1); do
  for steps in 2 3 4 5 6; do
    echo "$fact at $steps steps"
    timeout 10 "$PROGRAM" --seed 5 --steps $steps --practice "$fact" --print text > out
    test "$(grep -c "(practices $fact in step [1-$steps])" out)" = 6
    test $steps = 2 || test "$(count_unlike_keys out)" -eq 6
  done
done

# Without --practice, six unlike keys take about a tenth of a second.
for seed in $(seq 0 19); do
  for steps in 2 3 4 5 6; do
    echo "seed $seed at $steps steps"
    timeout 5 "$PROGRAM" --seed "$seed" --steps $steps --print text > out
    test "$(count_unlike_keys out)" -eq 6
  done
done

# The kinds of key soon run out. A long search for a new one at every puzzle would take minutes.
timeout 60 "$PROGRAM" --seed 5 --steps 2 --count 200 --practice square --print text > out
test "$(grep -c '(practices square in step 1)' out)" = 200

# These facts have such puzzles, but seldom on a figure that starts with a plain quadrilateral.
"$PROGRAM" --seed 1 --steps 4 --facts square,quadrilateral --practice quadrilateral > out
