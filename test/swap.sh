#!/bin/sh
# Makes long runs of swaps with the built program, $PROGRAM. It runs in an empty folder.
set -eu

# Puzzle 2, three hundred times.
list=$(yes 2 | head -n 300 | paste -s -d , -)

without_puzzle_2() { sed -e '/^Sheet /d' -e '/^Puzzle 2:/,/^$/d' -e '/^chase /d' "$1"; }

"$PROGRAM" --seed 1 --steps 2 --print text > before
"$PROGRAM" --seed 1 --steps 2 --print text --swap "$list" > after
test "$(without_puzzle_2 before)" = "$(without_puzzle_2 after)"
test "$(grep -A 1 '^Puzzle 2:' before)" != "$(grep -A 1 '^Puzzle 2:' after)"
test "$(tail -n 1 after)" = "$(tail -n 1 before) --swap $list"

# No file's name can hold that list, so nothing is saved.
code=0
"$PROGRAM" --seed 1 --steps 2 --swap "$list" --out sheets 2> err || code=$?
test $code = 3
test -z "$(ls -A sheets)"
