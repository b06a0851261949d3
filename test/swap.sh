#!/bin/sh
# Makes long runs of swaps with the built program, $PROGRAM. It runs in an empty folder.
set -eu
. "$(dirname "$0")/helpers.sh"

# Puzzle 2, three hundred times.
list=$(yes 2 | head -n 300 | paste -s -d , -)

without_puzzle_2() { sed -e '/^Sheet /d' -e '/^Puzzle 2:/,/^$/d' -e '/^chase /d' "$1"; }

"$PROGRAM" --seed 1 --steps 2 --print text > before
"$PROGRAM" --seed 1 --steps 2 --print text --swap "$list" > after
test "$(without_puzzle_2 before)" = "$(without_puzzle_2 after)"
test "$(grep -A 1 '^Puzzle 2:' before)" != "$(grep -A 1 '^Puzzle 2:' after)"
test "$(tail -n 1 after)" = "$(tail -n 1 before) --swap $list"

# No file's name can hold that list, so nothing is saved.
expect_exit 3 "$PROGRAM" --seed 1 --steps 2 --swap "$list" --out sheets
test -z "$(ls -A sheets)"
