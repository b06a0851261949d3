#!/bin/sh
# Tests the output and exit codes of the built program, $PROGRAM. It runs in an empty folder.
set -eu
. "$(dirname "$0")/helpers.sh"

expect_exit 0 "$PROGRAM" --list-facts
expect_text out 'Angles in a triangle'

expect_exit 0 "$PROGRAM" --help
expect_text out usage

expect_exit 0 "$PROGRAM" --seed 7 --out week/one
expect_exit 0 "$PROGRAM" --seed 7 --print key
cmp out week/one/7-key.svg

# Checks a worksheet and its keys against their checksum, so that no change alters them by accident.
expect_unchanged() {
  expected_sum=$1
  shift
  for output in worksheet key text; do "$PROGRAM" "$@" --print $output; done | cksum > sum
  expect_text sum "$expected_sum"
}

most=9223372036854775807
twelve=point,vertical,adjacent,triangle,exterior,isosceles,equilateral,square,quadrilateral
twelve=$twelve,alternate,corresponding,cointerior
expect_unchanged '782196368 424230' --seed 7 --count 40
expect_unchanged '452982672 91350' --seed 1 --facts square,triangle --steps 2 --count 12
expect_unchanged '1619741300 189415' --seed $most --steps 10 --count 10 --facts $twelve
expect_unchanged '3255642999 70727' --seed 21 --steps 2-5 --practice alternate,cointerior
expect_unchanged '1143298693 91458' --seed 4 --steps 2 --count 12 --practice square

# A year's puzzles, and then long ones.
expect_exit 0 "$PROGRAM" --seed 1 --count 300 --print text
test "$(grep -c '^ 4\. x = ' out)" = 300
expect_exit 0 "$PROGRAM" --seed 1 --steps 10 --print text
test "$(grep -c '^10\. x = ' out)" = 6

# The search gives up by itself, however much is asked of it.
expect_exit 1 "$PROGRAM" --seed $most --steps $most --count $most
expect_text err 'Try fewer steps or more facts'

# Such puzzles are rare, and this seed runs out of them partway.
expect_exit 1 "$PROGRAM" --seed 39 --facts triangle --steps 3 --count 3 --out short
expect_text err 'found only 2 of 3 different puzzles'
test ! -e short
