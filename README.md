# Chase the Missing Angle

`chase` makes fresh angle puzzles from the facts that your class has covered. It grows each figure
from squares, triangles and parallel lines, gives a few angles, and hides x several deductions away.
You get a worksheet and an illustrated key as SVG, and the key as plain text too.

## Running it
Build it with `stet release -o out/chase`. Then:

    out/chase --out sheets                  # six puzzles on one page, and their keys
    out/chase --list-facts                  # the thirteen facts to choose from
    out/chase --facts line,triangle,isosceles --steps 3 --out sheets
    out/chase --count 1 --steps 7 > big.svg # one large puzzle, for the projector

Each sheet ends with the command that makes it again. Add `--print key` to that for the illustrated
key, or `--print text`:

    $ out/chase --seed 2027 --count 1 --print text
    Sheet 157988

    Puzzle 1: x = 135°
    Given ∠ACB = 41° and ∠EAH = 37°.
     1. ∠BAC = 180° − 41° − 41° = 98°
        Base angles of an isosceles triangle are equal (AB = AC). Angles in a triangle add up to 180°.
     2. ∠DAE = ∠BAC = 98°
        Vertically opposite angles are equal.
     3. ∠AED = ∠EAH = 37°
        Alternate angles on parallel lines are equal (AH ∥ DE).
     4. x = ∠EDF = 37° + 98° = 135°
        An exterior angle of a triangle is the sum of the two opposite interior angles (ADE).

    chase --seed 2027 --steps 4 --count 1 --facts all

**Compare the codes before you mark.** A worksheet and both of its keys have the same six digits at
the top, after "Sheet". A key with another code is for other puzzles: an option was left out, or
another version of `chase` made them from that seed. So keep the keys that `--out` saves.

`--out` never replaces a file. If one of the seed's three files is already there and differs, it
saves nothing, so choose another folder or seed. Saving the very same sheet again restores any file
that's missing.

With every fact, puzzles of 2 to 10 steps are easy to find. Fewer facts allow fewer steps. If the
search gives up, which can take some seconds, the command says so, saves nothing and exits with 1. It
exits with 2 for an option that's wrong or given twice, and with 3 if it can't write or a file is in
the way.

## How sure it is
The proofs about puzzles cover those that the command has made, before it prints them. They take each
line's direction as it's recorded, and don't promise that the search finds anything.

**Proved:**
- A sheet has as many puzzles as you asked for, each with one to five givens.
- No two of them have both the same sizes for their givens and the same answer, so none is a copy.
- Neither x nor a given is a right angle, or has a line from its corner running through it.
- No other whole number for x agrees with the givens and with the sums in the key.
- A figure has as many letters as points, as many sizes as givens, one x, and as many step numbers as
  there are steps before x. That each says the right thing in the right place is only tested.
- To the nearest pixel, the room that's reserved for a label is on the picture, and touches no other
  label's room and none of the figure's lines, ticks, arrows or right-angle marks. That the text fits
  its room, and that it clears the arcs, is only tested.
- The command only writes a file by a call that needs its name to be free, and never removes one. A
  save that's refused has written nothing. Spotting the file that differs is only tested.

**Checked on every run.** The solver only proposes a key. It's proved that none gets past these
checks, and the command stops if one fails:
- Every fact that a step cites is one that you permitted.
- Each step's sum is true of the figure's whole-degree angles, and uses only the givens and earlier
  steps.
- The key has as many steps as you asked for.
- No given cancels. Leave any one out, and the others and the key's sums allow a different x. (A
  puzzle in which one does cancel is just passed over.)

**Only tested.** A marker that shares no code with the program reads whole printed sheets and both
keys, and measures the figures. It checks that:
- All three show the same code.
- Each number has the same puzzle on all three, and the puzzles don't overlap or leave the page.
- The drawing shows the key's angles, each reason suits its sum, and the printed working is right.
- The equal sides and parallel lines that a key relies on are marked, and every mark and all
  that the question says is true.
- The illustrated key says what the plain one does, and each step's number is on that step's arc.
- When the printed sums are worked with a letter for each given, every letter is still in x.
- There's no shorter way to x, even by reflex angles, and no way of any length that leaves out a given.
  The command searches for those too, but its searches aren't proved. The marker finds the
  relations afresh from the picture, and works the puzzle itself.

It's also only tested that a larger `--count` just adds puzzles, that the code changes with the
puzzles and with nothing else, and that a saved worksheet has its own keys despite a full disk, a kill
or a second run. Two different sheets share a code by chance about once in a million.

## The code
| In src/ | Job |
|-|-|
| angles, plane, figures, growth | grow a figure whose lines run in whole degrees |
| facts, relations, survey | record how its angles relate |
| solver, chains | find steps, and check them |
| drawings, labels, boards | fit the marks and labels, or call the figure crowded |
| puzzles | try figures, givens and targets, and keep the best |
| wording, pictures, codes, sheets, main | write it all out |

The marker is in the .tests files that have no module of their own, apart from `samples`: `pages` and
`paper` read the print, `inspector` checks a figure, `textbook` finds its relations, `pupil` works
it, and `marker` checks the keys.
