# Chase the Missing Angle

`chase` makes fresh angle puzzles from the facts that your class has covered. It grows each figure
from squares, triangles and parallel lines, gives a few angles, and hides x several deductions away.
You get a worksheet and an illustrated key as SVG, and the key as plain text too.

## Running it
Build it with `stet release -o out/chase`. Then:

    out/chase --out sheets                  # six puzzles on one page, and their keys
    out/chase --list-facts                  # the thirteen facts to choose from
    out/chase --facts line,triangle,isosceles --steps 3 --out sheets
    out/chase --count 1 --steps 7 > big.svg # one large puzzle, for the projector

Each sheet ends with the command that makes it again. Add `--print key` to that for the illustrated
key, or `--print text`:

    $ out/chase --seed 2027 --count 1 --print text
    Puzzle 1: x = 135°
    Given ∠ACB = 41° and ∠EAH = 37°.
     1. ∠BAC = 180° − 41° − 41° = 98°
        Base angles of an isosceles triangle are equal (AB = AC). Angles in a triangle add up to 180°.
     2. ∠DAE = ∠BAC = 98°
        Vertically opposite angles are equal.
     3. ∠AED = ∠EAH = 37°
        Alternate angles on parallel lines are equal (AH ∥ DE).
     4. x = ∠EDF = 37° + 98° = 135°
        An exterior angle of a triangle is the sum of the two opposite interior angles (ADE).

    chase --seed 2027 --steps 4 --count 1 --facts all

With every fact, puzzles of 2 to 10 steps are easy to find. Fewer facts allow fewer steps. If the
search gives up, which can take some seconds, the command says so, saves nothing and exits with 1. It
exits with 2 for a wrong option, and with 3 if it can't write.

## How sure it is
**Proved:**
- Every fact that a step cites is one that you permitted.
- Each step's sum is true of the figure's whole-degree angles, and uses only the givens and earlier
  steps. The solver only proposes steps: a proved check of this rule and the one above runs on each.
- No other whole number for x agrees with the givens and with the sums in the key.
- The room that's reserved for a label is on the picture, and touches no other label's room and no
  line that was recorded as drawn. That every line is recorded, and that the text fits its room, is
  only tested.

**Only tested:**
- That the drawing shows those angles, that each reason suits its sum, that the printed working is
  right, and that the equal sides and parallel lines that it relies on are marked. A marker that
  shares no code with the program reads the SVG and the key, and measures them.
- That x takes just the number of steps that you asked for. Each puzzle is searched for a shorter
  way, and that search is compared with a slow one.

## The code
| In src/ | Job |
|-|-|
| angles, plane, figures, growth | grow a figure whose lines run in whole degrees |
| facts, relations, survey | record how its angles relate |
| solver, chains | find steps, and check them |
| drawings, labels, boards | fit the marks and labels, or call the figure crowded |
| puzzles | try figures, givens and targets, and keep the best |
| wording, pictures, sheets, main | write it all out |
