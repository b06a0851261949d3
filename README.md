# Chase the Missing Angle

`chase` is a command for geometry teachers. It makes worksheets of fresh angle puzzles that use only the
facts that your class has covered. Each puzzle is a figure of squares, triangles and parallel lines, in
which a few angles are given and the angle x is several deductions away. Each worksheet comes with two
keys, one illustrated and one in plain text, which give a reason for every step.

## Making a worksheet and its keys
Build the command with `stet release -o out/chase`. Then tell it which facts your class knows, how many
steps each puzzle should take, and which folder to save in:

    $ out/chase --facts line,triangle,isosceles --steps 3 --seed 8 --out sheets
    Saved 8-worksheet.svg, 8-key.svg and 8-key.txt.

That makes a *sheet* of six puzzles. The worksheet is one page for your pupils, `8-key.svg` is the
illustrated key and `8-key.txt` is the plain one. You can open and print the SVG files in a browser.

- `--facts` takes names from the thirteen that `out/chase --list-facts` lists. Without it, all are permitted.
- `--steps` is the number of deductions that it takes to find x, which is 4 unless you say.
- `--count` is the number of puzzles, which is 6 unless you say.
- `--seed` chooses the puzzles, so the same command makes the same sheet. Leave it out to get a new one.

Without `--out`, the command prints the worksheet. So `out/chase --count 1 --steps 7 > big.svg` makes one
large puzzle, for the projector. `--print key` prints the illustrated key instead, and `--print text` the
plain one, which looks like this:

    $ out/chase --seed 2027 --count 1 --print text
    Sheet 918164

    Puzzle 1: x = 135°
    Given ∠ACB = 41° and ∠EAH = 37°.
     1. ∠BAC = 180° − 41° − 41° = 98°
        Base angles of an isosceles triangle are equal (AB = AC). Angles in a triangle add up to 180°.
     2. ∠DAE = ∠BAC = 98°
        Vertically opposite angles are equal.
     3. ∠AED = ∠EAH = 37°
        Alternate angles on parallel lines are equal (AH ∥ DE).
     4. x = ∠EDF = 37° + 98° = 135°
        An exterior angle of a triangle is the sum of the two opposite interior angles (ADE).

    chase --seed 2027 --steps 4 --count 1 --facts all

The first line is the sheet's *code*, which ties a worksheet to its keys. The last line, at the *foot*, is
the command that makes the sheet again.

## A lesson's sheet
`--practice` asks for today's facts, and `--steps LOW-HIGH` makes a *ramp*, which goes from easy to hard.
Either works alone.

    $ out/chase --seed 21 --steps 2-4 --count 3 --practice alternate,cointerior --print text
    Sheet 037754

    Puzzle 1: x = 44° (practices alternate in step 2)
    Given ∠ABC = 68°.
     1. ∠ACB = 180° − 68° − 68° = 44°
        Base angles of an isosceles triangle are equal (AC = BC). Angles in a triangle add up to 180°.
     2. x = ∠CBD = ∠ACB = 44°
        Alternate angles on parallel lines are equal (AC ∥ DE).

    Puzzle 2: x = 154° (practices cointerior in step 1)
    Given ∠ALH = 64°.
     1. ∠BAL = 180° − 64° = 116°
        Co-interior angles on parallel lines add up to 180° (AB ∥ HL).
     2. ∠BAD = 90°
        Each angle of a square is 90° (ABCD).
     3. x = ∠DAL = 360° − 116° − 90° = 154°
        Angles around a point add up to 360° (A).

    Puzzle 3: x = 42° (practices alternate in step 4)
    Given ∠CDE = 49° and ∠DEH = 145°.
     1. ∠DCE = 145° − 49° = 96°
        An exterior angle of a triangle is the sum of the two opposite interior angles (CDE).
     2. ∠ACB = ∠DCE = 96°
        Vertically opposite angles are equal.
     3. ∠ABC = (180° − 96°) ÷ 2 = 42°
        Base angles of an isosceles triangle are equal (AC = BC). Angles in a triangle add up to 180°.
     4. x = ∠BAF = ∠ABC = 42°
        Alternate angles on parallel lines are equal (AF ∥ BD).

    chase --seed 21 --steps 2-4 --count 3 --facts all --practice alternate,cointerior

The puzzles take the facts in turn, going round again. Name one twice for more turns, or write `all`
for each permitted fact. A puzzle *needs* its fact: the other permitted facts offer no way to x in as
few steps. Both keys say what's practiced, and the questions don't, though the command at the foot does.

If the sheet is too short for the list, it's still made, and a line on standard error says what's left out:

    $ out/chase --seed 1 --count 11 --practice all --out sheets
    Saved 1-worksheet.svg, 1-key.svg and 1-key.txt.
    chase: this sheet has no turn for corresponding, cointerior. With --count 13, every listed fact gets one.

A ramp's steps rise evenly, with halves rounded down, so `2-5` gives six puzzles 2, 3, 3, 4, 4 and 5.
If a puzzle isn't found, the message gives its number, steps and fact, and nothing takes its place.

## Swapping a puzzle
If you like all but one puzzle, add `--swap` and its number to the command at the sheet's foot. The fresh
puzzle has the same steps and practices the same fact. The others stay as they were, with the same keys.
This is the lesson above, with another puzzle 2:

    $ out/chase --seed 21 --steps 2-4 --count 3 --practice alternate,cointerior --swap 2 --print text
    Sheet 020054

    Puzzle 1: x = 44° (practices alternate in step 2)
    …

    Puzzle 2: x = 162° (practices cointerior in step 1)
    Given ∠ENQ = 72°.
     1. ∠FEN = 180° − 72° = 108°
        Co-interior angles on parallel lines add up to 180° (EL ∥ NQ).
     2. ∠CEF = 90°
        Each angle of a square is 90° (CEFH).
     3. x = ∠CEN = 360° − 108° − 90° = 162°
        Angles around a point add up to 360° (E).

    Puzzle 3: x = 42° (practices alternate in step 4)
    …

    chase --seed 21 --steps 2-4 --count 3 --facts all --practice alternate,cointerior --swap 2

To swap again, add to the end of the list. `--swap 2,3` keeps that new puzzle 2 and changes puzzle 3, and
`--swap 2,2` changes puzzle 2 once more. A fresh puzzle differs from all that have been on the sheet, in
its givens' sizes or in its answer. Its key is unlike the others on the sheet, if one can be found (see
"Repeats"), but as here, it may be like one that was swapped out.

The new sheet has its own code, so print its keys too. With `--out`, the names carry the list, as in
`21-swap-2-3-worksheet.svg`, so it goes beside the old one. A list that's too long for a file's name, at
about 110 swaps, can be printed but not saved. If no fresh puzzle is found, the command gives that
puzzle's number, makes no sheet and exits with 1.

## Matching a key to its worksheet
To print a key later, add `--print key` or `--print text` to the whole command at the worksheet's foot.

**Compare the codes before you mark.** A worksheet and both of its keys have the same six digits at
the top, after "Sheet". A key with another code is for other puzzles, or has other steps, which may cite
a fact that your class hasn't covered. Either an option was left out, or another version of `chase` made
it from that seed. So keep the keys that `--out` saves. Two different sheets share a code by chance about
once in a million.

## When no sheet is made
With every fact, puzzles of 2 to 10 steps are easy to find. Fewer facts allow fewer steps. If the
search gives up, which can take some seconds, the command says so, saves nothing and exits with 1. It
exits with 2 for an option that's wrong or given twice, and with 3 if it can't write or a file is in
the way.

`--out` never replaces a file. If one of the sheet's three files is already there and differs, it
saves nothing, so choose another folder or seed. Saving the very same sheet again restores any file
that's missing.

## Repeats
Two keys are *alike* if they cite the same facts, each as many times, in whatever order. A sheet has no
two that are alike, unless a long search finds nothing else. Then it repeats a kind of key, with other
numbers. That search takes a few seconds for each number of steps and practiced fact that runs out.

With every fact and no `--practice`, six puzzles of 2 to 6 steps have none alike, and take well under a
second. Expect repeats in these cases:
- You permit few facts. `line,triangle` has only three kinds of key at 2 steps.
- Six puzzles of 2 steps all practice `square` or `equilateral`. It often happens with `vertical` or
  `adjacent` too.
- The sheet is very long. Every fact together gives about 65 kinds at 2 steps, 350 at 3 and 1,400 at 4.
  The last few are slow to find, so a sheet of thousands takes minutes.

## Limits
- A square's sides aren't taken as parallel, and alternate exterior angles aren't a fact, so a pupil who
  knows those may be quicker than the key. So may one who solves simultaneous equations.
- With `--swap`, a larger `--count` may change a fresh puzzle.
- A sheet is one picture, and printing may split a puzzle across two pages.
- With only facts that make angles equal, such as `alternate,corresponding,vertical`, x equals a given.

## What is proved, and what is only tested
A proved rule holds for every sheet, and a tested one held for those that the tests made. The proofs
cover the puzzles that the command has made, and don't promise that it finds any.

### Proved
- A sheet has as many puzzles as you asked for, each with one to five givens.
- The puzzles take the practice list's facts in turn.
- The numbers of steps along a ramp are the nearest whole numbers to an even rise, with halves rounded
  down, and never fall.
- No two puzzles have both the same sizes for their givens and the same answer, so none is a copy. Two
  may still have keys that are alike, as "Repeats" says.
- A swap leaves every other puzzle and its key's steps exactly as they were, and brings back no puzzle
  that was swapped out. The fresh puzzle keeps all the rules here.
- Neither x nor a given is a right angle, or has a line from its corner running through it.
- No other whole number for x agrees with the givens and with the sums in the key.
- A figure has as many letters as points, as many sizes as givens, one x, and as many step numbers as
  there are steps before x.
- Each label has a box of its own on the picture. To the nearest pixel, it touches no other label's box
  and none of the figure's lines, ticks, arrows or right-angle marks.
- The command only saves a file under a name that's free, and never removes one. If it refuses to save
  because a file differs, it has written nothing.

### Checked on every run
It's proved that no puzzle is set unless it passes these checks. If one of the first three fails, the
command stops. If another does, it looks for a different puzzle.
- Every fact that a step cites is one that you permitted.
- Each step's sum is true of the figure's whole-degree angles, and uses only the givens and earlier
  steps.
- The key has as many steps as you asked for that puzzle.
- A practice puzzle's key cites its fact, and a search has found no way round it in as few steps.
- x depends on every given. Leave any one out, and the others allow a different x, even when the key's
  sums and all the permitted equations that were found in the figure have to hold at once.

### Only tested
Everything else is only tested, including all of the printing. Much of it is checked by a *marker*, which
shares no code with the program. It reads whole printed sheets and both keys, measures the figures, finds
their relations afresh and works each puzzle itself.

These are about the puzzles:
- There's no shorter way to x, even by reflex angles.
- The search for a way round a practiced fact misses none that's as short as the key's.
- No equation in the figure is missed, so no way leaves out a given, even by simultaneous equations.
- When the printed sums are worked with a letter for each given, every letter is still in x.
- No two keys are alike while another can be found.

These are about the pictures and the keys:
- Each line is drawn at the angle that the proofs take it to have, so the drawing shows the key's angles.
- Each reason suits its sum, and the printed working is right.
- The equal sides and parallel lines that a key relies on are marked, and every mark and all that the
  question says is true.
- Each label says the right thing in the right place. Its text fits its box, and it clears the arcs.
- The illustrated key says what the plain one does, and each step's number is on that step's arc.
- Both keys name the practiced fact, and the first step that cites it.
- Each number has the same puzzle on the worksheet and both keys, and the puzzles don't overlap or leave
  the page.
- Each row of text fits its column, and none ends inside brackets. The whole command at the foot is on
  the page.
- The worksheet and both keys show the same code, which changes with the puzzles and their keys' steps
  and with nothing else.

These are about the command:
- Your options are read correctly, and each puzzle takes its own place on a ramp.
- Every swap in your list is made, in order, so that `2,2` goes on from `2`.
- The line about practice facts that get no turn is right.
- A larger `--count` just adds puzzles, unless there's a ramp or a swap.
- Six puzzles come quickly.
- A saved file that differs is spotted, and a saved worksheet has its own keys despite a full disk, a
  kill or a second run.

## The code
| In src/ | Job |
|-|-|
| angles, plane, figures, growth | grow a figure whose lines run in whole degrees |
| facts, relations, survey | record how its angles relate |
| solver, equations, chains | find steps, see whether x needs each given, and check both |
| drawings, labels, boards | fit the marks and labels, or call the figure crowded |
| plans, ramps | say how many steps each puzzle has, what it practices and which are swapped |
| puzzles | say what a puzzle is, and what makes one fit to set |
| search, scores | try figures, givens and targets, and keep the best |
| histories | remember a sheet's puzzles, and say when a search has to be long |
| drafts | choose a sheet's puzzles, and swap them |
| wording, pictures, codes, sheets | write out the worksheet and its keys |
| main, messages | read the options, print or save the sheet, and say how it went |

A module's tests are in the .tests file of the same name. The tests of the whole command are in
`main_*.tests`, with a file for each topic, and their helpers are in `main.tests`. `samples` has the
figures that tests share, and the scripts in test/ run the built command. `stet prove` proves the
claims, and `stet test --scripts` runs all the tests.

The marker is in six more .tests files: `pages` and `paper` read the print, `inspector` checks a figure,
`textbook` finds its relations, `pupil` works it, and `marker` checks the keys.
