# Notes

## Open questions
None.

## Rules that must always hold
1. Every given and derived angle is a whole number of degrees, and is the angle that's drawn, since
   figures are to scale.
2. The key uses only the facts that my class has covered.
3. Each step follows from the givens and the steps before it, and the last one finds x. No other
   answer fits.
4. Any equal sides or parallel lines that the key relies on are marked, and every mark is true. Lines
   count as parallel only if they have arrows.
5. x is as many deductions away as I asked for, which on a ramp is that puzzle's own number of steps.
   The permitted facts offer no shorter way, even by straight or reflex angles or concave
   quadrilaterals, which keys never use. Simultaneous equations don't count as a way.
6. Every puzzle on a practice sheet needs the fact whose turn it is. Its key cites it, and the other
   permitted facts offer no way to x in as few steps. Ways count as they do in rule 5.
7. The answer depends on every given. With any one left out, the permitted facts leave x open, even when
   all their equations in the figure, with any straight or reflex angles, are solved together. A fact
   that the class hasn't covered may still show that x doesn't need one.
8. I can read every label. None touches another label or a line, or runs off the picture, and no angle's
   label is nearer to another marked corner than to its own. The key's step numbers have to fit too,
   each on its own arc.
9. No puzzle comes twice on a sheet, and one that I swapped out never comes back, in its own place or in
   another. Two puzzles are the same if their givens and their x have the same sizes, whatever their
   figures, so turning, flipping, relettering or adding spare lines doesn't make a new one.
10. No two keys on a sheet are alike, while another can be found. Keys are alike if they cite the same
    facts, each as many times, in whatever order. A step that cites two facts counts once for each, so
    keys of different lengths can be alike. A key is like another only after a search as long as the one
    that gives up has found nothing new, for that many steps and any practiced fact. Later puzzles and
    swaps of that kind search briefly, and take the least used kind of key that they find. A swap that
    takes the last key of its kind off the sheet starts the long searches again.
11. A swap changes the puzzle that I named, and no other.
12. If a puzzle isn't found, or too few different ones are, no other fact or length takes its place, and
    nothing is printed or saved.
13. A worksheet and its two keys show the same code, and keys with the same code have the same steps, but
    for chance. The code depends on the puzzles (their order, figures, marks, letters, givens and x) and
    on their keys' steps as they're printed (their order, angles, sums and reasons). The command, the
    note of what's practiced, the colors and where a label sits make no difference.
14. A saved worksheet has its own two keys beside it, and never another sheet's, and saving never changes
    or removes a worksheet or key that's already there. A save that fails or is stopped may leave keys
    and no worksheet, and the same command finishes it.

## Other rules
Steps:
- A step finds one angle by one fact. The exception goes between an isosceles triangle's apex and a
  base angle, and needs both `isosceles` and `triangle`. It practices either.
- A square's 90° is a step, even at the marked corner.
- Adding or subtracting adjacent angles is a fact, `adjacent`, which has to be permitted.
- `cointerior`, like `alternate`, covers only the angles between the parallels.
- x may equal a given, whichever facts are permitted.

Figures:
- A figure may have a line or a mark that its key doesn't need. It has no squares, ticks or arrows
  unless a permitted fact is about them. One that practices `quadrilateral` may grow from a
  quadrilateral with no parallel sides.
- A ticked side has no other point along it, and lines meet only at lettered points. No bend is
  less than 10° from straight. The question names each square that was attached, and each line
  through three points or more.
- Points are lettered from ABCDEFHLNQRVWYZ, to keep rude words out of names, so a figure has at most 15.
- A puzzle depends on the seed, its number, the facts, its steps, any fact that it practices and the
  puzzles before it. A fresh one from a swap also depends on those after it, and on earlier swaps.

The command and its messages:
- The command at the foot has `--practice` as I gave it, without spaces, so `all` stays `all`. On a
  picture, a long one goes on more rows, and a row that ends with a comma runs on with no space.
- A number in `--swap` is digits alone. Spaces around it and zeros before it are left out of the foot
  and the files' names. A refusal names the first item that isn't a puzzle's number.
- A refused list of facts has a message that names the first unknown name, or else the first that isn't
  permitted. Among other names, `all` is unknown.
- An option counts as given twice in either spelling, even with the same value or none. A `--help` that
  comes before a repeated value still prints the help.
- The line about facts that got no turn comes once the sheet is printed or saved, and not if that
  fails. It names a fact even if another puzzle's key happens to cite it.
- A saved file differs if any byte does, even in the command at its foot. A refusal names the first of
  the worksheet, the illustrated key and the plain key that differs.
