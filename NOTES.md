# Notes

## Open questions
None.

## Rules that must always hold
1. Every given and derived angle is a whole number of degrees, and is the angle that's drawn.
2. The key uses only the facts that my class has covered.
3. Each step follows from the givens and the steps before it, and the last one finds x. No other
   answer fits.
4. Any equal sides or parallel lines that the key relies on are marked, and every mark is true.
5. x is as many deductions away as I asked for, which on a ramp is that puzzle's own number of steps.
   The permitted facts offer no shorter way.
6. I can read every label: none touches another label or a line, or runs off the picture.
7. No puzzle comes twice on a sheet, even turned, flipped, relettered or with spare lines added.
8. A saved worksheet has its own two keys beside it, and never another sheet's.
9. The answer depends on every given, however the permitted facts are combined. With any one left out,
   they leave x open, even when all their equations in the figure are solved together.
10. Saving never changes or removes a worksheet or key that's already there.
11. A worksheet and its two keys show the same code. Keys with the same code have the same steps, but
    for chance.
12. Every puzzle on a practice sheet needs the fact whose turn it is. Its key cites it, and the other
    permitted facts offer no way to x in as few steps, even by reflex angles.
13. Every rule for puzzles, codes and saving holds on ramps, practice sheets and swapped sheets too. If
    a puzzle isn't found, no other fact or length takes its place, and nothing is printed or saved.
14. A swap changes the puzzle that I named, and no other.
15. A swap never brings back a puzzle that I swapped out of that place.
16. No two keys on a sheet are alike, while another can be found. Keys are alike if they cite the same
    facts, each as many times, in whatever order.

## Other rules
- Figures are to scale.
- A sheet is one SVG, however long, for now.
- A row of text on a picture never ends inside brackets. They go to the next row whole.
- A step finds one angle by one fact. The exception goes between an isosceles triangle's apex and a
  base angle, and needs both `isosceles` and `triangle`. It practices either.
- Simultaneous equations aren't a shorter way, or a way round a practiced fact.
- Only the permitted facts' equations make a given spare, with any straight or reflex angles. A fact
  that the class hasn't covered may still show that x doesn't need one.
- A square's 90° is a step, even at the marked corner.
- Adding or subtracting adjacent angles is a fact, `adjacent`, which has to be permitted.
- Keys find no straight or reflex angles, and use no concave quadrilaterals. A shorter way that does
  still counts.
- `alternate` and `cointerior` cover only the angles between the parallels.
- Lines count as parallel only if they have arrows, even when they're a square's opposite sides.
- A figure may have a line or a mark that its key doesn't need. It has no squares, ticks or arrows
  unless a permitted fact is about them. One that practices `quadrilateral` may grow from a
  quadrilateral with no parallel sides.
- A ticked side has no other point along it, and lines meet only at lettered points. No bend is
  less than 10° from straight. The question names each square that was attached, and each line
  through three points or more.
- Points are lettered from ABCDEFHLNQRVWYZ, to keep rude words out of names, so a figure has at most 15.
- A puzzle has one to five givens. Neither x nor a given is a right angle, or has a line through it.
  x may equal a given.
- A figure is also crowded if an angle's label is nearer to another marked corner than to its own,
  or if the key's step numbers don't fit. A step's number sits on its own arc.
- Two puzzles count as the same if their givens and their x have the same sizes, whatever their
  figures. If too few different ones are found, nothing is printed or saved.
- A puzzle depends on the seed, its number, the facts, its steps, any fact that it practices and the
  puzzles before it. So a larger `--count` only adds puzzles, except on a ramp or with `--swap`, since
  a fresh puzzle also depends on those after it, and on earlier swaps. After an update, a seed may make
  other puzzles.
- A puzzle that I swapped out doesn't come back in another place on that sheet either.
- A step that cites `isosceles` and `triangle` counts once for each, so keys of different lengths can
  be alike.
- A key is like another only after a search as long as the one that gives up has found nothing new,
  for that many steps and any practiced fact. Later puzzles and swaps of that kind search briefly, and
  take the least used kind of key that they find. A swap that takes the last key of its kind off the
  sheet starts the long searches again.
- The line about facts that got no turn comes once the sheet is printed or saved, and not if that
  fails. It names a fact even if another puzzle's key happens to cite it.
- The command at the foot has `--practice` as I gave it, without spaces, so `all` stays `all`. On a
  picture, a long one goes on more rows, and a row that ends with a comma runs on with no space.
- A number in `--swap` is digits alone. Spaces around it and zeros before it are left out of the foot
  and the files' names. A refusal names the first item that isn't a puzzle's number.
- A refused list's message names the first unknown name, or else the first that isn't permitted.
  Among other names, `all` is unknown.
- A sheet's code depends on its puzzles (their order, figures, marks, letters, givens and x) and on
  their keys' steps as they're printed (their order, angles, sums and reasons). The command, the note
  of what's practiced, the colors and where a label sits make no difference.
- A saved file differs if any byte does, even in the command at its foot. A refusal names the first of
  the worksheet, the illustrated key and the plain key that differs.
- A save that fails or is stopped may leave keys and no worksheet. The same command finishes it.
- An option that's given twice is refused, in either spelling, even with the same value or none. A
  `--help` that comes before a repeated value still prints the help.
