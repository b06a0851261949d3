# Reviews

## 2027-01-08, after `--swap` (f7d25a1)
**No bug found.**

### What I tried
- 895 random commands, mixing facts, ramps and practice lists, and 2,550 swaps on their sheets. None
  panicked, and 31 gave up in the usual way, the slowest after a minute. Each swap changed only its
  puzzle, kept its steps and fact, and brought none back. The foot of the last swap made its key again.
- A checker of my own read 7,500 printed puzzles and their plain keys. It found no false mark, sum or
  reason, no fact that wasn't permitted, and no spare given. Up to 6 steps, it found no shorter way and
  no way round a practiced fact. Its searches ran out of time on 196 puzzles.
- Every fact practiced at 2 to 6 steps, on 37 seeds, with and without five swaps. The slowest took 3 s.
  Orders repeated only for `square` and `equilateral` at 2 steps.
- Odd swap lists, seeds and ranges, a swap that finds nothing, up to 30 steps, and 3,000 puzzles (40 s).
- Saving: four runs at once, a kill, a linked folder, a file cut short, a dead link or a pipe in a
  file's place, and lists on each side of the longest name (117 swaps fit with seed 1).
- In Chromium, the longest commands fit the foot, and no text overlaps on a ramp of 150 puzzles.

### For the owner to decide
README.md or NOTES.md allows each of these, so none is a bug.

1. **A pupil who knows that a square's opposite sides are parallel may have a shorter way.**
   `--seed 106 --count 1` is set as 4 steps. But ∠ABE = 119° by alternate angles, and then x = 61° by
   co-interior angles on AB ∥ CE, which is 2. This touched 4 of 1,200 usual puzzles, and 167 of the 6,300
   on my random sheets. Should such a way count?
2. **A given can be spare by one easy line.** In `--seed 354671621 --count 1 --facts
   point,adjacent,triangle,exterior,isosceles,square,cointerior`, the square's 90° is an exterior angle
   of an isosceles triangle. So x = 90° ÷ 2, without the only given, 135°. That counts as simultaneous
   equations, which you've allowed, but a pupil may not see it as any harder than halving from an apex.
   Equations made a given spare in 92 of the 6,300, and in none of the 1,200 usual puzzles.
3. **One sheet can have the same puzzle twice with other numbers.** Puzzles 4 and 6 of `--seed 21` have
   the same three shapes, with the given and x in the same places, and the same four reasons. Two keys
   had the same reasons in the same order on 27 of 200 usual sheets. Only practice sheets avoid that.
4. **A larger `--count` can lose a fresh puzzle that you liked.** `--seed 15 --practice alternate
   --swap 3` has x = 138° for puzzle 3. With `--count 8` it's another puzzle, with x = 28°. That happened
   on 1 of 40 such sheets, and on none of 40 usual ones.
5. **The usual illustrated key doesn't print on one page.** Chromium prints that of `--seed 21` on two
   sheets of Letter, with the break inside puzzle 4. A worksheet of 12 takes two as well.
