# Reviews

## 2027-01-08, after `--swap` (f7d25a1)
**No bug found.**

### What I tried
- 895 random commands, mixing facts, ramps and practice lists, and 2,550 swaps on their sheets. None
  panicked, and 31 gave up in the usual way, the slowest after a minute. Each swap changed only its
  puzzle, kept its steps and fact, and brought none back. The foot of the last swap made its key again.
- A checker of my own read 7,500 printed puzzles and their plain keys. It found no false mark, sum or
  reason, no fact that wasn't permitted, and no spare given. Up to 6 steps, it found no shorter way and
  no way round a practiced fact. Its searches ran out of time on 196 puzzles.
- Every fact practiced at 2 to 6 steps, on 37 seeds, with and without five swaps. The slowest took 3 s.
  Orders repeated only for `square` and `equilateral` at 2 steps.
- Odd swap lists, seeds and ranges, a swap that finds nothing, up to 30 steps, and 3,000 puzzles (40 s).
- Saving: four runs at once, a kill, a linked folder, a file cut short, a dead link or a pipe in a
  file's place, and lists on each side of the longest name (117 swaps fit with seed 1).
- In Chromium, the longest commands fit the foot, and no text overlaps on a ramp of 150 puzzles.

### For the owner to decide
README.md or NOTES.md allows each of these, so none is a bug.

1. **A pupil who knows that a square's opposite sides are parallel may have a shorter way.**
   `--seed 106 --count 1` is set as 4 steps. But ∠ABE = 119° by alternate angles, and then x = 61° by
   co-interior angles on AB ∥ CE, which is 2. This touched 4 of 1,200 usual puzzles, and 167 of the 6,300
   on my random sheets. Should such a way count?
2. **A given can be spare by one easy line.** In `--seed 354671621 --count 1 --facts
   point,adjacent,triangle,exterior,isosceles,square,cointerior`, the square's 90° is an exterior angle
   of an isosceles triangle. So x = 90° ÷ 2, without the only given, 135°. That counts as simultaneous
   equations, which you've allowed, but a pupil may not see it as any harder than halving from an apex.
   Equations made a given spare in 92 of the 6,300, and in none of the 1,200 usual puzzles.
3. **One sheet can have the same puzzle twice with other numbers.** Puzzles 4 and 6 of `--seed 21` have
   the same three shapes, with the given and x in the same places, and the same four reasons. Two keys
   had the same reasons in the same order on 27 of 200 usual sheets. Only practice sheets avoid that.
4. **A larger `--count` can lose a fresh puzzle that you liked.** `--seed 15 --practice alternate
   --swap 3` has x = 138° for puzzle 3. With `--count 8` it's another puzzle, with x = 28°. That happened
   on 1 of 40 such sheets, and on none of 40 usual ones.
5. **The usual illustrated key doesn't print on one page.** Chromium prints that of `--seed 21` on two
   sheets of Letter, with the break inside puzzle 4. A worksheet of 12 takes two as well.

## 2027-01-08, a second look, where the first didn't (032b301)
**No bug found.**

### What I tried
- Long puzzles, which the first review didn't check for shorter ways. An exact search of my own found the
  relations from the pictures of 5,356 puzzles, 1,392 of them of 7 to 12 steps, and never ran out of time.
  Each could be done in its steps and no fewer, none had a spare given, and none of the 958 practice
  puzzles had a way round its fact.
- The program from `stet release` saved the same bytes as that from `stet build` on 127 sheets, and as the
  last version before `--swap` (0339af9) on 194.
- In Chromium, I measured the ink on 3,788 figures, in Liberation Sans and in the wider DejaVu Sans. No
  label touched a line, no letter, given or x touched an arc, and no text left its column or the page.
  On 4,560 figures, no tick or arrow touched another line or its marks. The worst cases were readable.
- Every fact practiced at 7 to 10 steps. The slowest sheet took 34 s, and 1 of the 52 gave up (`vertical`
  at 10). Every list of one or two facts, at 2 steps, made a sheet or gave up within 3 s.
- Folders with odd names, `-`, `..`, links to saved files, a full or closed output, and near misses such as
  `--swap 2-4` and `--swap 3 5`. Each worked, or was refused with a message.
- Disks that lack hard links, locks or syncs, or fail partway, simulated with strace. No worksheet was left
  without its keys. Without locks or syncs, `--out` saves nothing and exits with 3.

### For the owner to decide
None of these breaks a rule in README.md or NOTES.md. The first review's five still stand.

1. **A key can have the worksheet's code, and yet cite a fact that your class hasn't covered.** Make the
   worksheet of `--seed 40` with every fact but `alternate`. Then print `--seed 40 --print text`, forgetting
   `--facts`. Both say "Sheet 250706", and the answers are right, but step 1 of puzzle 4 now cites alternate
   angles. That happened on 11 of 300 sheets that left out one fact. Only the foot shows the slip, and the
   keys that `--out` saves are safe. Should the code catch it?
2. **`--practice all` doesn't reach every fact on a usual sheet, and doesn't say so.** `--seed 1 --practice
   all` practices the first six, from `line` to `exterior`. So no seed ever gives a turn to isosceles
   triangles, squares or parallels, unless you raise `--count` (13 reaches them all) or permit fewer facts.
   Any list that's longer than the sheet loses its end in the same way.
3. **A pupil who knows alternate exterior angles often has a shorter way.** `--seed 1206 --count 1` is set
   as 4 steps. But ∠BDC = 90°, ∠FHL = ∠BDC across CE ∥ HL, and x = 53° in triangle FHL, which is 3. This
   touched 70 of 1,800 usual puzzles. The key says just "Alternate angles", so does your class count those?
4. **With facts that only say that angles are equal, every answer is the given.** All six puzzles of
   `--seed 1 --steps 3 --facts alternate,corresponding,vertical` can be answered by copying their one number.
   Adding `cointerior` cured that at 2 and 3 steps, and left 17 of 60 at 4. No usual puzzle of the 1,800
   had x equal to a given.
