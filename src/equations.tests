import random
import ./facts { Syllabus }
import ./samples { apex, base, outside }
import ./solver { Solver }
import ./survey

fn flag_relations(names: Str) -> List<Relation> {
  syllabus = Syllabus.read(names)
  survey.relations_for_key(samples.marked_flag()).filter(sum => sum.reason.is_permitted(syllabus))
}

// Each of the equations has two unknown angles.
test "three equations settle an angle that no two of them do" {
  expect shifts_that_move(base, [apex], flag_relations("line,exterior,isosceles")) is none
  for names in ["line,exterior", "line,isosceles", "exterior,isosceles"] {
    expect shifts_that_move(base, [apex], flag_relations(names)) is not none
  }
}

test "with nothing fixed, the apex shrinks by twice what a base angle grows" {
  shifts = shifts_that_move(base, [], flag_relations("all")) else panic("the flag can be stretched")
  expect shifts.of(apex) == -2 * shifts.of(base) and shifts.of(outside) == -shifts.of(base)
}

test "on any figure, shifts keep every relation true, and move nothing that steps would find" (
  seed: Int,
) {
  var rng = random.new(seed)
  sums = survey.relations_for_pupil(samples.overgrown(seed, Syllabus.everything()))
  pupil = Solver(sums, Syllabus.everything())
  fixed = rng.sample(pupil.angles, 2)
  for target in rng.sample(pupil.angles, 5) {
    shifts = shifts_that_move(target, fixed, sums) else continue
    expect shifts.of(target) != 0 and not pupil.can_find(target, fixed)
    expect fixed.all(angle => shifts.of(angle) == 0) and sums.all(sum => shifts.excess(sum) == 0)
  }
}
