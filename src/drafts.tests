import ./facts { Fact, Syllabus }
import ./plans { Practice }
import ./ramps { Ramp }
import ./samples { FewSteps }

fn plan_of(names: Str, steps: Str, count: Int, practiced: Str? = none) -> Plan {
  syllabus = Syllabus.read(names)
  var plan = Plan { syllabus, steps: Ramp.read(steps) else never, count, practice: none }
  if practiced is some(list) { plan.practice = Practice.read(list, syllabus) }
  plan
}

test "a swap changes one puzzle, and keeps its steps and its fact" {
  var draft = Draft(plan_of("all", "2-4", 3, "alternate,cointerior"), 21)
  before = draft.puzzles
  number = each(1, 2, 3)
  draft.swap(number)
  for at, puzzle in draft.puzzles {
    expect (puzzle == before[at]) == (at + 1 != number)
    expect puzzle.chain.steps.size == at + 2 and puzzle.practiced == before[at].practiced
  }
}

// The best puzzle with these facts is a square and its diagonal, which nearly every search finds.
test "no puzzle comes back, in any place, even when the facts favor one" {
  set_time_limit(120s)
  var draft = Draft(plan_of("square,triangle", "2", 3), each(1, 2, 3))
  var seen = draft.puzzles.map(puzzle => puzzle.numbers())
  for number in [1, 1, 3, 1, 2, 2, 1, 3, 1, 1] {
    draft.swap(number)
    fresh = draft.puzzles[number - 1].numbers()
    expect not seen.has(fresh)
    seen.push(fresh)
  }
}

// These facts have two tallies of two steps that cite `line`, so a swap's only new one is the one
// that it frees.
test "a swap repeats no tally while there's one to spare" {
  set_time_limit(120s)
  var draft = Draft(plan_of("line,triangle", "2", each(2, 3, 5), "line"), 4)
  for number in [1, 2, 3, 3, 2, 1].filter(number => number <= draft.plan.count) {
    draft.swap(number)
    expect Set.of(tallies(draft)).size == 2
  }
}

// For each key, how many times it cites each fact.
fn tallies(draft: Draft) -> List<List<Int>> {
  draft.puzzles.map(puzzle => {
    Fact.all.map(fact => puzzle.chain.steps.count(step => step.relation.reason.facts().has(fact)))
  })
}

type Place = Int where 1 <= it <= 6

test "no two keys are alike, on any ramp and after any swaps" (
  seed: Int,
  ends: [FewSteps; 2],
  swaps: [Place; 3],
) {
  set_time_limit(120s)
  var draft = Draft(plan_of("all", ends.sorted().map(end => "{end}").join("-"), 6), seed)
  expect Set.of(tallies(draft)).size == 6
  for number in swaps {
    draft.swap(number)
    expect Set.of(tallies(draft)).size == 6
  }
}

test "no two keys are alike, whichever facts they practice" (
  seed: Int,
  practiced: [Fact; 2],
  swapped: Place,
) {
  set_time_limit(120s)
  var draft = Draft(plan_of("all", "3", 6, practiced.map(fact => fact.name).join(",")), seed)
  expect Set.of(tallies(draft)).size == 6
  draft.swap(swapped)
  expect Set.of(tallies(draft)).size == 6
}

// Other seeds show which keys there are to find.
test "a sheet with few facts has every kind of key before it repeats one" {
  set_time_limit(120s)
  names = each("line,triangle", "line,triangle,isosceles", "vertical,alternate,cointerior")
  sheets = [1, 2, 3].map(seed => tallies(Draft(plan_of(names, "2", 12), seed)))
  kinds = Set.of(sheets.flat_map(keys => keys))
  expect kinds.size < 12
  for keys in sheets { expect Set.of(keys[..kinds.size]) == kinds }
}
