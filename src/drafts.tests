import ./facts { Syllabus }
import ./plans { Practice }
import ./ramps { Ramp }

fn plan_of(names: Str, steps: Str, count: Int, practiced: Str? = none) -> Plan {
  syllabus = Syllabus.read(names)
  var plan = Plan { syllabus, steps: Ramp.read(steps) else never, count, practice: none }
  if practiced is some(list) { plan.practice = Practice.read(list, syllabus) }
  plan
}

test "a swap changes one puzzle, and keeps its steps and its fact" {
  var draft = Draft(plan_of("all", "2-4", 3, "alternate,cointerior"), 21)
  before = draft.puzzles
  number = each(1, 2, 3)
  draft.swap(number)
  for at, puzzle in draft.puzzles {
    expect (puzzle == before[at]) == (at + 1 != number)
    expect puzzle.chain.steps.size == at + 2 and puzzle.practiced == before[at].practiced
  }
}

// The best puzzle with these facts is a square and its diagonal, which nearly every search finds.
test "no puzzle comes back, in any place, even when the facts favor one" {
  set_time_limit(120s)
  var draft = Draft(plan_of("square,triangle", "2", 3), each(1, 2, 3))
  var seen = draft.puzzles.map(puzzle => puzzle.likeness())
  for number in [1, 1, 3, 1, 2, 2, 1, 3, 1, 1] {
    draft.swap(number)
    fresh = draft.puzzles[number - 1].likeness()
    expect not seen.has(fresh)
    seen.push(fresh)
  }
}

// These facts have three orders of two steps that cite `line`, so a swap's only new one is the one
// that it frees.
test "a swap repeats no order of facts while there's one to spare" {
  set_time_limit(120s)
  var draft = Draft(plan_of("line,triangle", "2", each(3, 5), "line"), 4)
  for number in [1, 2, 3, 3, 2, 1] {
    draft.swap(number)
    expect Set.of(draft.puzzles.map(puzzle => puzzle.chain.citations())).size == 3
  }
}
