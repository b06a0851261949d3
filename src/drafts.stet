// The puzzles of a sheet, as they're chosen to suit its plan.
import random
import ./plans { Plan }
import ./puzzles { Puzzle, Taken }

pub type Draft { pub readonly plan: Plan, pub readonly puzzles: List<Puzzle> }
  claim @puzzles.size == @plan.count
  claim every at, puzzle in @puzzles { suits(puzzle, @plan, at) }
  claim every at, puzzle in @puzzles {
    every earlier in @puzzles[..at] { not puzzles.have_same_numbers(earlier, puzzle) }
  }

// The puzzle is fit to set, and is what the plan asks for at this position.
pub spec fn suits(puzzle: Puzzle, plan: Plan, at: Int) -> Bool {
  0 <= at < plan.count
    and puzzles.is_as_asked(puzzle, plan.syllabus, plan.steps_at(at))
    and puzzle.practiced == plan.fact_at(at)
    and puzzles.needs_its_fact(puzzle)
    and puzzles.is_fair(puzzle)
    and puzzles.needs_every_given(puzzle)
    and puzzles.is_readable(puzzle)
}

// The search gave up after it had made this many puzzles.
pub data NoPuzzle { plan: Plan, made: Size }

pub fn NoPuzzle.message(self) -> LogLine {
  steps = @plan.steps_at(@made)
  advice: LogLine = "Try other steps, more facts or a smaller --count."
  if @plan.fact_at(@made) is some(fact) {
    "couldn't find puzzle {@made + 1}, of {steps} steps, to practice {fact.name}. {advice}"
  } else if not @plan.steps.is_level() {
    "couldn't find puzzle {@made + 1}, of {steps} steps. {advice}"
  } else if @made > 0 {
    "found only {@made} of {@plan.count} different puzzles. Try a smaller --count or more facts."
  } else {
    "found no readable puzzle of {steps} steps with those facts. Try fewer steps or more facts."
  }
}

pub fn Draft.new(plan: Plan, seed: Int) -> Draft {
  claim if succeeds { result.plan == plan }

  var made = List<Puzzle>(), taken = Taken()
  for number in 0..plan.count {
    invariant every earlier in made { taken.likenesses.has(earlier.likeness()) }

    var rng = random.stream(seed, number)
    puzzle = puzzles.make(
      plan.syllabus,
      plan.steps_at(number),
      edit rng,
      plan.fact_at(number),
      taken,
    ) else fail NoPuzzle { plan, made: made.size }
    prove every earlier in made { not puzzles.have_same_numbers(earlier, puzzle) } by {
      puzzles.copies_are_alike(earlier, puzzle)
    }

    taken.add(puzzle)
    made.push(puzzle)
  }

  Draft { plan, puzzles: made }
}
