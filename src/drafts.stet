// The puzzles of a sheet, as they're chosen to suit its plan and then swapped.
import random { Rng }
import ./histories { History }
import ./plans { Plan }
import ./puzzles { Puzzle }
import ./search

pub type Draft {
  pub readonly plan: Plan,
  pub readonly puzzles: List<Puzzle>,
  pub readonly swapped_out: ProofOnly<List<Puzzle>> = proof_only([]),

  // Each place has its own stream, which a swap takes up where the last search there left off.
  streams: List<Rng>,
  history: History,
}
  claim @puzzles.size == @plan.count
  claim every at, puzzle in @puzzles { suits(puzzle, @plan, at) }
  claim every at, puzzle in @puzzles {
    every earlier in @puzzles[..at] { not puzzles.have_same_numbers(earlier, puzzle) }
  }

  // No puzzle that was swapped out is back, in its own place or in another.
  claim every gone in @swapped_out {
    every puzzle in @puzzles { not puzzles.have_same_numbers(gone, puzzle) }
  }
  claim @streams.size == @plan.count
  claim every puzzle in @puzzles { is_remembered(puzzle, @history) }
  claim every gone in @swapped_out { is_remembered(gone, @history) }

spec fn is_remembered(puzzle: Puzzle, history: History) -> Bool {
  puzzle.chain.steps.size > 0 and history.numbers.has(puzzle.numbers())
}

// The puzzle is fit to set, and is what the plan asks for at this position.
pub spec fn suits(puzzle: Puzzle, plan: Plan, at: Int) -> Bool {
  0 <= at < plan.count
    and puzzles.is_as_asked(puzzle, plan.syllabus, plan.steps_at(at))
    and puzzle.practiced == plan.fact_at(at)
    and puzzles.needs_its_fact(puzzle)
    and puzzles.is_fair(puzzle)
    and puzzles.needs_every_given(puzzle)
    and puzzles.is_readable(puzzle)
}

// The search gave up after it had made this many puzzles.
pub data NoPuzzle { plan: Plan, made: Size }

pub fn Draft.new(plan: Plan, seed: Int) -> Draft {
  claim if succeeds { result.plan == plan }

  var made = List<Puzzle>(), streams = List<Rng>(), history = History()
  for number in 0..plan.count {
    invariant made.size == number == streams.size
    invariant every earlier in made { is_remembered(earlier, history) }
    invariant every at, earlier in made { suits(earlier, plan, at) }

    var rng = random.stream(seed, number)
    puzzle = search.find_puzzle(
      plan.syllabus,
      plan.steps_at(number),
      edit rng,
      plan.fact_at(number),
      history,
    ) else fail NoPuzzle { plan, made: made.size }
    prove every earlier in made { not puzzles.have_same_numbers(earlier, puzzle) } by {
      puzzles.copies_have_equal_numbers(earlier, puzzle)
    }

    prove suits(puzzle, plan, number)
    history.add(puzzle)
    made.push(puzzle)
    streams.push(rng)
  }

  Draft { plan, puzzles: made, streams, history }
}

// The search found nothing to put in place of the puzzle with this number.
pub data NoFreshPuzzle { number: Int }

// Replaces the puzzle with this number by one that hasn't been on the sheet. A draft whose swap
// has failed is only fit to be dropped.
pub fn Draft.swap(edit self, number: Int) {
  require 1 <= number <= @plan.count
  claim @plan == old @plan
  claim every at, puzzle in @puzzles { at == number - 1 or identical(puzzle, (old @puzzles)[at]) }
  claim if succeeds {
    identical(@swapped_out, old @swapped_out + [(old @puzzles)[number - 1]])
  }

  at = number - 1
  @history.swap_out(@puzzles[at])
  fresh = search.find_puzzle(
    @plan.syllabus,
    @plan.steps_at(at),
    edit @streams[at],
    @plan.fact_at(at),
    @history,
  ) else fail NoFreshPuzzle { number }

  prove every gone in @swapped_out { not puzzles.have_same_numbers(gone, fresh) } by {
    puzzles.copies_have_equal_numbers(gone, fresh)
  }

  prove every other in @puzzles {
    not puzzles.have_same_numbers(other, fresh) and not puzzles.have_same_numbers(fresh, other)
  }

  @swapped_out = proof_only(@swapped_out + [@puzzles[at]])
  @history.add(fresh)
  @puzzles[at] = fresh
}
