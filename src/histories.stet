// What a sheet remembers of its puzzles, so that the next one is no copy and has a new kind of key.
//
// This also decides how long a search goes on. A key that's like another on the sheet is only taken
// after a long search, which runs to its end and takes seconds. Once that has happened, later
// searches for the same thing are brief, until a swap takes the last key of some kind off the
// sheet.
import ./chains { Chain, Tally }
import ./facts { Fact }
import ./puzzles { Numbers, Puzzle }

// What a search looks for.
data Goal { step_count: Int, practiced: Fact? }

fn goal_of(puzzle: Puzzle) -> Goal {
  Goal { step_count: puzzle.chain.steps.size, practiced: puzzle.practiced }
}

pub type History {
  // Those of every puzzle that has been on the sheet, even if it was swapped out.
  pub readonly numbers: Set<Numbers> = Set(),

  // How many of the keys that are now on the sheet have each tally.
  tallies: Map<Tally, Int> = Map(),

  // The goals for which a long search found no new kind of key.
  exhausted: Set<Goal> = Set(),
}

pub fn History.new() -> History { History {} }

pub fn History.count_keys_like(self, chain: Chain) -> Int { @tallies.get(chain.tally()) else 0 }

// Whether a search whose best puzzle is this one should go on, to find a new kind of key.
pub fn History.calls_for_long_search(self, best: Puzzle) -> Bool {
  @count_keys_like(best.chain) > 0 and not @exhausted.has(goal_of(best))
}

// Takes in the puzzle that a search ended with.
pub fn History.add(edit self, puzzle: Puzzle) {
  // If it still calls for a long search, then it has had one, in vain.
  if @calls_for_long_search(puzzle) { @exhausted.add(goal_of(puzzle)) }
  @numbers.add(puzzle.numbers())
  @tallies.increment(puzzle.chain.tally())
}

// A puzzle that leaves the sheet gives up its tally. Its numbers stay, so it can't come back.
pub fn History.swap_out(edit self, puzzle: Puzzle) {
  left = @count_keys_like(puzzle.chain) - 1
  @tallies[puzzle.chain.tally()] = left

  // There's now a new kind of key to find, so a long search is worth it again.
  if left == 0 { @exhausted = Set() }
}
