import random
import ./facts { Syllabus }
import ./search

fn puzzle_of(step_count: Int) -> Puzzle {
  var rng = random.new(1)
  search.find_puzzle(Syllabus.everything(), step_count, edit rng)
    else panic("every seed has a puzzle")
}

test "a key that's like another calls for one long search, for each fact that's practiced" {
  puzzle = puzzle_of(2)
  var history = History()
  expect not history.calls_for_long_search(puzzle)
  history.add(puzzle)
  expect history.calls_for_long_search(puzzle)
  history.add(puzzle)
  expect not history.calls_for_long_search(puzzle)
  expect history.calls_for_long_search(Puzzle { ..puzzle, practiced: :line })
}

test "long searches start again when the last key of any kind is swapped out, and not before" {
  (repeated, single) = (puzzle_of(2), puzzle_of(5))
  var history = History()
  for puzzle in [repeated, repeated, single] { history.add(puzzle) }
  history.swap_out(repeated)
  expect not history.calls_for_long_search(repeated)
  history.swap_out(single)
  expect history.calls_for_long_search(repeated)
  expect history.count_keys_like(single.chain) == 0 and history.numbers.has(single.numbers())
}
