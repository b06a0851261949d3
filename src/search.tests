import ./puzzles { Numbers }
import ./samples { FewSteps }

test "a puzzle has a few givens, none of them spare, and no shortcut" (
  seed: Int,
  step_count: FewSteps,
) {
  var rng = random.new(seed)
  puzzle =
    find_puzzle(Syllabus.everything(), step_count, edit rng) else panic("every seed has a puzzle")
  solver = samples.key_solver(puzzle.drawing.figure)
  givens = puzzle.chain.givens
  expect 1 <= givens.size <= 5
  expect puzzle.chain.steps.size == step_count and not solver.has_shortcut(puzzle.chain)
  for given in givens {
    expect puzzle.chain.steps.any(step => step.relation.angles().has(given))
    expect not solver.can_find(given, givens.filter(other => other != given))
  }
}

test "a puzzle that was once set with a shortcut or a spare given isn't set again" {
  (seed, stream, step_count, names, once_set) = each(
    // A concave quadrilateral solves this in four steps. Two find the 81° in an arrowhead, a third
    // its reflex 360° − 163°, and the fourth x = 360° − 197° − 81° − 51°.
    (23, 2, 7, "all", Numbers { givens: [51, 99, 163], answer: 31 }),

    // In these, a given cancels in the key.
    (33, 4, 6, "all", Numbers { givens: [93], answer: 120 }),
    (0, 0, 3, "triangle,exterior,equilateral,square", Numbers { givens: [32], answer: 60 }),
    (582091024, 4, 6, "all", Numbers { givens: [22, 53], answer: 38 }),

    // The key has x = 360° − 30° − 111° − 30° − 150°, where nothing cancels, but a longer way does
    // without a given.
    (
      2,
      0,
      3,
      "point,vertical,alternate,corresponding",
      Numbers { givens: [30, 111, 150], answer: 39 },
    ),

    // In these, simultaneous equations do without a given. In the first, x is half of a square's
    // corner, which is an exterior angle of an isosceles triangle. In the second, the 88° and the
    // 92° are in a parallelogram, so their sum is known.
    (
      354671621,
      0,
      4,
      "point,adjacent,triangle,exterior,isosceles,square,cointerior",
      Numbers { givens: [135], answer: 45 },
    ),
    (
      68,
      0,
      3,
      "alternate,isosceles,quadrilateral,corresponding",
      Numbers { givens: [77, 88, 92], answer: 103 },
    ),
  )

  var rng = random.stream(seed, stream)
  puzzle =
    find_puzzle(Syllabus.read(names), step_count, edit rng) else panic("these facts have a puzzle")
  expect puzzle.numbers() != once_set
}

test "facts that lead nowhere make no puzzle" {
  var rng = random.new(1)
  expect find_puzzle(Syllabus { facts: [:square] }, 2, edit rng) is none
}

test "most short puzzles on quadrilaterals have at most two spare lines" {
  set_time_limit(120s)
  var rng = random.new(1), lean = 0
  for _ in 0..20 {
    puzzle = find_puzzle(Syllabus.everything(), 2, edit rng, :quadrilateral)
      else panic("every seed has a puzzle")
    if scores.count_idle_edges(puzzle.chain, puzzle.drawing.figure) <= 2 { lean += 1 }
  }

  expect lean >= 16
}

test "most puzzles use every line that's drawn" {
  var rng = random.new(1), lean = 0
  for _ in 0..40 {
    puzzle = find_puzzle(Syllabus.everything(), 4, edit rng) else panic("every seed has a puzzle")
    if scores.count_idle_edges(puzzle.chain, puzzle.drawing.figure) == 0 { lean += 1 }
  }

  expect lean >= 32
}
