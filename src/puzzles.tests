type FewSteps = Int where 2 <= it <= 6

test "a puzzle has a few givens, none of them spare, and no shortcut" (
  seed: Int,
  step_count: FewSteps,
) {
  var rng = random.new(seed)
  puzzle = make(Syllabus.everything(), step_count, edit rng) else panic("every seed has a puzzle")
  solver = Solver(survey.relations_in(puzzle.drawing.figure), Syllabus.everything())
  givens = puzzle.chain.givens
  expect 1 <= givens.size <= 5
  expect puzzle.chain.steps.size == step_count and not solver.has_shortcut(puzzle.chain)
  for given in givens {
    expect puzzle.chain.steps.any(step => step.relation.angles().has(given))
    expect not solver.can_find(given, givens.filter(other => other != given))
  }
}

// Two steps find the 81° in an arrowhead, a third its reflex 360° − 163°, and the fourth
// x = 360° − 197° − 81° − 51°.
test "a puzzle that a concave quadrilateral solves in four steps isn't set for seven" {
  var rng = random.stream(23, 2)
  puzzle = make(Syllabus.everything(), 7, edit rng) else panic("every seed has a puzzle")
  expect puzzle.likeness() != Likeness { givens: [51, 99, 163], answer: 31 }
}

test "facts that lead nowhere make no puzzle" {
  var rng = random.new(1)
  expect make(Syllabus { facts: [:square] }, 2, edit rng) is none
}

test "most puzzles use every line that's drawn" {
  var rng = random.new(1), lean = 0
  for _ in 0..40 {
    puzzle = make(Syllabus.everything(), 4, edit rng) else panic("every seed has a puzzle")
    figure = puzzle.drawing.figure
    if figure.edges.all(edge => is_used(edge, puzzle.chain, figure)) { lean += 1 }
  }

  expect lean >= 32
}
