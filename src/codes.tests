import random
import ./angles { Angle, Point }
import ./chains { Chain, Step }
import ./drawings
import ./facts { Fact, Syllabus }
import ./figures { Figure }
import ./plane
import ./relations { Relation }
import ./samples { apex, base, beside_apex, outside }
import ./search
import ./survey

// Returns a puzzle of two steps on the marked flag.
fn puzzle(given: Angle, target: Angle, syllabus: Syllabus = Syllabus.everything()) -> Puzzle {
  chains = samples.flag_solver(syllabus).chains([given], 2)
  Puzzle {
    drawing: drawings.draw(samples.marked_flag()) else panic("the flag fits"),
    chain: chains.first_where(chain => chain.target() == target) else panic("it takes two steps"),
    labels: [],
  }
}

fn code_with(figure: Figure) -> Text {
  drawing = drawings.draw(figure) else panic("the figure fits")
  code_of([Puzzle { ..puzzle(apex, outside), drawing }])
}

// Draws the flag's edges from last to first, each from its other end. `letters` says which of its
// points is A, B and so on.
fn redrawn_flag(letters: [Point]) -> Figure {
  flag = samples.flag()
  var figure = Figure()
  for point in letters { _ = figure.add_point(flag.positions[point]) }
  for edge in reverse flag.edges {
    joined = [edge.to, edge.from].map(point => letters.find(point) else panic("it has a letter"))
    figure.connect(joined[0], joined[1])
  }

  figure
}

test "a line, a mark or a letter changes the code" {
  var joined = samples.flag(), ticked = samples.flag(), arrowed = samples.flag()
  joined.connect(3, 4)
  ticked.mark_equal((0, 2), (1, 2))
  arrowed.mark_parallel((0, 1), (2, 4))
  figures = [samples.flag(), joined, ticked, arrowed, redrawn_flag([0, 1, 2, 4, 3])]
  expect Set.of(figures.map(code_with)).size == figures.size
}

test "another given or another x changes the code" {
  sheets = [puzzle(apex, outside), puzzle(base, outside), puzzle(apex, beside_apex)]
  expect Set.of(sheets.map(only => code_of([only]))).size == sheets.size
}

test "the same puzzle has the same code, however it was drawn and whatever it practices" {
  expect code_with(redrawn_flag([0, 1, 2, 3, 4])) == code_with(samples.flag())

  plain = puzzle(apex, outside)
  expect code_of([Puzzle { ..plain, practiced: :isosceles }]) == code_of([plain])
}

// Returns other keys to the same puzzle: with a fact left out, or with two steps changed round.
fn other_keys(key: Chain, figure: Figure) -> List<Chain> {
  var keys = List<Chain>()
  for fact in Fact.all {
    solver = samples.key_solver(figure, key.syllabus.without(fact))
    if not key.givens.all(given => solver.angles.has(given)) { continue }
    keys += solver.chains(key.givens, key.steps.size)
      .filter(other => other.target() == key.target())
  }

  for at in 1..key.steps.size - 1 {
    var steps = key.steps, reordered = Chain(key.syllabus, key.givens)
    steps.swap(at - 1, at)
    if steps.all(step => reordered.add(step)) { keys.push(reordered) }
  }

  keys
}

test "two keys to one puzzle have the same code just if they have the same steps" {
  var verdicts = Set<Bool>()
  for seed in 0..60 {
    var rng = random.new(seed)
    made =
      search.find_puzzle(Syllabus.everything(), 2 + seed % 5, edit rng) else panic("there is one")
    for chain in other_keys(made.chain, made.drawing.figure) {
      has_same_steps = chain.steps == made.chain.steps
      expect (code_of([Puzzle { ..made, chain }]) == code_of([made])) == has_same_steps
      verdicts.add(has_same_steps)
    }
  }

  expect verdicts.size == 2
}

test "another sum or another reason changes the code, though each step finds the same angle" {
  by_line = puzzle(apex, outside, Syllabus { facts: [:line, :triangle, :isosceles] })
  last = by_line.chain.steps[1]
  changes = [
    last.relation,
    Relation { ..last.relation, reason: :adjacent },
    Relation { ..last.relation, parts: [apex, outside], total: :degrees(150) },
  ]

  codes = changes.map(relation => {
    var chain = Chain(Syllabus.everything(), [apex])
    expect chain.add(by_line.chain.steps[0]) and chain.add(Step { ..last, relation })
    code_of([Puzzle { ..by_line, chain }])
  })

  expect Set.of(codes).size == 3
}

// Returns a puzzle of one step for each way to use each of the figure's relations.
fn single_steps(figure: Figure) -> List<Puzzle> {
  drawing = drawings.draw(figure) else panic("the figure fits")
  var made = List<Puzzle>()
  for relation in survey.relations_for_key(figure) {
    for angle in relation.angles() {
      var chain = Chain(Syllabus.everything(), relation.angles().filter(other => other != angle))
      expect chain.add(Step { relation, angle })
      made.push(Puzzle { drawing, chain, labels: [] })
    }
  }

  made
}

// If this fails, a key that's printed today won't show the code of a worksheet from before.
test "no fact or sum has been reworded, which would change the codes of printed sheets" {
  // AC and EC run on past C, for vertically opposite and corresponding angles.
  var crossed = samples.marked_flag()
  for direction in [70.0, 180.0] {
    end = crossed.add_point(crossed.positions[2] + plane.unit(direction))
    crossed.connect(2, end)
  }

  made = single_steps(samples.house()) + single_steps(crossed)
  expect Set.of(made.flat_map(one => one.chain.tally())).size == Fact.all.size
  expect code_of(made) == "761549"
}
