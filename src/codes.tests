import ./angles { Angle }
import ./drawings
import ./facts { Syllabus }
import ./figures { Figure }
import ./samples
import ./solver { Solver }
import ./survey

// In the flag, these are ∠ACB, ∠BAC, ∠BCE and ∠CBD.
const apex = Angle { vertex: 2, from: 250, to: 290 }
const base = Angle { vertex: 0, from: 0, to: 70 }
const beside_apex = Angle { vertex: 2, from: 290, to: 0 }
const outside = Angle { vertex: 1, from: 0, to: 110 }

// Returns a puzzle of two steps on the marked flag.
fn puzzle(given: Angle, target: Angle, syllabus: Syllabus = Syllabus.everything()) -> Puzzle {
  figure = samples.marked_flag()
  chains = Solver(survey.relations_in(figure), syllabus).chains([given], 2)
  Puzzle {
    drawing: drawings.draw(figure) else panic("the flag fits"),
    chain: chains.first_where(chain => chain.target() == target) else panic("it takes two steps"),
    labels: [],
  }
}

fn code_with(figure: Figure) -> Text {
  drawing = drawings.draw(figure) else panic("the figure fits")
  code_of([Puzzle { ..puzzle(apex, outside), drawing }])
}

// Draws the flag's edges from last to first, each from its other end. `letters` says which of its
// points is A, B and so on.
fn redrawn_flag(letters: [Point]) -> Figure {
  flag = samples.flag()
  var figure = Figure()
  for point in letters { _ = figure.add_point(flag.positions[point]) }
  for edge in reverse flag.edges {
    joined = [edge.to, edge.from].map(point => letters.find(point) else panic("it has a letter"))
    figure.connect(joined[0], joined[1])
  }

  figure
}

test "a line, a mark or a letter changes the code" {
  var joined = samples.flag(), ticked = samples.flag(), arrowed = samples.flag()
  joined.connect(3, 4)
  ticked.mark_equal((0, 2), (1, 2))
  arrowed.mark_parallel((0, 1), (2, 4))
  figures = [samples.flag(), joined, ticked, arrowed, redrawn_flag([0, 1, 2, 4, 3])]
  expect Set.of(figures.map(code_with)).size == figures.size
}

test "another given or another x changes the code" {
  sheets = [puzzle(apex, outside), puzzle(base, outside), puzzle(apex, beside_apex)]
  expect Set.of(sheets.map(only => code_of([only]))).size == sheets.size
}

test "the same puzzle has the same code, however it was drawn or solved" {
  expect code_with(redrawn_flag([0, 1, 2, 3, 4])) == code_with(samples.flag())

  by_line = puzzle(apex, outside, Syllabus { facts: [:line, :triangle, :isosceles] })
  by_exterior = puzzle(apex, outside, Syllabus { facts: [:triangle, :exterior, :isosceles] })
  expect by_line.chain.steps != by_exterior.chain.steps
  expect code_of([by_line]) == code_of([by_exterior])
}
