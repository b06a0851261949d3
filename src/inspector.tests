// Checks that a printed figure and its question tell a pupil the truth, whatever the key says. It
// shares no code with the program.
import ./pages { PrintedPuzzle }
import ./paper { Corner, Paper, heading, opposite }

pub fn inspect(puzzle: PrintedPuzzle, covered: [Text]) {
  inspect_points(puzzle.figure)
  inspect_marked_angles(puzzle.figure)
  inspect_marks(puzzle.figure, covered)
  inspect_squares(puzzle, covered)
  inspect_straight_lines(puzzle)
}

// Each point has a letter of its own, lines meet nowhere else, and no bend looks straight.
fn inspect_points(figure: Paper) {
  letters = figure.letters()
  lettered = figure.points_named(letters)
  expect letters.size == figure.points().size
  expect not figure.has_loose_crossing()
  for vertex in figure.points() {
    expect lettered.has(vertex)
    arms = figure.arms(vertex)
    for i, arm in arms {
      for lower in arms[..i] {
        expect not (170 < Corner { vertex, arms: [lower, arm] }.degrees() < 180)
      }
    }
  }
}

fn inspect_marked_angles(figure: Paper) {
  marked = figure.arced("given") + figure.arced("target")
  for corner in marked {
    expect corner.degrees() != 90
    expect figure.arms(corner.vertex).filter(arm => corner.spans(arm)) == corner.arms
  }

  // No label is nearer to another marked corner than to its own.
  for class in ["given", "target"] {
    for at, center in figure.centers_of(class) {
      nearest = marked.min_by(corner => (corner.vertex - center).length())
      expect nearest?.vertex == figure.labeled(class)[at].1.vertex
    }
  }
}

// Sides that are ticked alike are equal, and lines with the same arrows are parallel.
fn inspect_marks(figure: Paper, covered: [Text]) {
  var lengths = Map<Int, F64>(), slopes = Map<Int, Int>()
  for edge in figure.edges {
    (length, arm) = ((edge.end - edge.start).length(), heading(edge.start, edge.end))
    ticks = figure.ticks_between(edge.start, edge.end)
    if ticks > 0 {
      expect (lengths.get_or_insert(ticks, length) - length).abs() < 0.05
    }

    arrows = figure.arrows_along(edge.start, arm)
    if arrows > 0 { expect slopes.get_or_insert(arrows, arm % 180) == arm % 180 }
  }

  expect lengths.is_empty() or covered.any(fact => fact is "isosceles" | "equilateral" | "square")
  expect slopes.is_empty()
    or covered.any(fact => fact is "alternate" | "corresponding" | "cointerior")
}

// What's called a square is one, and only a square's corner is marked as a right angle.
fn inspect_squares(puzzle: PrintedPuzzle, covered: [Text]) {
  var corners = List<Corner>()
  for name in puzzle.called("square") {
    around = name + name
    ticks = List.filled_by(name.size, i => puzzle.figure.ticks(around[i..i + 2]))
    expect covered.has("square") and ticks[0] > 0 and ticks == List.filled(4, ticks[0])
    corners += puzzle.figure.corners(name)
  }

  expect corners.all(corner => corner.degrees() == 90)
  for corner in puzzle.figure.boxed_corners() { expect corners.has(corner) }
}

// The question says that a line runs straight through a point just where one does.
fn inspect_straight_lines(puzzle: PrintedPuzzle) {
  var stated = List<Corner>(), drawn = List<Corner>()
  for name in puzzle.called("straight line") {
    for i in 0..name.size - 2 { stated.push(puzzle.figure.angle(name[i..i + 3])) }
  }

  for vertex in puzzle.figure.points() {
    arms = puzzle.figure.arms(vertex)
    for arm in arms.filter(arm => arm < 180 and arms.has(opposite(arm))) {
      drawn.push(Corner { vertex, arms: [arm, opposite(arm)] })
    }
  }

  expect stated.size == drawn.size and drawn.all(corner => stated.has(corner))
}
