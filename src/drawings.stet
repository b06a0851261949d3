// Fits a figure to the picture, and works out where its lines, ticks and arrows go. Positions here
// are in pixels, with y upward.
import vectors { vec2 }
import ./boards
import ./figures { Edge, Figure, Line, Shape }
import ./plane { Position, Segment }

const margin = 26.0
const max_pixels_per_unit = 290.0

// A shorter edge has no room for its marks.
const min_edge_pixels = 54.0

pub data Drawing { figure: Figure, marks: List<Segment> }

// Returns none if the figure would be too small to read.
pub fn draw(take figure: Figure) -> Drawing? {
  scale = fitting_scale(figure)
  (low, high) = bounds(figure)
  figure.scale_and_move(scale, (picture_size() - (low + high) * scale) / 2)
  if figure.edges.any(edge => figure.segment(edge).length() < min_edge_pixels) { return none }
  Drawing { marks: marks_on(figure), figure }
}

// Turns the figure so that one of its lines is level, and it fills as much of the picture as it
// can. Level parallels are easier to see, so they're worth a little of that.
pub fn leveled(figure: Figure) -> Figure {
  best = figure.lines()
      .max_by(line => {
        fitting_scale(turned(copy figure, -line.direction))
          * if line.arrows > 0 { 1.15 } else { 1.0 }
      })?.direction
    else panic("a figure has lines")
  turned(figure, -best)
}

fn turned(take figure: Figure, degrees: Int) -> Figure {
  figure.rotate(degrees)
  figure
}

fn picture_size() -> Position { vec2(F64(boards.width), F64(boards.height)) }

fn bounds(figure: Figure) -> (Position, Position) {
  var low = figure.positions[0], high = figure.positions[0]
  for position in figure.positions {
    low = low.min(position)
    high = high.max(position)
  }

  (low, high)
}

fn fitting_scale(figure: Figure) -> F64 {
  (low, high) = bounds(figure)
  scales = (picture_size() - 2.0 * margin) / (high - low)
  min(min(scales.x, scales.y), max_pixels_per_unit)
}

fn marks_on(figure: Figure) -> List<Segment> {
  var marks = List<Segment>()
  for line in figure.lines() { marks += marks_along(line, figure) }
  for square in figure.squares() { marks += corner_mark(square, figure) }

  marks
}

// A line's arrows go on its longest edge, and share one with ticks only if they have to.
fn marks_along(line: Line, figure: Figure) -> List<Segment> {
  edges = figure.walk(line.points[0], line.direction)
  arrowed = edges.find_max_by(edge => (edge.ticks == 0, figure.segment(edge).length()))
  along = plane.unit(F64(line.direction))
  across = plane.unit(F64(line.direction + 90))
  var marks = List<Segment>()
  for at, edge in edges {
    arrows = if arrowed == at { line.arrows } else { 0 }
    middle = figure.segment(edge).at(0.5)
    shift = along * if arrows > 0 and edge.ticks > 0 { 11.0 } else { 0.0 }
    for center in row(edge.ticks, middle - shift, along * 4.5) {
      marks.push(Segment { start: center - across * 6.0, end: center + across * 6.0 })
    }

    for center in row(arrows, middle + shift, along * 6.0) {
      for side in [-5.0, 5.0] {
        marks.push(Segment {
          start: center + along * 4.0,
          end: center - along * 4.0 + across * side,
        })
      }
    }
  }

  marks
}

fn row(count: Int, middle: Position, spacing: Position) -> List<Position> {
  List.filled_by(count, i => middle + spacing * (F64(i) - F64(count - 1) / 2.0))
}

// One right angle tells a square from a rhombus. The question names each square too, since every
// corner may have a line through it.
fn corner_mark(square: Shape, figure: Figure) -> List<Segment> {
  for i, corner in square.corners {
    from = figure.direction(corner, square.corners[(i + 1) % 4]) else panic("its sides are drawn")
    if not figure.gaps(corner).any(gap => gap.from == from and gap.degrees() == 90) { continue }

    vertex = figure.positions[corner]
    arms = [plane.unit(F64(from)) * 10.0, plane.unit(F64(from + 90)) * 10.0]
    return arms.map(arm => Segment { start: vertex + arm, end: vertex + arms[0] + arms[1] })
  }

  []
}
