// A figure: points, the straight edges between them, and the marks on those edges.
import ./angles { Angle, Direction, Point, turn }
import ./plane { Position, Segment, rounding }

// Edges with the same number of ticks are equal, unless they have none. Lines with arrows are
// parallel to the other lines with arrows that run the same way.
pub data Edge {
  from: Point,
  to: Point,
  direction: Direction,
  ticks: Int = 0,
  has_arrows: Bool = false,
}

pub fn Edge.reversed(self) -> Edge {
  Edge { ..self, from: @to, to: @from, direction: turn(@direction, 180) }
}

fn Edge.joins(self, side: Side) -> Bool { side == (@from, @to) or side == (@to, @from) }

// The two ends of an edge or a line.
pub type Side = (Point, Point)

pub type ShapeKind = square | equilateral | isosceles | scalene | trapezoid | quadrilateral

// The corners go counterclockwise.
pub data Shape { kind: ShapeKind, corners: List<Point> }

pub type Figure {
  pub readonly positions: List<Position> = [],
  pub readonly edges: List<Edge> = [],
  pub readonly shapes: List<Shape> = [],
}

// A change can't be made to this figure, which may be left half changed.
pub data Misfit {}

// More than this many ticks or arrows on a line are hard to count.
const max_marks = 3

pub fn Figure.new() -> Figure { Figure {} }

pub fn Figure.add_point(edit self, position: Position) -> Point {
  @positions.push(position)
  @positions.size - 1
}

// Joins two points, if the line between them runs in a whole number of degrees.
pub fn Figure.connect(edit self, from: Point, to: Point) -> ignorable Edge {
  if from == to or @direction(from, to) is not none { fail Misfit {} }
  heading = plane.heading(@positions[from], @positions[to])
  if (heading - heading.round()).abs() > rounding { fail Misfit {} }

  degrees = heading.round().to_int() else panic("a heading is finite")
  edge = Edge { from, to, direction: turn(0, degrees) }
  @edges.push(edge)
  edge
}

// Adds a shape, and any of its sides that aren't drawn yet.
pub fn Figure.add_shape(edit self, kind: ShapeKind, corners: [Point]) {
  for i, corner in corners {
    next = corners[(i + 1) % corners.size]
    if @direction(corner, next) is none { @connect(corner, next) }
  }

  shape = Shape { kind, corners }
  if @positions.any(position => @is_inside(position, shape)) { fail Misfit {} }
  @shapes.push(shape)
}

// Puts a new point on an edge. A ticked edge stays whole, since a pupil couldn't tell whether the
// ticks meant all of it or just one part.
pub fn Figure.split(edit self, edge: Edge, position: Position) -> Point {
  at = @index_of((edge.from, edge.to))
  if @edges[at].ticks > 0 { fail Misfit {} }

  point = @add_point(position)
  @edges.push(Edge { ..@edges[at], from: point })
  @edges[at].to = point
  point
}

// Gives the second side the first one's ticks, which are new if it has none.
pub fn Figure.mark_equal(edit self, side: Side, other: Side) {
  first = @index_of(side)
  second = @index_of(other)
  if (@segment(@edges[first]).length() - @segment(@edges[second]).length()).abs() > rounding {
    panic("only equal sides are marked equal")
  }

  if @edges[first].ticks == 0 {
    in_use = @edges.map(edge => edge.ticks).max() else panic("the figure has these edges")
    if in_use == max_marks { fail Misfit {} }
    @edges[first].ticks = in_use + 1
  }

  @edges[second].ticks = @edges[first].ticks
}

pub fn Figure.mark_parallel(edit self, side: Side, other: Side) {
  first = @index_of(side)
  second = @index_of(other)
  if @edges[first].direction % 180 != @edges[second].direction % 180 {
    panic("only parallel lines are marked parallel")
  }

  @edges[first].has_arrows = true
  @edges[second].has_arrows = true
  if @arrowed_directions().size > max_marks { fail Misfit {} }
}

// Turns the whole figure counterclockwise.
pub fn Figure.rotate(edit self, degrees: Int) {
  right = plane.unit(F64(degrees))
  up = plane.unit(F64(degrees + 90))
  for edit position in @positions { position = right * position.x + up * position.y }
  for edit edge in @edges { edge.direction = turn(edge.direction, degrees) }
}

pub fn Figure.scale_and_move(edit self, scale: F64, offset: Position) {
  for edit position in @positions { position = position * scale + offset }
}

fn Figure.index_of(self, side: Side) -> Size {
  @edges.find_where(edge => edge.joins(side)) else panic("an edge joins the points")
}

// Whether each side is a single edge, and the two are ticked alike.
pub fn Figure.has_same_ticks(self, side: Side, other: Side) -> Bool {
  ticks = @edges.first_where(edge => edge.joins(side))?.ticks else return false
  ticks > 0 and @edges.any(edge => edge.joins(other) and edge.ticks == ticks)
}

pub fn Figure.squares(self) -> List<Shape> { @shapes.filter(shape => shape.kind is :square) }

pub fn Figure.segment(self, edge: Edge) -> Segment {
  Segment { start: @positions[edge.from], end: @positions[edge.to] }
}

fn Figure.is_inside(self, position: Position, shape: Shape) -> Bool {
  plane.is_inside(position, shape.corners.map(corner => @positions[corner]))
}

pub fn Figure.is_covered(self, position: Position) -> Bool {
  @shapes.any(shape => @is_inside(position, shape))
}

// Returns the edges at a point, each leading away from it, in counterclockwise order.
pub fn Figure.rays(self, point: Point) -> List<Edge> {
  claim every later, ray in result {
    every earlier in 0..later { result[earlier].direction <= ray.direction }
  }

  claim every edge in @edges {
    (edge.from != point or result.has(edge)) and (edge.to != point or result.has(edge.reversed()))
  }

  var rays = List<Edge>()
  for edge in @edges {
    if edge.from == point { rays.push(edge) }
    if edge.to == point { rays.push(edge.reversed()) }
  }

  rays.sort_by(ray => ray.direction)
  rays
}

pub fn Figure.ray(self, point: Point, direction: Direction) -> Edge? {
  backward = turn(direction, 180)
  for edge in @edges {
    if edge.from == point and edge.direction == direction { return edge }
    if edge.to == point and edge.direction == backward { return edge.reversed() }
  }

  none
}

// Returns the angles between neighboring rays at a point. The end of a line has none.
pub fn Figure.gaps(self, vertex: Point) -> List<Angle> {
  claim every gap in result { @leaves_whole(gap) }

  rays = @rays(vertex)
  if rays.size < 2 { return [] }
  List.filled_by(rays.size, i => {
    Angle { vertex, from: rays[i].direction, to: rays[(i + 1) % rays.size].direction }
  })
}

// Whether no edge at the angle's vertex runs between its arms.
pub spec fn Figure.leaves_whole(self, angle: Angle) -> Bool {
  every edge in @edges {
    not (edge.from == angle.vertex and angle.contains(edge.direction))
      and not (edge.to == angle.vertex and angle.contains(turn(edge.direction, 180)))
  }
}

// Returns the points that name an angle: its vertex, between the nearest point on each arm.
pub fn Figure.points_of(self, angle: Angle) -> [Point; 3] {
  one = @ray(angle.vertex, angle.from) else panic("an angle's arms are drawn")
  other = @ray(angle.vertex, angle.to) else panic("an angle's arms are drawn")
  [min(one.to, other.to), angle.vertex, max(one.to, other.to)]
}

// Returns the edges that lead straight on from a point, in order.
pub fn Figure.walk(self, start: Point, direction: Direction) -> List<Edge> {
  var edges = List<Edge>(), at = start
  while @ray(at, direction) is some(edge) {
    edges.push(edge)
    at = edge.to
  }

  edges
}

// Returns the direction from one point to another, if a straight line is drawn between them.
pub fn Figure.direction(self, from: Point, to: Point) -> Direction? {
  @rays(from).first_where(ray => @walk(from, ray.direction).any(edge => edge.to == to))?.direction
}

// A straight line from end to end. Its direction is below 180.
pub data Line { points: List<Point>, direction: Direction, arrows: Int }

pub fn Line.ends(self) -> Side { (@points[0], @points[@points.size - 1]) }

pub fn Figure.lines(self) -> List<Line> {
  arrowed = @arrowed_directions()
  var lines = List<Line>()
  for edge in @edges {
    first = if edge.direction < 180 { edge } else { edge.reversed() }
    if @ray(first.from, turn(first.direction, 180)) is not none { continue }

    edges = @walk(first.from, first.direction)
    var arrows = 0
    if edges.any(part => part.has_arrows) {
      arrows = 1 + (arrowed.find(first.direction) else panic("every arrowed direction is listed"))
    }

    lines.push(Line {
      points: [first.from] + edges.map(part => part.to),
      direction: first.direction,
      arrows,
    })
  }

  lines
}

fn Figure.arrowed_directions(self) -> List<Int> {
  Set.of(@edges.filter(edge => edge.has_arrows).map(edge => edge.direction % 180)).keys()
}
