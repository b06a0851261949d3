// Grows a figure by attaching one piece at a time.
import random { Rng }
import vectors { vec2 }
import ./angles { Angle, Direction, Point, turn }
import ./facts { Syllabus }
import ./figures { Edge, Figure, Misfit, ShapeKind }
import ./plane { Position, Segment }

type Piece =
  | square
  | equilateral
  | isosceles_on_base
  | isosceles_on_leg
  | scalene
  | trapezoid
  | parallel_line  // through a corner, and parallel to another side
  | parallel_cut   // across a shape, and parallel to one of its sides
  | cut            // from a corner or a side, across a shape
  | join           // between two points that are already there
  | extension      // a side that runs on past its corner
  | bow_tie        // two sides that run on past their corner, to make a second triangle

// How often a piece is chosen. There are no squares, ticks or arrows for a class that has no fact
// about them.
fn Piece.weight(self, syllabus: Syllabus) -> F64 {
  has_parallels = syllabus.facts.any(fact => fact is :alternate | :corresponding | :cointerior)
  (is_useful, weight) = match self {
    :square => (syllabus.covers(:square), 3.0)
    :equilateral => (syllabus.covers(:equilateral), 2.0)
    :isosceles_on_base => (syllabus.covers(:isosceles), 1.5)
    :isosceles_on_leg => (syllabus.covers(:isosceles), 2.5)
    :trapezoid => (has_parallels, 1.5)
    :parallel_line | :parallel_cut => (has_parallels, 3.0)
    :scalene | :cut | :extension | :bow_tie => (true, 2.0)
    :join => (true, 6.0)  // Most joins don't fit.
  }

  if is_useful { weight } else { 0.0 }
}

fn choose(pieces: [Piece], syllabus: Syllabus, edit rng: Rng) -> Piece {
  weights = pieces.map(piece => piece.weight(syllabus))
  pieces[rng.weighted(weights) else panic("any class can have a scalene triangle")]
}

const first_pieces: List<Piece> = [
  :square,
  :equilateral,
  :isosceles_on_base,
  :isosceles_on_leg,
  :scalene,
  :trapezoid,
]

// Returns a figure of one shape, which is chosen at random.
pub fn start(syllabus: Syllabus, edit rng: Rng) -> Figure {
  loop {
    piece = choose(first_pieces, syllabus, edit rng)
    if attached(first_side(), piece, edit rng) is some(figure) { return figure }
  }
}

// Returns a quadrilateral with no parallel sides, which is a shape that no piece adds.
pub fn start_with_quadrilateral(edit rng: Rng) -> Figure {
  loop {
    var figure = first_side()
    add_quadrilateral(edit figure, edit rng) catch _ { continue }
    if is_tidy(figure) { return figure }
  }
}

// A level line, 1 long, for the first shape to stand on.
fn first_side() -> Figure {
  var figure = Figure()
  left = figure.add_point(vec2(0.0, 0.0))
  right = figure.add_point(vec2(1.0, 0.0))
  _ = figure.connect(left, right) catch _ { panic("a level line runs at 0°") }
  figure
}

// Returns the figure with one more piece, or none if the piece that was tried didn't fit.
pub fn grown(figure: Figure, syllabus: Syllabus, edit rng: Rng) -> Figure? {
  piece = choose(Piece.all, syllabus, edit rng)
  attached(copy figure, piece, edit rng)
}

fn attached(take figure: Figure, piece: Piece, edit rng: Rng) -> Figure? {
  attach(edit figure, piece, edit rng) catch _ { return none }
  if is_tidy(figure) { figure } else { none }
}

fn attach(edit figure: Figure, piece: Piece, edit rng: Rng) fails Misfit {
  match piece {
    :square => add_square(edit figure, edit rng)
    :equilateral => add_equilateral(edit figure, edit rng)
    :isosceles_on_base => add_isosceles_on_base(edit figure, edit rng)
    :isosceles_on_leg => add_isosceles_on_leg(edit figure, edit rng)
    :scalene => add_scalene(edit figure, edit rng)
    :trapezoid => add_trapezoid(edit figure, edit rng)
    :parallel_line => add_parallel_line(edit figure, edit rng)
    :parallel_cut => add_parallel_cut(edit figure, edit rng)
    :cut => add_cut(edit figure, edit rng)
    :join => add_join(edit figure, edit rng)
    :extension => add_extension(edit figure, edit rng)
    :bow_tie => add_bow_tie(edit figure, edit rng)
  }
}

const min_clearance = 0.22
const min_gap_degrees = 15
const min_bend_degrees = 10

// Lines meet only at points, nothing nearly touches, and no bend could be taken for a straight
// line.
fn is_tidy(figure: Figure) -> Bool {
  for i, edge in figure.edges {
    segment = figure.segment(edge)
    if figure.edges[..i].any(other => segment.crossing(figure.segment(other)) is not none) {
      return false
    }

    for point, position in figure.positions {
      is_end = point == edge.from or point == edge.to
      if not is_end and segment.distance_to(position) < min_clearance { return false }
    }
  }

  for point in 0..figure.positions.size {
    rays = figure.rays(point)
    for i, ray in rays {
      for other in rays[..i] {
        degrees = Angle.between(point, ray.direction, other.direction).degrees()
        if degrees < min_gap_degrees or 0 < 180 - degrees < min_bend_degrees { return false }
      }
    }
  }

  true
}

// An edge for a shape to stand on. `side` is 1 for a shape on its left, and -1 for one on its
// right.
data Site { base: Edge, side: Int }

fn Site.reversed(self) -> Site { Site { base: @base.reversed(), side: -@side } }

// Returns the position at an angle to the base, seen from its start, and `reach` times its length
// away.
fn Site.toward(self, figure: Figure, degrees: Int, reach: F64) -> Position {
  base = figure.segment(@base)
  base.start + plane.unit(F64(@base.direction + @side * degrees)) * (base.length() * reach)
}

// Returns the third corner of the triangle with these angles at the base's start and end.
fn Site.apex(self, figure: Figure, at_start: Int, at_end: Int) -> Position {
  @toward(figure, at_start, sine(at_end) / sine(at_start + at_end))
}

fn sine(degrees: Int) -> F64 { F64(degrees).to_radians().sin() }

// Chooses a shape's angle at the base's start. It favors one that carries on a line which ends
// there, since that ties the new shape's angles to its neighbor's.
fn Site.choose_angle(self, figure: Figure, low: Int, high: Int, edit rng: Rng) -> Int {
  straight = figure.rays(@base.from)
    .map(ray => (@side * (ray.direction + 180 - @base.direction)).floor_mod(360))
    .filter(degrees => low <= degrees <= high)
  if rng.chance(0.7) and rng.choice(straight) is some(degrees) { return degrees }
  rng.between(low, high)
}

// `new_corners` go around from the base's end to its start.
fn Site.build(self, edit figure: Figure, kind: ShapeKind, new_corners: [Point]) {
  corners = [@base.from, @base.to] + new_corners
  figure.add_shape(kind, if @side == 1 { corners } else { corners.reversed() })
}

fn any_ray(figure: Figure, edit rng: Rng) -> Edge {
  edge = rng.choice(figure.edges) else panic("a figure starts with an edge")
  if rng.chance(0.5) { edge } else { edge.reversed() }
}

fn open_site(figure: Figure, edit rng: Rng) -> Site {
  var sites = List<Site>()
  for base in figure.edges {
    for side in [1, -1] {
      site = Site { base, side }
      if not figure.is_covered(site.toward(figure, 1, 0.5)) { sites.push(site) }
    }
  }

  chosen = rng.choice(sites) else panic("a figure has an outline")
  if rng.chance(0.5) { chosen } else { chosen.reversed() }
}

// A triangle may also stand inside a square.
fn triangle_site(figure: Figure, edit rng: Rng) -> Site {
  squares = figure.squares()
  if rng.chance(0.3) and rng.choice(squares) is some(square) {
    at = rng.below(4)
    rays = figure.rays(square.corners[at])
    base = rays.first_where(ray => ray.to == square.corners[(at + 1) % 4])
      else panic("a square's sides stay whole")
    return Site { base, side: 1 }
  }

  open_site(figure, edit rng)
}

fn add_square(edit figure: Figure, edit rng: Rng) {
  site = open_site(figure, edit rng)
  (a, b) = (site.base.from, site.base.to)
  c = figure.add_point(site.reversed().toward(figure, 90, 1.0))
  d = figure.add_point(site.toward(figure, 90, 1.0))
  site.build(edit figure, :square, [c, d])
  for side in [(b, c), (c, d), (d, a)] { figure.mark_equal((a, b), side) }
}

fn add_equilateral(edit figure: Figure, edit rng: Rng) {
  site = triangle_site(figure, edit rng)
  (a, b) = (site.base.from, site.base.to)
  c = figure.add_point(site.apex(figure, 60, 60))
  site.build(edit figure, :equilateral, [c])
  for side in [(b, c), (c, a)] { figure.mark_equal((a, b), side) }
}

fn add_isosceles_on_base(edit figure: Figure, edit rng: Rng) {
  site = triangle_site(figure, edit rng)
  base_angle = site.choose_angle(figure, 28, 76, edit rng)
  if base_angle == 60 { fail Misfit {} }
  apex = figure.add_point(site.apex(figure, base_angle, base_angle))
  site.build(edit figure, :isosceles, [apex])
  figure.mark_equal((apex, site.base.from), (apex, site.base.to))
}

fn add_isosceles_on_leg(edit figure: Figure, edit rng: Rng) {
  site = open_site(figure, edit rng)
  apex_angle = site.choose_angle(figure, 28, 124, edit rng)

  // An odd apex would leave half a degree in each base angle.
  if apex_angle == 60 or apex_angle % 2 == 1 { fail Misfit {} }
  foot = figure.add_point(site.toward(figure, apex_angle, 1.0))
  site.build(edit figure, :isosceles, [foot])
  figure.mark_equal((site.base.from, site.base.to), (site.base.from, foot))
}

fn add_scalene(edit figure: Figure, edit rng: Rng) {
  site = open_site(figure, edit rng)
  at_start = site.choose_angle(figure, 28, 124, edit rng)
  at_end = site.reversed().choose_angle(figure, 28, 152 - at_start, edit rng)
  if Set.of([at_start, at_end, 180 - at_start - at_end]).size < 3 { fail Misfit {} }
  apex = figure.add_point(site.apex(figure, at_start, at_end))
  site.build(edit figure, :scalene, [apex])
}

// Some of these are parallelograms.
fn add_trapezoid(edit figure: Figure, edit rng: Rng) {
  site = open_site(figure, edit rng)
  at_start = site.choose_angle(figure, 50, 130, edit rng)
  at_end = if rng.chance(0.25) {
    180 - at_start
  } else {
    site.reversed().choose_angle(figure, 50, 130, edit rng)
  }

  height = length_between(0.6, 0.9, edit rng)
  top = 1.0 - height * sine(at_start + at_end) / (sine(at_start) * sine(at_end))
  if top < 0.4 { fail Misfit {} }

  (a, b) = (site.base.from, site.base.to)
  c = figure.add_point(site.reversed().toward(figure, at_end, height / sine(at_end)))
  d = figure.add_point(site.toward(figure, at_start, height / sine(at_start)))
  site.build(edit figure, :trapezoid, [c, d])
  figure.mark_parallel((a, b), (c, d))
  if at_start + at_end == 180 { figure.mark_parallel((b, c), (d, a)) }
}

fn add_quadrilateral(edit figure: Figure, edit rng: Rng) {
  site = open_site(figure, edit rng)
  at_a = site.choose_angle(figure, 55, 125, edit rng)
  at_b = site.reversed().choose_angle(figure, 55, 125, edit rng)
  at_d = rng.between(55, 135)

  // No two sides could be taken for parallels.
  if [at_b, at_d].any(beside => (at_a + beside - 180).abs() < min_bend_degrees) { fail Misfit {} }

  ad = length_between(0.7, 1.1, edit rng)
  at_c = 360 - at_a - at_b - at_d
  if not 50 <= at_c <= 140 { fail Misfit {} }
  bc = (ad * sine(at_d) - sine(at_a + at_d)) / sine(at_c)
  cd = (sine(at_b) - ad * sine(at_a + at_b)) / sine(at_c)
  if min(bc, cd) < 0.5 { fail Misfit {} }

  c = figure.add_point(site.reversed().toward(figure, at_b, bc))
  d = figure.add_point(site.toward(figure, at_a, ad))
  site.build(edit figure, :quadrilateral, [c, d])
}

fn length_between(low: F64, high: F64, edit rng: Rng) -> F64 { low + (high - low) * rng.float() }

// Draws a line from a point out into the open, and returns its far end.
fn sprout(edit figure: Figure, from: Point, direction: Direction, length: F64) -> Point {
  position = figure.positions[from] + plane.unit(F64(direction)) * length
  if figure.ray(from, direction) is not none or figure.is_covered(position) { fail Misfit {} }
  end = figure.add_point(position)
  figure.connect(from, end)
  end
}

// Draws a line from a point to the first edge in its way, and returns where they meet.
fn cast(edit figure: Figure, from: Point, direction: Direction) -> Point {
  if figure.ray(from, direction) is not none { fail Misfit {} }
  origin = figure.positions[from]
  beam = Segment { start: origin, end: origin + plane.unit(F64(direction)) * 2.5 }
  hits = figure.edges.filter_map(edge => beam.crossing(figure.segment(edge)).map(at => (edge, at)))
  (edge, position) = hits.min_by(hit => (hit.1 - origin).length()) else fail Misfit {}
  end = figure.split(edge, position)
  figure.connect(from, end)
  end
}

// Returns another edge at this one's far end, which doesn't lie along it.
fn any_branch(figure: Figure, edge: Edge, edit rng: Rng) -> Edge {
  branches = figure.rays(edge.to).filter(ray => ray.direction % 180 != edge.direction % 180)
  rng.choice(branches) else fail Misfit {}
}

fn add_parallel_line(edit figure: Figure, edit rng: Rng) {
  transversal = any_ray(figure, edit rng)
  model = any_branch(figure, transversal, edit rng)
  length = length_between(0.65, 0.9, edit rng)
  directions = rng.sample([model.direction, turn(model.direction, 180)], rng.between(1, 2))
  for direction in directions {
    end = sprout(edit figure, transversal.from, direction, length)
    figure.mark_parallel((model.from, model.to), (transversal.from, end))
  }
}

fn split_near_middle(edit figure: Figure, edge: Edge, edit rng: Rng) -> Point {
  figure.split(edge, figure.segment(edge).at(length_between(0.45, 0.62, edit rng)))
}

fn add_parallel_cut(edit figure: Figure, edit rng: Rng) {
  transversal = any_ray(figure, edit rng)
  model = any_branch(figure, transversal, edit rng)
  from = split_near_middle(edit figure, transversal, edit rng)
  to = cast(edit figure, from, model.direction)
  figure.mark_parallel((model.from, model.to), (from, to))
}

fn add_cut(edit figure: Figure, edit rng: Rng) {
  edge = any_ray(figure, edit rng)
  from = if rng.chance(0.3) { split_near_middle(edit figure, edge, edit rng) } else { edge.from }
  gap = rng.choice(figure.gaps(from).filter(gap => 50 <= gap.degrees() <= 180)) else fail Misfit {}
  _ = cast(edit figure, from, turn(gap.from, rng.between(25, gap.degrees() - 25)))
}

fn add_join(edit figure: Figure, edit rng: Rng) {
  from = rng.below(figure.positions.size)
  figure.connect(from, rng.below(figure.positions.size))
}

fn add_extension(edit figure: Figure, edit rng: Rng) {
  side = any_ray(figure, edit rng)
  _ = if rng.chance(0.3) {
    cast(edit figure, side.to, side.direction)
  } else {
    sprout(edit figure, side.to, side.direction, length_between(0.5, 0.8, edit rng))
  }
}

fn add_bow_tie(edit figure: Figure, edit rng: Rng) {
  knot = rng.below(figure.positions.size)
  gap = rng.choice(figure.gaps(knot).filter(gap => 30 <= gap.degrees() <= 110)) else fail Misfit {}
  wing = turn(gap.from, 180)
  tip = sprout(edit figure, knot, wing, length_between(0.7, 1.0, edit rng))
  site = Site { base: Edge { from: knot, to: tip, direction: wing }, side: 1 }
  apex = figure.add_point(site.apex(figure, gap.degrees(), rng.between(35, 145 - gap.degrees())))
  site.build(edit figure, :scalene, [apex])
}
