// Finds the relations in a figure. It goes by the ticks and arrows, and never by lengths or
// directions that happen to be equal, so a key can only rely on what a pupil can see.
import ./angles { Angle, Direction, Point, turn }
import ./figures { Figure, Line }
import ./relations { Reason, Relation, Total }

// Returns the relations that a key may cite. Three letters can't name a straight or a reflex angle
// clearly, so these have none.
pub fn relations_for_key(figure: Figure) -> List<Relation> { relations_below(180, figure) }

// Returns the relations that a pupil could use, straight and reflex angles included. Any search for
// a shortcut, a way round a fact or a spare given has to go by these.
pub fn relations_for_pupil(figure: Figure) -> List<Relation> { relations_below(360, figure) }

fn relations_below(degrees: Int, figure: Figure) -> List<Relation> {
  lines = figure.lines()
  var survey = Survey {
    figure,
    too_wide: degrees,
    sightlines: sightlines_along(lines, figure.positions.size),
  }

  // Of two equally short keys, the solver takes the one whose relations come first.
  survey.add_squares()
  for i, line in lines {
    for other in lines[..i] {
      if line.arrows > 0 and line.arrows == other.arrows { survey.add_parallels(other, line) }
    }
  }

  for point in 0..figure.positions.size {
    survey.add_vertical(point)
    survey.add_fans(point)
  }

  for point in 0..figure.positions.size { survey.add_polygons(point) }

  survey.found
}

// For each point, the direction of every point that a straight line leads to.
type Sightlines = List<Map<Point, Direction>>

fn sightlines_along(lines: [Line], point_count: Size) -> Sightlines {
  var sightlines = List.filled(point_count, Map<Point, Direction>())
  for line in lines {
    for i, later in line.points {
      for earlier in line.points[..i] {
        sightlines[earlier][later] = line.direction
        sightlines[later][earlier] = turn(line.direction, 180)
      }
    }
  }

  sightlines
}

type Survey {
  figure: read Figure,
  too_wide: Int,
  sightlines: Sightlines,
  found: List<Relation> = [],
}

// Adds the relation if none of its angles is too wide, and both arms of each are drawn.
fn Survey.add(edit self, reason: Reason, take parts: List<Angle>, total: Total) {
  relation = Relation { reason, parts, total }
  for angle in relation.angles() {
    if angle.degrees() >= @too_wide { return }
    if [angle.from, angle.to].any(arm => @figure.ray(angle.vertex, arm) is none) { return }
  }

  @found.push(relation)
}

fn Survey.direction(self, from: Point, to: Point) -> Direction {
  @sightlines[from].get(to) else panic("a line joins the points")
}

fn Survey.corner(self, a: Point, vertex: Point, b: Point) -> Angle {
  Angle.between(vertex, @direction(vertex, a), @direction(vertex, b))
}

fn Survey.add_squares(edit self) {
  for square in @figure.squares() {
    [a, b, c, d] = square.corners else panic("a square has four corners")
    for angle in @corners_of(a, b, c, d) { @add(:square([a, b, c, d]), [angle], :degrees(90)) }
  }
}

// Returns the angles inside a quadrilateral whose corners go counterclockwise.
fn Survey.corners_of(self, a: Point, b: Point, c: Point, d: Point) -> List<Angle> {
  [(d, a, b), (a, b, c), (b, c, d), (c, d, a)].map(((before, vertex, after)) => {
    Angle { vertex, from: @direction(vertex, after), to: @direction(vertex, before) }
  })
}

fn Survey.add_parallels(edit self, one: Line, other: Line) {
  (first, second) = (one.ends(), other.ends())
  for p in one.points {
    for q in other.points {
      across = @sightlines[p].get(q) else continue
      back = turn(across, 180)
      for along in [one.direction, turn(one.direction, 180)] {
        at_p = Angle.between(p, across, along)
        at_q = Angle.between(q, back, along)
        @add(:alternate(first, second), [at_p], :angle(Angle.between(q, back, turn(along, 180))))
        @add(:corresponding(first, second), [at_p], :angle(Angle.between(q, across, along)))
        @add(:corresponding(first, second), [at_q], :angle(Angle.between(p, back, along)))
        @add(:cointerior(first, second), [at_p, at_q], :degrees(180))
      }
    }
  }
}

fn Survey.add_vertical(edit self, vertex: Point) {
  rays = @figure.rays(vertex)
  for first in rays.filter(ray => ray.direction < 180) {
    for second in rays {
      angle = Angle { vertex, from: first.direction, to: second.direction }
      opposite = Angle { vertex, from: turn(angle.from, 180), to: turn(angle.to, 180) }
      if 0 < angle.degrees() < 180 { @add(:vertical, [angle], :angle(opposite)) }
    }
  }
}

// Any two or more rays divide the full turn. All of its shares but one add up to the rest of it.
fn Survey.add_fans(edit self, vertex: Point) {
  var fans: List<List<Direction>> = [[]]
  for ray in @figure.rays(vertex) { fans += fans.map(fan => fan + [ray.direction]) }

  for fan in fans.filter(fan => fan.size >= 2) {
    shares =
      List.filled_by(fan.size, i => Angle { vertex, from: fan[i], to: fan[(i + 1) % fan.size] })
    @add(:around(vertex), shares, :degrees(360))
    for left_out in shares {
      others = shares.filter(share => share != left_out)
      rest = Angle { vertex, from: left_out.to, to: left_out.from }
      if rest.degrees() == 180 {
        @add(:on_line(@figure.points_of(rest)), others, :degrees(180))
      }

      if others.size > 1 { @add(:adjacent, others, :angle(rest)) }
    }
  }
}

// Finds each triangle and quadrilateral once, counterclockwise from its lowest point.
fn Survey.add_polygons(edit self, a: Point) {
  for b in @sightlines[a].keys().filter(b => b > a) {
    for c in @sightlines[b].keys().filter(c => c > a) {
      if @sightlines[c].has(a) and @turns_left(a, b, c) { @add_triangle(a, b, c) }
      for d in @sightlines[c].keys().filter(d => d > a and @sightlines[d].has(a)) {
        // Four points that go clockwise, or cross over, have a larger sum.
        corners = @corners_of(a, b, c, d)
        sizes = corners.map(corner => corner.degrees())
        if sizes.sum() == 360 and sizes.all(size => size % 180 != 0) {
          @add(:quadrilateral([a, b, c, d]), corners, :degrees(360))
        }
      }
    }
  }
}

fn Survey.turns_left(self, from: Point, at: Point, to: Point) -> Bool {
  ahead = @direction(from, at)
  Angle { vertex: at, from: ahead, to: turn(ahead, 180) }.contains(@direction(at, to))
}

fn Survey.add_triangle(edit self, a: Point, b: Point, c: Point) {
  is_equilateral = @figure.has_same_ticks((a, b), (b, c)) and @figure.has_same_ticks((a, b), (c, a))
  for (top, left, right) in [(a, b, c), (b, c, a), (c, a, b)] {
    apex = @corner(left, top, right)
    base = [@corner(top, left, right), @corner(top, right, left)]
    legs = [(top, left), (top, right)]
    if is_equilateral { @add(:equilateral([a, b, c]), [apex], :degrees(60)) }
    if @figure.has_same_ticks(legs[0], legs[1]) {
      @add(:base_angles(legs[0], legs[1]), [base[0]], :angle(base[1]))
      for angle in base {
        @add(:isosceles_sum(legs[0], legs[1]), [apex, angle, angle], :degrees(180))
      }
    }

    for (kept, extended) in [(apex.from, apex.to), (apex.to, apex.from)] {
      @add(:exterior([a, b, c]), base, :angle(Angle.between(top, kept, turn(extended, 180))))
    }
  }

  @add(:triangle([a, b, c]), [@corner(c, a, b), @corner(a, b, c), @corner(b, c, a)], :degrees(180))
}
