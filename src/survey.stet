// Finds the relations in a figure. It goes by the ticks and arrows, and never by lengths or
// directions that happen to be equal, so a key can only rely on what a pupil can see.
import ./angles { Angle, Direction, Point, turn }
import ./figures { Figure, Line }
import ./relations { Reason, Relation, Total }

pub fn relations_in(figure: Figure) -> List<Relation> {
  lines = figure.lines()
  var survey = Survey { figure, sightlines: sightlines_along(lines, figure.positions.size) }

  // Of two equally short keys, the solver takes the one whose relations come first.
  survey.add_squares()
  for i, line in lines {
    for other in lines[..i] {
      if line.arrows > 0 and line.arrows == other.arrows { survey.add_parallels(other, line) }
    }
  }

  for point in 0..figure.positions.size {
    survey.add_vertical(point)
    survey.add_fans(point)
  }

  for point in 0..figure.positions.size { survey.add_polygons(point) }

  survey.found
}

// For each point, the direction of every point that a straight line leads to.
type Sightlines = List<Map<Point, Direction>>

fn sightlines_along(lines: [Line], point_count: Size) -> Sightlines {
  var sightlines = List.filled(point_count, Map<Point, Direction>())
  for line in lines {
    for i, later in line.points {
      for earlier in line.points[..i] {
        sightlines[earlier][later] = line.direction
        sightlines[later][earlier] = turn(line.direction, 180)
      }
    }
  }

  sightlines
}

type Survey { figure: read Figure, sightlines: Sightlines, found: List<Relation> = [] }

// Adds the relation if both arms of each of its angles are drawn.
fn Survey.add(edit self, reason: Reason, take parts: List<Angle>, total: Total) {
  relation = Relation { reason, parts, total }
  for angle in relation.angles() {
    if [angle.from, angle.to].any(arm => @figure.ray(angle.vertex, arm) is none) { return }
  }

  @found.push(relation)
}

fn Survey.direction(self, from: Point, to: Point) -> Direction {
  @sightlines[from].get(to) else panic("a line joins the points")
}

fn Survey.corner(self, a: Point, vertex: Point, b: Point) -> Angle {
  Angle.between(vertex, @direction(vertex, a), @direction(vertex, b))
}

fn Survey.add_squares(edit self) {
  for square in @figure.shapes.filter(shape => shape.kind is :square) {
    [a, b, c, d] = square.corners else panic("a square has four corners")
    for angle in @corners_of(a, b, c, d) { @add(:square([a, b, c, d]), [angle], :degrees(90)) }
  }
}

fn Survey.corners_of(self, a: Point, b: Point, c: Point, d: Point) -> List<Angle> {
  [@corner(d, a, b), @corner(a, b, c), @corner(b, c, d), @corner(c, d, a)]
}

fn Survey.add_parallels(edit self, one: Line, other: Line) {
  (first, second) = (one.ends(), other.ends())
  for p in one.points {
    for q in other.points {
      across = @sightlines[p].get(q) else continue
      back = turn(across, 180)
      for along in [one.direction, turn(one.direction, 180)] {
        at_p = Angle.between(p, across, along)
        at_q = Angle.between(q, back, along)
        @add(:alternate(first, second), [at_p], :angle(Angle.between(q, back, turn(along, 180))))
        @add(:corresponding(first, second), [at_p], :angle(Angle.between(q, across, along)))
        @add(:corresponding(first, second), [at_q], :angle(Angle.between(p, back, along)))
        @add(:cointerior(first, second), [at_p, at_q], :degrees(180))
      }
    }
  }
}

fn Survey.add_vertical(edit self, vertex: Point) {
  rays = @figure.rays(vertex)
  for first in rays.filter(ray => ray.direction < 180) {
    for second in rays {
      angle = Angle { vertex, from: first.direction, to: second.direction }
      opposite = Angle { vertex, from: turn(angle.from, 180), to: turn(angle.to, 180) }
      if 0 < angle.degrees() < 180 { @add(:vertical, [angle], :angle(opposite)) }
    }
  }
}

// Any three or more rays divide the full turn. The widest share decides what the others add up to.
fn Survey.add_fans(edit self, vertex: Point) {
  var fans: List<List<Direction>> = [[]]
  for ray in @figure.rays(vertex) { fans += fans.map(fan => fan + [ray.direction]) }

  for fan in fans.filter(fan => fan.size >= 3) {
    shares =
      List.filled_by(fan.size, i => Angle { vertex, from: fan[i], to: fan[(i + 1) % fan.size] })
    widest = shares.max_by(share => share.degrees()) else panic("a fan has rays")
    others = shares.filter(share => share != widest)
    if widest.degrees() < 180 {
      @add(:around(vertex), shares, :degrees(360))
    } else if widest.degrees() == 180 {
      @add(:on_line(@figure.points_of(widest)), others, :degrees(180))
    } else {
      @add(:adjacent, others, :angle(Angle.between(vertex, widest.from, widest.to)))
    }
  }
}

// Finds each triangle and convex quadrilateral once, counterclockwise from its lowest point.
fn Survey.add_polygons(edit self, a: Point) {
  for b in @sightlines[a].keys().filter(b => b > a) {
    for c in @left_turns(a, b).filter(c => c > a) {
      if @sightlines[c].has(a) { @add_triangle(a, b, c) }
      for d in @left_turns(b, c).filter(d => d > a) {
        if @left_turns(c, d).has(a) and @left_turns(d, a).has(b) {
          @add(:quadrilateral([a, b, c, d]), @corners_of(a, b, c, d), :degrees(360))
        }
      }
    }
  }
}

fn Survey.left_turns(self, from: Point, at: Point) -> List<Point> {
  ahead = @direction(from, at)
  left = Angle { vertex: at, from: ahead, to: turn(ahead, 180) }
  @sightlines[at].keys().filter(next => left.contains(@direction(at, next)))
}

fn Survey.add_triangle(edit self, a: Point, b: Point, c: Point) {
  is_equilateral = @figure.has_same_ticks((a, b), (b, c)) and @figure.has_same_ticks((a, b), (c, a))
  for (top, left, right) in [(a, b, c), (b, c, a), (c, a, b)] {
    apex = @corner(left, top, right)
    base = [@corner(top, left, right), @corner(top, right, left)]
    legs = [(top, left), (top, right)]
    if is_equilateral { @add(:equilateral([a, b, c]), [apex], :degrees(60)) }
    if @figure.has_same_ticks(legs[0], legs[1]) {
      @add(:base_angles(legs[0], legs[1]), [base[0]], :angle(base[1]))
      for angle in base {
        @add(:isosceles_sum(legs[0], legs[1]), [apex, angle, angle], :degrees(180))
      }
    }

    for (kept, extended) in [(apex.from, apex.to), (apex.to, apex.from)] {
      @add(:exterior([a, b, c]), base, :angle(Angle.between(top, kept, turn(extended, 180))))
    }
  }

  @add(:triangle([a, b, c]), [@corner(c, a, b), @corner(a, b, c), @corner(b, c, a)], :degrees(180))
}
