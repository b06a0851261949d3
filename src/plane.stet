// Geometry in floats, which decides where things are drawn.
import vectors { Vec2, vec2 }

pub type Position = Vec2<F64>

// Lengths and directions that are this close differ only by rounding.
pub const rounding = 1e-9

pub fn unit(degrees: F64) -> Position {
  vec2(degrees.to_radians().cos(), degrees.to_radians().sin())
}

// Returns the direction from one position to another, from -180 to 180 degrees.
pub fn heading(from: Position, to: Position) -> F64 {
  (to.y - from.y).atan2(to.x - from.x).to_degrees()
}

pub data Segment { start: Position, end: Position }

pub fn Segment.length(self) -> F64 { (@end - @start).length() }

pub fn Segment.at(self, fraction: F64) -> Position { @start.mix(@end, fraction) }

pub fn Segment.distance_to(self, position: Position) -> F64 {
  along = @end - @start
  fraction = (position - @start).dot(along) / along.length_squared()
  (position - @at(fraction.clamp(0.0, 1.0))).length()
}

// Returns where two segments cross. Those that only meet at an end, or are parallel, don't.
pub fn Segment.crossing(self, other: Segment) -> Position? {
  along = @end - @start
  across = other.end - other.start
  area = along.cross(across)
  if area.abs() < rounding { return none }

  offset = other.start - @start
  fractions = [offset.cross(across) / area, offset.cross(along) / area]
  if fractions.all(fraction => rounding < fraction < 1.0 - rounding) {
    @at(fractions[0])
  } else {
    none
  }
}

// Whether a position is inside a convex polygon whose corners go counterclockwise, and not on its
// outline.
pub fn is_inside(position: Position, corners: [Position]) -> Bool {
  for i, corner in corners {
    if (corners[(i + 1) % corners.size] - corner).cross(position - corner) < rounding {
      return false
    }
  }

  true
}
