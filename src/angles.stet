// Angles as exact values. Every line in a figure runs in a whole number of degrees, so every angle
// between two lines is whole too.

// A point's position in its figure's list.
pub type Point = Size

// Degrees counterclockwise from the right.
pub type Direction = Int where 0 <= it < 360

pub fn turn(direction: Direction, degrees: Int) -> Direction {
  (direction + degrees).floor_mod(360)
}

// The angle that opens counterclockwise between two rays.
pub data Angle { vertex: Point, from: Direction, to: Direction }

pub fn Angle.degrees(self) -> Int {
  claim 0 <= result < 360 and turn(@from, result) == @to

  (@to - @from).floor_mod(360)
}

// Whether a ray from the vertex runs strictly between the two arms.
pub fn Angle.contains(self, direction: Direction) -> Bool {
  claim result
    == if @from <= @to { @from < direction < @to } else { direction > @from or direction < @to }

  0 < (direction - @from).floor_mod(360) < @degrees()
}

// Returns the angle between two rays that isn't reflex.
pub fn Angle.between(vertex: Point, one: Direction, other: Direction) -> Angle {
  claim result.degrees() <= 180

  angle = Angle { vertex, from: one, to: other }
  if angle.degrees() <= 180 { angle } else { Angle { vertex, from: other, to: one } }
}

expect Angle.between(0, 20, 350) == Angle { vertex: 0, from: 350, to: 20 }
expect Angle.between(0, 20, 350).degrees() == 30
expect Angle.between(0, 20, 350).contains(0) and not Angle.between(0, 20, 350).contains(20)
