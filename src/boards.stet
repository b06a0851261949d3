// Keeps track of the room on a picture, in whole pixels, so that every label stays readable.

pub const width = 450
pub const height = 330

pub type Coordinate = Int where -10_000 <= it <= 10_000
pub data Pixel { x: Coordinate, y: Coordinate }
pub data Stroke { start: Pixel, end: Pixel }

// It includes its outline.
pub data Rect { low: Pixel, high: Pixel }

pub type Board { pub readonly labels: List<Rect> = [], pub readonly strokes: List<Stroke> = [] }
  claim every label in @labels { label.is_on_picture() }
  claim every at, label in @labels {
    every other in @labels[..at] { label.is_apart_from(other) }
  }
  claim every label in @labels {
    every stroke in @strokes { stroke.misses(label) }
  }

pub fn Board.new() -> Board { Board {} }

// Reserves room for a label, unless some of it is taken.
pub fn Board.place(edit self, label: Rect) -> Bool {
  claim result == (old self).has_room(label)
  claim @labels == if result { old @labels + [label] } else { old @labels }
  claim @strokes == old @strokes

  if not @has_room(label) { return false }
  @labels.push(label)
  true
}

pub fn Board.has_room(self, label: Rect) -> Bool {
  label.is_on_picture()
    and @labels.all(other => label.is_apart_from(other))
    and @strokes.all(stroke => stroke.misses(label))
}

// Draws all of the strokes, or none of them if one would touch a label.
pub fn Board.draw(edit self, strokes: [Stroke]) -> Bool {
  claim result == every label in @labels {
    every stroke in strokes { stroke.misses(label) }
  }

  claim @strokes == if result { old @strokes + strokes } else { old @strokes }
  claim @labels == old @labels

  if not @labels.all(label => strokes.all(stroke => stroke.misses(label))) { return false }
  @strokes.extend(strokes)
  true
}

pub fn Rect.is_on_picture(self) -> Bool {
  @low.x >= 0 and @low.y >= 0 and @high.x <= width and @high.y <= height
}

pub fn Rect.is_apart_from(self, other: Rect) -> Bool {
  @high.x < other.low.x or other.high.x < @low.x or @high.y < other.low.y or other.high.y < @low.y
}

// A stroke misses a rectangle that's outside its bounds, or wholly on one side of its line.
pub fn Stroke.misses(self, rect: Rect) -> Bool {
  bounds = Rect {
    low: Pixel { x: min(@start.x, @end.x), y: min(@start.y, @end.y) },
    high: Pixel { x: max(@start.x, @end.x), y: max(@start.y, @end.y) },
  }

  if bounds.is_apart_from(rect) { return true }
  a = @side_of(rect.low.x, rect.low.y)
  b = @side_of(rect.low.x, rect.high.y)
  c = @side_of(rect.high.x, rect.low.y)
  d = @side_of(rect.high.x, rect.high.y)
  (a > 0 and b > 0 and c > 0 and d > 0) or (a < 0 and b < 0 and c < 0 and d < 0)
}

fn Stroke.side_of(self, x: Coordinate, y: Coordinate) -> Int {
  (@end.x - @start.x) * (y - @start.y) - (@end.y - @start.y) * (x - @start.x)
}

// Whether the rectangle has the point (x / scale, y / scale).
spec fn covers(rect: Rect, x: Int, y: Int, scale: Int) -> Bool {
  rect.low.x * scale <= x <= rect.high.x * scale and rect.low.y * scale <= y <= rect.high.y * scale
}

pub proof fn no_label_runs_off_the_picture(board: Board, label: Rect, x: Int, y: Int) {
  require board.labels.has(label) and covers(label, x, y, 1)
  claim 0 <= x <= width and 0 <= y <= height
}

pub proof fn no_point_is_under_two_labels(board: Board, first: Size, second: Size, x: Int, y: Int) {
  require first < second < board.labels.size
  claim not (covers(board.labels[first], x, y, 1) and covers(board.labels[second], x, y, 1))
}

// The point that's `part / whole` of the way along a stroke isn't under any label.
pub proof fn no_stroke_runs_through_a_label(
  board: Board,
  label: Rect,
  stroke: Stroke,
  part: Int,
  whole: Int,
) {
  require board.labels.has(label) and board.strokes.has(stroke)
  require 0 <= part <= whole and whole > 0

  spec x = stroke.start.x * whole + (stroke.end.x - stroke.start.x) * part
  spec y = stroke.start.y * whole + (stroke.end.y - stroke.start.y) * part
  claim not covers(label, x, y, whole)

  prove stroke.misses(label)
  if covers(label, x, y, whole) {
    // The stroke's bounds would meet the label from side to side.
    ranges_meet(stroke.start.x, stroke.end.x, label.low.x, label.high.x, part, whole)

    // They would from top to bottom too.
    ranges_meet(stroke.start.y, stroke.end.y, label.low.y, label.high.y, part, whole)

    // The point is on the line, so the corners can't all be on one side of it.
    run = stroke.end.x - stroke.start.x
    rise = stroke.end.y - stroke.start.y
    scaling_keeps_between(rise, label.low.x * whole, x, label.high.x * whole)
    scaling_keeps_between(run, label.low.y * whole, y, label.high.y * whole)
    side_from_point(stroke, label.low.x, label.low.y, part, whole)
    side_from_point(stroke, label.low.x, label.high.y, part, whole)
    side_from_point(stroke, label.high.x, label.low.y, part, whole)
    side_from_point(stroke, label.high.x, label.high.y, part, whole)
  }
}

proof fn ranges_meet(start: Int, end: Int, low: Int, high: Int, part: Int, whole: Int) {
  require 0 <= part <= whole and whole > 0
  require low * whole <= start * whole + (end - start) * part <= high * whole
  claim low <= max(start, end) and min(start, end) <= high
}

proof fn scaling_keeps_between(factor: Int, low: Int, middle: Int, high: Int) {
  require low <= middle <= high
  claim min(factor * low, factor * high) <= factor * middle <= max(factor * low, factor * high)
}

// Any point on the stroke will do for telling which side a corner is on.
proof fn side_from_point(
  stroke: Stroke,
  corner_x: Coordinate,
  corner_y: Coordinate,
  part: Int,
  whole: Int,
) {
  require whole > 0

  spec run = stroke.end.x - stroke.start.x
  spec rise = stroke.end.y - stroke.start.y
  spec side = run * (corner_y * whole)
    - run * (stroke.start.y * whole + rise * part)
    - rise * (corner_x * whole)
    + rise * (stroke.start.x * whole + run * part)
  claim stroke.side_of(corner_x, corner_y).sign() == side.sign()

  // The terms in `part` cancel, which leaves a positive multiple.
  prove side == stroke.side_of(corner_x, corner_y) * whole
}
