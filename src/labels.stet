// Finds a clear spot for each letter, given, x and step number, or says that the figure is too
// crowded.
import vectors { vec2 }
import ./angles { Angle, Point }
import ./boards { Board, Coordinate, Pixel, Rect, Stroke }
import ./chains { Chain }
import ./drawings { Drawing }
import ./figures { Figure }
import ./plane { Position, Segment }

// I and O look like digits, and X like the missing angle. The others that are left out would let a
// name spell something that doesn't belong in a classroom.
const letters = "ABCDEFHLNQRVWYZ"

pub fn letter(point: Point) -> Str { letters[point..point + 1] }

// Step numbers are only shown in the key.
pub type Role = letter | given | target | step

pub data Arc { center: Position, radius: F64, angle: Angle }
pub data Label { role: Role, text: Text, center: Position, arc: Arc? = none }
pub data Crowded {}

pub fn Arc.at(self, fraction: F64) -> Position { @center + ray_in(@angle, fraction) * @radius }

fn ray_in(angle: Angle, fraction: F64) -> Position {
  plane.unit(F64(angle.from) + F64(angle.degrees()) * fraction)
}

// Each label's room is on the picture, and clear of the other labels' and of every edge and mark.
pub spec fn are_readable(labels: [Label], drawing: Drawing) -> Bool {
  figure = drawing.figure
  every at, label in labels {
    label.rect().is_on_picture()
      and (every other in labels[..at] { label.rect().is_apart_from(other.rect()) })
      and (every edge in figure.edges { stroke_of(figure.segment(edge)).misses(label.rect()) })
      and (every mark in drawing.marks { stroke_of(mark).misses(label.rect()) })
  }
}

// There are as many labels of each kind as there are points, givens, x's and steps before the last.
pub spec fn are_complete(labels: [Label], figure: Figure, chain: Chain) -> Bool {
  has_counts(labels, chain.givens.size, 1, figure.positions.size, chain.steps.size - 1)
}

spec fn has_counts(labels: [Label], givens: Int, targets: Int, points: Int, steps: Int) -> Bool {
  count_of(:given, labels) == givens
    and count_of(:target, labels) == targets
    and count_of(:letter, labels) == points
    and count_of(:step, labels) == steps
}

spec fn count_of(role: Role, labels: [Label]) -> Int { labels.count(label => label.role == role) }

spec fn is_inked(drawing: Drawing, board: Board) -> Bool {
  figure = drawing.figure
  (every edge in figure.edges { board.strokes.has(stroke_of(figure.segment(edge))) })
    and every mark in drawing.marks { board.strokes.has(stroke_of(mark)) }
}

// Whether one label of this kind was added, and none of any other.
spec fn gained(role: Role, before: [Label], after: [Label]) -> Bool {
  every other: Role {
    count_of(other, after) == count_of(other, before) + Int(other == role)
  }
}

// The labels with the least freedom choose first.
pub fn arrange(drawing: Drawing, chain: Chain) -> List<Label> {
  claim if succeeds { are_readable(result, drawing) }
  claim if succeeds { are_complete(result, drawing.figure, chain) }

  figure = drawing.figure
  if figure.positions.size > letters.size { fail Crowded {} }
  var layout = Layout { figure, board: Board() }
  ink = figure.edges.map(edge => figure.segment(edge)) + drawing.marks
  if not layout.board.draw(ink.map(stroke_of)) { panic("there are no labels yet") }

  for at, given in chain.givens {
    invariant is_inked(drawing, layout.board)
    invariant has_counts(layout.labels, at, 0, 0, 0)

    layout.label_angle(given, :given, "{given.degrees()}°")
  }

  layout.label_angle(chain.target(), :target, "x")
  if has_stray_label(layout.labels) { fail Crowded {} }

  for point in 0..figure.positions.size {
    invariant is_inked(drawing, layout.board)
    invariant has_counts(layout.labels, chain.givens.size, 1, point, 0)

    layout.label_point(point, chain)
  }

  for at, step in chain.steps[..chain.steps.size - 1] {
    invariant is_inked(drawing, layout.board)
    invariant has_counts(layout.labels, chain.givens.size, 1, figure.positions.size, at)

    layout.number_step(step.angle, at + 1)
  }

  layout.labels
}

// A narrow angle pushes its label far out, where it may seem to belong to another marked angle.
fn has_stray_label(labels: [Label]) -> Bool {
  vertices = labels.filter_map(label => label.arc?.center)
  labels.any(label => {
    own = label.arc?.center else return false
    reach = (own - label.center).length() + 4.0
    vertices.any(vertex => vertex != own and (vertex - label.center).length() < reach)
  })
}

type Layout { figure: read Figure, board: Board, labels: List<Label> = [] }
  // Every label has its room on the board.
  claim @board.labels.size == @labels.size
  claim every at, label in @labels { @board.labels[at] == label.rect() }

// Puts the label just outside its arc. In a narrow angle, both move outward until there's room.
fn Layout.label_angle(edit self, angle: Angle, role: Role, text: Str) {
  claim if succeeds { gained(role, old @labels, @labels) }

  vertex = @figure.positions[angle.vertex]
  max_radius = min(@room_for_arc(angle, 0.4), 46.0)
  for distance in 28..90 by 2 {
    center = vertex + ray_in(angle, 0.5) * F64(distance)
    bare = Label { role, text, center }
    clearance = ((center - vertex).abs() - bare.half_size()).max(vec2(0.0, 0.0)).length()
    radius = min(clearance - 1.0, max_radius)
    if radius < 17.0 or clearance > radius + 22.0 or not @is_in_sight(center, vertex) { continue }
    if @add(Label { ..bare, arc: Arc { center: vertex, radius, angle } }) { return }
  }

  fail Crowded {}
}

fn Layout.label_point(edit self, point: Point, chain: Chain) {
  claim if succeeds { gained(:letter, old @labels, @labels) }

  position = @figure.positions[point]
  for outward in @ways_out(point, chain) {
    for distance in 13..32 by 2 {
      center = position + outward * F64(distance)
      rivals = @figure.positions.count(other => (other - center).length() < F64(distance + 12))
      if rivals > 1 or not @is_in_sight(center, position) { break }
      if @add(Label { role: :letter, text: letter(point), center }) { return }
    }
  }

  fail Crowded {}
}

// Returns the directions in which a point's letter may go, with the open and wide ones first. It
// stays out of an angle that has a label of its own.
fn Layout.ways_out(self, point: Point, chain: Chain) -> List<Position> {
  if @figure.rays(point) is [only] { return [plane.unit(F64(only.direction + 180))] }
  position = @figure.positions[point]
  @figure.gaps(point)
    .filter(gap => gap != chain.target() and not chain.givens.has(gap))
    .sorted_by(gap => (@figure.is_covered(position + ray_in(gap, 0.5)), -gap.degrees()))
    .map(gap => ray_in(gap, 0.5))
}

// The number sits on its arc, because the angle may have other lines and arcs inside it.
fn Layout.number_step(edit self, angle: Angle, number: Int) {
  claim if succeeds { gained(:step, old @labels, @labels) }

  center = @figure.positions[angle.vertex]
  neighbors = @labels.filter_map(label => label.arc).filter(arc => arc.angle.vertex == angle.vertex)
  max_radius = @room_for_arc(angle, 0.75)
  for pixels in 24..100 by 3 {
    radius = F64(pixels)
    if radius > max_radius { break }

    // Enough of the arc has to show on each side of the number, and it mustn't run on into another.
    is_stubby = radius * F64(angle.degrees()).to_radians() < 32.0
    if is_stubby or neighbors.any(other => (other.radius - radius).abs() < 6.0) { continue }
    arc = Arc { center, radius, angle }
    for fraction in [0.5, 0.35, 0.65, 0.2, 0.8] {
      if @add(Label { role: :step, text: "{number}", center: arc.at(fraction), arc }) { return }
    }
  }

  fail Crowded {}
}

// Returns the largest radius that stays within this share of each arm, and crosses no other edge.
fn Layout.room_for_arc(self, angle: Angle, share: F64) -> F64 {
  vertex = @figure.positions[angle.vertex]
  [one, _, other] = @figure.points_of(angle)
  var room = share
    * min((@figure.positions[one] - vertex).length(), (@figure.positions[other] - vertex).length())
  for tenth in 1..10 {
    spoke = Segment { start: vertex, end: vertex + ray_in(angle, F64(tenth) / 10.0) * (room + 5.0) }
    for edge in @figure.edges {
      if spoke.crossing(@figure.segment(edge)) is some(hit) {
        room = min(room, (hit - vertex).length() - 5.0)
      }
    }
  }

  room
}

fn Layout.is_in_sight(self, start: Position, end: Position) -> Bool {
  sightline = Segment { start, end }
  @figure.edges.all(edge => sightline.crossing(@figure.segment(edge)) is none)
}

// Adds the label and its arc, if there's room for both.
fn Layout.add(edit self, take label: Label) -> Bool {
  claim if result {
    gained(old label.role, old @labels, @labels)
  } else {
    identical(@labels, old @labels)
  }

  rect = label.rect()
  if not @board.has_room(rect) { return false }
  if label.arc is some(arc) {
    // A step's number is on a disc that hides that part of its arc.
    strokes = if label.role is :step { arc.strokes_outside(rect) } else { arc.strokes() }
    if not strokes.all(stroke => stroke.misses(rect)) or not @board.draw(strokes) { return false }
  }

  if not @board.place(rect) { panic("the label had room, and its arc misses it") }
  @labels.push(label)
  true
}

// This allows for a wide sans-serif font at 15 pixels, and for a little space around the text.
fn Label.half_size(self) -> Position {
  match @role {
    :letter => vec2(8.5, 8.0)
    :given => vec2(4.8 * F64(@text.char_count()) + 1.0, 8.0)
    :target => vec2(8.0, 8.0)
    :step => vec2(9.0, 9.0)
  }
}

pub fn Label.rect(self) -> Rect {
  Rect { low: pixel_at(@center - @half_size()), high: pixel_at(@center + @half_size()) }
}

fn Arc.strokes(self) -> List<Stroke> {
  count = @angle.degrees().ceil_div(10)
  List.filled_by(count, i => @piece(i, count))
}

// A stroke that's only partly hidden is cut up, so that the part that shows still counts. With this
// many pieces, each is less than a pixel long.
const pieces_per_stroke = 20

fn Arc.strokes_outside(self, rect: Rect) -> List<Stroke> {
  whole = @strokes()
  var shown = List<Stroke>()
  for i, stroke in whole {
    if stroke.misses(rect) {
      shown.push(stroke)
      continue
    }

    for at in i * pieces_per_stroke..(i + 1) * pieces_per_stroke {
      piece = @piece(at, whole.size * pieces_per_stroke)
      if piece.misses(rect) { shown.push(piece) }
    }
  }

  shown
}

// Returns one of `count` equal pieces of the arc.
fn Arc.piece(self, at: Int, count: Int) -> Stroke {
  stroke_of(Segment { start: @at(F64(at) / F64(count)), end: @at(F64(at + 1) / F64(count)) })
}

fn stroke_of(segment: Segment) -> Stroke {
  Stroke { start: pixel_at(segment.start), end: pixel_at(segment.end) }
}

fn pixel_at(position: Position) -> Pixel {
  Pixel { x: coordinate(position.x), y: coordinate(position.y) }
}

fn coordinate(pixels: F64) -> Coordinate {
  pixels.round().to_int(-10_000, 10_000) else panic("everything is on or near the picture")
}
