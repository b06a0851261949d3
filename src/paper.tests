// Reads a printed figure back from its SVG, as someone with a ruler and a protractor would. It
// shares no code with the program, so that it can judge it.
import vectors { Vec2, vec2 }

pub type Spot = Vec2<F64>
pub data Line { start: Spot, end: Spot }
data Writing { text: Text, class: Text, center: Spot, half_size: Spot }

// A measured angle. Its arms are whole headings, with the lower one first. It's the smaller
// of the two angles that they make, unless it goes the long way around.
pub data Corner { vertex: Spot, arms: List<Int>, is_long_way: Bool = false }

data Arc { corner: Corner, radius: F64, class: Text }

pub type Paper {
  pub readonly edges: List<Line> = [],
  marks: List<Line> = [],
  wedges: List<Corner> = [],
  arcs: List<Arc> = [],
  writings: List<Writing> = [],
}

pub fn Paper.new(svg: Str) -> Paper {
  var paper = Paper {}
  elements = svg.lines()
  for i, element in elements {
    if element.starts_with("<line") {
      line = Line { start: spot_of(element, "x1", "y1"), end: spot_of(element, "x2", "y2") }
      if attribute(element, "class") == "edge" {
        paper.edges.push(line)
      } else {
        paper.marks.push(line)
      }
    } else if element.starts_with("<text") {
      paper.writings.push(read_writing(element, before: elements[i - 1], figure: svg))
    } else if element.contains(" Z'") {
      words = attribute(element, "d").words().list()
      paper.wedges.push(measure(spot(words[1]), spot(words[9]), spot(words[7])))
    }
  }

  for element in elements.filter(element => element.starts_with("<path class")) {
    paper.arcs.push(paper.read_arc(element))
  }

  paper
}

// Text is placed by its baseline. Its size here goes by Helvetica's characters, and by Times for x.
// A step's number takes up all of the disc that's drawn just before it.
fn read_writing(element: Str, before: Str, figure: Str) -> Writing {
  (text, class) = (between(element, ">", "<"), attribute(element, "class"))
  styled = if element.contains(" font-size=") { element } else { figure }
  widest = if class == "letter" { "W" } else { text[..] }
  ems = vec2(width_in_ems(widest), if text == "x" { 0.46 } else { 0.72 })

  var half_size = ems * number_in(attribute(styled, "font-size")) / 2
  center = spot_of(element, "x", "y") - vec2(0.0, half_size.y)
  if class == "step" {
    radius = number_in(attribute(before, "r"))
    expect (spot_of(before, "cx", "cy") - center).length() < 0.1 and half_size.length() < radius
    half_size = vec2(radius, radius)
  }

  Writing { text, class, center, half_size }
}

pub fn width_in_ems(text: Str) -> F64 {
  F64(text.char_list().sum(character => thousandths_wide(character))) / 1000.0
}

table thousandths_wide(character: Char) -> Int {
  'i' or 'j' or 'l'                     => 222
  'f' or 't' or ' ' or '.' or ','       => 278
  'r' or '(' or ')' or '-'              => 333
  '°'                                   => 400
  'c' or 'k' or 's' or 'v' or 'x'..='z' => 500
  'W'                                   => 944
  'm' or 'M' or 'Q'                     => 833
  'w' or 'A'..='Z'                      => 722
  'a'..='z' or '0'..='9'                => 556
  '=' or '+' or '−' or '÷'              => 584
  else                                  => 900
}

// SVG gives an arc by its ends, its radius and the way that it turns. The center that follows from
// those has to be one of the figure's points.
fn Paper.read_arc(self, element: Str) -> Arc {
  ["M", from, "A", radii, "0", "0", turn, to] =
    attribute(element, "d").words().list() else panic("an arc is less than half a circle")
  (start, end, radius) = (spot(from), spot(to), spot(radii).x)
  half = (end - start) / 2
  inward = vec2(half.y, -half.x).normalize_or_zero() * if turn == "0" { 1.0 } else { -1.0 }
  center = start + half + inward * (radius * radius - half.length_squared()).sqrt()
  vertex = @point_nearest(center)
  expect (vertex - center).length() < 0.5
  Arc { corner: measure(start, vertex, end), radius, class: attribute(element, "class") }
}

// Returns what's left of a key's figure when the step numbers and their arcs are rubbed out.
pub fn Paper.without_steps(self) -> Paper {
  Paper {
    ..self,
    arcs: @arcs.filter(arc => arc.class != "step"),
    writings: @writings.filter(writing => writing.class != "step"),
  }
}

pub fn between(text: Str, open: Str, close: Str) -> Text {
  (text.cut_text(open).1 else panic("the text has the opening")).cut_text(close).0
}

pub fn attribute(element: Str, name: Str) -> Text { between(element, " {name}='", "'") }

pub fn spot_of(element: Str, x: Str, y: Str) -> Spot {
  spot("{attribute(element, x)},{attribute(element, y)}")
}

pub fn number_in(text: Str) -> F64 { text.to_float() else panic("it's a number") }

pub fn spot(pair: Str) -> Spot {
  numbers = pair.split(',').map(number_in)
  vec2(numbers[0], numbers[1])
}

pub fn heading(from: Spot, to: Spot) -> Int {
  degrees = (to.y - from.y).atan2(to.x - from.x).to_degrees()
  expect (degrees - degrees.round()).abs() < 0.06
  (degrees.round().to_int() else panic("it's finite")).floor_mod(360)
}

pub fn opposite(degrees: Int) -> Int { (degrees + 180) % 360 }

pub fn measure(one: Spot, vertex: Spot, other: Spot) -> Corner {
  Corner { vertex, arms: [heading(vertex, one), heading(vertex, other)].sorted() }
}

// Returns the angle that opens clockwise from one heading to another. Of the two sides of a
// straight line, the one that opens from the higher heading counts as the long way.
pub fn sweep(vertex: Spot, from: Int, to: Int) -> Corner {
  degrees = (to - from).floor_mod(360)
  Corner { vertex, arms: [from, to].sorted(), is_long_way: degrees > 180 or from - to == 180 }
}

pub fn Corner.degrees(self) -> Int {
  smaller = min(@arms[1] - @arms[0], 360 - @arms[1] + @arms[0])
  if @is_long_way { 360 - smaller } else { smaller }
}

// Whether a heading is one of the arms, or between them.
pub fn Corner.spans(self, arm: Int) -> Bool {
  @arms.sum(own => Corner { ..self, arms: [own, arm].sorted() }.degrees()) == @degrees()
}

fn Corner.surrounds(self, at: Spot) -> Bool {
  toward = (at.y - @vertex.y).atan2(at.x - @vertex.x)
  spread = @arms.map(arm => (toward - F64(arm).to_radians()).cos().acos().to_degrees())
  spread[0] + spread[1] < F64(@degrees()) + 0.1
}

fn Line.passes(self, at: Spot) -> Bool {
  along = @end - @start
  (at - @start).cross(along).abs() / along.length() < 0.05 and (at - @start).dot(at - @end) <= 0.0
}

fn Line.is_square_to(self, other: Line) -> Bool {
  (@end - @start).normalize_or_zero().dot((other.end - other.start).normalize_or_zero()).abs()
    < 0.01
}

fn Line.is_tick_on(self, side: Line) -> Bool {
  side.passes(@start.mix(@end, 0.5)) and @is_square_to(side)
}

fn Line.is_barb_on(self, line: Line) -> Bool { line.passes(@start) and not @is_square_to(line) }

// Whether the other line's ends are on opposite sides of this one.
fn Line.separates(self, other: Line) -> Bool {
  along = @end - @start
  along.cross(other.start - @start) * along.cross(other.end - @start) < 0.0
}

// Whether two edges meet anywhere but at an end of both.
pub fn Paper.has_loose_crossing(self) -> Bool {
  @edges.any(edge => {
    @points().count(point => edge.passes(point)) > 2
      or @edges.any(other => edge.separates(other) and other.separates(edge))
  })
}

pub fn Paper.letters(self) -> Text {
  @writings.filter(writing => writing.class == "letter").map(writing => writing.text).join("")
}

// A letter names the nearest point.
pub fn Paper.point(self, letter: Str) -> Spot {
  center = @writings.first_where(writing => writing.text == letter)?.center
    else panic("the letter is shown")
  @point_nearest(center)
}

pub fn Paper.points_named(self, letters: Str) -> List<Spot> {
  List.filled_by(letters.size, i => @point(letters[i..i + 1]))
}

pub fn Paper.point_nearest(self, at: Spot) -> Spot {
  @points().min_by(point => (point - at).length()) else panic("there are edges")
}

pub fn Paper.points(self) -> List<Spot> {
  var points = List<Spot>()
  for edge in @edges {
    points.push_unique(edge.start)
    points.push_unique(edge.end)
  }

  points
}

// Returns the heading of each edge that leaves a point, lowest first.
pub fn Paper.arms(self, point: Spot) -> List<Int> {
  var arms = List<Int>()
  for edge in @edges {
    if edge.start == point { arms.push(heading(point, edge.end)) }
    if edge.end == point { arms.push(heading(point, edge.start)) }
  }

  arms.sorted()
}

// Whether a straight line is drawn all the way between two points.
pub fn Paper.joins(self, start: Spot, end: Spot) -> Bool {
  line = Line { start, end }
  parts = @edges.filter(edge => line.passes(edge.start) and line.passes(edge.end))
  var undrawn = (end - start).length()
  for part in parts { undrawn -= (part.end - part.start).length() }
  undrawn.abs() < 0.1
}

// Returns a line such as "AB", which has to be drawn all the way.
fn Paper.line(self, name: Str) -> Line {
  line = Line { start: @point(name[..1]), end: @point(name[1..]) }
  expect @joins(line.start, line.end)
  line
}

// Follows a line from a point for as far as it's drawn.
fn Paper.end_toward(self, from: Spot, arm: Int) -> Spot {
  for edge in @edges {
    for (near, far) in [(edge.start, edge.end), (edge.end, edge.start)] {
      if near == from and heading(near, far) == arm { return @end_toward(far, arm) }
    }
  }

  from
}

pub fn Paper.is_on(self, at: Spot, line: Str) -> Bool { @line(line).passes(at) }

pub fn Paper.angle(self, name: Str) -> Corner {
  one = @line(name[..2])
  measure(one.start, one.end, @line(name[1..]).end)
}

pub fn Paper.corners(self, polygon: Str) -> List<Corner> {
  around = polygon + polygon
  List.filled_by(polygon.size, i => @angle(around[i..i + 3]))
}

// Ticks only count on a side that has no other point along it.
pub fn Paper.ticks(self, side: Str) -> Int {
  line = @line(side)
  expect @edges.count(edge => line.passes(edge.start) and line.passes(edge.end)) == 1
  @ticks_between(line.start, line.end)
}

// Ticks belong to a single edge, so a longer side has none.
pub fn Paper.ticks_between(self, one: Spot, other: Spot) -> Int {
  side = @edges.first_where(edge => [one, other].all(end => end == edge.start or end == edge.end))
    else return 0
  @marks.count(mark => mark.is_tick_on(side))
}

pub fn Paper.arrows(self, name: Str) -> Int { @arrows_on(@line(name)) }

// Counts the arrows anywhere on the line that runs through a point in this direction.
pub fn Paper.arrows_along(self, point: Spot, arm: Int) -> Int {
  @arrows_on(Line { start: @end_toward(point, opposite(arm)), end: @end_toward(point, arm) })
}

fn Paper.arrows_on(self, line: Line) -> Int { @marks.count(mark => mark.is_barb_on(line)) / 2 }

// A mark that's neither a tick nor half an arrow is one side of a right angle's box. It starts on
// one arm, and runs the same way as the other.
pub fn Paper.boxed_corners(self) -> List<Corner> {
  var corners = List<Corner>()
  for mark in @marks {
    if @edges.any(edge => mark.is_tick_on(edge) or mark.is_barb_on(edge)) { continue }
    vertex = @point_nearest(mark.start)
    toward = [mark.start, vertex + mark.end - mark.start]
    arms = @arms(vertex).filter(arm => {
      toward.any(at => Line { start: vertex, end: @end_toward(vertex, arm) }.passes(at))
    })

    corners.push(Corner { vertex, arms })
  }

  corners
}

pub fn Paper.centers_of(self, class: Str) -> List<Spot> {
  @writings.filter(writing => writing.class == class).map(writing => writing.center)
}

// Returns each label of this class, with the nearest shaded angle that it's in.
pub fn Paper.labeled(self, class: Str) -> List<(Text, Corner)> {
  @writings.filter(writing => writing.class == class).map(label => {
    around = @wedges.filter(wedge => wedge.surrounds(label.center))
    nearest = around.min_by(wedge => (wedge.vertex - label.center).length())
      else panic("a label is in its angle")
    (copy label.text, copy nearest)
  })
}

pub fn Paper.arced(self, class: Str) -> List<Corner> {
  @arcs.filter(arc => arc.class == class).map(arc => arc.corner)
}

// Returns each step number, with the angle whose arc it sits on. There has to be just one.
pub fn Paper.numbered(self) -> List<(Text, Corner)> {
  @writings.filter(writing => writing.class == "step").map(number => {
    under = @arcs.filter(arc => arc.passes(number.center))
    expect under.map(arc => arc.class) == ["step"]
    (copy number.text, copy under[0].corner)
  })
}

fn Arc.passes(self, at: Spot) -> Bool {
  ((at - @corner.vertex).length() - @radius).abs() < 0.5 and @corner.surrounds(at)
}

// Returns places along the arc, half a degree apart.
fn Arc.spots(self) -> List<Spot> {
  (low, high) = (@corner.arms[0], @corner.arms[1])
  first = if high - low < 180 { low } else { high }
  List.filled_by(2 * @corner.degrees() + 1, i => {
    radians = (F64(first) + F64(i) / 2.0).to_radians()
    @corner.vertex + vec2(radians.cos(), radians.sin()) * @radius
  })
}

fn Line.spots(self) -> List<Spot> { List.filled_by(501, i => @start.mix(@end, F64(i) / 500.0)) }

// Returns each label that runs off the picture, or touches another label, a line or an arc. A
// step's number is meant to sit on an arc.
pub fn Paper.unreadable(self) -> List<Text> {
  ink = (@edges + @marks).flat_map(line => line.spots())
  var unreadable = List<Text>()
  for writing in @writings {
    (center, half) = (writing.center, writing.half_size)
    arcs = @arcs.filter(arc => writing.class != "step" or not arc.passes(center))
    is_readable = is_within(center - vec2(225.0, 165.0), vec2(225.0, 165.0) - half)
      and @writings.count(other => is_within(other.center - center, half + other.half_size)) == 1
      and not ink.any(at => is_within(at - center, half))
      and not arcs.any(arc => arc.spots().any(at => is_within(at - center, half)))
    if not is_readable { unreadable.push(writing.text) }
  }

  unreadable
}

fn is_within(offset: Spot, half: Spot) -> Bool {
  offset.x.abs() <= half.x and offset.y.abs() <= half.y
}
