// Draws one puzzle's figure as SVG. It uses attributes and no style sheet, since word processors
// ignore those. The classes only say what each element is.
import markup
import ./boards
import ./figures { ShapeKind }
import ./labels { Arc, Label, Role }
import ./plane { Position, Segment }
import ./puzzles { Puzzle }

pub const ink = "#1d2733"

pub table color(role: Role) -> Str {
  :letter => ink
  :given  => "#14549c"
  :target => "#c4291c"
  :step   => "#1c7549"
}

// These are pale enough to photocopy.
table tint(kind: ShapeKind) -> Str {
  :square        => "#fdf3d7"
  :equilateral   => "#e6f4e4"
  :isosceles     => "#efeaf8"
  :scalene       => "#eef3f6"
  :trapezoid     => "#e3f4f4"
  :quadrilateral => "#f8efe9"
}

pub fn picture(puzzle: Puzzle, shows_steps: Bool) -> Html {
  figure = puzzle.drawing.figure
  shown = puzzle.labels.filter(label => shows_steps or label.role is not :step)
  var layers = List<Html>()
  for shape in figure.shapes {
    corners = shape.corners.map(corner => pair(figure.positions[corner])).join(" ")
    layers.push("<polygon points='{corners}' fill='{tint(shape.kind)}'/>\n")
  }

  for label in shown {
    if label.arc is some(arc) { layers.push(arc_element(arc, label.role)) }
  }

  for edge in figure.edges { layers.push(line_element(figure.segment(edge), "edge", 1.8)) }
  for mark in puzzle.drawing.marks { layers.push(line_element(mark, "mark", 1.4)) }
  for label in shown { layers.push(label_element(label)) }

  "<g class='figure' font-size='15' text-anchor='middle' stroke-linecap='round'>\n{layers}</g>\n"
}

fn x(position: Position) -> Text { position.x.to_fixed(2) }
fn y(position: Position) -> Text { downward(position).to_fixed(2) }
fn downward(position: Position) -> F64 { F64(boards.height) - position.y }
fn pair(position: Position) -> Text { "{x(position)},{y(position)}" }

fn line_element(segment: Segment, class: Str, width: F64) -> Html {
  (a, b) = (segment.start, segment.end)
  "<line class='{class}' x1='{x(a)}' y1='{y(a)}' x2='{x(b)}' y2='{y(b)}' stroke='{ink}' stroke-width='{width}'/>\n"
}

fn arc_element(arc: Arc, role: Role) -> Html {
  radius = arc.radius.to_fixed(2)
  curve = "M {pair(arc.at(0.0))} A {radius},{radius} 0 0 0 {pair(arc.at(1.0))}"
  outline: Html = "<path class='{role.name}' d='{curve}' fill='none' stroke='{color(role)}' stroke-width='1.3'/>\n"
  if role is :step { return outline }
  "<path d='{curve} L {pair(arc.center)} Z' fill='{color(role)}' fill-opacity='0.2'/>\n{outline}"
}

fn label_element(label: Label) -> Html {
  (center, fill) = (label.center, color(label.role))
  baseline = (downward(center) + 5.2).to_fixed(2)
  match label.role {
    :step => badge(label.text, center.x, downward(center))
    :target => "<text class='target' x='{x(center)}' y='{baseline}' fill='{fill}' font-family='Times New Roman, serif' font-size='22' font-style='italic' font-weight='bold'>{label.text}</text>\n"
    :letter | :given => "<text class='{label.role.name}' x='{x(center)}' y='{baseline}' fill='{fill}'>{label.text}</text>\n"
  }
}

// A step's number on a disc. `down` is measured from the top.
pub fn badge(number: Str, across: F64, down: F64) -> Html {
  middle = across.to_fixed(2)
  """
    <circle cx='{middle}' cy='{down.to_fixed(2)}' r='8' fill='{color(:step)}'/>
    <text class='step' x='{middle}' y='{(down + 3.8).to_fixed(2)}' fill='white' font-size='10.5' font-weight='bold' text-anchor='middle'>{number}</text>

    """
}
