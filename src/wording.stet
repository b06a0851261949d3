// Puts a puzzle's question and its key into words.
import ./angles { Angle, Point }
import ./chains { Chain, Step }
import ./facts { Fact }
import ./figures { Figure, Side }
import ./labels { letter }
import ./relations { Reason }

// Says what the marks can't: which shapes are squares, and which lines are straight.
pub fn question(figure: Figure) -> Text {
  squares = figure.squares().map(square => polygon_name(square.corners))
  lines = figure.lines().filter(line => line.points.size > 2).map(line => path_name(line.points))
  "{description(squares, "square")}{description(lines, "straight line")}Find x."
}

fn description(names: [Text], noun: Str) -> Text {
  match names.size {
    0 => ""
    1 => "{names[0]} is a {noun}. "
    else => "{series(names.sorted())} are {noun}s. "
  }
}

fn series(items: [Text]) -> Text {
  if items.size < 2 { return items.join("") }
  "{items[..items.size - 1].join(", ")} and {items[items.size - 1]}"
}

pub data KeyLine { working: Text, reason: Text }
pub data Explanation { answer: Text, givens: Text, steps: List<KeyLine> }

pub fn explain(chain: Chain, figure: Figure, practiced: Fact? = none) -> Explanation {
  givens = chain.givens.map(given => "{angle_name(given, figure)} = {size(given)}")
  steps = key_lines(chain, figure)
  var answer = "x = {size(chain.target())}"
  if practiced is some(fact) {
    at = chain.first_citing(fact) else panic("a key cites the fact that it practices")
    answer += " (practices {fact.name} in step {at + 1})"
  }

  Explanation { answer, givens: "Given {series(givens.sorted())}.", steps }
}

// A sheet's code is worked out from these lines. So any change to them, in `working`,
// `justification` or the names that those use, changes the codes of sheets that are already
// printed.
pub fn key_lines(chain: Chain, figure: Figure) -> List<KeyLine> {
  var lines = chain.steps.map(step => KeyLine {
    working: working(step, figure),
    reason: justification(step.relation.reason),
  })

  lines[lines.size - 1].working.insert(0, "x = ")
  lines
}

pub fn Explanation.plain_text(self, puzzle_number: Int) -> Text {
  var text = "Puzzle {puzzle_number}: {@answer}\n{@givens}\n"
  for at, step in @steps {
    number = "{at + 1}".pad_start(2)
    text += "{number}. {step.working}\n    {step.reason}\n"
  }

  text
}

// Rearranges the step's relation for its angle. Rewording a sum changes sheets' codes.
fn working(step: Step, figure: Figure) -> Text {
  parts = step.relation.parts
  calculation: Text? = match step.relation.total {
    :degrees(_) if parts.size == 1 => none
    :degrees(total) => remainder(total, step)
    :angle(whole) if parts.size == 1 =>
      angle_name(if whole == step.angle { parts[0] } else { whole }, figure)
    :angle(whole) if whole == step.angle => parts.map(size).join(" + ")
    :angle(whole) => remainder(whole.degrees(), step)
  }

  middle = calculation.map(text => "{text} = ") else ""
  "{angle_name(step.angle, figure)} = {middle}{size(step.angle)}"
}

fn remainder(total: Int, step: Step) -> Text {
  known = step.relation.parts.filter(part => part != step.angle)
  shares = step.relation.parts.size - known.size
  difference = "{total}° − {known.map(size).join(" − ")}"
  if shares == 1 { difference } else { "({difference}) ÷ {shares}" }
}

// Rewording a reason changes sheets' codes.
fn justification(reason: Reason) -> Text {
  place: Text? = match reason {
    :on_line(points) => path_name(points)
    :around(point) => letter(point)
    :vertical | :adjacent => none
    :triangle(corners) | :exterior(corners) | :equilateral(corners) => polygon_name(corners)
    :square(corners) | :quadrilateral(corners) => polygon_name(corners)
    :base_angles(one, other) | :isosceles_sum(one, other) => comparison(one, "=", other)
    :alternate(one, other) | :corresponding(one, other) | :cointerior(one, other) =>
      comparison(one, "∥", other)
  }

  var statements: List<Text> = reason.facts().map(fact => "{fact.statement}")
  if place is some(name) { statements[0] += " ({name})" }
  "{statements.join(". ")}."
}

fn size(angle: Angle) -> Text { "{angle.degrees()}°" }

fn angle_name(angle: Angle, figure: Figure) -> Text { "∠{spell(figure.points_of(angle))}" }

fn comparison(one: Side, sign: Str, other: Side) -> Text {
  [one, other].map(side => path_name([side.0, side.1])).sorted().join(" {sign} ")
}

// A line or a polygon has several names, and these choose the first in the alphabet.
fn path_name(points: [Point]) -> Text { spell(min(copy points, points.reversed())) }

fn polygon_name(corners: [Point]) -> Text {
  first = corners.find_min_by(corner => corner) else panic("a polygon has corners")
  "{letter(corners[first])}{path_name(corners[first + 1..] + corners[..first])}"
}

pub fn spell(points: [Point]) -> Text { points.map(letter).join("") }
