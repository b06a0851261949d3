// Marks a printed key against its printed worksheet, as a strict teacher would. Like paper.tests,
// it shares no code with the program.
import ./inspector
import ./pages { PrintedPuzzle, Printout }
import ./paper { Corner, Paper, between, heading, opposite }
import ./pupil { Pupil }
import ./textbook { Link }

// What the teacher asked for. Facts go by their names on the command line.
pub data Request {
  facts: List<Text>,
  steps: List<Int>,           // one number for each puzzle
  practice: List<Text> = [],  // the puzzles take these in turn
}

// Checks every puzzle of a printout, and returns the name of each fact that its key cites.
pub fn mark(printout: Printout, request: Request) -> ignorable List<Text> {
  Request { facts, steps, practice } = request
  puzzles = printout.puzzles()
  expect puzzles.size == steps.size
  expect Set.of(puzzles.map(puzzle => measurements(puzzle.figure))).size == puzzles.size

  var cited = List<Text>()
  for at, puzzle in puzzles {
    practiced: Text? = if practice.is_empty() { none } else { practice[at % practice.size] }
    expect puzzle.steps.size == steps[at]
    expect puzzle.figure.unreadable() == [] and puzzle.key_figure.unreadable() == []
    inspector.inspect(puzzle, facts)

    squares = puzzle.called("square").map(name => puzzle.figure.points_named(name))
    links = textbook.links_in(puzzle.figure, squares)
    cited += mark_key(puzzle, links, practiced)
    mark_difficulty(puzzle.figure, Pupil(links, facts), steps[at])
    if practiced is some(fact) {
      mark_need(puzzle, Pupil(links, facts.filter(other => other != fact)))
    }
  }

  for fact in cited { expect facts.has(fact) }
  cited
}

// Counts the keys, taking as one those that cite the same facts, each as many times.
pub fn count_unlike_keys(printout: Printout) -> Int {
  cited = printout.puzzles().map(puzzle => puzzle.steps.flat_map(step => facts_in(step.reason)))
  Set.of(cited.map(names => keywords.map(keyword => names.count(name => name == keyword.1)))).size
}

// These are the same for two puzzles that differ only in lettering, position or spare lines.
pub fn measurements(figure: Paper) -> List<List<Int>> {
  [figure.arced("given"), figure.arced("target")].map(
    corners => corners.map(corner => corner.degrees()).sorted()
  )
}

// There's no shorter way to x. With a given left out, the others lead neither to it nor to x, and
// simultaneous equations leave x open.
fn mark_difficulty(figure: Paper, pupil: Pupil, step_count: Int) {
  givens = figure.arced("given")
  expect 1 <= givens.size <= 5
  target = figure.arced("target")[0]
  expect pupil.fewest_steps(target, givens) == step_count
  expect pupil.can_solve_for(target, givens)
  for given in givens {
    others = givens.filter(other => other != given)
    expect pupil.fewest_steps(given, others) is none
    expect pupil.fewest_steps(target, others) is none
    expect not pupil.can_solve_for(target, others)
  }
}

// A pupil who doesn't know the practiced fact takes longer than the key, if they find x at all.
fn mark_need(puzzle: PrintedPuzzle, pupil: Pupil) {
  way_round = pupil.fewest_steps(puzzle.figure.arced("target")[0], puzzle.figure.arced("given"))
  if way_round is some(step_count) { expect step_count > puzzle.steps.size }
}

// An angle that's written with a letter for each given, as in 90° − a/2 + b. This has each letter's
// multiple. Keys only divide by two, so floats are exact.
type Formula = List<F64>

// Each known angle has a formula. `used` has those that a step has gone on from.
type Marker {
  sheet: Paper,
  question: Text,
  links: List<Link>,
  known: List<Corner>,
  formulas: List<Formula>,
  used: List<Corner> = [],
}

fn mark_key(puzzle: PrintedPuzzle, links: [Link], practiced: Text?) -> List<Text> {
  sheet = puzzle.figure
  givens = sheet.labeled("given")
  for (text, corner) in givens { expect text == "{corner.degrees()}°" }

  stated = puzzle.givens.split_text("∠")
    .list()[1..]
    .map(given => (between(given, "= ", "°") + "°", sheet.angle(given[..3])))
  expect stated.size == givens.size and stated.all(given => givens.has(given))

  var marker = Marker {
    sheet,
    question: puzzle.question,
    links,
    known: givens.map(given => given.1),
    formulas: givens.map(given => givens.map(other => if other == given { 1.0 } else { 0.0 })),
  }

  var cited = List<Text>()
  for at, step in puzzle.steps {
    expect step.working.starts_with("x = ") == (at == puzzle.steps.size - 1)
    cited += marker.mark_step(step.working.trim_prefix("x = "), step.reason)
  }

  answer = marker.known[marker.known.size - 1]
  expect marker.known.filter(corner => not marker.used.has(corner)) == [answer]
  expect marker.formula(answer).all(multiple => multiple != 0.0)
  expect sheet.labeled("target") == [("x", answer)]
  expect puzzle.answer == "x = {answer.degrees()}°{practice_note(puzzle, practiced)}"
  expect sheet.arced("target") == [answer] and sheet.arced("given") == givens.map(given => given.1)
  mark_illustrated_key(puzzle, marker.known[givens.size..])
  cited
}

fn practice_note(puzzle: PrintedPuzzle, practiced: Text?) -> Text {
  fact = practiced else return ""
  first = puzzle.steps.find_where(step => facts_in(step.reason).has(fact))
    else panic("the key cites its fact")
  " (practices {fact} in step {first + 1})"
}

// It says what the plain key says, beside the worksheet's own figure. The angle that each step
// finds has an arc with that step's number, apart from x.
fn mark_illustrated_key(puzzle: PrintedPuzzle, found: [Corner]) {
  var words = puzzle.givens
  for at, step in puzzle.steps { words += " {at + 1} {step.working} {step.reason}" }
  expect puzzle.key_heading == puzzle.answer
  expect puzzle.key_words == words
  expect puzzle.key_figure.without_steps() == puzzle.figure

  numbered = puzzle.key_figure.numbered()
  expect numbered.size == found.size - 1 == puzzle.key_figure.arced("step").size
  for at, corner in found[..found.size - 1] { expect numbered.has(("{at + 1}", corner)) }
}

fn Marker.mark_step(edit self, working: Str, reason: Str) -> List<Text> {
  sides = working.split_text(" = ").list()
  found = @sheet.angle(sides[0].trim_prefix("∠"))
  expect not @known.has(found)
  for side in sides[1..] { expect @evaluate(side) == found.degrees() }

  facts = facts_in(reason)
  place = if reason.has('(') { between(reason, "(", ")") } else { "" }
  expect @applies(facts, place, found, sides[1])

  grounds = @links.filter(link => link.facts == facts and @completes(link.corners, found))
  expect not grounds.is_empty()
  sources = grounds.map(link => link.corners.filter(corner => corner != found))
  for corners in sources { @used += corners }
  @formulas.push(@in_letters(sides[1], sources))
  @known.push(found)
  facts
}

fn Marker.formula(self, corner: Corner) -> Formula {
  @formulas[@known.find(corner) else panic("the angle is known")]
}

// Works a printed sum with letters. Apart from a total such as 180°, its numbers have to be the
// sizes of one of these sets of known angles.
fn Marker.in_letters(self, sum: Str, sources: [List<Corner>]) -> Formula {
  if sum.strip_prefix("∠") is some(name) { return @formula(@sheet.angle(name)) }
  var formula = List.filled(@formulas[0].size, 0.0)
  terms = numbers(sum)
  if terms.size == 1 { return formula }

  sizes = Set.of(terms.filter(term => term < 180))
  corners = sources.first_where(source => Set.of(source.map(corner => corner.degrees())) == sizes)
    else panic("the sum is about angles that its fact relates")
  divisor = if sum.ends_with("÷ 2") { 2 } else { 1 }
  for at, term in terms {
    sign = if at == 0 or sum.has('+') { 1.0 } else { -1.0 }

    // Angles of one size share the terms that have it.
    meant = corners.filter(corner => corner.degrees() == term)
    for corner in meant {
      for letter, multiple in @formula(corner) {
        formula[letter] += sign * multiple / F64(divisor * meant.size)
      }
    }
  }

  formula
}

fn facts_in(reason: Str) -> List<Text> {
  keywords.filter(keyword => reason.contains(keyword.0)).map(keyword => keyword.1)
}

const keywords: List<(Text, Text)> = [
  ("on a straight line", "line"),
  ("around a point", "point"),
  ("Vertically opposite", "vertical"),
  ("Adjacent", "adjacent"),
  ("isosceles", "isosceles"),
  ("in a triangle", "triangle"),
  ("exterior", "exterior"),
  ("equilateral", "equilateral"),
  ("of a square", "square"),
  ("in a quadrilateral", "quadrilateral"),
  ("Alternate", "alternate"),
  ("Corresponding", "corresponding"),
  ("Co-interior", "cointerior"),
]

fn numbers(sum: Str) -> List<Int> {
  sum.words().filter(word => word.contains("°")).map(word => {
    word.trim_prefix("(").cut_text("°").0.to_int() else panic("every angle is a whole number")
  })
}

fn Marker.evaluate(self, sum: Str) -> Int {
  if sum.strip_prefix("∠") is some(name) {
    expect @known.has(@sheet.angle(name))
    return @sheet.angle(name).degrees()
  }

  terms = numbers(sum)
  if sum.has('+') { return terms.sum() }
  difference = terms[0] - terms[1..].sum()
  if not sum.ends_with(") ÷ 2") { return difference }
  expect difference % 2 == 0
  difference / 2
}

fn Marker.applies(self, facts: [Text], place: Str, found: Corner, sum: Str) -> Bool {
  terms = numbers(sum)
  match facts.join(" ") {
    "line" => {
      straight = @sheet.angle(place)
      straight.degrees() == 180 == terms[0]
        and straight.vertex == found.vertex
        and @knows_beside(found, terms[1..])
    }
    "point" =>
      terms[0] == 360 and @sheet.point(place) == found.vertex and @knows_beside(found, terms[1..])
    "adjacent" => terms.size > 1 and @knows_beside(found, terms)
    "vertical" => @known.has(Corner { ..found, arms: found.arms.map(opposite).sorted() })
    "triangle" => place.size == 3 and @completes(@sheet.corners(place), found)
    "quadrilateral" => place.size == 4 and @completes(@sheet.corners(place), found)
    "exterior" => @is_by_exterior(@sheet.corners(place), found)
    "equilateral" => place.size == 3 and @is_regular(place, found)
    "square" => place.size == 4
      and @is_regular(place, found)
      and @question.cut_text("square").0.contains(place)
    "isosceles" => @completes(@isosceles(place)[1..], found)
    "isosceles triangle" =>
      @isosceles(place).has(found) and @isosceles(place).any(corner => @known.has(corner))
    "alternate" | "corresponding" | "cointerior" => @is_by_parallels(facts[0], place, found)
    else => false
  }
}

fn Marker.knows_beside(self, found: Corner, sizes: [Int]) -> Bool {
  sizes.all(
    size => @known.any(corner => corner.vertex == found.vertex and corner.degrees() == size)
  )
}

// Whether `found` is the only one of these angles that wasn't known.
fn Marker.completes(self, corners: [Corner], found: Corner) -> Bool {
  corners.filter(corner => not @known.has(corner)) == [found]
}

fn Marker.is_by_exterior(self, corners: [Corner], found: Corner) -> Bool {
  corners.any(corner => [0, 1].any(kept => {
    outside = Corner {
      ..corner,
      arms: [corner.arms[kept], opposite(corner.arms[1 - kept])].sorted(),
    }

    @completes(corners.filter(other => other != corner) + [outside], found)
  }))
}

fn Marker.is_regular(self, polygon: Str, found: Corner) -> Bool {
  around = polygon + polygon
  ticks = List.filled_by(polygon.size, i => @sheet.ticks(around[i..i + 2]))
  corners = @sheet.corners(polygon)
  ticks.all(count => count == ticks[0] and count > 0)
    and corners.has(found)
    and corners.all(corner => corner.degrees() == found.degrees())
}

// Takes legs such as "AB = AC", which have to be ticked alike. Returns the apex, and then the base
// angles.
fn Marker.isosceles(self, legs: Str) -> List<Corner> {
  (one, other) = (legs.first_bytes(2), legs.last_bytes(2))
  expect @sheet.ticks(one) > 0 and @sheet.ticks(one) == @sheet.ticks(other)
  apex = if other.has(one[0]) { one[..1] } else { one[1..] }
  @sheet.corners("{one.replace(apex, "")}{apex}{other.replace(apex, "")}")
}

fn Marker.is_by_parallels(self, fact: Str, lines: Str, found: Corner) -> Bool {
  (one, other) = (lines.first_bytes(2), lines.last_bytes(2))
  expect @sheet.arrows(one) > 0 and @sheet.arrows(one) == @sheet.arrows(other)
  (near, far) = if @sheet.is_on(found.vertex, one) { (one, other) } else { (other, one) }
  expect @sheet.is_on(found.vertex, near)
  slope = heading(@sheet.point(near[..1]), @sheet.point(near[1..])) % 180
  along = found.arms.first_where(arm => arm % 180 == slope) else return false
  across = found.arms.sum() - along

  arms = match fact {
    "alternate" => [opposite(along), opposite(across)]
    "corresponding" => [along, across]
    else => [along, opposite(across)]
  }

  @known.any(partner => {
    offset = partner.vertex - found.vertex
    is_on_transversal = (offset.y.atan2(offset.x) - F64(across).to_radians()).sin().abs() < 0.001
    is_on_transversal and partner.arms == arms.sorted() and @sheet.is_on(partner.vertex, far)
  })
}
