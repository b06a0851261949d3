import random
import ./facts { Fact, Syllabus }
import ./marker { Request }
import ./pages { Printout }
import ./paper
import ./ramps { StepCount }
import ./samples
import ./search

fn sheet_of(count: Size) -> Sheet {
  var rng = random.new(1)
  made = List.filled_by(
    count,
    _ => search.find_puzzle(Syllabus.everything(), 4, edit rng) else panic("there is one"),
  )
  Sheet { puzzles: made, recipe: Recipe { start: "the recipe" } }
}

test "the worksheet has each figure, and only the key has its steps" {
  count = each(1, 2, 3)
  sheet = sheet_of(count)
  expect sheet.worksheet().count("class='figure'") == count
  expect sheet.worksheet().count("class='step'") == 0 and not sheet.worksheet().contains("x = ")
  expect sheet.illustrated_key().count("<path class='step'") == 3 * count
  expect sheet.plain_key().count(" 4. x = ") == count
}

test "six puzzles fit a page of A4" {
  height = sheet_of(6).worksheet().split('\'').get(5)?.to_int() else panic("the SVG has a height")
  expect page_width < height <= page_width * 297 / 210
}

test "the foot breaks before its lists or after a comma in them, and nowhere else" {
  start = "c,".repeat(65)
  expect foot_rows(Recipe { start }) == [start]
  expect foot_rows(Recipe { start, lists: ["--swap 1,2"] }) == ["{start} --swap 1,", "2"]
  expect foot_rows(Recipe { start, lists: ["--practice all", "--swap 1,2"] })
    == ["{start} ", "--practice all --swap 1,2"]
}

test "wherever brackets fall, a row keeps them whole, fits its column and loses nothing" {
  brackets = each("(QW ∥ WZ).", "(180° − 124°) ÷ 2", "(practices quadrilateral in step 10)")
  font_size = each(13, 15)
  for count in 0..40 {
    text = "{"so it is ".repeat(count)}{brackets} and {brackets}"
    var column = Column {}
    column.write(text, 24, font_size, ink)
    rows = column.parts.map(part => paper.between(part.xml(), ">", "<"))
    expect rows.join(" ") == text
    for row in rows {
      expect row.count("(") == row.count(")")
      expect 24.0 + F64(font_size) * paper.width_in_ems(row) <= 450.0
    }
  }
}

fn printout_of(made: [Puzzle], command: Str = "the recipe") -> Printout {
  sheet = Sheet { puzzles: made, recipe: Recipe { start: command } }
  Printout {
    worksheet: sheet.worksheet(),
    illustrated_key: sheet.illustrated_key(),
    plain_key: sheet.plain_key(),
  }
}

test "the code goes by the puzzles and their order, and not by the command" {
  made = sheet_of(4).puzzles
  var sheets: List<List<Puzzle>> = made.map(puzzle => [puzzle])
  for first in made { sheets += made.map(second => copy [first, second][..]) }

  codes = sheets.map(sheet => printout_of(sheet).code())
  expect Set.of(codes).size == sheets.size
  expect sheets.map(sheet => printout_of(sheet, "another recipe").code()) == codes
}

// Prints one puzzle, has it marked, and returns the facts that its key cites.
fn marked(
  seed: Int,
  syllabus: Syllabus,
  step_count: StepCount,
  practiced: Fact? = none,
) -> List<Text> {
  var rng = random.new(seed)
  puzzle = search.find_puzzle(syllabus, step_count, edit rng, practiced)
    else panic("these facts have a puzzle")
  names = syllabus.facts.map(fact => "{fact.name}")
  var request = Request { facts: names, steps: [step_count] }
  if practiced is some(fact) { request.practice = [fact.name] }
  marker.mark(printout_of([puzzle]), request)
}

test "printed keys of every length get full marks, and use every fact between them" {
  set_time_limit(120s)
  var seen = Set<Text>()
  for seed in 0..90 {
    seen.extend(marked(seed, Syllabus.everything(), 2 + seed % 9))
  }

  expect seen.size == Fact.all.size
}

test "a printed key gets full marks with any class's facts" (seed: Int, more: [Fact; 4]) {
  syllabus = Syllabus { facts: [Fact.line, Fact.triangle] + more }
  for name in marked(seed, syllabus, 4) { expect syllabus.facts.any(fact => fact.name == name) }
}

test "a puzzle needs the fact that it practices, whichever that is" {
  set_time_limit(120s)
  _ = marked(1, Syllabus.everything(), each(2, 4, 6), each(Fact.all))
}

test "a puzzle needs its fact when the class has only a few" {
  set_time_limit(120s)
  syllabus = Syllabus.read(
    each("triangle,isosceles", "line,triangle,exterior", "line,point,adjacent,triangle")
  )
  _ = marked(each(0..3), syllabus, 3, each(syllabus.facts))
}

// This stream's best puzzle has a way round its fact that no key could cite. So it would be set, if
// the search for one went by the key's relations and not the pupil's.
test "a way round the practiced fact counts, even by a straight or a reflex angle" {
  var rng = random.stream(5, 0)
  puzzle =
    search.find_puzzle(Syllabus.everything(), 5, edit rng, :cointerior) else panic("there is one")
  request = Request { facts: samples.every_name(), steps: [5], practice: ["cointerior"] }
  marker.mark(printout_of([puzzle]), request)
}

// With so few facts, a reflex angle is often the quick way past a point.
test "a class that knows the angles around a point finds no shorter way" {
  (names, step_count) =
    each(("point,triangle", 3), ("point,triangle,adjacent", 5), ("point,exterior", 5))
  _ = marked(each(0..10), Syllabus.read(names), step_count)
}

// Without `line`, givens on a straight line seem unrelated, so a spare one needn't cancel.
test "a class that doesn't know the angles on a line needs every given" {
  more = each([Fact.alternate, Fact.corresponding], [Fact.triangle, Fact.quadrilateral])
  _ = marked(each(0..10), Syllabus { facts: [Fact.point, Fact.vertical] + more }, 3)
}

// A class that has skipped the simplest facts can often get them back from two equations.
test "a class with gaps in its facts needs every given, even by simultaneous equations" (
  seed: Int,
  more: [Fact; 2],
) {
  set_time_limit(120s)
  for names in ["alternate,corresponding,quadrilateral", "point,exterior,isosceles,square"] {
    _ = marked(seed, Syllabus { facts: Syllabus.read(names).facts + more }, 3)
  }
}

test "a class that knows some fixed angles gets no given that cancels" {
  _ = marked(each(0..10), Syllabus { facts: [:triangle, :exterior, :equilateral, :square] }, 3)
}

test "a class that only knows the triangle's sum gets triangles that share a corner" {
  expect marked(each(0..5), Syllabus { facts: [:triangle] }, 2) == ["triangle", "triangle"]
}

test "a step's number keeps clear of an arc where it comes out from under another number" {
  _ = marked(6888, Syllabus.everything(), 5)
}
