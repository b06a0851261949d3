// Works out the code that ties a worksheet to its keys. It goes by what a pupil is shown and asked,
// and by the key's steps, and not by the command or the order in which a puzzle's parts were made.
import xxh
import ./labels { letter }
import ./plane { Position, Segment }
import ./puzzles { Puzzle }
import ./wording { spell }

// Returns six digits.
pub fn code_of(sheet: [Puzzle]) -> Text {
  hash = xxh.xxh64(sheet.map(description).join("\n"))
  Int(hash % 1_000_000).zero_pad(6)
}

// Any change to this text changes the codes of sheets that are already printed. It takes in
// wording.key_lines, and through those the statements in facts.stet.
fn description(puzzle: Puzzle) -> Text {
  (figure, chain) = (puzzle.drawing.figure, puzzle.chain)
  var parts = List<Text>()
  for point, position in figure.positions { parts.push("point {letter(point)} {place(position)}") }
  for edge in figure.edges { parts.push("edge {ends(figure.segment(edge))}") }
  for mark in puzzle.drawing.marks { parts.push("mark {ends(mark)}") }
  for square in figure.squares() { parts.push("square {spell(square.corners.sorted())}") }

  for given in chain.givens {
    parts.push("given {spell(figure.points_of(given))} {given.degrees()}")
  }

  parts.push("x {spell(figure.points_of(chain.target()))}")
  for at, step in wording.key_lines(chain, figure) {
    parts.push("step {at + 1} {step.working} {step.reason}")
  }

  parts.sorted().join("; ")
}

fn ends(segment: Segment) -> Text { [segment.start, segment.end].map(place).sorted().join(" ") }

// This is as exact as the picture is.
fn place(position: Position) -> Text { "{position.x.to_fixed(2)},{position.y.to_fixed(2)}" }
