import vectors { vec2 }
import ./boards
import ./chains { Chain }
import ./drawings
import ./facts { Fact, Syllabus }
import ./paper { Paper, sweep }
import ./pictures
import ./puzzles { Puzzle }
import ./samples
import ./textbook { Link }

fn facts_in(figure: Figure) -> List<Fact> {
  cited = relations_for_key(figure).flat_map(relation => relation.reason.facts())
  Fact.all.filter(fact => cited.has(fact))
}

test "every relation is true of the angles that are drawn" (seed: Int) {
  for relation in relations_for_pupil(samples.overgrown(seed, Syllabus.everything())) {
    total = match relation.total {
      :degrees(degrees) => degrees
      :angle(whole) => whole.degrees()
    }

    expect relation.parts.sum(part => part.degrees()) == total
  }
}

test "a key may cite just the relations that have no straight or reflex angle" (seed: Int) {
  figure = samples.overgrown(seed, Syllabus.everything())
  expect relations_for_key(figure) == relations_for_pupil(figure)
    .filter(relation => { relation.angles().all(angle => 0 < angle.degrees() < 180) })
}

test "equal sides and parallel lines count only when they're marked" {
  expect facts_in(samples.flag()) == [:line, :adjacent, :triangle, :exterior]
  expect facts_in(samples.marked_flag())
    == [:line, :adjacent, :triangle, :exterior, :isosceles, :alternate, :cointerior]
}

test "each shape of the house is found once" {
  reasons = relations_for_key(samples.house()).map(relation => relation.reason)
  expect reasons.filter(reason => reason is :triangle(_) | :quadrilateral(_))
    == [:quadrilateral([0, 1, 2, 3]), :triangle([2, 4, 3])]
  expect reasons.count(reason => reason is :square(_)) == 4
  expect reasons.count(reason => reason is :equilateral(_)) == 3
}

test "grown figures show every fact" {
  var seen = Set<Fact>()
  for seed in 0..20 {
    seen.extend(facts_in(samples.overgrown(seed, Syllabus.everything())))
  }

  expect seen.size == Fact.all.size
}

// Links are the same whatever order their angles are in, and however often one is counted.
fn descriptions(links: [Link]) -> Set<Text> {
  Set.of(links.map(link => {
    corners = link.corners.map(corner => "{corner.arms} at {corner.vertex.x},{corner.vertex.y}")
    "{link.facts}: {Set.of(corners).keys().sorted().join(" and ")}"
  }))
}

test "the survey finds just the relations that show on paper" {
  var seen = Set<Text>()
  for seed in 0..60 {
    drawing = drawings.draw(samples.overgrown(seed, Syllabus.everything())) else continue
    figure = drawing.figure
    unlabeled = Puzzle { drawing, chain: Chain(Syllabus.everything(), []), labels: [] }
    printed = Paper(pictures.picture(unlabeled, shows_steps: false).xml())

    // On paper, y runs downward and so headings run clockwise.
    spots = figure.positions.map(at => printed.point_nearest(vec2(at.x, F64(boards.height) - at.y)))
    surveyed = descriptions(relations_for_pupil(figure).map(relation => Link {
      facts: relation.reason.facts().map(fact => "{fact.name}"),
      corners: relation.angles().map(angle => {
        sweep(spots[angle.vertex], (360 - angle.to) % 360, (360 - angle.from) % 360)
      }),
    }))

    squares = figure.shapes.filter(shape => shape.kind is :square)
    links = textbook.links_in(printed, squares.map(square => square.corners.map(at => spots[at])))
    shown = descriptions(links)
    expect shown.difference(surveyed).keys() == []
    expect surveyed.difference(shown).keys() == []
    for link in links { seen.extend(link.facts) }
  }

  expect seen.size == Fact.all.size
}
