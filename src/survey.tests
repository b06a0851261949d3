import ./facts { Fact, Syllabus }
import ./samples

fn facts_in(figure: Figure) -> List<Fact> {
  cited = relations_in(figure).flat_map(relation => relation.reason.facts())
  Fact.all.filter(fact => cited.has(fact))
}

test "every relation is true of the angles that are drawn" (seed: Int) {
  for relation in relations_in(samples.overgrown(seed, Syllabus.everything())) {
    total = match relation.total {
      :degrees(degrees) => degrees
      :angle(whole) => whole.degrees()
    }

    expect relation.parts.sum(part => part.degrees()) == total
    expect relation.angles().all(angle => 0 < angle.degrees() < 180)
  }
}

test "equal sides and parallel lines count only when they're marked" {
  expect facts_in(samples.flag()) == [:line, :adjacent, :triangle, :exterior]
  expect facts_in(samples.marked_flag())
    == [:line, :adjacent, :triangle, :exterior, :isosceles, :alternate, :cointerior]
}

test "each shape of the house is found once" {
  reasons = relations_in(samples.house()).map(relation => relation.reason)
  expect reasons.filter(reason => reason is :triangle(_) | :quadrilateral(_))
    == [:quadrilateral([0, 1, 2, 3]), :triangle([2, 4, 3])]
  expect reasons.count(reason => reason is :square(_)) == 4
  expect reasons.count(reason => reason is :equilateral(_)) == 3
}

test "grown figures show every fact" {
  var seen = Set<Fact>()
  for seed in 0..20 {
    seen.extend(facts_in(samples.overgrown(seed, Syllabus.everything())))
  }

  expect seen.size == Fact.all.size
}
