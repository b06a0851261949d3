const acute = Angle { vertex: 1, from: 0, to: 50 }
const obtuse = Angle { vertex: 1, from: 50, to: 180 }

fn on_line(total: Int) -> Step {
  relation = Relation {
    reason: :on_line([0, 1, 2]),
    parts: [acute, obtuse],
    total: :degrees(total),
  }

  Step { relation, angle: obtuse }
}

test "a step needs its fact, its other angles and the right sum" {
  var chain = Chain(Syllabus { facts: [:line] }, [acute])
  expect not chain.add(on_line(170))
  expect chain.add(on_line(180))
  expect chain.steps == [on_line(180)]

  var untaught = Chain(Syllabus { facts: [:triangle] }, [acute])
  expect not untaught.add(on_line(180))

  var ungiven = Chain(Syllabus.everything(), [])
  expect not ungiven.add(on_line(180))
}

test "an angle can't be found from itself" {
  var chain = Chain(Syllabus.everything(), [])
  relation = Relation { reason: :vertical, parts: [acute], total: :angle(acute) }
  expect not chain.add(Step { relation, angle: acute })
}

// The base angle is 90° − a/2, where a is the apex. Two of those cancel the apex, and one doesn't.
test "a given counts if half of it is left, and not if its halves cancel it" {
  apex = Angle { vertex: 0, from: 0, to: 80 }
  beside_apex = Angle { vertex: 0, from: 80, to: 180 }
  straight = Angle { vertex: 0, from: 0, to: 180 }
  sums: List<(List<Angle>, relations.Total, Angle, Bool)> = [
    ([apex, acute, acute], :degrees(180), acute, true),
    ([apex, acute], :angle(obtuse), obtuse, true),
    ([acute, acute], :angle(beside_apex), beside_apex, true),
    ([apex, beside_apex], :angle(straight), straight, false),
  ]

  var chain = Chain(Syllabus.everything(), [apex])
  for (parts, total, angle, has_apex) in sums {
    expect chain.add(Step { relation: Relation { reason: :adjacent, parts, total }, angle })
    expect chain.depends_on(apex, []) == has_apex
  }
}

test "a given is spare if other relations settle the answer, so long as they're permitted" {
  settled = Relation { reason: :equilateral([0, 1, 2]), parts: [acute], total: :degrees(50) }
  knows_it = each(false, true)
  var chain = Chain(Syllabus.read(if knows_it { "line,equilateral" } else { "line" }), [acute])
  expect chain.add(on_line(180))
  expect chain.depends_on(acute, [settled]) == not knows_it
}
