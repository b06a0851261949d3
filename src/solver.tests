import random
import ./samples { apex, beside_apex, flag_solver }

test "the flag's apex leads to the angle beside it in two steps" {
  solver = flag_solver()
  chains = solver.chains([apex], 2).filter(chain => chain.target() == beside_apex)
  expect chains.size == 1
  expect chains[0].steps.map(step => step.relation.reason.facts())
    == [[:isosceles, :triangle], [:alternate]]
  expect not solver.has_shortcut(chains[0])
}

test "without alternate angles it goes the long way around" {
  solver = flag_solver(Syllabus { facts: [:line, :triangle, :isosceles, :cointerior] })
  chains = solver.chains([apex], 3).filter(chain => chain.target() == beside_apex)
  expect chains.size == 1
  expect not solver.has_shortcut(chains[0])
  expect flag_solver().has_shortcut(chains[0])
}

test "an apex gives no base angle without the triangle's sum" {
  solver = flag_solver(Syllabus { facts: [:adjacent, :isosceles, :alternate] })
  expect not solver.can_find(beside_apex, [apex])
}

test "a way round a fact counts only if it's within the limit" {
  chain = flag_solver().chains([apex], 2).first_where(chain => chain.target() == beside_apex)
    else panic("it takes two steps")
  solver = flag_solver(Syllabus { facts: [:line, :triangle, :isosceles, :cointerior] })
  expect solver.has_way_within(3, chain) and not solver.has_way_within(2, chain)

  // The first step takes both of these, and no relation is left for a class that only knows
  // squares.
  for fact in [facts.Fact.isosceles, facts.Fact.triangle] {
    expect not flag_solver(solver.syllabus.without(fact)).has_way_within(9, chain)
  }

  expect not flag_solver(Syllabus { facts: [:square] }).has_way_within(9, chain)
}

// A slow model, which tries every order of steps. It returns each angle that takes `limit` or
// fewer.
fn angles_within(limit: Int, solver: Solver, givens: [Angle]) -> Set<Angle> {
  groups = solver.relations.map(
    relation => Set.of(relation.angles().map(angle => solver.id(angle))).keys()
  )
  var found = Set<Angle>(), states = Set<List<AngleId>>()
  states.add(givens.map(given => solver.id(given)))
  for _ in 0..limit {
    var next = Set<List<AngleId>>()
    for known in states {
      for group in groups {
        if group.count(id => not known.has(id)) != 1 { continue }
        unknown = group.filter(id => not known.has(id))
        found.add(solver.angles[unknown[0]])
        next.add((known + unknown).sorted())
      }
    }

    states = next
  }

  found
}

test "the search for shortcuts agrees with a slow model" {
  var verdicts = Set<Bool>()

  // Shortcuts are rare, so it takes many figures to meet some.
  for seed in 0..600 {
    var rng = random.new(seed)
    solver = samples.key_solver(samples.overgrown(seed, Syllabus.everything()))
    step_count = 3 + seed % 3
    for chain in solver.chains(rng.sample(solver.angles, 3), step_count) {
      is_nearer = angles_within(step_count - 1, solver, chain.givens).has(chain.target())
      expect solver.has_shortcut(chain) == is_nearer
      verdicts.add(is_nearer)
    }
  }

  expect verdicts.size == 2
}

// A second model, which can manage longer chains. It works backward from the last angle,
// through every set of angles that could still be owed after each number of steps.
fn Solver.has_shortcut_backward(self, chain: Chain) -> Bool {
  routes = @routes(chain.givens)
  usable = @ways.filter(way => way.needs.all(id => routes[id] is not none))
  ways_to = usable.group_by(way => way.finds)
  var debts = Set<List<AngleId>>()
  debts.add([@id(chain.target())])
  for steps_left in reverse 0..chain.steps.size - 1 {
    var earlier = Set<List<AngleId>>()
    for debt in debts {
      for paid in debt {
        for way in ways_to.get(paid) else panic("an angle that was reached has a way") {
          var owed = debt.filter(id => id != paid)
          for id in way.needs {
            if route_to(id, routes).round > 0 { owed.push_unique(id) }
          }

          if owed.is_empty() { return true }
          if fewest_steps(owed, routes) <= steps_left { earlier.add(owed.sorted()) }
        }
      }
    }

    debts = earlier
  }

  false
}

// Returns a lower bound on the steps that find all these angles. Each takes a step of its own, and
// none comes before its round.
fn fewest_steps(ids: [AngleId], routes: [Route?]) -> Int {
  var steps = 0
  for round in ids.map(id => route_to(id, routes).round).sorted() { steps = max(steps + 1, round) }
  steps
}

test "the search for shortcuts agrees with working backward, on long chains" {
  var verdicts = Set<Bool>()
  for seed in 0..600 {
    var rng = random.new(seed)
    solver = samples.key_solver(samples.overgrown(seed, Syllabus.everything()))
    for chain in solver.chains(rng.sample(solver.angles, 4), 6 + seed % 4) {
      is_nearer = solver.has_shortcut_backward(chain)
      expect solver.has_shortcut(chain) == is_nearer
      verdicts.add(is_nearer)
    }
  }

  expect verdicts.size == 2
}
