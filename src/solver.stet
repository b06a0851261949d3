// Finds the chains of steps that lead from the givens to other angles.
import bitset { BitSet }
import ./angles { Angle }
import ./chains { Chain, Step }
import ./facts { Syllabus }
import ./relations { Relation }

// The searches number the angles, so that sets of them are cheap.
type AngleId = Size

// One way to use a relation: it finds one of its angles, and needs the rest.
data Way { relation: Size, finds: AngleId, needs: List<AngleId> }

pub type Solver {
  pub readonly syllabus: Syllabus,
  relations: List<Relation>,
  pub readonly angles: List<Angle>,
  ways: List<Way>,
}

pub fn Solver.new(all_relations: [Relation], syllabus: Syllabus) -> Solver {
  relations = all_relations.filter(relation => relation.reason.is_permitted(syllabus))
  var ids = Map<Angle, AngleId>(), ways = List<Way>()
  for at, relation in relations {
    var members = List<AngleId>()
    for angle in relation.angles() { members.push_unique(ids.get_or_insert(angle, ids.size)) }
    for finds in members {
      ways.push(Way { relation: at, finds, needs: members.filter(id => id != finds) })
    }
  }

  Solver { syllabus, relations, angles: ids.keys(), ways }
}

// How an angle is reached. Round 0 has the givens, and each later round has all that follows from
// the ones before it, so no chain to the angle has fewer steps than its round. `found` has the
// angles that are worked out on the way, including this one.
data Route { round: Int, way: Size?, found: BitSet }

fn Solver.routes(self, givens: [Angle]) -> List<Route?> {
  var routes: List<Route?> = List.filled(@angles.size, none)
  for given in givens {
    routes[@id(given)] = Route { round: 0, way: none, found: BitSet() }
  }

  for round in 1..=@angles.size {
    var reached = Map<AngleId, Route>()
    for at, way in @ways {
      if routes[way.finds] is not none or way.needs.any(id => routes[id] is none) { continue }
      var found = BitSet.of([way.finds])
      for id in way.needs { found.add_all(route_to(id, routes).found) }
      if reached.get(way.finds) is some(rival) and rival.found.count() <= found.count() { continue }
      reached[way.finds] = Route { round, way: at, found }
    }

    if reached.is_empty() { break }
    for id, route in reached { routes[id] = route }
  }

  routes
}

fn route_to(id: AngleId, routes: [Route?]) -> read Route {
  routes[id] else panic("a route needs only angles that were reached")
}

fn Solver.id(self, angle: Angle) -> AngleId {
  @angles.find(angle) else panic("the angle is in one of the relations")
}

pub fn Solver.can_find(self, angle: Angle, givens: [Angle]) -> Bool {
  @routes(givens)[@id(angle)] is not none
}

// Returns a chain to each angle that seems to take this many steps. Each has only the givens that
// it uses. A few may have a shortcut, which is slower to look for.
pub fn Solver.chains(self, givens: [Angle], step_count: Int) -> List<Chain> {
  claim every chain in result {
    chain.syllabus == @syllabus and chain.steps.size == step_count
  }

  claim every chain in result {
    chain.givens.size <= givens.size and every given in chain.givens { givens.has(given) }
  }

  routes = @routes(givens)
  var chains = List<Chain>()
  for route in routes {
    if route is some(target) and target.found.count() == step_count {
      chain = @chain(target, routes, givens)
      if chain.steps.size != step_count { panic("each angle that's found takes one step") }
      chains.push(chain)
    }
  }

  chains
}

fn Solver.chain(self, target: Route, routes: [Route?], givens: [Angle]) -> Chain {
  var ways = List<Way>()
  @list_ways(target, routes, edit ways)
  used = givens.filter(given => ways.any(way => way.needs.has(@id(given))))
  var chain = Chain(@syllabus, used)
  for way in ways {
    step = Step { relation: @relations[way.relation], angle: @angles[way.finds] }
    if not chain.add(step) { panic("the solver's steps follow") }
  }

  chain
}

// Finishes one line of thought before it starts the next, and takes the longest first.
fn Solver.list_ways(self, route: Route, routes: [Route?], edit ways: List<Way>) {
  way = @ways[route.way else return]
  if ways.has(way) { return }
  for id in way.needs.sorted_by(id => -route_to(id, routes).round) {
    @list_ways(route_to(id, routes), routes, edit ways)
  }

  ways.push(way)
}

// Whether fewer steps lead from the chain's givens to its last angle. This works backward from
// there, through every set of angles that could still be owed after each number of steps.
pub fn Solver.has_shortcut(self, chain: Chain) -> Bool {
  routes = @routes(chain.givens)
  usable = @ways.filter(way => way.needs.all(id => routes[id] is not none))
  ways_to = usable.group_by(way => way.finds)
  var debts = Set<List<AngleId>>()
  debts.add([@id(chain.target())])
  for steps_left in reverse 0..chain.steps.size - 1 {
    var earlier = Set<List<AngleId>>()
    for debt in debts {
      for paid in debt {
        for way in ways_to.get(paid) else panic("an angle that was reached has a way") {
          var owed = debt.filter(id => id != paid)
          for id in way.needs {
            if route_to(id, routes).round > 0 { owed.push_unique(id) }
          }

          if owed.is_empty() { return true }
          if fewest_steps(owed, routes) <= steps_left { earlier.add(owed.sorted()) }
        }
      }
    }

    debts = earlier
  }

  false
}

// Returns a lower bound on the steps that find all these angles. Each takes a step of its own, and
// none comes before its round.
fn fewest_steps(ids: [AngleId], routes: [Route?]) -> Int {
  var steps = 0
  for round in ids.map(id => route_to(id, routes).round).sorted() { steps = max(steps + 1, round) }
  steps
}
