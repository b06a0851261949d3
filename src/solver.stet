// Finds the chains of steps that lead from the givens to other angles.
import bitset { BitSet }
import ./angles { Angle }
import ./chains { Chain, Step }
import ./facts { Syllabus }
import ./relations { Relation }

// The searches number the angles, so that sets of them are cheap.
type AngleId = Size

// One way to use a relation: it finds one of its angles, and needs the rest.
data Way { relation: Size, finds: AngleId, needs: List<AngleId> }

pub type Solver {
  pub readonly syllabus: Syllabus,
  relations: List<Relation>,
  pub readonly angles: List<Angle>,
  ways: List<Way>,
}

pub fn Solver.new(all_relations: [Relation], syllabus: Syllabus) -> Solver {
  relations = all_relations.filter(relation => relation.reason.is_permitted(syllabus))
  var ids = Map<Angle, AngleId>(), ways = List<Way>()
  for at, relation in relations {
    var members = List<AngleId>()
    for angle in relation.angles() { members.push_unique(ids.get_or_insert(angle, ids.size)) }
    for finds in members {
      ways.push(Way { relation: at, finds, needs: members.filter(id => id != finds) })
    }
  }

  Solver { syllabus, relations, angles: ids.keys(), ways }
}

// How an angle is reached. Round 0 has the givens, and each later round has all that follows from
// the ones before it, so no chain to the angle has fewer steps than its round. `found` has the
// angles that are worked out on the way, including this one.
data Route { round: Int, way: Size?, found: BitSet }

fn Solver.routes(self, givens: [Angle]) -> List<Route?> {
  var routes: List<Route?> = List.filled(@angles.size, none)
  for given in givens {
    routes[@id(given)] = Route { round: 0, way: none, found: BitSet() }
  }

  for round in 1..=@angles.size {
    var reached = Map<AngleId, Route>()
    for at, way in @ways {
      if routes[way.finds] is not none or way.needs.any(id => routes[id] is none) { continue }
      var found = BitSet.of([way.finds])
      for id in way.needs { found.add_all(route_to(id, routes).found) }
      if reached.get(way.finds) is some(rival) and rival.found.count() <= found.count() { continue }
      reached[way.finds] = Route { round, way: at, found }
    }

    if reached.is_empty() { break }
    for id, route in reached { routes[id] = route }
  }

  routes
}

fn route_to(id: AngleId, routes: [Route?]) -> read Route {
  routes[id] else panic("a route needs only angles that were reached")
}

fn Solver.id(self, angle: Angle) -> AngleId {
  @angles.find(angle) else panic("the angle is in one of the relations")
}

pub fn Solver.can_find(self, angle: Angle, givens: [Angle]) -> Bool {
  @routes(givens)[@id(angle)] is not none
}

// Returns a chain to each angle that seems to take this many steps. Each has only the givens that
// it uses. A few may have a shortcut, which is slower to look for.
pub fn Solver.chains(self, givens: [Angle], step_count: Int) -> List<Chain> {
  claim every chain in result {
    chain.syllabus == @syllabus and chain.steps.size == step_count
  }

  claim every chain in result {
    chain.givens.size <= givens.size and every given in chain.givens { givens.has(given) }
  }

  routes = @routes(givens)
  var chains = List<Chain>()
  for route in routes {
    if route is some(target) and target.found.count() == step_count {
      chain = @chain(target, routes, givens)
      if chain.steps.size != step_count { panic("each angle that's found takes one step") }
      chains.push(chain)
    }
  }

  chains
}

fn Solver.chain(self, target: Route, routes: [Route?], givens: [Angle]) -> Chain {
  var ways = List<Way>()
  @list_ways(target, routes, edit ways)
  used = givens.filter(given => ways.any(way => way.needs.has(@id(given))))
  var chain = Chain(@syllabus, used)
  for way in ways {
    step = Step { relation: @relations[way.relation], angle: @angles[way.finds] }
    if not chain.add(step) { panic("the solver's steps follow") }
  }

  chain
}

// Finishes one line of thought before it starts the next, and takes the longest first.
fn Solver.list_ways(self, route: Route, routes: [Route?], edit ways: List<Way>) {
  way = @ways[route.way else return]
  if ways.has(way) { return }
  for id in way.needs.sorted_by(id => -route_to(id, routes).round) {
    @list_ways(route_to(id, routes), routes, edit ways)
  }

  ways.push(way)
}

pub fn Solver.has_shortcut(self, chain: Chain) -> Bool {
  @has_way_within(chain.steps.size - 1, chain)
}

// Whether at most `limit` steps lead from the chain's givens to its last angle. This tries short
// plans of which angles to find. Each one that fails shows a hurdle, which all later plans have to
// clear.
pub fn Solver.has_way_within(self, limit: Int, chain: Chain) -> Bool {
  // A solver with fewer facts than the chain may have no relation for some of its angles.
  givens = BitSet.of(chain.givens.filter_map(given => @angles.find(given)))
  target = @angles.find(chain.target()) else return false
  var hurdles = List<Hurdle>()
  while plan_clearing(copy hurdles, limit) is some(plan) {
    hurdles.push(@hurdle_missed_by(plan, givens, target) else return true)
  }

  false
}

// Some angles, of which every chain to the target has to find at least one.
type Hurdle = List<AngleId>

// Returns none if the plan reaches the target. Otherwise it's widened as far as it can be while it
// still doesn't, and the angles that are left over are a hurdle.
fn Solver.hurdle_missed_by(self, take plan: BitSet, givens: BitSet, target: AngleId) -> Hurdle? {
  var known = @carry_out(plan, givens), hurdle = List<AngleId>()
  if known.has(target) { return none }
  for id in 0..@angles.size {
    var wider = copy plan
    wider.add(id)
    reached = @carry_out(wider, known)
    if reached.has(target) {
      hurdle.push(id)
    } else {
      plan = wider
      known = reached
    }
  }

  hurdle
}

// Returns what's known once as much of the plan as possible has been found.
fn Solver.carry_out(self, plan: BitSet, take known: BitSet) -> BitSet {
  loop {
    before = known.count()
    for way in @ways {
      if plan.has(way.finds) and way.needs.all(id => known.has(id)) { known.add(way.finds) }
    }

    if known.count() == before { return known }
  }
}

// Returns at most `limit` angles that have one from each hurdle, if that can be done.
fn plan_clearing(take hurdles: List<Hurdle>, limit: Int) -> BitSet? {
  if hurdles.is_empty() { return BitSet() }
  hurdles.sort_by(hurdle => hurdle.size)
  if fewest_to_clear(hurdles) > limit { return none }
  for id in copy hurdles[0] {
    if plan_clearing(hurdles.filter(hurdle => not hurdle.has(id)), limit - 1) is some(rest) {
      var plan = rest
      plan.add(id)
      return plan
    }

    // No plan with that angle is short enough, so it needn't be tried again.
    for edit hurdle in hurdles { hurdle.retain(other => other != id) }
  }

  none
}

// Returns a lower bound. Hurdles that have no angle in common take one each.
fn fewest_to_clear(hurdles: [Hurdle]) -> Int {
  var counted = BitSet(), count = 0
  for hurdle in hurdles {
    if hurdle.any(id => counted.has(id)) { continue }
    counted.add_all(BitSet.of(hurdle))
    count += 1
  }

  count
}
