// Works a printed puzzle without its key, as a pupil who misses nothing would. It shares no code
// with the program.
import vectors { vec2 }
import ./paper { Corner }
import ./textbook { Link }

// An angle's position in the pupil's list.
type Id = Size

// For each angle, `ways` has the sets of others that it follows from in one step.
pub type Pupil { corners: List<Corner>, ways: List<List<List<Id>>>, equations: Set<Equation> }

// Some angles and their multiples, which have a fixed sum.
type Equation = List<(Id, Int)>

pub fn Pupil.new(links: [Link], covered: [Text]) -> Pupil {
  var pupil = Pupil { corners: [], ways: [], equations: Set() }
  for link in links.filter(link => link.facts.all(fact => covered.has(fact))) {
    for corner in link.corners { pupil.corners.push_unique(corner) }
    pupil.ways.grow_to(pupil.corners.size, [])
    ids = pupil.ids(link.corners).sorted()
    for id in ids { pupil.ways[id].push_unique(ids.filter(other => other != id)) }
    terms = List.filled_by(ids.size, at => (pupil.ids(link.corners)[at], link.multiples()[at]))
    pupil.equations.add(terms.sorted())
  }

  pupil
}

fn Pupil.ids(self, corners: [Corner]) -> List<Id> {
  corners.map(corner => @corners.find(corner) else panic("a covered fact is about the angle"))
}

// Returns none if the givens don't lead to the angle at all. A plan has the angles to work out.
// Each one that fails reveals a hurdle: some angles, one of which every plan that works has to
// have.
pub fn Pupil.fewest_steps(self, to: Corner, givens: [Corner]) -> Int? {
  // An angle that none of the pupil's facts is about can't be used or found.
  known: List<Id> = givens.filter_map(given => @corners.find(given))
  target = @corners.find(to) else return none
  within_reach = @found_by(List.filled_by(@corners.size, id => id), known)
  if not within_reach.has(target) { return none }

  var hurdles = List<List<Id>>(), limit = 0
  loop {
    plan = plan_over(hurdles, limit) else {
      limit += 1
      continue
    }

    if @found_by(plan, known).has(target) { return limit }
    var stuck = plan, hurdle = List<Id>()
    for id in within_reach {
      if @found_by(stuck + [id], known).has(target) { hurdle.push(id) } else { stuck.push(id) }
    }

    hurdles.push(hurdle)
  }
}

// Returns the givens, and all that can be found from them by way of the plan's angles alone.
fn Pupil.found_by(self, plan: [Id], givens: [Id]) -> List<Id> {
  var found = copy givens, is_known = List.filled_by(@corners.size, id => givens.has(id))
  loop {
    before = found.size
    for id in plan {
      if not is_known[id] and @ways[id].any(needs => needs.all(need => is_known[need])) {
        is_known[id] = true
        found.push(id)
      }
    }

    if found.size == before { return found }
  }
}

// Returns a plan of `limit` angles at most that has one from each hurdle, if there is such a plan.
fn plan_over(take hurdles: List<List<Id>>, limit: Int) -> List<Id>? {
  hurdles.sort_by(hurdle => hurdle.size)
  narrowest = copy (hurdles.first() else return List<Id>())
  if count_apart(hurdles) > limit { return none }
  for id in narrowest {
    if plan_over(hurdles.filter(hurdle => not hurdle.has(id)), limit - 1) is some(rest) {
      return rest + [id]
    }

    for edit hurdle in hurdles { hurdle.retain(other => other != id) }
  }

  none
}

// Hurdles that share no angle take a step each.
fn count_apart(hurdles: [List<Id>]) -> Int {
  var seen = List<Id>(), count = 0
  for hurdle in hurdles {
    if hurdle.any(id => seen.has(id)) { continue }
    seen += hurdle
    count += 1
  }

  count
}

// Whether the givens and all the equations, solved together, allow the angle only one size. They do
// if an equation that gave its size would tell the pupil nothing new.
pub fn Pupil.can_solve_for(self, to: Corner, givens: [Corner]) -> Bool {
  var rows = List<Row>()
  for equation in @equations { _ = @learn(equation, edit rows) }
  for id in @ids(givens) { _ = @learn([(id, 1)], edit rows) }
  not @learn([(@ids([to])[0], 1)], edit rows)
}

// An equation with a multiple for every angle. That of `lead` is 1 here, and 0 in all later rows.
data Row { lead: Id, multiples: List<F64> }

// Adds a row for the equation, or returns false if it follows from the rows that are there.
fn Pupil.learn(self, equation: [(Id, Int)], edit rows: List<Row>) -> Bool {
  var rest = List.filled(@corners.size, 0.0)
  for (id, multiple) in equation { rest[id] = F64(multiple) }
  for row in rows {
    times = rest[row.lead]
    if times == 0.0 { continue }
    for id, multiple in row.multiples { rest[id] -= times * multiple }
  }

  lead = rest.find_where(multiple => multiple.abs() > 1e-9) else return false
  rows.push(Row { lead, multiples: rest.map(multiple => multiple / rest[lead]) })
  true
}

fn angle(number: Int) -> Corner { Corner { vertex: vec2(0.0, 0.0), arms: [0, number] } }

fn tie(fact: Str, numbers: [Int]) -> Link { Link { facts: [fact], corners: numbers.map(angle) } }

test "the pupil takes the fewest steps that their facts allow, and never argues in a circle" {
  wide = [tie("line", [1, 2]), tie("line", [1, 3]), tie("line", [1, 4]), tie("line", [2, 3, 4, 9])]
  deep = [tie("point", [1, 5]), tie("point", [5, 6]), tie("point", [6, 9])]
  circle = [tie("line", [1, 7, 8]), tie("line", [7, 8])]
  links = wide[..] + deep + circle
  expect Pupil(links, ["line"]).fewest_steps(angle(9), [angle(1)]) == 4
  expect Pupil(links, ["line", "point"]).fewest_steps(angle(9), [angle(1)]) == 3
  expect Pupil(links, ["line", "point"]).fewest_steps(angle(8), [angle(1)]) is none
}

test "the pupil solves equations together, where no one of them finds an angle" {
  links = [tie("exterior", [1, 2, 3]), tie("isosceles", [2, 3])]
  pupil = Pupil(links, ["exterior", "isosceles"])
  expect pupil.fewest_steps(angle(2), [angle(1)]) is none
  expect pupil.can_solve_for(angle(2), [angle(1)]) and not pupil.can_solve_for(angle(2), [])
  expect not Pupil(links, ["exterior"]).can_solve_for(angle(2), [angle(1)])
}
