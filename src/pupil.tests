// Works a printed puzzle without its key, as a pupil who misses nothing would. It shares no code
// with the program.
import vectors { vec2 }
import ./paper { Corner }
import ./textbook { Link }

// An angle's position in the pupil's list.
type Id = Size

// Any angle of a group follows from the others in one step.
pub type Pupil { corners: List<Corner>, groups: List<List<Id>> }

pub fn Pupil.new(links: [Link], covered: [Text]) -> Pupil {
  var pupil = Pupil { corners: [], groups: [] }
  for link in links.filter(link => link.facts.all(fact => covered.has(fact))) {
    for corner in link.corners { pupil.corners.push_unique(corner) }
    pupil.groups.push_unique(pupil.ids(link.corners).sorted())
  }

  pupil
}

fn Pupil.ids(self, corners: [Corner]) -> List<Id> {
  corners.map(corner => @corners.find(corner) else panic("a covered fact is about the angle"))
}

// Returns none if the givens don't lead to the angle at all.
pub fn Pupil.fewest_steps(self, to: Corner, givens: [Corner]) -> Int? {
  known = @ids(givens)
  target = @ids([to])[0]
  attempt = Attempt { groups: @groups, givens: known, depths: depths_from(known, @groups) }
  var limit = try attempt.depths.get(target)
  while limit > 0 and not attempt.can_finish([target], [[target]], limit) { limit += 1 }
  limit
}

// Returns each angle that can be found, with how many layers of steps it rests on.
fn depths_from(givens: [Id], groups: [List<Id>]) -> Map<Id, Int> {
  var depths = Map.of(givens, id => (id, 0)), depth = 0
  loop {
    depth += 1
    layer = groups
      .map(group => group.filter(id => not depths.has(id)))
      .filter(unknown => unknown.size == 1)
    if layer.is_empty() { return depths }
    for unknown in layer { depths[unknown[0]] = depth }
  }
}

type Attempt { groups: List<List<Id>>, givens: List<Id>, depths: Map<Id, Int> }

// Whether the plan, which has the angles to work out, can be completed within `limit` of them.
// Each trail leads from the target to a planned angle that has no step yet, by way of the angles
// that wait for it.
fn Attempt.can_finish(self, plan: [Id], trails: [List<Id>], limit: Int) -> Bool {
  if plan.size > limit { return false }
  trail = trails.first() else return @works(plan)
  goal = trail[trail.size - 1]

  // Many steps add the same angles to the plan, and trying each of those can take many minutes.
  var additions = List<List<Id>>()
  for group in @groups.filter(group => group.has(goal)) {
    needs = group.filter(id => id != goal and not @givens.has(id))
    if needs.all(id => @can_come_before(id, trail, limit)) {
      additions.push_unique(needs.filter(id => not plan.has(id)))
    }
  }

  additions.any(
    added => @can_finish(plan + added, trails[1..] + added.map(id => trail + [id]), limit)
  )
}

fn Attempt.can_come_before(self, id: Id, trail: [Id], limit: Int) -> Bool {
  depth = @depths.get(id) else return false
  not trail.has(id) and depth + trail.size <= limit
}

// Whether the plan's first angle can be found by way of its others alone.
fn Attempt.works(self, plan: [Id]) -> Bool {
  usable = @groups.filter(group => group.all(id => plan.has(id) or @givens.has(id)))
  depths_from(@givens, usable).has(plan[0])
}

fn angle(number: Int) -> Corner { Corner { vertex: vec2(0.0, 0.0), arms: [0, number] } }

fn tie(fact: Str, numbers: [Int]) -> Link { Link { facts: [fact], corners: numbers.map(angle) } }

test "the pupil takes the fewest steps that their facts allow, and never argues in a circle" {
  wide = [tie("line", [1, 2]), tie("line", [1, 3]), tie("line", [1, 4]), tie("line", [2, 3, 4, 9])]
  deep = [tie("point", [1, 5]), tie("point", [5, 6]), tie("point", [6, 9])]
  circle = [tie("line", [1, 7, 8]), tie("line", [7, 8])]
  links = wide[..] + deep + circle
  expect Pupil(links, ["line"]).fewest_steps(angle(9), [angle(1)]) == 4
  expect Pupil(links, ["line", "point"]).fewest_steps(angle(9), [angle(1)]) == 3
  expect Pupil(links, ["line", "point"]).fewest_steps(angle(8), [angle(1)]) is none
}
