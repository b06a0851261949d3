// Solves relations together, as simultaneous equations, to see whether they leave an angle open.
import ./angles { Angle }
import ./relations { Relation }

// How many degrees some angles grow by. The rest stay as they are.
pub data Shifts { by_angle: Map<Angle, Int> }

pub fn Shifts.of(self, angle: Angle) -> Int { @by_angle.get(angle) else 0 }

// Returns shifts that move the target, move no fixed angle and keep every relation true, or none if
// the fixed angles and the relations settle the target. It has to be in one of the relations.
pub fn shifts_that_move(target: Angle, fixed: [Angle], relations: [Relation]) -> Shifts? {
  loose = Set.of(relations.flat_map(relation => relation.angles())).difference(Set.of(fixed))

  // Every way to keep the relations so far true is a mix of these. A relation that doesn't follow
  // from the earlier ones uses up one of them, to cancel what the others do to it.
  var freedoms = loose.map(angle => Shifts { by_angle: Map.of_pairs([(angle, 1)]) })
  for relation in relations {
    at = freedoms.find_where(shifts => shifts.excess(relation) != 0) else continue
    spent = freedoms.remove(at)
    for edit shifts in freedoms[at..] { shifts.cancel_excess(relation, spent) }
  }

  freedoms.first_where(shifts => shifts.of(target) != 0)
}

// Returns how much more the relation's parts grow than its total does.
fn Shifts.excess(self, relation: Relation) -> Int {
  growth = relation.parts.sum(part => @of(part))
  if relation.total is :angle(whole) { growth - @of(whole) } else { growth }
}

// Mixes in as much of the other shifts as makes the relation true again.
fn Shifts.cancel_excess(edit self, relation: Relation, other: Shifts) {
  to_cancel = @excess(relation)
  if to_cancel == 0 { return }

  // Scaling these, in place of dividing the others, keeps them all whole.
  scale = other.excess(relation)
  for _, edit shift in @by_angle { shift *= scale }
  for angle, shift in other.by_angle { @by_angle.get_or_insert(angle, 0) -= to_cancel * shift }

  var common = 0
  for _, shift in @by_angle { common = common.gcd(shift) }
  for _, edit shift in @by_angle { shift /= common }
}
