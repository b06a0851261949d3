// A chain of deductions. The solver proposes the steps, and this module decides whether they
// follow.
import ./angles { Angle }
import ./equations { Shifts }
import ./facts { Fact, Syllabus }
import ./relations { Relation }

// A step uses a relation to find one of its angles.
pub data Step { relation: Relation, angle: Angle }

pub type Chain {
  pub readonly syllabus: Syllabus,
  pub readonly givens: List<Angle>,
  pub readonly steps: List<Step> = [],
}
  // Every fact that's cited is one that the class has covered.
  claim every step in @steps { is_covered(step.relation, @syllabus) }
  claim every at, step in @steps { follows(step, @givens, @steps[..at]) }

spec fn is_covered(relation: Relation, syllabus: Syllabus) -> Bool {
  every fact in relation.reason.facts() { syllabus.facts.has(fact) }
}

// Whether the relation is true when the angles have these sizes.
spec fn adds_up(relation: Relation, size: fn(Angle) -> Int) -> Bool {
  relation.parts.sum(size) == match relation.total {
    :degrees(degrees) => degrees
    :angle(whole) => size(whole)
  }
}

spec fn is_known(angle: Angle, givens: [Angle], earlier: [Step]) -> Bool {
  givens.has(angle) or any step in earlier { step.angle == angle }
}

// The relation is true of the figure, the step's angle is on just one side of it, and all its other
// angles are known.
spec fn follows(step: Step, givens: [Angle], earlier: [Step]) -> Bool {
  relation = step.relation
  adds_up(relation, angle => angle.degrees())
    and (every part in relation.parts { part == step.angle or is_known(part, givens, earlier) })
    and match relation.total {
      :degrees(_) => relation.parts.has(step.angle)
      :angle(whole) if whole == step.angle => not relation.parts.has(step.angle)
      :angle(whole) => relation.parts.has(step.angle) and is_known(whole, givens, earlier)
    }
}

pub fn Chain.new(syllabus: Syllabus, givens: [Angle]) -> Chain { Chain { syllabus, givens } }

// Returns false, and adds nothing, unless the step is permitted and follows from what's known.
pub fn Chain.add(edit self, step: Step) -> Bool {
  claim result == (is_covered(step.relation, @syllabus) and follows(step, @givens, old @steps))
  claim @steps == if result { old @steps + [step] } else { old @steps }

  relation = step.relation
  if not relation.reason.is_permitted(@syllabus) { return false }
  if not relation.parts.all(part => part == step.angle or @knows(part)) { return false }

  sum = relation.parts.sum(part => part.degrees())
  is_part = relation.parts.has(step.angle)
  is_settled = match relation.total {
    :degrees(degrees) => sum == degrees and is_part
    :angle(whole) if whole == step.angle => sum == whole.degrees() and not is_part
    :angle(whole) => sum == whole.degrees() and is_part and @knows(whole)
  }

  if is_settled { @steps.push(step) }
  is_settled
}

pub fn Chain.target(self) -> Angle {
  @steps.last()?.angle else panic("a finished chain has steps")
}

// Every fact that a key cites, with any repeats, in the order of the table of facts. Two keys are
// alike if they have the same tally.
pub type Tally = List<Fact>

pub fn Chain.tally(self) -> Tally {
  @steps.flat_map(step => step.relation.reason.facts()).sorted_by(fact => Int(fact))
}

// Returns the position of the first step that cites the fact.
pub fn Chain.first_citing(self, fact: Fact) -> Size? {
  @steps.find_where(step => step.relation.reason.facts().has(fact))
}

fn Chain.knows(self, angle: Angle) -> Bool {
  claim result == is_known(angle, @givens, @steps)

  @givens.has(angle) or @steps.any(step => step.angle == angle)
}

// Leave this given out, and the others allow a different last angle, even if the chain's sums and
// all of these relations that are permitted have to hold at once.
pub spec fn matters(given: Angle, chain: Chain, relations: [Relation]) -> Bool {
  any shifts: Shifts { changes_the_answer(shifts, given, chain, relations) }
}

spec fn changes_the_answer(
  shifts: Shifts,
  given: Angle,
  chain: Chain,
  relations: [Relation],
) -> Bool {
  last = chain.steps.last() else return false
  shifts.of(last.angle) != 0
    and (every other in chain.givens { other == given or shifts.of(other) == 0 })
    and (every step in chain.steps { stays_true(step.relation, shifts) })
    and every relation in relations {
      if is_covered(relation, chain.syllabus) { stays_true(relation, shifts) }
    }
}

spec fn stays_true(relation: Relation, shifts: Shifts) -> Bool {
  adds_up(relation, angle => angle.degrees() + shifts.of(angle))
}

// Whether the last angle is left open without this given, when the chain's sums and those of these
// relations that are permitted are solved together.
pub fn Chain.depends_on(self, given: Angle, relations: [Relation]) -> Bool {
  claim if result { matters(given, self, relations) }

  others = @givens.filter(other => other != given)
  sums = @steps.map(step => step.relation)
    + relations.filter(relation => relation.reason.is_permitted(@syllabus))
  shifts = equations.shifts_that_move(@target(), others, sums) else return false
  fits = shifts.of(@target()) != 0
    and others.all(other => shifts.of(other) == 0)
    and sums.all(sum => is_true_after(shifts, sum))
  if not fits { panic("the shifts solve the equations") }
  true
}

fn is_true_after(shifts: Shifts, relation: Relation) -> Bool {
  claim result == stays_true(relation, shifts)

  relation.parts.sum(part => part.degrees() + shifts.of(part)) == match relation.total {
    :degrees(degrees) => degrees
    :angle(whole) => whole.degrees() + shifts.of(whole)
  }
}

// A pupil who is right can't disagree with the key. Whatever sizes they give the angles, if those
// match the givens and obey the relations that the chain cites, they match each angle that it
// finds.
pub proof fn no_other_answer_fits(chain: Chain, size: fn(Angle) -> Int) {
  require every given in chain.givens { size(given) == given.degrees() }
  require every step in chain.steps { adds_up(step.relation, size) }
  claim every step in chain.steps { size(step.angle) == step.angle.degrees() }

  agrees_up_to(chain, size, chain.steps.size)
}

proof fn agrees_up_to(chain: Chain, size: fn(Angle) -> Int, count: Int) {
  require 0 <= count <= chain.steps.size
  require every given in chain.givens { size(given) == given.degrees() }
  require every step in chain.steps { adds_up(step.relation, size) }
  claim every step in chain.steps[..count] { size(step.angle) == step.angle.degrees() }

  if count > 0 {
    agrees_up_to(chain, size, count - 1)
    last = chain.steps[count - 1]
    sums_differ_by_one_angle(last.relation.parts, last.angle, size)
  }
}

// If only one angle can be wrong, a sum that has it is wrong in the same direction.
proof fn sums_differ_by_one_angle(parts: [Angle], unknown: Angle, size: fn(Angle) -> Int) {
  require every part in parts { part == unknown or size(part) == part.degrees() }
  claim (parts.sum(size) - parts.sum(part => part.degrees())).sign()
    == if parts.has(unknown) { (size(unknown) - unknown.degrees()).sign() } else { 0 }

  if parts.size > 0 {
    sums_differ_by_one_angle(parts[..parts.size - 1], unknown, size)
  }
}
