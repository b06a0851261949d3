// What a puzzle is, and what makes one fit to set.
import ./angles { Angle }
import ./chains { Chain }
import ./drawings { Drawing }
import ./facts { Fact, Syllabus }
import ./figures { Figure }
import ./labels { Label }
import ./solver { Solver }
import ./survey

pub data Puzzle { drawing: Drawing, chain: Chain, labels: List<Label>, practiced: Fact? = none }

pub spec fn is_as_asked(puzzle: Puzzle, syllabus: Syllabus, step_count: Int) -> Bool {
  puzzle.chain.steps.size == step_count and every step in puzzle.chain.steps {
    every fact in step.relation.reason.facts() { syllabus.facts.has(fact) }
  }
}

// It has one to five givens, and neither they nor x can be guessed or misread.
pub spec fn is_fair(puzzle: Puzzle) -> Bool {
  (chain, figure) = (puzzle.chain, puzzle.drawing.figure)
  last = chain.steps.last() else return false
  1 <= chain.givens.size <= 5
    and is_plain(last.angle, figure)
    and every given in chain.givens { is_plain(given, figure) }
}

// It isn't a right angle, and no edge at its vertex runs between its arms.
spec fn is_plain(angle: Angle, figure: Figure) -> Bool {
  angle.degrees() != 90 and figure.leaves_whole(angle)
}

// With any one given left out, all the permitted equations in the figure leave x open.
pub spec fn needs_every_given(puzzle: Puzzle) -> Bool {
  relations = survey.relations_for_pupil(puzzle.drawing.figure)
  every given in puzzle.chain.givens { chains.matters(given, puzzle.chain, relations) }
}

// If it practices a fact, its key cites that, and a search has found no way round it.
pub spec fn needs_its_fact(puzzle: Puzzle) -> Bool {
  fact = puzzle.practiced else return true
  (any step in puzzle.chain.steps { step.relation.reason.facts().has(fact) })
    and not has_way_round(fact, puzzle.chain, puzzle.drawing.figure)
}

pub spec fn is_readable(puzzle: Puzzle) -> Bool {
  labels.are_readable(puzzle.labels, puzzle.drawing)
    and labels.are_complete(puzzle.labels, puzzle.drawing.figure, puzzle.chain)
}

// However a copy is turned, lettered or added to, it gives the same sizes and has the same answer.
pub spec fn have_same_numbers(one: Puzzle, other: Puzzle) -> Bool {
  one.chain.steps.last()?.angle.degrees() == other.chain.steps.last()?.angle.degrees()
    and is_permutation(
      one.chain.givens.map(given => given.degrees()),
      other.chain.givens.map(given => given.degrees()),
    )
}

// The sizes of a puzzle's givens, in order, and its answer. Two puzzles with the same numbers are
// copies. The figure is left out, since a spare line would make a copy seem new.
pub data Numbers { givens: List<Int>, answer: Int }

pub fn Puzzle.numbers(self) -> Numbers { numbers_of(@chain) }

pub fn numbers_of(chain: Chain) -> Numbers {
  Numbers {
    givens: chain.givens.map(given => given.degrees()).sorted(),
    answer: chain.target().degrees(),
  }
}

pub proof fn copies_have_equal_numbers(one: Puzzle, other: Puzzle) {
  require one.chain.steps.size > 0 and other.chain.steps.size > 0
  claim if have_same_numbers(one, other) { one.numbers() == other.numbers() }
}

// Whether a pupil could find x in as few steps without this fact, even by reflex angles.
pub fn has_way_round(fact: Fact, chain: Chain, figure: Figure) -> Bool {
  pupil = Solver(survey.relations_for_pupil(figure), chain.syllabus.without(fact))
  pupil.has_way_within(chain.steps.size, chain)
}

// A label would be unclear in an angle that has a line through it, and a right angle can be
// guessed.
pub fn can_be_marked(angle: Angle, figure: Figure) -> Bool {
  claim if result { is_plain(angle, figure) }

  angle.degrees() != 90 and figure.gaps(angle.vertex).has(angle)
}
