// Makes a puzzle: grows figures, tries givens and targets on each, and keeps the best that's
// readable.
import random { Rng }
import ./angles { Angle }
import ./chains { Chain }
import ./drawings { Drawing }
import ./facts { Fact, Syllabus }
import ./figures { Edge, Figure }
import ./growth
import ./histories { History }
import ./labels { Label }
import ./solver { Solver }
import ./survey

pub type StepCount = Int where it >= 2

pub data Puzzle { drawing: Drawing, chain: Chain, labels: List<Label>, practiced: Fact? = none }

pub spec fn is_as_asked(puzzle: Puzzle, syllabus: Syllabus, step_count: Int) -> Bool {
  puzzle.chain.steps.size == step_count and every step in puzzle.chain.steps {
    every fact in step.relation.reason.facts() { syllabus.facts.has(fact) }
  }
}

// It has one to five givens, and neither they nor x can be guessed or misread.
pub spec fn is_fair(puzzle: Puzzle) -> Bool {
  (chain, figure) = (puzzle.chain, puzzle.drawing.figure)
  last = chain.steps.last() else return false
  1 <= chain.givens.size <= 5
    and is_plain(last.angle, figure)
    and every given in chain.givens { is_plain(given, figure) }
}

// It isn't a right angle, and no edge at its vertex runs between its arms.
spec fn is_plain(angle: Angle, figure: Figure) -> Bool {
  angle.degrees() != 90 and figure.leaves_whole(angle)
}

// With any one given left out, all the permitted equations in the figure leave x open.
pub spec fn needs_every_given(puzzle: Puzzle) -> Bool {
  relations = survey.relations_for_pupil(puzzle.drawing.figure)
  every given in puzzle.chain.givens { chains.matters(given, puzzle.chain, relations) }
}

// If it practices a fact, its key cites that, and a search has found no way round it.
pub spec fn needs_its_fact(puzzle: Puzzle) -> Bool {
  fact = puzzle.practiced else return true
  (any step in puzzle.chain.steps { step.relation.reason.facts().has(fact) })
    and not has_way_round(fact, puzzle.chain, puzzle.drawing.figure)
}

pub spec fn is_readable(puzzle: Puzzle) -> Bool {
  labels.are_readable(puzzle.labels, puzzle.drawing)
    and labels.are_complete(puzzle.labels, puzzle.drawing.figure, puzzle.chain)
}

// However a copy is turned, lettered or added to, it gives the same sizes and has the same answer.
pub spec fn have_same_numbers(one: Puzzle, other: Puzzle) -> Bool {
  one.chain.steps.last()?.angle.degrees() == other.chain.steps.last()?.angle.degrees()
    and is_permutation(
      one.chain.givens.map(given => given.degrees()),
      other.chain.givens.map(given => given.degrees()),
    )
}

// The sizes of a puzzle's givens, in order, and its answer. Two puzzles with the same numbers are
// copies. The figure is left out, since a spare line would make a copy seem new.
pub data Numbers { givens: List<Int>, answer: Int }

pub fn Puzzle.numbers(self) -> Numbers { numbers_of(@chain) }

fn numbers_of(chain: Chain) -> Numbers {
  Numbers {
    givens: chain.givens.map(given => given.degrees()).sorted(),
    answer: chain.target().degrees(),
  }
}

pub proof fn copies_have_equal_numbers(one: Puzzle, other: Puzzle) {
  require one.chain.steps.size > 0 and other.chain.steps.size > 0
  claim if have_same_numbers(one, other) { one.numbers() == other.numbers() }
}

// Comparing more figures leaves fewer idle lines, but makes the puzzles less varied.
const figures_to_compare = 30
const figures_before_giving_up = 10_000
const max_pieces = 8
const draws_of_givens = 6

// Returns none if no figure had such a puzzle, as when there are too few facts for so many steps.
pub fn make(
  syllabus: Syllabus,
  step_count: StepCount,
  edit rng: Rng,
  practiced: Fact? = none,
  history: History = History(),
) -> Puzzle? {
  claim if result is some(puzzle) { is_as_asked(puzzle, syllabus, step_count) }
  claim if result is some(puzzle) { puzzle.practiced == practiced and needs_its_fact(puzzle) }
  claim if result is some(puzzle) { is_fair(puzzle) }
  claim if result is some(puzzle) { needs_every_given(puzzle) }
  claim if result is some(puzzle) { is_readable(puzzle) }
  claim if result is some(puzzle) { not history.numbers.has(puzzle.numbers()) }

  var search = Search { syllabus, step_count, practiced, history }
  for tried in 0..figures_before_giving_up {
    if tried >= figures_to_compare and search.can_settle() { break }
    search.try_new_figure(edit rng)

    // The usual figures seldom need this sum, since other facts give their angles as quickly.
    if practiced == :quadrilateral { search.try_new_figure(edit rng, :quadrilateral) }
  }

  search.best
}

type Search {
  syllabus: Syllabus,
  step_count: StepCount,
  practiced: Fact?,
  history: read History,
  best: Puzzle? = none,
}
  claim if @best is some(puzzle) {
    puzzle.chain.syllabus == @syllabus and puzzle.chain.steps.size == @step_count
  }
  claim if @best is some(puzzle) { puzzle.practiced == @practiced and needs_its_fact(puzzle) }
  claim if @best is some(puzzle) { is_fair(puzzle) }
  claim if @best is some(puzzle) { needs_every_given(puzzle) }
  claim if @best is some(puzzle) { is_readable(puzzle) }
  claim if @best is some(puzzle) { not @history.numbers.has(puzzle.numbers()) }

fn Search.can_settle(self) -> Bool {
  @best is some(best) and not @history.calls_for_long_search(best)
}

// A tally that the sheet has used less counts for more than any merit.
fn Search.rank(self, chain: Chain, figure: Figure) -> (Int, Int) {
  (-@history.count_keys_like(chain), merit(chain, figure))
}

// Looks for a puzzle after each piece that's added.
fn Search.try_new_figure(edit self, edit rng: Rng, first_shape: growth.Piece? = none) {
  var figure = growth.start(@syllabus, edit rng, first_shape), pieces = 1
  for _ in 0..5 * max_pieces {
    figure = growth.grown(figure, @syllabus, edit rng) else continue
    @try_givens(drawings.draw(drawings.leveled(figure)) else return, edit rng)
    pieces += 1
    if pieces == max_pieces or pieces - 1 > @step_count { return }
  }
}

fn Search.try_givens(edit self, drawing: Drawing, edit rng: Rng) {
  figure = drawing.figure
  solver = Solver(survey.relations_for_key(figure), @syllabus)
  markable = solver.angles.filter(angle => can_be_marked(angle, figure))
  for _ in 0..draws_of_givens {
    givens = choose_givens(solver, markable, @count_of_givens(edit rng), edit rng)
    for chain in solver.chains(givens, @step_count) {
      if chain.givens.is_empty() or not markable.has(chain.target()) { continue }
      @consider(chain, drawing)
    }
  }
}

fn Search.count_of_givens(self, edit rng: Rng) -> Size {
  // A quadrilateral's sum takes three known angles, which fewer givens seldom lead to.
  if @practiced == :quadrilateral { return rng.between(3, 5) }
  rng.between(1, min(@step_count, 4) + 1)
}

// Keeps this puzzle if it's the best so far, and is fit to set. The slowest tests come last.
fn Search.consider(edit self, chain: Chain, drawing: Drawing) {
  proved require chain.syllabus == @syllabus and chain.steps.size == @step_count
  proved require is_fair(Puzzle { drawing, chain, labels: [] })

  figure = drawing.figure
  if @practiced is some(fact) and chain.first_citing(fact) is none { return }
  if @best is some(best) and @rank(chain, figure) <= @rank(best.chain, best.drawing.figure) {
    return
  }

  if @history.numbers.has(numbers_of(chain)) { return }
  placed = labels.arrange(drawing, chain) catch labels.Crowded {} { return }
  if @practiced is some(fact) and has_way_round(fact, chain, figure) { return }
  relations = survey.relations_for_pupil(figure)
  if not chain.givens.all(given => chain.depends_on(given, relations)) { return }
  if Solver(relations, chain.syllabus).has_shortcut(chain) { return }
  @best = Puzzle { drawing, chain, labels: placed, practiced: @practiced }
}

// Whether a pupil could find x in as few steps without this fact, even by reflex angles.
fn has_way_round(fact: Fact, chain: Chain, figure: Figure) -> Bool {
  pupil = Solver(survey.relations_for_pupil(figure), chain.syllabus.without(fact))
  pupil.has_way_within(chain.steps.size, chain)
}

// A label would be unclear in an angle that has a line through it, and a right angle can be
// guessed.
fn can_be_marked(angle: Angle, figure: Figure) -> Bool {
  claim if result { is_plain(angle, figure) }

  angle.degrees() != 90 and figure.gaps(angle.vertex).has(angle)
}

// Chooses up to `count` angles, none of which can be found from the others.
fn choose_givens(solver: Solver, candidates: [Angle], count: Size, edit rng: Rng) -> List<Angle> {
  claim result.size <= count and every given in result { candidates.has(given) }

  drawn = rng.sample(candidates, count)
  var givens = drawn
  for angle in drawn {
    others = givens.filter(given => given != angle)
    if solver.can_find(angle, others) { givens = others }
  }

  givens
}

// A good puzzle uses many facts and all of its figure, has few givens, and has an answer that can't
// be copied from one of them.
fn merit(chain: Chain, figure: Figure) -> Int {
  facts = Set.of(chain.steps.map(step => step.relation.reason.facts()[0])).size
  idle_edges = figure.edges.count(edge => not is_used(edge, chain, figure))
  is_copied = chain.givens.any(given => given.degrees() == chain.target().degrees())
  3 * facts - 5 * idle_edges - max(chain.givens.size, 2) - if is_copied { 6 } else { 0 }
}

fn is_used(edge: Edge, chain: Chain, figure: Figure) -> Bool {
  for step in chain.steps {
    is_in_shape = match step.relation.reason {
      :square(corners) => corners.has(edge.from) and corners.has(edge.to) and edge.ticks > 0
      :equilateral(corners) => corners.has(edge.from) and corners.has(edge.to)
      else => false
    }

    if is_in_shape { return true }
    for angle in step.relation.angles() {
      arms = figure.walk(angle.vertex, angle.from) + figure.walk(angle.vertex, angle.to)
      if arms.has(edge) or arms.has(edge.reversed()) { return true }
    }
  }

  false
}
