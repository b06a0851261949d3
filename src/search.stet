// Finds a puzzle: grows figures, tries givens and targets on each, and keeps the best that's fit to
// set.
import random { Rng }
import ./angles { Angle }
import ./chains { Chain }
import ./drawings { Drawing }
import ./facts { Fact, Syllabus }
import ./figures { Figure }
import ./growth
import ./histories { History }
import ./labels
import ./puzzles { Puzzle }
import ./ramps { StepCount }
import ./scores
import ./solver { Solver }
import ./survey

// Comparing more figures leaves fewer idle lines, but makes the puzzles less varied.
const figures_to_compare = 30
const figures_before_giving_up = 10_000
const max_pieces = 8
const draws_of_givens = 6

// Returns none if no figure had such a puzzle, as when there are too few facts for so many steps.
pub fn find_puzzle(
  syllabus: Syllabus,
  step_count: StepCount,
  edit rng: Rng,
  practiced: Fact? = none,
  history: History = History(),
) -> Puzzle? {
  claim if result is some(puzzle) { puzzles.is_as_asked(puzzle, syllabus, step_count) }
  claim if result is some(puzzle) {
    puzzle.practiced == practiced and puzzles.needs_its_fact(puzzle)
  }

  claim if result is some(puzzle) { puzzles.is_fair(puzzle) }
  claim if result is some(puzzle) { puzzles.needs_every_given(puzzle) }
  claim if result is some(puzzle) { puzzles.is_readable(puzzle) }
  claim if result is some(puzzle) { not history.numbers.has(puzzle.numbers()) }

  var search = Search { syllabus, step_count, practiced, history }
  for tried in 0..figures_before_giving_up {
    if tried >= figures_to_compare and search.can_settle() { break }
    search.try_new_figure(edit rng)

    // The usual figures seldom need this sum, since other facts give their angles as quickly.
    if practiced == :quadrilateral { search.try_new_figure(edit rng, :quadrilateral) }
  }

  search.best
}

type Search {
  syllabus: Syllabus,
  step_count: StepCount,
  practiced: Fact?,
  history: read History,
  best: Puzzle? = none,
}
  claim if @best is some(puzzle) {
    puzzle.chain.syllabus == @syllabus and puzzle.chain.steps.size == @step_count
  }
  claim if @best is some(puzzle) {
    puzzle.practiced == @practiced and puzzles.needs_its_fact(puzzle)
  }
  claim if @best is some(puzzle) { puzzles.is_fair(puzzle) }
  claim if @best is some(puzzle) { puzzles.needs_every_given(puzzle) }
  claim if @best is some(puzzle) { puzzles.is_readable(puzzle) }
  claim if @best is some(puzzle) { not @history.numbers.has(puzzle.numbers()) }

fn Search.can_settle(self) -> Bool {
  @best is some(best) and not @history.calls_for_long_search(best)
}

// A tally that the sheet has used less counts for more than any merit.
fn Search.rank(self, chain: Chain, figure: Figure) -> (Int, Int) {
  (-@history.count_keys_like(chain), scores.merit(chain, figure))
}

// Looks for a puzzle after each piece that's added.
fn Search.try_new_figure(edit self, edit rng: Rng, first_shape: growth.Piece? = none) {
  var figure = growth.start(@syllabus, edit rng, first_shape), pieces = 1
  for _ in 0..5 * max_pieces {
    figure = growth.grown(figure, @syllabus, edit rng) else continue
    @try_givens(drawings.draw(drawings.leveled(figure)) else return, edit rng)
    pieces += 1
    if pieces == max_pieces or pieces - 1 > @step_count { return }
  }
}

fn Search.try_givens(edit self, drawing: Drawing, edit rng: Rng) {
  figure = drawing.figure
  solver = Solver(survey.relations_for_key(figure), @syllabus)
  markable = solver.angles.filter(angle => puzzles.can_be_marked(angle, figure))
  for _ in 0..draws_of_givens {
    givens = choose_givens(solver, markable, @count_of_givens(edit rng), edit rng)
    for chain in solver.chains(givens, @step_count) {
      if chain.givens.is_empty() or not markable.has(chain.target()) { continue }
      @consider(chain, drawing)
    }
  }
}

fn Search.count_of_givens(self, edit rng: Rng) -> Size {
  // A quadrilateral's sum takes three known angles, which fewer givens seldom lead to.
  if @practiced == :quadrilateral { return rng.between(3, 5) }
  rng.between(1, min(@step_count, 4) + 1)
}

// Keeps this puzzle if it's the best so far, and is fit to set. The slowest tests come last.
fn Search.consider(edit self, chain: Chain, drawing: Drawing) {
  proved require chain.syllabus == @syllabus and chain.steps.size == @step_count
  proved require puzzles.is_fair(Puzzle { drawing, chain, labels: [] })

  figure = drawing.figure
  if @practiced is some(fact) and chain.first_citing(fact) is none { return }
  if @best is some(best) and @rank(chain, figure) <= @rank(best.chain, best.drawing.figure) {
    return
  }

  if @history.numbers.has(puzzles.numbers_of(chain)) { return }
  placed = labels.arrange(drawing, chain) catch labels.Crowded {} { return }
  if @practiced is some(fact) and puzzles.has_way_round(fact, chain, figure) { return }
  relations = survey.relations_for_pupil(figure)
  if not chain.givens.all(given => chain.depends_on(given, relations)) { return }
  if Solver(relations, chain.syllabus).has_shortcut(chain) { return }
  @best = Puzzle { drawing, chain, labels: placed, practiced: @practiced }
}

// Chooses up to `count` angles, none of which can be found from the others.
fn choose_givens(solver: Solver, candidates: [Angle], count: Size, edit rng: Rng) -> List<Angle> {
  claim result.size <= count and every given in result { candidates.has(given) }

  drawn = rng.sample(candidates, count)
  var givens = drawn
  for angle in drawn {
    others = givens.filter(given => given != angle)
    if solver.can_find(angle, others) { givens = others }
  }

  givens
}
