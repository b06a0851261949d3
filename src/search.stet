// Finds a puzzle: grows figures, tries givens and targets on each, and keeps the best that's fit to
// set.
import random { Rng }
import ./angles { Angle }
import ./chains { Chain }
import ./drawings { Drawing }
import ./facts { Fact, Syllabus }
import ./figures { Figure }
import ./growth
import ./histories { History }
import ./labels
import ./puzzles { Puzzle }
import ./ramps { StepCount }
import ./scores
import ./solver { Solver }
import ./survey

// A round grows one figure from each of the tactics' starts. Comparing more figures leaves fewer
// idle lines, but makes the puzzles less varied.
const rounds_to_compare = 30
const rounds_before_giving_up = 10_000
const max_pieces = 8
const draws_of_givens = 6

// Returns none if no figure had such a puzzle, as when there are too few facts for so many steps.
pub fn find_puzzle(
  syllabus: Syllabus,
  step_count: StepCount,
  edit rng: Rng,
  practiced: Fact? = none,
  history: History = History(),
) -> Puzzle? {
  claim if result is some(puzzle) { puzzles.is_as_asked(puzzle, syllabus, step_count) }
  claim if result is some(puzzle) {
    puzzle.practiced == practiced and puzzles.needs_its_fact(puzzle)
  }

  claim if result is some(puzzle) { puzzles.is_fair(puzzle) }
  claim if result is some(puzzle) { puzzles.needs_every_given(puzzle) }
  claim if result is some(puzzle) { puzzles.is_readable(puzzle) }
  claim if result is some(puzzle) { not history.numbers.has(puzzle.numbers()) }

  tactics = tactics_for(step_count, practiced)
  var search = Search { syllabus, step_count, practiced, tactics, history }
  for round in 0..rounds_before_giving_up {
    if round >= rounds_to_compare and search.can_settle() { break }
    for start in tactics.starts { search.try_new_figure(start, edit rng) }
  }

  search.best
}

// What a figure grows from.
type Start = any_shape | plain_quadrilateral

type GivenCount = Int where 1 <= it <= 5

// Which figures a search grows, and how many givens it draws on them.
data Tactics { starts: List<Start>, fewest_givens: GivenCount, most_givens: GivenCount }
  where fewest_givens <= most_givens

// This is the only place where one practiced fact is treated differently from another.
fn tactics_for(step_count: StepCount, practiced: Fact?) -> Tactics {
  if practiced == :quadrilateral {
    // The usual figures seldom need this sum, since other facts give their angles as quickly. It
    // also takes three known angles, which fewer givens seldom lead to.
    Tactics { starts: [:any_shape, :plain_quadrilateral], fewest_givens: 3, most_givens: 5 }
  } else {
    Tactics { starts: [:any_shape], fewest_givens: 1, most_givens: min(step_count, 4) + 1 }
  }
}

type Search {
  syllabus: Syllabus,
  step_count: StepCount,
  practiced: Fact?,
  tactics: read Tactics,
  history: read History,
  best: Puzzle? = none,
}
  claim if @best is some(puzzle) {
    puzzle.chain.syllabus == @syllabus and puzzle.chain.steps.size == @step_count
  }
  claim if @best is some(puzzle) {
    puzzle.practiced == @practiced and puzzles.needs_its_fact(puzzle)
  }
  claim if @best is some(puzzle) { puzzles.is_fair(puzzle) }
  claim if @best is some(puzzle) { puzzles.needs_every_given(puzzle) }
  claim if @best is some(puzzle) { puzzles.is_readable(puzzle) }
  claim if @best is some(puzzle) { not @history.numbers.has(puzzle.numbers()) }

fn Search.can_settle(self) -> Bool {
  @best is some(best) and not @history.calls_for_long_search(best)
}

// A tally that the sheet has used less counts for more than any merit.
fn Search.rank(self, chain: Chain, figure: Figure) -> (Int, Int) {
  (-@history.count_keys_like(chain), scores.merit(chain, figure))
}

// Looks for a puzzle after each piece that's added.
fn Search.try_new_figure(edit self, start: Start, edit rng: Rng) {
  var figure = match start {
    :any_shape => growth.start(@syllabus, edit rng)
    :plain_quadrilateral => growth.start_with_quadrilateral(edit rng)
  }

  var pieces = 1
  for _ in 0..5 * max_pieces {
    figure = growth.grown(figure, @syllabus, edit rng) else continue
    @try_givens(drawings.draw(drawings.leveled(figure)) else return, edit rng)
    pieces += 1
    if pieces == max_pieces or pieces - 1 > @step_count { return }
  }
}

fn Search.try_givens(edit self, drawing: Drawing, edit rng: Rng) {
  figure = drawing.figure
  solver = Solver(survey.relations_for_key(figure), @syllabus)
  markable = solver.angles.filter(angle => puzzles.can_be_marked(angle, figure))
  for _ in 0..draws_of_givens {
    count = rng.between(@tactics.fewest_givens, @tactics.most_givens)
    givens = choose_givens(solver, markable, count, edit rng)
    for chain in solver.chains(givens, @step_count) {
      if chain.givens.is_empty() or not markable.has(chain.target()) { continue }
      @consider(chain, drawing)
    }
  }
}

// Keeps this puzzle if it's the best so far, and is fit to set. The slowest tests come last.
fn Search.consider(edit self, chain: Chain, drawing: Drawing) {
  proved require chain.syllabus == @syllabus and chain.steps.size == @step_count
  proved require puzzles.is_fair(Puzzle { drawing, chain, labels: [] })

  figure = drawing.figure
  if @practiced is some(fact) and chain.first_citing(fact) is none { return }
  if @best is some(best) and @rank(chain, figure) <= @rank(best.chain, best.drawing.figure) {
    return
  }

  if @history.numbers.has(puzzles.numbers_of(chain)) { return }
  placed = labels.arrange(drawing, chain) catch labels.Crowded {} { return }
  if @practiced is some(fact) and puzzles.has_way_round(fact, chain, figure) { return }
  relations = survey.relations_for_pupil(figure)
  if not chain.givens.all(given => chain.depends_on(given, relations)) { return }
  if Solver(relations, chain.syllabus).has_shortcut(chain) { return }
  @best = Puzzle { drawing, chain, labels: placed, practiced: @practiced }
}

// Chooses up to `count` angles, none of which can be found from the others.
fn choose_givens(solver: Solver, candidates: [Angle], count: Size, edit rng: Rng) -> List<Angle> {
  claim result.size <= count and every given in result { candidates.has(given) }

  drawn = rng.sample(candidates, count)
  var givens = drawn
  for angle in drawn {
    others = givens.filter(given => given != angle)
    if solver.can_find(angle, others) { givens = others }
  }

  givens
}
