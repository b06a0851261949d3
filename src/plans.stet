// What the teacher asks for on a sheet.
import ./facts { Fact, Syllabus }
import ./ramps { Ramp, StepCount }

pub type PuzzleCount = Int where it >= 1

pub data Plan {
  syllabus: Syllabus,
  steps: Ramp,
  count: PuzzleCount,
  practice: Practice?,
  swaps: List<Int> = [],  // the numbers of the puzzles to swap, in order
}

// Puzzles' positions count from 0.
pub fn Plan.steps_at(self, at: Int) -> StepCount { @steps.steps_at(at, @count) }

pub fn Plan.fact_at(self, at: Int) -> Fact? {
  turns = (try @practice).turns
  turns[at % turns.size]
}

// The first puzzles take the facts in the list's order, and the rest go round again.
pub proof fn facts_take_turns(plan: Plan, practice: Practice, at: Size) {
  require plan.practice == practice
  claim plan.fact_at(at) == (practice.turns.get(at) else plan.fact_at(at - practice.turns.size))
}

// The facts to practice that a sheet is too short for, and the least count that reaches them all.
pub data MissedTurns { facts: List<Fact>, count_needed: Int }

pub fn Plan.missed_turns(self) -> MissedTurns? {
  turns = (try @practice).turns
  var missed = List<Fact>(), count_needed = 0
  for at, fact in turns {
    if at >= @count and turns.find(fact) == at {
      missed.push(fact)
      count_needed = at + 1
    }
  }

  if missed.is_empty() { none } else { MissedTurns { facts: missed, count_needed } }
}

// The command that makes a sheet again. `lists` has its last options, such as "--swap 3,5", which
// can be of any length, and `start` is the rest, which is never long.
pub data Recipe { start: Text, lists: List<Text> = [] }

pub Recipe is Shown {
  fn text(self) -> Text { ([@start] + @lists).join(" ") }
}

pub fn Plan.recipe(self, seed: Int) -> Recipe {
  start = "chase --seed {seed} --steps {@steps} --count {@count} --facts {@syllabus}"
  var lists = List<Text>()
  if @practice is some(practice) { lists.push("--practice {practice}") }
  if not @swaps.is_empty() { lists.push("--swap {@swap_list(",")}") }
  Recipe { start, lists }
}

// Returns how the sheet's files' names begin, so that it can go beside last week's, and beside the
// one that it was swapped from.
pub fn Plan.file_prefix(self, seed: Int) -> Text {
  if @swaps.is_empty() { "{seed}" } else { "{seed}-swap-{@swap_list("-")}" }
}

fn Plan.swap_list(self, separator: Str) -> Text { @swaps.map(number => "{number}").join(separator) }

pub data NotOnSheet { item: Text }

// Reads puzzles' numbers with commas between them, and keeps their order and any repeats.
pub fn read_swaps(text: Str, count: PuzzleCount) -> List<Int> {
  claim if succeeds {
    every number in result { 1 <= number <= count }
  }

  var swaps = List<Int>()
  for item in text.split(',') {
    if item.trim().parse_digits(10) is some(number) and 1 <= number <= count {
      swaps.push(number)
    } else {
      fail NotOnSheet { item: item.trim() }
    }
  }

  swaps
}

expect read_swaps("6, 1,06", 6) == [6, 1, 6]
expect read_swaps("2,7,0", 6) fails NotOnSheet { item: "7" }
expect read_swaps("", 6) fails NotOnSheet { item: "" }

// The facts that the puzzles take in turn. `is_all` says that they were asked for as "all".
pub data Practice { turns: List<Fact>, is_all: Bool } where turns.size > 0

pub data NotPermitted { fact: Fact }

pub fn Practice.read(text: Str, syllabus: Syllabus) -> Practice {
  claim if succeeds {
    every fact in result.turns { syllabus.facts.has(fact) }
  }

  if text == "all" { return Practice { turns: syllabus.facts, is_all: true } }
  turns = facts.read_list(text)
  if turns.first_where(fact => not syllabus.covers(fact)) is some(fact) {
    fail NotPermitted { fact }
  }

  Practice { turns, is_all: false }
}

pub Practice is Shown {
  fn text(self) -> Text {
    if @is_all { "all" } else { @turns.map(fact => fact.name).join(",") }
  }
}
