// Words what the command tells the teacher about a run. The help, and the rules that cli checks as
// it reads the options, are worded where they're declared, in main's Options and in Ramp.
import cli
import io
import ./drafts { NoFreshPuzzle, NoPuzzle }
import ./facts { UnknownFact }
import ./plans { MissedTurns, NotOnSheet, NotPermitted }

pub fn given_twice(flag: Literal) -> cli.Error { wrong_option("{flag} was given twice") }

pub fn unknown_fact(option: Literal, unknown: UnknownFact) -> cli.Error {
  wrong_option(
    "{option} has {unknown.name}, but must be names from --list-facts, with commas between them"
  )
}

pub fn not_permitted(refused: NotPermitted) -> cli.Error {
  wrong_option("--practice has {refused.fact.name}, which --facts doesn't permit")
}

pub fn not_on_sheet(refused: NotOnSheet, count: Int) -> cli.Error {
  wrong_option(
    "--swap has {refused.item}, but must be puzzles' numbers from 1 to {count}, with commas between them"
  )
}

fn wrong_option(message: LogLine) -> cli.Error { cli.invalid("chase", message) }

pub fn no_puzzle(failure: NoPuzzle) -> LogLine {
  (plan, made) = (failure.plan, failure.made)
  steps = plan.steps_at(made)
  advice: LogLine = "Try other steps, more facts or a smaller --count."
  if plan.fact_at(made) is some(fact) {
    "chase: couldn't find puzzle {made + 1}, of {steps} steps, to practice {fact.name}. {advice}"
  } else if not plan.steps.is_level() {
    "chase: couldn't find puzzle {made + 1}, of {steps} steps. {advice}"
  } else if made > 0 {
    "chase: found only {made} of {plan.count} different puzzles. Try a smaller --count or more facts."
  } else {
    "chase: found no readable puzzle of {steps} steps with those facts. Try fewer steps or more facts."
  }
}

pub fn no_fresh_puzzle(failure: NoFreshPuzzle) -> LogLine {
  "chase: couldn't find a fresh puzzle to swap for puzzle {failure.number}. Try another seed or more facts."
}

pub fn name_taken(name: Str) -> LogLine {
  "chase: {name} is already there and differs, so nothing was saved. Try another folder or seed."
}

pub fn cannot_write(error: io.Error) -> LogLine { "chase: {error}" }

pub fn saved(prefix: Str) -> Text {
  "Saved {prefix}-worksheet.svg, {prefix}-key.svg and {prefix}-key.txt.\n"
}

pub fn missed_turns(missed: MissedTurns) -> Text {
  names = missed.facts.map(fact => fact.name).join(", ")
  "chase: this sheet has no turn for {names}. With --count {missed.count_needed}, every listed fact gets one."
}
