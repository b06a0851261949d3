// How many steps each puzzle of a sheet has.

pub type StepCount = Int where it >= 2

// The steps of the first puzzle and of the last.
pub data Ramp { low: StepCount, high: StepCount } where low <= high

pub fn Ramp.is_level(self) -> Bool { @low == @high }

// Returns the steps of the puzzle at this position, counting from 0.
pub fn Ramp.steps_at(self, at: Int, count: Int) -> StepCount {
  require 0 <= at < count
  claim @low <= result <= @high
  claim if at == 0 { result == @low } else if at == count - 1 { result == @high }

  // It's less than half a step above the straight line between those two, or at most half below.
  spec excess = (result - @low) * (count - 1) - (@high - @low) * at
  claim if count > 1 { -(count - 1) <= 2 * excess < count - 1 }

  if count == 1 { return @low }
  @low + ((@high - @low).mul_div(at, count - 1, :half_down) else never)
}

pub proof fn no_puzzle_is_shorter_than_an_earlier_one(
  ramp: Ramp,
  earlier: Int,
  later: Int,
  count: Int,
) {
  require 0 <= earlier < later < count
  claim ramp.steps_at(earlier, count) <= ramp.steps_at(later, count)
}

pub Ramp is Shown {
  fn text(self) -> Text {
    if @is_level() { "{@low}" } else { "{@low}-{@high}" }
  }
}

pub Ramp is FromText {
  misfit = "must be at least 2, as a whole number or a range from low to high, such as 2-5"

  fn read(text: Str) -> Ramp? {
    (first, second) = text.cut('-')
    low = try first.to_int()
    high = try (second else first).to_int()
    if 2 <= low <= high { Ramp { low, high } } else { none }
  }
}
