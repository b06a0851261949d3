fn steps_of(range: Str, count: Size) -> List<Int> {
  ramp = Ramp.read(range) else panic("it's a range")
  List.filled_by(count, at => Int(ramp.steps_at(at, count)))
}

expect steps_of("2-5", 6) == [2, 3, 3, 4, 4, 5]
expect steps_of("2-5", 3) == [2, 3, 5]
expect steps_of("3-6", 3) == [3, 4, 6]
expect steps_of("2-5", 1) == [2]
expect steps_of("4", 3) == [4, 4, 4]
expect steps_of("2-{Int.max_value()}", 3) == [2, Int.max_value() / 2 + 1, Int.max_value()]

expect Ramp.read("4-4") == Ramp.read("4")

test "a range that's backwards, incomplete or starts below 2 is refused" {
  expect Ramp.read(each("5-3", "2-", "-5", "-", "", "1-4", "1", "2-3-4", "2--3", "2-3.5")) is none
}

test "a ramp reads back as it's printed" (ramp: Ramp) { expect Ramp.read("{ramp}") == ramp }
