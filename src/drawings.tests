import ./samples

test "the house fills the picture's height, with six ticks and one right angle" {
  drawing = draw(samples.house()) else panic("it fits")
  (low, high) = bounds(drawing.figure)
  expect (low.y.round(), high.y.round()) == (26.0, 304.0)
  expect (low.x + high.x).round() == 450.0
  expect drawing.marks.size == 6 + 2
}

test "each parallel line gets its arrow once, however many edges it has" {
  expect draw(samples.marked_flag())?.marks.size == 2 + 2 * 2
}

test "a figure with a tiny edge isn't drawn" {
  var flag = samples.flag()
  _ = flag.split(flag.edges[0], flag.segment(flag.edges[0]).at(0.1))
  expect draw(flag) is none
}

test "a tilted figure is turned back until a line is level" {
  expect leveled(turned(samples.marked_flag(), 33)).edges[0].direction == 0
}
