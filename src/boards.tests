type Offset = Int where -100 <= it <= 1000

fn square_at(x: Offset, y: Offset) -> Rect {
  Rect { low: Pixel { x, y }, high: Pixel { x: x + 10, y: y + 10 } }
}

const diagonal = Stroke { start: Pixel { x: 0, y: 0 }, end: Pixel { x: 100, y: 100 } }

test "a label fits beside a line or another label, but not on one or off the picture" {
  var board = Board()
  expect board.draw([diagonal])
  expect not board.place(square_at(50, 40))
  expect board.place(square_at(51, 40))
  expect not board.place(square_at(61, 40))
  expect board.place(square_at(62, 40))
  expect not board.place(square_at(width - 9, 40)) and not board.place(square_at(200, -1))
}

test "a line can't be drawn through a label" {
  var board = Board()
  expect board.place(square_at(45, 45))
  expect not board.draw([diagonal])
}
