import ./facts { Fact }
import ./samples

test "every edge is drawn in its direction, and every tick is true" (seed: Int) {
  figure = samples.overgrown(seed, Syllabus.everything())
  for edge in figure.edges {
    drawn = figure.segment(edge)
    expect (drawn.start + plane.unit(F64(edge.direction)) * drawn.length() - drawn.end).length()
      < 1e-6
    for other in figure.edges.filter(other => other.ticks == edge.ticks and edge.ticks > 0) {
      expect (figure.segment(other).length() - drawn.length()).abs() < 1e-6
    }
  }
}

test "a class gets no squares, ticks or arrows that it has no fact about" (seed: Int) {
  figure = samples.overgrown(seed, Syllabus { facts: [:line, :triangle] })
  expect figure.shapes.all(shape => shape.kind is :scalene)
  expect figure.edges.all(edge => edge.ticks == 0 and not edge.has_arrows)
}

test "each fact brings just the squares, ticks or arrows that it's about" {
  fact = each(Fact.all)
  made = List.filled_by(10, seed => samples.overgrown(seed, Syllabus { facts: [fact] }))
  edges = made.flat_map(figure => figure.edges)
  shapes = made.flat_map(figure => figure.shapes)
  expect shapes.any(shape => shape.kind is :square) == (fact is :square)
  expect edges.any(edge => edge.ticks > 0) == (fact is :square | :equilateral | :isosceles)
  expect edges.any(edge => edge.has_arrows) == (fact is :alternate | :corresponding | :cointerior)
}

test "every kind of piece can be attached" {
  piece = each(Piece.all)
  var rng = random.new(1), fitted = 0
  for _ in 0..100 {
    figure = start(Syllabus.everything(), edit rng)
    if attached(figure, piece, edit rng) is some(larger) {
      expect larger.edges.size > figure.edges.size
      fitted += 1
    }
  }

  expect fitted > 0
}

test "a plain quadrilateral can be attached to another shape too" {
  var rng = random.new(1), fitted = 0
  for _ in 0..100 {
    var figure = start(Syllabus.everything(), edit rng)
    edge_count = figure.edges.size
    add_quadrilateral(edit figure, edit rng) catch _ { continue }
    expect figure.edges.size > edge_count
    if is_tidy(figure) { fitted += 1 }
  }

  expect fitted > 0
}

test "a plain quadrilateral has no sides that look parallel" (seed: Int) {
  var rng = random.new(seed)
  sides = start_with_quadrilateral(edit rng).edges.map(edge => edge.direction)
  expect sides.size == 4
  for at, side in sides {
    for other in sides[..at] { expect 10 <= (side - other).floor_mod(180) <= 170 }
  }
}

test "lines that cross, and a bend that looks straight, are untidy" {
  var house = samples.house()
  expect is_tidy(house)
  house.connect(0, 4)
  expect not is_tidy(house)

  var flag = samples.flag()
  expect is_tidy(flag)
  _ = sprout(edit flag, 3, 5, 1.0)
  expect not is_tidy(flag)
}
