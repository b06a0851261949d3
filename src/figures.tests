import vectors { vec2 }
import ./samples

test "points are joined only in a whole number of degrees, and only once" {
  var house = samples.house()
  expect house.connect(0, 4).direction == 75
  expect house.connect(4, 0) fails Misfit {}
  stray = house.add_point(vec2(3.0, 1.0))
  expect house.connect(0, stray) fails Misfit {}
}

test "the gaps at a point go all the way around it" {
  expect samples.house().gaps(2).map(gap => gap.degrees()) == [60, 90, 210]
  expect samples.flag().gaps(3).is_empty()
}

test "edges in a row make one line, and share its arrows" {
  flag = samples.marked_flag()
  expect flag.lines().filter(line => line.arrows == 1).map(line => line.points)
    == [[0, 1, 3], [2, 4]]
  expect flag.direction(3, 0) == 180 and flag.direction(3, 2) is none
}

test "only an edge with no ticks can be split" {
  var flag = samples.marked_flag()
  middle = flag.split(flag.edges[0], flag.segment(flag.edges[0]).at(0.5))
  expect flag.walk(0, 0).map(edge => edge.to) == [middle, 1, 3]
  expect flag.split(flag.edges[1], flag.segment(flag.edges[1]).at(0.5)) fails Misfit {}
}

test "a turned figure is drawn in its edges' directions" (degrees: Direction) {
  var house = samples.house()
  house.rotate(degrees)
  for edge in house.edges {
    drawn = house.positions[edge.to] - house.positions[edge.from]
    expect (drawn - plane.unit(F64(edge.direction))).length() < 1e-9
  }
}
