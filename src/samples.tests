// Figures that are drawn by hand, for the tests of several modules.
import random
import vectors { vec2 }
import ./facts { Syllabus }
import ./figures { Figure }
import ./growth
import ./plane

// The square ABCD, with the equilateral triangle DCE on top of it.
pub fn house() -> Figure {
  var figure = Figure()
  for (x, y) in [(0.0, 0.0), (1.0, 0.0), (1.0, 1.0), (0.0, 1.0)] {
    _ = figure.add_point(vec2(x, y))
  }

  _ = figure.add_point(figure.positions[3] + plane.unit(60.0))
  figure.add_shape(:square, [0, 1, 2, 3])
  figure.add_shape(:equilateral, [3, 2, 4])
  for (a, b) in [(1, 2), (2, 3), (3, 0), (2, 4), (3, 4)] { figure.mark_equal((0, 1), (a, b)) }
  figure
}

// The triangle ABC, with 70° at A and at B. AB runs on to D, and CE runs the same way. It has no
// marks.
pub fn flag() -> Figure {
  var figure = Figure()
  top = plane.unit(70.0) * 1.5
  for position in [vec2(0.0, 0.0), vec2(2.0 * top.x, 0.0), top, vec2(2.0, 0.0), vec2(2.0, top.y)] {
    _ = figure.add_point(position)
  }

  figure.add_shape(:isosceles, [0, 1, 2])
  figure.connect(1, 3)
  figure.connect(2, 4)
  figure
}

pub fn marked_flag() -> Figure {
  var figure = flag()
  figure.mark_equal((0, 2), (1, 2))
  figure.mark_parallel((0, 1), (2, 4))
  figure
}

// A figure that has had twenty tries at growing.
pub fn overgrown(seed: Int, syllabus: Syllabus) -> Figure {
  var rng = random.new(seed)
  var figure = growth.start(syllabus, edit rng)
  for _ in 0..20 {
    if growth.grown(figure, syllabus, edit rng) is some(larger) { figure = larger }
  }

  figure
}
