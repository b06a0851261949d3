// Figures that are drawn by hand, and what else the tests of several modules share.
import random
import vectors { vec2 }
import ./angles { Angle }
import ./facts { Fact, Syllabus }
import ./figures { Figure }
import ./growth
import ./plane
import ./solver { Solver }
import ./survey

// Puzzles this short are quick to find.
pub type FewSteps = Int where 2 <= it <= 6

pub fn every_name() -> List<Text> { Fact.all.map(fact => "{fact.name}") }

// The square ABCD, with the equilateral triangle DCE on top of it.
pub fn house() -> Figure {
  var figure = Figure()
  for (x, y) in [(0.0, 0.0), (1.0, 0.0), (1.0, 1.0), (0.0, 1.0)] {
    _ = figure.add_point(vec2(x, y))
  }

  _ = figure.add_point(figure.positions[3] + plane.unit(60.0))
  figure.add_shape(:square, [0, 1, 2, 3])
  figure.add_shape(:equilateral, [3, 2, 4])
  for (a, b) in [(1, 2), (2, 3), (3, 0), (2, 4), (3, 4)] { figure.mark_equal((0, 1), (a, b)) }
  figure
}

// The triangle ABC, with 70° at A and at B. AB runs on to D, and CE runs the same way. It has no
// marks.
pub fn flag() -> Figure {
  var figure = Figure()
  top = plane.unit(70.0) * 1.5
  for position in [vec2(0.0, 0.0), vec2(2.0 * top.x, 0.0), top, vec2(2.0, 0.0), vec2(2.0, top.y)] {
    _ = figure.add_point(position)
  }

  figure.add_shape(:isosceles, [0, 1, 2])
  figure.connect(1, 3)
  figure.connect(2, 4)
  figure
}

// In the flag, these are ∠ACB, ∠BAC, ∠BCE and ∠CBD.
pub const apex = Angle { vertex: 2, from: 250, to: 290 }
pub const base = Angle { vertex: 0, from: 0, to: 70 }
pub const beside_apex = Angle { vertex: 2, from: 290, to: 0 }
pub const outside = Angle { vertex: 1, from: 0, to: 110 }

pub fn marked_flag() -> Figure {
  var figure = flag()
  figure.mark_equal((0, 2), (1, 2))
  figure.mark_parallel((0, 1), (2, 4))
  figure
}

// Returns a solver that finds the steps that a key could have.
pub fn key_solver(figure: Figure, syllabus: Syllabus = Syllabus.everything()) -> Solver {
  Solver(survey.relations_for_key(figure), syllabus)
}

pub fn flag_solver(syllabus: Syllabus = Syllabus.everything()) -> Solver {
  key_solver(marked_flag(), syllabus)
}

// A figure that has had twenty tries at growing.
pub fn overgrown(seed: Int, syllabus: Syllabus) -> Figure {
  var rng = random.new(seed)
  var figure = growth.start(syllabus, edit rng)
  for _ in 0..20 {
    if growth.grown(figure, syllabus, edit rng) is some(larger) { figure = larger }
  }

  figure
}
