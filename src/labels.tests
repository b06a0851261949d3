import ./drawings
import ./facts { Syllabus }
import ./samples
import ./solver { Solver }
import ./survey

// Labels the first chain of this many steps from one given.
fn labeled(figure: Figure, given: Angle, step_count: Int) -> List<Label> {
  chains = Solver(survey.relations_in(figure), Syllabus.everything()).chains([given], step_count)
  arrange(drawings.draw(figure) else panic("it fits"), chains[0])
}

test "the flag gets its given, its x, five letters and a step's number" {
  labels = labeled(samples.marked_flag(), Angle { vertex: 2, from: 250, to: 290 }, 2)
  expect labels.map(label => label.text) == ["40°", "x", "A", "B", "C", "D", "E", "1"]
}

// A straight line, and a ray from its middle at this angle.
fn fork(degrees: Int) -> Figure {
  var figure = Figure()
  middle = figure.add_point(vec2(0.0, 0.0))
  for direction in [0, degrees, 180] {
    end = figure.add_point(plane.unit(F64(direction)))
    figure.connect(middle, end)
  }

  figure
}

test "an angle that's too narrow for its label is crowded" {
  expect labeled(fork(30), Angle { vertex: 0, from: 0, to: 30 }, 1).size == 6
  expect labeled(fork(8), Angle { vertex: 0, from: 0, to: 8 }, 1) fails Crowded {}
}
