import ./drawings
import ./samples

// Labels the first chain of this many steps from one given.
fn labeled(figure: Figure, given: Angle, step_count: Int) -> List<Label> {
  chains = samples.key_solver(figure).chains([given], step_count)
  arrange(drawings.draw(figure) else panic("it fits"), chains[0])
}

test "the flag gets its given, its x, five letters and a step's number" {
  labels = labeled(samples.marked_flag(), samples.apex, 2)
  expect labels.map(label => label.text) == ["40°", "x", "A", "B", "C", "D", "E", "1"]
}

// A straight line, and a ray from its middle at this angle.
fn fork(degrees: Int) -> Figure {
  var figure = Figure()
  middle = figure.add_point(vec2(0.0, 0.0))
  for direction in [0, degrees, 180] {
    end = figure.add_point(plane.unit(F64(direction)))
    figure.connect(middle, end)
  }

  figure
}

test "an angle that's too narrow for its label is crowded" {
  expect labeled(fork(30), Angle { vertex: 0, from: 0, to: 30 }, 1).size == 6
  expect labeled(fork(8), Angle { vertex: 0, from: 0, to: 8 }, 1) fails Crowded {}
}

test "a label that's nearer to another marked angle than to its own is stray" {
  wide = Arc {
    center: vec2(66.0, 144.0),
    radius: 18.0,
    angle: Angle { vertex: 5, from: 0, to: 114 },
  }

  narrow = Arc {
    center: vec2(26.0, 234.0),
    radius: 40.0,
    angle: Angle { vertex: 4, from: 294, to: 329 },
  }

  near = Label { role: :given, text: "114°", center: vec2(84.0, 171.0), arc: wide }
  far = Label { role: :given, text: "35°", center: vec2(64.0, 191.0), arc: narrow }
  expect has_stray_label([near, far])
  expect not has_stray_label([near, Label { ..far, center: vec2(54.0, 202.0) }])
}

test "no room is left on any part of a step's arc" {
  drawing = drawings.draw(fork(each(20, 25, 40, 75, 130))) else panic("it fits")
  var layout = Layout { figure: drawing.figure, board: Board() }
  layout.number_step(drawing.figure.gaps(0)[0], 1)
  arc = layout.labels[0].arc else panic("a step has an arc")
  for part in 0..=100 {
    at = arc.at(F64(part) / 100.0)
    expect not layout.board.has_room(Rect { low: pixel_at(at - 1.0), high: pixel_at(at + 1.0) })
  }
}

// Pupils read these with or without their vowels.
const unfit_words = """
  ARSE BJ CNT CRAP CUM DAMN DCK DIK FAG FAK FAP FART FAT FCK FECK FKN FML FU GAY KYS NAZI NGR SEX SHT
  TARD WANK WTF
  """

test "no order of any letters spells a word that's unfit for a classroom" {
  expect unfit_words.words().filter(word => word.bytes.all(byte => letters.bytes.has(byte))) == []
}

// The wording sorts names by their points.
expect letters.bytes.is_sorted()
