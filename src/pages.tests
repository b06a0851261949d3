// Reads whole printed pages, and gathers what they show under each puzzle's number. It shares no
// code with the program.
import vectors { vec2 }
import ./paper { Paper, Spot, attribute, between, number_in, spot, spot_of, width_in_ems }

pub data Printout { worksheet: Text, illustrated_key: Text, plain_key: Text }

pub data PrintedStep { working: Text, reason: Text }

pub data PrintedPuzzle {
  // From the worksheet.
  question: Text,
  figure: Paper,

  // From the plain key.
  answer: Text,
  givens: Text,
  steps: List<PrintedStep>,

  // From the illustrated key.
  key_heading: Text,
  key_figure: Paper,
  key_words: Text,
}

// Returns the names of all that the question calls a square, or a straight line.
pub fn PrintedPuzzle.called(self, noun: Str) -> List<Text> {
  sentence = @question.split('.').first_where(sentence => sentence.contains(noun)) else return []
  sentence.words().filter(word => word == word.upper_ascii()).map(word => word.replace(",", ""))
}

// Returns the code, such as "Sheet 048213", which all three have to show.
pub fn Printout.code(self) -> Text {
  code = @plain_key.lines()[0]
  digits = after("Sheet ", code)
  expect digits.size == 6 and digits.bytes.all(digit => digit.is_digit())

  for page in [@worksheet, @illustrated_key] {
    texts = page.lines().filter(element => element.starts_with("<text"))
    title_line = texts.filter(element => attribute(element, "y") == attribute(texts[0], "y"))
    expect between(title_line[0], ">", "<").starts_with("Chase the Missing Angle")
    expect between(title_line[1], ">", "<") == code and page.count("Sheet ") == 1
  }

  code
}

pub fn Printout.puzzles(self) -> List<PrintedPuzzle> {
  questions = panels_on(@worksheet)
  key_panels = panels_on(@illustrated_key)
  body = after("{@code()}\n\n", @plain_key)
  var keys = body.split_text("\n\n").list()
  recipe = (keys.pop() else panic("a key ends with its command")).trim()
  expect foot_of(@worksheet) == recipe and foot_of(@illustrated_key) == recipe
  expect keys.size == questions.size and key_panels.size == 2 * questions.size

  List.filled_by(questions.size, at => {
    number = at + 1
    lines = keys[at].lines()
    PrintedPuzzle {
      question: after("{number} ", questions[at].words()),
      figure: Paper(questions[at].figure),
      answer: after("Puzzle {number}: ", lines[0]),
      givens: lines[1],
      steps: steps_in(lines[2..]),
      key_heading: after("{number} ", key_panels[2 * at].words()),
      key_figure: Paper(key_panels[2 * at].figure),
      key_words: key_panels[2 * at + 1].words(),
    }
  })
}

// Returns the command at the foot. Each of its rows has to be on the page, and below all else.
pub fn foot_of(page: Str) -> Text {
  element = page.lines().last_where(line => line.starts_with("<text")) else panic("a page has text")
  spans = element.split_text("<tspan").list()
  font_size = number_in(attribute(element, "font-size"))
  var command = ""
  var depth =
    panels_on(page).map(panel => panel.far_corner().y).max() else panic("a page has panels")
  for row in spans.last_items(max(spans.size - 1, 1)) {
    (start, text) = (spot_of(row, "x", "y"), between(row, ">", "<"))
    room = spot_of(page, "width", "height") - start - vec2(font_size * width_in_ems(text), 0.0)
    expect [start.x, start.y - depth, room.x, room.y].all(margin => margin >= font_size)
    command += text
    depth = start.y
  }

  command
}

fn steps_in(lines: [Str]) -> List<PrintedStep> {
  var steps = List<PrintedStep>()
  for pair in lines.chunks(2) {
    working = after("{steps.size + 1}. ", pair[0].trim())
    steps.push(PrintedStep { working, reason: pair[1].trim() })
  }

  steps
}

fn after(prefix: Str, text: Str) -> Text {
  expect text.first_bytes(prefix.size) == prefix
  text[prefix.size..]
}

// One column of one row of a page. `depth` is how far down it reaches, before it's scaled.
type Panel { origin: Spot, scale: F64, depth: F64 = 0.0, texts: List<Text> = [], figure: Text = "" }

fn Panel.words(self) -> Text { @texts.join(" ") }

fn Panel.far_corner(self) -> Spot { @origin + vec2(450.0, @depth) * @scale }

// Returns the panels that have something in them. Each has to be on the page, and to the right of
// or below all those before it.
fn panels_on(page: Str) -> List<Panel> {
  var panels = List<Panel>()
  for group in outer_groups(page) {
    panel = read_panel(group)
    if panel.texts.is_empty() { continue }
    room = spot_of(page, "width", "height") - panel.far_corner()
    expect [panel.origin.x, panel.origin.y, room.x, room.y].all(margin => margin > 0.0)
    for earlier in panels {
      expect earlier.far_corner().y < panel.origin.y
        or (earlier.origin.y == panel.origin.y and earlier.far_corner().x < panel.origin.x)
    }

    panels.push(panel)
  }

  panels
}

fn outer_groups(page: Str) -> List<Text> {
  var groups = List<Text>(), nesting = 0
  for element in page.lines() {
    if element.starts_with("<g ") {
      if nesting == 0 { groups.push("") }
      nesting += 1
    }

    if nesting > 0 { groups[groups.size - 1] += "{element}\n" }
    if element == "</g>" { nesting -= 1 }
  }

  expect nesting == 0
  groups
}

// A panel has rows of text, none of which ends inside brackets, and then perhaps a figure below
// them.
fn read_panel(group: Str) -> Panel {
  var panel = Panel {
    origin: spot(between(group, "translate(", ")").replace(" ", ",")),
    scale: number_in(between(group, "scale(", ")")),
  }

  (writing, picture) = group.cut_text("<g transform='translate(0 ")
  var number_baseline: F64? = none
  for element in writing.lines().filter(element => element.starts_with("<text")) {
    text = between(element, ">", "<")
    baseline = number_in(attribute(element, "y"))
    expect text.count("(") == text.count(")")
    panel.texts.push(text)
    if text.to_int() is not none {
      number_baseline = baseline
      continue
    }

    // A puzzle's or a step's number shares a row with the text after it.
    if number_baseline.take() is some(beside) { expect (beside - baseline).abs() < 2.0 }

    font_size = number_in(attribute(element, "font-size"))
    expect number_in(attribute(element, "x")) + font_size * width_in_ems(text) <= 450.0
    expect baseline - font_size >= panel.depth
    panel.depth = baseline
  }

  if picture is some(figure) {
    top = number_in(figure.cut(')').0)
    expect top > panel.depth
    panel.depth = top + 330.0
    panel.figure = figure
  }

  panel
}
