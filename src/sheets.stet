// Sets out a sheet as a worksheet, an illustrated key and a plain key.
import markup
import unicode/wrapping
import ./boards
import ./codes
import ./pictures { ink }
import ./plans { Recipe }
import ./puzzles { Puzzle }
import ./wording

pub data Sheet { puzzles: List<Puzzle>, recipe: Recipe }

const title = "Chase the Missing Angle"
const margin = 24
const column_width = boards.width + margin
const page_width = 2 * column_width + margin
const header_height = 84
const line_height = 18
const foot_line_height = 13
const foot_row_characters = 140
const gray = "#5a6572"

// Some markup, and how far down the page it reaches.
type Column { parts: List<Html> = [], height: Int = 0 }

// Adds text, wrapped to the width of a picture, and never inside brackets.
fn Column.write(edit self, text: Str, indent: Int, font_size: Int, color: Str) {
  // Capitals are wider, and there are many of them in a question.
  rows = wrapping.at_spaces(with_brackets_tied(text), F64(boards.width - indent), word => {
    capitals = word.bytes.count(byte => byte is 'A'..='Z')
    F64(font_size) * (0.52 * F64(word.char_count()) + 0.2 * F64(capitals))
  })

  for row in rows {
    @height += line_height
    @parts.push(
      "<text x='{indent}' y='{@height}' font-size='{font_size}' fill='{color}'>{row.replace(tie, " ")}</text>\n"
    )
  }
}

// A no-break space, which stands for a space while text is wrapped.
const tie = "\u{a0}"

fn with_brackets_tied(text: Str) -> Text {
  var tied = "", is_inside = false
  for character in text.chars {
    if character is '(' | ')' { is_inside = character == '(' }
    if is_inside and character == ' ' { tied.add(tie) } else { tied.push_char(character) }
  }

  tied
}

fn Column.heading(edit self, number: Int, text: Str, color: Str) {
  @parts.push(
    "<text y='{@height + line_height}' font-size='16' font-weight='bold'>{number}</text>\n"
  )
  @write(text, 14 + 10 * "{number}".size, 15, color)
}

fn Column.draw(edit self, puzzle: Puzzle, shows_steps: Bool) {
  @parts.push(
    "<g transform='translate(0 {@height})'>\n{pictures.picture(puzzle, shows_steps)}</g>\n"
  )
  @height += boards.height
}

// Adds a rule, with these columns side by side below it. A single one is drawn twice as large.
fn Column.add_row(edit self, columns: [Column]) {
  @parts.push("<path d='M {margin},{@height} H {page_width - margin}' stroke='#ccd2d9'/>\n")
  @height += 8
  scale = 2 / columns.size
  for at, column in columns {
    @parts.push(
      "<g transform='translate({margin + at * column_width} {@height}) scale({scale})'>\n{column.parts}</g>\n"
    )
  }

  tallest = columns.map(column => column.height).max() else panic("a row has columns")
  @height += scale * tallest + 10
}

pub fn Sheet.worksheet(self) -> Text {
  var cells = List<Column>()
  for at, puzzle in @puzzles {
    var cell = Column {}
    cell.heading(at + 1, wording.question(puzzle.drawing.figure), ink)
    cell.height += 6
    cell.draw(puzzle, shows_steps: false)
    cells.push(cell)
  }

  if cells.size > 1 and cells.size % 2 == 1 { cells.push(Column {}) }
  var body = Column { height: header_height }
  for row in cells.chunks(2) { body.add_row(row) }

  @page(title, "Work out the angle marked x, and give a reason for each step.", body)
}

pub fn Sheet.illustrated_key(self) -> Text {
  var body = Column { height: header_height }
  for at, puzzle in @puzzles {
    explanation = explanation_of(puzzle)
    var figure = Column {}
    figure.heading(at + 1, explanation.answer, pictures.color(:target))
    figure.height += 6
    figure.draw(puzzle, shows_steps: true)
    body.add_row([figure, steps_column(explanation)])
  }

  @page("{title}: key", "Each numbered arc is the angle that's found in that step.", body)
}

fn explanation_of(puzzle: Puzzle) -> wording.Explanation {
  wording.explain(puzzle.chain, puzzle.drawing.figure, puzzle.practiced)
}

fn steps_column(explanation: wording.Explanation) -> Column {
  var column = Column {}
  column.write(explanation.givens, 0, 15, pictures.color(:given))
  for at, step in explanation.steps {
    column.height += 14
    column.parts.push(pictures.badge("{at + 1}", 8.0, F64(column.height + line_height - 5)))
    column.write(step.working, 24, 15, ink)
    column.write(step.reason, 24, 13, gray)
  }

  column
}

pub fn Sheet.plain_key(self) -> Text {
  var text = "{@name()}\n\n"
  for at, puzzle in @puzzles { text += "{explanation_of(puzzle).plain_text(at + 1)}\n" }

  "{text}{@recipe}\n"
}

fn Sheet.name(self) -> Text { "Sheet {codes.code_of(@puzzles)}" }

fn Sheet.page(self, heading: Str, instruction: Str, body: Column) -> Text {
  rows = foot_rows(@recipe)
  foot_top = body.height + 18
  height = foot_top + foot_line_height * (rows.size - 1) + 16
  svg: Html = """
    <svg xmlns='http://www.w3.org/2000/svg' width='{page_width}' height='{height}' viewBox='0 0 {page_width} {height}' font-family='Helvetica, Arial, sans-serif' fill='{ink}'>
    <title>{heading}</title>
    <rect width='{page_width}' height='{height}' fill='white'/>
    <text x='{margin}' y='44' font-size='24' font-weight='bold'>{heading}</text>
    <text x='{page_width - margin}' y='44' font-size='18' text-anchor='end'>{@name()}</text>
    <text x='{margin}' y='68' font-size='15' fill='{gray}'>{instruction}</text>
    {body.parts}<text x='{margin}' y='{foot_top}' font-size='10' fill='{gray}'>{foot(rows, foot_top)}</text>
    </svg>

    """
  svg.xml()
}

// A command that's too long for one row is broken before its lists, or after a comma in them.
fn foot_rows(recipe: Recipe) -> List<Text> {
  if recipe.lists.is_empty() { return [recipe.start] }
  var rows: List<Text> = ["{recipe.start} "]
  for piece in recipe.lists.join(" ").replace(",", ",\n").lines() {
    if rows[rows.size - 1].size + piece.size > foot_row_characters { rows.push("") }
    rows[rows.size - 1] += piece
  }

  rows
}

// The rows are spans of one text with nothing between them, so that they're copied as one line.
fn foot(rows: [Text], top: Int) -> Html {
  if rows is [only] { return "{only}" }
  var spans = List<Html>()
  for at, row in rows {
    spans.push("<tspan x='{margin}' y='{top + at * foot_line_height}'>{row}</tspan>")
  }

  "{spans}"
}
