import random
import ./facts { Syllabus }

fn batch_of(count: Size) -> Batch {
  var rng = random.new(1)
  made = List.filled_by(
    count,
    _ => puzzles.make(Syllabus.everything(), 4, edit rng) else panic("there is one"),
  )
  Batch { puzzles: made, recipe: "the recipe" }
}

test "the worksheet has each figure, and only the key has its steps" {
  count = each(1, 2, 3)
  batch = batch_of(count)
  expect batch.worksheet().count("class='figure'") == count
  expect batch.worksheet().count("class='step'") == 0 and not batch.worksheet().contains("x = ")
  expect batch.illustrated_key().count("<path class='step'") == 3 * count
  expect batch.plain_key().count(" 4. x = ") == count
}

test "six puzzles fit a page of A4" {
  height = batch_of(6).worksheet().split('\'').get(5)?.to_int() else panic("the SVG has a height")
  expect page_width < height <= page_width * 297 / 210
}
