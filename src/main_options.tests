// Listing the facts, and refusing options that are wrong.
import server/scenarios { CommandResult, read_file, run_command }
import ./main { with_tool }

fn unknown_name(option: Str, name: Str) -> CommandResult {
  CommandResult {
    exit_code: 2,
    stderr: "chase: {option} has {name}, but must be names from --list-facts, with commas between them (see --help)\n",
  }
}

fn given_twice(option: Str) -> CommandResult {
  CommandResult { exit_code: 2, stderr: "chase: {option} was given twice (see --help)\n" }
}

table sample_value(placeholder: Str) -> Str {
  "LIST"   => "all"
  "N"      => "2"
  "FOLDER" => "sheets"
  "NAME"   => "worksheet"
  else     => ""
}

test "--list-facts names each fact" with scenarios {
  with_tool(() => {
    expect run_command("--list-facts").stdout == """
      line           Angles on a straight line add up to 180°.
      point          Angles around a point add up to 360°.
      vertical       Vertically opposite angles are equal.
      adjacent       Adjacent angles add up to the angle that they form.
      triangle       Angles in a triangle add up to 180°.
      exterior       An exterior angle of a triangle is the sum of the two opposite interior angles.
      isosceles      Base angles of an isosceles triangle are equal.
      equilateral    Each angle of an equilateral triangle is 60°.
      square         Each angle of a square is 90°.
      quadrilateral  Angles in a quadrilateral add up to 360°.
      alternate      Alternate angles on parallel lines are equal.
      corresponding  Corresponding angles on parallel lines are equal.
      cointerior     Co-interior angles on parallel lines add up to 180°.

      """
  })
}

test "a wrong option is explained" with scenarios {
  (options, message) = each(
    ("--facts line,circle", "--list-facts"),
    ("--steps 1", "--steps"),
    ("--seed 1 --steps 5-3", "--steps"),
    ("--steps 1-3", "--steps"),
    ("--steps 2-", "--steps"),
    ("--steps -5", "--steps"),
    ("--count 0", "--count"),
    ("--print key", "the whole command at the foot"),
    ("--seed 1 --print key --out sheets", "either --out or --print"),
  )

  with_tool(() => {
    outcome = run_command(options)
    expect outcome.exit_code == 2 and outcome.stdout == "" and outcome.stderr.contains(message)
  })
}

test "an unknown fact is named" with scenarios {
  (list, name) = each(("line,circle", "circle"), ("all,line", "all"), ("line,", `""`))
  option = each("--facts", "--practice")
  with_tool(() => {
    expect run_command("--seed 1 {option} {list}") == unknown_name(option, name)
  })
}

test "a second --facts or --steps doesn't drop the first" with scenarios {
  with_tool(() => {
    expect run_command("--seed 1 --steps 3 --facts line,triangle --facts isosceles")
      == given_twice("--facts")
    expect run_command("--seed 1 -s 2 --steps 3 --out s") == given_twice("--steps")
    expect read_file("s/1-key.txt") is none
  })
}

test "each option in the help is refused a second time, in either spelling" with scenarios {
  with_tool(() => {
    rows = run_command("--help").stdout.lines()[2..].map(row => "{row.trim().cut_text("  ").0}")
    expect rows.has("-f, --facts LIST") and rows.has("--list-facts")
    for row in rows {
      words = row.words().map(word => word.trim_suffix(","))
      spellings = words.filter(word => word.starts_with("-"))
      value = sample_value(words[words.size - 1])
      for first in spellings {
        for second in spellings {
          expect run_command("{first} {value} {second} {value}")
            == given_twice(spellings[spellings.size - 1])
        }
      }
    }
  })
}
