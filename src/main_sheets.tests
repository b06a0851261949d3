// The sheets that the command makes: their puzzles, repeats and ramps.
import server/scenarios { CommandResult, read_file, run_command }
import ./main { no_turn, save_sheet, with_tool }
import ./marker { Request }
import ./paper { Line }
import ./samples { every_name }

test "the usual sheet has six puzzles of four steps, each with its own key" with scenarios {
  with_tool(() => {
    marker.mark(save_sheet(2027), Request { facts: every_name(), steps: [4; 6] })
  })
}

test "a sheet of any size has the facts and the steps that were asked for" with scenarios {
  puzzle_count = each(1, 2, 3, 11)
  with_tool(() => {
    printout = save_sheet(8, "--facts line,triangle,isosceles --steps 3 --count {puzzle_count}")
    request = Request {
      facts: ["line", "triangle", "isosceles"],
      steps: List.filled(puzzle_count, 3),
    }

    marker.mark(printout, request)
  })
}

test "the key cites only the facts that were named" with scenarios {
  set_time_limit(120s)
  with_tool(() => {
    key = run_command("--seed 1 --facts line,triangle --print text").stdout
    expect key.count("    Angles on a straight line") + key.count("    Angles in a triangle")
      == 6 * 4
  })
}

test "sheets that once had a given that cancels get full marks, in one folder" with scenarios {
  with_tool(() => {
    for seed in [33, 582091024] {
      marker.mark(save_sheet(seed, "--steps 6"), Request { facts: every_name(), steps: [6; 6] })
    }
  })
}

test "the illustrated key keeps a pair of parallels on one row" with scenarios {
  with_tool(() => {
    expect run_command("--seed 21 --print key").stdout.contains("(CE ∥ DF).<")
  })
}

test "a line's name doesn't swear" with scenarios {
  with_tool(() => { expect not run_command("--seed 42").stdout.contains("FCK") })
}

test "facts that lead nowhere are reported, and nothing is saved" with scenarios {
  with_tool(() => {
    expect run_command("--seed 1 --facts square --steps 2 --out sheets") == CommandResult {
      exit_code: 1,
      stderr: "chase: found no readable puzzle of 2 steps with those facts. Try fewer steps or more facts.\n",
    }

    expect read_file("sheets/1-worksheet.svg") is none
  })
}

// The best puzzle with these facts is a square and its diagonal. It once came third and fourth.
test "no puzzle comes twice, even when the facts favor one" with scenarios {
  with_tool(() => {
    printout = save_sheet(1, "--facts square,triangle --steps 2 --count 12")
    marker.mark(printout, Request { facts: ["square", "triangle"], steps: [2; 12] })
  })
}

test "no puzzle comes twice, whichever fixed angles the facts favor" with scenarios {
  set_time_limit(120s)
  names = [each("square", "equilateral"), each("triangle", "exterior", "quadrilateral"), "vertical"]
  with_tool(() => {
    printout = save_sheet(3, "--facts {names.join(",")} --steps 2")
    marker.mark(printout, Request { facts: names.map(name => "{name}"), steps: [2; 6] })
  })
}

test "a puzzle doesn't come again with a spare line or shape added" with scenarios {
  with_tool(() => {
    key = run_command("--seed 1 --facts square,triangle --steps 2 --print text").stdout
    expect key.count("180° − 45° − 90° = 45°") + key.count("180° − 90° − 45° = 45°") == 1
  })
}

// Puzzles that shared a random stream would differ, but would be set on the same few figures.
test "the usual sheet has six different figures" with scenarios {
  seed = each(1, 2, 3)
  with_tool(() => {
    var outlines = List<List<Line>>()
    for puzzle in save_sheet(seed).puzzles() { outlines.push_unique(puzzle.figure.edges) }
    expect outlines.size == 6
  })
}

test "the next seed has none of this one's puzzles" with scenarios {
  with_tool(() => {
    earlier = save_sheet(1, "--count 3").puzzles()
    expect save_sheet(2, "--count 3").puzzles().count(puzzle => earlier.has(puzzle)) == 0
  })
}

test "a puzzle doesn't come again with other numbers, or its steps in another order"
    with scenarios {
  seed = each(21, 0)
  with_tool(() => { expect marker.count_unlike_keys(save_sheet(seed)) == 6 })
}

test "a sheet repeats a kind of key, and doesn't give up, once it has them all" with scenarios {
  set_time_limit(120s)
  with_tool(() => {
    printout = save_sheet(2, "--steps 2 --count 12 --facts line,triangle")
    marker.mark(printout, Request { facts: ["line", "triangle"], steps: [2; 12] })
    expect marker.count_unlike_keys(printout) == 3
  })
}

test "a larger --count only adds puzzles" with scenarios {
  set_time_limit(120s)
  options =
    each("--steps 3", "--facts square,triangle --steps 2", "--steps 3 --practice line,alternate")
  with_tool(() => {
    longest = save_sheet(1, "{options} --count 7").puzzles()
    for count in [1, 4, 6] {
      stderr = if count == 1 and options.contains("practice") {
        no_turn("alternate", 2)
      } else {
        ""
      }

      expect save_sheet(1, "{options} --count {count}", folder: "first-{count}", stderr: stderr)
          .puzzles()
        == longest[..count]
    }
  })
}

test "a ramp gives each puzzle its own steps" with scenarios {
  ramps: List<List<Int>> = [[2, 3, 3, 4, 4, 5], [2, 3, 5], [2]]
  steps = ramps[each(0..3)]
  with_tool(() => {
    printout = save_sheet(21, "--steps 2-5 --count {steps.size}")
    marker.mark(printout, Request { facts: every_name(), steps })
    expect printout.plain_key.ends_with(
      "\nchase --seed 21 --steps 2-5 --count {steps.size} --facts all\n"
    )
  })
}

test "4-4 is just 4" with scenarios {
  with_tool(() => {
    expect save_sheet(21, "-n 2 --steps 4-4") == save_sheet(21, "-n 2", folder: "usual")
  })
}

test "a ramp that outgrows its facts names the puzzle, and saves nothing" with scenarios {
  set_time_limit(120s)
  with_tool(() => {
    expect run_command("--seed 1 --facts triangle --steps 2-9 --count 2 --out s") == CommandResult {
      exit_code: 1,
      stderr: "chase: couldn't find puzzle 2, of 9 steps. Try other steps, more facts or a smaller --count.\n",
    }

    expect read_file("s/1-key.txt") is none
  })
}
