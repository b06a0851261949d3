// Sheets that are made with --practice.
import server/scenarios { CommandResult, read_file, run_command, write_file }
import ./facts { Fact }
import ./main { no_turn, read_back, refusal_to_replace, save_sheet, with_tool }
import ./marker { Request }
import ./samples { every_name }

type ShortCount = Int where 1 <= it <= 5
type FactAt = Int where 0 <= it < 4

test "a lesson's sheet takes its facts in turn, and is saved like any other" with scenarios {
  set_time_limit(120s)
  with_tool(() => {
    first = save_sheet(21, "--steps 2-5 --practice alternate,cointerior")
    marker.mark(first, Request {
      facts: every_name(),
      steps: [2, 3, 3, 4, 4, 5],
      practice: ["alternate", "cointerior"],
    })

    in_full = "--steps 2-5 --count 6 --facts all --practice alternate,cointerior"
    expect first.plain_key.ends_with("\nchase --seed 21 {in_full}\n")
    expect save_sheet(21, in_full) == first
    expect run_command("--seed 21 --steps 2-5 --practice cointerior,alternate --out sheets")
      == refusal_to_replace("21-worksheet.svg")
    expect read_back("21") == first
  })
}

test "facts that the usual sheet seldom cites can be practiced" with scenarios {
  set_time_limit(120s)
  with_tool(() => {
    printout = save_sheet(22, "--practice quadrilateral,vertical")
    marker.mark(printout, Request {
      facts: every_name(),
      steps: [4; 6],
      practice: ["quadrilateral", "vertical"],
    })
  })
}

test "a name that comes twice gets two turns, and all means each permitted fact" with scenarios {
  set_time_limit(120s)
  (list, names) = each(
    ("triangle,triangle,line", "triangle triangle line triangle"),
    ("all", "line triangle isosceles line"),
  )

  with_tool(() => {
    printout = save_sheet(3, "--facts isosceles,triangle,line -s 3 -n 4 --practice {list}")
    practice = names.words().map(name => "{name}")
    marker.mark(printout, Request {
      facts: ["line", "triangle", "isosceles"],
      steps: [3; 4],
      practice,
    })

    expect printout.plain_key.ends_with(" --facts line,triangle,isosceles --practice {list}\n")
  })
}

test "six puzzles on any one fact all need it, and no two keys are alike" with scenarios {
  set_time_limit(120s)
  name = each(Fact.all).name
  with_tool(() => {
    printout = save_sheet(4, "--steps 3 --practice {name}")
    marker.mark(printout, Request { facts: every_name(), steps: [3; 6], practice: [name] })
    expect marker.count_unlike_keys(printout) == 6
  })
}

// With these facts, a key of two steps that cites `line` cites it twice, or else `triangle` too.
test "a practice sheet uses each kind of key that there is, and then repeats them" with scenarios {
  set_time_limit(120s)
  with_tool(() => {
    printout = save_sheet(4, "--steps 2 --facts line,triangle --practice line")
    marker.mark(printout, Request {
      facts: ["line", "triangle"],
      steps: [2; 6],
      practice: ["line"],
    })

    expect marker.count_unlike_keys(printout) == 2
  })
}

test "facts that get no turn are named, and the sheet is still saved" with scenarios {
  set_time_limit(120s)
  last_seven = "isosceles, equilateral, square, quadrilateral, alternate, corresponding, cointerior"
  (options, stderr) = each(
    ("--practice all", no_turn(last_seven, 13)),
    ("--practice all --count 12", no_turn("cointerior", 13)),
    ("--steps 3 --count 2 --practice line,line,triangle,line", no_turn("triangle", 3)),
  )

  with_tool(() => {
    expect run_command("--seed 1 {options} --out sheets")
      == CommandResult { stdout: "Saved 1-worksheet.svg, 1-key.svg and 1-key.txt.\n", stderr }
    expect read_back("1").puzzles().size > 0
  })
}

test "each listed fact is either practiced or named, with the least count that will do" (
  list: [FactAt; 5],
  count: ShortCount,
) with scenarios {
  set_time_limit(120s)
  names = list.map(at => "{["triangle", "line", "alternate", "isosceles"][at]}")
  with_tool(() => {
    options = "--seed 1 --steps 2 --practice {names.join(",")} --print text"
    outcome = run_command("{options} --count {count}")
    missed = Set.of(names).keys().filter(name => not outcome.stdout.contains("practices {name} "))
    var enough = 1
    while Set.of(names[..enough]) != Set.of(names) { enough += 1 }
    expect outcome.exit_code == 0
    expect outcome.stderr == if missed.is_empty() { "" } else { no_turn(missed.join(", "), enough) }
  })
}

test "facts that get no turn are named whenever a sheet is made, and only then" with scenarios {
  options = "--seed 5 -n 1 -s 2 --practice line,triangle"
  with_tool(() => {
    for more in ["", "--print key", "--swap 1"] {
      outcome = run_command("{options} {more}")
      expect outcome.exit_code == 0 and outcome.stderr == no_turn("triangle", 2)
    }

    write_file("sheets/5-key.txt", "mine")
    expect run_command("{options} --out sheets") == refusal_to_replace("5-key.txt")
    expect run_command("{options} --list-facts").stderr == ""
  })
}

test "a fact that isn't permitted can't be practiced" with scenarios {
  with_tool(() => {
    expect run_command(
      "--seed 1 --steps 3 --facts line,triangle,isosceles --practice line,exterior"
    )
      == CommandResult {
        exit_code: 2,
        stderr: "chase: --practice has exterior, which --facts doesn't permit (see --help)\n",
      }
  })
}

test "a practice puzzle that isn't found is named, and nothing takes its place" with scenarios {
  set_time_limit(120s)
  (options, missing) = each(
    ("--facts square --practice square --out s", "1, of 2 steps, to practice square"),
    ("--facts alternate,square --practice alternate,square", "2, of 2 steps, to practice square"),
  )

  with_tool(() => {
    expect run_command("--seed 1 --steps 2 {options}") == CommandResult {
      exit_code: 1,
      stderr: "chase: couldn't find puzzle {missing}. Try other steps, more facts or a smaller --count.\n",
    }

    expect read_file("s/1-key.txt") is none
  })
}
