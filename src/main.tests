// These tests run the real main on a simulated machine.
import server/scenarios { CommandResult, main_host, read_file, run_command, write_file }
import ./marker { Request }
import ./pages { Printout }
import ./paper { Line, between }
import ./samples { every_name }

fn with_tool(scene: fn()) { scenarios.run(main, autostart: false, scene) }

// Runs the command with --out, expects it to succeed, and returns the three files that it saved.
fn save_sheet(
  seed: Int,
  options: Str = "",
  swaps: Str? = none,
  folder: Str = "sheets",
  stderr: Str = "",
) -> Printout {
  var command = "--out {folder} --seed {seed} {options}", prefix = "{seed}"
  if swaps is some(list) {
    command += " --swap {list}"
    prefix += "-swap-{list.replace(",", "-")}"
  }

  expect run_command(command) == CommandResult {
    stdout: "Saved {prefix}-worksheet.svg, {prefix}-key.svg and {prefix}-key.txt.\n",
    stderr,
  }

  read_back(prefix, folder)
}

// Returns the three files whose names begin with this prefix, without running anything.
fn read_back(prefix: Str, folder: Str = "sheets") -> Printout {
  Printout {
    worksheet: read_file("{folder}/{prefix}-worksheet.svg") else panic("it was saved"),
    illustrated_key: read_file("{folder}/{prefix}-key.svg") else panic("it was saved"),
    plain_key: read_file("{folder}/{prefix}-key.txt") else panic("it was saved"),
  }
}

// What the command does when this file is in the way of a save.
fn refusal_to_replace(name: Str) -> CommandResult {
  CommandResult {
    exit_code: 3,
    stderr: "chase: {name.trim_prefix("sheets/")} is already there and differs, so nothing was saved. Try another folder or seed.\n",
  }
}

// The line about the facts to practice that a sheet is too short for.
fn no_turn(names: Str, count: Int) -> Text {
  "chase: this sheet has no turn for {names}. With --count {count}, every listed fact gets one.\n"
}

test "the usual sheet has six puzzles of four steps, each with its own key" with scenarios {
  with_tool(() => {
    marker.mark(save_sheet(2027), Request { facts: every_name(), steps: [4; 6] })
  })
}

test "a sheet of any size has the facts and the steps that were asked for" with scenarios {
  puzzle_count = each(1, 2, 3, 11)
  with_tool(() => {
    printout = save_sheet(8, "--facts line,triangle,isosceles --steps 3 --count {puzzle_count}")
    request = Request {
      facts: ["line", "triangle", "isosceles"],
      steps: List.filled(puzzle_count, 3),
    }

    marker.mark(printout, request)
  })
}

// The best puzzle with these facts is a square and its diagonal. It once came third and fourth.
test "no puzzle comes twice, even when the facts favor one" with scenarios {
  with_tool(() => {
    printout = save_sheet(1, "--facts square,triangle --steps 2 --count 12")
    marker.mark(printout, Request { facts: ["square", "triangle"], steps: [2; 12] })
  })
}

test "no puzzle comes twice, whichever fixed angles the facts favor" with scenarios {
  set_time_limit(120s)
  names = [each("square", "equilateral"), each("triangle", "exterior", "quadrilateral"), "vertical"]
  with_tool(() => {
    printout = save_sheet(3, "--facts {names.join(",")} --steps 2")
    marker.mark(printout, Request { facts: names.map(name => "{name}"), steps: [2; 6] })
  })
}

test "a puzzle doesn't come again with a spare line or shape added" with scenarios {
  with_tool(() => {
    key = run_command("--seed 1 --facts square,triangle --steps 2 --print text").stdout
    expect key.count("180° − 45° − 90° = 45°") + key.count("180° − 90° − 45° = 45°") == 1
  })
}

// Puzzles that shared a random stream would differ, but would be set on the same few figures.
test "the usual sheet has six different figures" with scenarios {
  seed = each(1, 2, 3)
  with_tool(() => {
    var outlines = List<List<Line>>()
    for puzzle in save_sheet(seed).puzzles() { outlines.push_unique(puzzle.figure.edges) }
    expect outlines.size == 6
  })
}

test "a puzzle doesn't come again with other numbers, or its steps in another order"
    with scenarios {
  seed = each(21, 0)
  with_tool(() => { expect marker.count_unlike_keys(save_sheet(seed)) == 6 })
}

test "a sheet repeats a kind of key, and doesn't give up, once it has them all" with scenarios {
  set_time_limit(120s)
  with_tool(() => {
    printout = save_sheet(2, "--steps 2 --count 12 --facts line,triangle")
    marker.mark(printout, Request { facts: ["line", "triangle"], steps: [2; 12] })
    expect marker.count_unlike_keys(printout) == 3
  })
}

test "a larger --count only adds puzzles" with scenarios {
  set_time_limit(120s)
  options =
    each("--steps 3", "--facts square,triangle --steps 2", "--steps 3 --practice line,alternate")
  with_tool(() => {
    longest = save_sheet(1, "{options} --count 7").puzzles()
    for count in [1, 4, 6] {
      stderr = if count == 1 and options.contains("practice") {
        no_turn("alternate", 2)
      } else {
        ""
      }

      expect save_sheet(1, "{options} --count {count}", folder: "first-{count}", stderr: stderr)
          .puzzles()
        == longest[..count]
    }
  })
}

test "a ramp gives each puzzle its own steps" with scenarios {
  ramps: List<List<Int>> = [[2, 3, 3, 4, 4, 5], [2, 3, 5], [2]]
  steps = ramps[each(0..3)]
  with_tool(() => {
    printout = save_sheet(21, "--steps 2-5 --count {steps.size}")
    marker.mark(printout, Request { facts: every_name(), steps })
    expect printout.plain_key.ends_with(
      "\nchase --seed 21 --steps 2-5 --count {steps.size} --facts all\n"
    )
  })
}

test "4-4 is just 4" with scenarios {
  with_tool(() => {
    expect save_sheet(21, "-n 2 --steps 4-4") == save_sheet(21, "-n 2", folder: "usual")
  })
}

test "a ramp that outgrows its facts names the puzzle, and saves nothing" with scenarios {
  set_time_limit(120s)
  with_tool(() => {
    expect run_command("--seed 1 --facts triangle --steps 2-9 --count 2 --out s") == CommandResult {
      exit_code: 1,
      stderr: "chase: couldn't find puzzle 2, of 9 steps. Try other steps, more facts or a smaller --count.\n",
    }

    expect read_file("s/1-key.txt") is none
  })
}

test "a lesson's sheet takes its facts in turn, and is saved like any other" with scenarios {
  set_time_limit(120s)
  with_tool(() => {
    first = save_sheet(21, "--steps 2-5 --practice alternate,cointerior")
    marker.mark(first, Request {
      facts: every_name(),
      steps: [2, 3, 3, 4, 4, 5],
      practice: ["alternate", "cointerior"],
    })

    in_full = "--steps 2-5 --count 6 --facts all --practice alternate,cointerior"
    expect first.plain_key.ends_with("\nchase --seed 21 {in_full}\n")
    expect save_sheet(21, in_full) == first
    expect run_command("--seed 21 --steps 2-5 --practice cointerior,alternate --out sheets")
      == refusal_to_replace("21-worksheet.svg")
    expect read_back("21") == first
  })
}

test "facts that the usual sheet seldom cites can be practiced" with scenarios {
  set_time_limit(120s)
  with_tool(() => {
    printout = save_sheet(22, "--practice quadrilateral,vertical")
    marker.mark(printout, Request {
      facts: every_name(),
      steps: [4; 6],
      practice: ["quadrilateral", "vertical"],
    })
  })
}

test "a name that comes twice gets two turns, and all means each permitted fact" with scenarios {
  set_time_limit(120s)
  (list, names) = each(
    ("triangle,triangle,line", "triangle triangle line triangle"),
    ("all", "line triangle isosceles line"),
  )

  with_tool(() => {
    printout = save_sheet(3, "--facts isosceles,triangle,line -s 3 -n 4 --practice {list}")
    practice = names.words().map(name => "{name}")
    marker.mark(printout, Request {
      facts: ["line", "triangle", "isosceles"],
      steps: [3; 4],
      practice,
    })

    expect printout.plain_key.ends_with(" --facts line,triangle,isosceles --practice {list}\n")
  })
}

test "six puzzles on any one fact all need it, and no two keys are alike" with scenarios {
  set_time_limit(120s)
  name = each(facts.Fact.all).name
  with_tool(() => {
    printout = save_sheet(4, "--steps 3 --practice {name}")
    marker.mark(printout, Request { facts: every_name(), steps: [3; 6], practice: [name] })
    expect marker.count_unlike_keys(printout) == 6
  })
}

// With these facts, a key of two steps that cites `line` cites it twice, or else `triangle` too.
test "a practice sheet uses each kind of key that there is, and then repeats them" with scenarios {
  set_time_limit(120s)
  with_tool(() => {
    printout = save_sheet(4, "--steps 2 --facts line,triangle --practice line")
    marker.mark(printout, Request {
      facts: ["line", "triangle"],
      steps: [2; 6],
      practice: ["line"],
    })

    expect marker.count_unlike_keys(printout) == 2
  })
}

test "facts that get no turn are named, and the sheet is still saved" with scenarios {
  set_time_limit(120s)
  last_seven = "isosceles, equilateral, square, quadrilateral, alternate, corresponding, cointerior"
  (options, stderr) = each(
    ("--practice all", no_turn(last_seven, 13)),
    ("--practice all --count 12", no_turn("cointerior", 13)),
    ("--steps 3 --count 2 --practice line,line,triangle,line", no_turn("triangle", 3)),
  )

  with_tool(() => {
    expect run_command("--seed 1 {options} --out sheets")
      == CommandResult { stdout: "Saved 1-worksheet.svg, 1-key.svg and 1-key.txt.\n", stderr }
    expect read_back("1").puzzles().size > 0
  })
}

type ShortCount = Int where 1 <= it <= 5
type FactAt = Int where 0 <= it < 4

test "each listed fact is either practiced or named, with the least count that will do" (
  list: [FactAt; 5],
  count: ShortCount,
) with scenarios {
  set_time_limit(120s)
  names = list.map(at => "{["triangle", "line", "alternate", "isosceles"][at]}")
  with_tool(() => {
    options = "--seed 1 --steps 2 --practice {names.join(",")} --print text"
    outcome = run_command("{options} --count {count}")
    missed = Set.of(names).keys().filter(name => not outcome.stdout.contains("practices {name} "))
    var enough = 1
    while Set.of(names[..enough]) != Set.of(names) { enough += 1 }
    expect outcome.exit_code == 0
    expect outcome.stderr == if missed.is_empty() { "" } else { no_turn(missed.join(", "), enough) }
  })
}

test "facts that get no turn are named whenever a sheet is made, and only then" with scenarios {
  options = "--seed 5 -n 1 -s 2 --practice line,triangle"
  with_tool(() => {
    for more in ["", "--print key", "--swap 1"] {
      outcome = run_command("{options} {more}")
      expect outcome.exit_code == 0 and outcome.stderr == no_turn("triangle", 2)
    }

    write_file("sheets/5-key.txt", "mine")
    expect run_command("{options} --out sheets") == refusal_to_replace("5-key.txt")
    expect run_command("{options} --list-facts").stderr == ""
  })
}

test "a fact that isn't permitted can't be practiced" with scenarios {
  with_tool(() => {
    expect run_command(
      "--seed 1 --steps 3 --facts line,triangle,isosceles --practice line,exterior"
    )
      == CommandResult {
        exit_code: 2,
        stderr: "chase: --practice has exterior, which --facts doesn't permit (see --help)\n",
      }
  })
}

test "a practice puzzle that isn't found is named, and nothing takes its place" with scenarios {
  set_time_limit(120s)
  (options, missing) = each(
    ("--facts square --practice square --out s", "1, of 2 steps, to practice square"),
    ("--facts alternate,square --practice alternate,square", "2, of 2 steps, to practice square"),
  )

  with_tool(() => {
    expect run_command("--seed 1 --steps 2 {options}") == CommandResult {
      exit_code: 1,
      stderr: "chase: couldn't find puzzle {missing}. Try other steps, more facts or a smaller --count.\n",
    }

    expect read_file("s/1-key.txt") is none
  })
}

// Returns the numbers of the puzzles that differ in any way, on the worksheet or in either key.
fn changes(before: Printout, after: Printout) -> List<Int> {
  (earlier, later) = (before.puzzles(), after.puzzles())
  expect earlier.size == later.size
  List
    .filled_by(earlier.size, at => at + 1)
    .filter(number => earlier[number - 1] != later[number - 1])
}

test "a swapped lesson keeps the other puzzles, and is saved beside the old one" with scenarios {
  set_time_limit(120s)
  with_tool(() => {
    options = "--steps 2-5 --practice alternate,cointerior"
    first = save_sheet(21, options)
    second = save_sheet(21, options, swaps: "3,5")
    expect changes(first, second) == [3, 5] and second.code() != first.code()
    expect read_back("21") == first
    marker.mark(second, Request {
      facts: every_name(),
      steps: [2, 3, 3, 4, 4, 5],
      practice: ["alternate", "cointerior"],
    })

    in_full = "--steps 2-5 --count 6 --facts all --practice alternate,cointerior"
    expect second.plain_key.ends_with("\nchase --seed 21 {in_full} --swap 3,5\n")
    expect save_sheet(21, in_full, swaps: "3,5") == second
    expect run_command("--seed 21 --swap 3,5 --out sheets")
      == refusal_to_replace("21-swap-3-5-worksheet.svg")
  })
}

test "each number that's added changes that puzzle alone, and brings none back" with scenarios {
  set_time_limit(480s)
  options = each("-s 3", "-s 2 --facts square,triangle", "-s 2-3 --practice line,alternate")
  with_tool(() => {
    var before = save_sheet(1, "-n 4 {options}"), list = List<Text>()
    var seen = before.puzzles().map(puzzle => marker.measurements(puzzle.figure))
    for number in [3, 4, 3, 1, 3, 3, 2, 1] {
      list.push("{number}")
      after = save_sheet(1, "-n 4 {options}", swaps: list.join(","))
      expect changes(before, after) == [number]
      fresh = marker.measurements(after.puzzles()[number - 1].figure)
      expect not seen.has(fresh)
      seen.push(fresh)
      before = after
    }
  })
}

test "a sheet's only puzzle can be swapped twice" with scenarios {
  with_tool(() => {
    request = Request { facts: every_name(), steps: [4] }
    marker.mark(save_sheet(2027, "--count 1", swaps: "1,1"), request)
  })
}

// Four steps with this one fact are rare, and this seed finds only one such puzzle.
test "a swap that finds nothing names its puzzle, and makes no sheet" with scenarios {
  set_time_limit(120s)
  with_tool(() => {
    expect run_command("--seed 2 -f triangle -s 2-4 -n 2 --swap 1,1,2 --out s") == CommandResult {
      exit_code: 1,
      stderr: "chase: couldn't find a fresh puzzle to swap for puzzle 2. Try another seed or more facts.\n",
    }

    expect read_file("s/2-swap-1-1-2-key.txt") is none
  })
}

test "a swap has to name puzzles on the sheet" with scenarios {
  (list, item) = each(
    ("2,5", "5"),
    ("0", "0"),
    ("3,", `""`),
    (",3", `""`),
    ("", `""`),
    ("-1", "-1"),
    ("1-3", "1-3"),
    ("2.0", "2.0"),
    ("all", "all"),
    ("18446744073709551617", "18446744073709551617"),
  )

  with_tool(() => {
    expect run_command("--seed 21 --count 4 --swap={list}") == CommandResult {
      exit_code: 2,
      stderr: "chase: --swap has {item}, but must be puzzles' numbers from 1 to 4, with commas between them (see --help)\n",
    }
  })
}

test "a swap needs a seed" with scenarios {
  with_tool(() => {
    expect run_command("--swap 3 {each("", "--print key", "--out s")}") == CommandResult {
      exit_code: 2,
      stderr: "chase: --swap needs --seed, so add --swap to the whole command at the foot of the sheet (see --help)\n",
    }
  })
}

test "the next seed has none of this one's puzzles" with scenarios {
  with_tool(() => {
    earlier = save_sheet(1, "--count 3").puzzles()
    expect save_sheet(2, "--count 3").puzzles().count(puzzle => earlier.has(puzzle)) == 0
  })
}

test "sheets that once had a given that cancels get full marks, in one folder" with scenarios {
  with_tool(() => {
    for seed in [33, 582091024] {
      marker.mark(save_sheet(seed, "--steps 6"), Request { facts: every_name(), steps: [6; 6] })
    }
  })
}

test "the illustrated key keeps a pair of parallels on one row" with scenarios {
  with_tool(() => {
    expect run_command("--seed 21 --print key").stdout.contains("(CE ∥ DF).<")
  })
}

test "a line's name doesn't swear" with scenarios {
  with_tool(() => { expect not run_command("--seed 42").stdout.contains("FCK") })
}

test "--list-facts names each fact" with scenarios {
  with_tool(() => {
    expect run_command("--list-facts").stdout == """
      line           Angles on a straight line add up to 180°.
      point          Angles around a point add up to 360°.
      vertical       Vertically opposite angles are equal.
      adjacent       Adjacent angles add up to the angle that they form.
      triangle       Angles in a triangle add up to 180°.
      exterior       An exterior angle of a triangle is the sum of the two opposite interior angles.
      isosceles      Base angles of an isosceles triangle are equal.
      equilateral    Each angle of an equilateral triangle is 60°.
      square         Each angle of a square is 90°.
      quadrilateral  Angles in a quadrilateral add up to 360°.
      alternate      Alternate angles on parallel lines are equal.
      corresponding  Corresponding angles on parallel lines are equal.
      cointerior     Co-interior angles on parallel lines add up to 180°.

      """
  })
}

test "--out saves the same three things that --print prints" with scenarios {
  with_tool(() => {
    expect run_command("--seed 5 -n 2 --out sheets")
      == CommandResult { stdout: "Saved 5-worksheet.svg, 5-key.svg and 5-key.txt.\n" }
    expect read_file("sheets/5-worksheet.svg") == run_command("--seed 5 -n 2").stdout
    expect read_file("sheets/5-key.svg") == run_command("--seed 5 -n 2 --print key").stdout
    expect read_file("sheets/5-key.txt") == run_command("--seed 5 -n 2 --print text").stdout
  })
}

test "each run is fresh, and the command at its foot repeats it" with scenarios {
  with_tool(() => {
    options = "-n 2 -s 3 -f triangle,line"
    worksheet = run_command(options).stdout
    expect run_command(options).stdout != worksheet
    foot = worksheet.cut_text(">chase ").1 else panic("the worksheet has its command")
    expect run_command(foot.cut('<').0).stdout == worksheet
  })
}

test "the command at the foot fits the page and repeats the sheet, however long it is"
    with scenarios {
  set_time_limit(120s)
  names = every_name()[1..].join(",")
  all_but_first = no_turn(every_name()[2..].join(", "), 12)
  (ending, stderr) = [
    ("", ""),
    (" --practice all", all_but_first),
    (" --practice {names}", all_but_first),
    (" --practice point{",square".repeat(300)}", no_turn("square", 2)),
  ][each(0..4)]
  with_tool(() => {
    most = Int.max_value()
    options = "--steps 3-{most} --count 1 --facts {names}{ending}"
    printout = save_sheet(most, options, stderr: stderr)
    foot = pages.foot_of(printout.worksheet)
    expect foot == "chase --seed {most} {options}" == pages.foot_of(printout.illustrated_key)
    expect run_command(foot.trim_prefix("chase ")).stdout == printout.worksheet
  })
}

test "a long list of swaps fits the foot of both pictures" with scenarios {
  set_time_limit(120s)
  names = every_name()[1..].join(",")
  practice = ["", " --practice {names}"][each(0..2)]
  list = "1{",2".repeat(each(0, 120))}"
  with_tool(() => {
    most = Int.max_value()
    command = "--seed {most} --steps 2-3 --count 2 --facts {names}{practice} --swap {list}"
    worksheet = run_command(command).stdout
    expect pages.foot_of(worksheet) == "chase {command}"
    expect pages.foot_of(run_command("{command} --print key").stdout) == "chase {command}"
  })
}

// If this changes, the command on a worksheet that's been printed may no longer give its key.
test "a seed still makes the puzzle in the README" with scenarios {
  with_tool(() => {
    expect run_command("--seed 2027 --count 1 --print text").stdout == """
      Sheet 918164

      Puzzle 1: x = 135°
      Given ∠ACB = 41° and ∠EAH = 37°.
       1. ∠BAC = 180° − 41° − 41° = 98°
          Base angles of an isosceles triangle are equal (AB = AC). Angles in a triangle add up to 180°.
       2. ∠DAE = ∠BAC = 98°
          Vertically opposite angles are equal.
       3. ∠AED = ∠EAH = 37°
          Alternate angles on parallel lines are equal (AH ∥ DE).
       4. x = ∠EDF = 37° + 98° = 135°
          An exterior angle of a triangle is the sum of the two opposite interior angles (ADE).

      chase --seed 2027 --steps 4 --count 1 --facts all

      """
  })
}

test "a seed still makes the lesson in the README" with scenarios {
  with_tool(() => {
    expect save_sheet(21, "--steps 2-4 --count 3 --practice alternate,cointerior").code()
      == "Sheet 037754"
  })
}

test "a seed still makes the swap in the README" with scenarios {
  with_tool(() => {
    expect save_sheet(21, "--steps 2-4 --count 3 --practice alternate,cointerior", swaps: "2")
        .code()
      == "Sheet 020054"
  })
}

test "a seed still makes its puzzle on co-interior angles" with scenarios {
  with_tool(() => {
    outcome = run_command("--seed 5 --steps 5 --count 1 --practice cointerior --print text")
    expect outcome.exit_code == 0 and outcome.stderr == ""
    expect outcome.stdout == """
      Sheet 327266

      Puzzle 1: x = 33° (practices cointerior in step 3)
      Given ∠FDL = 24°.
       1. ∠ADC = 90°
          Each angle of a square is 90° (ABCD).
       2. ∠ADL = 180° − 24° − 90° = 66°
          Angles on a straight line add up to 180° (CDF).
       3. ∠DAH = 180° − 66° = 114°
          Co-interior angles on parallel lines add up to 180° (AN ∥ DL).
       4. ∠LHN = ∠DAH = 114°
          Corresponding angles on parallel lines are equal (AE ∥ HL).
       5. x = ∠HNL = (180° − 114°) ÷ 2 = 33°
          Base angles of an isosceles triangle are equal (HL = HN). Angles in a triangle add up to 180°.

      chase --seed 5 --steps 5 --count 1 --facts all --practice cointerior

      """
  })
}

test "a seed still makes its puzzle on a quadrilateral" with scenarios {
  with_tool(() => {
    outcome = run_command("--seed 9 --steps 2 --count 1 --practice quadrilateral --print text")
    expect outcome.exit_code == 0 and outcome.stderr == ""
    expect outcome.stdout == """
      Sheet 160237

      Puzzle 1: x = 115° (practices quadrilateral in step 2)
      Given ∠BAE = 105°, ∠BFE = 78° and ∠DCE = 62°.
       1. ∠CDF = ∠BFE = 78°
          Corresponding angles on parallel lines are equal (CD ∥ EF).
       2. x = ∠ABF = 360° − 105° − 62° − 78° = 115°
          Angles in a quadrilateral add up to 360° (ABDC).

      chase --seed 9 --steps 2 --count 1 --facts all --practice quadrilateral

      """
  })
}

test "a seed still makes its one puzzle at the bottom of a ramp" with scenarios {
  with_tool(() => {
    outcome = run_command("--seed 1 --facts alternate,square --steps 2-9 --count 1 --print text")
    expect outcome.exit_code == 0 and outcome.stderr == ""
    expect outcome.stdout == """
      Sheet 959825

      Puzzle 1: x = 55°
      Given ∠ACB = 55°.
       1. ∠CBD = ∠ACB = 55°
          Alternate angles on parallel lines are equal (AC ∥ DE).
       2. x = ∠CHF = ∠CBD = 55°
          Alternate angles on parallel lines are equal (DE ∥ FH).

      chase --seed 1 --steps 2-9 --count 1 --facts square,alternate

      """
  })
}

test "a seed still makes its swapped lesson, from lists with spaces in them" with scenarios {
  with_tool(() => {
    outcome = run_command(
      "--seed 3 --steps 2-3 --count 2 --facts 'triangle, line,isosceles' --practice 'isosceles, line,triangle' --swap ' 02' --print text"
    )
    expect outcome.exit_code == 0 and outcome.stderr == no_turn("triangle", 3)
    expect outcome.stdout == """
      Sheet 584466

      Puzzle 1: x = 31° (practices isosceles in step 2)
      Given ∠CAD = 62°.
       1. ∠BAC = 180° − 62° = 118°
          Angles on a straight line add up to 180° (BAD).
       2. x = ∠ACB = (180° − 118°) ÷ 2 = 31°
          Base angles of an isosceles triangle are equal (AB = AC). Angles in a triangle add up to 180°.

      Puzzle 2: x = 33° (practices line in step 2)
      Given ∠ACB = 28° and ∠ADC = 58°.
       1. ∠CAD = (180° − 58°) ÷ 2 = 61°
          Base angles of an isosceles triangle are equal (AD = CD). Angles in a triangle add up to 180°.
       2. ∠BAC = 180° − 61° = 119°
          Angles on a straight line add up to 180° (BAD).
       3. x = ∠ABC = 180° − 119° − 28° = 33°
          Angles in a triangle add up to 180° (ABC).

      chase --seed 3 --steps 2-3 --count 2 --facts line,triangle,isosceles --practice isosceles,line,triangle --swap 2

      """
  })
}

test "the advice on printing a key leads to the worksheet's own key" with scenarios {
  with_tool(() => {
    expect run_command("--print {each("key", "text")}").stderr
      .contains("add --print to the whole command at the foot of its worksheet")

    worksheet = run_command("--seed 4 -n 2 -s 3 -f triangle,line").stdout
    foot = between(worksheet, ">chase ", "<")
    printout = Printout {
      worksheet,
      illustrated_key: run_command("{foot} --print key").stdout,
      plain_key: run_command("{foot} --print text").stdout,
    }

    marker.mark(printout, Request { facts: ["line", "triangle"], steps: [3; 2] })
  })
}

test "a key that's printed with an option left out shows another code" with scenarios {
  with_tool(() => {
    worksheet = run_command("--seed 7 --steps 3").stdout
    own_key = run_command("--seed 7 --steps 3 --print text").stdout
    wrong_key = run_command("--seed 7 --print text").stdout
    expect own_key.starts_with("Sheet ") and worksheet.contains(own_key.lines()[0])
    expect wrong_key.starts_with("Sheet ") and not worksheet.contains(wrong_key.lines()[0])
  })
}

test "a key that's printed without --facts has another code, if only its steps differ"
    with scenarios {
  names = every_name().filter(name => name != "alternate")
  with_tool(() => {
    own = save_sheet(40, "--facts {names.join(",")}", folder: "own")
    other = save_sheet(40)
    expect own.puzzles().map(puzzle => puzzle.figure)
      == other.puzzles().map(puzzle => puzzle.figure)
    expect other.plain_key.contains("Alternate") and other.code() != own.code()
  })
}

test "the key cites only the facts that were named" with scenarios {
  set_time_limit(120s)
  with_tool(() => {
    key = run_command("--seed 1 --facts line,triangle --print text").stdout
    expect key.count("    Angles on a straight line") + key.count("    Angles in a triangle")
      == 6 * 4
  })
}

test "facts that lead nowhere are reported, and nothing is saved" with scenarios {
  with_tool(() => {
    expect run_command("--seed 1 --facts square --steps 2 --out sheets") == CommandResult {
      exit_code: 1,
      stderr: "chase: found no readable puzzle of 2 steps with those facts. Try fewer steps or more facts.\n",
    }

    expect read_file("sheets/1-worksheet.svg") is none
  })
}

test "a wrong option is explained" with scenarios {
  (options, message) = each(
    ("--facts line,circle", "--list-facts"),
    ("--steps 1", "--steps"),
    ("--seed 1 --steps 5-3", "--steps"),
    ("--steps 1-3", "--steps"),
    ("--steps 2-", "--steps"),
    ("--steps -5", "--steps"),
    ("--count 0", "--count"),
    ("--print key", "the whole command at the foot"),
    ("--seed 1 --print key --out sheets", "either --out or --print"),
  )

  with_tool(() => {
    outcome = run_command(options)
    expect outcome.exit_code == 2 and outcome.stdout == "" and outcome.stderr.contains(message)
  })
}

fn unknown_name(option: Str, name: Str) -> CommandResult {
  CommandResult {
    exit_code: 2,
    stderr: "chase: {option} has {name}, but must be names from --list-facts, with commas between them (see --help)\n",
  }
}

test "an unknown fact is named" with scenarios {
  (list, name) = each(("line,circle", "circle"), ("all,line", "all"), ("line,", `""`))
  option = each("--facts", "--practice")
  with_tool(() => {
    expect run_command("--seed 1 {option} {list}") == unknown_name(option, name)
  })
}

fn given_twice(option: Str) -> CommandResult {
  CommandResult { exit_code: 2, stderr: "chase: {option} was given twice (see --help)\n" }
}

test "a second --facts or --steps doesn't drop the first" with scenarios {
  with_tool(() => {
    expect run_command("--seed 1 --steps 3 --facts line,triangle --facts isosceles")
      == given_twice("--facts")
    expect run_command("--seed 1 -s 2 --steps 3 --out s") == given_twice("--steps")
    expect read_file("s/1-key.txt") is none
  })
}

table sample_value(placeholder: Str) -> Str {
  "LIST"   => "all"
  "N"      => "2"
  "FOLDER" => "sheets"
  "NAME"   => "worksheet"
  else     => ""
}

test "each option in the help is refused a second time, in either spelling" with scenarios {
  with_tool(() => {
    rows = run_command("--help").stdout.lines()[2..].map(row => "{row.trim().cut_text("  ").0}")
    expect rows.has("-f, --facts LIST") and rows.has("--list-facts")
    for row in rows {
      words = row.words().map(word => word.trim_suffix(","))
      spellings = words.filter(word => word.starts_with("-"))
      value = sample_value(words[words.size - 1])
      for first in spellings {
        for second in spellings {
          expect run_command("{first} {value} {second} {value}")
            == given_twice(spellings[spellings.size - 1])
        }
      }
    }
  })
}

test "a folder that can't be made is reported" with scenarios {
  with_tool(() => {
    write_file("taken", "a file")
    expect run_command("-n 1 --out taken").exit_code == 3
  })
}

test "saving a seed again with other steps keeps the first class's sheet" with scenarios {
  with_tool(() => {
    first = save_sheet(7, "--steps 3")
    outcome = run_command("--seed 7 --steps 5 --out sheets")
    expect outcome.exit_code == 3 and outcome.stdout == ""
    expect outcome.stderr.contains("7-worksheet.svg")
    expect read_back("7") == first
    expect save_sheet(7, "--steps 3 --count 6 --facts all") == first
  })
}

const saved_names: List<Text> = ["sheets/5-worksheet.svg", "sheets/5-key.svg", "sheets/5-key.txt"]

// Returns what each of seed 5's files should hold, which is what --print prints.
fn wanted_contents(options: Str) -> List<Text> {
  Output.all.map(output => run_command("--seed 5 {options} --print {output.name}").stdout)
}

test "a save adds the missing files, or else names the first that differs" with scenarios {
  set_time_limit(300s)
  with_tool(() => {
    wanted = wanted_contents("-n 1 -s 2")
    var found = List<Text?>()
    for at, name in saved_names {
      own = wanted[at]
      choices: List<Text?> = [none, own, own.replace("seed 5", "seed 6"), "", "{own}Hard!"]
      found.push(choices[each(0..choices.size)])
      if found[at] is some(text) { write_file(name, text) }
    }

    outcome = run_command("--seed 5 -n 1 -s 2 --out sheets")
    if [0, 1, 2].find_where(at => found[at] is some(text) and text != wanted[at]) is some(first) {
      expect outcome == refusal_to_replace(saved_names[first])
      expect saved_names.map(name => read_file(name)) == found
    } else {
      expect outcome
        == CommandResult { stdout: "Saved 5-worksheet.svg, 5-key.svg and 5-key.txt.\n" }
      expect saved_names.filter_map(name => read_file(name)) == wanted
    }
  })
}

test "a key that I typed myself is kept, and gets no worksheet" with scenarios {
  with_tool(() => {
    write_file("s/7-key.txt", "Puzzle 1: x = 50°\n")
    expect run_command("--seed 7 --steps 3 --out s") == refusal_to_replace("7-key.txt")
    expect read_file("s/7-key.txt") == "Puzzle 1: x = 50°\n"
    expect read_file("s/7-worksheet.svg") is none and read_file("s/7-key.svg") is none
  })
}

test "a folder in the worksheet's place is refused before a key is saved" with scenarios {
  with_tool(() => {
    write_file("sheets/5-worksheet.svg/notes", "mine")
    expect run_command("--seed 5 -n 1 --out sheets") == refusal_to_replace("5-worksheet.svg")
    expect saved_names[1..].all(name => read_file(name) is none)
  })
}

test "a disk that fills up leaves no worksheet, and a second try finishes" with scenarios {
  with_tool(() => {
    wanted = wanted_contents("-n 2 -s 3")
    main_host().edit_disk(disk => { disk.free_bytes = wanted[0].size })
    expect run_command("--seed 5 -n 2 -s 3 --out sheets").exit_code == 3
    expect read_file("sheets/5-worksheet.svg") is none

    main_host().edit_disk(disk => { disk.free_bytes = 1_000_000 })
    _ = save_sheet(5, "-n 2 -s 3")
    expect saved_names.filter_map(name => read_file(name)) == wanted
  })
}

test "whatever stops a save, a worksheet has both of its own keys" with scenarios {
  set_time_limit(120s)
  with_tool(() => {
    outcome = simulate(() => run_command("--seed 5 -n 1 -s 2 --out sheets"))
    for at, wanted in wanted_contents("-n 1 -s 2") {
      if read_file(saved_names[at]) is some(text) { expect text == wanted }
    }

    if outcome.exit_code == 0 or read_file("sheets/5-worksheet.svg") is not none {
      expect saved_names.all(name => read_file(name) is not none)
    }
  })
}

test "whatever stops a save, the sheet that was there is kept" with scenarios {
  set_time_limit(120s)
  step_count = each(2, 3)
  with_tool(() => {
    first = save_sheet(5, "-n 1 -s 2")
    outcome = simulate(() => run_command("--seed 5 -n 1 -s {step_count} --out sheets"))
    expect read_back("5") == first
    if step_count == 3 { expect outcome.exit_code != 0 }
  })
}

test "two runs that save one seed at once don't mix their files" with scenarios {
  set_time_limit(120s)
  second = "--seed 5 -n 1 -s {each(2, 3)} --out sheets"
  with_tool(() => scenarios.check_concurrent("--seed 5 -n 1 -s 2 --out sheets", second))
}
