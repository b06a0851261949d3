// Printing a sheet again: the command at its foot, its code, and what each seed still makes.
import server/scenarios { run_command }
import ./main { no_turn, save_sheet, with_tool }
import ./marker { Request }
import ./pages { Printout }
import ./paper { between }
import ./samples { every_name }

test "each run is fresh, and the command at its foot repeats it" with scenarios {
  with_tool(() => {
    options = "-n 2 -s 3 -f triangle,line"
    worksheet = run_command(options).stdout
    expect run_command(options).stdout != worksheet
    foot = worksheet.cut_text(">chase ").1 else panic("the worksheet has its command")
    expect run_command(foot.cut('<').0).stdout == worksheet
  })
}

test "the command at the foot fits the page and repeats the sheet, however long it is"
    with scenarios {
  set_time_limit(120s)
  names = every_name()[1..].join(",")
  all_but_first = no_turn(every_name()[2..].join(", "), 12)
  (ending, stderr) = [
    ("", ""),
    (" --practice all", all_but_first),
    (" --practice {names}", all_but_first),
    (" --practice point{",square".repeat(300)}", no_turn("square", 2)),
  ][each(0..4)]
  with_tool(() => {
    most = Int.max_value()
    options = "--steps 3-{most} --count 1 --facts {names}{ending}"
    printout = save_sheet(most, options, stderr: stderr)
    foot = pages.foot_of(printout.worksheet)
    expect foot == "chase --seed {most} {options}" == pages.foot_of(printout.illustrated_key)
    expect run_command(foot.trim_prefix("chase ")).stdout == printout.worksheet
  })
}

test "a long list of swaps fits the foot of both pictures" with scenarios {
  set_time_limit(120s)
  names = every_name()[1..].join(",")
  practice = ["", " --practice {names}"][each(0..2)]
  list = "1{",2".repeat(each(0, 120))}"
  with_tool(() => {
    most = Int.max_value()
    command = "--seed {most} --steps 2-3 --count 2 --facts {names}{practice} --swap {list}"
    worksheet = run_command(command).stdout
    expect pages.foot_of(worksheet) == "chase {command}"
    expect pages.foot_of(run_command("{command} --print key").stdout) == "chase {command}"
  })
}

test "the advice on printing a key leads to the worksheet's own key" with scenarios {
  with_tool(() => {
    expect run_command("--print {each("key", "text")}").stderr
      .contains("add --print to the whole command at the foot of its worksheet")

    worksheet = run_command("--seed 4 -n 2 -s 3 -f triangle,line").stdout
    foot = between(worksheet, ">chase ", "<")
    printout = Printout {
      worksheet,
      illustrated_key: run_command("{foot} --print key").stdout,
      plain_key: run_command("{foot} --print text").stdout,
    }

    marker.mark(printout, Request { facts: ["line", "triangle"], steps: [3; 2] })
  })
}

test "a key that's printed with an option left out shows another code" with scenarios {
  with_tool(() => {
    worksheet = run_command("--seed 7 --steps 3").stdout
    own_key = run_command("--seed 7 --steps 3 --print text").stdout
    wrong_key = run_command("--seed 7 --print text").stdout
    expect own_key.starts_with("Sheet ") and worksheet.contains(own_key.lines()[0])
    expect wrong_key.starts_with("Sheet ") and not worksheet.contains(wrong_key.lines()[0])
  })
}

test "a key that's printed without --facts has another code, if only its steps differ"
    with scenarios {
  names = every_name().filter(name => name != "alternate")
  with_tool(() => {
    own = save_sheet(40, "--facts {names.join(",")}", folder: "own")
    other = save_sheet(40)
    expect own.puzzles().map(puzzle => puzzle.figure)
      == other.puzzles().map(puzzle => puzzle.figure)
    expect other.plain_key.contains("Alternate") and other.code() != own.code()
  })
}

// If these change, the command on a worksheet that's been printed may no longer give its key.
test "a seed still makes the first sheet in the README" with scenarios {
  with_tool(() => {
    expect save_sheet(8, "--facts line,triangle,isosceles --steps 3").code() == "Sheet 007116"
  })
}

test "a seed still makes the puzzle in the README" with scenarios {
  with_tool(() => {
    expect run_command("--seed 2027 --count 1 --print text").stdout == """
      Sheet 918164

      Puzzle 1: x = 135°
      Given ∠ACB = 41° and ∠EAH = 37°.
       1. ∠BAC = 180° − 41° − 41° = 98°
          Base angles of an isosceles triangle are equal (AB = AC). Angles in a triangle add up to 180°.
       2. ∠DAE = ∠BAC = 98°
          Vertically opposite angles are equal.
       3. ∠AED = ∠EAH = 37°
          Alternate angles on parallel lines are equal (AH ∥ DE).
       4. x = ∠EDF = 37° + 98° = 135°
          An exterior angle of a triangle is the sum of the two opposite interior angles (ADE).

      chase --seed 2027 --steps 4 --count 1 --facts all

      """
  })
}

test "a seed still makes the lesson in the README" with scenarios {
  with_tool(() => {
    expect save_sheet(21, "--steps 2-4 --count 3 --practice alternate,cointerior").code()
      == "Sheet 037754"
  })
}

test "a seed still makes the swap in the README" with scenarios {
  with_tool(() => {
    expect save_sheet(21, "--steps 2-4 --count 3 --practice alternate,cointerior", swaps: "2")
        .code()
      == "Sheet 020054"
  })
}

test "a seed still makes its puzzle on co-interior angles" with scenarios {
  with_tool(() => {
    outcome = run_command("--seed 5 --steps 5 --count 1 --practice cointerior --print text")
    expect outcome.exit_code == 0 and outcome.stderr == ""
    expect outcome.stdout == """
      Sheet 327266

      Puzzle 1: x = 33° (practices cointerior in step 3)
      Given ∠FDL = 24°.
       1. ∠ADC = 90°
          Each angle of a square is 90° (ABCD).
       2. ∠ADL = 180° − 24° − 90° = 66°
          Angles on a straight line add up to 180° (CDF).
       3. ∠DAH = 180° − 66° = 114°
          Co-interior angles on parallel lines add up to 180° (AN ∥ DL).
       4. ∠LHN = ∠DAH = 114°
          Corresponding angles on parallel lines are equal (AE ∥ HL).
       5. x = ∠HNL = (180° − 114°) ÷ 2 = 33°
          Base angles of an isosceles triangle are equal (HL = HN). Angles in a triangle add up to 180°.

      chase --seed 5 --steps 5 --count 1 --facts all --practice cointerior

      """
  })
}

test "a seed still makes its puzzle on a quadrilateral" with scenarios {
  with_tool(() => {
    outcome = run_command("--seed 9 --steps 2 --count 1 --practice quadrilateral --print text")
    expect outcome.exit_code == 0 and outcome.stderr == ""
    expect outcome.stdout == """
      Sheet 160237

      Puzzle 1: x = 115° (practices quadrilateral in step 2)
      Given ∠BAE = 105°, ∠BFE = 78° and ∠DCE = 62°.
       1. ∠CDF = ∠BFE = 78°
          Corresponding angles on parallel lines are equal (CD ∥ EF).
       2. x = ∠ABF = 360° − 105° − 62° − 78° = 115°
          Angles in a quadrilateral add up to 360° (ABDC).

      chase --seed 9 --steps 2 --count 1 --facts all --practice quadrilateral

      """
  })
}

test "a seed still makes its one puzzle at the bottom of a ramp" with scenarios {
  with_tool(() => {
    outcome = run_command("--seed 1 --facts alternate,square --steps 2-9 --count 1 --print text")
    expect outcome.exit_code == 0 and outcome.stderr == ""
    expect outcome.stdout == """
      Sheet 959825

      Puzzle 1: x = 55°
      Given ∠ACB = 55°.
       1. ∠CBD = ∠ACB = 55°
          Alternate angles on parallel lines are equal (AC ∥ DE).
       2. x = ∠CHF = ∠CBD = 55°
          Alternate angles on parallel lines are equal (DE ∥ FH).

      chase --seed 1 --steps 2-9 --count 1 --facts square,alternate

      """
  })
}

test "a seed still makes its swapped lesson, from lists with spaces in them" with scenarios {
  with_tool(() => {
    outcome = run_command(
      "--seed 3 --steps 2-3 --count 2 --facts 'triangle, line,isosceles' --practice 'isosceles, line,triangle' --swap ' 02' --print text"
    )
    expect outcome.exit_code == 0 and outcome.stderr == no_turn("triangle", 3)
    expect outcome.stdout == """
      Sheet 584466

      Puzzle 1: x = 31° (practices isosceles in step 2)
      Given ∠CAD = 62°.
       1. ∠BAC = 180° − 62° = 118°
          Angles on a straight line add up to 180° (BAD).
       2. x = ∠ACB = (180° − 118°) ÷ 2 = 31°
          Base angles of an isosceles triangle are equal (AB = AC). Angles in a triangle add up to 180°.

      Puzzle 2: x = 33° (practices line in step 2)
      Given ∠ACB = 28° and ∠ADC = 58°.
       1. ∠CAD = (180° − 58°) ÷ 2 = 61°
          Base angles of an isosceles triangle are equal (AD = CD). Angles in a triangle add up to 180°.
       2. ∠BAC = 180° − 61° = 119°
          Angles on a straight line add up to 180° (BAD).
       3. x = ∠ABC = 180° − 119° − 28° = 33°
          Angles in a triangle add up to 180° (ABC).

      chase --seed 3 --steps 2-3 --count 2 --facts line,triangle,isosceles --practice isosceles,line,triangle --swap 2

      """
  })
}
