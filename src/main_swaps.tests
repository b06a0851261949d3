// Sheets that are made with --swap.
import server/scenarios { CommandResult, read_file, run_command }
import ./main { read_back, refusal_to_replace, save_sheet, with_tool }
import ./marker { Request }
import ./pages { Printout }
import ./samples { every_name }

// Returns the numbers of the puzzles that differ in any way, on the worksheet or in either key.
fn changes(before: Printout, after: Printout) -> List<Int> {
  (earlier, later) = (before.puzzles(), after.puzzles())
  expect earlier.size == later.size
  List
    .filled_by(earlier.size, at => at + 1)
    .filter(number => earlier[number - 1] != later[number - 1])
}

test "a swapped lesson keeps the other puzzles, and is saved beside the old one" with scenarios {
  set_time_limit(120s)
  with_tool(() => {
    options = "--steps 2-5 --practice alternate,cointerior"
    first = save_sheet(21, options)
    second = save_sheet(21, options, swaps: "3,5")
    expect changes(first, second) == [3, 5] and second.code() != first.code()
    expect read_back("21") == first
    marker.mark(second, Request {
      facts: every_name(),
      steps: [2, 3, 3, 4, 4, 5],
      practice: ["alternate", "cointerior"],
    })

    in_full = "--steps 2-5 --count 6 --facts all --practice alternate,cointerior"
    expect second.plain_key.ends_with("\nchase --seed 21 {in_full} --swap 3,5\n")
    expect save_sheet(21, in_full, swaps: "3,5") == second
    expect run_command("--seed 21 --swap 3,5 --out sheets")
      == refusal_to_replace("21-swap-3-5-worksheet.svg")
  })
}

test "each number that's added changes that puzzle alone, and brings none back" with scenarios {
  set_time_limit(480s)
  options = each("-s 3", "-s 2 --facts square,triangle", "-s 2-3 --practice line,alternate")
  with_tool(() => {
    var before = save_sheet(1, "-n 4 {options}"), list = List<Text>()
    var seen = before.puzzles().map(puzzle => marker.measurements(puzzle.figure))
    for number in [3, 4, 3, 1, 3, 3, 2, 1] {
      list.push("{number}")
      after = save_sheet(1, "-n 4 {options}", swaps: list.join(","))
      expect changes(before, after) == [number]
      fresh = marker.measurements(after.puzzles()[number - 1].figure)
      expect not seen.has(fresh)
      seen.push(fresh)
      before = after
    }
  })
}

test "a sheet's only puzzle can be swapped twice" with scenarios {
  with_tool(() => {
    request = Request { facts: every_name(), steps: [4] }
    marker.mark(save_sheet(2027, "--count 1", swaps: "1,1"), request)
  })
}

// Four steps with this one fact are rare, and this seed finds only one such puzzle.
test "a swap that finds nothing names its puzzle, and makes no sheet" with scenarios {
  set_time_limit(120s)
  with_tool(() => {
    expect run_command("--seed 2 -f triangle -s 2-4 -n 2 --swap 1,1,2 --out s") == CommandResult {
      exit_code: 1,
      stderr: "chase: couldn't find a fresh puzzle to swap for puzzle 2. Try another seed or more facts.\n",
    }

    expect read_file("s/2-swap-1-1-2-key.txt") is none
  })
}

test "a swap has to name puzzles on the sheet" with scenarios {
  (list, item) = each(
    ("2,5", "5"),
    ("0", "0"),
    ("3,", `""`),
    (",3", `""`),
    ("", `""`),
    ("-1", "-1"),
    ("1-3", "1-3"),
    ("2.0", "2.0"),
    ("all", "all"),
    ("18446744073709551617", "18446744073709551617"),
  )

  with_tool(() => {
    expect run_command("--seed 21 --count 4 --swap={list}") == CommandResult {
      exit_code: 2,
      stderr: "chase: --swap has {item}, but must be puzzles' numbers from 1 to 4, with commas between them (see --help)\n",
    }
  })
}

test "a swap needs a seed" with scenarios {
  with_tool(() => {
    expect run_command("--swap 3 {each("", "--print key", "--out s")}") == CommandResult {
      exit_code: 2,
      stderr: "chase: --swap needs --seed, so add --swap to the whole command at the foot of the sheet (see --help)\n",
    }
  })
}
