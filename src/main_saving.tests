// Saving a sheet with --out.
import server/scenarios { CommandResult, main_host, read_file, run_command, write_file }
import ./main { read_back, refusal_to_replace, save_sheet, with_tool }

const saved_names: List<Text> = ["sheets/5-worksheet.svg", "sheets/5-key.svg", "sheets/5-key.txt"]

// Returns what each of seed 5's files should hold, which is what --print prints.
fn wanted_contents(options: Str) -> List<Text> {
  ["worksheet", "key", "text"].map(
    output => run_command("--seed 5 {options} --print {output}").stdout
  )
}

test "--out saves the same three things that --print prints" with scenarios {
  with_tool(() => {
    expect run_command("--seed 5 -n 2 --out sheets")
      == CommandResult { stdout: "Saved 5-worksheet.svg, 5-key.svg and 5-key.txt.\n" }
    expect read_file("sheets/5-worksheet.svg") == run_command("--seed 5 -n 2").stdout
    expect read_file("sheets/5-key.svg") == run_command("--seed 5 -n 2 --print key").stdout
    expect read_file("sheets/5-key.txt") == run_command("--seed 5 -n 2 --print text").stdout
  })
}

test "a folder that can't be made is reported" with scenarios {
  with_tool(() => {
    write_file("taken", "a file")
    expect run_command("-n 1 --out taken").exit_code == 3
  })
}

test "saving a seed again with other steps keeps the first class's sheet" with scenarios {
  with_tool(() => {
    first = save_sheet(7, "--steps 3")
    outcome = run_command("--seed 7 --steps 5 --out sheets")
    expect outcome.exit_code == 3 and outcome.stdout == ""
    expect outcome.stderr.contains("7-worksheet.svg")
    expect read_back("7") == first
    expect save_sheet(7, "--steps 3 --count 6 --facts all") == first
  })
}

test "a save adds the missing files, or else names the first that differs" with scenarios {
  set_time_limit(300s)
  with_tool(() => {
    wanted = wanted_contents("-n 1 -s 2")
    var found = List<Text?>()
    for at, name in saved_names {
      own = wanted[at]
      choices: List<Text?> = [none, own, own.replace("seed 5", "seed 6"), "", "{own}Hard!"]
      found.push(choices[each(0..choices.size)])
      if found[at] is some(text) { write_file(name, text) }
    }

    outcome = run_command("--seed 5 -n 1 -s 2 --out sheets")
    if [0, 1, 2].find_where(at => found[at] is some(text) and text != wanted[at]) is some(first) {
      expect outcome == refusal_to_replace(saved_names[first])
      expect saved_names.map(name => read_file(name)) == found
    } else {
      expect outcome
        == CommandResult { stdout: "Saved 5-worksheet.svg, 5-key.svg and 5-key.txt.\n" }
      expect saved_names.filter_map(name => read_file(name)) == wanted
    }
  })
}

test "a key that I typed myself is kept, and gets no worksheet" with scenarios {
  with_tool(() => {
    write_file("s/7-key.txt", "Puzzle 1: x = 50°\n")
    expect run_command("--seed 7 --steps 3 --out s") == refusal_to_replace("7-key.txt")
    expect read_file("s/7-key.txt") == "Puzzle 1: x = 50°\n"
    expect read_file("s/7-worksheet.svg") is none and read_file("s/7-key.svg") is none
  })
}

test "a folder in the worksheet's place is refused before a key is saved" with scenarios {
  with_tool(() => {
    write_file("sheets/5-worksheet.svg/notes", "mine")
    expect run_command("--seed 5 -n 1 --out sheets") == refusal_to_replace("5-worksheet.svg")
    expect saved_names[1..].all(name => read_file(name) is none)
  })
}

test "a disk that fills up leaves no worksheet, and a second try finishes" with scenarios {
  with_tool(() => {
    wanted = wanted_contents("-n 2 -s 3")
    main_host().edit_disk(disk => { disk.free_bytes = wanted[0].size })
    expect run_command("--seed 5 -n 2 -s 3 --out sheets").exit_code == 3
    expect read_file("sheets/5-worksheet.svg") is none

    main_host().edit_disk(disk => { disk.free_bytes = 1_000_000 })
    _ = save_sheet(5, "-n 2 -s 3")
    expect saved_names.filter_map(name => read_file(name)) == wanted
  })
}

test "whatever stops a save, a worksheet has both of its own keys" with scenarios {
  set_time_limit(120s)
  with_tool(() => {
    outcome = simulate(() => run_command("--seed 5 -n 1 -s 2 --out sheets"))
    for at, wanted in wanted_contents("-n 1 -s 2") {
      if read_file(saved_names[at]) is some(text) { expect text == wanted }
    }

    if outcome.exit_code == 0 or read_file("sheets/5-worksheet.svg") is not none {
      expect saved_names.all(name => read_file(name) is not none)
    }
  })
}

test "whatever stops a save, the sheet that was there is kept" with scenarios {
  set_time_limit(120s)
  step_count = each(2, 3)
  with_tool(() => {
    first = save_sheet(5, "-n 1 -s 2")
    outcome = simulate(() => run_command("--seed 5 -n 1 -s {step_count} --out sheets"))
    expect read_back("5") == first
    if step_count == 3 { expect outcome.exit_code != 0 }
  })
}

test "two runs that save one seed at once don't mix their files" with scenarios {
  set_time_limit(120s)
  second = "--seed 5 -n 1 -s {each(2, 3)} --out sheets"
  with_tool(() => scenarios.check_concurrent("--seed 5 -n 1 -s 2 --out sheets", second))
}
