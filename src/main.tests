// These tests run the real main on a simulated machine.
import server/scenarios { CommandResult, read_file, run_command, write_file }

fn with_tool(scene: fn()) { scenarios.run(main, autostart: false, scene) }

test "--list-facts names each fact" with scenarios {
  with_tool(() => {
    listed = run_command("--list-facts").stdout
    expect listed.lines().size == 13
    expect listed.starts_with("line           Angles on a straight line add up to 180°.\n")
  })
}

test "--out saves the same three things that --print prints" with scenarios {
  with_tool(() => {
    expect run_command("--seed 5 -n 2 --out sheets")
      == CommandResult { stdout: "Saved 5-worksheet.svg, 5-key.svg and 5-key.txt.\n" }
    expect read_file("sheets/5-worksheet.svg") == run_command("--seed 5 -n 2").stdout
    expect read_file("sheets/5-key.svg") == run_command("--seed 5 -n 2 --print key").stdout
    expect read_file("sheets/5-key.txt") == run_command("--seed 5 -n 2 --print text").stdout
  })
}

test "each run is fresh, and the command at its foot repeats it" with scenarios {
  with_tool(() => {
    options = "-n 2 -s 3 -f triangle,line"
    worksheet = run_command(options).stdout
    expect run_command(options).stdout != worksheet
    foot = worksheet.cut_text(">chase ").1 else panic("the worksheet has its command")
    expect run_command(foot.cut('<').0).stdout == worksheet
  })
}

test "the key cites only the facts that were named" with scenarios {
  with_tool(() => {
    key = run_command("--seed 1 --facts line,triangle --print text").stdout
    expect key.count("    Angles on a straight line") + key.count("    Angles in a triangle")
      == 6 * 4
  })
}

test "facts that lead nowhere are reported, and nothing is saved" with scenarios {
  with_tool(() => {
    expect run_command("--seed 1 --facts square --steps 2 --out sheets") == CommandResult {
      exit_code: 1,
      stderr: "chase: found no readable puzzle of 2 steps with those facts. Try fewer steps or more facts.\n",
    }

    expect read_file("sheets/1-worksheet.svg") is none
  })
}

test "a wrong option is explained" with scenarios {
  (options, message) = each(
    ("--facts line,circle", "--list-facts"),
    ("--steps 1", "--steps"),
    ("--count 0", "--count"),
    ("--print key", "give the --seed"),
    ("--seed 1 --print key --out sheets", "either --out or --print"),
  )

  with_tool(() => {
    outcome = run_command(options)
    expect outcome.exit_code == 2 and outcome.stdout == "" and outcome.stderr.contains(message)
  })
}

test "a folder that can't be made is reported" with scenarios {
  with_tool(() => {
    write_file("taken", "a file")
    expect run_command("-n 1 --out taken").exit_code == 3
  })
}
