// Helpers that run the real main on a simulated machine. The tests that use them are in the files
// main_*.tests, one for each topic.
import server/scenarios { CommandResult, read_file, run_command }
import ./pages { Printout }

pub fn with_tool(scene: fn()) { scenarios.run(main, autostart: false, scene) }

// Runs the command with --out, expects it to succeed, and returns the three files that it saved.
pub fn save_sheet(
  seed: Int,
  options: Str = "",
  swaps: Str? = none,
  folder: Str = "sheets",
  stderr: Str = "",
) -> Printout {
  var command = "--out {folder} --seed {seed} {options}", prefix = "{seed}"
  if swaps is some(list) {
    command += " --swap {list}"
    prefix += "-swap-{list.replace(",", "-")}"
  }

  expect run_command(command) == CommandResult {
    stdout: "Saved {prefix}-worksheet.svg, {prefix}-key.svg and {prefix}-key.txt.\n",
    stderr,
  }

  read_back(prefix, folder)
}

// Returns the three files whose names begin with this prefix, without running anything.
pub fn read_back(prefix: Str, folder: Str = "sheets") -> Printout {
  Printout {
    worksheet: read_file("{folder}/{prefix}-worksheet.svg") else panic("it was saved"),
    illustrated_key: read_file("{folder}/{prefix}-key.svg") else panic("it was saved"),
    plain_key: read_file("{folder}/{prefix}-key.txt") else panic("it was saved"),
  }
}

// What the command does when this file is in the way of a save.
pub fn refusal_to_replace(name: Str) -> CommandResult {
  CommandResult {
    exit_code: 3,
    stderr: "chase: {name.trim_prefix("sheets/")} is already there and differs, so nothing was saved. Try another folder or seed.\n",
  }
}

// The line about the facts to practice that a sheet is too short for.
pub fn no_turn(names: Str, count: Int) -> Text {
  "chase: this sheet has no turn for {names}. With --count {count}, every listed fact gets one.\n"
}
