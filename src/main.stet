// The command line. No other module reads or writes anything.
import cli
import io
import ./drafts { Draft, NoFreshPuzzle, NoPuzzle }
import ./facts { Syllabus }
import ./messages
import ./plans { Plan, Practice, PuzzleCount }
import ./puzzles
import ./ramps { Ramp }
import ./sheets { Sheet }

// No file is ever changed or removed, since save_new only takes a name that's free.
claim never uses files except [files.read, io.make_folders, io.lock, io.save_new]

type Seed = Int where it >= 0
type Output = worksheet | key | text

// Makes angle-chasing puzzles, with a key that gives a reason for each step.
data Options {
  facts: Text?,  // use only these facts, as in line,triangle,isosceles
  // how many deductions it takes to find x, or a ramp, as in 2-5
  steps: Ramp = Ramp { low: 4, high: 4 },
  practice: Text?,         // make the puzzles need these facts in turn, or all that are permitted
  count: PuzzleCount = 6,  // how many puzzles to make
  seed: Seed?,             // with the same facts and steps, make the same puzzles as before
  swap: Text?,             // put fresh puzzles in place of these, as in 3,5, and keep the rest
  out: cli.File?,          // save the worksheet and both keys in this folder
  print: Output?,          // what to print, if not the worksheet
  list_facts: Bool,        // list the facts that a key can use
}
  where seed is not none or swap is none,
    "--swap needs --seed, so add --swap to the whole command at the foot of the sheet",
    out is none or print is none, "use either --out or --print",
    seed is not none or print is none or print == :worksheet,
    "to print a key, add --print to the whole command at the foot of its worksheet"

Options is cli.Cli {
  facts as "-f --facts LIST",
  steps as "-s --steps N",
  practice as "--practice LIST",
  count as "-n --count",
  swap as "--swap LIST",
  out as "-o --out FOLDER",
  print as "-p --print"
}

fn Options.plan(self) -> Plan {
  syllabus = Syllabus.read(@facts else "all") catch e { fail messages.unknown_fact("--facts", e) }
  var plan = Plan { syllabus, steps: @steps, count: @count, practice: none }
  if @practice is some(list) {
    plan.practice = Practice.read(list, syllabus) catch e {
      fail match e {
        facts.UnknownFact(unknown) => messages.unknown_fact("--practice", unknown)
        plans.NotPermitted(refused) => messages.not_permitted(refused)
      }
    }
  }

  if @swap is some(list) {
    plan.swaps = plans.read_swaps(list, @count) catch e { fail messages.not_on_sheet(e, @count) }
  }

  plan
}

fn make_sheet(plan: Plan, seed: Seed) -> Sheet {
  claim if succeeds { result.puzzles.size == plan.count }
  claim if succeeds {
    every at, puzzle in result.puzzles { drafts.suits(puzzle, plan, at) }
  }

  claim if succeeds {
    every at, puzzle in result.puzzles {
      every earlier in result.puzzles[..at] { not puzzles.have_same_numbers(earlier, puzzle) }
    }
  }

  // Only the puzzles that were named differ from the seed's own, and each of those does.
  claim if succeeds {
    every at, first in Draft(plan, seed).puzzles {
      if plan.swaps.has(at + 1) {
        not puzzles.have_same_numbers(first, result.puzzles[at])
      } else {
        identical(first, result.puzzles[at])
      }
    }
  }

  var draft = Draft(plan, seed)
  spec unswapped = draft.puzzles
  for turn, number in plan.swaps {
    invariant draft.plan == plan
    invariant every at, first in unswapped {
      if plan.swaps[..turn].has(at + 1) {
        any gone in draft.swapped_out { identical(gone, first) }
      } else {
        identical(first, draft.puzzles[at])
      }
    }

    draft.swap(number)
  }

  Sheet { puzzles: draft.puzzles, recipe: plan.recipe(seed) }
}

// A file of this name is already there, and isn't what would be saved.
data NameTaken { name: Text }

fn save(sheet: Sheet, folder: Path, prefix: Str) {
  claim if fails NameTaken(_) { io.save_new never called }

  files: List<(Text, Text)> = [
    ("{prefix}-worksheet.svg", sheet.worksheet()),
    ("{prefix}-key.svg", sheet.illustrated_key()),
    ("{prefix}-key.txt", sheet.plain_key()),
  ]

  io.make_folders(folder)
  _lock = io.lock("{folder}/")
  var missing = List<(Path, Text)>()
  for (name, text) in take files {
    path: Path = "{folder}/{name}"
    if not io.exists(path) {
      missing.push((path, text))
    } else if not holds(path, text) {
      fail NameTaken { name }
    }
  }

  // The worksheet goes last, so that wherever this stops, it isn't left without its keys.
  for (path, text) in reverse missing { io.save_new(path, text) }

  io.write_stdout(messages.saved(prefix))
}

fn holds(path: Path, text: Str) -> Bool {
  stat = io.stat(path) else return false  // It's a link that leads nowhere.
  stat.kind is :file and stat.size == text.size and io.read(path) == text.bytes
}

fn run(options: Options) {
  plan = options.plan()
  if options.list_facts { return io.write_stdout(facts.listing()) }

  seed = options.seed else Random.below(1_000_000_000)
  sheet = make_sheet(plan, seed)
  if options.out is some(folder) {
    save(sheet, folder.path(), plan.file_prefix(seed))
  } else {
    io.write_stdout(match options.print else :worksheet {
      :worksheet => sheet.worksheet()
      :key => sheet.illustrated_key()
      :text => sheet.plain_key()
    })
  }

  if plan.missed_turns() is some(missed) { io.print_error(messages.missed_turns(missed)) }
}

fn read_options() -> Options {
  // reject_repeats only covers the options that take a value.
  refuse_repeats("--list-facts", ["--list-facts"])
  refuse_repeats("--help", ["--help", "-h"])
  cli.read<Options>("chase", reject_repeats: true)
}

fn refuse_repeats(flag: Literal, spellings: [Str]) {
  if Env.args().count(arg => spellings.has(arg)) > 1 { fail messages.given_twice(flag) }
}

fn main() -> u8 {
  options = read_options() catch e { return cli.report(e) }
  run(options) catch e {
    return match e {
      cli.Error(error) => cli.report(error)
      NoPuzzle(failure) => io.report(1, messages.no_puzzle(failure))
      NoFreshPuzzle(failure) => io.report(1, messages.no_fresh_puzzle(failure))
      NameTaken(file) => io.report(3, messages.name_taken(file.name))
      io.Error(error) => io.report(3, messages.cannot_write(error))
    }
  }

  0
}
