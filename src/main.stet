// The command line. No other module reads or writes anything.
import cli
import io
import ./facts

// Makes angle-chasing puzzles, with a key that gives a reason for each step.
data Options {
  list_facts: Bool,  // list the facts that a key can use
}

Options is cli.Cli

fn run(options: Options) {
  if options.list_facts { io.write_stdout(facts.listing()) }
}

fn main() -> u8 {
  options = cli.read<Options>("chase") catch e { return cli.report(e) }
  run(options) catch e { return io.report(3, "chase: {e}") }
  0
}
