// The command line. Apart from this module, only batch and recordings read or print anything.
import cli
import io
import ./batch { Batch, print_error }
import ./checker { Checker }
import ./notes { Wording }
import ./plan { Plan }
import ./recordings
import ./wiring

// Finds crossed, broken and shorted wires in parcel locker cables.
type Command =
  | patterns(wiring: cli.File)  // print the patterns to send, one on each line
  // report on readings, from files or standard input
  | check(wiring: cli.File, readings: List<cli.File>)

Command is cli.Cli

type BadWiring { message: Text }

fn read_plan(file: cli.File) -> Plan {
  claim if succeeds {
    any wiring.parse(_) returned wires { result.is_for(wires) }
  }

  text = io.read_text(file.path()) catch e { fail BadWiring { message: "{e.unquoted()}" } }
  wires = wiring.parse(text) catch e { fail BadWiring { message: "{file}: {e}" } }
  Plan(wires)
}

fn print_patterns(plan: Plan) {
  claim Console.print.calls.size == plan.pattern_count
  claim every step, call in Console.print.calls { plan.is_pattern(step, call.args.t) }

  for pattern in plan.patterns() { Console.print(pattern) }
}

fn check_recordings(plan: Plan, files: [cli.File]) -> u8 {
  wording = Wording(plan)
  var batch = Batch(), checker = Checker(plan, wording)
  if files.is_empty() {
    recordings.check(edit batch, edit checker, "standard input", none)
  }

  for file in files {
    recordings.check(edit batch, edit checker, "{file}", file.path())
  }

  outcome = batch.outcome()
  batch.print_summary(wording)
  outcome.exit_code
}

fn run(command: Command) -> u8 {
  match command {
    :patterns(wiring_file) => {
      print_patterns(read_plan(wiring_file))
      0
    }
    :check(wiring_file, files) => check_recordings(read_plan(wiring_file), files)
  }
}

fn main() -> u8 {
  command = cli.read<Command>("cablecheck") catch e { return cli.report(e) }
  run(command) catch e {
    print_error(e.message)
    2
  }
}
