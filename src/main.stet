// The command line. Apart from this module, only batch and recordings read or print anything.
import cli
import io
import ./batch { Batch, print_error }
import ./checker { Checker }
import ./notes { Wording }
import ./plan { Plan }
import ./recordings
import ./wiring

// Finds crossed, broken and shorted wires in parcel locker cables.
type Command =
  | patterns(wiring: cli.File)  // print the patterns to send, one on each line
  // report on readings, from files or standard input
  | check(wiring: cli.File, readings: List<cli.File>)

Command is cli.Cli

type BadWiring { message: Text }

fn read_plan(file: cli.File) -> Plan {
  claim if succeeds {
    any wiring.parse(_) returned wires { result.is_for(wires) }
  }

  text = io.read_text(file.path()) catch e { fail BadWiring { message: "{e.unquoted()}" } }
  wires = wiring.parse(text) catch e { fail BadWiring { message: "{file}: {e}" } }
  Plan(wires)
}

fn print_patterns(plan: Plan) {
  claim Console.print.calls.size == plan.pattern_count
  claim every step, call in Console.print.calls { plan.is_pattern(step, call.args.t) }

  for pattern in plan.patterns() { Console.print(pattern) }
}

// The runtime's own code for lost output, which it would only give in place of a 0.
const report_lost: u8 = 101

fn check_recordings(plan: Plan, files: [cli.File]) -> u8 {
  claim recordings.check_recording.calls.size == max(files.size, 1)
  claim before recordings.check_recording(_, _, _, path) {
    identical(path, files.get(recordings.check_recording.calls.size).map(file => file.path()))
  }

  claim any Batch.print_summary(batch, _) returned _ {
    if result == report_lost {
      batch.input_errors == 0 and Stdout.flush returned :failed(_)
    } else {
      batch.deserves(result) and (result == 2 or batch.has_cable())
    }
  }

  // Whoever is given a verdict has been given the whole report too.
  claim if result <= 1 { last Stdout.flush returned :done }
  claim before Stdout.flush() { Batch.print_summary returned _ }

  wording = Wording(plan)
  var batch = Batch(), checker = Checker(plan, wording)
  if files.is_empty() {
    recordings.check_recording(edit batch, edit checker, "standard input", none)
  }

  for at, file in files {
    invariant (at == 0 and not files.is_empty()) or batch.input_errors > 0 or batch.has_cable()

    recordings.check_recording(edit batch, edit checker, "{file}", file.path())
  }

  outcome = batch.outcome()
  batch.print_summary(wording)
  if Stdout.flush() is :failed(reason) {
    print_error("couldn't write the report: {reason}")
    if outcome is not :incomplete { return report_lost }
  }

  outcome.exit_code
}

fn run(command: Command) -> u8 {
  claim if succeeds and command is :check(_, _) { check_recordings called }
  claim if succeeds and command is :patterns(_) { print_patterns called }

  match command {
    :patterns(wiring_file) => {
      print_patterns(read_plan(wiring_file))
      0
    }
    :check(wiring_file, files) => check_recordings(read_plan(wiring_file), files)
  }
}

fn main() -> u8 {
  claim every check_recordings(_, _) returned exit_code { result == exit_code }
  claim if read_plan failed _ { result == 2 }
  claim cli.read<Command> failed _ or run called

  // There's only one plan, and it's for the wiring list that was read.
  claim Plan.new.calls.size <= 1
  claim never uses Plan.new except [read_plan]

  // No other code can print a verdict or a total.
  claim never uses Stdout except [
    cli.read,
    cli.report,
    print_patterns,
    Batch.print_report,
    Batch.print_summary,
    Stdout.flush,
  ]

  command = cli.read<Command>("cablecheck") catch e { return cli.report(e) }
  run(command) catch e {
    print_error(e.message)
    2
  }
}
