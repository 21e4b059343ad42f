// The command line. This is the only module that reads or prints anything.
import cli
import codec
import io
import system
import ./batch { Batch }
import ./plan { Plan }
import ./wiring

// Finds crossed, broken and shorted wires in parcel locker cables.
type Command =
  | patterns(wiring: cli.File)  // print the patterns to send, one on each line
  // report on readings, from files or standard input
  | check(wiring: cli.File, readings: List<cli.File>)

Command is cli.Cli

type BadWiring { message: Text }

fn print_error(message: Str) {
  io.print_error("cablecheck: {system.unquoted_line(message)}")
}

fn read_plan(file: cli.File) -> Plan {
  text = io.read_text(file.path()) catch e { fail BadWiring { message: "{e.unquoted()}" } }
  wires = wiring.parse(text) catch e { fail BadWiring { message: "{file}: {e}" } }
  Plan(wires)
}

fn report_input_error(edit batch: Batch, message: Str) {
  batch.count_input_error()
  print_error(message)
}

// Reads standard input if there's no file. A damaged line doesn't stop the others from being
// checked.
fn check_recording(edit batch: Batch, file: cli.File?) {
  name = if file is some(named) { "{named}" } else { "standard input" }
  var line_number = 0, is_empty = true, report = List<u8>()
  io.reader_or_stdin(file?.path()).each_line(line => {
    line_number += 1
    if line.trim().is_empty() { return }
    is_empty = false
    report.clear()
    batch.check(line, edit report) catch e {
      report_input_error(edit batch, "{name}: {e}, on line {line_number}")
      return
    }

    Stdout.write(report)
  }) catch e {
    report_input_error(edit batch, "{e.unquoted()}")
    return
  }

  if is_empty {
    report_input_error(edit batch, "{name}: there are no readings")
  }
}

fn check_recordings(take plan: Plan, files: [cli.File]) -> u8 {
  var batch = Batch(plan)
  if files.is_empty() { check_recording(edit batch, none) }
  for file in files { check_recording(edit batch, file) }

  outcome = batch.outcome()
  batch.print_summary(text => Stdout.write(text))
  outcome.exit_code
}

fn run(command: Command) -> u8 {
  match command {
    :patterns(wiring_file) => {
      for pattern in read_plan(wiring_file).patterns() { Console.print(codec.hex(pattern)) }
      0
    }
    :check(wiring_file, files) => check_recordings(read_plan(wiring_file), files)
  }
}

fn main() -> u8 {
  command = cli.read<Command>("cablecheck") catch e { return cli.report(e) }
  run(command) catch e {
    print_error(e.message)
    2
  }
}
