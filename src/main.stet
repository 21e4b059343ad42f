// The command line. This is the only module that reads or prints anything.
import cli
import codec
import io
import system
import ./plan { Plan }
import ./wiring

// Finds crossed, broken and shorted wires in parcel locker cables.
type Command =
  | patterns(wiring: cli.File)  // print the patterns to send, one on each line

Command is cli.Cli

type Failure = bad_input(Text) | lost_output(Text)

fn read_plan(file: cli.File) -> Plan {
  text = io.read_text(file.path()) catch e { fail Failure.bad_input("{e.unquoted()}") }
  wires = wiring.parse(text) catch e { fail Failure.bad_input("{file}: {e}") }
  Plan(wires)
}

fn print(text: Str) {
  io.with_stdout(add => add(text)) catch e {
    fail Failure.lost_output("the output is incomplete: {e.text()}")
  }
}

fn print_patterns(plan: Plan) {
  print(plan.patterns().map(pattern => "{codec.hex(pattern)}\n").join(""))
}

fn run(command: Command) -> u8 {
  match command {
    :patterns(wiring_file) => {
      print_patterns(read_plan(wiring_file))
      0
    }
  }
}

fn report_error(exit_code: u8, message: Str) -> u8 {
  io.report(exit_code, "cablecheck: {system.unquoted_line(message)}")
}

fn main() -> u8 {
  command = cli.read<Command>("cablecheck") catch e { return cli.report(e) }
  run(command) catch failure {
    match failure {
      :bad_input(message) => report_error(2, message)
      :lost_output(message) => report_error(3, message)
    }
  }
}
