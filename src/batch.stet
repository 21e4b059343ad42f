// Prints the reports on one recording after another, and keeps the totals.
import io
import system
import ./checker { Report }
import ./notes { Wording }
import ./tally { Tally }

pub table Outcome | exit_code: u8 {
  all_passed      | 0
  some_failed     | 1
  incomplete      | 2
}

// What has been printed of the current recording.
data Recording { name: Text = "", line_count: Size = 0, has_readings: Bool = false }

pub type Batch {
  recording: Recording = Recording {},
  tally: Tally = Tally(),
  passed: Size = 0,
  failed: Size = 0,
  input_errors: Size = 0,
}

pub fn Batch.new() -> Batch { Batch {} }

pub fn print_error(message: Str) {
  io.print_error("cablecheck: {system.unquoted_line(message)}")
}

pub fn Batch.report_input_error(edit self, message: Str) {
  @input_errors += 1
  print_error(message)
}

pub fn Batch.start_recording(edit self, name: Str) { @recording = Recording { name } }

// A recording's reports have to come in order.
pub fn Batch.print_report(edit self, report: Report) {
  var printed: Size = 0
  for line in report.damaged {
    Stdout.write(report.text[printed..line.offset])
    printed = line.offset
    number = @recording.line_count + line.line_number
    @report_input_error("{@recording.name}: {line.error}, on line {number}")
  }

  Stdout.write(report.text[printed..])
  @tally.add(report.failed)
  @passed += report.passed_count
  @failed += report.failed.entries.size
  @recording.line_count += report.line_count
  @recording.has_readings |= not (report.text.is_empty() and report.damaged.is_empty())
}

// Call this if the recording was read to its end.
pub fn Batch.finish_recording(edit self) {
  if not @recording.has_readings {
    @report_input_error("{@recording.name}: there are no readings")
  }
}

pub fn Batch.outcome(self) -> Outcome {
  if @input_errors > 0 { :incomplete } else if @failed > 0 { :some_failed } else { :all_passed }
}

pub fn Batch.print_summary(take self, wording: Wording) {
  Console.print("\n{@passed + @failed} tested, {@passed} passed, {@failed} failed")
  if @failed > 0 { (take @tally).report(wording, line => Stdout.write(line)) }
  if @input_errors > 0 {
    Console.print("INCOMPLETE: {@input_errors.with_noun("error", "errors")} in the input")
  }
}
