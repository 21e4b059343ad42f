// Prints the reports on one recording after another, and keeps the totals.
import io
import system
import ./checker { Checked, Report, count_of }
import ./notes { Wording }
import ./tally { Tally }

pub table Outcome | exit_code: u8 {
  all_passed      | 0
  some_failed     | 1
  incomplete      | 2
}

// What has been printed of the current recording.
data Recording {
  name: Text = "",
  line_count: Size = 0,
  has_readings: Bool = false,
  checked: ProofOnly<List<Checked>> = proof_only([]),
}

pub type Batch {
  recording: Recording = Recording {},
  tally: Tally = Tally(),
  passed: Size = 0,
  failed: Size = 0,
  pub readonly input_errors: Size = 0,
  pub readonly checked: ProofOnly<List<Checked>> = proof_only([]),  // every line of every report
}
  // The totals go by the lines' verdicts, and a damaged line is always an error.
  claim @passed == count_of(@checked, :passed) and @failed == count_of(@checked, :failed)
  claim @input_errors >= count_of(@checked, :damaged)
  claim not @recording.has_readings or @input_errors > 0 or @has_cable()
  claim if @has_cable() { @recording.has_readings and @passed + @failed > 0 }
  // No error or line is ever forgotten.
  claim every method {
    @input_errors >= old @input_errors and (old @checked).is_prefix_of(@checked)
  }

// Whether a cable in the current recording has passed or failed.
pub spec fn Batch.has_cable(self) -> Bool {
  count_of(@recording.checked, :passed) + count_of(@recording.checked, :failed) > 0
}

pub spec fn Batch.lines(self) -> List<List<u8>> { @checked.map(each => each.line) }

// The exit code is 2 after any error. Otherwise it's 1 if a cable failed, and 0 if none did.
pub spec fn Batch.deserves(self, exit_code: u8) -> Bool {
  all_passed = every each in @checked { each.verdict() is :passed | :blank }
  exit_code == if @input_errors > 0 { 2 } else if all_passed { 0 } else { 1 }
}

pub fn Batch.new() -> Batch {
  claim result.checked.is_empty() and result.input_errors == 0

  Batch {}
}

pub fn print_error(message: Str) {
  io.print_error("cablecheck: {system.unquoted_line(message)}")
}

pub fn Batch.report_input_error(edit self, message: Str) {
  claim @input_errors == old @input_errors + 1 and identical(@checked, old @checked)

  @input_errors += 1
  print_error(message)
}

pub fn Batch.start_recording(edit self, name: Str) {
  claim not @has_cable()
    and identical(@checked, old @checked)
    and @input_errors == old @input_errors

  @recording = Recording { name }
}

// A recording's reports have to come in order.
pub fn Batch.print_report(edit self, report: Report) {
  claim io.printed() == report.text
  claim identical(@checked, old @checked + report.checked)
  claim @input_errors == old @input_errors + report.damaged.size

  var printed: Size = 0
  for at, line in report.damaged {
    invariant @input_errors == old @input_errors + at and identical(@checked, old @checked)
    invariant printed <= report.text.size and io.printed() == report.text[..printed]

    Stdout.write(report.text[printed..line.offset])
    printed = line.offset
    number = @recording.line_count + line.line_number
    @report_input_error("{@recording.name}: {line.error}, on line {number}")
  }

  Stdout.write(report.text[printed..])
  @tally.add(report.failed)
  @passed += report.passed_count
  @failed += report.failed.entries.size
  @recording.line_count += report.line_count
  reported_count = report.passed_count + report.failed.entries.size + report.damaged.size
  @recording.has_readings |= reported_count > 0
  @recording.checked = proof_only(@recording.checked + report.checked)
  @checked = proof_only(@checked + report.checked)
}

// Call this if the recording was read to its end.
pub fn Batch.finish_recording(edit self) {
  claim if @has_cable() { @input_errors == old @input_errors } else { @input_errors > 0 }
  claim identical(@checked, old @checked)

  if not @recording.has_readings {
    @report_input_error("{@recording.name}: there are no readings")
  }
}

pub fn Batch.outcome(self) -> Outcome {
  claim @deserves(result.exit_code)

  if @input_errors > 0 { :incomplete } else if @failed > 0 { :some_failed } else { :all_passed }
}

pub fn Batch.print_summary(take self, wording: Wording) {
  spec passed = count_of(old @checked, :passed)
  spec failed = count_of(old @checked, :failed)
  claim Console.print.calls.first()?.args.t
    == "\n{passed + failed} tested, {passed} passed, {failed} failed"

  Console.print("\n{@passed + @failed} tested, {@passed} passed, {@failed} failed")
  if @failed > 0 { (take @tally).report(wording, line => Stdout.write(line)) }
  if @input_errors > 0 {
    Console.print("INCOMPLETE: {@input_errors.with_noun("error", "errors")} in the input")
  }
}
