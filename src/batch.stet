// Checks one cable after another, and keeps the totals.
import ./diagnosis { Diagnosis }
import ./notes
import ./plan { Plan }
import ./readings { Decoder }
import ./tally { Tally }

pub table Outcome | exit_code: u8 {
  all_passed      | 0
  some_failed     | 1
  incomplete      | 2
}

pub type Batch {
  plan: Plan,
  decoder: Decoder,
  diagnosis: Diagnosis,
  tally: Tally = Tally(),
  passed: Size = 0,
  failed: Size = 0,
  input_errors: Size = 0,
}

pub fn Batch.new(take plan: Plan) -> Batch {
  Batch {
    decoder: Decoder(plan.pattern_count, plan.expected.size),
    diagnosis: Diagnosis(plan),
    plan,
  }
}

// Returns the report on the cable that this line records.
pub fn Batch.check(edit self, line: [u8]) -> Text {
  (serial_bytes, words) = readings.split_serial(line)
  serial = serial_bytes.utf8_lossy()
  @decoder.decode(words)
  seen = @decoder.seen()
  if @plan.passes(seen) {
    @passed += 1
    return "{serial}: pass"
  }

  @failed += 1
  @diagnosis.diagnose(@plan, seen)
  @tally.add(serial, @diagnosis)
  "{serial}: FAIL\n{notes.repair_notes(@plan, seen, @diagnosis)}"
}

pub fn Batch.count_input_error(edit self) { @input_errors += 1 }

pub fn Batch.outcome(self) -> Outcome {
  if @input_errors > 0 { :incomplete } else if @failed > 0 { :some_failed } else { :all_passed }
}

pub fn Batch.summary(self) -> Text {
  var text = "{@passed + @failed} tested, {@passed} passed, {@failed} failed"
  if @failed > 0 { text.add("\n{@tally.report(@plan)}") }
  if @input_errors > 0 {
    text.add("\nINCOMPLETE: {@input_errors.with_noun("error", "errors")} in the input")
  }

  text
}
