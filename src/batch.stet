// Checks one cable after another, and keeps the totals.
import ./diagnosis { Diagnosis }
import ./faults { Records }
import ./notes { Wording }
import ./plan { Plan }
import ./readings { Decoder }
import ./tally { Tally }

pub table Outcome | exit_code: u8 {
  all_passed      | 0
  some_failed     | 1
  incomplete      | 2
}

pub type Batch {
  plan: Plan,
  wording: Wording,
  decoder: Decoder,
  diagnosis: Diagnosis,
  records: Records = Records(),
  tally: Tally = Tally(),
  passed: Size = 0,
  failed: Size = 0,
  input_errors: Size = 0,
}

pub fn Batch.new(take plan: Plan) -> Batch {
  Batch {
    decoder: Decoder(plan.pattern_count, plan.expected.size),
    diagnosis: Diagnosis(plan),
    wording: Wording(plan),
    plan,
  }
}

// Appends the report on the cable that this line records.
pub fn Batch.check(edit self, line: [u8], edit out: List<u8>) {
  (serial, words) = readings.split_serial(line)
  @decoder.decode(words)
  seen = @decoder.seen()
  out.extend(serial)
  if @plan.passes(seen) {
    @passed += 1
    return out.extend(": pass\n")
  }

  @failed += 1
  @diagnosis.diagnose(@plan, seen)
  @records.clear()
  @records.add(serial, @diagnosis)
  @tally.add(@records)
  out.extend(": FAIL\n")
  @wording.write_notes(edit out, @plan, seen, @diagnosis)
}

pub fn Batch.count_input_error(edit self) { @input_errors += 1 }

pub fn Batch.outcome(self) -> Outcome {
  if @input_errors > 0 { :incomplete } else if @failed > 0 { :some_failed } else { :all_passed }
}

pub fn Batch.print_summary(take self, print: fn([u8])) {
  print("\n{@passed + @failed} tested, {@passed} passed, {@failed} failed\n")
  if @failed > 0 { (take @tally).report(@wording, print) }
  if @input_errors > 0 {
    print("INCOMPLETE: {@input_errors.with_noun("error", "errors")} in the input\n")
  }
}
