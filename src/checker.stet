// Checks the cables in a stretch of a recording. It needs nothing from the lines before it.
import ./diagnosis { Diagnosis }
import ./faults { Records }
import ./notes { Wording }
import ./plan { Plan }
import ./readings { Decoder, LineError, printable_ascii }

// A recording may start with this, which is no part of its first line.
pub const byte_order_mark = "\u{feff}"

// Its message belongs after `offset` bytes of the report's text.
pub data DamagedLine { offset: Size, line_number: Size, error: LineError }

// What was found in a stretch of lines, which it counts from 1.
pub data Report {
  text: List<u8> = [],
  failed: Records = Records(),
  damaged: List<DamagedLine> = [],
  passed_count: Size = 0,
  line_count: Size = 0,
}

// Keeps the memory, for the next stretch.
pub fn Report.clear(edit self) {
  @text.clear()
  @failed.clear()
  @damaged.clear()
  (@passed_count, @line_count) = (0, 0)
}

pub type Checker {
  pub readonly plan: read Plan,
  pub readonly wording: read Wording,
  decoder: Decoder,
  diagnosis: Diagnosis,
  // All that followed the serial number of the last cable to pass, with its line ending. The same
  // bytes would be transposed into the same signatures, so they needn't be again.
  passing: List<u8> = [],
}

pub fn Checker.new(plan: Plan, wording: Wording) -> Checker {
  Checker {
    plan,
    wording,
    decoder: Decoder(plan.pattern_count, plan.expected.size),
    diagnosis: Diagnosis(plan),
  }
}

// `ending` is what followed the line, which is nothing at the end of a recording.
fn Checker.check_cable(edit self, line: [u8], ending: [u8], edit report: Report) {
  (serial, words) = readings.split_serial(line)
  @decoder.decode(words)
  seen = @decoder.seen()
  report.text.extend(serial)
  if @plan.passes(seen) {
    report.text.extend(": pass\n")
    report.passed_count += 1
    @passing.clear()
    if not ending.is_empty() {
      @passing.extend(words)
      @passing.extend(ending)
    }
  } else {
    report.text.extend(": FAIL\n")
    @diagnosis.diagnose(@plan, seen)
    @wording.write_notes(edit report.text, @plan, seen, @diagnosis)
    report.failed.add(serial, @diagnosis)
  }
}

// The line comes with its LF or CR LF, unless it's the last of its recording.
pub fn Checker.check_line(edit self, whole: [u8], edit report: Report) {
  report.line_count += 1
  line = whole.strip_suffix("\r\n") else whole.strip_suffix("\n") else whole
  if line.trim().is_empty() { return }
  @check_cable(line, whole[line.size..], edit report) catch error {
    report.damaged.push(DamagedLine {
      offset: report.text.size,
      line_number: report.line_count,
      error,
    })
  }
}

// Passes the lines from `start` for as long as they repeat `passing` and begin before `limit`, and
// returns where it stopped.
simd fn pass_repeats(
  text: [u8],
  start: Size,
  limit: Size,
  passing: [u8],
  edit report: Report,
) -> Size {
  require start <= text.size

  var at = start
  while at < limit and not passing.is_empty() {
    serial_end = text.skip(at, printable_ascii)
    if serial_end == at or not text[serial_end..].starts_with(passing) { break }
    report.text.extend(text[at..serial_end])
    report.text.extend(": pass\n")
    report.passed_count += 1
    report.line_count += 1
    at = serial_end + passing.size
  }

  at
}

// Checks the lines that begin before `limit` and end within `text`, and returns their total size.
pub fn Checker.check_lines(edit self, text: [u8], limit: Size, edit report: Report) -> Size {
  var at: Size = 0
  loop {
    at = pass_repeats(text, at, limit, @passing, edit report)
    if at >= limit { return at }
    size = text[at..].find('\n') else return at
    @check_line(text[at..][..size + 1], edit report)
    at += size + 1
  }
}
