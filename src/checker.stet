// Checks the cables in a stretch of a recording. It needs nothing from the lines before it.
import masks
import ./diagnosis { Diagnosis }
import ./faults { Records }
import ./format
import ./notes { Wording }
import ./plan { Plan }
import ./readings { Decoder, LineError, printable_ascii }

// A recording may start with this, which is no part of its first line.
pub const byte_order_mark = "\u{feff}"

// Its message belongs after `offset` bytes of the report's text.
pub data DamagedLine { offset: Size, line_number: Size, error: LineError }

// What was found in a stretch of lines, which it counts from 1.
pub data Report {
  text: List<u8> = [],
  failed: Records = Records(),
  damaged: List<DamagedLine> = [],
  passed_count: Size = 0,
  line_count: Size = 0,
}

// Keeps the memory, for the next stretch.
pub fn Report.clear(edit self) {
  @text.clear()
  @failed.clear()
  @damaged.clear()
  (@passed_count, @line_count) = (0, 0)
}

pub type Checker {
  pub readonly plan: read Plan,
  pub readonly wording: read Wording,
  decoder: Decoder,
  diagnosis: Diagnosis,
  // All that followed the serial number of the last cable to pass, with its line ending. The same
  // bytes would be transposed into the same signatures, so they needn't be again.
  passing: List<u8> = [],
}
  claim @decoder.is_for(@plan.pattern_count, @plan.expected.size)
  // The remembered bytes are a good cable's, so a pass by repeating them is a pass like any other.
  claim @passing.is_empty()
    or (@passing.last() == '\n'
      and format.shows(format.content_of(@passing), @plan.pattern_count, @plan.expected))

pub fn Checker.new(plan: Plan, wording: Wording) -> Checker {
  Checker {
    plan,
    wording,
    decoder: Decoder(plan.pattern_count, plan.expected.size),
    diagnosis: Diagnosis(plan),
  }
}

// Reports on the cable that was just decoded. `rest` is all of its line after the serial number.
inline fn Checker.judge(edit self, serial: [u8], rest: [u8], edit report: Report) {
  proved require format.shows(format.content_of(rest), @plan.pattern_count, @decoder.seen())

  seen = @decoder.seen()
  report.text.extend(serial)
  if @plan.passes(seen) {
    report.text.extend(": pass\n")
    report.passed_count += 1
    @passing.clear()
    if rest.ends_with("\n") { @passing.extend(rest) }
  } else {
    report.text.extend(": FAIL\n")
    @diagnosis.diagnose(@plan, seen)
    @wording.write_notes(edit report.text, @plan, seen, @diagnosis)
    report.failed.add(serial, @diagnosis)
  }
}

inline fn without_ending(line: [u8]) -> [u8] {
  claim result == format.content_of(line)

  if not line.ends_with("\n") { return line }
  line[..line.size - if line.ends_with("\r\n") { 2 } else { 1 }]
}

// The line comes with its LF or CR LF, unless it's the last of its recording.
pub fn Checker.check_line(edit self, line: [u8], edit report: Report) {
  report.line_count += 1
  if line.trim().is_empty() { return }
  content = without_ending(line)
  {
    (serial, words) = readings.split_serial(content)
    @decoder.decode(words)
    @judge(serial, line[content.size - words.size..], edit report)
  } catch error {
    report.damaged.push(DamagedLine {
      offset: report.text.size,
      line_number: report.line_count,
      error,
    })
  }
}

spec fn agree(a: [u8], b: [u8], start: Int, end: Int) -> Bool {
  0 <= start and end <= a.size and end <= b.size and every at in start..end { a[at] == b[at] }
}

// Like `starts_with`, but for a long `prefix` that's likely to match, so it never stops early.
inline fn is_repeated(prefix: [u8], text: [u8]) -> Bool {
  require prefix.size <= text.size
  claim result == agree(prefix, text, 0, prefix.size)

  if prefix.size < 64 { return text.starts_with(prefix) }

  var differences = [u8(0); 64]
  last = prefix.size - 64
  for lane in 0..64 { differences[lane] = prefix[last + lane] ^ text[last + lane] }
  for at in 0..last by 64 {
    invariant (every lane in 0..64 { differences[lane] == 0 })
      == (agree(prefix, text, 0, at) and agree(prefix, text, last, prefix.size))

    text.prefetch(at + 3072)  // The lines that follow have to come from the second-level cache.
    for lane in 0..64 { differences[lane] |= prefix[at + lane] ^ text[at + lane] }
  }

  masks.bitmask_x64(lane => differences[lane] != 0) == 0
}

// Returns how many printable ASCII characters the text starts with. Such a serial number needs no
// closer look.
inline fn plain_serial_size(text: [u8]) -> Size {
  if text.size >= 32 {
    others = masks.bitmask_x32(lane => (text[lane] -% '!') > '~' - '!')
    if others != 0 { return others.trailing_zeros() }
  }

  text.skip(0, printable_ascii)
}

// Checks the text's first line if it has a plain serial number, and the rest is as long as
// `passing` and undamaged. That saves a search for its end. Returns its size, or else none.
inline fn Checker.check_usual_line(edit self, text: [u8], edit report: Report) -> Size? {
  serial_size = plain_serial_size(text)
  size = serial_size + @passing.size
  if serial_size == 0 or @passing.is_empty() or size > text.size { return none }

  if is_repeated(@passing, text[serial_size..]) {
    if serial_size <= 32 <= text.size {
      // A fixed number of bytes is quicker to copy.
      end = report.text.size + serial_size
      report.text.extend(text[..32])
      report.text.truncate(end)
    } else {
      report.text.extend(text[..serial_size])
    }

    report.text.extend(": pass\n")
    report.passed_count += 1
  } else {
    // Readings that can be decoded have only blanks and digits, so this is just one line. A digit
    // would have been part of the serial number, so they start with a blank.
    rest = text[serial_size..size]
    if not (rest.ends_with("\n") and @decoder.accepts(without_ending(rest))) { return none }
    @judge(text[..serial_size], rest, edit report)
  }

  report.line_count += 1
  size
}

// Checks the lines that begin before `limit` and end within `text`, and returns their total size.
pub simd fn Checker.check_lines(edit self, text: [u8], limit: Size, edit report: Report) -> Size {
  var at: Size = 0
  while at < limit {
    if @check_usual_line(text[at..], edit report) is some(size) {
      at += size
    } else {
      size = 1 + (text[at..].find('\n') else break)
      @check_line(text[at..][..size], edit report)
      at += size
    }
  }

  at
}
