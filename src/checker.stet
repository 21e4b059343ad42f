// Checks the cables in a stretch of a recording. It needs nothing from the lines before it.
import masks
import ./diagnosis { Diagnosis }
import ./faults { Records }
import ./format { Verdict }
import ./notes { Wording }
import ./plan { Plan }
import ./readings { Decoder, LineError, printable_ascii }
import ./signatures { Signature }

// A recording may start with this. Any line may, since recordings can be joined.
const byte_order_mark = "\u{feff}"

// Its message belongs after `offset` bytes of the report's text.
pub data DamagedLine { offset: Size, line_number: Size, error: LineError }

// A line that has been checked against a plan, and the repair notes that it got if it failed.
pub spec data Checked { plan: Plan, line: List<u8>, notes: List<u8> = [] }

pub spec fn Checked.verdict(self) -> Verdict {
  format.verdict(@line, @plan.pattern_count, @plan.expected)
}

// What the report says of the line.
pub spec fn Checked.text(self) -> [u8] {
  serial = format.serial_of(format.content_of(format.without_mark(@line)))
  match @verdict() {
    :passed => serial + ": pass\n".bytes
    :failed => serial + ": FAIL\n".bytes + @notes
    :blank | :damaged => []
  }
}

// A line's verdict is what `Plan.passes` says of the signatures that its readings give.
pub proof fn verdict_follows_plan(
  plan: Plan,
  line: [u8],
  serial: [u8],
  words: [u8],
  seen: [Signature],
) {
  require format.is_cable(line, serial, words)
  require seen.size == plan.expected.size, format.shows(words, plan.pattern_count, seen)
  claim Checked { plan, line }.verdict()
    == if plan.passes(seen) { Verdict.passed } else { Verdict.failed }

  format.shows_one_thing(words, plan.pattern_count, seen, plan.expected)
}

pub spec fn count_of(checked: [Checked], verdict: Verdict) -> Int {
  checked.count(each => each.verdict() == verdict)
}

// What was found in a stretch of lines, which it counts from 1.
pub type Report {
  pub readonly text: List<u8> = [],
  pub readonly failed: Records = Records(),
  pub readonly damaged: List<DamagedLine> = [],
  pub readonly passed_count: Size = 0,
  pub readonly line_count: Size = 0,
  pub readonly checked: ProofOnly<List<Checked>> = proof_only([]),
}
  // The word "pass" and each count go by the lines' verdicts.
  claim @text == @checked.flat_map(each => each.text())
  claim @passed_count == count_of(@checked, :passed)
  claim @failed.entries.size == count_of(@checked, :failed)
  claim @damaged.size == count_of(@checked, :damaged)
  claim @line_count == @checked.size

// It has room for this many bytes of text.
pub fn Report.new(room: Size = 0) -> Report {
  claim result.checked.is_empty()

  var report = Report {}
  report.text.reserve_exact(room)
  report
}

// Keeps the memory, for the next stretch.
pub fn Report.clear(edit self) {
  claim @checked.is_empty()

  @text.clear()
  @failed.clear()
  @damaged.clear()
  (@passed_count, @line_count, @checked) = (0, 0, proof_only([]))
}

pub spec fn Report.lines(self) -> List<List<u8>> { @checked.map(each => each.line) }

pub spec fn are_against(checked: [Checked], plan: Plan) -> Bool {
  every each in checked { identical(each.plan, plan) }
}

// Whether this is the `earlier` report, with just these lines added, each checked against the plan.
pub spec fn Report.adds(self, earlier: Report, plan: Plan, lines: [List<u8>]) -> Bool {
  @lines() == earlier.lines() + lines
    and (are_against(@checked, plan) or not are_against(earlier.checked, plan))
}

pub type Checker {
  pub readonly plan: read Plan,
  pub readonly wording: read Wording,
  decoder: Decoder,
  diagnosis: Diagnosis,
  // All that followed the serial number of the last cable to pass, with its line ending. The same
  // bytes would be transposed into the same signatures, so they needn't be again.
  passing: List<u8> = [],
}
  claim @decoder.is_for(@plan.pattern_count, @plan.expected.size)
  claim @wording.is_for(@plan)
  // The remembered bytes are a good cable's, so a pass by repeating them is a pass like any other.
  claim @passing.is_empty()
    or (@passing.last() == '\n'
      and format.shows(format.content_of(@passing), @plan.pattern_count, @plan.expected))
  claim every method { identical(@plan, old @plan) }

pub fn Checker.new(plan: Plan, wording: Wording) -> Checker {
  proved require wording.is_for(plan)
  claim identical(result.plan, plan)

  Checker {
    plan,
    wording,
    decoder: Decoder(plan.pattern_count, plan.expected.size),
    diagnosis: Diagnosis(plan),
  }
}

// Reports on the cable that was just decoded. `rest` is all of its line after the serial number.
inline fn Checker.judge(
  edit self,
  line: ProofOnly<[u8]>,
  serial: [u8],
  rest: [u8],
  edit report: Report,
) {
  proved require format.is_cable(line, serial, format.content_of(rest))
  proved require format.shows(format.content_of(rest), @plan.pattern_count, @decoder.seen())
  claim report.adds(old report, @plan, [line])

  seen = @decoder.seen()
  proof verdict_follows_plan(@plan, line, serial, format.content_of(rest), seen)
  report.text.extend(serial)
  if @plan.passes(seen) {
    report.text.extend(": pass\n")
    report.passed_count += 1
    report.checked = proof_only(report.checked + [Checked { plan: @plan, line }])
    @passing.clear()
    if rest.ends_with("\n") { @passing.extend(rest) }
  } else {
    report.text.extend(": FAIL\n")
    spec notes_start = report.text.size
    @diagnosis.diagnose(@plan, seen)
    @wording.write_notes(edit report.text, @plan, seen, @diagnosis)
    report.failed.add(serial, @diagnosis)
    report.checked = proof_only(
      report.checked + [Checked { plan: @plan, line, notes: report.text[notes_start..] }]
    )
  }

  report.line_count += 1
}

inline fn without_mark(line: [u8]) -> [u8] {
  claim result == format.without_mark(line)

  line.strip_prefix(byte_order_mark) else line
}

inline fn without_ending(line: [u8]) -> [u8] {
  claim result == format.content_of(line)

  if not line.ends_with("\n") { return line }
  line[..line.size - if line.ends_with("\r\n") { 2 } else { 1 }]
}

// The line comes with its LF or CR LF, unless it's the last of its recording.
pub fn Checker.check_line(edit self, line: [u8], edit report: Report) {
  claim report.adds(old report, @plan, [line])

  text = without_mark(line)
  if not text.trim().is_empty() {
    content = without_ending(text)
    {
      (serial, words) = readings.split_serial(content)
      @decoder.decode(words)
      return @judge(proof_only(line), serial, text[content.size - words.size..], edit report)
    } catch error {
      report.damaged.push(DamagedLine {
        offset: report.text.size,
        line_number: report.line_count + 1,
        error,
      })
    }
  }

  report.line_count += 1
  report.checked = proof_only(report.checked + [Checked { plan: @plan, line }])
}

spec fn agree(a: [u8], b: [u8], start: Int, end: Int) -> Bool {
  0 <= start and end <= a.size and end <= b.size and every at in start..end { a[at] == b[at] }
}

// Like `starts_with`, but for a long `prefix` that's likely to match, so it never stops early.
inline fn is_repeated(prefix: [u8], text: [u8]) -> Bool {
  require prefix.size <= text.size
  claim result == agree(prefix, text, 0, prefix.size)

  if prefix.size < 64 { return text.starts_with(prefix) }

  var differences = [u8(0); 64]
  last = prefix.size - 64
  for lane in 0..64 { differences[lane] = prefix[last + lane] ^ text[last + lane] }
  for at in 0..last by 64 {
    invariant (every lane in 0..64 { differences[lane] == 0 })
      == (agree(prefix, text, 0, at) and agree(prefix, text, last, prefix.size))

    text.prefetch(at + 3072)  // The lines that follow have to come from the second-level cache.
    for lane in 0..64 { differences[lane] |= prefix[at + lane] ^ text[at + lane] }
  }

  masks.bitmask_x64(lane => differences[lane] != 0) == 0
}

// Returns how many printable ASCII characters the text starts with. Such a serial number needs no
// closer look.
inline fn plain_serial_size(text: [u8]) -> Size {
  claim result <= text.size and format.is_plain(text[..result])
  claim result == text.size or not ('!' <= text[result] <= '~')

  if text.size >= 32 {
    others = masks.bitmask_x32(lane => (text[lane] -% '!') > '~' - '!')
    if others != 0 { return others.trailing_zeros() }
  }

  text.skip(0, printable_ascii)
}

// Checks the text's first line if it has a plain serial number, and the rest is as long as
// `passing` and undamaged. That saves a search for its end. Returns its size, or else none.
inline fn Checker.check_usual_line(edit self, text: [u8], edit report: Report) -> Size? {
  claim if result is some(size) {
    size == format.first_line_size(text)
      and text[size - 1] == '\n'
      and report.adds(old report, @plan, [text[..size]])
  } else {
    identical(report, old report)
  }

  serial_size = plain_serial_size(text)
  size = serial_size + @passing.size
  if serial_size == 0 or @passing.is_empty() or size > text.size { return none }

  if is_repeated(@passing, text[serial_size..]) {
    prove text[serial_size..size] == @passing
    proof format.usual_line(text, serial_size, size, @plan.pattern_count, @plan.expected.size / 4)
    prove format.verdict(text[..size], @plan.pattern_count, @plan.expected) == :passed
    if serial_size <= 32 <= text.size {
      // A fixed number of bytes is quicker to copy.
      end = report.text.size + serial_size
      report.text.extend(text[..32])
      report.text.truncate(end)
    } else {
      report.text.extend(text[..serial_size])
    }

    report.text.extend(": pass\n")
    report.passed_count += 1
    report.line_count += 1
    report.checked = proof_only(report.checked + [Checked { plan: @plan, line: text[..size] }])
  } else {
    rest = text[serial_size..size]
    if not (rest.ends_with("\n") and @decoder.accepts(without_ending(rest))) { return none }
    proof format.usual_line(text, serial_size, size, @plan.pattern_count, @plan.expected.size / 4)
    @judge(proof_only(text[..size]), text[..serial_size], rest, edit report)
  }

  size
}

// Checks the lines that begin before `limit` and end within `text`, and returns their total size.
pub simd fn Checker.check_lines(edit self, text: [u8], limit: Size, edit report: Report) -> Size {
  claim format.is_line_start(text, result)
  claim report.adds(old report, @plan, format.lines_of(text[..result]))

  // It stops at the first line that begins at the limit or later, or that has no end.
  claim result >= limit or not text[result..].has('\n')
  claim every at in max(limit - 1, 0)..result - 1 { text[at] != '\n' }
  claim if limit == 0 { result == 0 }

  var at: Size = 0
  while at < limit {
    invariant report.adds(old report, @plan, format.lines_of(text[..at]))

    proof format.one_more_line(text, at)
    if @check_usual_line(text[at..], edit report) is some(size) {
      at += size
    } else {
      size = 1 + (text[at..].find('\n') else break)
      @check_line(text[at..][..size], edit report)
      at += size
    }
  }

  at
}
