// The plain check of a recording, a line and a bit at a time. The program has to print the same.
import codec
import unicode
import server/scenarios { CommandResult }
import ./plain_diagnosis { Finding, Site }
import ./plain_notes
import ./plan { Plan }
import ./readings { LineError }
import ./signatures { Signature }

const blanks = ascii_set(" \t")

// Returns the cable's serial number, and the signature at each pin.
pub fn decode(line: [u8], pattern_count: Size, pin_count: Size) -> (Text, List<Signature>) {
  words = line.split_in(blanks).filter(word => not word.is_empty())
  serial = (words.first() else "".bytes).utf8() else fail LineError.bad_serial
  for character in serial.chars {
    is_unseen = character.is_space() or unicode.is_default_ignorable(character)
    if is_unseen or character.is_unsafe_to_print() { fail LineError.bad_serial }
  }

  readings = words[min(1, words.size)..]
  for at, word in readings.first_items(pattern_count) {
    if word.size != pin_count / 4 {
      fail LineError.wrong_length(at + 1, word.size, pin_count / 4)
    }
  }

  if readings.size != pattern_count { fail LineError.wrong_count(readings.size, pattern_count) }

  var seen = List.filled(pin_count, u16(0))
  for step, word in readings {
    bytes = codec.from_hex(word) else fail LineError.not_hexadecimal
    for at in 0..pin_count { seen[at] |= u16((bytes[at / 8] >> (7 - at % 8)) & 1) << step }
  }

  (serial, seen)
}

table Kind  | title: Str {
  broken    | "broken"
  crossed   | "crossed"
  shorted   | "shorted"
  uncertain | "cause uncertain"
}

// The sites are in order, so both ends of a swap give the same fault. A dead cable's has none.
data Fault { kind: Kind, sites: List<Site> }

fn fault_of(finding: Finding) -> Fault {
  site = finding.site
  match finding.cause {
    :broken => Fault { kind: :broken, sites: [site] }
    :wire_elsewhere(other) | :wrong_wire(other) => Fault {
      kind: :crossed,
      sites: plain_diagnosis.in_listed_order([site, :pin(other)]),
    }
    :shorted(sites) => Fault { kind: :shorted, sites }
    :uncertain(:dead_cable) => Fault { kind: :uncertain, sites: [] }
    :uncertain(_) => Fault { kind: :uncertain, sites: [site] }
  }
}

data Row { cables: Size, kind: Kind, sites: List<Site> }

fn recurring_faults(plan: Plan, serials_by_fault: Map<Fault, Set<Text>>) -> Text {
  var rows = List<Row>()
  for fault, serials in serials_by_fault {
    if serials.size < 2 { continue }
    sites = fault.sites.sorted_by(site => plain_notes.door_order(plan, site))
    rows.push(Row { cables: serials.size, kind: fault.kind, sites })
  }

  if rows.is_empty() { return "No recurring faults.\n" }
  rows.sort_by(
    row => (-row.cables, row.sites.map(site => plain_notes.door_order(plan, site)), Int(row.kind))
  )

  var text = "Recurring faults:\n"
  for row in rows {
    place = if row.sites.is_empty() { "every door" } else { plain_notes.labels(plan, row.sites) }
    text.add("  {row.cables} cables, {row.kind.title}: {place}\n")
  }

  text
}

fn lines_of(recording: [u8]) -> List<[u8]> {
  recording.split_inclusive('\n')
    .map(line => line.strip_prefix("\u{feff}") else line)
    .map(line => line.strip_suffix("\r\n") else line.strip_suffix("\n") else line)
}

// Each recording comes with the name that its errors are reported under.
pub fn check(plan: Plan, recordings: [(Str, [u8])]) -> CommandResult {
  var stdout = "", errors = List<Text>(), passed = 0, failed = 0
  var serials_by_fault = Map<Fault, Set<Text>>()
  for (name, recording) in recordings {
    lines = lines_of(recording)
    for at, line in lines {
      if line.trim().is_empty() { continue }
      (serial, seen) = decode(line, plan.pattern_count, plan.expected.size) catch e {
        errors.push("{name}: {e}, on line {at + 1}")
        continue
      }

      findings = plain_diagnosis.diagnose(plan, seen)
      for finding in findings {
        serials_by_fault.get_or_insert(fault_of(finding), Set()).add(serial)
      }

      if findings.is_empty() {
        passed += 1
        stdout.add("{serial}: pass\n")
      } else {
        failed += 1
        stdout.add("{serial}: FAIL\n{plain_notes.repair_notes(plan, seen, findings)}\n")
      }
    }

    if lines.all(line => line.trim().is_empty()) { errors.push("{name}: there are no readings") }
  }

  stdout.add("\n{passed + failed} tested, {passed} passed, {failed} failed\n")
  if failed > 0 { stdout.add(recurring_faults(plan, serials_by_fault)) }
  if errors.size > 0 {
    stdout.add("INCOMPLETE: {errors.size.with_noun("error", "errors")} in the input\n")
  }

  CommandResult {
    exit_code: if errors.size > 0 { 2 } else if failed > 0 { 1 } else { 0 },
    stdout,
    stderr: errors.map(error => "cablecheck: {error}\n").join(""),
  }
}
