// Counts the cables that have the same fault in the same place.
import ./diagnosis { Diagnosis, Finding }
import ./notes { Wording }
import ./wiring { Pin }

table Kind  | title: Str {
  broken    | "broken"
  crossed   | "crossed"
  shorted   | "shorted"
  uncertain | "cause uncertain"
}

// The pins are in order, so both ends of a swap give the same fault. A dead cable's has none.
data Fault { kind: Kind, pins: List<Pin> }

fn fault_of(diagnosis: Diagnosis, finding: Finding) -> Fault {
  pin = finding.pin
  match finding.cause {
    :broken => Fault { kind: :broken, pins: [pin] }
    :wire_elsewhere(other) | :wrong_wire(other) => Fault {
      kind: :crossed,
      pins: [pin, other].sorted(),
    }
    :shorted(pins) => Fault { kind: :shorted, pins: diagnosis.pins(pins) }
    :uncertain(:dead_cable) => Fault { kind: :uncertain, pins: [] }
    :uncertain(_) => Fault { kind: :uncertain, pins: [pin] }
  }
}

// Serial numbers are kept instead of counts, so that a cable that's tested again counts once.
pub type Tally { serials: Map<Fault, Set<Text>> }

pub fn Tally.new() -> Tally { Tally { serials: Map() } }

pub fn Tally.add(edit self, serial: Str, diagnosis: Diagnosis) {
  for finding in diagnosis.findings {
    @serials.get_or_insert(fault_of(diagnosis, finding), Set()).add(serial)
  }
}

data Row { cables: Size, kind: Kind, pins: List<Pin> }

// Lists the faults that are in two cables or more, the commonest first and then by door.
pub fn Tally.report(self, wording: Wording) -> Text {
  var rows = List<Row>()
  for fault, serials in @serials {
    if serials.size < 2 { continue }
    pins = fault.pins.sorted_by(pin => wording.rank(pin))
    rows.push(Row { cables: serials.size, kind: fault.kind, pins })
  }

  if rows.is_empty() { return "No recurring faults." }
  rows.sort_by(row => (-row.cables, row.pins.map(pin => wording.rank(pin)), Int(row.kind)))

  var text = "Recurring faults:"
  for row in rows {
    var place = List<u8>()
    if row.pins.is_empty() { place.extend("every door") }
    wording.write_labels(edit place, row.pins)
    text.add("\n  {row.cables} cables, {row.kind.title}: {place.utf8_lossy()}")
  }

  text
}
