// Counts the cables that have the same fault in the same place.
import ./archive { Archive, Place }
import ./faults { Fault, Faults, Kind, Records }
import ./notes { Wording }
import ./wiring { Pin }

// How many cables have each fault.
type Counts {
  broken: List<Size> = [],     // by pin
  uncertain: List<Size> = [],  // by pin, after the dead cables
  crossed: Map<(u16, u16), Size> = Map(),
  shorted: Map<List<u8>, Size> = Map(),
}

inline fn increment_at(edit counts: List<Size>, pin: Size) {
  if pin >= counts.size { counts.grow_to(pin + 1, 0) }
  counts[pin] += 1
}

inline fn Counts.increment(edit self, fault: Fault) {
  match fault {
    :broken(pin) => increment_at(edit @broken, pin)
    :uncertain(pin) => increment_at(edit @uncertain, pin)
    :crossed(low, high) => @crossed.get_or_insert((low, high), 0) += 1
    :shorted(pins) => @shorted.get_or_insert(pins, 0) += 1
  }
}

// Returns a number that no other fault has.
fn Counts.id_of(edit self, fault: Fault) -> Int {
  (kind, number) = match fault {
    :broken(pin) => (Kind.broken, Int(pin))
    :uncertain(pin) => (Kind.uncertain, Int(pin))
    :crossed(low, high) => (Kind.crossed, (Int(low) << 16) | Int(high))
    :shorted(pins) => (Kind.shorted, @shorted.position_or_insert(pins, 0))
  }

  number * Kind.all.size + Int(kind)
}

// A cable that's tested again counts once for each fault. Most retests show the same faults or
// none, so `counted` only lists the faults of the cables in `changed`.
pub type Tally {
  counts: Counts = Counts {},
  archive: Archive = Archive(),
  changed: Set<Place> = Set(),
  counted: Set<(Place, Int)> = Set(),
}

pub fn Tally.new() -> Tally { Tally {} }

fn Tally.add_changed_cable(edit self, cable: Place, record: [u8]) {
  if not @changed.has(cable) {
    @changed.add(cable)
    for fault in Faults(@archive.record_at(cable)) { @counted.add((cable, @counts.id_of(fault))) }
  }

  for fault in Faults(record) {
    id = @counts.id_of(fault)
    if not @counted.has((cable, id)) {
      @counted.add((cable, id))
      @counts.increment(fault)
    }
  }
}

pub fn Tally.add(edit self, records: Records) {
  for entry in records.entries { @archive.prefetch(entry.serial_hash) }
  for entry in records.entries {
    record = records.record(entry)
    if @archive.find_or_add(entry.serial_hash, record) is some(cable) {
      if not @archive.record_at(cable).starts_with(record) { @add_changed_cable(cable, record) }
    } else {
      for fault in Faults(record) { @counts.increment(fault) }
    }
  }
}

// Its pins are the `pin_count` from `start` in a list that all rows share.
data Row { cables: Size, start: Size, pin_count: u16, kind: Kind }

type Table { rows: List<Row> = [], pins: List<u16> = [] }

fn Table.add(edit self, wording: Wording, kind: Kind, pins: [u16], cables: Size) {
  if cables < 2 { return }
  start = @pins.size
  @pins.extend(pins)
  @pins[start..].sort_by(pin => wording.rank(pin))
  @rows.push(Row { cables, start, pin_count: u16(pins.size), kind })
}

fn Row.pins_in(self, pins: [u16]) -> [u16] { pins[@start..][..@pin_count] }

// The commonest come first, and the rest go by door.
fn comes_before(wording: Wording, pins: [u16], a: Row, b: Row) -> Bool {
  if a.cables != b.cables { return a.cables > b.cables }
  for at in 0..min(a.pin_count, b.pin_count) {
    (a_pin, b_pin) = (pins[a.start + at], pins[b.start + at])
    if a_pin != b_pin { return wording.rank(a_pin) < wording.rank(b_pin) }
  }

  (a.pin_count, Int(a.kind)) < (b.pin_count, Int(b.kind))
}

fn Counts.recurring(take self, wording: Wording) -> Table {
  var found = Table {}
  for pin, cables in @broken { found.add(wording, :broken, [u16(pin)], cables) }
  for pin, cables in @uncertain {
    found.add(wording, :uncertain, [u16(pin)][..Int(pin > 0)], cables)
  }

  for (low, high), cables in @crossed { found.add(wording, :crossed, [low, high], cables) }
  for pins, cables in @shorted {
    found.add(wording, :shorted, pins.load_le16s(pin => pin), cables)
  }

  found.rows.sort_with((a, b) => comes_before(wording, found.pins, a, b))
  found
}

// Lists the faults that are in two cables or more. It passes `print` a line at a time.
pub fn Tally.report(take self, wording: Wording, print: fn([u8])) {
  @archive = Archive()  // This frees its memory for the rows.
  recurring = (take @counts).recurring(wording)
  if recurring.rows.is_empty() { return print("No recurring faults.\n") }

  print("Recurring faults:\n")
  var line = List<u8>(), pins = List<Pin>()
  for row in recurring.rows {
    pins.clear()
    for pin in row.pins_in(recurring.pins) { pins.push(pin) }

    line.clear()
    line.extend("  {row.cables} cables, {row.kind.title}: ")
    if pins.is_empty() { line.extend("every door") } else { wording.write_labels(edit line, pins) }
    line.push('\n')
    print(line)
  }
}
