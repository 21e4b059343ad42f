import random
import ./fixtures { SmallReading, as_sites, diagnosed, good_apart_from, straight_cable }
import ./plain_notes
import ./samples

// A good cable shows 1, 2 and 4 on its first three pins.
fn small_plan() -> Plan {
  Plan(wiring.parse("from,to,door,name\n5,1,,ground\n6,2,10,lock\n7,3,9,lamp"))
}

// A good cable shows 1, 2 and 4 on its first three pins.
const two_door_wiring = "from,to,door,name\n1,1,1,lock\n2,2,1,lamp\n3,3,2,lock"

// These are signatures in `fixtures.spliced_wiring`.
const lock_1: Signature = 0b0011
const lock_3: Signature = 0b1001
const supply: Signature = 0b0110
const ground: Signature = 0b1010

const check_patterns = "No wire is sent this signature, so check that the tester has this list's "
  + "patterns, in order, before any repair."

fn notes_on(plan: Plan, seen: [Signature]) -> Text {
  var out = List<u8>()
  Wording(plan).write_notes(edit out, plan, seen, diagnosed(plan, seen))
  out.utf8_lossy().trim_suffix("\n")
}

fn notes_for(first_pins: [Signature]) -> Text {
  var seen = copy first_pins
  seen.grow_to(8, 0)
  notes_on(small_plan(), seen)
}

// The notes on a spliced cable that's good, apart from these readings.
fn spliced_notes(readings: [(Pin, Signature)], wiring_text: Str = fixtures.spliced_wiring) -> Text {
  plan = Plan(wiring.parse(wiring_text))
  notes_on(plan, good_apart_from(plan, readings))
}

fn labels(plan: Plan, sites: [Site]) -> Text {
  var out = List<u8>()
  Wording(plan).write_labels(edit out, sites)
  out.utf8_lossy()
}

// Returns this pin's own note, if it has one.
fn note_on(plan: Plan, notes: Str, pin: Pin) -> Text? {
  notes.lines().first_where(line => line.starts_with("  {labels(plan, [pin])}: "))
}

fn crossed_lines(notes: Str) -> List<Str> {
  notes.lines().filter(line => line.contains(": crossed."))
}

// Which notes there are, and their order

test "each wrong pin has one note, which says if its cause is uncertain" (
  readings: [SmallReading; 4],
) {
  seen = readings.map(reading => u16(reading)) + [0, 0, 0, 0]
  if seen.all(reading => reading == 0) { return }  // That's the dead cable, above.

  good = [1, 2, 4, 0]
  in_door_order = [
    (3, "door 9 lamp (pin 3)"),
    (2, "door 10 lock (pin 2)"),
    (1, "ground (pin 1)"),
    (4, "unused pin 4"),
  ]
  wrong = in_door_order.filter(((pin, _)) => seen[pin - 1] != good[pin - 1])
  findings = diagnosed(small_plan(), seen).findings
  text = notes_for(seen)
  lines = text.lines()
  expect lines.size == wrong.size
  for at, (pin, title) in wrong {
    expect lines[at].starts_with("  {title}: ")
    expect lines[at].contains("cause uncertain")
      == findings.any(finding => finding.site == pin and finding.cause is :uncertain(_))
  }
}

test "notes go by door number, and pins with no door come last" {
  expect notes_for([0, 4, 2]).lines() == [
    "  door 9 lamp (pin 3): crossed. Move this wire to door 10 lock (pin 2).",
    "  door 10 lock (pin 2): crossed. Move this wire to door 9 lamp (pin 3).",
    "  ground (pin 1): broken. Repair the wire from controller pin 5.",
  ]
}

test "a short, and a wire on an unused pin" {
  expect notes_for([3, 3, 0, 4]).lines() == [
    "  door 9 lamp (pin 3): crossed. Its wire is on unused pin 4.",
    "  door 10 lock (pin 2): shorted to ground (pin 1).",
    "  ground (pin 1): shorted to door 10 lock (pin 2).",
    "  unused pin 4: crossed. Move this wire to door 9 lamp (pin 3).",
  ]
}

test "a dead cable gets a single note" {
  expect notes_for([])
    == "  every door: cause uncertain. "
      + "No signal arrives anywhere, so the cable may be unplugged or cut through."
}

// Names, lists and bits

test "a name may be blank, and can't forge a line of the report" {
  plan = Plan([
    Wire { from: 1, to: 1, door: none, name: "" },
    Wire { from: 2, to: 2, door: 4, name: "" },
    Wire { from: 3, to: 3, door: none, name: "a\nb" },
  ])
  expect labels(plan, [1, 2, 3]) == "pin 1, door 4 (pin 2) and a\u{fffd}b (pin 3)"
}

test "a label can't forge a line of the report" {
  leg = Wire { from: 1, to: 1, door: none, name: "", splice: "a\nb" }
  expect notes_on(Plan([leg, Wire { ..leg, to: 2 }]), [1, 0, 0, 0, 0, 0, 0, 0])
    == "  pin 2: broken. Repair the leg from splice a\u{fffd}b."
}

test "a long list of pins is cut short" {
  expect labels(straight_cable(20), List.filled_by(20, at => at + 1))
    .ends_with(", door 8 lock (pin 8) and 12 more")
}

test "lists and names of every length are the plain version's" {
  var text = "from,to,door,name\n"
  for pin in 1..=40 { text.add("{pin},{pin},,{"x".repeat(pin)}\n") }
  plan = Plan(wiring.parse(text))
  for count in 1..=12 {
    for first in 1..=41 - count {
      pins = List<Pin>.filled_by(count, at => first + at)
      expect labels(plan, pins) == plain_notes.labels(plan, as_sites(pins))
    }
  }
}

test "each bit of a byte becomes its own digit" {
  for byte in 0..256 {
    expect binary_digits(u8(byte)).be_bytes()[..] == byte.to_radix(2, 8).bytes
  }
}

// Uncertain causes

test "an uncertain note shows the reading and what might cause it" {
  expect notes_for([1, 3, 4])
    == "  door 10 lock (pin 2): cause uncertain (expected 010, saw 110). "
      + "It may be a loose contact, a weak short or a fault in the tester."
}

test "an uncertain note names the other wires to look at" {
  expect notes_for([3, 0, 4]).lines() == [
    "  door 10 lock (pin 2): cause uncertain (expected 010, saw 000). "
      + "Its wire may be broken, or part of a short. Check ground (pin 1).",
    "  ground (pin 1): cause uncertain (expected 100, saw 110). It reads as a short, but "
      + "several sets of faults may fit. Check ground (pin 1) and door 10 lock (pin 2).",
  ]
  expect notes_for([2, 2, 4])
    == "  ground (pin 1): cause uncertain (expected 100, saw 010). It shares the signal for "
      + "door 10 lock (pin 2), which may be a short with a break or a crossing."
  expect notes_for([2, 0, 4]).lines() == [
    "  door 10 lock (pin 2): crossed. Its wire is on ground (pin 1).",
    "  ground (pin 1): cause uncertain (expected 100, saw 010). It has the wire for "
      + "door 10 lock (pin 2), and its own may be broken, loose or shorted.",
  ]
}

test "a bridge beside forty unplugged pins is named in its own notes" {
  plan = straight_cable(480)
  var seen = copy plan.expected
  seen[..40].fill(0)
  seen[40..43].fill(seen[40] | seen[41] | seen[42])
  note = note_on(plan, notes_on(plan, seen), each(41, 42, 43)) else panic("a wrong pin has a note")
  named = [41, 42, 43, 1, 2, 3, 4, 5].map(pin => "door {pin} lock (pin {pin})")
  expect note.ends_with("Check {named.join(", ")} and 35 more.")
}

test "however many pins are unplugged, a bridge's notes name the bridged pins first" (seed: u32) {
  var rng = random.new(seed)
  wire_count = 12 + rng.below(100)
  plan = straight_cable(wire_count)
  var pins = List<Pin>.filled_by(wire_count, at => at + 1)
  rng.shuffle(edit pins)
  bridged = pins[..2 + rng.below(10)].sorted()
  unplugged = pins[bridged.size..].first_items(rng.below(wire_count)).sorted()

  var seen = copy plan.expected, short: Signature = 0
  for pin in bridged { short |= plan.expected_at(pin) }
  for pin in bridged { seen[pin - 1] = short }
  for pin in unplugged { seen[pin - 1] = 0 }

  hidden = unplugged.filter(pin => (plan.expected_at(pin) & ~short) == 0)
  notes = notes_on(plan, seen)
  for pin in bridged {
    note = note_on(plan, notes, pin) else panic("a wrong pin has a note")
    if hidden.is_empty() and note.contains(": shorted to ") { continue }
    expect note.ends_with(" may fit. Check {plain_notes.labels(plan, as_sites(bridged + hidden))}.")
  }
}

// Wrong patterns

test "under wrong patterns, a good cable's strange readings all point to the patterns" (seed: u32) {
  var rng = random.new(seed)
  wire_count = 1 + rng.below(60)
  plan = straight_cable(wire_count)

  // The tester has the patterns of a list with some more rows at its top, in any order.
  removed = rng.below(3)
  loaded = straight_cable(wire_count + removed)
  if loaded.pattern_count != plan.pattern_count { return }  // Its lines would be damaged.
  var order = List.filled_by(plan.pattern_count, step => step)
  if rng.below(4) > 0 { rng.shuffle(edit order) }

  var seen = List.filled(plan.expected.size, u16(0))
  for at in 0..wire_count {
    for step, source in order {
      seen[at] |= ((loaded.sent[at + removed] >> source) & 1) << step
    }
  }

  notes = notes_on(plan, seen)
  for at, reading in seen {
    expect (note_on(plan, notes, at + 1) is some(note) and note.ends_with(check_patterns))
      == (reading != 0 and not plan.sent.has(reading))
  }
}

test "a lone wrong reading points to the patterns just if it's a signature that isn't sent" {
  plan = straight_cable(each(1, 4, 7, 13))
  pin = each(1, plan.expected.size)
  for bits in 0..1 << plan.pattern_count {
    reading = u16(bits)
    expect notes_on(plan, good_apart_from(plan, [(pin, reading)])).ends_with(check_patterns)
      == (reading.count_ones() == plan.sent[0].count_ones() and not plan.sent.has(reading))
  }
}

// Silent legs

test "a silent leg is broken if another reads right, even beside a short with all of its bits" {
  short = lock_1 | lock_3
  expect (short & ground) == ground
  expect spliced_notes([(1, short), (9, short), (7, 0)]).lines() == [
    "  door 1 lock (pin 1): shorted to door 3 lock (pin 9).",
    "  door 2 ground (pin 7): broken. Repair the leg from splice S2.",
    "  door 3 lock (pin 9): shorted to door 1 lock (pin 1).",
  ]
}

test "a silent leg points to its splice, if no pin could have its signal" {
  expect spliced_notes([(3, 0), (7, 0), (11, lock_1)]).lines()[0]
    == "  door 1 ground (pin 3): cause uncertain (expected 0101, saw 0000). "
      + "Its wire may be broken, or part of a short. Check splice S2."
}

// Shorts on a splice

test "an unused pin is shorted to a splice whose legs all read right" {
  expect spliced_notes([(4, ground), (16, ground)]).lines()
    == ["  unused pin 4: shorted to splice S2.", "  unused pin 16: shorted to splice S2."]
}

test "a pin that wrongly shows a splice's signature is uncertain" {
  expect spliced_notes([(7, 0), (8, ground)]).lines() == [
    "  door 2 ground (pin 7): cause uncertain (expected 0101, saw 0000). "
      + "Its wire may be broken, or part of a short. Check unused pin 8.",
    "  unused pin 8: cause uncertain (expected 0000, saw 0101). "
      + "It shares the signal for splice S2, which may be a short with a break or a crossing.",
  ]
}

test "a short on just some legs of a splice isn't a plain one" {
  short = lock_1 | ground
  expect spliced_notes([(1, short), (3, short), (7, short), (11, 0)]).lines()[0]
    == "  door 1 lock (pin 1): cause uncertain (expected 1100, saw 1101). It reads as a short, but "
      + "several sets of faults may fit. Check door 1 lock (pin 1), door 1 ground (pin 3), "
      + "door 2 ground (pin 7) and door 3 ground (pin 11)."
}

test "other notes name a splice that has its own note once, and before any pins" {
  short = lock_1 | ground
  expect spliced_notes([(1, short), (3, short), (7, short), (11, short), (9, 0)]).lines() == [
    "  splice S2: cause uncertain (expected 0101, saw 1101). "
      + "Every leg reads the same. Check the splice and its wire from controller pin 5.",
    "  door 1 lock (pin 1): cause uncertain (expected 1100, saw 1101). It reads as a short, but "
      + "several sets of faults may fit. Check splice S2, door 1 lock (pin 1) and door 3 lock (pin 9).",
    "  door 3 lock (pin 9): cause uncertain (expected 1001, saw 0000). "
      + "Its wire may be broken, or part of a short. Check door 1 lock (pin 1).",
  ]
  expect spliced_notes([(1, 0), (3, lock_1), (7, lock_1), (11, lock_1)]).lines()[1]
    == "  door 1 lock (pin 1): cause uncertain (expected 1100, saw 0000). "
      + "Its wire may be broken, or part of a short. Check splice S2."
}

// Legs with the wrong wire

test "legs that have no choice of partners are crossed, even on different doors" {
  expect spliced_notes([(2, ground), (11, supply)]).lines() == [
    "  door 1 supply (pin 2): crossed. Move this wire to door 3 ground (pin 11).",
    "  door 3 ground (pin 11): crossed. Move this wire to door 1 supply (pin 2).",
  ]
}

test "legs that have a choice are only paired on their own door" {
  expect crossed_lines(spliced_notes([(2, ground), (3, supply), (6, ground), (11, supply)])) == [
    "  door 1 supply (pin 2): crossed. Move this wire to door 1 ground (pin 3).",
    "  door 1 ground (pin 3): crossed. Move this wire to door 1 supply (pin 2).",
  ]
  expect crossed_lines(spliced_notes([(2, ground), (7, supply), (11, supply)])) == []
}

test "legs aren't paired on a blank door, or on one with another choice" {
  // Pins 2 and 3 are on this door, and so is pin 7 unless it's blank.
  (door, door_of_7) = each(("", "2"), ("1", "1"))
  wiring_text = fixtures.spliced_wiring
    .replace(",1,supply", ",{door},supply")
    .replace(",1,ground", ",{door},ground")
    .replace(",2,ground", ",{door_of_7},ground")
  expect crossed_lines(spliced_notes([(2, ground), (3, supply), (7, supply)], wiring_text)) == []
}

test "a leg isn't crossed with an ordinary wire that shows twice" {
  expect crossed_lines(spliced_notes([(1, ground), (3, lock_1), (each(7, 8), lock_1)])) == []
}

test "a leg with an ordinary wire is uncertain, though that wire is known to be on it" {
  expect spliced_notes([(1, 0), (7, lock_1)]).lines() == [
    "  door 1 lock (pin 1): crossed. Its wire is on door 2 ground (pin 7).",
    "  door 2 ground (pin 7): cause uncertain (expected 0101, saw 1100). "
      + "It has the wire for door 1 lock (pin 1), "
      + "and its own may be broken, loose, shorted or on another pin.",
  ]
}

test "if wires have only been moved, a note on where one may be allows for that" (seed: u32) {
  var rng = random.new(seed)
  plan = Plan(wiring.parse(samples.any_spliced_wiring(edit rng, 3 + rng.below(20))))
  var seen = copy plan.expected
  for _ in 0..20 {
    seen.swap(rng.below(seen.size), rng.below(seen.size))
    notes = notes_on(plan, seen)
    for note in notes.lines().filter(line => line.contains("its own may be")) {
      expect note.ends_with(", and its own may be broken, loose, shorted or on another pin.")
    }
  }
}

// Silent doors

test "a silent door isn't called broken if its wires are on other pins" {
  expect notes_on(Plan(wiring.parse(two_door_wiring)), [0, 0, 4, 0, 1, 2, 0, 0]).lines() == [
    "  door 1 lock (pin 1): crossed. Its wire is on unused pin 5.",
    "  door 1 lamp (pin 2): crossed. Its wire is on unused pin 6.",
    "  unused pin 5: crossed. Move this wire to door 1 lock (pin 1).",
    "  unused pin 6: crossed. Move this wire to door 1 lamp (pin 2).",
  ]
}

test "a silent door isn't called broken if one of its wires may be in a short" {
  expect notes_on(Plan(wiring.parse(two_door_wiring)), [0, 0, 6, 0, 0, 0, 0, 0]).lines() == [
    "  door 1 lock (pin 1): broken. Repair the wire from controller pin 1.",
    "  door 1 lamp (pin 2): cause uncertain (expected 010, saw 000). "
      + "Its wire may be broken, or part of a short. Check door 2 lock (pin 3).",
    "  door 2 lock (pin 3): cause uncertain (expected 001, saw 011). It reads as a short, but "
      + "several sets of faults may fit. Check door 2 lock (pin 3) and door 1 lamp (pin 2).",
  ]
}

test "a silent door is called broken just when none of its wires could reach any pin" {
  plan = Plan(wiring.parse(fixtures.three_door_wiring))
  for pin in [1, 8, 11] {
    for reading in 0..1 << plan.pattern_count {
      var seen = copy plan.expected
      seen[4..7].fill(0)
      seen[pin - 1] = u16(reading)
      expect notes_on(plan, seen).contains("door 2: broken.")
        == plan.expected[4..7].all(signature => (reading & signature) != signature)
    }
  }
}

test "two legs of one splice on a silent door count as two wires" {
  wiring_text = "from,to,door,name,splice\n1,1,7,,S1\n1,2,8,,S1\n1,3,7,,S1"
  expect spliced_notes([(1, 0), (3, 0)], wiring_text)
    == "  door 7: broken. All 2 wires are open, so check its plug and its branch."
}

test "the notes on silent doors among other faults are the plain version's" (
  seed: u32,
  is_spliced: Bool,
) {
  var rng = random.new(seed)
  row_count = 2 + rng.below(40)
  wiring_text = if is_spliced {
    samples.any_spliced_wiring(edit rng, row_count)
  } else {
    samples.any_wiring(edit rng, row_count)
  }

  plan = Plan(wiring.parse(wiring_text))
  weak_pins = List.filled_by(6, _ => rng.below(plan.expected.size))
  for _ in 0..20 {
    var seen = samples.any_faults(edit rng, plan, weak_pins)
    for _ in 0..=rng.below(4) { samples.unplug_any_door(edit rng, plan, edit seen) }
    expect notes_on(plan, seen)
      == plain_notes.repair_notes(plan, seen, fixtures.diagnose(plan, seen))
  }
}
