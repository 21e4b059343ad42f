// Makes up wiring lists and recordings, with the odd cases far more often than a workshop has them.
import random { Rng }
import ./plan { Plan }
import ./signatures { Signature }

const names: List<Text> = ["lock", "", "lámpa", "a sensor with a name that's longer than most"]

// The list has gaps at both ends, and its doors may be out of order or missing.
pub fn any_wiring(edit rng: Rng, wire_count: Size) -> Text {
  pin_count = wire_count + rng.below(1 + wire_count / 4)
  var from = List.filled_by(pin_count, at => at + 1), to = copy from
  rng.shuffle(edit from)
  rng.shuffle(edit to)

  is_in_order = rng.below(2) == 0
  var text = "from,to,door,name\n"
  for at in 0..wire_count {
    number = if is_in_order { to[at] / 4 } else { rng.below(12) }
    door = if is_in_order or number < 10 { "{number}" } else { "" }
    text.add("{from[at]},{to[at]},{door},{names[rng.below(names.size)]}\n")
  }

  text
}

// Up to three splices have about half of the rows. A door may have several legs of one splice, and
// a label may be on just one row.
pub fn any_spliced_wiring(edit rng: Rng, row_count: Size) -> Text {
  var from = List.filled_by(row_count + 3, at => at + 1), to = copy from
  rng.shuffle(edit from)
  rng.shuffle(edit to)

  labels = ["S2", "S10", "a splice with a label that's \u{1b}longer than most"][..1 + rng.below(3)]
  door_count = 1 + rng.below(1 + row_count / 2)
  var text = "from,to,door,name,splice\n"
  for at in 0..row_count {
    door = if rng.below(6) == 0 { "" } else { "{rng.below(door_count)}" }
    splice = rng.below(2 * labels.size)
    (source, label) = if splice < labels.size {
      (from[row_count + splice], labels[splice])
    } else {
      (from[at], "")
    }

    text.add("{source},{to[at]},{door},{names[rng.below(names.size)]},{label}\n")
  }

  text
}

// Gives the wires of two pins a fault that's on all of their legs, or on most.
fn add_splice_fault(edit rng: Rng, plan: Plan, edit seen: [Signature], a: Int, b: Int) {
  (first, second) = (plan.expected[a], plan.expected[b])
  (for_first, for_second): (Signature, Signature) = match rng.below(8) {
    0 => (0, second)
    1 => (second, 0)
    2..=4 => (second, first)
    else => (seen[a] | seen[b], seen[a] | seen[b])
  }

  is_on_all = rng.below(2) == 0
  for at, signature in plan.expected {
    if (signature == 0 and at != a and at != b) or not (is_on_all or rng.below(3) > 0) { continue }
    if signature == first {
      seen[at] = for_first
    } else if signature == second {
      seen[at] = for_second
    }
  }
}

// The faults are kept to a few pins, so that they often overlap and recur.
pub fn any_faults(edit rng: Rng, plan: Plan, weak_pins: [Int]) -> List<Signature> {
  var seen = copy plan.expected
  for _ in 0..=rng.below(4) {
    (a, b) = (weak_pins[rng.below(weak_pins.size)], weak_pins[rng.below(weak_pins.size)])
    if not plan.splices.is_empty() and rng.below(2) == 0 {
      add_splice_fault(edit rng, plan, edit seen, a, b)
      continue
    }

    end = min(a + 2 + rng.below(12), seen.size)
    match rng.below(32) {
      0..=5 => seen[a] = 0
      6..=12 => seen.swap(a, b)
      13..=19 => (seen[a], seen[b]) = (seen[a] | seen[b], seen[a] | seen[b])
      20..=22 => seen[a] = seen[b]
      23..=24 => seen[a] ^= u16(1) << rng.below(plan.pattern_count)
      25..=26 => seen[a..end].fill(0)
      27..=28 => {
        var mixture: Signature = 0
        for reading in seen[a..end] { mixture |= reading }
        seen[a..end].fill(mixture)
      }
      29 => seen[a..end].reverse()
      30 => for edit reading in seen[a..end] { reading = u16(rng.below(1 << plan.pattern_count)) }
      else => seen.fill(0)
    }
  }

  seen
}

// Picks a pin, and silences all of its door if it has one.
pub fn unplug_any_door(edit rng: Rng, plan: Plan, edit seen: [Signature]) {
  door = plan.wire_at(1 + rng.below(seen.size))?.door else return
  for at in 0..seen.size {
    if plan.wire_at(at + 1)?.door == door { seen[at] = 0 }
  }
}

// Writes a line's readings one bit at a time, each after a space.
pub fn recorded(seen: [Signature], pattern_count: Size) -> Text {
  var line = ""
  for pattern in 0..pattern_count {
    line.add(" ")
    for pins in seen.chunks(4) {
      var digit = 0
      for signature in pins { digit = 2 * digit + ((signature >> pattern) & 1) }
      line.add(digit.hex(1))
    }
  }

  line
}

// There are few enough that cables are often tested again.
fn any_serial(edit rng: Rng, line_count: Size) -> Text {
  number = rng.below(1 + line_count / 2)
  match rng.below(12) {
    0 => "Nº{number}"
    1 => "{"long".repeat(rng.below(20))}{number}"
    else => "{number}"
  }
}

const odd_bytes: List<u8> = [' ', '\t', '\r', '\n', 0x0c, 0, 0x7f, 0xff, 'g', 'A', '0', '/', ':']

// Writes the line as another tester might, or damages it, or leaves it alone.
fn vary(edit rng: Rng, take line: List<u8>) -> List<u8> {
  at = rng.below(line.size)
  odd_byte = odd_bytes[rng.below(odd_bytes.size)]
  match rng.below(32) {
    0 => line = line.upper_ascii()
    1 => line = line.replace(" ", "\t")
    2 => line = line.replace(" ", " \t ")
    3 => line.insert(0, odd_byte)
    4 | 5 => line.push(odd_byte)
    6 => line.push('\r')
    7 => line[at] = odd_byte
    8 => line.insert(at, odd_byte)
    9 => line.truncate(at)
    10 => line = line[at..].list()
    11 => line.extend(" 00")
    12 => line = [odd_byte]
    13 => line = concat(["\u{feff}", line])
    14 => line = concat([if rng.below(2) == 0 { "\u{200b}" } else { "\u{a0}" }, line])
    else => {}
  }

  line
}

pub fn any_recording(edit rng: Rng, plan: Plan, line_count: Size) -> List<u8> {
  weak_pins = List.filled_by(6, _ => rng.below(plan.expected.size))
  good = recorded(plan.expected, plan.pattern_count)
  var text = List<u8>(), lines = List<List<u8>>()
  for _ in 0..line_count {
    readings = if rng.below(2) == 0 {
      good
    } else {
      recorded(any_faults(edit rng, plan, weak_pins), plan.pattern_count)
    }

    lines.push(vary(edit rng, concat([any_serial(edit rng, line_count), readings])))
    if rng.below(8) == 0 { lines.push(lines[rng.below(lines.size)]) }
  }

  if rng.below(4) == 0 { text.extend("\u{feff}") }
  text.extend(lines.join("\n"))
  if rng.below(2) == 0 { text.push('\n') }
  text
}
