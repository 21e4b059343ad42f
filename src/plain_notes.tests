// The plain wording of repair notes, which the program's own has to agree with.
import printf
import ./plain_diagnosis { Doubt, Finding, Site }
import ./plan { Plan }
import ./signatures { Signature }
import ./wiring { Door, Pin }

// A longer list is cut short. Otherwise a short across the whole cable would repeat it in every
// note.
const max_listed_pins = 8

// Splices come first, by controller pin, and pins that belong to no door come last.
pub fn door_order(plan: Plan, site: Site) -> (Int, Int, Int) {
  if site < 0 { return (0, 0, -site) }
  if plan.wire_at(site)?.door is some(door) { (1, door, site) } else { (2, 0, site) }
}

// Returns the first pin at the door end that this controller pin should reach.
fn first_leg(plan: Plan, from: Pin) -> Pin {
  1 + (plan.expected.find(plan.sent[from - 1]) else panic("a splice has legs"))
}

fn is_leg(plan: Plan, pin: Pin) -> Bool {
  plan.expected.count(other => other == plan.expected_at(pin)) > 1
}

fn splice_label(plan: Plan, from: Pin) -> Text {
  leg = plan.wire_at(first_leg(plan, from)) else panic("a leg has a row")
  "splice {printf.replace_control_chars(leg.splice)}"
}

fn label(plan: Plan, pin: Site) -> Text {
  if pin < 0 { return splice_label(plan, -pin) }
  wire = plan.wire_at(pin) else return "unused pin {pin}"
  name = printf.replace_control_chars(wire.name)
  title = if wire.door is some(door) { "door {door} {name}" } else { name }
  if title.is_empty() { "pin {pin}" } else { "{title.trim_end()} (pin {pin})" }
}

pub fn labels(plan: Plan, pins: [Site]) -> Text {
  var items = pins.first_items(max_listed_pins).map(pin => label(plan, pin))
  if pins.size > max_listed_pins { items.push("{pins.size - max_listed_pins} more") }

  last = items.pop() else panic("a note names at least one pin")
  if items.is_empty() { last } else { "{items.join(", ")} and {last}" }
}

// The first pattern's bit is on the left.
fn bits(plan: Plan, signature: Signature) -> Text {
  var text = ""
  for step in 0..plan.pattern_count {
    text.push(if ((signature >> step) & 1) == 1 { '1' } else { '0' })
  }

  text
}

fn possible_causes(plan: Plan, site: Site, doubt: Doubt) -> Text {
  match doubt {
    :dead_cable => "No signal arrives anywhere, so the cable may be unplugged or cut through."
    :silent(pins) => "Its wire may be broken, or part of a short. Check {labels(plan, pins)}."
    :displaced_leg(home) => "It has the wire for {label(plan, home)}, and its own may be broken, loose, shorted or on another pin."
    :displaced(home) =>
      "It has the wire for {label(plan, home)}, and its own may be broken, loose or shorted."
    :duplicate(home) => "It shares the signal for {label(plan, home)}, which may be a short with a break or a crossing."
    :mixed(suspects) => "It reads as a short, but several sets of faults may fit. Check {labels(plan, suspects.value)}."
    :legs_alike =>
      "Every leg reads the same. Check the splice and its wire from controller pin {-site}."
    :unsent_signature => "No wire is sent this signature, so check that the tester has this list's patterns, in order, before any repair."
    :garbled => "It may be a loose contact, a weak short or a fault in the tester."
  }
}

fn note(plan: Plan, finding: Finding, seen: [Signature]) -> Text {
  site = finding.pin
  pin = if site < 0 { first_leg(plan, -site) } else { Pin(site) }
  match finding.cause {
    :broken => {
      wire = plan.wire_at(pin) else panic("an unused pin has no wire to break")
      if is_leg(plan, pin) {
        "broken. Repair the leg from {splice_label(plan, wire.from)}."
      } else {
        "broken. Repair the wire from controller pin {wire.from}."
      }
    }
    :wire_elsewhere(found_at) => "crossed. Its wire is on {label(plan, found_at)}."
    :wrong_wire(home) => "crossed. Move this wire to {label(plan, home)}."
    :shorted(pins) => "shorted to {labels(plan, pins.value.filter(other => other != site))}."
    :uncertain(doubt) => {
      comparison = "expected {bits(plan, plan.expected_at(pin))}, saw {bits(plan, seen[pin - 1])}"
      "cause uncertain ({comparison}). {possible_causes(plan, site, doubt)}"
    }
  }
}

fn pins_of_door(plan: Plan, door: Door) -> List<Pin> {
  pins = List<Pin>.filled_by(plan.expected.size, at => at + 1)
  pins.filter(pin => plan.wire_at(pin)?.door == door)
}

fn share_one_note(plan: Plan, seen: [Signature], findings: [Finding], pins: [Pin]) -> Bool {
  if pins.size == 1 or pins.any(pin => seen[pin - 1] != 0) { return false }

  splices = pins.map(pin => plain_diagnosis.splice_with(plan, pin))
  has_noted_splice = findings.any(finding => splices.has(finding.pin))
  may_not_be_open =
    pins.any(pin => findings.any(finding => finding.pin == pin and finding.cause is not :broken))
  not has_noted_splice and not may_not_be_open
}

// Returns an indented line for each note, in the order of the doors.
pub fn repair_notes(plan: Plan, seen: [Signature], take findings: List<Finding>) -> Text {
  if findings.any(finding => finding.cause is :uncertain(:dead_cable)) {
    return "  every door: cause uncertain. {possible_causes(plan, 0, :dead_cable)}"
  }

  findings.sort_by(finding => door_order(plan, finding.pin))
  var lines = List<Text>()
  for finding in findings {
    if Pin.of(finding.pin) is some(pin)
        and seen[pin - 1] == 0
        and plan.wire_at(pin)?.door is some(door) {
      pins = pins_of_door(plan, door)
      if share_one_note(plan, seen, findings, pins) {
        advice = "All {pins.size} wires are open, so check its plug and its branch."
        lines.push_unique("  door {door}: broken. {advice}")
        continue
      }
    }

    lines.push("  {label(plan, finding.pin)}: {note(plan, finding, seen)}")
  }

  lines.join("\n")
}
