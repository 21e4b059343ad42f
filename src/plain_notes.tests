// The plain wording of repair notes, which the program's own has to agree with.
import printf
import ./plain_diagnosis { Doubt, Finding, Site }
import ./plan { Plan }
import ./signatures { Signature }
import ./wiring { Door, Pin }

// A longer list is cut short. Otherwise a short across the whole cable would repeat it in every
// note.
const max_listed_sites = 8

// Splices come first, by controller pin, and pins that belong to no door come last.
pub fn door_order(plan: Plan, site: Site) -> (Int, Int, Int) {
  match site {
    :splice(from) => (0, 0, from)
    :pin(pin) => if plan.wire_at(pin)?.door is some(door) { (1, door, pin) } else { (2, 0, pin) }
  }
}

fn is_leg(plan: Plan, pin: Pin) -> Bool {
  plan.expected.count(other => other == plan.expected_at(pin)) > 1
}

fn splice_label(plan: Plan, leg: Pin) -> Text {
  wire = plan.wire_at(leg) else panic("a leg has a row")
  "splice {printf.replace_control_chars(wire.splice)}"
}

fn pin_label(plan: Plan, pin: Pin) -> Text {
  wire = plan.wire_at(pin) else return "unused pin {pin}"
  name = printf.replace_control_chars(wire.name)
  title = if wire.door is some(door) { "door {door} {name}" } else { name }
  if title.is_empty() { "pin {pin}" } else { "{title.trim_end()} (pin {pin})" }
}

fn label(plan: Plan, site: Site) -> Text {
  if site is :pin(pin) { pin_label(plan, pin) } else { splice_label(plan, site.first_pin(plan)) }
}

pub fn labels(plan: Plan, sites: [Site]) -> Text {
  var items = sites.first_items(max_listed_sites).map(site => label(plan, site))
  if sites.size > max_listed_sites { items.push("{sites.size - max_listed_sites} more") }

  last = items.pop() else panic("a note names at least one site")
  if items.is_empty() { last } else { "{items.join(", ")} and {last}" }
}

// The first pattern's bit is on the left.
fn bits(plan: Plan, signature: Signature) -> Text {
  var text = ""
  for step in 0..plan.pattern_count {
    text.push(if ((signature >> step) & 1) == 1 { '1' } else { '0' })
  }

  text
}

const dead_cable_causes =
  "No signal arrives anywhere, so the cable may be unplugged or cut through."

fn possible_causes(plan: Plan, site: Site, doubt: Doubt) -> Text {
  match doubt {
    :dead_cable => dead_cable_causes
    :silent(sites) => "Its wire may be broken, or part of a short. Check {labels(plan, sites)}."
    :displaced_leg(home) => "It has the wire for {pin_label(plan, home)}, and its own may be broken, loose, shorted or on another pin."
    :displaced(home) =>
      "It has the wire for {pin_label(plan, home)}, and its own may be broken, loose or shorted."
    :duplicate(home) => "It shares the signal for {label(plan, home)}, which may be a short with a break or a crossing."
    :mixed(suspects) =>
      "It reads as a short, but several sets of faults may fit. Check {labels(plan, suspects)}."
    :legs_alike =>
      "Every leg reads the same. Check the splice and its wire from controller pin {site.number()}."
    :unsent_signature => "No wire is sent this signature, so check that the tester has this list's patterns, in order, before any repair."
    :garbled => "It may be a loose contact, a weak short or a fault in the tester."
  }
}

fn note(plan: Plan, finding: Finding, seen: [Signature]) -> Text {
  site = finding.site
  pin = site.first_pin(plan)
  match finding.cause {
    :broken => {
      wire = plan.wire_at(pin) else panic("an unused pin has no wire to break")
      if is_leg(plan, pin) {
        "broken. Repair the leg from {splice_label(plan, pin)}."
      } else {
        "broken. Repair the wire from controller pin {wire.from}."
      }
    }
    :wire_elsewhere(found_at) => "crossed. Its wire is on {pin_label(plan, found_at)}."
    :wrong_wire(home) => "crossed. Move this wire to {pin_label(plan, home)}."
    :shorted(sites) => "shorted to {labels(plan, sites.filter(other => other != site))}."
    :uncertain(doubt) => {
      comparison = "expected {bits(plan, plan.expected_at(pin))}, saw {bits(plan, seen[pin - 1])}"
      "cause uncertain ({comparison}). {possible_causes(plan, site, doubt)}"
    }
  }
}

fn pins_of_door(plan: Plan, door: Door) -> List<Pin> {
  pins = List<Pin>.filled_by(plan.expected.size, at => at + 1)
  pins.filter(pin => plan.wire_at(pin)?.door == door)
}

fn share_one_note(plan: Plan, seen: [Signature], findings: [Finding], pins: [Pin]) -> Bool {
  if pins.size == 1 or pins.any(pin => seen[pin - 1] != 0) { return false }

  splices = pins.map(pin => plain_diagnosis.splice_with(plan, pin))
  has_noted_splice = findings.any(finding => splices.has(finding.site))
  may_not_be_open = pins.any(
    pin => findings.any(finding => finding.site == :pin(pin) and finding.cause is not :broken)
  )
  not has_noted_splice and not may_not_be_open
}

// Returns an indented line for each note, in the order of the doors.
pub fn repair_notes(plan: Plan, seen: [Signature], take findings: List<Finding>) -> Text {
  if findings.any(finding => finding.cause is :uncertain(:dead_cable)) {
    return "  every door: cause uncertain. {dead_cable_causes}"
  }

  findings.sort_by(finding => door_order(plan, finding.site))
  var lines = List<Text>()
  for finding in findings {
    if finding.site is :pin(pin) and seen[pin - 1] == 0 and plan.wire_at(pin)?.door is some(door) {
      pins = pins_of_door(plan, door)
      if share_one_note(plan, seen, findings, pins) {
        advice = "All {pins.size} wires are open, so check its plug and its branch."
        lines.push_unique("  door {door}: broken. {advice}")
        continue
      }
    }

    lines.push("  {label(plan, finding.site)}: {note(plan, finding, seen)}")
  }

  lines.join("\n")
}
