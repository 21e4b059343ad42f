// Works out why a cable's pins read wrong.
//
// A pin shows the OR of the signatures of all the wires that reach it. Every pin here is at the
// door end, and a wire is known by its home, which is the pin that it should reach.
import ./plan { Plan }
import ./signatures { Signature }
import ./wiring { Pin }

// The pins of a short share one list, since it may hold the whole cable.
pub type Pins = Frozen<List<Pin>>

pub type Cause =
  | broken
  | wire_elsewhere(found_at: Pin)  // Nothing arrives, and its wire is on another pin.
  | wrong_wire(home: Pin)          // It has another pin's wire.
  | shorted(Pins)                  // The list includes this pin.
  | uncertain(Doubt)

pub type Doubt =
  | dead_cable  // Nothing arrives at any pin.
  | silent(may_reach: List<Pin>)  // Nothing arrives, but other pins have all of its wire's on bits.
  | displaced(home: Pin)  // It has another pin's wire, and its own is missing.
  | duplicate(home: Pin)  // It shows another wire's signature, and isn't the only pin that does.
  | mixed(suspects: Pins)  // Several wires reach it, but it isn't a plain short.
  | garbled  // No set of wires gives this reading.

pub data Finding { pin: Pin, cause: Cause }

// The wrong pins that show one reading, and the missing wires that could be part of it.
data Group { pins: Pins, suspects: Pins }

type Evidence {
  groups: Map<Signature, Group>,  // for each wrong reading that has an on bit
  is_dead: Bool,
}

fn wrong_pins(expected: [Signature], seen: [Signature]) -> List<Pin> {
  require seen.size == expected.size

  var pins = List<Pin>()
  for at in 0..seen.size {
    if seen[at] != expected[at] { pins.push(at + 1) }
  }

  pins
}

fn contains(reading: Signature, signature: Signature) -> Bool { (reading & signature) == signature }

// The bits that are on in at least one of some wires, and those that are on in exactly one.
data Coverage { any: Signature, once: Signature }

fn coverage(plan: Plan, wires: [Pin]) -> Coverage {
  var any: Signature = 0, twice: Signature = 0
  for wire in wires {
    twice |= any & plan.expected_at(wire)
    any |= plan.expected_at(wire)
  }

  Coverage { any, once: any & ~twice }
}

// Returns the suspects that the reading can't be explained without, as each is the only source of
// one of its bits.
fn essential_wires(plan: Plan, reading: Signature, suspects: [Pin]) -> List<Pin> {
  covered = coverage(plan, suspects)
  if covered.any != reading { return [] }
  suspects.filter(wire => (plan.expected_at(wire) & covered.once) != 0)
}

fn gather_evidence(plan: Plan, seen: [Signature], wrong: [Pin]) -> Evidence {
  var pins_by_reading = Map<Signature, List<Pin>>()
  for pin in wrong {
    if seen[pin - 1] != 0 { pins_by_reading.get_or_insert(seen[pin - 1], []).push(pin) }
  }

  // A wire whose exact signature arrives anywhere touches no other wire, so it isn't a suspect.
  missing =
    wrong.filter(pin => plan.is_used(pin) and not pins_by_reading.has(plan.expected_at(pin)))
  var groups = Map<Signature, Group>(), essential = Set<Pin>()
  for reading, pins in pins_by_reading {
    suspects = missing.filter(wire => contains(reading, plan.expected_at(wire)))
    essential.extend(essential_wires(plan, reading, suspects))
    groups[reading] = Group { pins: Frozen.of(pins), suspects: Frozen.of(suspects) }
  }

  // Pins that a wire joins read the same, so one that's essential to a reading is in no other.
  for reading, edit group in groups {
    own = essential_wires(plan, reading, group.suspects.value)
    group.suspects =
      Frozen.of(group.suspects.value.filter(wire => own.has(wire) or not essential.has(wire)))
  }

  Evidence { groups, is_dead: seen.all(reading => reading == 0) }
}

fn Evidence.explain_silence(self, expected: Signature) -> Cause {
  if @is_dead { return :uncertain(:dead_cable) }
  if @groups.get(expected) is some(group) and group.pins.value is [pin] {
    return :wire_elsewhere(pin)
  }

  may_reach = @groups.filter_map((reading, group) => if contains(reading, expected) {
    some(group.pins.value[0])
  } else {
    none
  })

  if may_reach.is_empty() { :broken } else { :uncertain(:silent(may_reach)) }
}

// The pin shows the exact signature of the wire that belongs on `home`.
fn Evidence.explain_other_wire(self, plan: Plan, seen: [Signature], pin: Pin, home: Pin) -> Cause {
  reading = seen[pin - 1]
  is_also_at_home = seen[home - 1] == reading
  if is_also_at_home and not plan.is_used(pin) { return :shorted(Frozen.of([home, pin].sorted())) }
  if is_also_at_home or @groups[reading].pins.value.size > 1 { return :uncertain(:duplicate(home)) }

  is_own_wire_missing = plan.is_used(pin) and not @groups.has(plan.expected_at(pin))
  if is_own_wire_missing { :uncertain(:displaced(home)) } else { :wrong_wire(home) }
}

// The reading has on bits, but isn't any one wire's signature.
fn Evidence.explain_mixture(self, plan: Plan, reading: Signature) -> Cause {
  group = @groups[reading]
  suspects = group.suspects.value
  if coverage(plan, suspects).any != reading { return :uncertain(:garbled) }

  // If a suspect isn't essential, it may be broken instead, or in a second short that reads the
  // same.
  own_wires = group.pins.value.filter(pin => plan.is_used(pin))
  is_plain_short = suspects == own_wires and essential_wires(plan, reading, suspects) == suspects
  if is_plain_short { :shorted(group.pins) } else { :uncertain(:mixed(group.suspects)) }
}

fn Evidence.explain(self, plan: Plan, seen: [Signature], pin: Pin) -> Cause {
  reading = seen[pin - 1]
  if reading == 0 { return @explain_silence(plan.expected_at(pin)) }
  if plan.home_of(reading) is some(home) { return @explain_other_wire(plan, seen, pin, home) }
  @explain_mixture(plan, reading)
}

// Returns a finding for each pin that reads wrong, in order.
pub fn diagnose(plan: Plan, seen: [Signature]) -> List<Finding> {
  require seen.size == plan.expected.size

  wrong = wrong_pins(plan.expected, seen)
  evidence = gather_evidence(plan, seen, wrong)
  wrong.map(pin => Finding { pin, cause: evidence.explain(plan, seen, pin) })
}
