// Works out why a cable's pins read wrong.
//
// A pin shows the OR of the signatures of all the wires that reach it. Every pin here is at the
// door end, and a wire is known by its home, which is the pin that it should reach.
import masks
import ./plan { Plan }
import ./signatures { Signature }
import ./wiring { Pin }

// Stands for a list of pins, which `Diagnosis.pins` returns. The pins of a short share one list,
// since it may hold the whole cable.
pub type Pins { start: Size, end: Size }

pub type Cause =
  | broken
  | wire_elsewhere(found_at: Pin)  // Nothing arrives, and its wire is on another pin.
  | wrong_wire(home: Pin)          // It has another pin's wire.
  | shorted(Pins)                  // The list includes this pin.
  | uncertain(Doubt)

pub type Doubt =
  | dead_cable               // Nothing arrives at any pin.
  | silent(may_reach: Pins)  // Nothing arrives, but other pins have all of its wire's on bits.
  | displaced(home: Pin)     // It has another pin's wire, and its own is missing.
  | duplicate(home: Pin)     // It shows another wire's signature, and isn't the only pin that does.
  | mixed(suspects: Pins)    // Several wires reach it, but it isn't a plain short.
  | garbled                  // No set of wires gives this reading.

pub data Finding { pin: Pin, cause: Cause }

// The wrong pins that show one reading, other than silence.
data Group { reading: Signature, first_pin: Pin, pin_count: Size, mixture: Size? }

// A reading that has on bits, but isn't any one wire's signature.
data Mixture {
  reading: Signature,
  used_pins: Size = 0,
  telling_bits: Signature = 0,  // The reading can't be explained without a wire that has one.
  cause: Cause = :uncertain(:garbled),
}

// A wire whose exact signature arrives nowhere. Any other touches no second wire.
data MissingWire { home: Pin, signature: Signature, is_essential: Bool = false }

// The findings for one cable. Its lists are reused for the next, so it seldom allocates.
pub type Diagnosis {
  pub readonly findings: List<Finding> = [],
  listed_pins: List<Pin> = [],
  wrong: List<Pin> = [],
  groups: List<Group> = [],
  group_numbers: List<u16>,  // for each possible reading, counting from 1, or 0 if it has none
  mixtures: List<Mixture> = [],
  missing: List<MissingWire> = [],
}

pub fn Diagnosis.new(plan: Plan) -> Diagnosis {
  Diagnosis { group_numbers: List.filled(1 << plan.pattern_count, u16(0)) }
}

pub fn Diagnosis.pins(self, pins: Pins) -> [Pin] { @listed_pins[pins.start..pins.end] }

fn Diagnosis.listed_since(self, start: Size) -> Pins { Pins { start, end: @listed_pins.size } }

// Whether `pins` has just those of the first `count` pins that read wrong, in order.
spec fn lists_wrong_pins(
  expected: [Signature],
  seen: [Signature],
  pins: [Pin],
  count: Int,
) -> Bool {
  count <= seen.size
    and count <= expected.size
    and (every pin in pins { pin <= count and seen[pin - 1] != expected[pin - 1] })
    and (every at in 0..count {
      if seen[at] != expected[at] { pins.has(at + 1) }
    })
    and every i in 1..pins.size { pins[i - 1] < pins[i] }
}

simd fn find_wrong_pins(expected: [Signature], seen: [Signature], edit pins: List<Pin>) {
  require seen.size == expected.size
  claim lists_wrong_pins(expected, seen, pins, seen.size)

  pins.clear()
  var first: Size = 0
  while first + 32 <= seen.size {
    invariant lists_wrong_pins(expected, seen, pins, first)

    var differing = u64(masks.bitmask_x32(k => seen[first + k] != expected[first + k]))
    spec var from = 0
    while differing != 0 {
      invariant 0 <= from <= 32
      invariant every k in 0..64 {
        has_bit(differing, k) == (from <= k < 32 and seen[first + k] != expected[first + k])
      }

      invariant lists_wrong_pins(expected, seen, pins, first + from)

      lane = masks.first_set_bit(differing)
      pins.push(first + lane + 1)
      spec from = lane + 1
      differing = masks.clear_first_set_bit(differing)
    }

    first += 32
  }

  for at in first..seen.size {
    if seen[at] != expected[at] { pins.push(at + 1) }
  }
}

fn contains(reading: Signature, signature: Signature) -> Bool { (reading & signature) == signature }

// The bits that are on in at least one of some wires, and those that are on in at least two.
data Coverage { any: Signature = 0, twice: Signature = 0 }

fn Coverage.add(edit self, signature: Signature) {
  @twice |= @any & signature
  @any |= signature
}

fn Coverage.once(self) -> Signature { @any & ~@twice }

fn Diagnosis.is_shown(self, reading: Signature) -> Bool { @group_numbers[reading] != 0 }

fn Diagnosis.group_of(self, reading: Signature) -> read Group {
  @groups[Int(@group_numbers[reading]) - 1]
}

fn Diagnosis.group_wrong_pins(edit self, plan: Plan, seen: [Signature]) {
  for group in @groups { @group_numbers[group.reading] = 0 }
  @groups.clear()
  @mixtures.clear()
  for pin in @wrong {
    reading = seen[pin - 1]
    if reading == 0 { continue }
    if not @is_shown(reading) {
      mixture = if plan.home_of(reading) is none { some(@mixtures.size) } else { none }
      if mixture is not none { @mixtures.push(Mixture { reading }) }
      @groups.push(Group { reading, first_pin: pin, pin_count: 0, mixture })
      @group_numbers[reading] = u16(@groups.size)
    }

    edit group = @groups[Int(@group_numbers[reading]) - 1]
    group.pin_count += 1
    if group.mixture is some(at) { @mixtures[at].used_pins += Int(plan.is_used(pin)) }
  }
}

// A wire is essential to a mixture if it's the only source of one of its bits.
fn find_essential_wires(edit mixture: Mixture, edit missing: [MissingWire]) {
  var covered = Coverage {}
  for wire in missing {
    covered.add(if contains(mixture.reading, wire.signature) { wire.signature } else { 0 })
  }

  if covered.any != mixture.reading { return }
  mixture.telling_bits = covered.once()
  for edit wire in missing {
    wire.is_essential |= contains(mixture.reading, wire.signature)
      & ((wire.signature & mixture.telling_bits) != 0)
  }
}

fn Diagnosis.explain_mixture(edit self, plan: Plan, seen: [Signature], mixture: Mixture) -> Cause {
  start = @listed_pins.size
  var covered = Coverage {}
  for wire in @missing {
    // Pins that a wire joins read the same, so one that's essential to a reading is in no other.
    is_free = ((wire.signature & mixture.telling_bits) != 0) | (not wire.is_essential)
    if contains(mixture.reading, wire.signature) & is_free {
      @listed_pins.push(wire.home)
      covered.add(wire.signature)
    }
  }

  if covered.any != mixture.reading { return :uncertain(:garbled) }

  // If a suspect isn't essential, it may be broken instead, or in a second short that reads the
  // same.
  suspects = @listed_pins[start..]
  is_plain_short = suspects.size == mixture.used_pins
    and suspects.all(
      wire => seen[wire - 1] == mixture.reading and (plan.expected_at(wire) & covered.once()) != 0
    )
  if not is_plain_short { return :uncertain(:mixed(@listed_since(start))) }

  if @group_of(mixture.reading).pin_count > mixture.used_pins {
    // The short takes in unused pins too.
    @listed_pins.truncate(start)
    for pin in @wrong {
      if seen[pin - 1] == mixture.reading { @listed_pins.push(pin) }
    }
  }

  :shorted(@listed_since(start))
}

fn Diagnosis.explain_mixtures(edit self, plan: Plan, seen: [Signature]) {
  @missing.clear()
  for home in @wrong {
    signature = plan.expected_at(home)
    if signature != 0 and not @is_shown(signature) {
      @missing.push(MissingWire { home, signature })
    }
  }

  for edit mixture in @mixtures { find_essential_wires(edit mixture, edit @missing) }
  for at in 0..@mixtures.size {
    @mixtures[at].cause = @explain_mixture(plan, seen, @mixtures[at])
  }
}

fn Diagnosis.explain_silence(edit self, expected: Signature) -> Cause {
  if @is_shown(expected) and @group_of(expected).pin_count == 1 {
    return :wire_elsewhere(@group_of(expected).first_pin)
  }

  start = @listed_pins.size
  for group in @groups {
    if contains(group.reading, expected) { @listed_pins.push(group.first_pin) }
  }

  if @listed_pins.size == start { :broken } else { :uncertain(:silent(@listed_since(start))) }
}

// The pin shows the exact signature of the wire that belongs on `home`.
fn Diagnosis.explain_other_wire(
  edit self,
  plan: Plan,
  seen: [Signature],
  pin: Pin,
  home: Pin,
) -> Cause {
  reading = seen[pin - 1]
  is_also_at_home = seen[home - 1] == reading
  if is_also_at_home and not plan.is_used(pin) {
    start = @listed_pins.size
    @listed_pins.extend([min(home, pin), max(home, pin)])
    return :shorted(@listed_since(start))
  }

  if is_also_at_home or @group_of(reading).pin_count > 1 { return :uncertain(:duplicate(home)) }

  is_own_wire_missing = plan.is_used(pin) and not @is_shown(plan.expected_at(pin))
  if is_own_wire_missing { :uncertain(:displaced(home)) } else { :wrong_wire(home) }
}

fn Diagnosis.explain(edit self, plan: Plan, seen: [Signature], pin: Pin) -> Cause {
  reading = seen[pin - 1]
  if reading == 0 { return @explain_silence(plan.expected_at(pin)) }
  if plan.home_of(reading) is some(home) { return @explain_other_wire(plan, seen, pin, home) }
  @mixtures[@group_of(reading).mixture else panic("a reading with no home is a mixture")].cause
}

// Replaces the findings with one for each pin that reads wrong, in order.
pub fn Diagnosis.diagnose(edit self, plan: Plan, seen: [Signature]) {
  require seen.size == plan.expected.size
  claim every finding in @findings {
    finding.pin <= seen.size and seen[finding.pin - 1] != plan.expected[finding.pin - 1]
  }

  claim every at in 0..seen.size {
    if seen[at] != plan.expected[at] {
      any finding in @findings { finding.pin == at + 1 }
    }
  }

  claim every i in 1..@findings.size { @findings[i - 1].pin < @findings[i].pin }

  find_wrong_pins(plan.expected, seen, edit @wrong)
  @listed_pins.clear()
  @group_wrong_pins(plan, seen)
  if not @mixtures.is_empty() { @explain_mixtures(plan, seen) }

  is_dead = @groups.is_empty() and @wrong.size == plan.wire_count()
  @findings.clear()
  for at in 0..@wrong.size {
    pin = @wrong[at]
    cause = if is_dead { Cause.uncertain(:dead_cable) } else { @explain(plan, seen, pin) }
    @findings.push(Finding { pin, cause })
  }
}

pub fn Diagnosis.cause_at(self, pin: Pin) -> Cause? {
  finding = try @findings.get(@findings.partition_point(each => each.pin < pin))
  if finding.pin == pin { finding.cause } else { none }
}

pub fn Diagnosis.is_dead(self) -> Bool { @findings.first()?.cause is some(:uncertain(:dead_cable)) }
