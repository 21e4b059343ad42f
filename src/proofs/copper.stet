// What a pin's reading says about the wires that reach it.
part of copper

pub proof fn shows_all_bits(plan: Plan, cable: Cable, seen: [Signature], wire: Int, pin: Int) {
  require cable.reads(plan, seen), cable.reaches(plan, wire, pin)
  claim (seen[pin] & plan.expected[wire]) == plan.expected[wire]
}

pub proof fn silent_if_cut_off(plan: Plan, cable: Cable, seen: [Signature], pin: Int) {
  require cable.reads(plan, seen), 0 <= pin < seen.size
  claim (seen[pin] == 0) == cable.is_cut_off(plan, pin)
}

pub proof fn joined_pins_read_alike(
  plan: Plan,
  cable: Cable,
  seen: [Signature],
  wire: Int,
  a: Int,
  b: Int,
) {
  require cable.reads(plan, seen), cable.reaches(plan, wire, a), cable.reaches(plan, wire, b)
  claim seen[a] == seen[b]
}

// A wire must reach a pin that shows a bit which no other wire there could have given it.
pub proof fn only_source_reaches(
  plan: Plan,
  cable: Cable,
  seen: [Signature],
  wire: Int,
  pin: Int,
  bits: Signature,
) {
  require cable.reads(plan, seen), 0 <= wire < seen.size, 0 <= pin < seen.size

  spec own = plan.expected[wire] & bits

  require own != 0, (seen[pin] & plan.expected[wire]) == plan.expected[wire]
  require every other in 0..seen.size {
    plan.expected[other] == plan.expected[wire]
      or not cable.reaches(plan, other, pin)
      or (plan.expected[other] & own) == 0
  }

  claim cable.reaches(plan, wire, pin)
}

pub proof fn is_broken(plan: Plan, seen: [Signature], pin: Int) {
  require seen.size == plan.expected.size, 0 <= pin < seen.size, seen[pin] == 0

  spec signature = plan.expected[pin]

  require signature != 0, not plan.is_spliced(signature)
  require every at in 0..seen.size {
    seen[at] == plan.expected[at] or (seen[at] & signature) != signature
  }

  claim must_be_broken(plan, seen, pin)

  prove every at in 0..seen.size { (seen[at] & signature) != signature } by {
    if seen[at] == plan.expected[at] and seen[at] != 0 {
      signatures.breaks_and_shorts_are_no_signature(
        plan.pattern_count,
        seen[at],
        seen[at],
        signature,
        0,
      )
    }
  }

  prove every cable: Cable {
    if cable.reads(plan, seen) {
      cable.is_cut_off(plan, pin)
        and every other in 0..seen.size { not cable.reaches(plan, pin, other) }
    }
  } by {
    silent_if_cut_off(plan, cable, seen, pin)
  }
}

pub proof fn is_only_on(plan: Plan, seen: [Signature], wire: Int, pin: Int) {
  require seen.size == plan.expected.size, 0 <= wire < seen.size, 0 <= pin < seen.size
  require plan.expected[wire] != 0,
    every at in 0..seen.size { (seen[at] == plan.expected[wire]) == (at == pin) }
  claim must_be_on(plan, seen, wire, pin)

  prove every cable: Cable {
    if cable.reads(plan, seen) {
      cable.is_alone_at(plan, wire, pin)
        and every other in 0..seen.size { other == pin or not cable.reaches(plan, wire, other) }
    }
  } by {
    faults_never_look_good(plan, cable, seen, wire, pin)
    prove every other in 0..seen.size { other == pin or not cable.reaches(plan, wire, other) } by {
      joined_pins_read_alike(plan, cable, seen, wire, pin, other)
    }
  }
}

pub proof fn touches_unused_pin(plan: Plan, seen: [Signature], wire: Int, pin: Int) {
  require seen.size == plan.expected.size, 0 <= wire < seen.size, 0 <= pin < seen.size
  require plan.expected[wire] != 0,
    not plan.is_spliced(plan.expected[wire]),
    plan.expected[pin] == 0
  require seen[wire] == plan.expected[wire], seen[pin] == plan.expected[wire]

  spec pins = [min(wire, pin) + 1, max(wire, pin) + 1]
  claim must_be_shorted(plan, seen, pins)

  prove every cable: Cable {
    if cable.reads(plan, seen) { cable.joins(plan, pins) }
  } by {
    faults_never_look_good(plan, cable, seen, wire, pin)
    faults_never_look_good(plan, cable, seen, wire, wire)
  }
}

pub proof fn is_broken_leg(plan: Plan, seen: [Signature], pin: Int) {
  require shows_broken_leg(plan, seen, pin)
  claim must_be_broken_leg(plan, seen, pin)

  leg = seen.find(plan.expected[pin]) else return
  prove every cable: Cable {
    if cable.reads(plan, seen) {
      cable.is_cut_off(plan, pin) and cable.feeds_only_legs(plan, pin)
    }
  } by {
    silent_if_cut_off(plan, cable, seen, pin)
    faults_never_look_good(plan, cable, seen, pin, leg)
    prove every other in 0..seen.size {
      if cable.reaches(plan, pin, other) {
        plan.expected[other] == plan.expected[pin] and cable.is_alone_at(plan, pin, other)
      }
    } by {
      joined_pins_read_alike(plan, cable, seen, pin, leg, other)
    }
  }
}

pub proof fn is_swapped(plan: Plan, seen: [Signature], a: Int, b: Int) {
  require shows_swap(plan, seen, a, b)
  claim must_be_swapped(plan, seen, a, b)

  prove every cable: Cable {
    if cable.reads(plan, seen) {
      cable.is_alone_at(plan, a, b) and cable.is_alone_at(plan, b, a)
    }
  } by {
    // Each pin shows an exact signature, so just that wire reaches it.
    faults_never_look_good(plan, cable, seen, a, b)

    // The same holds the other way around.
    faults_never_look_good(plan, cable, seen, b, a)
  }
}

// `pins` has all the legs of a splice and perhaps unused pins, and they all show its signature.
pub proof fn splice_touches_unused_pin(plan: Plan, seen: [Signature], leg: Int, pins: [Int]) {
  require seen.size == plan.expected.size, 0 <= leg < seen.size

  spec signature = plan.expected[leg]

  require signature != 0
  require every at in 0..seen.size { plan.expected[at] != signature or pins.has(at + 1) }
  require every pin in pins {
    1 <= pin <= seen.size
      and seen[pin - 1] == signature
      and (plan.expected[pin - 1] == signature or plan.expected[pin - 1] == 0)
  }

  claim must_be_shorted(plan, seen, pins)

  prove every cable: Cable {
    if cable.reads(plan, seen) { cable.joins(plan, pins) }
  } by {
    prove every pin in pins { cable.is_alone_at(plan, leg, pin - 1) } by {
      faults_never_look_good(plan, cable, seen, leg, pin - 1)
    }
  }
}

pub proof fn is_same_short(plan: Plan, seen: [Signature], pins: [Int], others: [Int]) {
  require must_be_shorted(plan, seen, pins)
  require every pin in pins { others.has(pin) }
  require every pin in others { pins.has(pin) }
  claim must_be_shorted(plan, seen, others)

  prove every cable: Cable {
    if cable.reads(plan, seen) { cable.joins(plan, others) }
  }
}
