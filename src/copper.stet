// A model of the cable itself, for claims about what its readings mean. None of it is compiled.
//
// Pins count from 0 here, and are at the door end. A wire is known by its home, which is the pin
// that it should reach, and it's sent the signature that the plan expects there (`Plan.is_for`). A
// splice is one wire, and is known by any of its legs.
part proofs/copper

import ./plan { Plan }
import ./signatures { Signature, is_balanced, max_patterns }

// Each wire's controller end, and each pin, has the number of its net. Those on the same net are
// connected. Any mix of breaks, crossings and shorts is one of these. `wire_nets` goes by
// signature.
pub spec data Cable { wire_nets: List<Int>, pin_nets: List<Int> }

pub spec fn Cable.reaches(self, plan: Plan, wire: Int, pin: Int) -> Bool {
  0 <= wire < plan.expected.size
    and 0 <= pin < @pin_nets.size
    and 0 < plan.expected[wire] < @wire_nets.size
    and @wire_nets[plan.expected[wire]] == @pin_nets[pin]
}

// A pin reads on in a pattern if any wire that reaches it is on, and otherwise it reads off.
pub spec fn Cable.reads(self, plan: Plan, seen: [Signature]) -> Bool {
  seen.size == plan.expected.size
    and @wire_nets.size == 1 << max_patterns
    and @pin_nets.size == seen.size
    and every pin in 0..seen.size {
      every step in 0..max_patterns {
        has_bit(seen[pin], step) == any wire in 0..seen.size {
          @reaches(plan, wire, pin) and has_bit(plan.expected[wire], step)
        }
      }
    }
}

// This wire reaches the pin, and no other does.
pub spec fn Cable.is_alone_at(self, plan: Plan, wire: Int, pin: Int) -> Bool {
  @reaches(plan, wire, pin) and every other in 0..plan.expected.size {
    plan.expected[other] == plan.expected[wire] or not @reaches(plan, other, pin)
  }
}

pub spec fn Cable.is_cut_off(self, plan: Plan, pin: Int) -> Bool {
  every wire in 0..plan.expected.size { not @reaches(plan, wire, pin) }
}

// Whatever else is wrong with a cable, a pin only shows a wire's signature if just that wire
// reaches it. So neither a break nor a short looks like a good wire.
pub proof fn faults_never_look_good(
  plan: Plan,
  cable: Cable,
  seen: [Signature],
  wire: Int,
  pin: Int,
) {
  require cable.reads(plan, seen), 0 <= wire < seen.size, 0 <= pin < seen.size
  require plan.expected[wire] != 0, seen[pin] == plan.expected[wire]
  claim cable.is_alone_at(plan, wire, pin)

  prove every other in 0..seen.size {
    plan.expected[other] == plan.expected[wire] or not cable.reaches(plan, other, pin)
  } by {
    // The pin would have all the on bits of a second wire, and no signature contains another.
    shows_all_bits(plan, cable, seen, other, pin)
    signatures.breaks_and_shorts_are_no_signature(
      plan.pattern_count,
      seen[pin],
      plan.expected[wire],
      plan.expected[other],
      0,
    )
  }

  // Some wire does reach the pin, or it would be silent.
  silent_if_cut_off(plan, cable, seen, pin)
}

// A cable that passes has each wire on its own pins and no other, and none on an unused pin.
pub proof fn only_good_cables_pass(plan: Plan, cable: Cable, seen: [Signature]) {
  require cable.reads(plan, seen), plan.passes(seen)
  claim every pin in 0..seen.size {
    if plan.expected[pin] == 0 {
      cable.is_cut_off(plan, pin)
    } else {
      cable.is_alone_at(plan, pin, pin)
    }
  } by {
    if plan.expected[pin] != 0 { faults_never_look_good(plan, cable, seen, pin, pin) }
  }
}

// And a cable that's wired that way does read as expected.
pub proof fn good_cables_pass(plan: Plan) {
  spec wire_nets = range_list(0, 1 << max_patterns)
  spec pin_nets = plan.expected.map(signature => Int(signature))
  claim Cable { wire_nets, pin_nets }.reads(plan, plan.expected)
}

// A single stray bit can give readings that no Cable has, and anything is then true of "every cable
// that reads this way". So each cause also needs one of these signs in the readings.

// The pin is silent, and no pin has all of its wire's on bits.
pub spec fn shows_break(plan: Plan, seen: [Signature], pin: Int) -> Bool {
  0 <= pin < min(seen.size, plan.expected.size)
    and seen[pin] == 0
    and every reading in seen { (reading & plan.expected[pin]) != plan.expected[pin] }
}

// The leg is silent, and its splice's signature shows on another leg and on nothing but legs.
pub spec fn shows_broken_leg(plan: Plan, seen: [Signature], pin: Int) -> Bool {
  0 <= pin < seen.size
    and seen.size == plan.expected.size
    and seen[pin] == 0
    and plan.expected[pin] != 0
    and seen.has(plan.expected[pin])
    and every at in 0..seen.size {
      seen[at] != plan.expected[pin] or seen[at] == plan.expected[at]
    }
}

// Each of these pins shows the exact signature of the other's wire.
pub spec fn shows_swap(plan: Plan, seen: [Signature], a: Int, b: Int) -> Bool {
  0 <= min(a, b)
    and max(a, b) < min(seen.size, plan.expected.size)
    and seen[a] != 0
    and seen[b] != 0
    and seen[a] != seen[b]
    and seen[a] == plan.expected[b]
    and seen[b] == plan.expected[a]
}

// This pin shows the wire's exact signature, and no other pin does.
pub spec fn shows_only_on(plan: Plan, seen: [Signature], wire: Int, pin: Int) -> Bool {
  0 <= wire < plan.expected.size
    and 0 <= pin < seen.size
    and plan.expected[wire] != 0
    and every at in 0..seen.size { (seen[at] == plan.expected[wire]) == (at == pin) }
}

// Each of these pins is on in just the patterns that any of their wires is. They count from 1.
pub spec fn shows_short(plan: Plan, seen: [Signature], pins: [Int]) -> Bool {
  (every pin in pins { 1 <= pin <= min(seen.size, plan.expected.size) }) and every pin in pins {
    every step in 0..max_patterns { has_bit(seen[pin - 1], step) == is_any_on(plan, pins, step) }
  }
}

pub spec fn is_any_on(plan: Plan, homes: [Int], step: Int) -> Bool {
  any home in homes {
    1 <= home <= plan.expected.size and has_bit(plan.expected[home - 1], step)
  }
}

// Every cable that reads this way has nothing on this pin, and the pin's own wire reaches no pin.
pub spec fn must_be_broken(plan: Plan, seen: [Signature], pin: Int) -> Bool {
  opaque
  shows_break(plan, seen, pin) and every cable: Cable {
    if cable.reads(plan, seen) {
      cable.is_cut_off(plan, pin)
        and every other in 0..seen.size { not cable.reaches(plan, pin, other) }
    }
  }
}

// Every cable that reads this way has nothing on this leg. Its splice reaches some other legs and
// no other pin, and touches no other wire there.
pub spec fn must_be_broken_leg(plan: Plan, seen: [Signature], pin: Int) -> Bool {
  opaque
  shows_broken_leg(plan, seen, pin) and every cable: Cable {
    if cable.reads(plan, seen) {
      cable.is_cut_off(plan, pin) and cable.feeds_only_legs(plan, pin)
    }
  }
}

pub spec fn Cable.feeds_only_legs(self, plan: Plan, wire: Int) -> Bool {
  (any pin in 0..plan.expected.size { @reaches(plan, wire, pin) })
    and every pin in 0..plan.expected.size {
      if @reaches(plan, wire, pin) {
        plan.expected[pin] == plan.expected[wire] and @is_alone_at(plan, wire, pin)
      }
    }
}

// Every cable that reads this way has just the wire for each of these pins on the other.
pub spec fn must_be_swapped(plan: Plan, seen: [Signature], a: Int, b: Int) -> Bool {
  opaque
  shows_swap(plan, seen, a, b) and every cable: Cable {
    if cable.reads(plan, seen) {
      cable.is_alone_at(plan, a, b) and cable.is_alone_at(plan, b, a)
    }
  }
}

// Every cable that reads this way has just this wire on this pin, and has it on no other.
pub spec fn must_be_on(plan: Plan, seen: [Signature], wire: Int, pin: Int) -> Bool {
  opaque
  shows_only_on(plan, seen, wire, pin) and every cable: Cable {
    if cable.reads(plan, seen) {
      cable.is_alone_at(plan, wire, pin)
        and every other in 0..seen.size { other == pin or not cable.reaches(plan, wire, other) }
    }
  }
}

// In every cable that reads this way, each of these pins is reached by all of their wires, and by
// no other. They count from 1, as in a finding.
pub spec fn must_be_shorted(plan: Plan, seen: [Signature], pins: [Int]) -> Bool {
  opaque
  shows_short(plan, seen, pins) and every cable: Cable {
    if cable.reads(plan, seen) { cable.joins(plan, pins) }
  }
}

pub spec fn Cable.joins(self, plan: Plan, pins: [Int]) -> Bool {
  every pin in pins {
    every wire in 0..plan.expected.size {
      @reaches(plan, wire, pin - 1) == (plan.expected[wire] != 0 and pins.has(wire + 1))
    }
  }
}
