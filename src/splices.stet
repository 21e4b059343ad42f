// Looks at the legs of a splice together, and pairs up legs with the pins that they're crossed
// with.
import ./plan { Plan, Splice }
import ./signatures { Signature }
import ./wiring { Door, Pin }

// How the legs of a splice read.
pub table Legs | has_right_leg: Bool {
  all_right    | true
  some_right   | true
  all_wrong    | false  // They don't all read the same.
  wrong_alike  | false
}

pub spec fn Legs.are_true_of(self, splice: Splice, seen: [Signature]) -> Bool {
  splice.legs.size > 0
    and (every leg in splice.legs { leg <= seen.size })
    and @has_right_leg == (any leg in splice.legs { seen[leg - 1] == splice.signature })
    and (self is :all_right | :wrong_alike)
      == every leg in splice.legs { seen[leg - 1] == seen[splice.legs[0] - 1] }
}

pub fn read_legs(splice: Splice, seen: [Signature]) -> Legs {
  proved require splice.legs.size > 0, every leg in splice.legs { leg <= seen.size }
  claim result.are_true_of(splice, seen)

  first = seen[splice.legs[0] - 1]
  if splice.legs.all(leg => seen[leg - 1] == first) {
    if first == splice.signature { :all_right } else { :wrong_alike }
  } else if splice.legs.any(leg => seen[leg - 1] == splice.signature) {
    :some_right
  } else {
    :all_wrong
  }
}

// With no door, it stands for the whole cable.
data Mismatch { expected: Signature, reading: Signature, door: Door? }

// The pins that may be in a swap. A mismatch that several of them have has none.
pub type Swaps { only_pins: Map<Mismatch, Pin?> = Map() }

// Whether this used pin shows a splice's signature, or else is the only wrong pin with its reading.
pub spec fn can_swap(plan: Plan, seen: [Signature], pin: Int) -> Bool {
  1 <= pin <= seen.size
    and seen.size == plan.expected.size
    and plan.expected[pin - 1] != 0
    and (plan.is_spliced(seen[pin - 1]) or every at in 0..seen.size {
      at == pin - 1 or seen[at] != seen[pin - 1] or seen[at] == plan.expected[at]
    })
}

// Whether the pins that were added are all from this cable.
pub spec fn Swaps.are_for(self, plan: Plan, seen: [Signature]) -> Bool {
  every mismatch, only_pin in @only_pins {
    if only_pin is some(pin) {
      can_swap(plan, seen, pin)
        and mismatch.expected == plan.expected[pin - 1]
        and mismatch.reading == seen[pin - 1]
    }
  }
}

pub fn Swaps.new() -> Swaps { Swaps {} }

pub fn Swaps.clear(edit self) { @only_pins.clear() }

fn Swaps.note(edit self, mismatch: Mismatch, pin: Pin) {
  @only_pins[mismatch] = if @only_pins.has(mismatch) { none } else { some(pin) }
}

pub fn Swaps.add(edit self, plan: Plan, seen: [Signature], pin: Pin) {
  proved require @are_for(plan, seen), can_swap(plan, seen, pin)
  claim @are_for(plan, seen)

  mismatch = Mismatch { expected: plan.expected_at(pin), reading: seen[pin - 1], door: none }
  @note(mismatch, pin)
  if plan.wire_at(pin)?.door is some(door) { @note(Mismatch { ..mismatch, door }, pin) }
}

// Returns the pin with the opposite mismatch, if there's just one of each.
fn Swaps.only_partner(self, mismatch: Mismatch) -> Pin? {
  opposite = Mismatch { ..mismatch, expected: mismatch.reading, reading: mismatch.expected }
  if @only_pins.get(mismatch) is some(some(_)) { try @only_pins.get(opposite) } else { none }
}

// Returns the pin that this one has changed places with, if neither has another choice in the
// cable, or else on their door.
pub fn Swaps.partner_of(self, plan: Plan, seen: [Signature], pin: Pin) -> Pin? {
  proved require @are_for(plan, seen)
  claim if result is some(partner) {
    can_swap(plan, seen, partner)
      and seen[partner - 1] == plan.expected[pin - 1]
      and seen[pin - 1] == plan.expected[partner - 1]
      and any other in 1..=seen.size {
        can_swap(plan, seen, other)
          and seen[other - 1] == seen[pin - 1]
          and plan.expected[other - 1] == plan.expected[pin - 1]
      }
  }

  mismatch = Mismatch { expected: plan.expected_at(pin), reading: seen[pin - 1], door: none }
  @only_partner(mismatch)
    else @only_partner(Mismatch { ..mismatch, door: try plan.wire_at(pin)?.door })
}
