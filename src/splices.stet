// Looks at the legs of a splice together, and pairs up legs with the pins that they're crossed
// with.
import ./plan { Plan, Splice }
import ./signatures { Signature }
import ./wiring { Door, Pin }

// How the legs of a splice read.
pub table Legs | has_right_leg: Bool {
  all_right    | true
  some_right   | true
  all_wrong    | false  // They don't all read the same.
  wrong_alike  | false
}

pub fn read_legs(splice: Splice, seen: [Signature]) -> Legs {
  first = seen[splice.legs[0] - 1]
  if splice.legs.all(leg => seen[leg - 1] == first) {
    if first == splice.signature { :all_right } else { :wrong_alike }
  } else if splice.legs.any(leg => seen[leg - 1] == splice.signature) {
    :some_right
  } else {
    :all_wrong
  }
}

// With no door, it stands for the whole cable.
data Mismatch { expected: Signature, reading: Signature, door: Door? }

// The pins that may be in a swap. A mismatch that several of them have has none.
pub type Swaps { only_pins: Map<Mismatch, Pin?> = Map() }

pub fn Swaps.new() -> Swaps { Swaps {} }

pub fn Swaps.clear(edit self) { @only_pins.clear() }

fn Swaps.note(edit self, mismatch: Mismatch, pin: Pin) {
  @only_pins[mismatch] = if @only_pins.has(mismatch) { none } else { some(pin) }
}

pub fn Swaps.add(edit self, plan: Plan, seen: [Signature], pin: Pin) {
  mismatch = Mismatch { expected: plan.expected_at(pin), reading: seen[pin - 1], door: none }
  @note(mismatch, pin)
  if plan.wire_at(pin)?.door is some(door) { @note(Mismatch { ..mismatch, door }, pin) }
}

// Returns the pin with the opposite mismatch, if there's just one of each.
fn Swaps.only_partner(self, mismatch: Mismatch) -> Pin? {
  opposite = Mismatch { ..mismatch, expected: mismatch.reading, reading: mismatch.expected }
  if @only_pins.get(mismatch) is some(some(_)) { try @only_pins.get(opposite) } else { none }
}

// Returns the pin that this one has changed places with, if neither has another choice in the
// cable, or else on their door.
pub fn Swaps.partner_of(self, plan: Plan, seen: [Signature], pin: Pin) -> Pin? {
  mismatch = Mismatch { expected: plan.expected_at(pin), reading: seen[pin - 1], door: none }
  @only_partner(mismatch)
    else @only_partner(Mismatch { ..mismatch, door: try plan.wire_at(pin)?.door })
}
