// The test plan for one kind of cable: the patterns to send, and what each pin should show.
import ./signatures { PatternCount, Signature }
import ./wiring { Pin, Wire }

// Both lists start with pin 1, and are padded with unused pins to a whole number of bytes. An
// unused pin is always off.
pub type Plan {
  pub readonly pattern_count: PatternCount,
  pub readonly sent: List<Signature>,      // for each controller pin
  pub readonly expected: List<Signature>,  // for each pin at the door end
  pin_by_signature: List<u16>,             // for each possible reading, or 0 if no wire carries it
  wire_by_pin: Map<Pin, Wire>,
}

spec fn has_no_repeats(pins: [Pin]) -> Bool {
  every i in 0..pins.size {
    every j in 0..i { pins[j] != pins[i] }
  }
}

pub spec fn share_no_pins(wires: [Wire]) -> Bool {
  every i in 0..wires.size {
    every j in 0..i {
      wires[j].from != wires[i].from and wires[j].to != wires[i].to
    }
  }
}

fn by_pin(pins: [Pin], values: [Signature]) -> List<Signature> {
  require pins.size == values.size
  claim every pin in pins { pin <= result.size }
  claim if has_no_repeats(pins) {
    every i in 0..pins.size { result[pins[i] - 1] == values[i] }
  }

  last_pin = pins.max() else 0
  var placed = List.filled(last_pin.round_up(8), u16(0))
  for at, pin in pins { placed[pin - 1] = values[at] }

  placed
}

// No two wires may share a pin, which `wiring.parse` sees to.
pub fn Plan.new(wires: [Wire]) -> Plan {
  // Each wire is expected to show what it's sent. That's on in half the patterns, and is its alone.
  claim if share_no_pins(wires) {
    every i, wire in wires {
      signature = result.sent[wire.from - 1]
      result.expected[wire.to - 1] == signature
        and signatures.is_balanced(signature, result.pattern_count)
        and every j in 0..i { result.sent[wires[j].from - 1] != signature }
    }
  }

  design = signatures.design(wires.size)
  var pin_by_signature = List.filled(1 << design.pattern_count, u16(0))
  var wire_by_pin = Map<Pin, Wire>()
  for at, wire in wires {
    pin_by_signature[design.signatures[at]] = u16(wire.to)
    wire_by_pin[wire.to] = wire
  }

  Plan {
    pattern_count: design.pattern_count,
    sent: by_pin(wires.map(wire => wire.from), design.signatures),
    expected: by_pin(wires.map(wire => wire.to), design.signatures),
    pin_by_signature,
    wire_by_pin,
  }
}

pub fn Plan.wire_count(self) -> Size { @wire_by_pin.size }

pub fn Plan.expected_at(self, pin: Pin) -> Signature { @expected[pin - 1] }

pub fn Plan.is_used(self, pin: Pin) -> Bool { @expected_at(pin) != 0 }

// Returns the wire that should reach this pin at the door end, or none if it's unused.
pub fn Plan.wire_at(self, pin: Pin) -> read Wire? { @wire_by_pin.get(pin) }

// Returns the pin that should show this signature, or none if no wire carries it.
pub fn Plan.home_of(self, signature: Signature) -> Pin? { Pin.of(@pin_by_signature[signature]) }

// Each pattern has a bit for each controller pin. Pin 1 is the highest bit of the first byte.
pub fn Plan.patterns(self) -> List<List<u8>> {
  List.filled_by(@pattern_count, step => {
    var pattern = List.filled(@sent.size / 8, u8(0))
    for at, signature in @sent {
      if ((signature >> step) & 1) == 1 { pattern[at / 8] |= u8(0x80) >> (at % 8) }
    }

    pattern
  })
}

pub fn Plan.passes(self, seen: [Signature]) -> Bool {
  claim result
    == (seen.size == @expected.size and every at in 0..seen.size { seen[at] == @expected[at] })

  seen == @expected
}
