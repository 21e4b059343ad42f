// The test plan for one kind of cable: the patterns to send, and what each pin should show.
import codec
import ./format
import ./signatures { PatternCount, Signature, is_balanced, max_wires }
import ./wiring { ListedPin, Pin, Wire }

// Both lists start with pin 1, and are padded with unused pins to a whole number of bytes. An
// unused pin is always off.
pub type Plan {
  pub readonly pattern_count: PatternCount,
  pub readonly sent: List<Signature>,      // for each controller pin
  pub readonly expected: List<Signature>,  // for each pin at the door end
  pin_by_signature: List<u16>,             // for each possible reading, or 0 if no wire carries it
  wire_by_pin: Map<Pin, Wire>,
}
  claim @sent.size % 8 == 0 and @expected.size % 8 == 0 and 0 < @expected.size < max_wires + 8
  // Every wire has a distinct signature with the same number of on bits.
  claim tell_wires_apart(@sent, @pattern_count)
  claim tell_wires_apart(@expected, @pattern_count)
  // The table of homes is `expected` turned inside out.
  claim every signature, pin in @pin_by_signature {
    pin == 0 or (signature != 0 and pin <= @expected.size and @expected[pin - 1] == signature)
  }
  claim every at, signature in @expected {
    signature == 0
      or (signature < @pin_by_signature.size and @pin_by_signature[signature] == at + 1)
  }

// Each pin is either always off, or has a balanced signature that no other pin has.
pub spec fn tell_wires_apart(by_pin: [Signature], pattern_count: PatternCount) -> Bool {
  (every signature in by_pin { signature == 0 or is_balanced(signature, pattern_count) })
    and every i in 0..by_pin.size {
      every j in 0..by_pin.size { i == j or by_pin[i] == 0 or by_pin[i] != by_pin[j] }
    }
}

// Each wire is sent a signature, and is expected to show it. Every other pin is off.
pub spec fn Plan.is_for(self, wires: [Wire]) -> Bool {
  (every wire in wires {
    wire.from <= @sent.size
      and wire.to <= @expected.size
      and @sent[wire.from - 1] != 0
      and @expected[wire.to - 1] == @sent[wire.from - 1]
  })
    and (every at in 0..@sent.size {
      @sent[at] == 0 or any wire in wires { wire.from == at + 1 }
    })
    and every at in 0..@expected.size {
      @expected[at] == 0 or any wire in wires { wire.to == at + 1 }
    }
}

spec fn has_no_repeats(pins: [ListedPin]) -> Bool {
  every i in 0..pins.size {
    every j in 0..i { pins[j] != pins[i] }
  }
}

fn by_pin(pins: [ListedPin], values: [Signature]) -> List<Signature> {
  require pins.size == values.size
  proved require has_no_repeats(pins)
  claim result.size % 8 == 0 and result.size < max_wires + 8
  claim every i in 0..pins.size { pins[i] <= result.size and result[pins[i] - 1] == values[i] }
  claim every at in 0..result.size {
    result[at] == 0 or any i in 0..pins.size { pins[i] == at + 1 }
  }

  last_pin = pins.max() else 0
  var placed = List.filled(last_pin.round_up(8), u16(0))
  for at, pin in pins { placed[pin - 1] = values[at] }

  placed
}

pub fn Plan.new(wires: [Wire]) -> Plan {
  proved require not wires.is_empty(), wiring.share_no_pins(wires)
  claim result.is_for(wires)

  design = signatures.design(wires.size)
  var pin_by_signature = List.filled(1 << design.pattern_count, u16(0))
  var wire_by_pin = Map<Pin, Wire>()
  for at, wire in wires {
    invariant every i in 0..at { pin_by_signature[design.signatures[i]] == wires[i].to }
    invariant every signature, pin in pin_by_signature {
      pin == 0 or any i in 0..at { design.signatures[i] == signature }
    }

    pin_by_signature[design.signatures[at]] = u16(wire.to)
    wire_by_pin[wire.to] = wire
  }

  Plan {
    pattern_count: design.pattern_count,
    sent: by_pin(wires.map(wire => wire.from), design.signatures),
    expected: by_pin(wires.map(wire => wire.to), design.signatures),
    pin_by_signature,
    wire_by_pin,
  }
}

pub fn Plan.wire_count(self) -> Size { @wire_by_pin.size }

pub fn Plan.expected_at(self, pin: Pin) -> Signature { @expected[pin - 1] }

pub fn Plan.is_used(self, pin: Pin) -> Bool { @expected_at(pin) != 0 }

// Returns the wire that should reach this pin at the door end, or none if it's unused.
pub fn Plan.wire_at(self, pin: Pin) -> read Wire? { @wire_by_pin.get(pin) }

// Returns the pin that should show this signature, or none if no wire carries it.
pub fn Plan.home_of(self, signature: Signature) -> Pin? {
  claim if result is some(pin) {
    signature != 0 and pin <= @expected.size and @expected[pin - 1] == signature
  } else {
    signature == 0 or not @expected.has(signature)
  }

  Pin.of(@pin_by_signature[signature])
}

// Whether `word` turns on just those controller pins whose signatures are on at this step.
pub spec fn Plan.is_pattern(self, step: Int, word: [u8]) -> Bool {
  word.size == @sent.size / 4
    and (every digit in word { format.is_digit(digit) })
    and every at in 0..@sent.size { format.is_on(word, 0, at) == has_bit(@sent[at], step) }
}

fn Plan.pattern(self, step: Size) -> Text {
  require step < @pattern_count
  claim @is_pattern(step, result)

  var pattern = List.filled(@sent.size / 8, u8(0))
  for at, signature in @sent {
    invariant every pin in 0..@sent.size {
      has_bit(pattern[pin / 8], 7 - pin % 8) == (pin < at and has_bit(@sent[pin], step))
    }

    if ((signature >> step) & 1) == 1 { pattern[at / 8] |= u8(0x80) >> (at % 8) }
  }

  word = codec.hex(pattern)
  proof codec.hex_digits_match_bytes(pattern)
  prove every at in 0..@sent.size {
    format.is_on(word, 0, at) == has_bit(pattern[at / 8], 7 - at % 8)
  } by {
    prove 16 * format.value_of(word[2 * (at / 8)]) + format.value_of(word[2 * (at / 8) + 1])
      == pattern[at / 8]
  }

  word
}

// The patterns to send, in hexadecimal.
pub fn Plan.patterns(self) -> List<Text> {
  claim result.size == @pattern_count
  claim every step, word in result { @is_pattern(step, word) }

  List.filled_by(@pattern_count, step => @pattern(step))
}

pub fn Plan.passes(self, seen: [Signature]) -> Bool {
  claim result
    == (seen.size == @expected.size and every at in 0..seen.size { seen[at] == @expected[at] })

  seen == @expected
}
