// The test plan for one kind of cable: the patterns to send, and what each pin should show.
import codec
import ./format
import ./signatures { PatternCount, Signature, is_balanced, max_wires }
import ./wiring { ListedPin, Pin, Wire }

// What a note can name: a pin at the door end, or a whole splice. The splices are numbered after
// the last pin, in the order of their controller pins.
pub type Site = Pin

// A wire that should reach several pins at the door end.
pub data Splice { signature: Signature, legs: List<Pin> }

// `sent` and `expected` start with pin 1, and are padded with unused pins to a whole number of
// bytes. An unused pin is always off.
pub type Plan {
  pub readonly pattern_count: PatternCount,
  pub readonly sent: List<Signature>,      // for each controller pin
  pub readonly expected: List<Signature>,  // for each pin at the door end
  pub readonly splices: List<Splice>,
  homes: List<u16>,  // a Site for each possible reading, or 0 if no wire carries it
  wire_by_pin: Map<Pin, Wire>,
}
  claim @sent.size % 8 == 0 and @expected.size % 8 == 0 and 0 < @expected.size < max_wires + 8
  // Every wire has a distinct signature with the same number of on bits.
  claim tell_wires_apart(@sent, @pattern_count)
  claim every signature in @expected { signature == 0 or is_balanced(signature, @pattern_count) }
  claim are_homes(@homes, @expected, @splices)

// Whether `homes` is `expected` turned inside out. Pins that share a signature are a splice's legs.
pub spec fn are_homes(homes: [u16], expected: [Signature], splices: [Splice]) -> Bool {
  (every signature, home in homes {
    home == 0
      or (signature != 0
        and home <= expected.size + splices.size
        and signature
          == if home <= expected.size {
            expected[home - 1]
          } else {
            splices[home - expected.size - 1].signature
          })
  })
    and (every at, signature in expected {
      signature == 0
        or (signature < homes.size
          and (homes[signature] == at + 1
            or (homes[signature] > expected.size
              and splices[homes[signature] - expected.size - 1].legs.has(at + 1))))
    })
    and every at, splice in splices {
      splice.legs.size > 1
        and splice.signature < homes.size
        and homes[splice.signature] == expected.size + at + 1
        and every leg in splice.legs {
          leg <= expected.size and expected[leg - 1] == splice.signature
        }
    }
}

// Each pin is either always off, or has a balanced signature that no other pin has.
pub spec fn tell_wires_apart(by_pin: [Signature], pattern_count: PatternCount) -> Bool {
  (every signature in by_pin { signature == 0 or is_balanced(signature, pattern_count) })
    and every i in 0..by_pin.size {
      every j in 0..by_pin.size { i == j or by_pin[i] == 0 or by_pin[i] != by_pin[j] }
    }
}

// Each wire is sent a signature, and is expected to show it. Every other pin is off.
pub spec fn Plan.is_for(self, wires: [Wire]) -> Bool {
  (every wire in wires {
    wire.from <= @sent.size
      and wire.to <= @expected.size
      and @sent[wire.from - 1] != 0
      and @expected[wire.to - 1] == @sent[wire.from - 1]
  })
    and (every at in 0..@sent.size {
      @sent[at] == 0 or any wire in wires { wire.from == at + 1 }
    })
    and every at in 0..@expected.size {
      @expected[at] == 0 or any wire in wires { wire.to == at + 1 }
    }
}

spec fn has_no_repeats(pins: [ListedPin]) -> Bool {
  every i in 0..pins.size {
    every j in 0..i { pins[j] != pins[i] }
  }
}

fn by_pin(pins: [ListedPin], values: [Signature]) -> List<Signature> {
  require pins.size == values.size
  proved require has_no_repeats(pins)
  claim result.size % 8 == 0 and result.size < max_wires + 8
  claim every i in 0..pins.size { pins[i] <= result.size and result[pins[i] - 1] == values[i] }
  claim every at in 0..result.size {
    result[at] == 0 or any i in 0..pins.size { pins[i] == at + 1 }
  }

  last_pin = pins.max() else 0
  var placed = List.filled(last_pin.round_up(8), u16(0))
  for at, pin in pins { placed[pin - 1] = values[at] }

  placed
}

// Returns the pins that should show each signature, in the order of the wires.
fn pins_by_signature(wires: [Wire], expected: [Signature]) -> Map<Signature, List<Pin>> {
  var found = Map<Signature, List<Pin>>()
  for wire in wires { found.get_or_insert(expected[wire.to - 1], []).push(wire.to) }
  found
}

// The wires have to be in the order of their controller pins.
pub fn Plan.new(wires: [Wire]) -> Plan {
  proved require not wires.is_empty(), wiring.only_splices_share_pins(wires)
  claim result.is_for(wires)

  driven = Set.of(wires.map(wire => wire.from)).keys()
  design = signatures.design(driven.size)
  sent = by_pin(driven, design.signatures)
  expected = by_pin(wires.map(wire => wire.to), wires.map(wire => sent[wire.from - 1]))

  var homes = List.filled(1 << design.pattern_count, u16(0)), splices = List<Splice>()
  for signature, pins in pins_by_signature(wires, expected) {
    if pins is [pin] {
      homes[signature] = u16(pin)
    } else {
      splices.push(Splice { signature, legs: pins })
      homes[signature] = u16(expected.size + splices.size)
    }
  }

  wire_by_pin = Map<Pin, Wire>.of(wires, wire => (wire.to, wire))
  Plan { pattern_count: design.pattern_count, sent, expected, splices, homes, wire_by_pin }
}

pub fn Plan.used_pin_count(self) -> Size { @wire_by_pin.size }

pub fn Plan.expected_at(self, pin: Pin) -> Signature { @expected[pin - 1] }

pub fn Plan.is_used(self, pin: Pin) -> Bool { @expected_at(pin) != 0 }

// Returns the wire that should reach this pin at the door end, or none if it's unused.
pub fn Plan.wire_at(self, pin: Pin) -> read Wire? { @wire_by_pin.get(pin) }

pub fn Plan.is_splice(self, site: Site) -> Bool { site > @expected.size }

pub fn Plan.splice(self, site: Site) -> read Splice { @splices[site - @expected.size - 1] }

// Returns the pin itself, or one leg to stand for a splice.
pub fn Plan.pin_of(self, site: Site) -> Pin {
  if @is_splice(site) { @splice(site).legs[0] } else { site }
}

// Returns the pin or the splice that should show this signature, or none if no wire carries it.
pub fn Plan.home_of(self, signature: Signature) -> Site? {
  claim if result is some(home) {
    signature != 0
      and @expected.has(signature)
      and signature == if @is_splice(home) { @splice(home).signature } else { @expected[home - 1] }
  } else {
    signature == 0 or not @expected.has(signature)
  }

  Site.of(@homes[signature])
}

// Returns the splice that this pin is a leg of, if there is one.
pub fn Plan.splice_of(self, pin: Pin) -> Site? {
  if @splices.is_empty() { return none }  // This saves two lookups for each wrong pin.
  home = try @home_of(@expected_at(pin))
  if @is_splice(home) { home } else { none }
}

pub fn Plan.is_leg(self, pin: Pin) -> Bool { @splice_of(pin) is not none }

// Whether `word` turns on just those controller pins whose signatures are on at this step.
pub spec fn Plan.is_pattern(self, step: Int, word: [u8]) -> Bool {
  word.size == @sent.size / 4
    and (every digit in word { format.is_digit(digit) })
    and every at in 0..@sent.size { format.is_on(word, 0, at) == has_bit(@sent[at], step) }
}

fn Plan.pattern(self, step: Size) -> Text {
  require step < @pattern_count
  claim @is_pattern(step, result)

  var pattern = List.filled(@sent.size / 8, u8(0))
  for at, signature in @sent {
    invariant every pin in 0..@sent.size {
      has_bit(pattern[pin / 8], 7 - pin % 8) == (pin < at and has_bit(@sent[pin], step))
    }

    if ((signature >> step) & 1) == 1 { pattern[at / 8] |= u8(0x80) >> (at % 8) }
  }

  word = codec.hex(pattern)
  proof codec.hex_digits_match_bytes(pattern)
  prove every at in 0..@sent.size {
    format.is_on(word, 0, at) == has_bit(pattern[at / 8], 7 - at % 8)
  } by {
    prove 16 * format.value_of(word[2 * (at / 8)]) + format.value_of(word[2 * (at / 8) + 1])
      == pattern[at / 8]
  }

  word
}

// The patterns to send, in hexadecimal.
pub fn Plan.patterns(self) -> List<Text> {
  claim result.size == @pattern_count
  claim every step, word in result { @is_pattern(step, word) }

  List.filled_by(@pattern_count, step => @pattern(step))
}

pub fn Plan.passes(self, seen: [Signature]) -> Bool {
  claim result
    == (seen.size == @expected.size and every at in 0..seen.size { seen[at] == @expected[at] })

  seen == @expected
}
