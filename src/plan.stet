// The test plan for one kind of cable: the patterns to send, and what each pin should show.
import codec
import ./format
import ./lists { are_distinct }
import ./signatures { PatternCount, Signature, is_balanced, max_wires }
import ./wiring { ListedPin, Pin, Wire }

// What a note can name: a pin at the door end, or a whole splice. The splices are numbered after
// the last pin, in the order of their controller pins.
pub type Site = Pin

fn first_splice_site(pin_count: Size) -> Site { pin_count + 1 }

// The same numbering for claims, which don't rely on the code's. An index is into `Plan.splices`.
pub spec fn site_for_index(pin_count: Int, index: Int) -> Int { pin_count + index + 1 }
pub spec fn index_for_site(pin_count: Int, site: Int) -> Int { site - pin_count - 1 }

// A wire that should reach several pins at the door end.
pub data Splice { signature: Signature, legs: List<Pin> }

// `sent` and `expected` start with pin 1, and are padded with unused pins to a whole number of
// bytes. An unused pin is always off.
pub type Plan {
  pub readonly pattern_count: PatternCount,
  pub readonly sent: List<Signature>,      // for each controller pin
  pub readonly expected: List<Signature>,  // for each pin at the door end
  pub readonly splices: List<Splice>,
  homes: List<u16>,  // a Site for each possible reading, or 0 if no wire carries it
  wire_by_pin: Map<Pin, Wire>,
}
  claim @sent.size % 8 == 0 and @expected.size % 8 == 0 and 0 < @expected.size < max_wires + 8
  // Every wire has a distinct signature with the same number of on bits.
  claim tell_wires_apart(@sent, @pattern_count)
  claim every signature in @expected { signature == 0 or is_balanced(signature, @pattern_count) }
  claim are_splices(@splices, @expected)
  claim are_homes(@homes, @expected, @splices)
  claim every at, signature in @expected { signature == 0 or has_home(@homes, @expected, at) }
  // Only the legs of a splice share a signature.
  claim every i in 0..@expected.size {
    every j in 0..@expected.size {
      i == j or @expected[i] == 0 or @expected[i] != @expected[j] or @is_spliced(@expected[i])
    }
  }

// Whether these are just the pins that should show the signature.
pub spec fn are_legs(legs: [Pin], signature: Signature, expected: [Signature]) -> Bool {
  signature != 0
    and legs.size > 0
    and (every i in 1..legs.size { legs[i] != legs[0] })
    and (every leg in legs { leg <= expected.size and expected[leg - 1] == signature })
    and every at in 0..expected.size { expected[at] != signature or legs.has(at + 1) }
}

pub spec fn are_splices(splices: [Splice], expected: [Signature]) -> Bool {
  every i, splice in splices {
    splice.legs.size > 1
      and are_legs(splice.legs, splice.signature, expected)
      and every j in 0..i { splices[j].signature != splice.signature }
  }
}

// The table of homes is `expected` turned inside out.
pub spec fn are_homes(homes: [u16], expected: [Signature], splices: [Splice]) -> Bool {
  every signature, home in homes {
    if home > expected.size {
      splices.get(index_for_site(expected.size, home))?.signature == signature
    } else if home > 0 {
      signature != 0
        and expected[home - 1] == signature
        and every splice in splices { splice.signature != signature }
    }
  }
}

// Whether the table leads from this pin's signature to the pin itself, or else to a splice.
pub spec fn has_home(homes: [u16], expected: [Signature], at: Int) -> Bool {
  0 <= at < expected.size
    and expected[at] < homes.size
    and (homes[expected[at]] == at + 1 or homes[expected[at]] > expected.size)
}

pub spec fn Plan.is_spliced(self, signature: Int) -> Bool {
  any splice in @splices { splice.signature == signature }
}

pub spec fn Plan.site_count(self) -> Int { @expected.size + @splices.size }

// Whether the site is this pin, or else is the splice that it's a leg of.
pub spec fn Plan.covers(self, site: Int, pin: Int) -> Bool {
  1 <= pin <= @expected.size
    and (site == pin
      or (@expected.size < site <= @site_count()
        and @splices[index_for_site(@expected.size, site)].signature == @expected[pin - 1]))
}

// The pins that these sites stand for.
pub spec fn Plan.pins_of(self, sites: [Int]) -> List<Int> {
  opaque

  claim every pin in result {
    any site in sites { @covers(site, pin) }
  }

  claim every site in sites {
    every pin in 1..=@expected.size { not @covers(site, pin) or result.has(pin) }
  }

  pins = range_list(1, @expected.size + 1)
  prove every pin in 1..=@expected.size { pins[pin - 1] == pin and pins.has(pin) }
  pins.filter(pin => any site in sites { @covers(site, pin) })
}

// Each pin is either always off, or has a balanced signature that no other pin has.
pub spec fn tell_wires_apart(by_pin: [Signature], pattern_count: PatternCount) -> Bool {
  (every signature in by_pin { signature == 0 or is_balanced(signature, pattern_count) })
    and every i in 0..by_pin.size {
      every j in 0..by_pin.size { i == j or by_pin[i] == 0 or by_pin[i] != by_pin[j] }
    }
}

// Each wire is sent a signature, and is expected to show it. Every other pin is off.
pub spec fn Plan.is_for(self, wires: [Wire]) -> Bool {
  (every wire in wires {
    wire.from <= @sent.size
      and wire.to <= @expected.size
      and @sent[wire.from - 1] != 0
      and @expected[wire.to - 1] == @sent[wire.from - 1]
  })
    and (every at in 0..@sent.size {
      @sent[at] == 0 or any wire in wires { wire.from == at + 1 }
    })
    and every at in 0..@expected.size {
      @expected[at] == 0 or any wire in wires { wire.to == at + 1 }
    }
}

fn by_pin(pins: [ListedPin], values: [Signature]) -> List<Signature> {
  require pins.size == values.size
  proved require are_distinct(pins)
  claim result.size % 8 == 0 and result.size < max_wires + 8
  claim every i in 0..pins.size { pins[i] <= result.size and result[pins[i] - 1] == values[i] }
  claim every at in 0..result.size {
    result[at] == 0 or any i in 0..pins.size { pins[i] == at + 1 }
  }

  last_pin = pins.max() else 0
  var placed = List.filled(last_pin.round_up(8), u16(0))
  for at, pin in pins { placed[pin - 1] = values[at] }

  placed
}

// Returns the pins that should show each signature, in the order of the wires.
fn pins_by_signature(wires: [Wire], expected: [Signature]) -> Map<Signature, List<Pin>> {
  proved require wiring.only_splices_share_pins(wires)
  proved require every wire in wires { wire.to <= expected.size and expected[wire.to - 1] != 0 }
  proved require every at in 0..expected.size {
    expected[at] == 0 or any wire in wires { wire.to == at + 1 }
  }

  claim every signature, pins in result { are_legs(pins, signature, expected) }
  claim every signature in expected { signature == 0 or result.has(signature) }

  var found = Map<Signature, List<Pin>>()
  for done, wire in wires {
    invariant every signature, pins in found {
      signature != 0
        and pins.size > 0
        and every pin in pins { pin <= expected.size and expected[pin - 1] == signature }
    }

    invariant every _, pins in found {
      (any i in 0..done { wires[i].to == pins[0] })
        and every i in 1..pins.size { pins[i] != pins[0] }
    }

    invariant every i in 0..done {
      found.get(expected[wires[i].to - 1]) is some(pins) and pins.has(wires[i].to)
    }

    found.get_or_insert(expected[wire.to - 1], []).push(wire.to)
  }

  found
}

// Returns the table of homes, and the splices. A signature with several pins is a splice's.
fn find_homes(
  pins: Map<Signature, List<Pin>>,
  expected: [Signature],
  pattern_count: PatternCount,
) -> (List<u16>, List<Splice>) {
  proved require every signature, legs in pins { are_legs(legs, signature, expected) }
  proved require every signature in expected { signature == 0 or pins.has(signature) }
  claim are_splices(result.1, expected) and are_homes(result.0, expected, result.1)
  claim every at, signature in expected { signature == 0 or has_home(result.0, expected, at) }

  var homes = List.filled(1 << pattern_count, u16(0)), splices = List<Splice>()
  for signature, legs in pins {
    invariant every splice in splices { not _rest.has(splice.signature) }
    invariant every at, other in expected {
      other == 0 or _rest.has(other) or has_home(homes, expected, at)
    }

    if legs is [pin] {
      homes[signature] = u16(pin)
    } else {
      homes[signature] = u16(first_splice_site(expected.size) + splices.size)
      splices.push(Splice { signature, legs })
    }
  }

  (homes, splices)
}

// The wires have to be in the order of their controller pins.
pub fn Plan.new(wires: [Wire]) -> Plan {
  proved require not wires.is_empty(), wiring.only_splices_share_pins(wires)
  claim result.is_for(wires)

  driven = Set.of(wires.map(wire => wire.from)).keys()
  design = signatures.design(driven.size)
  sent = by_pin(driven, design.signatures)
  prove every wire in wires { driven.has(wire.from) }
  prove every wire in wires { wire.from <= sent.size and sent[wire.from - 1] != 0 }
  expected = by_pin(wires.map(wire => wire.to), wires.map(wire => sent[wire.from - 1]))
  (homes, splices) = find_homes(pins_by_signature(wires, expected), expected, design.pattern_count)
  wire_by_pin = Map<Pin, Wire>.of(wires, wire => (wire.to, wire))
  Plan { pattern_count: design.pattern_count, sent, expected, splices, homes, wire_by_pin }
}

pub fn Plan.expected_at(self, pin: Pin) -> Signature { @expected[pin - 1] }

pub fn Plan.is_used(self, pin: Pin) -> Bool { @expected_at(pin) != 0 }

// Returns the wire that should reach this pin at the door end, or none if it's unused.
pub fn Plan.wire_at(self, pin: Pin) -> read Wire? { @wire_by_pin.get(pin) }

pub fn Plan.is_splice(self, site: Site) -> Bool { site > @expected.size }

// Returns the Site of the splice at this index in `splices`.
pub fn Plan.splice_site(self, index: Size) -> Site { first_splice_site(@expected.size) + index }

// Returns this splice's index in `splices`.
pub fn Plan.splice_index(self, splice: Site) -> Int { splice - first_splice_site(@expected.size) }

pub fn Plan.splice(self, site: Site) -> read Splice { @splices[@splice_index(site)] }

// Returns the pin itself, or one leg to stand for a splice.
pub fn Plan.pin_of(self, site: Site) -> Pin {
  if @is_splice(site) { @splice(site).legs[0] } else { site }
}

// Whether this is the pin or the splice that should show the signature.
pub spec fn Plan.is_home(self, home: Site, signature: Signature) -> Bool {
  signature != 0
    and @expected.has(signature)
    and home <= @site_count()
    and @is_splice(home) == @is_spliced(signature)
    and signature == if @is_splice(home) { @splice(home).signature } else { @expected[home - 1] }
}

// Returns the pin or the splice that should show this signature, or none if no wire carries it.
pub fn Plan.home_of(self, signature: Signature) -> Site? {
  claim if result is some(home) {
    @is_home(home, signature)
  } else {
    signature == 0 or not @expected.has(signature)
  }

  Site.of(@homes[signature])
}

// Returns the splice that this pin is a leg of, if there is one.
pub fn Plan.splice_of(self, pin: Pin) -> Site? {
  require pin <= @expected.size
  claim (result is not none) == @is_spliced(@expected[pin - 1])
  claim if result is some(splice) { @is_splice(splice) and @covers(splice, pin) }

  if @splices.is_empty() { return none }  // This saves two lookups for each wrong pin.
  home = try @home_of(@expected_at(pin))
  if @is_splice(home) { home } else { none }
}

pub fn Plan.is_leg(self, pin: Pin) -> Bool { @splice_of(pin) is not none }

// Whether `word` turns on just those controller pins whose signatures are on at this step.
pub spec fn Plan.is_pattern(self, step: Int, word: [u8]) -> Bool {
  word.size == @sent.size / 4
    and (every digit in word { format.is_digit(digit) })
    and every at in 0..@sent.size { format.is_on(word, 0, at) == has_bit(@sent[at], step) }
}

fn Plan.pattern(self, step: Size) -> Text {
  require step < @pattern_count
  claim @is_pattern(step, result)

  var pattern = List.filled(@sent.size / 8, u8(0))
  for at, signature in @sent {
    invariant every pin in 0..@sent.size {
      has_bit(pattern[pin / 8], 7 - pin % 8) == (pin < at and has_bit(@sent[pin], step))
    }

    if ((signature >> step) & 1) == 1 { pattern[at / 8] |= u8(0x80) >> (at % 8) }
  }

  word = codec.hex(pattern)
  proof codec.hex_digits_match_bytes(pattern)
  prove every at in 0..@sent.size {
    format.is_on(word, 0, at) == has_bit(pattern[at / 8], 7 - at % 8)
  } by {
    prove 16 * format.value_of(word[2 * (at / 8)]) + format.value_of(word[2 * (at / 8) + 1])
      == pattern[at / 8]
  }

  word
}

// The patterns to send, in hexadecimal.
pub fn Plan.patterns(self) -> List<Text> {
  claim result.size == @pattern_count
  claim every step, word in result { @is_pattern(step, word) }

  List.filled_by(@pattern_count, step => @pattern(step))
}

pub fn Plan.passes(self, seen: [Signature]) -> Bool {
  claim result
    == (seen.size == @expected.size and every at in 0..seen.size { seen[at] == @expected[at] })

  seen == @expected
}
