// What each stage of the diagnosis knows, and why the causes that it states are true.
part of diagnosis

spec fn shows(seen: [Signature], pin: Int, reading: Signature) -> Bool {
  1 <= pin <= seen.size and seen[pin - 1] == reading
}

spec fn is_used(plan: Plan, pin: Int) -> Bool {
  1 <= pin <= plan.expected.size and plan.expected[pin - 1] != 0
}

// Whether these are just the pins that read wrong, each once.
spec fn are_wrong(plan: Plan, seen: [Signature], wrong: [Pin]) -> Bool {
  seen.size == plan.expected.size
    and lists_wrong_pins(plan.expected, seen, wrong, seen.size)
    and are_distinct(wrong)
}

spec fn count_showing(seen: [Signature], pins: [Pin], reading: Signature) -> Int {
  pins.count(pin => shows(seen, pin, reading))
}

spec fn count_used(plan: Plan, seen: [Signature], pins: [Pin], reading: Signature) -> Int {
  pins.count(pin => shows(seen, pin, reading) and is_used(plan, pin))
}

proof fn one_more_pin(plan: Plan, seen: [Signature], pins: [Pin], done: Int) {
  require 0 <= done < pins.size
  claim every reading: Signature {
    count_showing(seen, pins[..done + 1], reading)
      == count_showing(seen, pins[..done], reading) + Int(shows(seen, pins[done], reading))
  }

  claim every reading: Signature {
    count_used(plan, seen, pins[..done + 1], reading)
      == count_used(plan, seen, pins[..done], reading)
        + Int(shows(seen, pins[done], reading) and is_used(plan, pins[done]))
  }

  claim every reading: Signature {
    (any i in 0..done { shows(seen, pins[i], reading) })
      or (count_showing(seen, pins[..done], reading) == 0
        and count_used(plan, seen, pins[..done], reading) == 0)
  }
}

spec fn number_only_groups(numbers: [u16], groups: [Group]) -> Bool {
  every reading, number in numbers {
    number == 0 or (number <= groups.size and groups[number - 1].reading == reading)
  }
}

// Whether there's one group for each reading that these pins show, other than silence.
spec fn are_grouped(seen: [Signature], pins: [Pin], groups: [Group], numbers: [u16]) -> Bool {
  (every i, group in groups {
    0 < group.reading < numbers.size
      and numbers[group.reading] == i + 1
      and shows(seen, group.first_pin, group.reading)
      and group.pin_count == count_showing(seen, pins, group.reading)
  })
    and every pin in pins {
      pin <= seen.size
        and (seen[pin - 1] == 0 or (seen[pin - 1] < numbers.size and numbers[seen[pin - 1]] != 0))
    }
}

spec fn is_mixture(plan: Plan, seen: [Signature], pins: [Pin], mixture: Mixture) -> Bool {
  mixture.reading != 0
    and not plan.expected.has(mixture.reading)
    and seen.has(mixture.reading)
    and mixture.used_pins == count_used(plan, seen, pins, mixture.reading)
}

spec fn are_mixtures(
  plan: Plan,
  seen: [Signature],
  pins: [Pin],
  groups: [Group],
  mixtures: [Mixture],
) -> Bool {
  (every group in groups {
    if group.mixture is some(at) {
      at < mixtures.size and mixtures[at].reading == group.reading
    } else {
      plan.expected.has(group.reading)
    }
  })
    and (every mixture in mixtures {
      is_mixture(plan, seen, pins, mixture)
        and any group in groups { group.reading == mixture.reading }
    })
    and have_distinct_readings(mixtures)
}

spec fn have_distinct_readings(mixtures: [Mixture]) -> Bool {
  every i in 0..mixtures.size {
    every j in 0..mixtures.size { i == j or mixtures[i].reading != mixtures[j].reading }
  }
}

spec fn are_alike(a: [Mixture], b: [Mixture]) -> Bool {
  a.size == b.size and every i in 0..a.size {
    a[i].reading == b[i].reading and a[i].used_pins == b[i].used_pins
  }
}

spec fn are_same_wires(a: [MissingWire], b: [MissingWire]) -> Bool {
  a.size == b.size
    and every i in 0..a.size { a[i].home == b[i].home and a[i].signature == b[i].signature }
}

spec fn is_wire(plan: Plan, wire: MissingWire) -> Bool {
  is_used(plan, wire.home) and wire.signature == plan.expected[wire.home - 1]
}

// Whether these include each wire whose signature no pin shows, and have no wire twice.
spec fn are_missing(plan: Plan, seen: [Signature], missing: [MissingWire]) -> Bool {
  (every wire in missing { is_wire(plan, wire) })
    and (every i in 0..missing.size {
      every j in 0..i { missing[j].home != missing[i].home }
    })
    and every at, signature in plan.expected {
      signature == 0 or seen.has(signature) or any wire in missing { wire.home == at + 1 }
    }
}

// No two missing wires that fit in the mixture share one of its telling bits.
spec fn are_telling(mixture: Mixture, missing: [MissingWire]) -> Bool {
  every i in 0..missing.size {
    every j in 0..missing.size {
      missing[i].signature == missing[j].signature
        or not contains(mixture.reading, missing[i].signature)
        or not contains(mixture.reading, missing[j].signature)
        or (missing[i].signature & missing[j].signature & mixture.telling_bits) == 0
    }
  }
}

spec fn is_told(mixture: Mixture, signature: Signature) -> Bool {
  contains(mixture.reading, signature) and (signature & mixture.telling_bits) != 0
}

spec fn is_suspect(mixture: Mixture, wire: MissingWire) -> Bool {
  contains(mixture.reading, wire.signature)
    and (is_told(mixture, wire.signature) or not wire.is_essential)
}

// In every cable that reads this way, only suspects reach the pins that show the mixture.
spec fn has_all_suspects(
  plan: Plan,
  seen: [Signature],
  mixture: Mixture,
  missing: [MissingWire],
) -> Bool {
  opaque
  every cable: copper.Cable {
    if cable.reads(plan, seen) { only_suspects_reach(plan, cable, seen, mixture, missing) }
  }
}

spec fn only_suspects_reach(
  plan: Plan,
  cable: copper.Cable,
  seen: [Signature],
  mixture: Mixture,
  missing: [MissingWire],
) -> Bool {
  every pin in 0..seen.size {
    every home in 0..seen.size {
      if seen[pin] == mixture.reading and cable.reaches(plan, home, pin) {
        any wire in missing { wire.home == home + 1 and is_suspect(mixture, wire) }
      }
    }
  }
}

// A wire whose signature shows on some pin is alone there, so it's in no mixture.
proof fn mixed_wire_is_missing(
  plan: Plan,
  cable: copper.Cable,
  seen: [Signature],
  missing: [MissingWire],
  home: Int,
  pin: Int,
) {
  require cable.reads(plan, seen), cable.reaches(plan, home, pin), are_missing(plan, seen, missing)
  require not plan.expected.has(seen[pin])
  claim any wire in missing {
    wire.home == home + 1 and contains(seen[pin], wire.signature)
  }

  if seen.find(plan.expected[home]) is some(other) {
    copper.faults_never_look_good(plan, cable, seen, home, other)
    copper.joined_pins_read_alike(plan, cable, seen, home, other, pin)
  }
}

proof fn told_wire_reaches(
  plan: Plan,
  cable: copper.Cable,
  seen: [Signature],
  missing: [MissingWire],
  mixture: Mixture,
  i: Int,
  pin: Int,
) {
  require cable.reads(plan, seen), are_missing(plan, seen, missing), are_telling(mixture, missing)
  require 0 <= i < missing.size, is_told(mixture, missing[i].signature)
  require 0 <= pin < seen.size, seen[pin] == mixture.reading, not plan.expected.has(mixture.reading)
  claim cable.reaches(plan, missing[i].home - 1, pin)

  home = missing[i].home - 1
  prove every other in 0..seen.size {
    plan.expected[other] == plan.expected[home]
      or not cable.reaches(plan, other, pin)
      or (plan.expected[other] & (plan.expected[home] & mixture.telling_bits)) == 0
  } by {
    mixed_wire_is_missing(plan, cable, seen, missing, other, pin)
  }

  // No other wire there has its telling bits, and the pin shows them.
  copper.only_source_reaches(plan, cable, seen, home, pin, mixture.telling_bits)
}

// A wire that's essential to one mixture reaches its pins, and so it reaches no other's.
proof fn finds_all_suspects(
  plan: Plan,
  seen: [Signature],
  wrong: [Pin],
  mixtures: [Mixture],
  missing: [MissingWire],
  at: Int,
) {
  require 0 <= at < mixtures.size,
    have_distinct_readings(mixtures),
    are_missing(plan, seen, missing)
  require every mixture in mixtures {
    is_mixture(plan, seen, wrong, mixture) and are_telling(mixture, missing)
  }

  require every wire in missing {
    not wire.is_essential or any mixture in mixtures { is_told(mixture, wire.signature) }
  }

  claim has_all_suspects(plan, seen, mixtures[at], missing)

  prove every cable: copper.Cable {
    if cable.reads(plan, seen) {
      only_suspects_reach(plan, cable, seen, mixtures[at], missing)
    }
  } by {
    prove every pin in 0..seen.size {
      every home in 0..seen.size {
        if seen[pin] == mixtures[at].reading and cable.reaches(plan, home, pin) {
          any wire in missing { wire.home == home + 1 and is_suspect(mixtures[at], wire) }
        }
      }
    } by {
      mixed_wire_is_missing(plan, cable, seen, missing, home, pin)
      if missing.find_where(wire => wire.home == home + 1) is some(i)
          and mixtures.find_where(mixture => is_told(mixture, missing[i].signature)) is some(other)
          and seen.find(mixtures[other].reading) is some(other_pin) {
        told_wire_reaches(plan, cable, seen, missing, mixtures[other], i, other_pin)
        copper.joined_pins_read_alike(plan, cable, seen, home, pin, other_pin)
      }
    }
  }
}

// Whether these are distinct wires that fit in the reading, and `covered` has just their bits.
spec fn are_covered(plan: Plan, wires: [Pin], reading: Signature, covered: Coverage) -> Bool {
  are_distinct(wires)
    and (every wire in wires {
      is_used(plan, wire) and contains(reading & covered.any, plan.expected[wire - 1])
    })
    and (every step in 0..16 {
      not has_bit(covered.any, step) or copper.is_any_on(plan, wires, step)
    })
    and every a in wires {
      every b in wires {
        plan.expected[a - 1] == plan.expected[b - 1]
          or contains(covered.twice, plan.expected[a - 1] & plan.expected[b - 1])
      }
    }
}

proof fn cover_one_more(
  plan: Plan,
  wires: [Pin],
  reading: Signature,
  covered: Coverage,
  wire: Pin,
) {
  require are_covered(plan, wires, reading, covered), is_used(plan, wire), not wires.has(wire)

  spec signature = plan.expected[wire - 1]

  require contains(reading, signature)

  claim are_covered(plan, wires + [wire], reading, Coverage {
    any: covered.any | signature,
    twice: covered.twice | (covered.any & signature),
  })
}

spec fn Suspects.are_split(self, seen: [Signature], reading: Signature) -> Bool {
  (every pin in @alike { shows(seen, pin, reading) }) and every pin in @others { pin <= seen.size }
}

// If there are no `others`, `alike` has every suspect, and `covered` has just their bits.
spec fn Suspects.are_for(
  self,
  plan: Plan,
  seen: [Signature],
  mixture: Mixture,
  missing: [MissingWire],
) -> Bool {
  @are_split(seen, mixture.reading)
    and if @others.is_empty() {
      are_covered(plan, @alike, mixture.reading, @covered)
        and every wire in missing { not is_suspect(mixture, wire) or @alike.has(wire.home) }
    }
}

spec fn lists_pins_showing(seen: [Signature], pins: [Pin], reading: Signature) -> Bool {
  (every pin in pins { shows(seen, pin, reading) })
    and every at in 0..seen.size { seen[at] != reading or pins.has(at + 1) }
}

// If as many suspects show the mixture as used pins do, they're the same pins.
proof fn suspects_are_all(
  plan: Plan,
  seen: [Signature],
  wrong: [Pin],
  mixture: Mixture,
  wires: [Pin],
  covered: Coverage,
) {
  spec reading = mixture.reading

  require are_wrong(plan, seen, wrong),
    is_mixture(plan, seen, wrong, mixture),
    are_covered(plan, wires, reading, covered)
  require wires.size == mixture.used_pins, every wire in wires { shows(seen, wire, reading) }

  claim every at in 0..seen.size {
    seen[at] != reading or plan.expected[at] == 0 or wires.has(at + 1)
  }

  claim if count_showing(seen, wrong, reading) <= mixture.used_pins {
    lists_pins_showing(seen, wires, reading)
  }

  used = wrong.filter(pin => shows(seen, pin, reading) and is_used(plan, pin))
  fills(wires, used)
  prove every at in 0..seen.size { seen[at] != reading or wrong.has(at + 1) }
}

proof fn fills(some_pins: [Pin], all: [Pin]) {
  require are_distinct(some_pins),
    some_pins.size >= all.size,
    every pin in some_pins { all.has(pin) }
  claim every pin in all { some_pins.has(pin) } by {
    pigeonhole(some_pins + [pin], each => each, all)
  }
}

proof fn has_own_bits(plan: Plan, wires: [Pin], reading: Signature, covered: Coverage, home: Int) {
  require are_covered(plan, wires, reading, covered), wires.has(home + 1)

  spec signature = plan.expected[home]
  claim every other in 0..plan.expected.size {
    not wires.has(other + 1)
      or plan.expected[other] == signature
      or (plan.expected[other] & (signature & covered.once())) == 0
  }
}

// Only suspects reach the pins, and each has a bit that no other has, so they all do.
proof fn is_short(
  plan: Plan,
  seen: [Signature],
  mixture: Mixture,
  missing: [MissingWire],
  wires: [Pin],
  covered: Coverage,
  pins: [Pin],
) {
  spec reading = mixture.reading

  require has_all_suspects(plan, seen, mixture, missing), are_covered(plan, wires, reading, covered)
  require every wire in missing { not is_suspect(mixture, wire) or wires.has(wire.home) }
  require every wire in wires {
    shows(seen, wire, reading) and (plan.expected[wire - 1] & covered.once()) != 0
  }

  require seen.size == plan.expected.size, lists_pins_showing(seen, pins, reading)
  require covered.any == reading
  require every at in 0..seen.size {
    seen[at] != reading or plan.expected[at] == 0 or wires.has(at + 1)
  }

  claim copper.must_be_shorted(plan, seen, pins)

  prove copper.shows_short(plan, seen, pins)
  prove every cable: copper.Cable {
    if cable.reads(plan, seen) { cable.joins(plan, pins) }
  } by {
    prove only_suspects_reach(plan, cable, seen, mixture, missing)

    prove every pin in pins {
      every home in 0..seen.size { cable.reaches(plan, home, pin - 1) == wires.has(home + 1) }
    } by {
      prove every other in 0..seen.size {
        not cable.reaches(plan, other, pin - 1) or wires.has(other + 1)
      }

      if wires.has(home + 1) {
        has_own_bits(plan, wires, reading, covered, home)
        copper.only_source_reaches(plan, cable, seen, home, pin - 1, covered.once())
      }
    }
  }
}

// Whether the cause is right for every pin that shows this reading.
spec fn explains(
  plan: Plan,
  seen: [Signature],
  legs: [Legs],
  listed: [Site],
  reading: Signature,
  cause: Cause,
) -> Bool {
  if cause is :shorted(list) {
    list.start <= list.end <= listed.size
      and names_pins_showing(plan, seen, legs, listed[list.start..list.end], reading)
      and are_shorted(plan, seen, listed[list.start..list.end])
  } else {
    cause is :uncertain(_)
  }
}

spec fn are_explained(
  plan: Plan,
  seen: [Signature],
  legs: [Legs],
  listed: [Site],
  groups: [Group],
  mixtures: [Mixture],
) -> Bool {
  every group in groups {
    if group.mixture is some(at) {
      at < mixtures.size and explains(plan, seen, legs, listed, group.reading, mixtures[at].cause)
    }
  }
}

// A wire that doesn't show at home, and shows on one wrong pin, is on that pin alone.
proof fn is_only_pin(plan: Plan, seen: [Signature], wrong: [Pin], home: Pin, pin: Pin) {
  require are_wrong(plan, seen, wrong), is_used(plan, home), not is_leg(plan, home)

  spec signature = plan.expected[home - 1]

  require shows(seen, pin, signature),
    not shows(seen, home, signature),
    count_showing(seen, wrong, signature) <= 1

  claim copper.must_be_on(plan, seen, home - 1, pin - 1)

  copper.is_only_on(plan, seen, home - 1, pin - 1)
}
