// Why a splice counts as one source in a mixture, and can be named in place of its legs.
part of diagnosis

spec fn are_read(plan: Plan, seen: [Signature], legs: [Legs]) -> Bool {
  seen.size == plan.expected.size
    and legs.size == plan.splices.size
    and every i in 0..legs.size { legs[i].are_true_of(plan.splices[i], seen) }
}

spec fn is_later_leg(plan: Plan, pin: Int) -> Bool {
  any splice in plan.splices {
    plan.expected.get(pin - 1) == splice.signature and splice.legs.first() != pin
  }
}

// Each repeat has a twin that isn't one.
spec fn have_originals(missing: [MissingWire]) -> Bool {
  every wire in missing {
    not wire.is_repeat or any original in missing {
      not original.is_repeat
        and original.signature == wire.signature
        and original.is_essential == wire.is_essential
    }
  }
}

// Whether `homes` has the suspects among the first `count` wires, and `sources` has those that
// aren't repeats.
spec fn lists_suspects(
  mixture: Mixture,
  missing: [MissingWire],
  count: Int,
  homes: [Pin],
  sources: [Pin],
) -> Bool {
  count <= missing.size
    and are_distinct(homes)
    and (every home in homes {
      any i in 0..count { missing[i].home == home and is_suspect(mixture, missing[i]) }
    })
    and (every home in sources { homes.has(home) })
    and every i in 0..count {
      if is_suspect(mixture, missing[i]) {
        homes.has(missing[i].home) and (missing[i].is_repeat or sources.has(missing[i].home))
      }
    }
}

// A repeat has no bit that its twin doesn't.
proof fn cover_repeats(
  plan: Plan,
  seen: [Signature],
  mixture: Mixture,
  missing: [MissingWire],
  homes: [Pin],
  sources: [Pin],
  covered: Coverage,
) {
  require are_missing(plan, seen, missing), have_originals(missing)
  require lists_suspects(mixture, missing, missing.size, homes, sources)
  require are_covered(plan, sources, mixture.reading, covered)
  claim are_covered(plan, homes, mixture.reading, covered)

  prove every home in homes {
    is_used(plan, home)
      and any source in sources { plan.expected[source - 1] == plan.expected[home - 1] }
  }
}

// Whether the site is a splice whose legs all have the same wrong reading.
spec fn is_wrong_alike(plan: Plan, legs: [Legs], site: Int) -> Bool {
  legs.get(index_for_site(plan.expected.size, site)) == Legs.wrong_alike
}

// The site whose note covers this pin, if it reads wrong.
spec fn subject_of(plan: Plan, legs: [Legs], pin: Int) -> Int {
  opaque

  claim result == pin
    or (result > plan.expected.size
      and plan.covers(result, pin)
      and is_wrong_alike(plan, legs, result))
  claim every i in 0..legs.size {
    splice = site_for_index(plan.expected.size, i)
    if legs[i] is :wrong_alike and plan.covers(splice, pin) { result == splice }
  }

  at = plan.splices.find_where(splice => plan.expected.get(pin - 1) == splice.signature)
    else return pin
  if legs.get(at) == Legs.wrong_alike { site_for_index(plan.expected.size, at) } else { pin }
}

spec fn are_subjects(plan: Plan, legs: [Legs], sites: [Site], pins: [Pin]) -> Bool {
  (every pin in pins { sites.has(subject_of(plan, legs, pin)) }) and every site in sites {
    any pin in pins { subject_of(plan, legs, pin) == site }
  }
}

spec fn names_pins_showing(
  plan: Plan,
  seen: [Signature],
  legs: [Legs],
  sites: [Site],
  reading: Signature,
) -> Bool {
  every at in 0..seen.size {
    seen[at] != reading or sites.has(subject_of(plan, legs, at + 1))
  }
}

// A splice is only named if all its legs read alike, so the sites stand for just the same pins.
proof fn names_short(
  plan: Plan,
  seen: [Signature],
  legs: [Legs],
  reading: Signature,
  pins: [Pin],
  sites: [Site],
) {
  require are_read(plan, seen, legs), are_subjects(plan, legs, sites, pins)
  require lists_pins_showing(seen, pins, reading), copper.must_be_shorted(plan, seen, pins)
  claim are_shorted(plan, seen, sites), names_pins_showing(plan, seen, legs, sites, reading)

  prove every site in sites {
    every pin in 1..=seen.size { not plan.covers(site, pin) or seen[pin - 1] == reading }
  }

  prove every pin in pins { plan.covers(subject_of(plan, legs, pin), pin) }

  copper.is_same_short(plan, seen, pins, plan.pins_of(sites))
}

proof fn names_pins(plan: Plan, seen: [Signature], pins: [Pin]) {
  require copper.must_be_shorted(plan, seen, pins), every pin in pins { pin <= plan.expected.size }
  claim are_shorted(plan, seen, pins)

  copper.is_same_short(plan, seen, pins, plan.pins_of(pins))
}

proof fn splice_is_shorted(plan: Plan, seen: [Signature], site: Site, pin: Pin) {
  require seen.size == plan.expected.size, pin <= seen.size < site <= plan.site_count()

  spec splice = plan.splices[index_for_site(seen.size, site)]

  require Legs.all_right.are_true_of(splice, seen)
  require plan.expected[pin - 1] == 0, seen[pin - 1] == splice.signature

  claim are_shorted(plan, seen, [site, pin])

  copper.splice_touches_unused_pin(plan, seen, splice.legs[0] - 1, plan.pins_of([site, pin]))
}

// Whether this site gets a finding of its own.
spec fn is_subject(plan: Plan, seen: [Signature], legs: [Legs], site: Int) -> Bool {
  if 1 <= site <= min(seen.size, plan.expected.size) {
    seen[site - 1] != plan.expected[site - 1] and subject_of(plan, legs, site) == site
  } else {
    is_wrong_alike(plan, legs, site)
  }
}

// Whether the findings are in order, and are for just the subjects up to `last`.
spec fn have_subjects(
  plan: Plan,
  seen: [Signature],
  legs: [Legs],
  findings: [Finding],
  last: Int,
) -> Bool {
  (every finding in findings {
    finding.site <= last and is_subject(plan, seen, legs, finding.site)
  })
    and (every site in 1..=last {
      not is_subject(plan, seen, legs, site) or any finding in findings { finding.site == site }
    })
    and every i in 0..findings.size {
      every j in 0..i { findings[j].site < findings[i].site }
    }
}
