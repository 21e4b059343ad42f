// The plain diagnosis, which the program's own has to agree with. It shares no code with that one.
import ./plan { Plan }
import ./signatures { Signature }
import ./wiring { Pin }

// This is a pin, or else a splice, which is written as minus its controller pin.
pub type Site = Int

// The pins of a short share one list, since it may hold the whole cable.
pub type Pins = Frozen<List<Site>>

pub type Cause =
  | broken
  | wire_elsewhere(found_at: Pin)  // Nothing arrives, and its wire is on another pin.
  | wrong_wire(home: Pin)          // It has another pin's wire.
  | shorted(Pins)                  // The list includes this pin.
  | uncertain(Doubt)

pub type Doubt =
  | dead_cable  // Nothing arrives at any pin.
  // Nothing arrives, but other pins have all of its wire's on bits.
  | silent(may_reach: List<Site>)
  | displaced(home: Pin)  // It has another pin's wire, and its own is missing.
  | displaced_leg(home: Pin)  // It's a leg with another pin's wire, and its own could be anywhere.
  | duplicate(home: Site)  // It shows a splice's signature, or another wire's that shows twice.
  | mixed(suspects: Pins)  // Several wires reach it, but it isn't a plain short.
  | legs_alike  // Every leg of a splice has the same wrong reading, but it isn't a plain short.
  | unsent_signature  // It has as many on bits as a signature, but no wire is sent it.
  | garbled  // It isn't a signature, and no set of wires gives it.

pub data Finding { pin: Site, cause: Cause }

// A mixture is a reading that has on bits, but isn't any one wire's signature.
type Evidence {
  homes: Homes,
  pins_showing: Map<Signature, List<Pin>>,  // the wrong pins, apart from the silent ones
  mixtures: Map<Signature, Cause>,
  is_dead: Bool,
}

// The pins that should show each wire's signature. A splice has more than one.
type Homes = Map<Signature, List<Pin>>

fn find_homes(plan: Plan) -> Homes {
  var homes = Homes()
  for at, signature in plan.expected {
    if signature != 0 { homes.get_or_insert(signature, []).push(at + 1) }
  }

  homes
}

pub fn splice_with(plan: Plan, leg: Pin) -> Site {
  -(plan.wire_at(leg)?.from else panic("a leg has a row"))
}

fn wrong_pins(expected: [Signature], seen: [Signature]) -> List<Pin> {
  var pins = List<Pin>()
  for at in 0..seen.size {
    if seen[at] != expected[at] { pins.push(at + 1) }
  }

  pins
}

fn contains(reading: Signature, signature: Signature) -> Bool { (reading & signature) == signature }

// The bits that are on in at least one of some wires, and those that are on in exactly one.
data Coverage { any: Signature, once: Signature }

fn coverage(plan: Plan, wires: [Pin]) -> Coverage {
  var any: Signature = 0, twice: Signature = 0
  for signature in Set.of(wires.map(wire => plan.expected_at(wire))) {
    twice |= any & signature
    any |= signature
  }

  Coverage { any, once: any & ~twice }
}

// Returns the suspects that the reading can't be explained without, as each is the only source of
// one of its bits.
fn essential_wires(plan: Plan, reading: Signature, suspects: [Pin]) -> List<Pin> {
  covered = coverage(plan, suspects)
  if covered.any != reading { return [] }
  suspects.filter(wire => (plan.expected_at(wire) & covered.once) != 0)
}

fn explain_mixture(plan: Plan, reading: Signature, pins: [Pin], take suspects: List<Pin>) -> Cause {
  if coverage(plan, suspects).any != reading {
    looks_sent = plan.sent.any(sent => sent != 0 and sent.count_ones() == reading.count_ones())
    return :uncertain(if looks_sent { :unsent_signature } else { :garbled })
  }

  // If a suspect isn't essential, it may be broken instead, or in a second short that reads the
  // same.
  own_wires = pins.filter(pin => plan.is_used(pin))
  is_plain_short = suspects == own_wires and essential_wires(plan, reading, suspects) == suspects
  if is_plain_short {
    :shorted(Frozen.of(copy pins))
  } else {
    :uncertain(:mixed(Frozen.of(suspects)))
  }
}

fn gather_evidence(plan: Plan, seen: [Signature], wrong: [Pin]) -> Evidence {
  var pins_showing = Map<Signature, List<Pin>>()
  for pin in wrong {
    if seen[pin - 1] != 0 { pins_showing.get_or_insert(seen[pin - 1], []).push(pin) }
  }

  // A wire whose exact signature arrives anywhere touches no other wire, so it isn't a suspect.
  homes = find_homes(plan)
  arriving = Set.of(seen)
  missing = wrong.filter(pin => plan.is_used(pin) and not arriving.has(plan.expected_at(pin)))
  var candidates = Map<Signature, List<Pin>>(), essential = Set<Pin>()
  for reading, _ in pins_showing {
    if homes.has(reading) { continue }
    wires = missing.filter(wire => contains(reading, plan.expected_at(wire)))
    essential.extend(essential_wires(plan, reading, wires))
    candidates[reading] = wires
  }

  // Pins that a wire joins read the same, so one that's essential to a reading is in no other.
  var mixtures = Map<Signature, Cause>()
  for reading, wires in candidates {
    own = essential_wires(plan, reading, wires)
    suspects = wires.filter(wire => own.has(wire) or not essential.has(wire))
    mixtures[reading] = explain_mixture(plan, reading, pins_showing[reading], suspects)
  }

  Evidence { homes, pins_showing, mixtures, is_dead: seen.all(reading => reading == 0) }
}

fn Evidence.is_splice(self, signature: Signature) -> Bool {
  @homes.get(signature) is some([_, _, ..])
}

fn Evidence.may_reach(self, signature: Signature) -> List<Site> {
  var found = List<Site>()
  for reading, pins in @pins_showing {
    if contains(reading, signature) { found.push(pins[0]) }
  }

  found
}

fn Evidence.explain_silence(self, expected: Signature) -> Cause {
  if @pins_showing.get(expected) is some([pin]) { return :wire_elsewhere(pin) }

  may_reach = @may_reach(expected)
  if may_reach.is_empty() { :broken } else { :uncertain(:silent(may_reach)) }
}

// The pin shows the exact signature of the wire that belongs on `home`.
fn Evidence.explain_other_wire(self, plan: Plan, seen: [Signature], pin: Pin, home: Pin) -> Cause {
  reading = seen[pin - 1]
  is_also_at_home = seen[home - 1] == reading
  if is_also_at_home and not plan.is_used(pin) { return :shorted(Frozen.of([home, pin].sorted())) }
  if is_also_at_home or @pins_showing[reading].size > 1 { return :uncertain(:duplicate(home)) }

  is_own_wire_missing = plan.is_used(pin) and not @pins_showing.has(plan.expected_at(pin))
  if is_own_wire_missing { :uncertain(:displaced(home)) } else { :wrong_wire(home) }
}

// Whether the pin is a leg of a splice whose legs all read the same.
fn Evidence.reads_like_all_legs(self, plan: Plan, seen: [Signature], pin: Pin) -> Bool {
  legs = @homes[plan.expected_at(pin)]
  legs.size > 1 and legs.all(leg => seen[leg - 1] == seen[pin - 1])
}

// Returns the remaining pins that show this wrong pin's signature, while it shows theirs.
fn Evidence.partners(self, plan: Plan, seen: [Signature], pin: Pin) -> List<Pin> {
  (expected, reading) = (plan.expected_at(pin), seen[pin - 1])
  if expected == 0 or not @homes.has(reading) { return [] }
  ordinary = [expected, reading].filter(signature => not @is_splice(signature))
  if ordinary.size == 2 or ordinary.any(signature => seen.count(other => other == signature) > 1) {
    return []
  }

  @homes[reading].filter(
    other => seen[other - 1] == expected and not @reads_like_all_legs(plan, seen, other)
  )
}

fn Evidence.are_paired(self, plan: Plan, seen: [Signature], a: Pin, b: Pin) -> Bool {
  (for_a, for_b) = (@partners(plan, seen, a), @partners(plan, seen, b))
  if for_a == [b] and for_b == [a] { return true }
  door = plan.wire_at(a)?.door else return false
  for_a.filter(pin => plan.wire_at(pin)?.door == door) == [b]
    and for_b.filter(pin => plan.wire_at(pin)?.door == door) == [a]
}

// The rules are numbered as in NOTES.md, and `diagnose` applies rule 2.
fn Evidence.explain(self, plan: Plan, seen: [Signature], pin: Pin) -> Cause {
  (expected, reading) = (plan.expected_at(pin), seen[pin - 1])

  // Rule 1
  if @is_dead { return :uncertain(:dead_cable) }

  // Rule 3
  if @is_splice(expected) and reading == 0 {
    legs = @homes[expected]
    right_count = legs.count(leg => seen[leg - 1] == expected)
    if right_count > 0 and seen.count(other => other == expected) == right_count { return :broken }
  }

  // Rule 4
  for other in @partners(plan, seen, pin) {
    if @are_paired(plan, seen, pin, other) { return :wrong_wire(other) }
  }

  // Rule 5
  if expected == 0
      and @is_splice(reading)
      and @homes[reading].all(leg => seen[leg - 1] == reading) {
    return :shorted(Frozen.of([splice_with(plan, @homes[reading][0]), pin]))
  }

  // Rule 6
  if @is_splice(reading) {
    return :uncertain(:duplicate(splice_with(plan, @homes[reading][0])))
  }

  if @is_splice(expected) and reading == 0 {
    may_reach = @may_reach(expected)
    return :uncertain(
      :silent(if may_reach.is_empty() { [splice_with(plan, pin)] } else { may_reach })
    )
  }

  if @is_splice(expected) and @homes.get(reading) is some([home]) {
    is_shared = seen.count(other => other == reading) > 1
    return :uncertain(if is_shared { :duplicate(home) } else { :displaced_leg(home) })
  }

  // Rule 7
  if reading == 0 { return @explain_silence(expected) }
  if @homes.get(reading) is some([home]) { return @explain_other_wire(plan, seen, pin, home) }
  @mixtures[reading]
}

// `merged` has the splice for each leg that has no finding of its own.
fn name_splices(merged: Map<Pin, Site>, sites: [Site]) -> List<Site> {
  splices = Set.of(sites.filter_map(site => if site > 0 { merged.get(site) } else { none })).keys()
  splices.sorted_by(splice => -splice) + sites.filter(site => site < 0 or not merged.has(site))
}

fn Cause.naming_splices(self, merged: Map<Pin, Site>) -> Cause {
  match self {
    :shorted(sites) => :shorted(Frozen.of(name_splices(merged, sites.value)))
    :uncertain(:silent(sites)) => :uncertain(:silent(name_splices(merged, sites)))
    :uncertain(:mixed(sites)) => :uncertain(:mixed(Frozen.of(name_splices(merged, sites.value))))
    else => self
  }
}

fn reading_at(plan: Plan, seen: [Signature], site: Site) -> Signature {
  if site > 0 { return seen[site - 1] }
  seen[plan.expected.find(plan.sent[-site - 1]) else panic("a splice has legs")]
}

fn Finding.with_alike_first(self, plan: Plan, seen: [Signature]) -> Finding {
  :uncertain(:mixed(sites)) = @cause else return self
  alike = sites.value.filter(site => reading_at(plan, seen, site) == seen[@pin - 1])
  others = sites.value.filter(site => reading_at(plan, seen, site) != seen[@pin - 1])
  Finding { pin: @pin, cause: :uncertain(:mixed(Frozen.of(alike + others))) }
}

// Returns the findings for the pins in order, and then those for splices, by controller pin.
pub fn diagnose(plan: Plan, seen: [Signature]) -> List<Finding> {
  wrong = wrong_pins(plan.expected, seen)
  evidence = gather_evidence(plan, seen, wrong)

  var merged = Map<Pin, Site>(), for_splices = List<Finding>()
  for signature, legs in evidence.homes {
    reading = seen[legs[0] - 1]
    if evidence.is_dead or legs.size < 2 or reading == signature { continue }
    if legs.any(leg => seen[leg - 1] != reading) { continue }

    splice = splice_with(plan, legs[0])
    for leg in legs { merged[leg] = splice }
    cause: Cause = match evidence.mixtures.get(reading) {
      some(:shorted(pins)) => :shorted(pins)
      else => :uncertain(:legs_alike)
    }

    for_splices.push(Finding { pin: splice, cause })
  }

  for_pins = wrong
    .filter(pin => not merged.has(pin))
    .map(pin => Finding { pin, cause: evidence.explain(plan, seen, pin) })
  findings = for_pins + for_splices.sorted_by(finding => -finding.pin)
  named = if merged.is_empty() {
    findings
  } else {
    findings.map(finding => Finding { ..finding, cause: finding.cause.naming_splices(merged) })
  }

  named.map(finding => finding.with_alike_first(plan, seen))
}
