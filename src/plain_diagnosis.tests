// The plain diagnosis, which the program's own has to agree with. It shares no code with that one.
import ./plan { Plan }
import ./signatures { Signature }
import ./wiring { Pin }

// A splice is known by its controller pin.
pub type Site = pin(Pin) | splice(from: Pin)

pub type Cause =
  | broken
  | wire_elsewhere(found_at: Pin)  // Nothing arrives, and its wire is on another pin.
  | wrong_wire(home: Pin)          // It has another pin's wire.
  | shorted(List<Site>)            // The list includes this site.
  | uncertain(Doubt)

pub type Doubt =
  | dead_cable  // Nothing arrives at any pin.
  // Nothing arrives, but other pins have all of its wire's on bits.
  | silent(may_reach: List<Site>)
  | displaced(home: Pin)  // It has another pin's wire, and its own is missing.
  | displaced_leg(home: Pin)  // It's a leg with another pin's wire, and its own could be anywhere.
  | duplicate(home: Site)  // It shows a splice's signature, or another wire's that shows twice.
  | mixed(suspects: List<Site>)  // Several wires reach it, but it isn't a plain short.
  | legs_alike  // Every leg of a splice has the same wrong reading, but it isn't a plain short.
  | unsent_signature  // It has as many on bits as a signature, but no wire is sent it.
  | garbled  // It isn't a signature, and no set of wires gives it.

pub data Finding { site: Site, cause: Cause }

// A mixture is a reading that has on bits, but isn't any one wire's signature.
type Evidence {
  homes: Homes,
  pins_showing: Map<Signature, List<Pin>>,  // the wrong pins, apart from the silent ones
  suspects: Map<Signature, List<Pin>>,      // for each mixture, the wires that may be in it
  is_dead: Bool,
}

// The pins that should show each wire's signature. A splice has more than one.
type Homes = Map<Signature, List<Pin>>

fn find_homes(plan: Plan) -> Homes {
  var homes = Homes()
  for at, signature in plan.expected {
    if signature != 0 { homes.get_or_insert(signature, []).push(at + 1) }
  }

  homes
}

pub fn splice_with(plan: Plan, leg: Pin) -> Site {
  :splice(plan.wire_at(leg)?.from else panic("a leg has a row"))
}

// Returns the pin itself, or the splice's first leg.
pub fn Site.first_pin(self, plan: Plan) -> Pin {
  match self {
    :pin(pin) => pin
    :splice(from) => 1 + (plan.expected.find(plan.sent[from - 1]) else panic("a splice has legs"))
  }
}

pub fn Site.number(self) -> Pin {
  match self {
    :pin(number) | :splice(number) => number
  }
}

// A list has its splices first, by controller pin, and then its pins by number.
pub fn in_listed_order(sites: [Site]) -> List<Site> {
  sites.sorted_by(site => (site is :pin(_), site.number()))
}

fn wrong_pins(expected: [Signature], seen: [Signature]) -> List<Pin> {
  var pins = List<Pin>()
  for at in 0..seen.size {
    if seen[at] != expected[at] { pins.push(at + 1) }
  }

  pins
}

fn contains(reading: Signature, signature: Signature) -> Bool { (reading & signature) == signature }

// The bits that are on in at least one of some wires, and those that are on in exactly one.
data Coverage { any: Signature, once: Signature }

fn coverage(plan: Plan, wires: [Pin]) -> Coverage {
  var any: Signature = 0, twice: Signature = 0
  for signature in Set.of(wires.map(wire => plan.expected_at(wire))) {
    twice |= any & signature
    any |= signature
  }

  Coverage { any, once: any & ~twice }
}

// Returns the suspects that the reading can't be explained without, as each is the only source of
// one of its bits.
fn essential_wires(plan: Plan, reading: Signature, suspects: [Pin]) -> List<Pin> {
  covered = coverage(plan, suspects)
  if covered.any != reading { return [] }
  suspects.filter(wire => (plan.expected_at(wire) & covered.once) != 0)
}

fn gather_evidence(plan: Plan, seen: [Signature], wrong: [Pin]) -> Evidence {
  var pins_showing = Map<Signature, List<Pin>>()
  for pin in wrong {
    if seen[pin - 1] != 0 { pins_showing.get_or_insert(seen[pin - 1], []).push(pin) }
  }

  // A wire whose exact signature arrives anywhere touches no other wire, so it isn't a suspect.
  homes = find_homes(plan)
  arriving = Set.of(seen)
  missing = wrong.filter(pin => plan.is_used(pin) and not arriving.has(plan.expected_at(pin)))
  var candidates = Map<Signature, List<Pin>>(), essential = Set<Pin>()
  for reading, _ in pins_showing {
    if homes.has(reading) { continue }
    wires = missing.filter(wire => contains(reading, plan.expected_at(wire)))
    essential.extend(essential_wires(plan, reading, wires))
    candidates[reading] = wires
  }

  // Pins that a wire joins read the same, so one that's essential to a reading is in no other.
  var suspects = Map<Signature, List<Pin>>()
  for reading, wires in candidates {
    own = essential_wires(plan, reading, wires)
    suspects[reading] = wires.filter(wire => own.has(wire) or not essential.has(wire))
  }

  Evidence { homes, pins_showing, suspects, is_dead: seen.all(reading => reading == 0) }
}

fn Evidence.is_splice(self, signature: Signature) -> Bool {
  @homes.get(signature) is some([_, _, ..])
}

// Whether the pin is a leg of a splice whose legs all read the same.
fn Evidence.reads_like_all_legs(self, plan: Plan, seen: [Signature], pin: Pin) -> Bool {
  expected = plan.expected_at(pin)
  @is_splice(expected) and @homes[expected].all(leg => seen[leg - 1] == seen[pin - 1])
}

// Returns what these wrong pins are called. A splice that has its own finding stands for its legs.
fn Evidence.sites_of(self, plan: Plan, seen: [Signature], pins: [Pin]) -> List<Site> {
  sites = pins.map(pin => {
    is_merged = not @is_dead and @reads_like_all_legs(plan, seen, pin)
    if is_merged { splice_with(plan, pin) } else { Site.pin(pin) }
  })

  in_listed_order(Set.of(sites).keys())
}

fn Evidence.explain_mixture(self, plan: Plan, seen: [Signature], reading: Signature) -> Cause {
  (pins, suspects) = (@pins_showing[reading], @suspects[reading])
  if coverage(plan, suspects).any != reading {
    looks_sent = plan.sent.any(sent => sent != 0 and sent.count_ones() == reading.count_ones())
    return :uncertain(if looks_sent { :unsent_signature } else { :garbled })
  }

  // If a suspect isn't essential, it may be broken instead, or in a second short that reads the
  // same.
  own_wires = pins.filter(pin => plan.is_used(pin))
  is_plain_short = suspects == own_wires and essential_wires(plan, reading, suspects) == suspects
  if is_plain_short { return :shorted(@sites_of(plan, seen, pins)) }

  sites = @sites_of(plan, seen, suspects)
  :uncertain(:mixed(sites.sorted_by(site => seen[site.first_pin(plan) - 1] != reading)))
}

fn Evidence.may_reach(self, plan: Plan, seen: [Signature], signature: Signature) -> List<Site> {
  var found = List<Pin>()
  for reading, pins in @pins_showing {
    if contains(reading, signature) { found.push(pins[0]) }
  }

  @sites_of(plan, seen, found)
}

fn Evidence.explain_silence(self, plan: Plan, seen: [Signature], expected: Signature) -> Cause {
  if @pins_showing.get(expected) is some([pin]) { return :wire_elsewhere(pin) }

  may_reach = @may_reach(plan, seen, expected)
  if may_reach.is_empty() { :broken } else { :uncertain(:silent(may_reach)) }
}

// The pin shows the exact signature of the wire that belongs on `home`.
fn Evidence.explain_other_wire(self, plan: Plan, seen: [Signature], pin: Pin, home: Pin) -> Cause {
  reading = seen[pin - 1]
  is_also_at_home = seen[home - 1] == reading
  if is_also_at_home and not plan.is_used(pin) {
    return :shorted(in_listed_order([:pin(home), :pin(pin)]))
  }

  if is_also_at_home or @pins_showing[reading].size > 1 {
    return :uncertain(:duplicate(:pin(home)))
  }

  is_own_wire_missing = plan.is_used(pin) and not @pins_showing.has(plan.expected_at(pin))
  if is_own_wire_missing { :uncertain(:displaced(home)) } else { :wrong_wire(home) }
}

// Returns the remaining pins that show this wrong pin's signature, while it shows theirs.
fn Evidence.partners(self, plan: Plan, seen: [Signature], pin: Pin) -> List<Pin> {
  (expected, reading) = (plan.expected_at(pin), seen[pin - 1])
  if expected == 0 or not @homes.has(reading) { return [] }
  ordinary = [expected, reading].filter(signature => not @is_splice(signature))
  if ordinary.size == 2 or ordinary.any(signature => seen.count(other => other == signature) > 1) {
    return []
  }

  @homes[reading].filter(
    other => seen[other - 1] == expected and not @reads_like_all_legs(plan, seen, other)
  )
}

fn Evidence.are_paired(self, plan: Plan, seen: [Signature], a: Pin, b: Pin) -> Bool {
  (for_a, for_b) = (@partners(plan, seen, a), @partners(plan, seen, b))
  if for_a == [b] and for_b == [a] { return true }
  door = plan.wire_at(a)?.door else return false
  for_a.filter(pin => plan.wire_at(pin)?.door == door) == [b]
    and for_b.filter(pin => plan.wire_at(pin)?.door == door) == [a]
}

// The steps are those of "Which note a wrong pin gets" in NOTES.md.
fn Evidence.explain(self, plan: Plan, seen: [Signature], site: Site) -> Cause {
  pin = site.first_pin(plan)
  (expected, reading) = (plan.expected_at(pin), seen[pin - 1])

  // Step 1: a dead cable
  if @is_dead { return :uncertain(:dead_cable) }

  // Step 2: a splice whose legs all show the same wrong reading
  if site is :splice(_) {
    if @suspects.has(reading) and @explain_mixture(plan, seen, reading) is :shorted(sites) {
      return :shorted(sites)
    }

    return :uncertain(:legs_alike)
  }

  // Step 3: a broken leg
  if @is_splice(expected) and reading == 0 {
    legs = @homes[expected]
    right_count = legs.count(leg => seen[leg - 1] == expected)
    if right_count > 0 and seen.count(other => other == expected) == right_count { return :broken }
  }

  // Step 4: a crossing with a leg
  for other in @partners(plan, seen, pin) {
    if @are_paired(plan, seen, pin, other) { return :wrong_wire(other) }
  }

  // Step 5: an unused pin that touches a splice
  if expected == 0
      and @is_splice(reading)
      and @homes[reading].all(leg => seen[leg - 1] == reading) {
    return :shorted([splice_with(plan, @homes[reading][0]), site])
  }

  // Step 6: any other leg, or a pin with a splice's signature
  if @is_splice(reading) {
    return :uncertain(:duplicate(splice_with(plan, @homes[reading][0])))
  }

  if @is_splice(expected) and reading == 0 {
    may_reach = @may_reach(plan, seen, expected)
    return :uncertain(
      :silent(if may_reach.is_empty() { [splice_with(plan, pin)] } else { may_reach })
    )
  }

  if @is_splice(expected) and @homes.get(reading) is some([home]) {
    is_shared = seen.count(other => other == reading) > 1
    return :uncertain(if is_shared { :duplicate(:pin(home)) } else { :displaced_leg(home) })
  }

  // Step 7: as in a cable without splices
  if reading == 0 { return @explain_silence(plan, seen, expected) }
  if @homes.get(reading) is some([home]) { return @explain_other_wire(plan, seen, pin, home) }
  @explain_mixture(plan, seen, reading)
}

// Returns the findings for the pins in order, and then those for splices, by controller pin.
pub fn diagnose(plan: Plan, seen: [Signature]) -> List<Finding> {
  wrong = wrong_pins(plan.expected, seen)
  evidence = gather_evidence(plan, seen, wrong)
  sites = evidence.sites_of(plan, seen, wrong).sorted_by(site => site is :splice(_))
  sites.map(site => Finding { site, cause: evidence.explain(plan, seen, site) })
}
