// Works out why a cable's pins read wrong.
//
// A pin shows the OR of the signatures of all the wires that reach it. Every pin here is at the
// door end, and a wire is known by its home, which is the pin that it should reach. A splice's home
// is a Site of its own, and its legs are the pins that it should reach.
part proofs/diagnosis, proofs/spliced

import masks
import ./copper
import ./lists { are_distinct }
import ./plan { Plan, Site, index_for_site, site_for_index }
import ./signatures { Signature }
import ./splices { Legs, Swaps }
import ./wiring { Pin }

// Stands for a list of sites, which `Diagnosis.sites` returns. The sites of a short share one list,
// since it may hold the whole cable.
pub type Sites { start: Size, end: Size }

pub type Cause =
  | broken                         // On a leg, it's just that leg that's broken.
  | wire_elsewhere(found_at: Pin)  // Nothing arrives, and its wire is on another pin.
  | wrong_wire(home: Pin)          // It has another pin's wire.
  | shorted(Sites)                 // The list includes this site.
  | uncertain(Doubt)

pub type Doubt =
  | silent(may_reach: Sites)  // Nothing arrives, but other pins have all of its wire's on bits.
  | displaced(home: Pin)  // It has another pin's wire, and its own is missing.
  | displaced_leg(home: Pin)  // It's a leg with another pin's wire, and its own could be anywhere.
  | duplicate(home: Site)  // It shows a splice's signature, or another wire's that shows twice.
  | mixed(suspects: Sites)  // Several wires reach it, but it isn't a plain short.
  | legs_alike  // Every leg of a splice has the same wrong reading, but it isn't a plain short.
  | unsent_signature  // It has as many on bits as a signature, but no wire is sent it.
  | garbled  // It isn't a signature, and no set of wires gives it.

pub data Finding { site: Site, cause: Cause }

// The wrong pins that show one reading, other than silence.
data Group { reading: Signature, first_pin: Pin, pin_count: Size, mixture: Size? }

// A reading that has on bits, but isn't any one wire's signature.
data Mixture {
  reading: Signature,
  used_pins: Size = 0,
  telling_bits: Signature = 0,  // The reading can't be explained without a wire that has one.
  cause: Cause = :uncertain(:garbled),
}

// A wire whose exact signature arrives nowhere. Any other touches no second wire. A splice is
// listed for each of its legs, and all but the first are repeats, since it's still only one source.
data MissingWire { home: Pin, signature: Signature, is_repeat: Bool, is_essential: Bool = false }

// The homes of the missing wires that may be in one mixture, in order, and the bits that they have.
data Suspects {
  alike: List<Pin> = [],  // These pins show the mixture themselves.
  others: List<Pin> = [],
  covered: Coverage = Coverage {},
}

// The findings for one cable. Its lists are reused for the next, so it seldom allocates.
pub type Diagnosis {
  pub readonly is_dead: Bool = false,  // Nothing arrives at any pin, so none has its own finding.
  pub readonly findings: List<Finding> = [],
  listed_sites: List<Site> = [],
  wrong: List<Pin> = [],
  legs: List<Legs> = [],  // for each splice
  swaps: Swaps = Swaps(),
  groups: List<Group> = [],
  group_numbers: List<u16>,  // for each possible reading, counting from 1, or 0 if it has none
  mixtures: List<Mixture> = [],
  missing: List<MissingWire> = [],
  suspects: Suspects = Suspects {},
  found_pins: List<Pin> = [],  // the pins that a cause will name, until they're listed as sites
}
  // Clearing the groups' numbers clears the whole table, so no cable affects the next.
  claim number_only_groups(@group_numbers, @groups)

// Whether each pin that reads wrong is covered by just one finding, and no other pin is.
pub spec fn cover_wrong_pins(plan: Plan, seen: [Signature], findings: [Finding]) -> Bool {
  seen.size == plan.expected.size
    and (every finding in findings { finding.site <= plan.site_count() })
    and (every pin in 1..=seen.size {
      (seen[pin - 1] != plan.expected[pin - 1])
        == any finding in findings { plan.covers(finding.site, pin) }
    })
    and every pin in 1..=seen.size {
      every i in 0..findings.size {
        every j in 0..i {
          not (plan.covers(findings[i].site, pin) and plan.covers(findings[j].site, pin))
        }
      }
    }
}

// Whether the cause is true of every cable that reads this way, or else is called uncertain.
// `listed` has the sites of a short.
pub spec fn is_justified(plan: Plan, seen: [Signature], listed: [Site], finding: Finding) -> Bool {
  at = finding.site - 1
  match finding.cause {
    :broken => if is_leg(plan, finding.site) {
      copper.must_be_broken_leg(plan, seen, at)
    } else {
      copper.must_be_broken(plan, seen, at)
    }
    :wire_elsewhere(found_at) =>
      seen.get(at) == 0 and copper.must_be_on(plan, seen, at, found_at - 1)
    :wrong_wire(home) => home != finding.site
      and (is_leg(plan, home) or copper.must_be_on(plan, seen, home - 1, at))
      and if is_leg(plan, home) or is_leg(plan, finding.site) {
        copper.must_be_swapped(plan, seen, home - 1, at)
      }
    :shorted(list) => list.start <= list.end <= listed.size
      and listed[list.start..list.end].has(finding.site)
      and are_shorted(plan, seen, listed[list.start..list.end])
    :uncertain(_) => true
  }
}

pub spec fn is_leg(plan: Plan, pin: Int) -> Bool {
  1 <= pin <= plan.expected.size and plan.is_spliced(plan.expected[pin - 1])
}

// A splice is only in a short if all of its legs are.
pub spec fn are_shorted(plan: Plan, seen: [Signature], sites: [Site]) -> Bool {
  opaque
  (every site in sites { site <= plan.site_count() })
    and copper.must_be_shorted(plan, seen, plan.pins_of(sites))
}

pub fn Diagnosis.new(plan: Plan) -> Diagnosis {
  Diagnosis { group_numbers: List.filled(1 << plan.pattern_count, u16(0)) }
}

pub fn Diagnosis.sites(self, list: Sites) -> [Site] { @listed_sites[list.start..list.end] }

fn list_sites(edit listed: List<Site>, sites: [Site]) -> Sites {
  claim listed == old listed + sites
    and result == Sites { start: old listed.size, end: listed.size }

  start = listed.size
  listed.extend(sites)
  Sites { start, end: listed.size }
}

// Whether `pins` has just those of the first `count` pins that read wrong, in order.
spec fn lists_wrong_pins(
  expected: [Signature],
  seen: [Signature],
  pins: [Pin],
  count: Int,
) -> Bool {
  count <= seen.size
    and count <= expected.size
    and (every pin in pins { pin <= count and seen[pin - 1] != expected[pin - 1] })
    and (every at in 0..count {
      if seen[at] != expected[at] { pins.has(at + 1) }
    })
    and every i in 1..pins.size { pins[i - 1] < pins[i] }
}

simd fn is_silent(seen: [Signature]) -> Bool {
  claim result == every reading in seen { reading == 0 }

  // The last byte of a reading always has a used pin, so that settles it for most cables.
  if seen.last_items(8).any(reading => reading != 0) { return false }

  var on_bits: Signature = 0
  for reading in seen { on_bits |= reading }

  on_bits == 0
}

simd fn find_wrong_pins(expected: [Signature], seen: [Signature], edit pins: List<Pin>) {
  require seen.size == expected.size
  claim lists_wrong_pins(expected, seen, pins, seen.size)

  pins.clear()
  var first: Size = 0
  while first + 32 <= seen.size {
    var differing = u64(masks.bitmask_x32(k => seen[first + k] != expected[first + k]))
    spec var from = 0
    while differing != 0 {
      invariant 0 <= from <= 32
      invariant every k in 0..64 {
        has_bit(differing, k) == (from <= k < 32 and seen[first + k] != expected[first + k])
      }

      invariant lists_wrong_pins(expected, seen, pins, first + from)

      lane = masks.first_set_bit(differing)
      pins.push(first + lane + 1)
      spec from = lane + 1
      differing = masks.clear_first_set_bit(differing)
    }

    first += 32
  }

  for at in first..seen.size {
    if seen[at] != expected[at] { pins.push(at + 1) }
  }
}

fn contains(reading: Signature, signature: Signature) -> Bool { (reading & signature) == signature }

// The bits that are on in at least one of some wires, and those that are on in at least two.
data Coverage { any: Signature = 0, twice: Signature = 0 }

fn Coverage.add(edit self, signature: Signature) {
  @twice |= @any & signature
  @any |= signature
}

fn Coverage.once(self) -> Signature { @any & ~@twice }

fn Diagnosis.is_shown(self, reading: Signature) -> Bool { @group_numbers[reading] != 0 }

fn Diagnosis.group_of(self, reading: Signature) -> read Group {
  @groups[Int(@group_numbers[reading]) - 1]
}

fn Diagnosis.legs_of(self, plan: Plan, splice: Site) -> Legs { @legs[plan.splice_index(splice)] }

// Returns what notes call this pin, which is its splice if all of its legs read wrong alike.
fn site_of(plan: Plan, legs: [Legs], pin: Pin) -> Site {
  proved require pin <= plan.expected.size, legs.size == plan.splices.size
  claim result == subject_of(plan, legs, pin)

  if plan.splice_of(pin) is some(splice) and legs[plan.splice_index(splice)] is :wrong_alike {
    splice
  } else {
    pin
  }
}

// Lists pins that are in order. A splice that has its own finding replaces its legs, and comes
// before any pins.
fn list_pins(edit listed: List<Site>, plan: Plan, legs: [Legs], pins: [Pin]) -> Sites {
  proved require legs.size == plan.splices.size, every pin in pins { pin <= plan.expected.size }
  claim (old listed).is_prefix_of(listed)
  claim result.start == old listed.size and result.end == listed.size
  claim are_subjects(plan, legs, listed[result.start..], pins)

  if not legs.has(:wrong_alike) { return list_sites(edit listed, pins) }
  var sites = pins.map(pin => site_of(plan, legs, pin))
  sites.sort_by(site => (not plan.is_splice(site), site))
  sites.dedup()
  list_sites(edit listed, sites)
}

fn Diagnosis.group_wrong_pins(edit self, plan: Plan, seen: [Signature]) {
  proved require are_wrong(plan, seen, @wrong)
  claim are_grouped(seen, @wrong, @groups, @group_numbers)
  claim are_mixtures(plan, seen, @wrong, @groups, @mixtures)
  claim every mixture in @mixtures { mixture.telling_bits == 0 }

  for group in @groups { @group_numbers[group.reading] = 0 }

  @groups.clear()
  @mixtures.clear()
  for done, pin in @wrong {
    invariant number_only_groups(@group_numbers, @groups)
    invariant are_grouped(seen, @wrong[..done], @groups, @group_numbers)
    invariant are_mixtures(plan, seen, @wrong[..done], @groups, @mixtures)

    reading = seen[pin - 1]
    proof one_more_pin(plan, seen, @wrong, done)
    if reading == 0 { continue }
    if not @is_shown(reading) {
      mixture = if plan.home_of(reading) is none { some(@mixtures.size) } else { none }
      if mixture is not none { @mixtures.push(Mixture { reading }) }
      @groups.push(Group { reading, first_pin: pin, pin_count: 0, mixture })
      @group_numbers[reading] = u16(@groups.size)
    }

    edit group = @groups[Int(@group_numbers[reading]) - 1]
    group.pin_count += 1
    if group.mixture is some(at) { @mixtures[at].used_pins += Int(plan.is_used(pin)) }
  }
}

// A wire is essential to a mixture if it's the only source of one of its bits.
fn find_essential_wires(edit mixture: Mixture, edit missing: [MissingWire]) {
  proved require mixture.telling_bits == 0, have_originals(missing)
  claim have_originals(missing)
  claim identical(mixture, Mixture { ..old mixture, telling_bits: mixture.telling_bits })
  claim are_telling(mixture, missing)
  claim every i, wire in missing {
    before = (old missing)[i]
    wire.home == before.home
      and wire.signature == before.signature
      and wire.is_repeat == before.is_repeat
      and wire.is_essential == (before.is_essential or is_told(mixture, wire.signature))
  }

  var covered = Coverage {}
  for done, wire in missing {
    invariant every i in 0..done {
      missing[i].is_repeat
        or not contains(mixture.reading, missing[i].signature)
        or contains(covered.any, missing[i].signature)
    }

    invariant every i in 0..done {
      every j in 0..done {
        i == j
          or missing[i].is_repeat
          or missing[j].is_repeat
          or not contains(mixture.reading, missing[i].signature)
          or not contains(mixture.reading, missing[j].signature)
          or contains(covered.twice, missing[i].signature & missing[j].signature)
      }
    }

    is_source = contains(mixture.reading, wire.signature) & (not wire.is_repeat)
    covered.add(if is_source { wire.signature } else { 0 })
  }

  if covered.any != mixture.reading { return }
  mixture.telling_bits = covered.once()
  for edit wire in missing {
    wire.is_essential |= contains(mixture.reading, wire.signature)
      & ((wire.signature & mixture.telling_bits) != 0)
  }
}

fn Suspects.gather(
  edit self,
  plan: ProofOnly<Plan>,
  seen: [Signature],
  mixture: Mixture,
  missing: [MissingWire],
) {
  proved require seen.size == plan.expected.size
  proved require are_missing(plan, seen, missing), have_originals(missing)
  claim @are_for(plan, seen, mixture, missing)

  @alike.clear()
  @others.clear()
  var covered = Coverage {}
  spec var homes: List<Pin> = []
  spec var sources: List<Pin> = []
  for done, wire in missing {
    invariant lists_suspects(mixture, missing, done, homes, sources)
    invariant not @others.is_empty() or @alike == homes
    invariant @are_split(seen, mixture.reading)

    // `covered` has each suspect's bits once, however many legs it has.
    invariant are_covered(plan, sources, mixture.reading, covered)

    if not contains(mixture.reading, wire.signature) { continue }

    // Pins that a wire joins read the same, so one that's essential to a reading is in no other.
    if wire.is_essential and (wire.signature & mixture.telling_bits) == 0 { continue }

    if seen[wire.home - 1] == mixture.reading {
      @alike.push(wire.home)
    } else {
      @others.push(wire.home)
    }

    spec homes = homes + [wire.home]
    if not wire.is_repeat {
      proof cover_one_more(plan, sources, mixture.reading, covered, wire.home)
      spec sources = sources + [wire.home]
      covered.add(wire.signature)
    }
  }

  proof cover_repeats(plan, seen, mixture, missing, homes, sources, covered)
  @covered = covered
}

// The suspects have to be just the used pins that show the mixture. If one of them isn't essential,
// it may be broken instead, or in a second short that reads the same.
fn Suspects.are_plain_short(self, plan: Plan, mixture: Mixture) -> Bool {
  @others.is_empty()
    and @alike.size == mixture.used_pins
    and @alike.all(home => (plan.expected_at(home) & @covered.once()) != 0)
}

// A note may cut the list short, so the suspects that show the mixture go before the others.
fn Diagnosis.list_suspects(edit self, plan: Plan) -> Sites {
  proved require @legs.size == plan.splices.size
  proved require every pin in @suspects.alike { pin <= plan.expected.size }
  proved require every pin in @suspects.others { pin <= plan.expected.size }
  claim (old @listed_sites).is_prefix_of(@listed_sites)

  alike = list_pins(edit @listed_sites, plan, @legs, @suspects.alike)
  others = list_pins(edit @listed_sites, plan, @legs, @suspects.others)
  Sites { start: alike.start, end: others.end }
}

fn find_pins_showing(seen: [Signature], pins: [Pin], reading: Signature, edit found: List<Pin>) {
  claim found == pins.filter(pin => shows(seen, pin, reading))

  found.clear()
  for pin in pins {
    if seen[pin - 1] == reading { found.push(pin) }
  }
}

// Lists all the pins of a plain short, which may take in unused pins beside its suspects.
fn Diagnosis.list_short(edit self, plan: Plan, seen: [Signature], mixture: Mixture) -> Sites {
  proved require are_wrong(plan, seen, @wrong), are_grouped(seen, @wrong, @groups, @group_numbers)
  proved require is_mixture(plan, seen, @wrong, mixture), are_read(plan, seen, @legs)
  proved require has_all_suspects(plan, seen, mixture, @missing)
  proved require @suspects.are_for(plan, seen, mixture, @missing)
  proved require @suspects.covered.any == mixture.reading, @suspects.are_plain_short(plan, mixture)
  claim (old @listed_sites).is_prefix_of(@listed_sites)
  claim explains(plan, seen, @legs, @listed_sites, mixture.reading, :shorted(result))

  proof suspects_are_all(plan, seen, @wrong, mixture, @suspects.alike, @suspects.covered)
  has_unused_pins = @group_of(mixture.reading).pin_count > mixture.used_pins
  if has_unused_pins {
    find_pins_showing(seen, @wrong, mixture.reading, edit @found_pins)
  }

  pins = if has_unused_pins { @found_pins[..] } else { @suspects.alike[..] }
  prove lists_pins_showing(seen, pins, mixture.reading)
  proof is_short(plan, seen, mixture, @missing, @suspects.alike, @suspects.covered, pins)
  list = list_pins(edit @listed_sites, plan, @legs, pins)
  proof names_short(plan, seen, @legs, mixture.reading, pins, @listed_sites[list.start..])
  list
}

// No set of wires gives this reading, and it's no one wire's. So if it's a signature at all, it's
// one that the list doesn't use.
fn explain_stray_reading(plan: Plan, reading: Signature) -> Doubt {
  proved require not plan.expected.has(reading)

  if signatures.is_signature(reading, plan.pattern_count) { :unsent_signature } else { :garbled }
}

fn Diagnosis.explain_mixture(edit self, plan: Plan, seen: [Signature], mixture: Mixture) -> Cause {
  proved require are_wrong(plan, seen, @wrong), are_grouped(seen, @wrong, @groups, @group_numbers)
  proved require is_mixture(plan, seen, @wrong, mixture), are_missing(plan, seen, @missing)
  proved require has_all_suspects(plan, seen, mixture, @missing), have_originals(@missing)
  proved require are_read(plan, seen, @legs)
  claim (old @listed_sites).is_prefix_of(@listed_sites)
  claim explains(plan, seen, @legs, @listed_sites, mixture.reading, result)

  @suspects.gather(proof_only(plan), seen, mixture, @missing)
  if @suspects.covered.any != mixture.reading {
    :uncertain(explain_stray_reading(plan, mixture.reading))
  } else if @suspects.are_plain_short(plan, mixture) {
    :shorted(@list_short(plan, seen, mixture))
  } else {
    :uncertain(:mixed(@list_suspects(plan)))
  }
}

fn Diagnosis.find_missing_wires(edit self, plan: Plan, seen: ProofOnly<[Signature]>) {
  proved require are_wrong(plan, seen, @wrong), are_grouped(seen, @wrong, @groups, @group_numbers)
  proved require are_read(plan, seen, @legs)
  claim are_missing(plan, seen, @missing), have_originals(@missing)
  claim every wire in @missing { not wire.is_essential }

  @missing.clear()
  for done, home in @wrong {
    invariant every wire in @missing {
      not wire.is_essential and is_wire(plan, wire) and @wrong[..done].has(wire.home)
    }

    invariant every wire in @missing {
      not seen.has(wire.signature) and wire.is_repeat == is_later_leg(plan, wire.home)
    }

    invariant every i in 0..done {
      plan.expected[@wrong[i] - 1] == 0
        or seen.has(plan.expected[@wrong[i] - 1])
        or any wire in @missing { wire.home == @wrong[i] }
    }

    signature = plan.expected_at(home)
    if signature == 0 or @is_shown(signature) { continue }
    if plan.splice_of(home) is some(splice) {
      if @legs_of(plan, splice).has_right_leg { continue }
      @missing.push(MissingWire { home, signature, is_repeat: home != plan.splice(splice).legs[0] })
    } else {
      @missing.push(MissingWire { home, signature, is_repeat: false })
    }
  }
}

fn find_all_essential_wires(edit mixtures: [Mixture], edit missing: [MissingWire]) {
  proved require every mixture in mixtures { mixture.telling_bits == 0 }
  proved require every wire in missing { not wire.is_essential }
  proved require have_originals(missing)
  claim are_alike(mixtures, old mixtures),
    are_same_wires(missing, old missing),
    have_originals(missing)
  claim every mixture in mixtures { are_telling(mixture, missing) }
  claim every wire in missing {
    not wire.is_essential or any mixture in mixtures { is_told(mixture, wire.signature) }
  }

  for edit mixture in mixtures { find_essential_wires(edit mixture, edit missing) }
}

fn Diagnosis.explain_mixtures(edit self, plan: Plan, seen: [Signature]) {
  proved require are_wrong(plan, seen, @wrong), are_grouped(seen, @wrong, @groups, @group_numbers)
  proved require are_mixtures(plan, seen, @wrong, @groups, @mixtures)
  proved require every mixture in @mixtures { mixture.telling_bits == 0 }
  proved require are_read(plan, seen, @legs)
  claim are_alike(@mixtures, old @mixtures)
  claim every mixture in @mixtures {
    explains(plan, seen, @legs, @listed_sites, mixture.reading, mixture.cause)
  }

  @find_missing_wires(plan, proof_only(seen))
  find_all_essential_wires(edit @mixtures, edit @missing)
  spec told = @mixtures
  for at in 0..@mixtures.size {
    proof finds_all_suspects(plan, seen, @wrong, told, @missing, at)
    @mixtures[at].cause = @explain_mixture(plan, seen, @mixtures[at])
  }
}

fn Diagnosis.explain_silence(
  edit self,
  plan: Plan,
  seen: ProofOnly<[Signature]>,
  pin: Pin,
) -> Cause {
  proved require are_wrong(plan, seen, @wrong), are_grouped(seen, @wrong, @groups, @group_numbers)
  proved require @wrong.has(pin), seen[pin - 1] == 0
  proved require are_read(plan, seen, @legs)
  claim (old @listed_sites).is_prefix_of(@listed_sites)
  claim is_justified(plan, seen, @listed_sites, Finding { site: pin, cause: result })

  expected = plan.expected_at(pin)
  splice = plan.splice_of(pin)
  if splice is some(site) {
    if @legs_of(plan, site).has_right_leg and not @is_shown(expected) {
      proof copper.is_broken_leg(plan, seen, pin - 1)
      return :broken
    }
  } else if @is_shown(expected) and @group_of(expected).pin_count == 1 {
    proof is_only_pin(plan, seen, @wrong, pin, @group_of(expected).first_pin)
    return :wire_elsewhere(@group_of(expected).first_pin)
  }

  @found_pins.clear()
  for done, group in @groups {
    invariant not @found_pins.is_empty()
      or every i in 0..done { not contains(@groups[i].reading, expected) }

    if contains(group.reading, expected) { @found_pins.push(group.first_pin) }
  }

  if not @found_pins.is_empty() {
    return :uncertain(:silent(list_pins(edit @listed_sites, plan, @legs, @found_pins)))
  }

  // No leg reads right, so the break may be in the splice or before it.
  if splice is some(site) {
    return :uncertain(:silent(list_sites(edit @listed_sites, [site])))
  }

  proof copper.is_broken(plan, seen, pin - 1)
  :broken
}

// Whether this wrong pin could be half of a swap that has a leg in it. An ordinary wire's signature
// has to show on just one pin.
fn Diagnosis.may_be_swapped(self, plan: Plan, seen: [Signature], pin: Pin) -> Bool {
  proved require are_wrong(plan, seen, @wrong), are_grouped(seen, @wrong, @groups, @group_numbers)
  proved require @wrong.has(pin), @legs.size == plan.splices.size
  claim if result { splices.can_swap(plan, seen, pin) }

  reading = seen[pin - 1]
  home = plan.home_of(reading) else return false
  if not plan.is_used(pin) or site_of(plan, @legs, pin) != pin { return false }
  plan.is_splice(home) or (plan.is_leg(pin) and @group_of(reading).pin_count == 1)
}

fn Diagnosis.examine_splices(edit self, plan: Plan, seen: [Signature]) {
  proved require are_wrong(plan, seen, @wrong), are_grouped(seen, @wrong, @groups, @group_numbers)
  claim are_read(plan, seen, @legs)
  claim plan.splices.is_empty() or @swaps.are_for(plan, seen)

  @legs.clear()
  if plan.splices.is_empty() { return }
  for splice in plan.splices { @legs.push(splices.read_legs(splice, seen)) }

  @swaps.clear()
  for pin in @wrong {
    if @may_be_swapped(plan, seen, pin) { @swaps.add(plan, seen, pin) }
  }
}

// The pin shows the exact signature of the wire or the splice that belongs on `home`.
fn Diagnosis.explain_other_wire(
  edit self,
  plan: Plan,
  seen: [Signature],
  pin: Pin,
  home: Site,
) -> Cause {
  proved require are_wrong(plan, seen, @wrong), are_grouped(seen, @wrong, @groups, @group_numbers)
  proved require are_read(plan, seen, @legs), plan.splices.is_empty() or @swaps.are_for(plan, seen)
  proved require @wrong.has(pin), plan.is_home(home, seen[pin - 1])
  claim (old @listed_sites).is_prefix_of(@listed_sites)
  claim is_justified(plan, seen, @listed_sites, Finding { site: pin, cause: result })

  is_splice = plan.is_splice(home)
  if (is_splice or plan.is_leg(pin)) and @swaps.partner_of(plan, seen, pin) is some(partner) {
    // Each of the two pins shows an exact signature, so it has just the other's wire.
    proof copper.is_swapped(plan, seen, partner - 1, pin - 1)
    proof if not is_leg(plan, partner) { copper.is_only_on(plan, seen, partner - 1, pin - 1) }
    return :wrong_wire(partner)
  }

  reading = seen[pin - 1]
  is_also_at_home = if is_splice {
    @legs_of(plan, home) is :all_right
  } else {
    seen[home - 1] == reading
  }

  if is_also_at_home and not plan.is_used(pin) {
    sites = if is_splice or home < pin { [home, pin] } else { [pin, home] }
    proof if is_splice {
      splice_is_shorted(plan, seen, home, pin)
    } else {
      copper.touches_unused_pin(plan, seen, home - 1, pin - 1)
      names_pins(plan, seen, [min(home, pin), max(home, pin)])
    }

    return :shorted(list_sites(edit @listed_sites, sites))
  }

  is_shared = is_splice or is_also_at_home or @group_of(reading).pin_count > 1
  if is_shared { return :uncertain(:duplicate(home)) }

  if plan.is_leg(pin) { return :uncertain(:displaced_leg(home)) }

  is_own_wire_missing = plan.is_used(pin) and not @is_shown(plan.expected_at(pin))
  if is_own_wire_missing { return :uncertain(:displaced(home)) }

  proof is_only_pin(plan, seen, @wrong, home, pin)
  :wrong_wire(home)
}

fn Diagnosis.explain(edit self, plan: Plan, seen: [Signature], pin: Pin) -> Cause {
  proved require are_wrong(plan, seen, @wrong), are_grouped(seen, @wrong, @groups, @group_numbers)
  proved require @wrong.has(pin),
    are_explained(plan, seen, @legs, @listed_sites, @groups, @mixtures)
  proved require are_read(plan, seen, @legs), subject_of(plan, @legs, pin) == pin
  proved require plan.splices.is_empty() or @swaps.are_for(plan, seen)
  claim (old @listed_sites).is_prefix_of(@listed_sites)
  claim is_justified(plan, seen, @listed_sites, Finding { site: pin, cause: result })

  reading = seen[pin - 1]
  if reading == 0 { return @explain_silence(plan, proof_only(seen), pin) }
  if plan.home_of(reading) is some(home) { return @explain_other_wire(plan, seen, pin, home) }
  @mixtures[@group_of(reading).mixture else panic("a reading with no home is a mixture")].cause
}

fn Diagnosis.explain_splice(self, plan: Plan, seen: [Signature], splice: Site) -> Cause {
  proved require are_wrong(plan, seen, @wrong), are_grouped(seen, @wrong, @groups, @group_numbers)
  proved require are_explained(plan, seen, @legs, @listed_sites, @groups, @mixtures)
  proved require are_read(plan, seen, @legs), is_wrong_alike(plan, @legs, splice)
  claim is_justified(plan, seen, @listed_sites, Finding { site: splice, cause: result })

  reading = seen[plan.pin_of(splice) - 1]
  if reading != 0
      and @group_of(reading).mixture is some(at)
      and @mixtures[at].cause is :shorted(sites) {
    return :shorted(sites)
  }

  :uncertain(:legs_alike)
}

fn Diagnosis.add_pin_findings(edit self, plan: Plan, seen: [Signature]) {
  proved require are_wrong(plan, seen, @wrong), are_grouped(seen, @wrong, @groups, @group_numbers)
  proved require are_explained(plan, seen, @legs, @listed_sites, @groups, @mixtures)
  proved require are_read(plan, seen, @legs), @findings.is_empty()
  proved require plan.splices.is_empty() or @swaps.are_for(plan, seen)
  claim are_explained(plan, seen, @legs, @listed_sites, @groups, @mixtures)
  claim have_subjects(plan, seen, @legs, @findings, seen.size)
  claim every finding in @findings { is_justified(plan, seen, @listed_sites, finding) }

  for at in 0..@wrong.size {
    invariant have_subjects(plan, seen, @legs, @findings, if at == 0 { 0 } else { @wrong[at - 1] })

    pin = @wrong[at]
    if site_of(plan, @legs, pin) != pin { continue }
    cause = @explain(plan, seen, pin)
    @findings.push(Finding { site: pin, cause })
  }
}

fn Diagnosis.add_splice_findings(edit self, plan: Plan, seen: [Signature]) {
  proved require are_wrong(plan, seen, @wrong), are_grouped(seen, @wrong, @groups, @group_numbers)
  proved require are_explained(plan, seen, @legs, @listed_sites, @groups, @mixtures)
  proved require are_read(plan, seen, @legs), have_subjects(plan, seen, @legs, @findings, seen.size)
  proved require every finding in @findings { is_justified(plan, seen, @listed_sites, finding) }
  claim have_subjects(plan, seen, @legs, @findings, plan.site_count())
  claim every finding in @findings { is_justified(plan, seen, @listed_sites, finding) }

  for at, legs in @legs {
    invariant have_subjects(plan, seen, @legs, @findings, site_for_index(seen.size, at) - 1)

    if legs is not :wrong_alike { continue }
    site = plan.splice_site(at)
    @findings.push(Finding { site, cause: @explain_splice(plan, seen, site) })
  }
}

// Replaces the findings with one for each pin that reads wrong, in order. If all of a splice's legs
// read wrong alike, it has one in place of theirs. A dead cable is just marked as that.
pub fn Diagnosis.diagnose(edit self, plan: Plan, seen: [Signature]) {
  require seen.size == plan.expected.size
  claim @is_dead == every reading in seen { reading == 0 }
  claim @is_dead or cover_wrong_pins(plan, seen, @findings)
  claim not @is_dead or @findings.is_empty()
  claim @is_orderly()

  // When several faults could explain a reading, the cause is called uncertain.
  claim every finding in @findings { is_justified(plan, seen, @listed_sites, finding) }

  @listed_sites.clear()
  @findings.clear()
  @is_dead = is_silent(seen)
  if @is_dead { return }

  find_wrong_pins(plan.expected, seen, edit @wrong)
  @group_wrong_pins(plan, seen)
  @examine_splices(plan, seen)
  if not @mixtures.is_empty() { @explain_mixtures(plan, seen) }
  @add_pin_findings(plan, seen)
  @add_splice_findings(plan, seen)
}

// Whether the findings are in order, and each site of a short is in its own list.
pub spec fn Diagnosis.is_orderly(self) -> Bool {
  (every i in 0..@findings.size {
    every j in 0..i { @findings[j].site < @findings[i].site }
  })
    and every finding in @findings {
      if finding.cause is :shorted(list) { @listed(list).has(finding.site) }
    }
}

// Like `sites`, but for any argument.
pub spec fn Diagnosis.listed(self, list: Sites) -> [Site] {
  if list.start <= list.end <= @listed_sites.size {
    @listed_sites[list.start..list.end]
  } else {
    []
  }
}

pub fn Diagnosis.cause_at(self, site: Site) -> Cause? {
  proved require @is_orderly()
  claim every finding in @findings { finding.site != site or result == finding.cause }

  finding = try @findings.get(@findings.partition_point(each => each.site < site))
  if finding.site == site { finding.cause } else { none }
}
