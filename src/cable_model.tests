// Checks the diagnosis against a model of the copper, which knows nothing of how it reasons.
import random
import ./fixtures { as_sites, diagnose, straight_cable }
import ./plain_diagnosis { Cause, Finding, Site }
import ./plan { Plan }
import ./signatures { Signature }
import ./wiring

// Each pin has the number of its net. Pins on the same net are connected.
data Cable { controller_nets: List<Int>, door_nets: List<Int> }

fn good_cable(wire_count: Size, pin_count: Size) -> Cable {
  Cable {
    controller_nets: List.filled_by(wire_count, at => at),
    door_nets: List.filled_by(pin_count, at => at),
  }
}

// The controller pins that are connected to this pin at the door end.
fn Cable.sources(self, pin: Int) -> List<Int> {
  var found = List<Int>()
  for at, net in @controller_nets {
    if @door_nets.get(pin - 1) == net { found.push(at + 1) }
  }

  found
}

fn Cable.measure(self, plan: Plan) -> List<Signature> {
  var levels = Map<Int, Signature>()
  for at, net in @controller_nets { levels.get_or_insert(net, 0) |= plan.sent[at] }

  var seen = List.filled(plan.expected.size, u16(0))
  for at, net in @door_nets { seen[at] = levels.get(net) else 0 }
  seen
}

fn Cable.cut(edit self, pin: Int) { @door_nets[pin - 1] = -pin }

fn Cable.cross(edit self, a: Int, b: Int) { @door_nets.swap(a - 1, b - 1) }

fn Cable.bridge(edit self, a: Int, b: Int) {
  (kept, merged) = (@door_nets[a - 1], @door_nets[b - 1])
  for edit net in @controller_nets {
    if net == merged { net = kept }
  }

  for edit net in @door_nets {
    if net == merged { net = kept }
  }
}

// A splice stands for all of its legs.
fn pins_of(plan: Plan, site: Site) -> List<Int> {
  :splice(from) = site else return [site.number()]
  List
    .filled_by(plan.expected.size, at => Int(at + 1))
    .filter(pin => plan.wire_at(pin)?.from == from)
}

// The controller pins that should reach these pins.
fn own_sources(plan: Plan, pins: [Int]) -> List<Int> {
  Set.of(pins.filter_map(pin => plan.wire_at(pin).map(wire => Int(wire.from)))).keys().sorted()
}

fn Cable.agrees_with(self, plan: Plan, finding: Finding) -> Bool {
  // A whole splice can only be shorted or uncertain.
  if finding.site is :splice(_) and finding.cause is not :shorted(_) | :uncertain(_) {
    return false
  }

  pin = finding.site.first_pin(plan)
  match finding.cause {
    :broken => {
      // An ordinary wire reaches no pin, and a splice reaches other legs and nothing else.
      own = own_sources(plan, [pin])
      legs = pins_of(plan, :splice(own[0]))
      reached = List
        .filled_by(@door_nets.size, at => Int(at + 1))
        .filter(other => @sources(other).has(own[0]))
      @sources(pin).is_empty()
        and reached.is_empty() == (legs.size == 1)
        and reached.all(other => legs.has(other) and @sources(other) == own)
    }
    :wire_elsewhere(found_at) =>
      @sources(pin).is_empty() and @sources(found_at) == own_sources(plan, [pin])
    :wrong_wire(home) => {
      wire = own_sources(plan, [home])
      @sources(pin) == wire and not @sources(home).has(wire[0])
    }
    :shorted(sites) => {
      pins = sites.flat_map(site => pins_of(plan, site))
      wires = own_sources(plan, pins)
      sites.size > 1 and sites.has(finding.site) and pins.all(other => @sources(other) == wires)
    }
    :uncertain(_) => true
  }
}

fn expect_no_false_cause(plan: Plan, cable: Cable) {
  seen = cable.measure(plan)
  findings = diagnose(plan, seen)
  for finding in findings { expect cable.agrees_with(plan, finding) }

  // Each pin that reads wrong is covered once, and no other is.
  covered = findings.flat_map(finding => pins_of(plan, finding.site)).sorted()
  expect covered == List
    .filled_by(seen.size, at => Int(at + 1))
    .filter(pin => seen[pin - 1] != plan.expected_at(pin))
}

// Puts each remaining pin on every net so far and on a new one, and returns how many cables it
// tried.
fn try_every_cable(plan: Plan, wire_count: Size, edit nets: List<Int>, pins_left: Size) -> Int {
  if pins_left == 0 {
    cable = Cable { controller_nets: nets[..wire_count], door_nets: nets[wire_count..] }
    expect_no_false_cause(plan, cable)
    return 1
  }

  var tried = 0
  for net in 0..=(nets.max() else -1) + 1 {
    nets.push(net)
    tried += try_every_cable(plan, wire_count, edit nets, pins_left - 1)
    _ = nets.pop()
  }

  tried
}

// Cables that read the same get the same findings. So if a cause fits only some of them, this fails
// unless it's called uncertain.
test "a stated cause is true, however four wires and an unused pin are connected" {
  set_time_limit(120s)
  var nets = List<Int>()
  expect try_every_cable(straight_cable(4), 4, edit nets, 9) == 21_147
}

test "a stated cause is true, however three wires with splices and an unused pin are connected" {
  set_time_limit(120s)
  rows = each(
    "1,1,1,,\n2,2,1,,S\n2,3,2,,S\n3,4,1,,T\n3,5,2,,T",
    "1,2,1,,S\n1,3,2,,S\n1,5,2,,S\n2,1,1,,\n3,4,2,,",
  )
  var nets = List<Int>()
  plan = Plan(wiring.parse("from,to,door,name,splice\n{rows}"))
  expect try_every_cable(plan, 3, edit nets, 9) == 21_147
}

test "a stated cause is true of larger cables with several faults" (seed: u32, size: u8) {
  wire_count = 2 + 2 * Int(size)
  plan = straight_cable(wire_count)
  var rng = random.new(seed), cable = good_cable(wire_count, plan.expected.size)

  // The faults are kept to a few pins, so that they often overlap.
  pins = List.filled_by(8, _ => 1 + rng.below(plan.expected.size))
  for _ in 0..8 {
    (a, b) = (pins[rng.below(8)], pins[rng.below(8)])
    match rng.below(3) {
      0 => cable.cut(a)
      1 => cable.cross(a, b)
      else => cable.bridge(a, b)
    }

    expect_no_false_cause(plan, cable)
  }
}

test "a single break, swap or short between two wires is always named" (seed: u32, size: u8) {
  wire_count = 2 + 2 * Int(size)
  plan = straight_cable(wire_count)
  var rng = random.new(seed)
  b = 2 + rng.below(wire_count - 1)
  a = 1 + rng.below(b - 1)

  var broken = good_cable(wire_count, wire_count)
  broken.cut(a)
  expect diagnose(plan, broken.measure(plan)) == [Finding { site: :pin(a), cause: :broken }]

  var crossed = good_cable(wire_count, wire_count)
  crossed.cross(a, b)
  expect diagnose(plan, crossed.measure(plan)) == [
    Finding { site: :pin(a), cause: :wrong_wire(b) },
    Finding { site: :pin(b), cause: :wrong_wire(a) },
  ]

  var shorted = good_cable(wire_count, wire_count)
  shorted.bridge(a, b)
  cause = Cause.shorted(as_sites([a, b]))
  expect diagnose(plan, shorted.measure(plan))
    == [Finding { site: :pin(a), cause }, Finding { site: :pin(b), cause }]
}

test "a bridge across three neighboring pins is named" {
  wire_count = each(13, 100, 462, 500)
  plan = straight_cable(wire_count)
  for pin in 2..wire_count {
    var cable = good_cable(wire_count, wire_count)
    cable.bridge(pin, pin - 1)
    cable.bridge(pin, pin + 1)
    cause = Cause.shorted(as_sites([pin - 1, pin, pin + 1]))
    expect diagnose(plan, cable.measure(plan)).map(finding => finding.cause)
      == [cause, cause, cause]
  }
}

// Each wire runs from pin n to pin n, so it has that number whether or not it's a splice.
fn shorts_in(findings: [Finding]) -> Map<Int, List<Int>> {
  var shorts = Map<Int, List<Int>>()
  for finding in findings {
    if finding.cause is :shorted(sites) {
      shorts[finding.site.number()] = sites.map(site => site.number()).sorted()
    }
  }

  shorts
}

test "a splice whose legs stay together is in the shorts that it would be as one pin" (seed: u32) {
  var rng = random.new(seed)
  wire_count = 4 + rng.below(20)

  // The first three wires are splices, with a second leg after the other wires' pins.
  var text = "from,to,door,name,splice\n"
  for pin in 1..=wire_count { text.add("{pin},{pin},,,S{pin}\n") }
  for from in 1..=3 { text.add("{from},{wire_count + from},,,S{from}\n") }
  (spliced, straight) = (Plan(wiring.parse(text)), straight_cable(wire_count))

  var cable = good_cable(wire_count, wire_count)
  for _ in 0..6 {
    (a, b) = (1 + rng.below(min(6, wire_count)), 1 + rng.below(wire_count))
    match rng.below(5) {
      0 => cable.cut(a)
      1 => cable.cross(a, b)
      else => cable.bridge(a, b)
    }

    with_legs = Cable { ..cable, door_nets: cable.door_nets + cable.door_nets[..3] }
    expect_no_false_cause(spliced, with_legs)
    expect shorts_in(diagnose(spliced, with_legs.measure(spliced)))
      == shorts_in(diagnose(straight, cable.measure(straight)))
  }
}
