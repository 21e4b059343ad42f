// Checks the diagnosis against a model of the copper, which knows nothing of how it reasons.
import random
import ./fixtures { diagnose, straight_cable }
import ./plain_diagnosis { Cause, Finding }
import ./plan { Plan }
import ./signatures { Signature }

// Each pin has the number of its net. Pins on the same net are connected.
data Cable { controller_nets: List<Int>, door_nets: List<Int> }

fn good_cable(wire_count: Size, pin_count: Size) -> Cable {
  Cable {
    controller_nets: List.filled_by(wire_count, at => at),
    door_nets: List.filled_by(pin_count, at => at),
  }
}

// The controller pins that are connected to this pin at the door end.
fn Cable.sources(self, pin: Int) -> List<Int> {
  var found = List<Int>()
  for at, net in @controller_nets {
    if @door_nets.get(pin - 1) == net { found.push(at + 1) }
  }

  found
}

fn Cable.measure(self, plan: Plan) -> List<Signature> {
  var levels = Map<Int, Signature>()
  for at, net in @controller_nets { levels.get_or_insert(net, 0) |= plan.sent[at] }

  var seen = List.filled(plan.expected.size, u16(0))
  for at, net in @door_nets { seen[at] = levels.get(net) else 0 }
  seen
}

fn Cable.cut(edit self, pin: Int) { @door_nets[pin - 1] = -pin }

fn Cable.cross(edit self, a: Int, b: Int) { @door_nets.swap(a - 1, b - 1) }

fn Cable.bridge(edit self, a: Int, b: Int) {
  (kept, merged) = (@door_nets[a - 1], @door_nets[b - 1])
  for edit net in @controller_nets {
    if net == merged { net = kept }
  }

  for edit net in @door_nets {
    if net == merged { net = kept }
  }
}

fn Cable.agrees_with(self, finding: Finding) -> Bool {
  pin = finding.pin
  match finding.cause {
    :broken => @sources(pin).is_empty() and not @door_nets.has(@controller_nets[pin - 1])
    :wire_elsewhere(found_at) => @sources(pin).is_empty() and @sources(found_at) == [pin]
    :wrong_wire(home) => @sources(pin) == [home] and not @sources(home).has(home)
    :shorted(pins) => {
      wires = pins.value.filter(other => other <= @controller_nets.size)
      pins.value.size > 1
        and pins.value.has(pin)
        and pins.value.all(other => @sources(other) == wires)
    }
    :uncertain(_) => true
  }
}

fn expect_no_false_cause(plan: Plan, cable: Cable) {
  for finding in diagnose(plan, cable.measure(plan)) { expect cable.agrees_with(finding) }
}

// Puts each remaining pin on every net so far and on a new one, and returns how many cables it
// tried.
fn try_every_cable(plan: Plan, wire_count: Size, edit nets: List<Int>, pins_left: Size) -> Int {
  if pins_left == 0 {
    cable = Cable { controller_nets: nets[..wire_count], door_nets: nets[wire_count..] }
    expect_no_false_cause(plan, cable)
    return 1
  }

  var tried = 0
  for net in 0..=(nets.max() else -1) + 1 {
    nets.push(net)
    tried += try_every_cable(plan, wire_count, edit nets, pins_left - 1)
    _ = nets.pop()
  }

  tried
}

// Cables that read the same get the same findings. So if a cause fits only some of them, this fails
// unless it's called uncertain.
test "a stated cause is true, however four wires and an unused pin are connected" {
  set_time_limit(120s)
  var nets = List<Int>()
  expect try_every_cable(straight_cable(4), 4, edit nets, 9) == 21_147
}

test "a stated cause is true of larger cables with several faults" (seed: u32, size: u8) {
  wire_count = 2 + 2 * Int(size)
  plan = straight_cable(wire_count)
  var rng = random.new(seed), cable = good_cable(wire_count, plan.expected.size)

  // The faults are kept to a few pins, so that they often overlap.
  pins = List.filled_by(8, _ => 1 + rng.below(plan.expected.size))
  for _ in 0..8 {
    (a, b) = (pins[rng.below(8)], pins[rng.below(8)])
    match rng.below(3) {
      0 => cable.cut(a)
      1 => cable.cross(a, b)
      else => cable.bridge(a, b)
    }

    expect_no_false_cause(plan, cable)
  }
}

test "a single break, swap or short between two wires is always named" (seed: u32, size: u8) {
  wire_count = 2 + 2 * Int(size)
  plan = straight_cable(wire_count)
  var rng = random.new(seed)
  b = 2 + rng.below(wire_count - 1)
  a = 1 + rng.below(b - 1)

  var broken = good_cable(wire_count, wire_count)
  broken.cut(a)
  expect diagnose(plan, broken.measure(plan)) == [Finding { pin: a, cause: :broken }]

  var crossed = good_cable(wire_count, wire_count)
  crossed.cross(a, b)
  expect diagnose(plan, crossed.measure(plan))
    == [Finding { pin: a, cause: :wrong_wire(b) }, Finding { pin: b, cause: :wrong_wire(a) }]

  var shorted = good_cable(wire_count, wire_count)
  shorted.bridge(a, b)
  cause = Cause.shorted(Frozen.of([a, b]))
  expect diagnose(plan, shorted.measure(plan))
    == [Finding { pin: a, cause }, Finding { pin: b, cause }]
}

test "a bridge across three neighboring pins is named" {
  wire_count = each(13, 100, 462, 500)
  plan = straight_cable(wire_count)
  for pin in 2..wire_count {
    var cable = good_cable(wire_count, wire_count)
    cable.bridge(pin, pin - 1)
    cable.bridge(pin, pin + 1)
    cause = Cause.shorted(Frozen.of([pin - 1, pin, pin + 1]))
    expect diagnose(plan, cable.measure(plan)).map(finding => finding.cause)
      == [cause, cause, cause]
  }
}
