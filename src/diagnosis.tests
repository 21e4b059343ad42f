import random
import ./fixtures { diagnose, good_apart_from, straight_cable }
import ./plain_diagnosis as plain
import ./samples

// These tests use six wires, which have every signature with two bits out of four. Pins 7 and 8 are
// unused.
fn home(signature: Signature) -> Pin {
  straight_cable(6).home_of(signature) else panic("that's a signature")
}

// Diagnoses a cable that's good, apart from these readings.
fn causes(readings: [(Pin, Signature)]) -> Map<plain.Site, plain.Cause> {
  plan = straight_cable(6)
  Map.of(diagnose(plan, good_apart_from(plan, readings)), finding => (finding.site, finding.cause))
}

// Each row is a pin, what it shows, and the cause that should be given. No other pin may have one.
fn check(rows: [(Pin, Signature, plain.Cause)]) {
  expect causes(rows.map(row => (row.0, row.1)))
    == Map.of(rows, row => (plain.Site.pin(row.0), row.2))
}

fn pins(list: [Pin]) -> List<plain.Site> { fixtures.as_sites(list.sorted()) }

const a = home(0b0011)
const b = home(0b0101)
const c = home(0b0110)
const d = home(0b1010)
const e = home(0b1100)
const f = home(0b1001)

test "a good cable has no findings" { check([]) }

test "broken wires" { check([(a, 0, :broken), (e, 0, :broken)]) }

test "three wires that have changed places" {
  check([(a, 0b0101, :wrong_wire(b)), (b, 0b0110, :wrong_wire(c)), (c, 0b0011, :wrong_wire(a))])
}

test "a wire on an unused pin" {
  check([(a, 0, :wire_elsewhere(7)), (7, 0b0011, :wrong_wire(a))])
}

test "a short to an unused pin" { check([(8, 0b0011, :shorted(pins([a, 8])))]) }

test "two shorts that read differently" {
  first = plain.Cause.shorted(pins([a, b]))
  second = plain.Cause.shorted(pins([d, e]))
  check([(a, 0b0111, first), (b, 0b0111, first), (d, 0b1110, second), (e, 0b1110, second)])
}

test "two shorts that read the same could be one" {
  doubt = plain.Cause.uncertain(:mixed(pins([a, b, d, e])))
  check([(a, 0b1111, doubt), (e, 0b1111, doubt), (b, 0b1111, doubt), (d, 0b1111, doubt)])
}

test "wires that one short needs aren't suspected of another" {
  first = plain.Cause.shorted(pins([a, b]))
  second = plain.Cause.shorted(pins([d, f]))  // Its reading contains a's signature too.
  check([(a, 0b0111, first), (b, 0b0111, first), (d, 0b1011, second), (f, 0b1011, second)])
}

test "a silent wire is broken only if it can't be hiding in a short" {
  short = plain.Cause.shorted(pins([a, b]))
  check([(a, 0b0111, short), (b, 0b0111, short), (e, 0, :broken)])

  doubt = plain.Cause.uncertain(:mixed(pins([a, b, c])))
  check([(a, 0b0111, doubt), (b, 0b0111, doubt), (c, 0, :uncertain(:silent(pins([a]))))])
}

test "a signature at two pins" { check([(a, 0b0101, :uncertain(:duplicate(:pin(b))))]) }

test "a crossed wire whose partner is missing" {
  check([(a, 0, :wire_elsewhere(b)), (b, 0b0011, :uncertain(:displaced(a)))])
}

test "a lost bit, an extra bit or a pin that's stuck on" {
  check([(a, each(0b0001, 0b0111, 0b1111), :uncertain(:garbled))])
}

test "a cable that isn't plugged in" {
  check(List.filled_by(6, at => (at + 1, u16(0), plain.Cause.uncertain(:dead_cable))))
}

test "the padding after the highest pin that a list may name" {
  plan = Plan(wiring.parse("from,to,door,name\n1,12870,1,lock"))
  seen = good_apart_from(plan, [(12_872, 0b11)])
  expect diagnose(plan, seen) == [plain.Finding { site: :pin(12_872), cause: :uncertain(:garbled) }]
}

test "the findings are the plain version's, whatever cable came before" (seed: u32, size: u8) {
  var rng = random.new(seed)
  plan = Plan(wiring.parse(samples.any_wiring(edit rng, 1 + Int(size))))
  weak_pins = List.filled_by(6, _ => rng.below(plan.expected.size))
  var diagnosis = Diagnosis(plan)
  for _ in 0..20 {
    seen = samples.any_faults(edit rng, plan, weak_pins)
    diagnosis.diagnose(plan, seen)
    expect fixtures.spelled_out(plan, diagnosis) == plain.diagnose(plan, seen)
  }
}

test "so are a spliced cable's" (seed: u32, size: u8) {
  var rng = random.new(seed)
  plan = Plan(wiring.parse(samples.any_spliced_wiring(edit rng, 2 + rng.below(8 + size / 4))))
  weak_pins = List.filled_by(8, _ => rng.below(plan.expected.size))
  var diagnosis = Diagnosis(plan)
  for _ in 0..60 {
    seen = samples.any_faults(edit rng, plan, weak_pins)
    diagnosis.diagnose(plan, seen)
    expect fixtures.spelled_out(plan, diagnosis) == plain.diagnose(plan, seen)
  }
}
