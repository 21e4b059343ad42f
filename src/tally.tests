import ./fixtures { SmallReading, diagnosed, good_apart_from, straight_cable }
import ./plan { Plan }
import ./wiring { Pin }

fn report_on(plan: Plan, records: Records) -> Text {
  var tally = Tally(), text = ""
  tally.add(records)
  tally.report(Wording(plan), line => text.add(line.utf8_lossy()))
  text.trim_suffix("\n")
}

// A good cable shows 1, 2 and 4.
fn tally_of(cables: [(Str, [u16; 3])]) -> Text {
  plan = straight_cable(3)
  var records = Records()
  for (serial, first_pins) in cables {
    var seen = copy first_pins[..]
    seen.grow_to(8, 0)
    records.add(serial, diagnosed(plan, seen))
  }

  report_on(plan, records)
}

test "a swap or a short is one fault, and the commonest comes first" {
  cables: List<(Str, [u16; 3])> = [
    ("A", [2, 1, 0]),
    ("B", [2, 1, 0]),
    ("C", [3, 3, 0]),
    ("D", [3, 3, 4]),
  ]
  expected = """
    Recurring faults:
      3 cables, broken: door 3 lock (pin 3)
      2 cables, crossed: door 1 lock (pin 1) and door 2 lock (pin 2)
      2 cables, shorted: door 1 lock (pin 1) and door 2 lock (pin 2)
    """
  expect tally_of(cables) == expected
  expect tally_of(cables.reversed()) == expected
}

test "different faults on one pin don't recur" {
  expect tally_of([("A", [0, 2, 4]), ("B", [2, 1, 4]), ("C", [4, 2, 1])]) == "No recurring faults."
}

test "uncertain causes and dead cables aren't counted as breaks" {
  expect tally_of([("A", [0, 0, 0]), ("B", [0, 0, 0]), ("C", [0, 2, 7]), ("D", [1, 2, 6])]) == """
    Recurring faults:
      2 cables, cause uncertain: every door
      2 cables, cause uncertain: door 3 lock (pin 3)
    """
}

test "retesting a cable never makes a fault recur" (tests: List<[SmallReading; 3]>) {
  var cables = List<(Str, [u16; 3])>()
  for seen in tests + tests { cables.push(("A", [seen[0], seen[1], seen[2]])) }
  expect tally_of(cables) == "No recurring faults."
}

test "a retest adds only the faults that the cable hasn't shown before" {
  cables: List<(Str, [u16; 3])> = [
    ("A", [0, 2, 4]),
    ("A", [0, 0, 4]),
    ("A", [1, 0, 4]),
    ("A", [0, 2, 4]),
    ("AB", [0, 0, 4]),
  ]
  expect tally_of(cables) == """
    Recurring faults:
      2 cables, broken: door 1 lock (pin 1)
      2 cables, broken: door 2 lock (pin 2)
    """
}

test "a short to unused pins counts once, whichever of its pins read wrong" {
  plan = Plan(wiring.parse("from,to,door,name\n1,2,1,a\n2,3,1,b\n3,4,1,c"))
  (seen, place) = each(
    ([u16(1), 1, 2, 4, 0], "door 1 a (pin 2) and unused pin 1"),
    ([u16(0), 1, 2, 4, 1], "door 1 a (pin 2) and unused pin 5"),
    ([u16(3), 3, 3, 4, 3], "door 1 a (pin 2), door 1 b (pin 3), unused pin 1 and unused pin 5"),
  )
  var records = Records()
  for serial in ["A", "B"] {
    records.add(serial, diagnosed(plan, seen.list() + [0, 0, 0]))
  }

  expect report_on(plan, records) == "Recurring faults:\n  2 cables, shorted: {place}"
}

test "a run of broken wires counts each of them, however long it is" {
  plan = straight_cable(200)
  count = each(62, 63, 64, 127, 199)
  var records = Records(), seen = copy plan.expected
  seen[..count].fill(0)
  for serial in ["A", "B"] { records.add(serial, diagnosed(plan, seen)) }
  expect report_on(plan, records).lines()[1..].list().map(line => "{line}")
    == List.filled_by(count, at => "  2 cables, broken: door {at + 1} lock (pin {at + 1})")
}

// Two cables have each set of wrong readings.
fn spliced_tally(cables: [List<(Pin, u16)>]) -> Text {
  plan = Plan(wiring.parse(fixtures.spliced_wiring))
  var records = Records()
  for at, readings in cables {
    seen = good_apart_from(plan, readings)
    for serial in ["A{at}", "B{at}"] { records.add(serial, diagnosed(plan, seen)) }
  }

  report_on(plan, records)
}

test "in a tie, splices come before pins, by controller pin" {
  expect spliced_tally([[(1, 0)], [(4, 0b1010)], [(7, 0)], [(8, 0b0110)]]) == """
    Recurring faults:
      2 cables, shorted: splice S1 and unused pin 8
      2 cables, shorted: splice S2 and unused pin 4
      2 cables, broken: door 1 lock (pin 1)
      2 cables, broken: door 2 ground (pin 7)
    """
}

test "a splice's fault counts once, and differs from any on its first leg" {
  expect spliced_tally([[(3, 0b0001)], [(3, 0), (7, 0), (11, 0)]]) == """
    Recurring faults:
      2 cables, cause uncertain: splice S2
      2 cables, cause uncertain: door 1 ground (pin 3)
    """
}
