import ./fixtures { diagnosed, straight_cable }

// A good cable shows 1, 2 and 4.
fn tally_of(cables: [(Str, [u16; 3])]) -> Text {
  plan = straight_cable(3)
  var tally = Tally()
  for (serial, first_pins) in cables {
    var seen = copy first_pins[..]
    seen.grow_to(8, 0)
    tally.add(serial, diagnosed(plan, seen))
  }

  tally.report(Wording(plan))
}

test "a swap or a short is one fault, and the commonest comes first" {
  cables: List<(Str, [u16; 3])> = [
    ("A", [2, 1, 0]),
    ("B", [2, 1, 0]),
    ("C", [3, 3, 0]),
    ("D", [3, 3, 4]),
  ]
  expected = """
    Recurring faults:
      3 cables, broken: door 3 lock (pin 3)
      2 cables, crossed: door 1 lock (pin 1) and door 2 lock (pin 2)
      2 cables, shorted: door 1 lock (pin 1) and door 2 lock (pin 2)
    """
  expect tally_of(cables) == expected
  expect tally_of(cables.reversed()) == expected
}

test "different faults on one pin don't recur" {
  expect tally_of([("A", [0, 2, 4]), ("B", [2, 1, 4]), ("C", [4, 2, 1])]) == "No recurring faults."
}

test "uncertain causes and dead cables aren't counted as breaks" {
  expect tally_of([("A", [0, 0, 0]), ("B", [0, 0, 0]), ("C", [0, 2, 7]), ("D", [1, 2, 6])]) == """
    Recurring faults:
      2 cables, cause uncertain: every door
      2 cables, cause uncertain: door 3 lock (pin 3)
    """
}

type SmallReading = u16 where it < 8

test "retesting a cable never makes a fault recur" (tests: List<[SmallReading; 3]>) {
  var cables = List<(Str, [u16; 3])>()
  for seen in tests + tests { cables.push(("A", [seen[0], seen[1], seen[2]])) }
  expect tally_of(cables) == "No recurring faults."
}
