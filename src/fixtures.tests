import ./diagnosis { Diagnosis, Sites }
import ./plain_diagnosis { Finding }
import ./plan { Plan, Site }
import ./signatures { Signature }
import ./wiring { Pin, Wire }

// A cable in which wire n runs from pin n to pin n, and is the lock of door n.
pub fn straight_cable(wire_count: Size) -> Plan {
  Plan(List.filled_by(wire_count, at => Wire {
    from: at + 1,
    to: at + 1,
    door: at + 1,
    name: "lock",
  }))
}

// Four doors of three wires, with an unused pin between doors, and then a ground.
pub const example_wiring: Str = embed "../examples/wiring.csv"

// Three doors of three wires, with an unused pin after each.
pub const three_door_wiring = """
  from,to,door,name
  1,1,1,lock
  2,2,1,sensor
  3,3,1,lamp
  4,5,2,lock
  5,6,2,sensor
  6,7,2,lamp
  7,9,3,lock
  8,10,3,sensor
  9,11,3,lamp
  """

// Three doors, each with its own lock, and with a leg of the supply and of the ground.
pub const spliced_wiring: Str = embed "../examples/spliced_wiring.csv"

// Any reading that a cable of three wires can give.
pub type SmallReading = u16 where it < 8

// What a cable shows if it's good, apart from these readings.
pub fn good_apart_from(plan: Plan, readings: [(Pin, Signature)]) -> List<Signature> {
  var seen = copy plan.expected
  for (pin, reading) in readings { seen[pin - 1] = reading }
  seen
}

// These pins as the plain version lists them.
pub fn as_sites(pins: [Pin]) -> List<plain_diagnosis.Site> { pins.map(pin => :pin(pin)) }

pub fn diagnosed(plan: Plan, seen: [Signature]) -> Diagnosis {
  var diagnosis = Diagnosis(plan)
  diagnosis.diagnose(plan, seen)
  diagnosis
}

fn plain_site(plan: Plan, site: Site) -> plain_diagnosis.Site {
  if plan.is_splice(site) {
    plain_diagnosis.splice_with(plan, plan.pin_of(site))
  } else {
    :pin(site)
  }
}

fn plain_sites(plan: Plan, diagnosis: Diagnosis, list: Sites) -> List<plain_diagnosis.Site> {
  diagnosis.sites(list).map(site => plain_site(plan, site))
}

// Puts the diagnosis in the plain version's terms. There each finding has its own list of sites,
// and a dead cable has a finding for every used pin.
pub fn spelled_out(plan: Plan, diagnosis: Diagnosis) -> List<Finding> {
  if diagnosis.is_dead {
    used = List<Pin>.filled_by(plan.expected.size, at => at + 1).filter(pin => plan.is_used(pin))
    return used.map(pin => Finding { site: :pin(pin), cause: :uncertain(:dead_cable) })
  }

  diagnosis.findings.map(finding => Finding {
    site: plain_site(plan, finding.site),
    cause: match finding.cause {
      :broken => :broken
      :wire_elsewhere(pin) => :wire_elsewhere(pin)
      :wrong_wire(pin) => :wrong_wire(pin)
      :shorted(list) => :shorted(plain_sites(plan, diagnosis, list))
      :uncertain(:silent(list)) => :uncertain(:silent(plain_sites(plan, diagnosis, list)))
      :uncertain(:displaced(pin)) => :uncertain(:displaced(pin))
      :uncertain(:displaced_leg(pin)) => :uncertain(:displaced_leg(pin))
      :uncertain(:duplicate(home)) => :uncertain(:duplicate(plain_site(plan, home)))
      :uncertain(:mixed(list)) => :uncertain(:mixed(plain_sites(plan, diagnosis, list)))
      :uncertain(:legs_alike) => :uncertain(:legs_alike)
      :uncertain(:unsent_signature) => :uncertain(:unsent_signature)
      :uncertain(:garbled) => :uncertain(:garbled)
    },
  })
}

// Returns the program's findings, which have to be the plain version's too.
pub fn diagnose(plan: Plan, seen: [Signature]) -> List<Finding> {
  findings = spelled_out(plan, diagnosed(plan, seen))
  expect findings == plain_diagnosis.diagnose(plan, seen)
  findings
}
