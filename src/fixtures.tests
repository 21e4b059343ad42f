import ./diagnosis { Diagnosis }
import ./plain_diagnosis { Finding }
import ./plan { Plan }
import ./signatures { Signature }
import ./wiring { Wire }

// A cable in which wire n runs from pin n to pin n, and is the lock of door n.
pub fn straight_cable(wire_count: Size) -> Plan {
  Plan(List.filled_by(wire_count, at => Wire {
    from: at + 1,
    to: at + 1,
    door: at + 1,
    name: "lock",
  }))
}

pub fn diagnosed(plan: Plan, seen: [Signature]) -> Diagnosis {
  var diagnosis = Diagnosis(plan)
  diagnosis.diagnose(plan, seen)
  diagnosis
}

// Gives each finding its own lists of pins, as the plain diagnosis does.
pub fn spelled_out(diagnosis: Diagnosis) -> List<Finding> {
  diagnosis.findings.map(finding => Finding {
    pin: finding.pin,
    cause: match finding.cause {
      :broken => :broken
      :wire_elsewhere(pin) => :wire_elsewhere(pin)
      :wrong_wire(pin) => :wrong_wire(pin)
      :shorted(pins) => :shorted(Frozen.of(diagnosis.pins(pins).list()))
      :uncertain(:dead_cable) => :uncertain(:dead_cable)
      :uncertain(:silent(pins)) => :uncertain(:silent(diagnosis.pins(pins).list()))
      :uncertain(:displaced(pin)) => :uncertain(:displaced(pin))
      :uncertain(:duplicate(pin)) => :uncertain(:duplicate(pin))
      :uncertain(:mixed(pins)) => :uncertain(:mixed(Frozen.of(diagnosis.pins(pins).list())))
      :uncertain(:garbled) => :uncertain(:garbled)
    },
  })
}

// Returns the program's findings, which have to be the plain version's too.
pub fn diagnose(plan: Plan, seen: [Signature]) -> List<Finding> {
  findings = spelled_out(diagnosed(plan, seen))
  expect findings == plain_diagnosis.diagnose(plan, seen)
  findings
}
