// Finds the doors that get one note in place of their pins' notes.
import ./diagnosis { Finding }
import ./plan { Plan }
import ./wiring { Door, Pin }

// There's a list for each site. It has all of a door's pins, in order, if the site is the first of
// them, and otherwise it's empty.
pub type Doors { by_first_pin: List<List<Pin>> }

pub spec fn Doors.are_for(self, plan: Plan) -> Bool {
  every pins in @by_first_pin { pins.is_empty() or are_whole_door(plan, pins) }
}

// Whether these are just the door's pins, among the first `count`.
pub spec fn are_on_door(plan: Plan, pins: [Pin], door: Door, count: Int) -> Bool {
  count <= plan.expected.size
    and (every pin in pins { pin <= count and plan.wire_at(pin)?.door == door })
    and every pin in 1..=count { plan.wire_at(pin)?.door != door or pins.has(pin) }
}

pub spec fn are_whole_door(plan: Plan, pins: [Pin]) -> Bool {
  pins.size > 0
    and plan.wire_at(pins[0])?.door is some(door)
    and are_on_door(plan, pins, door, plan.expected.size)
}

// A note only covers several findings if they're those of one whole door, and it never hides a
// doubt, a crossing or a short.
pub spec fn may_share_note(plan: Plan, findings: [Finding]) -> Bool {
  findings.size == 1
    or (are_whole_door(plan, findings.map(finding => finding.site))
      and every finding in findings { finding.cause is :broken })
}

fn pins_by_door(plan: Plan) -> Map<Door, List<Pin>> {
  claim every _, pins in result { are_whole_door(plan, pins) }

  var found = Map<Door, List<Pin>>()
  for at in 0..plan.expected.size {
    invariant every door, pins in found { pins.size > 0 and are_on_door(plan, pins, door, at) }
    invariant every pin in 1..=at {
      if plan.wire_at(pin)?.door is some(door) { found.has(door) }
    }

    if plan.wire_at(at + 1)?.door is some(door) { found.get_or_insert(door, []).push(at + 1) }
  }

  found
}

pub fn Doors.new(plan: Plan) -> Doors {
  claim result.are_for(plan)

  var by_first_pin = List.filled(plan.expected.size + plan.splices.size, List<Pin>())
  for _, pins in pins_by_door(plan) { by_first_pin[pins[0] - 1] = pins }

  Doors { by_first_pin }
}

// Returns how many of these findings the next note covers: all of a door's if they're all breaks,
// and otherwise one. They have to be in the order of the doors.
//
// It isn't enough that the pins are silent, since their wires may be in a short or on other pins.
pub inline fn Doors.next_note_size(self, plan: ProofOnly<Plan>, findings: [Finding]) -> Size {
  proved require @are_for(plan)
  claim 1 <= result <= findings.size and may_share_note(plan, findings[..result])

  if findings[0].cause is not :broken { return 1 }
  pins = @by_first_pin[findings[0].site - 1]
  if pins.is_empty() or pins.size > findings.size { return 1 }
  for at, pin in pins {
    if findings[at].site != pin or findings[at].cause is not :broken { return 1 }
  }

  pins.size
}
