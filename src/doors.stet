// Finds the doors that get one note in place of their pins' notes.
import ./diagnosis { Finding }
import ./plan { Plan }
import ./wiring { Door, Pin }

// There's a list for each site. It has all of a door's pins, in order, if the site is the first of
// them, and otherwise it's empty.
pub type Doors { by_first_pin: List<List<Pin>> }

fn pins_by_door(plan: Plan) -> Map<Door, List<Pin>> {
  var found = Map<Door, List<Pin>>()
  for at in 0..plan.expected.size {
    if plan.wire_at(at + 1)?.door is some(door) { found.get_or_insert(door, []).push(at + 1) }
  }

  found
}

pub fn Doors.new(plan: Plan) -> Doors {
  var by_first_pin = List.filled(plan.expected.size + plan.splices.size, List<Pin>())
  for _, pins in pins_by_door(plan) { by_first_pin[pins[0] - 1] = pins }

  Doors { by_first_pin }
}

// Returns how many of these findings the next note covers: all of a door's if they're all breaks,
// and otherwise one. They have to be in the order of the doors.
//
// It isn't enough that the pins are silent, since their wires may be in a short or on other pins.
pub inline fn Doors.next_note_size(self, findings: [Finding]) -> Size {
  if findings[0].cause is not :broken { return 1 }
  pins = @by_first_pin[findings[0].site - 1]
  if pins.is_empty() or pins.size > findings.size { return 1 }
  for at, pin in pins {
    if findings[at].site != pin or findings[at].cause is not :broken { return 1 }
  }

  pins.size
}
