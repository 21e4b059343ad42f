import ./plan { Plan }
import ./wiring { Wire }

// A cable in which wire n runs from pin n to pin n, and is the lock of door n.
pub fn straight_cable(wire_count: Size) -> Plan {
  Plan(List.filled_by(wire_count, at => Wire {
    from: at + 1,
    to: at + 1,
    door: at + 1,
    name: "lock",
  }))
}
