// Looks at the legs of a splice together.
import ./plan { Splice }
import ./signatures { Signature }

// How the legs of a splice read.
pub table Legs | has_right_leg: Bool {
  all_right    | true
  some_right   | true
  all_wrong    | false  // They don't all read the same.
  wrong_alike  | false
}

pub fn read_legs(splice: Splice, seen: [Signature]) -> Legs {
  first = seen[splice.legs[0] - 1]
  if splice.legs.all(leg => seen[leg - 1] == first) {
    if first == splice.signature { :all_right } else { :wrong_alike }
  } else if splice.legs.any(leg => seen[leg - 1] == splice.signature) {
    :some_right
  } else {
    :all_wrong
  }
}
