expect design(1) == Design { pattern_count: 2, signatures: [0b01] }
expect design(3) == Design { pattern_count: 3, signatures: [0b001, 0b010, 0b100] }

// The most wires that 2, 3, 4 and more patterns can tell apart: the middle of Pascal's triangle.
const capacities = [2, 3, 6, 10, 20, 35, 70, 126, 252, 462, 924, 1716, 3432, 6435]

test "a pattern is added only when the signatures run out" {
  at = each(0..capacities.size)
  expect design(capacities[at]).pattern_count == at + 2
  expect design(capacities[at] + 1).pattern_count == at + 3
}

test "the largest cable has enough signatures" {
  largest = design(max_wires)
  expect largest.pattern_count == 16
  expect Set.of(largest.signatures).size == max_wires
  expect largest.signatures.all(signature => signature.count_ones() == 8)
}
