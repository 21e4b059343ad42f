// Chooses the signature that each wire carries.
//
// All signatures have the same number of on bits, so none contains another. Shorted wires show more
// on bits than that and a broken wire shows none, so neither can be mistaken for a good wire.
import ./lists { are_distinct }

// Bit k says whether the wire is on in pattern k.
pub type Signature = u16

pub const max_patterns = 16
pub const max_wires = 12_870  // There are this many ways to turn on 8 bits out of 16.

// Even a single wire gets two patterns, so that it's seen both on and off.
pub type PatternCount = Int where 2 <= it <= max_patterns

pub data Design { pattern_count: PatternCount, signatures: List<Signature> }

// Whether the signature is on in half of the patterns, rounded down, and needs no later pattern.
pub spec fn is_balanced(signature: Signature, pattern_count: PatternCount) -> Bool {
  signature.count_ones() == pattern_count / 2 and signature < (1 << pattern_count)
}

// Whether these bits could be a wire's signature. A list seldom uses all that could.
pub fn is_signature(bits: u16, pattern_count: PatternCount) -> Bool {
  bits.count_ones() == pattern_count / 2
}

fn balanced_signatures(pattern_count: PatternCount) -> List<Signature> {
  claim are_distinct(result)
  claim every signature in result { is_balanced(signature, pattern_count) }

  var found = List<Signature>()
  for bits in 0..(1 << pattern_count) {
    invariant every earlier in found { earlier < bits and is_balanced(earlier, pattern_count) }

    signature = u16(bits)
    if is_signature(signature, pattern_count) { found.push(signature) }
  }

  found
}

fn each_has_own_bit(a: Signature, b: Signature, c: Signature) -> Bool {
  (a & ~(b | c)) != 0 and (b & ~(a | c)) != 0 and (c & ~(a | b)) != 0
}

// Solder tends to bridge neighboring pins. In counting order, two neighbors often have all of a
// third's bits between them, which would leave a short across the three uncertain. This avoids that
// for as long as a suitable signature is left.
fn separate_neighbors(edit signatures: List<Signature>) {
  claim is_permutation(signatures, old signatures)
  claim if are_distinct(old signatures) { are_distinct(signatures) }

  for at in 2..signatures.size {
    invariant is_permutation(signatures, old signatures)

    (a, b) = (signatures[at - 2], signatures[at - 1])
    if signatures[at..].find_where(c => each_has_own_bit(a, b, c)) is some(offset) {
      signatures.swap(at, at + offset)
    }
  }
}

// Returns a signature for each wire, using as few patterns as possible.
pub fn design(wire_count: Size) -> Design {
  require wire_count <= max_wires
  claim result.signatures.size == wire_count
  claim are_distinct(result.signatures)
  claim every signature in result.signatures { is_balanced(signature, result.pattern_count) }

  for pattern_count in 2..=max_patterns {
    var signatures = balanced_signatures(pattern_count)
    if signatures.size >= wire_count {
      separate_neighbors(edit signatures)
      signatures.truncate(wire_count)
      return Design { pattern_count, signatures }
    }
  }

  panic("max_patterns gives max_wires signatures")
}

// Neither a break nor a short shows a good wire's signature. `others` stands for any further wires
// in the short. The last claim is for a tester on which off wins over on.
pub proof fn breaks_and_shorts_are_no_signature(
  pattern_count: PatternCount,
  good: Signature,
  a: Signature,
  b: Signature,
  others: Signature,
) {
  require is_balanced(good, pattern_count)
  require is_balanced(a, pattern_count), is_balanced(b, pattern_count), a != b
  claim good != 0
  claim (a | b | others) != good
  claim (a & b & others) != good
}
