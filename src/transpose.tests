import random

fn plain_transpose(rows: [u8]) -> List<Signature> {
  row_bytes = rows.size / 16
  List.filled_by(8 * row_bytes, pin => {
    var signature: u16 = 0
    for pattern in 0..16 {
      bit = (rows[pattern * row_bytes + pin / 8] >> (7 - pin % 8)) & 1
      signature |= u16(bit) << pattern
    }

    signature
  })
}

fn transposed(rows: [u8]) -> List<Signature> {
  var seen = List.filled(rows.size / 2, u16(0xdead))
  transpose(rows, edit seen)
  seen
}

test "the vector transpose agrees with a plain one" (seed: u32, size: u8) {
  var rng = random.new(seed)
  rows = List.filled_by(512 * Int(size % 5), _ => u8(rng.below(256)))
  expect transposed(rows) == plain_transpose(rows)
}

test "each bit of a tile lands in its own place" {
  for pattern in 0..16 {
    for pin in 0..tile_pins {
      var rows = List.filled(512, u8(0)), expected = List.filled(tile_pins, u16(0))
      rows[32 * pattern + pin / 8] = u8(0x80) >> (pin % 8)
      expected[pin] = u16(1) << pattern
      expect transposed(rows) == expected
    }
  }
}
