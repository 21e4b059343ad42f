import codec
import random

// Each row has a bit for each pin.
fn plain_transpose(rows: [List<u8>]) -> List<Signature> {
  List.filled_by(8 * rows[0].size, pin => {
    var signature: u16 = 0
    for pattern, row in rows {
      signature |= u16((row[pin / 8] >> (7 - pin % 8)) & 1) << pattern
    }

    signature
  })
}

fn transposed(rows: [List<u8>]) -> List<Signature> {
  text = rows.map(row => codec.hex(row)).join(" ")
  starts = List<Size>.filled_by(rows.size, at => at * (2 * rows[0].size + 1))
  var seen = List.filled(8 * rows[0].size, u16(0xdead))
  expect transpose(text, starts, edit seen)
  seen
}

test "the vector transpose agrees with a plain one" (seed: u32, size: u8) {
  var rng = random.new(seed)
  row_bytes = tile_digits / 2 + Int(size % 128)
  rows = List.filled_by(1 + rng.below(16), _ => List.filled_by(row_bytes, _ => u8(rng.below(256))))
  expect transposed(rows) == plain_transpose(rows)
}

test "each bit of a tile lands in its own place" {
  tile_pins = 4 * tile_digits
  for pattern in 0..16 {
    for pin in 0..tile_pins {
      var rows = List.filled(16, List.filled(tile_pins / 8, u8(0)))
      var expected = List.filled(tile_pins, u16(0))
      rows[pattern][pin / 8] = u8(0x80) >> (pin % 8)
      expected[pin] = u16(1) << pattern
      expect transposed(rows) == expected
    }
  }
}

test "every byte is decoded as the standard library does it" {
  for byte in 0..256 {
    for at in [0, 1, 62, 63] {
      var digits = List.filled(64, u8('7')), seen = List.filled(256, u16(0))
      digits[at] = u8(byte)
      is_valid = transpose(digits, [0], edit seen)
      expect codec.from_hex(digits).map(row => plain_transpose([row]))
        == if is_valid { some(seen) } else { none }
    }
  }
}
