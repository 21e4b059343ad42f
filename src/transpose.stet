// Turns readings, which have a row of bits for each pattern, into a signature for each pin.
//
// A tile is 16 patterns by 256 pins, which is sixteen 32-byte vectors. Each 16-bit lane holds its
// own 16 by 16 matrix of bits, and all sixteen matrices are transposed at once.
import ./signatures { Signature, max_patterns }

pub const tile_pins = 256

type Tile = [[u16; 16]; 16]

// Swaps the two off-diagonal quarters of every square whose side is `2 * width` bits.
inline fn swap_quarters(edit tile: Tile, width: Int, mask: u16) {
  for row in 0..16 {
    if (row & width) == 0 {
      for lane in 0..16 {
        difference = ((tile[row][lane] >> width) ^ tile[row + width][lane]) & mask
        tile[row][lane] ^= difference <<% width
        tile[row + width][lane] ^= difference
      }
    }
  }
}

// A perfect shuffle of the tile's 256 lanes. Four of them exchange its rows with its columns.
inline fn interleaved(tile: Tile) -> Tile {
  var out = [[u16(0); 16]; 16]
  for row in 0..16 {
    for lane in 0..16 {
      out[row][lane] = tile[row / 2 + 8 * (lane % 2)][lane / 2 + 8 * (row % 2)]
    }
  }

  out
}

// `rows` has a row for each of 16 patterns, in which the first pin is the highest bit of the first
// byte.
pub simd fn transpose(rows: [u8], edit seen: [Signature]) {
  require seen.size % tile_pins == 0, rows.size == max_patterns * (seen.size / 8)

  row_bytes = seen.size / 8
  for first_pin in 0..seen.size by tile_pins {
    var tile = [[u16(0); 16]; 16]
    for row in 0..16 {
      bytes = rows[row * row_bytes + first_pin / 8..][..32]
      for lane in 0..16 { tile[row][lane] = bytes.load_le16(2 * lane) }
    }

    swap_quarters(edit tile, 8, 0x00ff)
    swap_quarters(edit tile, 4, 0x0f0f)
    swap_quarters(edit tile, 2, 0x3333)
    swap_quarters(edit tile, 1, 0x5555)

    // Row k now has the pin that was bit k of each lane. Pins run from a byte's highest bit down.
    var by_pin = [[u16(0); 16]; 16]
    for row in 0..16 { by_pin[row] = tile[row ^ 7] }
    in_order = interleaved(interleaved(interleaved(interleaved(by_pin))))

    edit out = seen[first_pin..][..tile_pins]
    for row in 0..16 {
      for lane in 0..16 { out[16 * row + lane] = in_order[row][lane] }
    }
  }
}
