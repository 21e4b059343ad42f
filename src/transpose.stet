// Turns readings, which have a word of hexadecimal digits for each pattern, into a signature for
// each pin.
//
// A tile is 16 patterns by 64 digits, which is 256 pins. Each byte lane takes one digit of every
// word, and all 64 lanes are transposed at once.
import ./signatures { Signature, max_patterns }

pub const tile_digits = 64

type Row = [u8; tile_digits]

// Each half of each byte lane holds a 4 by 4 matrix of bits.
type Squares = [Row; 4]

// Returns the digit's value, or more than 15 if it isn't a hexadecimal digit.
inline fn digit_value(character: u8) -> u8 {
  // '0' to '9' are moved to the top of the range, so that anything above them wraps around to 0.
  digit = (character +% (0xff - '9')).saturating_sub(6) -% 0xf0
  letter = ((character & 0xdf) -% 'A').saturating_add(10)
  min(digit, letter)
}

// Swaps the off-diagonal quarters of every square whose side is `2 * width` bits.
inline fn swap_quarters(edit squares: Squares, width: Int, mask: u8) {
  for row in 0..4 {
    if (row & width) == 0 {
      for lane in 0..tile_digits {
        difference = ((squares[row][lane] >> width) ^ squares[row + width][lane]) & mask
        squares[row][lane] ^= difference <<% width
        squares[row + width][lane] ^= difference
      }
    }
  }
}

// Transposes a tile of up to eight words. Row k of the result has a byte for the pin that is bit k
// of each digit. Every digit's value is ORed into `all_values`.
inline fn transpose_eight(
  text: [u8],
  starts: [Size],
  offset: Size,
  edit all_values: Row,
) -> Squares {
  var squares = [[u8(0); tile_digits]; 4]
  for word in 0..8 {
    if word < starts.size {
      digits = text[starts[word] + offset..][..tile_digits]
      for lane in 0..tile_digits {
        value = digit_value(digits[lane])
        all_values[lane] |= value
        squares[word % 4][lane] |= value <<% (4 * (word / 4))
      }
    }
  }

  swap_quarters(edit squares, 2, 0x33)
  swap_quarters(edit squares, 1, 0x55)
  squares
}

// Each pattern's word begins in `text` at its item of `starts`, and has a digit for every four pins
// of `seen`. The first pin is the highest bit of the first digit. Returns false if any character
// isn't a hexadecimal digit.
pub simd fn transpose(text: [u8], starts: [Size], edit seen: [Signature]) -> Bool {
  require starts.size <= max_patterns, seen.size % 4 == 0, seen.size >= 4 * tile_digits

  digit_count = seen.size / 4
  var all_values = [u8(0); tile_digits]
  for first in 0..digit_count by tile_digits {
    // The last tile may overlap the one before it.
    offset = min(first, digit_count - tile_digits)
    low = transpose_eight(text, starts, offset, edit all_values)
    high = transpose_eight(text, starts[min(8, starts.size)..], offset, edit all_values)

    edit out = seen[4 * offset..][..4 * tile_digits]
    for lane in 0..tile_digits {
      out[4 * lane] = u16(low[3][lane]) | (u16(high[3][lane]) << 8)
      out[4 * lane + 1] = u16(low[2][lane]) | (u16(high[2][lane]) << 8)
      out[4 * lane + 2] = u16(low[1][lane]) | (u16(high[1][lane]) << 8)
      out[4 * lane + 3] = u16(low[0][lane]) | (u16(high[0][lane]) << 8)
    }
  }

  var highest: u8 = 0
  for lane in 0..tile_digits { highest |= all_values[lane] }
  highest < 16
}
