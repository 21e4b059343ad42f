// Turns readings, which have a word of hexadecimal digits for each pattern, into a signature for
// each pin.
//
// A tile is 16 patterns by 64 digits, which is 256 pins. Each byte lane takes one digit of every
// word, and all 64 lanes are transposed at once.
import ./format
import ./signatures { Signature, max_patterns }

pub const tile_digits = 64

type Row = [u8; tile_digits]

// Each half of each byte lane holds a 4 by 4 matrix of bits.
type Squares = [Row; 4]

// Returns the digit's value, or more than 15 if it isn't a hexadecimal digit.
inline fn digit_value(character: u8) -> u8 {
  claim if format.is_digit(character) { result == format.value_of(character) } else { result > 15 }

  // '0' to '9' are moved to the top of the range, so that anything above them wraps around to 0.
  digit = (character +% (0xff - '9')).saturating_sub(6) -% 0xf0
  letter = ((character & 0xdf) -% 'A').saturating_add(10)
  min(digit, letter)
}

// Swaps the off-diagonal quarters of every square whose side is `2 * width` bits.
inline fn swap_quarters(edit squares: Squares, width: Int, mask: u8) {
  for row in 0..4 {
    if (row & width) == 0 {
      for lane in 0..tile_digits {
        difference = ((squares[row][lane] >> width) ^ squares[row + width][lane]) & mask
        squares[row][lane] ^= difference <<% width
        squares[row + width][lane] ^= difference
      }
    }
  }
}

// A lane's bit for one word, in the row of one of its digit's bits.
spec fn packed_bit(squares: Squares, lane: Int, word: Int, bit: Int) -> Bool {
  require 0 <= lane < tile_digits, 0 <= word < 8

  has_bit(squares[word % 4][lane], 4 * (word / 4) + bit)
}

inline fn transpose_squares(edit squares: Squares) {
  claim every lane in 0..tile_digits {
    every bit in 0..4 {
      every word in 0..8 {
        has_bit(squares[bit][lane], word) == packed_bit(old squares, lane, word, bit)
      }
    }
  }

  swap_quarters(edit squares, 2, 0x33)
  swap_quarters(edit squares, 1, 0x55)
}

// Whether each of the words has a digit this far in.
spec fn have_digit(text: [u8], starts: [Size], at: Int) -> Bool {
  every start in starts {
    0 <= start + at < text.size and format.is_digit(text[start + at])
  }
}

// A bit of the digit that's this far into a word. It's off if there's no such word.
spec fn digit_bit(text: [u8], starts: [Size], word: Int, at: Int, bit: Int) -> Bool {
  0 <= word < starts.size
    and 0 <= starts[word] + at < text.size
    and has_bit(format.value_of(text[starts[word] + at]), bit)
}

// Puts a word's digits in the low or the high half of each lane of a row.
inline fn pack_word(digits: [u8], shift: Int, edit row: Row, edit all_values: Row) {
  require digits.size == tile_digits, shift == 0 or shift == 4
  claim every lane in 0..tile_digits {
    (all_values[lane] < 16) == ((old all_values)[lane] < 16 and format.is_digit(digits[lane]))
  }

  claim every lane in 0..tile_digits {
    all_values[lane] > 15
      or row[lane] == (old row)[lane] | (format.value_of(digits[lane]) <<% shift)
  }

  for lane in 0..tile_digits {
    value = digit_value(digits[lane])
    all_values[lane] |= value
    row[lane] |= value <<% shift
  }
}

// Transposes a tile of up to eight words. Row k of the result has a byte for the pin that is bit k
// of each digit. Every digit's value is ORed into `all_values`.
inline fn transpose_eight(
  text: [u8],
  starts: [Size],
  offset: Size,
  edit all_values: Row,
) -> Squares {
  claim every lane in 0..tile_digits {
    (all_values[lane] < 16)
      == ((old all_values)[lane] < 16
        and have_digit(text, starts[..min(8, starts.size)], offset + lane))
  }

  claim every lane in 0..tile_digits {
    all_values[lane] > 15 or every bit in 0..4 {
      every word in 0..8 {
        has_bit(result[bit][lane], word) == digit_bit(text, starts, word, offset + lane, bit)
      }
    }
  }

  var squares = [[u8(0); tile_digits]; 4]
  for word in 0..8 {
    invariant every lane in 0..tile_digits {
      (all_values[lane] < 16)
        == ((old all_values)[lane] < 16
          and have_digit(text, starts[..min(word, starts.size)], offset + lane))
    }

    invariant every lane in 0..tile_digits {
      all_values[lane] > 15 or every bit in 0..4 {
        every other in 0..8 {
          packed_bit(squares, lane, other, bit)
            == (other < word and digit_bit(text, starts, other, offset + lane, bit))
        }
      }
    }

    if word < starts.size {
      digits = text[starts[word] + offset..][..tile_digits]
      pack_word(digits, 4 * (word / 4), edit squares[word % 4], edit all_values)
    }
  }

  transpose_squares(edit squares)
  squares
}

// Joins each pin's bytes for the first and the last eight patterns.
inline fn interleave(low: Squares, high: Squares, edit out: [Signature]) {
  require out.size == 4 * tile_digits
  claim every pin in 0..out.size {
    out[pin] == u16(low[3 - pin % 4][pin / 4]) | (u16(high[3 - pin % 4][pin / 4]) << 8)
  }

  for lane in 0..tile_digits {
    out[4 * lane] = u16(low[3][lane]) | (u16(high[3][lane]) << 8)
    out[4 * lane + 1] = u16(low[2][lane]) | (u16(high[2][lane]) << 8)
    out[4 * lane + 2] = u16(low[1][lane]) | (u16(high[1][lane]) << 8)
    out[4 * lane + 3] = u16(low[0][lane]) | (u16(high[0][lane]) << 8)
  }
}

spec fn are_below_16(values: Row) -> Bool {
  every lane in 0..tile_digits { values[lane] < 16 }
}

// Finds the signatures of the 256 pins whose digits begin `offset` into each word.
inline fn transpose_tile(
  text: [u8],
  starts: [Size],
  offset: Size,
  edit all_values: Row,
  edit out: [Signature],
) {
  require starts.size <= max_patterns, out.size == 4 * tile_digits
  claim are_below_16(all_values)
    == (are_below_16(old all_values)
      and every at in offset..offset + tile_digits { have_digit(text, starts, at) })
  claim if are_below_16(all_values) {
    every pin in 0..out.size { format.spell(text, starts, 4 * offset + pin, out[pin]) }
  }

  low = transpose_eight(text, starts, offset, edit all_values)
  high = transpose_eight(text, starts[min(8, starts.size)..], offset, edit all_values)
  prove every lane in 0..tile_digits {
    (all_values[lane] < 16)
      == ((old all_values)[lane] < 16 and have_digit(text, starts, offset + lane))
  }

  interleave(low, high, edit out)
  prove every pin in 0..out.size {
    all_values[pin / 4] > 15 or every step in 0..16 {
      has_bit(out[pin], step) == digit_bit(text, starts, step, offset + pin / 4, 3 - pin % 4)
    }
  }
}

// Each pattern's word begins in `text` at its item of `starts`, and has a digit for every four pins
// of `seen`. The first pin is the highest bit of the first digit. Returns false if any character
// isn't a hexadecimal digit.
pub simd fn transpose(text: [u8], starts: [Size], edit seen: [Signature]) -> Bool {
  require starts.size <= max_patterns, seen.size % 4 == 0, seen.size >= 4 * tile_digits
  claim result == every start in starts { format.are_digits(text, start, start + seen.size / 4) }
  claim if result {
    every pin in 0..seen.size { format.spell(text, starts, pin, seen[pin]) }
  }

  digit_count = seen.size / 4
  var all_values = [u8(0); tile_digits]
  for first in 0..digit_count by tile_digits {
    invariant are_below_16(all_values)
      == every at in 0..min(first, digit_count) { have_digit(text, starts, at) }
    invariant if are_below_16(all_values) {
      every pin in 0..4 * min(first, digit_count) { format.spell(text, starts, pin, seen[pin]) }
    }

    // The last tile may overlap the one before it.
    offset = min(first, digit_count - tile_digits)
    transpose_tile(
      text,
      starts,
      offset,
      edit all_values,
      edit seen[4 * offset..][..4 * tile_digits],
    )
  }

  proof digits_by_word(text, starts, digit_count)
  var highest: u8 = 0
  for lane in 0..tile_digits {
    invariant (highest < 16) == every earlier in 0..lane { all_values[earlier] < 16 }

    highest |= all_values[lane]
  }

  highest < 16
}

proof fn digits_by_word(text: [u8], starts: [Size], count: Int) {
  require count > 0
  claim (every at in 0..count { have_digit(text, starts, at) })
    == every start in starts { format.are_digits(text, start, start + count) }

  if every at in 0..count { have_digit(text, starts, at) } {
    prove every start in starts { format.are_digits(text, start, start + count) } by {
      prove every at in start..start + count { format.is_digit(text[at]) } by {
        prove have_digit(text, starts, at - start)
      }
    }
  }
}
