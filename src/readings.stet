// Reads one line of a recording: a cable's serial number, and then a word of hexadecimal digits for
// each pattern.
import ./signatures { PatternCount, Signature, max_patterns }
import ./transpose { tile_pins }

pub type LineError =
  | bad_serial
  | wrong_count(found: Int, wanted: Int)
  | wrong_length(reading: Int, found: Int, wanted: Int)
  | not_hexadecimal

pub LineError is Shown {
  fn text(self) -> Text {
    match self {
      :bad_serial => "the serial number isn't printable text"
      :wrong_count(found, wanted) =>
        "expected {wanted} readings after the serial number, but found {found}"
      :wrong_length(reading, found, wanted) =>
        "expected {wanted} digits in reading {reading}, but found {found}"
      :not_hexadecimal => "a reading isn't hexadecimal"
    }
  }
}

// Returns the digit's value, or 16 if it isn't a hexadecimal digit.
inline fn digit_value(character: u8) -> u8 {
  // A character below the range wraps around to above it, so one comparison tests both ends.
  digit = character -% '0'
  letter = (character | 0x20) -% 'a'
  if digit < 10 { digit } else if letter < 6 { letter + 10 } else { 16 }
}

// Returns false if any character isn't a hexadecimal digit.
simd fn decode_hex(digits: [u8], edit bytes: [u8]) -> Bool {
  require digits.size == 2 * bytes.size

  var all_values: u8 = 0
  for at in 0..bytes.size {
    high = digit_value(digits[2 * at])
    low = digit_value(digits[2 * at + 1])
    all_values |= high | low
    bytes[at] = (high <<% 4) | low
  }

  all_values < 16
}

// Holds the buffers that are reused for every line. Each pattern's row is padded with zeros to a
// whole number of tiles, so that the vector loops have no odd ends to handle.
pub type Decoder {
  pattern_count: PatternCount,
  pin_count: Size,
  digits: List<u8>,
  rows: List<u8>,
  signatures: List<Signature>,
}

pub fn Decoder.new(pattern_count: PatternCount, pin_count: Size) -> Decoder {
  require pin_count % 8 == 0

  padded_pins = pin_count.round_up(tile_pins)
  Decoder {
    pattern_count,
    pin_count,
    digits: List.filled(pattern_count * (padded_pins / 4), u8('0')),
    rows: List.filled(max_patterns * (padded_pins / 8), u8(0)),
    signatures: List.filled(padded_pins, u16(0)),
  }
}

const blanks = ascii_set(" \t")

fn word_end(line: [u8], start: Size) -> Size {
  if line[start..].find_in(blanks) is some(length) { start + length } else { line.size }
}

fn Decoder.copy_digits(edit self, text: [u8]) {
  wanted = @pin_count / 4
  row_size = @signatures.size / 4
  var count = 0, start = text.skip(0, blanks)
  while start < text.size {
    end = word_end(text, start)
    if count < @pattern_count {
      if end - start != wanted { fail LineError.wrong_length(count + 1, end - start, wanted) }
      @digits[count * row_size..][..wanted].copy_from(text[start..end])
    }

    count += 1
    start = text.skip(end, blanks)
  }

  if count != @pattern_count { fail LineError.wrong_count(count, @pattern_count) }
}

// Returns the cable's serial number, and leaves its signatures for `seen` to return.
pub fn Decoder.decode(edit self, line: [u8]) -> Text {
  start = line.skip(0, blanks)
  end = word_end(line, start)
  serial = line[start..end].utf8() else fail LineError.bad_serial
  for character in serial.chars {
    if character.is_unsafe_to_print() { fail LineError.bad_serial }
  }

  @copy_digits(line[end..])
  if not decode_hex(@digits, edit @rows[..@digits.size / 2]) { fail LineError.not_hexadecimal }
  transpose.transpose(@rows, edit @signatures)
  serial
}

// The signature at each pin of the cable that was last decoded, starting with pin 1.
pub fn Decoder.seen(self) -> [Signature] { @signatures[..@pin_count] }
