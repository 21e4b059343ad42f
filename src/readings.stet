// Reads one line of a recording: a cable's serial number, and then a word of hexadecimal digits for
// each pattern.
import unicode
import ./format
import ./signatures { PatternCount, Signature, max_patterns }
import ./transpose { tile_digits }

pub type LineError =
  | bad_serial
  | wrong_count(found: Int, wanted: Int)
  | wrong_length(reading: Int, found: Int, wanted: Int)
  | not_hexadecimal

pub LineError is Shown {
  fn text(self) -> Text {
    match self {
      :bad_serial => "the serial number isn't printable text"
      :wrong_count(found, wanted) =>
        "expected {wanted} readings after the serial number, but found {found}"
      :wrong_length(reading, found, wanted) =>
        "expected {wanted} digits in reading {reading}, but found {found}"
      :not_hexadecimal => "a reading isn't hexadecimal"
    }
  }
}

// Holds the buffers that are reused for every line.
pub type Decoder {
  pin_count: Size,
  starts: List<Size>,           // where each pattern's word begins
  signatures: List<Signature>,  // for at least one whole tile
}
  claim @pin_count % 8 == 0 and @signatures.size == max(@pin_count, 4 * tile_digits)

pub spec fn Decoder.is_for(self, pattern_count: Int, pin_count: Int) -> Bool {
  @starts.size == pattern_count and @pin_count == pin_count
}

pub fn Decoder.new(pattern_count: PatternCount, pin_count: Size) -> Decoder {
  require pin_count % 8 == 0
  claim result.is_for(pattern_count, pin_count)

  Decoder {
    pin_count,
    starts: List.filled(pattern_count, 0),
    signatures: List.filled(max(pin_count, 4 * tile_digits), u16(0)),
  }
}

const blanks = ascii_set(" \t")

// These serial numbers need no closer look.
pub const printable_ascii = ascii_set_where(c => c is '!'..='~')

fn is_visible(character: Char) -> Bool {
  not (character.is_unsafe_to_print()
    or character.is_space()
    or unicode.is_default_ignorable(character))
}

fn is_visible_text(bytes: [u8]) -> Bool {
  claim result == format.is_visible_text(bytes)

  text = bytes.utf8() else return false
  text.chars.all(character => is_visible(character))
}

// Returns a line's serial number, and the rest of the line.
pub fn split_serial(line: [u8]) -> ([u8], [u8]) {
  claim succeeds == format.is_printable(format.serial_of(line))
  claim if succeeds {
    result.0 == format.serial_of(line) and result.1 == format.readings_of(line)
  }

  start = line.skip(0, blanks)
  end = start + line[start..].find_in_or_end(blanks)
  prove start == format.after_blanks(line, 0)
  if line.skip(start, printable_ascii) < end and not is_visible_text(line[start..end]) {
    fail LineError.bad_serial
  }

  (line[start..end], line[end..])
}

// Says what's wrong with readings that have been refused.
fn find_error(text: [u8], pattern_count: Size, word_size: Size) -> LineError {
  var count = 0
  for word in text.split_in(blanks) {
    if word.is_empty() { continue }
    count += 1
    if count <= pattern_count and word.size != word_size {
      return :wrong_length(count, word.size, word_size)
    }
  }

  if count != pattern_count { :wrong_count(count, pattern_count) } else { :not_hexadecimal }
}

inline fn is_blank(byte: u8) -> Bool { byte == ' ' or byte == '\t' }

// Steps over each word without reading it, so one that has a blank inside is only refused when its
// digits are decoded. Returns false if the words can't be the right number and size.
fn find_words(text: [u8], word_size: Size, edit starts: [Size]) -> Bool {
  claim result
    == (format.word_start(text, word_size, starts.size) == text.size and every n in 0..starts.size {
      format.is_word_end(text, format.word_start(text, word_size, n) + word_size)
    })

  claim if result {
    every n, start in starts { start == format.word_start(text, word_size, n) }
  }

  var at: Size = 0
  for n, edit start in starts {
    invariant at <= text.size
      and format.after_blanks(text, at) == format.word_start(text, word_size, n)

    while at < text.size and is_blank(text[at]) {
      invariant at <= text.size
        and format.after_blanks(text, at) == format.word_start(text, word_size, n)

      at += 1
    }

    if word_size > text.size - at { return false }
    start = at
    at += word_size
    if at < text.size and not is_blank(text[at]) { return false }
  }

  at == text.size or text.skip(at, blanks) == text.size
}

// Words that are shorter than a tile are padded with zeros first.
fn transpose_short_words(
  text: [u8],
  word_size: Size,
  edit starts: [Size],
  edit seen: [Signature],
) -> Bool {
  require word_size < tile_digits, starts.size <= max_patterns, seen.size == 4 * tile_digits
  claim result == every start in old starts { format.are_digits(text, start, start + word_size) }
  claim if result {
    every pin in 0..4 * word_size { format.spell(text, old starts, pin, seen[pin]) }
  }

  var padded = [u8('0'); max_patterns * tile_digits]
  for at, edit start in starts {
    invariant every n in 0..at { (old starts)[n] + word_size <= text.size }
    invariant every i in 0..padded.size {
      padded[i]
        == if i / tile_digits < at and i % tile_digits < word_size {
          text[(old starts)[i / tile_digits] + i % tile_digits]
        } else {
          '0'
        }
    }

    padded[at * tile_digits..][..word_size].copy_from(text[start..][..word_size])
    start = at * tile_digits
  }

  prove every n in 0..starts.size {
    every i in (old starts)[n]..(old starts)[n] + word_size {
      text[i] == padded[starts[n] + i - (old starts)[n]]
    }
  }

  transpose.transpose(padded, starts, edit seen)
}

// Like `decode`, but returns false for damaged readings, without working out what's wrong.
pub fn Decoder.accepts(edit self, text: [u8]) -> Bool {
  claim @is_for(old @starts.size, old @pin_count)
  claim result == format.has_words(text, @starts.size, @pin_count / 4)
  claim if result { format.shows(text, @starts.size, @seen()) }

  word_size = @pin_count / 4
  find_words(text, word_size, edit @starts)
    and if word_size < tile_digits {
      transpose_short_words(text, word_size, edit @starts, edit @signatures)
    } else {
      transpose.transpose(text, @starts, edit @signatures)
    }
}

// Takes the part of a line after the serial number, and leaves its signatures for `seen` to return.
pub fn Decoder.decode(edit self, text: [u8]) {
  claim @is_for(old @starts.size, old @pin_count)
  claim succeeds == format.has_words(text, @starts.size, @pin_count / 4)
  claim if succeeds { format.shows(text, @starts.size, @seen()) }

  if not @accepts(text) { fail find_error(text, @starts.size, @pin_count / 4) }
}

// The signature at each pin of the cable that was last decoded, starting with pin 1.
pub fn Decoder.seen(self) -> [Signature] { @signatures[..@pin_count] }
