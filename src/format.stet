// What the tester's text means, for claims. None of it is compiled, and it shares nothing with the
// code that writes patterns and reads recordings. Pins count from 0 here.
part proofs/format

import unicode

pub spec fn is_digit(character: u8) -> Bool { character is '0'..='9' | 'a'..='f' | 'A'..='F' }

pub spec fn value_of(digit: u8) -> u8 {
  match digit {
    '0'..='9' => digit - '0'
    'a'..='f' => digit - 'a' + 10
    'A'..='F' => digit - 'A' + 10
    else => 0
  }
}

// Whether a pin is on in the word that begins at `start`. The first pin is the highest bit of the
// first digit.
pub spec fn is_on(text: [u8], start: Int, pin: Int) -> Bool {
  0 <= pin
    and 0 <= start
    and start + pin / 4 < text.size
    and has_bit(value_of(text[start + pin / 4]), 3 - pin % 4)
}

pub spec fn are_digits(text: [u8], start: Int, end: Int) -> Bool {
  0 <= start and end <= text.size and every at in start..end { is_digit(text[at]) }
}

// Whether the words that begin at `starts`, one for each pattern, give the pin this signature.
pub spec fn spell(text: [u8], starts: [Int], pin: Int, signature: u16) -> Bool {
  every step in 0..16 {
    has_bit(signature, step) == (step < starts.size and is_on(text, starts[step], pin))
  }
}

pub spec fn is_blank(character: u8) -> Bool { character == ' ' or character == '\t' }

// The first place from `at` on that doesn't have a blank.
pub spec fn after_blanks(text: [u8], at: Int) -> Int {
  decreases text.size - at
  claim at <= result and (result == at or result <= text.size)
  claim every i in at..result { 0 <= i < text.size and is_blank(text[i]) }
  claim not (0 <= result < text.size and is_blank(text[result]))

  if 0 <= at < text.size and is_blank(text[at]) { after_blanks(text, at + 1) } else { at }
}

// Where word `n` begins, if each has `size` characters.
pub spec fn word_start(text: [u8], size: Int, n: Int) -> Int {
  after_blanks(text, if n <= 0 { 0 } else { word_start(text, size, n - 1) + size })
}

pub spec fn is_word_end(text: [u8], at: Int) -> Bool {
  at == text.size or (0 <= at < text.size and is_blank(text[at]))
}

// Whether the text is just `count` words of `size` digits, with blanks between them.
pub spec fn has_words(text: [u8], count: Int, size: Int) -> Bool {
  word_start(text, size, count) == text.size and every n in 0..count {
    start = word_start(text, size, n)
    are_digits(text, start, start + size) and is_word_end(text, start + size)
  }
}

// Whether the text is a reading for each pattern, and they give the pins these signatures.
pub spec fn shows(text: [u8], pattern_count: Int, signatures: [u16]) -> Bool {
  size = signatures.size / 4
  has_words(text, pattern_count, size) and every pin in 0..signatures.size {
    every step in 0..16 {
      has_bit(signatures[pin], step)
        == (step < pattern_count and is_on(text, word_start(text, size, step), pin))
    }
  }
}

// The line without its LF or CR LF.
pub spec fn content_of(line: [u8]) -> [u8] {
  if line.size < 1 or line[line.size - 1] != '\n' { return line }
  line[..line.size - if line.size >= 2 and line[line.size - 2] == '\r' { 2 } else { 1 }]
}

// The first place from `at` on that has a blank, or else the end.
pub spec fn after_word(text: [u8], at: Int) -> Int {
  decreases text.size - at
  claim at <= result and (result == at or result <= text.size)
  claim every i in at..result { 0 <= i < text.size and not is_blank(text[i]) }
  claim not (0 <= result < text.size and not is_blank(text[result]))

  if 0 <= at < text.size and not is_blank(text[at]) { after_word(text, at + 1) } else { at }
}

// A line's first word.
pub spec fn serial_of(content: [u8]) -> [u8] {
  start = after_blanks(content, 0)
  content[start..after_word(content, start)]
}

// All that follows a line's first word.
pub spec fn readings_of(content: [u8]) -> [u8] {
  content[after_word(content, after_blanks(content, 0))..]
}

pub spec fn is_plain(serial: [u8]) -> Bool {
  every byte in serial { '!' <= byte <= '~' }
}

pub spec fn is_printable(serial: [u8]) -> Bool { is_plain(serial) or is_visible_text(serial) }

// Every character shows when it's printed, so none can make one serial number count as two.
pub spec fn is_visible_text(bytes: [u8]) -> Bool {
  bytes.size <= Size.max_items() and bytes.utf8() is some(text) and every character in text.chars {
    not character.is_unsafe_to_print()
      and not character.is_space()
      and not unicode.is_default_ignorable(character)
  }
}

// Recordings may have been joined, so any line can begin with a byte order mark.
pub spec fn without_mark(line: [u8]) -> [u8] {
  if line.size >= 3 and line[0] == 0xef and line[1] == 0xbb and line[2] == 0xbf {
    line[3..]
  } else {
    line
  }
}

pub spec type Verdict = blank | damaged | passed | failed

// What a line of a recording says of a cable that should show the `expected` signatures.
pub spec fn verdict(line: [u8], pattern_count: Int, expected: [u16]) -> Verdict {
  opaque
  if without_mark(line).trim().is_empty() { return :blank }
  content = content_of(without_mark(line))
  readings = readings_of(content)
  if not is_printable(serial_of(content)) { return :damaged }
  if not has_words(readings, pattern_count, expected.size / 4) { return :damaged }
  if shows(readings, pattern_count, expected) { :passed } else { :failed }
}

// Whether the line has this serial number, which is fit to print, and then these readings.
pub spec fn is_cable(line: [u8], serial: [u8], readings: [u8]) -> Bool {
  not without_mark(line).trim().is_empty()
    and is_printable(serial)
    and serial == serial_of(content_of(without_mark(line)))
    and readings == readings_of(content_of(without_mark(line)))
}

// This includes the line's LF, if it has one.
pub spec fn first_line_size(text: [u8]) -> Int { min(text.find_or_end('\n') + 1, text.size) }

pub spec fn lines_of(text: [u8]) -> List<List<u8>> {
  decreases text.size

  if text.is_empty() { return [] }
  [text[..first_line_size(text)]] + lines_of(text[first_line_size(text)..])
}

pub spec fn is_line_start(text: [u8], at: Int) -> Bool {
  at == 0 or (0 < at <= text.size and text[at - 1] == '\n')
}
