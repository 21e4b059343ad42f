// What the tester's text means, for claims. None of it is compiled, and it shares nothing with the
// code that writes patterns and reads recordings. Pins count from 0 here.

pub spec fn is_digit(character: u8) -> Bool { character is '0'..='9' | 'a'..='f' | 'A'..='F' }

pub spec fn value_of(digit: u8) -> u8 {
  match digit {
    '0'..='9' => digit - '0'
    'a'..='f' => digit - 'a' + 10
    'A'..='F' => digit - 'A' + 10
    else => 0
  }
}

// Whether a pin is on in the word that begins at `start`. The first pin is the highest bit of the
// first digit.
pub spec fn is_on(text: [u8], start: Int, pin: Int) -> Bool {
  0 <= pin
    and 0 <= start
    and start + pin / 4 < text.size
    and has_bit(value_of(text[start + pin / 4]), 3 - pin % 4)
}

pub spec fn are_digits(text: [u8], start: Int, end: Int) -> Bool {
  0 <= start and end <= text.size and every at in start..end { is_digit(text[at]) }
}

// Whether the words that begin at `starts`, one for each pattern, give the pin this signature.
pub spec fn spell(text: [u8], starts: [Int], pin: Int, signature: u16) -> Bool {
  every step in 0..16 {
    has_bit(signature, step) == (step < starts.size and is_on(text, starts[step], pin))
  }
}

pub spec fn is_blank(character: u8) -> Bool { character == ' ' or character == '\t' }

// The first place from `at` on that doesn't have a blank.
pub spec fn after_blanks(text: [u8], at: Int) -> Int {
  decreases text.size - at
  claim at <= result and (result == at or result <= text.size)
  claim every i in at..result { 0 <= i < text.size and is_blank(text[i]) }
  claim not (0 <= result < text.size and is_blank(text[result]))

  if 0 <= at < text.size and is_blank(text[at]) { after_blanks(text, at + 1) } else { at }
}

// Where word `n` begins, if each has `size` characters.
pub spec fn word_start(text: [u8], size: Int, n: Int) -> Int {
  after_blanks(text, if n <= 0 { 0 } else { word_start(text, size, n - 1) + size })
}

pub spec fn is_word_end(text: [u8], at: Int) -> Bool {
  at == text.size or (0 <= at < text.size and is_blank(text[at]))
}

// Whether the text is just `count` words of `size` digits, with blanks between them.
pub spec fn has_words(text: [u8], count: Int, size: Int) -> Bool {
  word_start(text, size, count) == text.size and every n in 0..count {
    start = word_start(text, size, n)
    are_digits(text, start, start + size) and is_word_end(text, start + size)
  }
}

// Whether the text is a reading for each pattern, and they give the pins these signatures.
pub spec fn shows(text: [u8], pattern_count: Int, signatures: [u16]) -> Bool {
  size = signatures.size / 4
  has_words(text, pattern_count, size) and every pin in 0..signatures.size {
    every step in 0..16 {
      has_bit(signatures[pin], step)
        == (step < pattern_count and is_on(text, word_start(text, size, step), pin))
    }
  }
}

// The line without its LF or CR LF.
pub spec fn content_of(line: [u8]) -> [u8] {
  if line.size < 1 or line[line.size - 1] != '\n' { return line }
  line[..line.size - if line.size >= 2 and line[line.size - 2] == '\r' { 2 } else { 1 }]
}

// Readings can't give a pin two signatures.
pub proof fn shows_one_thing(text: [u8], pattern_count: Int, a: [u16], b: [u16]) {
  require a.size == b.size, shows(text, pattern_count, a)
  claim shows(text, pattern_count, b) == (a == b)

  if shows(text, pattern_count, b) {
    prove every pin in 0..a.size { a[pin] == b[pin] } by { same_bits(a[pin], b[pin]) }
  }
}

proof fn same_bits(a: u16, b: u16) {
  require every k in 0..16 { has_bit(a, k) == has_bit(b, k) }
  claim a == b by bits
}
