// Facts about readings and lines that the checker's proofs use.
part of format

// Readings can't give a pin two signatures.
pub proof fn shows_one_thing(text: [u8], pattern_count: Int, a: [u16], b: [u16]) {
  require a.size == b.size, shows(text, pattern_count, a)
  claim shows(text, pattern_count, b) == (a == b)
}

pub proof fn lines_split(text: [u8], at: Int) {
  require is_line_start(text, at) or at == text.size
  decreases text.size
  claim lines_of(text) == lines_of(text[..at]) + lines_of(text[at..])

  if 0 < at < text.size {
    size = first_line_size(text)
    lines_split(text[size..], at - size)
  }
}

pub proof fn one_more_line(text: [u8], at: Int) {
  require is_line_start(text, at)

  spec size = first_line_size(text[at..])
  claim if size > 0 {
    lines_of(text[..at + size]) == lines_of(text[..at]) + [text[at..][..size]]
  }
}

proof fn only_blanks_and_digits(text: [u8], count: Int, size: Int, n: Int) {
  require has_words(text, count, size), 0 <= n <= count, size >= 0
  decreases n
  claim every at in 0..word_start(text, size, n) {
    at < text.size and (is_blank(text[at]) or is_digit(text[at]))
  }

  if n > 0 { only_blanks_and_digits(text, count, size, n - 1) }
}

// Readings have only blanks and digits, so with a plain serial number before them and an LF after,
// they're just one line. A digit would have been part of the serial number, so they start with a
// blank.
pub proof fn usual_line(text: [u8], serial_size: Int, size: Int, count: Int, word_size: Int) {
  require 0 < serial_size < size <= text.size, count > 0, word_size > 0
  require is_plain(text[..serial_size]), not ('!' <= text[serial_size] <= '~')
  require text[size - 1] == '\n', has_words(content_of(text[serial_size..size]), count, word_size)
  claim is_cable(text[..size], text[..serial_size], content_of(text[serial_size..size]))
  claim first_line_size(text) == size

  readings = content_of(text[serial_size..size])
  only_blanks_and_digits(readings, count, word_size, count)
}

pub proof fn lines_join(a: [u8], b: [u8]) {
  require is_line_start(a, a.size) or b.is_empty()
  claim lines_of(a + b) == lines_of(a) + lines_of(b)
}

pub proof fn last_line(text: [u8]) {
  require not text.is_empty(), not text.has('\n')
  claim lines_of(text) == [text]
}
