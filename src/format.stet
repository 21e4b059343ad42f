// What the tester's text means, for claims. None of it is compiled, and it shares nothing with the
// code that writes patterns and reads recordings. Pins count from 0 here.

pub spec fn is_digit(character: u8) -> Bool { character is '0'..='9' | 'a'..='f' | 'A'..='F' }

pub spec fn value_of(digit: u8) -> u8 {
  match digit {
    '0'..='9' => digit - '0'
    'a'..='f' => digit - 'a' + 10
    'A'..='F' => digit - 'A' + 10
    else => 0
  }
}

// Whether a pin is on in the word that begins at `start`. The first pin is the highest bit of the
// first digit.
pub spec fn is_on(text: [u8], start: Int, pin: Int) -> Bool {
  0 <= pin
    and 0 <= start
    and start + pin / 4 < text.size
    and has_bit(value_of(text[start + pin / 4]), 3 - pin % 4)
}

pub spec fn are_digits(text: [u8], start: Int, end: Int) -> Bool {
  0 <= start and end <= text.size and every at in start..end { is_digit(text[at]) }
}

// Whether the words that begin at `starts`, one for each pattern, give the pin this signature.
pub spec fn spell(text: [u8], starts: [Int], pin: Int, signature: u16) -> Bool {
  every step in 0..16 {
    has_bit(signature, step) == (step < starts.size and is_on(text, starts[step], pin))
  }
}
