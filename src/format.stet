// What the tester's text means, for claims. None of it is compiled, and it shares nothing with the
// code that writes patterns and reads recordings. Pins count from 0 here.

pub spec fn is_digit(character: u8) -> Bool { character is '0'..='9' | 'a'..='f' | 'A'..='F' }

pub spec fn value_of(digit: u8) -> u8 {
  match digit {
    '0'..='9' => digit - '0'
    'a'..='f' => digit - 'a' + 10
    'A'..='F' => digit - 'A' + 10
    else => 0
  }
}

// Whether a pin is on in the word that begins at `start`. The first pin is the highest bit of the
// first digit.
pub spec fn is_on(text: [u8], start: Int, pin: Int) -> Bool {
  0 <= pin
    and 0 <= start
    and start + pin / 4 < text.size
    and has_bit(value_of(text[start + pin / 4]), 3 - pin % 4)
}
