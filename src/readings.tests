import random
import ./samples

fn decoded(line: [u8]) -> (Text, List<Signature>) {
  var decoder = Decoder(3, 8)
  (serial, words) = split_serial(line)
  decoder.decode(words)
  (serial.utf8_lossy(), copy decoder.seen())
}

expect decoded("A-1 80 40 21") == ("A-1", [1, 2, 4, 0, 0, 0, 0, 4])
expect decoded(" #7\tFa  00 00 ") == ("#7", [1, 1, 1, 1, 1, 0, 1, 0])

expect decoded("A") fails LineError.wrong_count(0, 3)
expect decoded("80 40 20") fails LineError.wrong_count(2, 3)
expect decoded("A 80 40 20 10") fails LineError.wrong_count(4, 3)
expect decoded("A 80 40 2") fails LineError.wrong_length(3, 1, 2)
expect decoded("A 800 40 20") fails LineError.wrong_length(1, 3, 2)
expect decoded("A 8  40 20") fails LineError.wrong_length(1, 1, 2)
expect decoded("A 8040 20") fails LineError.wrong_length(1, 4, 2)
expect decoded("A 80 4g 20") fails LineError.not_hexadecimal
expect decoded("A\u{1b}[2J 80 40 20") fails LineError.bad_serial
expect decoded(concat([[u8(0xff)], " 80 40 20"])) fails LineError.bad_serial

test "signatures are read back, whatever line came before" (
  pattern_count: PatternCount,
  size: u8,
  seed: u32,
) {
  pin_count = 8 * (1 + Int(size) % 70)
  var rng = random.new(seed), decoder = Decoder(pattern_count, pin_count)
  for _ in 0..2 {
    seen = List.filled_by(pin_count, _ => u16(rng.below(1 << pattern_count)))
    decoder.decode(samples.recorded(seen, pattern_count))
    expect decoder.seen() == seen

    damaged = " {"z".repeat(pin_count / 4)}".repeat(pattern_count)
    expect decoder.decode(damaged) fails LineError.not_hexadecimal
  }
}

test "a line with a changed or missing end never shows the same signatures" (
  position: u8,
  byte: u8?,
) {
  original = "A 80 40 20"
  var line = copy original.bytes
  at = 1 + Int(position) % (line.size - 1)
  if byte is some(changed) { line[at] = changed } else { line.truncate(at) }
  (_, seen) = decoded(line) catch _ { return }
  expect (seen == decoded(original).1) == (line.replace("\t", " ") == original.bytes)
}
