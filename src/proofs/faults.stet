// What a record's bytes stand for.
part of faults

spec fn name_at(kind: Kind, pin: Int) -> Name {
  if kind is :broken { :broken(pin) } else { :uncertain(pin) }
}

spec fn run_of(kind: Kind, first: Int, end: Int) -> List<Name> {
  range_list(first, max(first, end)).map(pin => name_at(kind, pin))
}

spec fn word_at(bytes: [u8], at: Int) -> Int {
  if 0 <= at and at + 2 <= bytes.size { bytes[at] + 256 * Int(bytes[at + 1]) } else { 0 }
}

// Where the fault or the run that starts at `at` ends, or none if there isn't a whole one.
spec fn item_end(bytes: [u8], at: Int) -> Int? {
  claim if result is some(end) { 0 <= at and at + 3 <= end <= bytes.size }

  if at < 0 or at + 3 > bytes.size or bytes[at] == 0 { return none }
  end = at + 3 + match bytes[at] / 64 {
    1 => 2
    2 => 2 * word_at(bytes, at + 1)
    else => 0
  }

  if end <= bytes.size { end } else { none }
}

spec fn item_at(bytes: [u8], at: Int) -> List<Name> {
  end = item_end(bytes, at) else return []
  word = word_at(bytes, at + 1)
  match bytes[at] / 64 {
    0 => run_of(:broken, word, word + bytes[at] % 64)
    1 => [:crossed(word, word_at(bytes, at + 3))]
    2 => [:shorted(bytes[at + 3..end])]
    else => run_of(:uncertain, word, word + bytes[at] % 64)
  }
}

spec fn names_from(bytes: [u8], at: Int) -> List<Name> {
  decreases bytes.size - at

  end = item_end(bytes, at) else return []
  item_at(bytes, at) + names_from(bytes, end)
}

proof fn names_step(bytes: [u8], at: Int) {
  claim if item_end(bytes, at) is some(end) {
    names_from(bytes, at) == item_at(bytes, at) + names_from(bytes, end)
  }
}
