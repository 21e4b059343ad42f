import xxh

fn record_of(serial: Str) -> List<u8> { concat([serial, " \u{1}\u{1}\0\0"]) }

fn expect_each_found_again(serials: [Text], hash: fn(Str) -> u64) {
  var archive = Archive()
  for serial in serials {
    expect archive.find_or_add(hash(serial), record_of(serial)) is none
  }

  for serial in serials {
    place = archive.find_or_add(hash(serial), concat([serial, " other"])) else panic("it was lost")
    expect archive.record_at(place).starts_with(record_of(serial))
  }
}

test "records are found after the table grows and blocks fill" {
  set_time_limit(120s)
  expect_each_found_again(List.filled_by(120_000, at => "{at}"), serial => xxh.xxh64(serial))
}

test "serial numbers with the same hash are told apart" {
  hash = each(u64(0), u64.max_value())
  expect_each_found_again(List.filled_by(200, at => "{at}"), _ => hash)
}

test "a record may fill a block, or be larger than one" {
  long = "x".repeat(block_size - each(-1, 0, 4, 5, 6, 11, 12))
  expect_each_found_again(["a", long, "b", long + "y", "c"], serial => xxh.xxh64(serial))
}
