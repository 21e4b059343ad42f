// Why a search of the archive's table finds every record that it has kept.
part of archive

spec fn is_stored(blocks: [List<u8>], place: Int, record: [u8]) -> Bool {
  block_size <= place < 1 << place_bits
    and place / block_size <= blocks.size
    and place % block_size <= blocks[place / block_size - 1].size
    and record.is_prefix_of(blocks[place / block_size - 1][place % block_size..])
}

spec fn stands_for(slot: u64, kept: Kept) -> Bool {
  slot != 0
    and (slot >> place_bits) == (kept.serial_hash >> place_bits)
    and (slot & ((1 << place_bits) - 1)) == kept.place
}

spec fn are_slots_for(slots: [u64], kept: [Kept]) -> Bool {
  slots.size > 0
    and (every each in kept {
      any slot in slots { stands_for(slot, each) }
    })
    and every slot in slots {
      slot == 0 or any each in kept { stands_for(slot, each) }
    }
}

spec fn is_slot_of(kept: [Kept], slot: u64, serial_hash: u64, serial: [u8]) -> Bool {
  any each in kept {
    stands_for(slot, each)
      and each.serial_hash == serial_hash
      and faults.serial_in(each.record) == serial
  }
}

// Where the search for a slot with this tag begins.
spec fn home_slot(tag: u64, slot_count: Int) -> Int {
  opaque

  claim slot_count <= 0 or 0 <= result < slot_count

  (Int(tag <<% place_bits) * slot_count) / (1 << 64)
}

// Whether a search from `start`, which wraps around, passes `at` before it gets to `end`.
spec fn is_between(start: Int, at: Int, end: Int) -> Bool {
  if start <= end { start <= at < end } else { start <= at or at < end }
}

spec fn are_full(slots: [u64], start: Int, end: Int) -> Bool {
  every at in 0..slots.size { not is_between(start, at, end) or slots[at] != 0 }
}

// No search meets an empty slot before the one that it's looking for.
spec fn have_no_gaps(slots: [u64]) -> Bool {
  every at, slot in slots {
    slot == 0 or are_full(slots, home_slot(slot >> place_bits, slots.size), at)
  }
}

proof fn fill_slot(slots: [u64], at: Int, slot: u64) {
  require have_no_gaps(slots), 0 <= at < slots.size, slots[at] == 0, slot != 0
  require are_full(slots, home_slot(slot >> place_bits, slots.size), at)
  claim have_no_gaps(slots.with_item_at(at, slot))
  claim slots.with_item_at(at, slot).has(slot)
  claim every each in slots { each == 0 or slots.with_item_at(at, slot).has(each) }
}
