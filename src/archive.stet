// Keeps the first record of each failed cable, and finds it by its serial number.
//
// This is most of the program's memory, so the records lie end to end in blocks that never move,
// and the hash table has just a number for each.
part proofs/archive

import ./faults

const block_size = 1 << 14

// A slot has the top of the serial number's hash, and below that its record's place. An empty slot
// is 0. The table is in the order of those bits of the hash, so it grows without reading a record.
const place_bits = 40

// A block's number, counting from 1, times `block_size`, plus an offset in the block.
pub type Place = Size

// A record, with the hash that it came with and the place that it was given.
pub spec data Kept { serial_hash: u64, place: Place, record: List<u8> }

pub type Archive {
  blocks: List<List<u8>> = [],
  slots: List<u64> = List.filled(128, u64(0)),
  cable_count: Size = 0,
  pub readonly kept: ProofOnly<List<Kept>> = proof_only([]),
}
  // Every record is still in its place, and a search of the table will come to its slot.
  claim every each in @kept {
    is_stored(@blocks, each.place, each.record) and each.record.has(' ')
  }
  claim are_slots_for(@slots, @kept) and have_no_gaps(@slots)

pub fn Archive.new() -> Archive {
  claim result.kept.is_empty()

  Archive {}
}

// Returns the record, followed by any others in its block.
pub fn Archive.record_at(self, place: Place) -> [u8] {
  claim every each in @kept { each.place != place or each.record.is_prefix_of(result) }

  @blocks[place / block_size - 1][place % block_size..]
}

fn first_slot(hash: u64, slot_count: Size) -> Size {
  claim result == home_slot(hash >> place_bits, slot_count)

  Size(((hash >> place_bits) <<% place_bits).mul_high(u64(slot_count)))
}

fn next_slot(at: Size, slot_count: Size) -> Size {
  if at + 1 == slot_count { 0 } else { at + 1 }
}

// Only a list of a megabyte or more goes back to the system when it's freed, so the table takes few
// steps to get that large.
fn Archive.grow(edit self) {
  claim identical(@kept, old @kept)

  factor = if 8 * @slots.size < 1 << 20 { 32 } else { 2 }
  var slots = List.filled(factor * @slots.size, u64(0))
  for done, slot in @slots {
    invariant slots.size == factor * @slots.size and have_no_gaps(slots)
    invariant every i in 0..done { @slots[i] == 0 or slots.has(@slots[i]) }
    invariant every each in slots { each == 0 or @slots.has(each) }

    if slot == 0 { continue }
    var at = first_slot(slot, slots.size)
    while slots[at] != 0 {
      invariant at < slots.size and are_full(slots, home_slot(slot >> place_bits, slots.size), at)

      at = next_slot(at, slots.size)
    }

    proof fill_slot(slots, at, slot)
    slots[at] = slot
  }

  @slots = slots
}

// A record that's larger than a block gets one to itself.
fn Archive.store(edit self, record: [u8]) -> Place {
  require not record.is_empty()
  claim every each in @kept { each.place != result }
  claim is_stored(@blocks, result, record) and identical(@kept, old @kept) and @slots == old @slots

  if (@blocks.last()?.size else block_size) + record.size > block_size {
    var fresh = List<u8>()
    fresh.reserve_exact(max(block_size, record.size))
    @blocks.push(fresh)
  }

  block_count = @blocks.size
  edit block = @blocks[block_count - 1]
  place = block_count * block_size + block.size
  if place >= 1 << place_bits {
    panic("the failed cables' records take over a terabyte of memory")
  }

  block.extend(record)
  place
}

pub fn Archive.prefetch(self, serial_hash: u64) {
  @slots.prefetch(first_slot(serial_hash, @slots.size))
}

// Returns the place of an earlier record with this one's serial number. If there's none, it keeps
// this one.
pub fn Archive.find_or_add(edit self, serial_hash: u64, record: [u8]) -> Place? {
  proved require record.has(' ')
  spec serial = faults.serial_in(record)
  claim if result is some(place) {
    identical(@kept, old @kept) and any each in @kept {
      each.place == place and faults.serial_in(each.record) == serial
    }
  }

  claim if result is none {
    (every each in old @kept {
      each.serial_hash != serial_hash or faults.serial_in(each.record) != serial
    })
      and @kept.last() is some(added)
      and @kept == old @kept + [added]
      and added.serial_hash == serial_hash
      and added.record == record
      and every each in old @kept { each.place != added.place }
  }

  tag = serial_hash >> place_bits
  var at = first_slot(serial_hash, @slots.size)
  while @slots[at] != 0 {
    invariant at < @slots.size and are_full(@slots, home_slot(tag, @slots.size), at)
    invariant every i in 0..@slots.size {
      not is_between(home_slot(tag, @slots.size), i, at)
        or not is_slot_of(@kept, @slots[i], serial_hash, serial)
    }

    place = Place(@slots[at] & ((1 << place_bits) - 1))
    if (@slots[at] >> place_bits) == tag and faults.have_same_serial(@record_at(place), record) {
      return place
    }

    at = next_slot(at, @slots.size)
  }

  place = @store(record)
  slot = (tag << place_bits) | u64(place)
  proof fill_slot(@slots, at, slot)
  @slots[at] = slot
  @kept = proof_only(@kept + [Kept { serial_hash, place, record }])
  @cable_count += 1
  if 8 * @cable_count > 7 * @slots.size { @grow() }
  none
}
