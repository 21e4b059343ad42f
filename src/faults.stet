// Packs a failed cable's faults into a record of a few bytes, for the tally to keep.
//
// A record is the serial number, a space, the faults, and a zero byte, so none is the start of
// another. Each fault starts with a byte that has its kind and a count, and goes on in 16-bit
// words:
// - Breaks or uncertain causes on a run of that many sites: the first site. A dead cable is
//   an uncertain run of one, at `no_site`.
// - A crossing: the lower pin and the higher one.
// - A short: how many sites it has, and then those sites in order.
part proofs/faults

import xxh
import ./diagnosis { Diagnosis, Finding }
import ./lists { are_distinct }
import ./plan { Site }
import ./wiring { Pin }

pub table Kind | title: Str {
  broken       | "broken"
  crossed      | "crossed"
  shorted      | "shorted"
  uncertain    | "cause uncertain"
}

pub type Fault =
  | broken(Site)
  | crossed(low: u16, high: u16)
  | shorted(sites: [u8])  // Each site takes two bytes, with the low one first.
  | uncertain(Site)
  | dead_cable

const no_site = 0
const longest_run = 63

fn write_start(edit out: List<u8>, kind: Kind, word: Size) {
  claim (old out).is_prefix_of(out) and out.size == old out.size + 3
  claim out[old out.size] == 64 * Int(kind) + 1 and word_at(out, old out.size + 1) == word

  out.push(u8((Int(kind) << 6) | 1))
  out.put_le16(u16(word))
}

// A Fault, as proofs keep it.
pub spec type Name =
  | broken(Int)
  | crossed(Int, Int)
  | shorted(List<u8>)
  | uncertain(Int)
  | dead_cable

pub spec fn Fault.name(self) -> Name {
  match self {
    :broken(site) => :broken(site)
    :crossed(low, high) => :crossed(low, high)
    :shorted(sites) => :shorted(sites)
    :uncertain(site) => :uncertain(site)
    :dead_cable => :dead_cable
  }
}

// The faults in a record.
pub spec fn names_in(record: [u8]) -> List<Name> { names_from(record, record.find_or_end(' ') + 1) }

// Goes through a record's faults. Anything after the record is ignored.
pub type Faults {
  record: [u8],
  at: Size,
  run_kind: Kind = :broken,
  run_site: Size = 0,  // the next in the run of breaks or uncertain causes, unless that has ended
  run_end: Size = 0,
}

pub spec fn Faults.remaining(self) -> List<Name> {
  run_of(@run_kind, @run_site, @run_end) + names_from(@record, @at)
}

pub fn Faults.new(record: [u8]) -> Faults {
  claim result.remaining() == names_in(record)

  Faults { record, at: record.find_or_end(' ') + 1 }
}

pub Faults is Iterator {
  inline fn next(edit self) -> Fault? {
    claim (old self).remaining()
      == if result is some(fault) { [fault.name()] + @remaining() } else { [] }

    while @run_site >= @run_end {
      invariant @remaining() == (old self).remaining()

      head = @record[@at]
      if head == 0 { return none }
      proof names_step(@record, @at)
      (kind, word) = (Kind.all[head >> 6], @record.load_le16(@at + 1))
      start = @at + 3
      match kind {
        :broken | :uncertain => (@at, @run_kind, @run_site, @run_end) =
          (start, kind, word, Size(word) + (head & longest_run))
        :crossed => {
          @at = start + 2
          return :crossed(word, @record.load_le16(start))
        }
        :shorted => {
          @at = start + 2 * Int(word)
          return :shorted(@record[start..@at])
        }
      }
    }

    site = @run_site
    prove run_of(@run_kind, site, @run_end)
      == [name_at(@run_kind, site)] + run_of(@run_kind, site + 1, @run_end)
    @run_site += 1
    if @run_kind is :broken { return :broken(site) }
    if site == no_site { :dead_cable } else { :uncertain(site) }
  }
}

pub spec fn serial_in(record: [u8]) -> [u8] { record[..record.find_or_end(' ')] }

pub fn have_same_serial(a: [u8], b: [u8]) -> Bool {
  claim result == (a.has(' ') and serial_in(a) == serial_in(b))

  a.starts_with(b[..b.find_or_end(' ') + 1])
}

fn is_crossed_with(diagnosis: Diagnosis, pin: Pin, other: Site) -> Bool {
  proved require diagnosis.is_orderly()

  diagnosis.cause_at(pin) is some(:wire_elsewhere(partner) | :wrong_wire(partner))
    and partner == other
}

fn write_short(edit out: List<u8>, sites: [Site]) {
  claim (old out).is_prefix_of(out) and item_end(out, old out.size) == out.size
  claim item_at(out, old out.size) == [:shorted(out[old out.size + 3..])]
    and spells(out[old out.size + 3..], sites)

  write_start(edit out, :shorted, sites.size)
  spec head = out
  for done, joined in sites {
    invariant head.is_prefix_of(out) and out.size == head.size + 2 * done

    out.put_le16(u16(joined))
  }
}

// Each fault is written once, however many findings it has.
fn write_faults(edit out: List<u8>, diagnosis: Diagnosis) {
  proved require diagnosis.is_orderly()
  claim (old out).is_prefix_of(out) and are_items(out, old out.size)
  claim are_distinct(names_from(out, old out.size))

  spec start = out.size
  if diagnosis.is_dead {
    write_start(edit out, :uncertain, no_site)
    return
  }

  // The fault that would lengthen the latest run. The findings are in order, so if it comes at all
  // it comes next, while that run is still at the end of `out`.
  var run_kind = Kind.broken, run_end = 0
  spec var before_run = out
  for done, finding in diagnosis.findings {
    invariant (old out).is_prefix_of(out) and are_items(out, start)
    invariant come_from(diagnosis, done, names_from(out, start))
    invariant if done == 0 {
      run_end == 0
    } else {
      run_end <= diagnosis.findings[done - 1].site + 1
    }

    invariant if done > 0 and run_end == diagnosis.findings[done - 1].site + 1 {
      (old out).is_prefix_of(before_run)
        and are_items(before_run, start)
        and ends_with_run(before_run, out, run_kind, run_end)
    }

    spec before = out
    site = finding.site
    match finding.cause {
      :broken | :uncertain(_) => {
        kind = if finding.cause is :broken { Kind.broken } else { Kind.uncertain }
        if (site == run_end) & (kind == run_kind)
            and (out[out.size - 3] & longest_run) < longest_run {
          out[out.size - 3] += 1
          proof lengthen_run(before_run, before, out, start, kind, site)
        } else {
          spec before_run = out
          write_start(edit out, kind, site)
          proof add_item(before, out, start)
          prove item_at(out, before.size) == [name_at(kind, site)]
        }

        (run_kind, run_end) = (kind, site + 1)
      }
      :wire_elsewhere(other) | :wrong_wire(other) => {
        if other < site and is_crossed_with(diagnosis, other, site) { continue }
        write_start(edit out, :crossed, min(site, other))
        out.put_le16(u16(max(site, other)))
        proof add_item(before, out, start)
      }
      :shorted(list) => {
        // A wire or a splice that's shorted to just one unused pin reads right, and has no finding.
        sites = diagnosis.sites(list)
        if site != sites[0] and (sites.size > 2 or diagnosis.cause_at(sites[0]) is not none) {
          continue
        }

        write_short(edit out, sites)
        proof add_item(before, out, start)
        proof add_name(diagnosis, done, names_from(before, start), :shorted(out[before.size + 3..]))
      }
    }
  }
}

pub data Entry { serial_hash: u64, start: Size, end: Size }

// The records of some failed cables, on their way to the tally.
pub type Records { pub readonly entries: List<Entry> = [], bytes: List<u8> = [] }
  claim every entry in @entries {
    entry.start <= entry.end <= @bytes.size
      and is_record(@bytes[entry.start..entry.end], entry.serial_hash)
  }

// A record has a serial number with this hash, and has no fault twice.
pub spec fn is_record(record: [u8], serial_hash: u64) -> Bool {
  record.has(' ')
    and are_distinct(names_in(record))
    and serial_hash == xxh.xxh64_spec(serial_in(record), 0)
}

pub fn Records.new() -> Records { Records {} }

pub fn Records.add(edit self, serial: [u8], diagnosis: Diagnosis) {
  proved require not serial.has(' '), diagnosis.is_orderly()
  claim @entries.size == old @entries.size + 1
  claim @entries.last() is some(entry) and serial_in(@record(entry)) == serial

  start = @bytes.size
  @bytes.extend(serial)
  @bytes.push(' ')
  write_faults(edit @bytes, diagnosis)
  spec unfinished = @bytes
  @bytes.push(0)
  proof names_of_longer(unfinished, @bytes, start + serial.size + 1)
  proof names_of_slice(@bytes, start, serial.size + 1)

  @entries.push(Entry { serial_hash: xxh.xxh64(serial), start, end: @bytes.size })
}

pub fn Records.record(self, entry: Entry) -> [u8] { @bytes[entry.start..entry.end] }

pub fn Records.clear(edit self) {
  @entries.clear()
  @bytes.clear()
}
