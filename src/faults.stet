// Packs a failed cable's faults into a record of a few bytes, for the tally to keep.
//
// A record is the serial number, a space, the faults in 16-bit words, and a word of zero. No record
// is the start of another. A fault's first word has its kind and a number:
// - A break or an uncertain cause: the pin, or 0 for every pin of a dead cable.
// - A crossing: the lower pin, and the next word has the higher one.
// - A short: how many pins it has, and they follow in order.
import xxh
import ./diagnosis { Diagnosis }
import ./wiring { Pin }

pub table Kind | title: Str {
  broken       | "broken"
  crossed      | "crossed"
  shorted      | "shorted"
  uncertain    | "cause uncertain"
}

const number_bits = 14

fn first_word(kind: Kind, number: Int) -> u16 {
  require 0 <= number < 1 << number_bits

  u16((Int(kind) << number_bits) | number)
}

pub fn kind_of(fault: [u8]) -> Kind { Kind.all[fault.load_le16(0) >> number_bits] }

fn number_of(fault: [u8]) -> Size { fault.load_le16(0) & ((1 << number_bits) - 1) }

// Calls `visit` with each pin of the fault, in order.
pub fn each_pin(fault: [u8], visit: fn(Pin)) {
  if kind_of(fault) != :shorted and number_of(fault) != 0 { visit(number_of(fault)) }
  for at in 2..fault.size by 2 { visit(fault.load_le16(at)) }
}

// Calls `visit` with the bytes of each fault. Anything after the record is ignored.
pub fn each_fault(record: [u8], visit: fn([u8])) {
  var at = record.find_or_end(' ') + 1
  while record.load_le16(at) != 0 {
    size = match kind_of(record[at..]) {
      :broken | :uncertain => 2
      :crossed => 4
      :shorted => 2 + 2 * number_of(record[at..])
    }

    visit(record[at..][..size])
    at += size
  }
}

pub fn have_same_serial(a: [u8], b: [u8]) -> Bool { a.starts_with(b[..b.find_or_end(' ') + 1]) }

fn is_crossed_with(diagnosis: Diagnosis, pin: Pin, other: Pin) -> Bool {
  diagnosis.cause_at(pin) is some(:wire_elsewhere(partner) | :wrong_wire(partner))
    and partner == other
}

// Each fault is written once, however many findings it has.
fn write_faults(edit out: List<u8>, diagnosis: Diagnosis) {
  if diagnosis.is_dead() { return out.put_le16(first_word(:uncertain, 0)) }
  for finding in diagnosis.findings {
    pin = finding.pin
    match finding.cause {
      :broken => out.put_le16(first_word(:broken, pin))
      :uncertain(_) => out.put_le16(first_word(:uncertain, pin))
      :wire_elsewhere(other) | :wrong_wire(other) => {
        if other < pin and is_crossed_with(diagnosis, other, pin) { continue }
        out.put_le16(first_word(:crossed, min(pin, other)))
        out.put_le16(u16(max(pin, other)))
      }
      :shorted(list) => {
        // A wire that's shorted to just one unused pin reads right, and has no finding.
        pins = diagnosis.pins(list)
        if pin != pins[0] and (pins.size > 2 or diagnosis.cause_at(pins[0]) is not none) {
          continue
        }

        out.put_le16(first_word(:shorted, pins.size))
        for joined in pins { out.put_le16(u16(joined)) }
      }
    }
  }
}

pub data Entry { serial_hash: u64, start: Size, end: Size }

// The records of some failed cables, on their way to the tally.
pub type Records { pub readonly entries: List<Entry> = [], bytes: List<u8> = [] }

pub fn Records.new() -> Records { Records {} }

pub fn Records.add(edit self, serial: [u8], diagnosis: Diagnosis) {
  start = @bytes.size
  @bytes.extend(serial)
  @bytes.push(' ')
  write_faults(edit @bytes, diagnosis)
  @bytes.put_le16(0)
  @entries.push(Entry { serial_hash: xxh.xxh64(serial), start, end: @bytes.size })
}

pub fn Records.record(self, entry: Entry) -> [u8] { @bytes[entry.start..entry.end] }

pub fn Records.clear(edit self) {
  @entries.clear()
  @bytes.clear()
}
