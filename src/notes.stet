// Words a cable's findings for the person who will repair it.
import printf
import ./diagnosis { Diagnosis, Doubt, Finding }
import ./doors { Doors }
import ./plan { Plan, Site }
import ./signatures { Signature }
import ./wiring { Pin, Wire }

// A longer list is cut short. Otherwise a short across the whole cable would repeat it in every
// note.
const max_listed_sites = 8

// What the notes and the tally name in place of a dead cable's pins.
pub const whole_cable_label = "every door"

const head_size = 32

// Text that's quick to append. Copying a fixed number of bytes and dropping the excess takes no
// call and no branch on the size.
type Phrase { head: [u8; head_size], rest: List<u8>, size: Size }

fn Phrase.new(text: [u8]) -> Phrase {
  used = min(text.size, head_size)
  var head = [u8(0); head_size]
  head[..used].copy_from(text[..used])
  Phrase { head, rest: text[used..].list(), size: text.size }
}

inline fn Phrase.write(self, edit out: List<u8>) {
  claim (old out).is_prefix_of(out)

  end = out.size + @size
  out.extend(@head)
  if @size <= head_size { out.truncate(end) } else { out.extend(@rest) }
}

// What the notes say of one wire, leg or splice. `feed` is what should bring it its signal.
type WireWords { label: Phrase, feed: Phrase }

fn splice_label(leg: Wire) -> Text { "splice {printf.replace_control_chars(leg.splice)}" }

fn controller_feed(wire: Wire) -> Text { "wire from controller pin {wire.from}" }

fn WireWords.new(wire: Wire, is_leg: Bool) -> WireWords {
  name = printf.replace_control_chars(wire.name)
  title = if wire.door is some(door) { "door {door} {name}" } else { name }
  label = if title.is_empty() { "pin {wire.to}" } else { "{title.trim_end()} (pin {wire.to})" }
  feed = if is_leg { "leg from {splice_label(wire)}" } else { controller_feed(wire) }
  WireWords { label: Phrase(label), feed: Phrase(feed) }
}

// Any of the splice's legs will do.
fn WireWords.of_splice(leg: Wire) -> WireWords {
  WireWords { label: Phrase(splice_label(leg)), feed: Phrase(controller_feed(leg)) }
}

// The parts of the notes that only depend on the wiring list, worked out once.
pub type Wording {
  wires: List<WireWords>,
  wire_numbers: List<u16>,  // for each site, counting from 1, or 0 if it's an unused pin
  ranks: List<u16>,         // each site's place in the order of the doors
  doors: Doors,
}

pub spec fn Wording.is_for(self, plan: Plan) -> Bool { @doors.are_for(plan) }

pub fn Wording.new(plan: Plan) -> Wording {
  claim result.is_for(plan)

  pin_count = plan.expected.size
  var wires = List<WireWords>(), wire_numbers = List.filled(pin_count, u16(0))
  var by_door = List<(Int, Pin)>()
  for pin in 1..=pin_count {
    wire = plan.wire_at(pin) else continue
    wires.push(WireWords(wire, plan.is_leg(pin)))
    wire_numbers[pin - 1] = u16(wires.size)
    if wire.door is some(door) { by_door.push((door, pin)) }
  }

  for splice in plan.splices {
    wires.push(WireWords.of_splice(plan.wire_at(splice.legs[0]) else panic("a leg has a row")))
    wire_numbers.push(u16(wires.size))
  }

  // Splices come first, and pins that belong to no door come last.
  splice_count = plan.splices.size
  var ranks = List.filled_by(pin_count, at => u16(splice_count + by_door.size + at))
  by_door.sort()
  for rank, (_, pin) in by_door { ranks[pin - 1] = u16(splice_count + rank) }
  for rank in 0..splice_count { ranks.push(u16(rank)) }

  Wording { wires, wire_numbers, ranks, doors: Doors(plan) }
}

// Notes and tallies list sites in the order of this number.
pub fn Wording.rank(self, site: Site) -> Int { @ranks[site - 1] }

inline fn Wording.wire_at(self, site: Site) -> read WireWords? {
  @wires.get(Int(@wire_numbers[site - 1]) - 1)
}

inline fn Wording.write_label(self, edit out: List<u8>, site: Site) {
  if @wire_at(site) is some(wire) {
    wire.label.write(edit out)
  } else {
    write_unused(edit out, site)
  }
}

fn write_unused(edit out: List<u8>, pin: Pin) {
  out.extend("unused pin ")
  out.extend_number(pin, 10)
}

// Names the sites as "a, b and c". One of them may be left out.
pub fn Wording.write_labels(self, edit out: List<u8>, sites: [Site], left_out: Site? = none) {
  claim (old out).is_prefix_of(out)

  count = sites.size - Int(left_out is not none)
  var written = 0
  for site in sites {
    if site == left_out { continue }
    if written == max_listed_sites { return out.extend(" and {count - written} more") }
    if written == count - 1 and written > 0 {
      out.extend(" and ")
    } else if written > 0 {
      out.extend(", ")
    }

    @write_label(edit out, site)
    written += 1
  }
}

// Returns a byte's bits as eight digits, starting with the lowest, in a little-endian number.
inline fn binary_digits(byte: u8) -> u64 {
  own_bits = (u64(byte) * 0x0101_0101_0101_0101) & 0x8040_2010_0804_0201
  (((own_bits + 0x7f7f_7f7f_7f7f_7f7f) >> 7) & 0x0101_0101_0101_0101) | 0x3030_3030_3030_3030
}

// The first pattern's bit is on the left.
inline fn write_bits(edit out: List<u8>, plan: Plan, signature: Signature) {
  claim (old out).is_prefix_of(out)

  end = out.size + plan.pattern_count
  out.put_le64(binary_digits(u8(signature & 0xff)))
  out.put_le64(binary_digits(u8(signature >> 8)))
  out.truncate(end)
}

inline fn Wording.write_doubt(
  self,
  edit out: List<u8>,
  diagnosis: Diagnosis,
  site: Site,
  doubt: Doubt,
) {
  claim (old out).is_prefix_of(out)

  match doubt {
    :silent(may_reach) => {
      out.extend("Its wire may be broken, or part of a short. Check ")
      @write_labels(edit out, diagnosis.sites(may_reach))
    }
    :displaced(home) => {
      out.extend("It has the wire for ")
      @write_label(edit out, home)
      out.extend(", and its own may be broken, loose or shorted")
    }
    :displaced_leg(home) => {
      out.extend("It has the wire for ")
      @write_label(edit out, home)
      out.extend(", and its own may be broken, loose, shorted or on another pin")
    }
    :duplicate(home) => {
      out.extend("It shares the signal for ")
      @write_label(edit out, home)
      out.extend(", which may be a short with a break or a crossing")
    }
    :mixed(suspects) => {
      out.extend("It reads as a short, but several sets of faults may fit. Check ")
      @write_labels(edit out, diagnosis.sites(suspects))
    }
    :legs_alike => {
      splice = @wire_at(site) else panic("every splice has its words")
      out.extend("Every leg reads the same. Check the splice and its ")
      splice.feed.write(edit out)
    }
    :unsent_signature => {
      out.extend("No wire is sent this signature, so check that the tester has this list's ")
      out.extend("patterns, in order, before any repair")
    }
    :garbled => out.extend("It may be a loose contact, a weak short or a fault in the tester")
  }
}

fn write_dead_cable_note(edit out: List<u8>) {
  claim (old out).is_prefix_of(out)

  out.extend("  ")
  out.extend(whole_cable_label)
  out.extend(": cause uncertain. ")
  out.extend("No signal arrives anywhere, so the cable may be unplugged or cut through.\n")
}

fn write_door_note(edit out: List<u8>, plan: Plan, findings: [Finding]) {
  claim (old out).is_prefix_of(out)

  door = plan.wire_at(findings[0].site)?.door else panic("only a door's pins share a note")
  out.extend("  door ")
  out.extend_number(door, 10)
  out.extend(": broken. All ")
  out.extend_number(findings.size, 10)
  out.extend(" wires are open, so check its plug and its branch.\n")
}

// Appends one line, which is for a single finding or for all of a broken door's.
inline fn Wording.write_note(
  self,
  edit out: List<u8>,
  plan: Plan,
  seen: [Signature],
  diagnosis: Diagnosis,
  findings: [Finding],
) {
  proved require doors.may_share_note(plan, findings)
  claim (old out).is_prefix_of(out)

  [finding] = findings else return write_door_note(edit out, plan, findings)
  site = finding.site
  out.extend("  ")
  @write_label(edit out, site)
  match finding.cause {
    :broken => {
      wire = @wire_at(site) else panic("an unused pin has no wire to break")
      out.extend(": broken. Repair the ")
      wire.feed.write(edit out)
    }
    :wire_elsewhere(found_at) => {
      out.extend(": crossed. Its wire is on ")
      @write_label(edit out, found_at)
    }
    :wrong_wire(home) => {
      out.extend(": crossed. Move this wire to ")
      @write_label(edit out, home)
    }
    :shorted(joined) => {
      out.extend(": shorted to ")
      @write_labels(edit out, diagnosis.sites(joined), left_out: site)
    }
    :uncertain(doubt) => {
      pin = plan.pin_of(site)
      out.extend(": cause uncertain (expected ")
      write_bits(edit out, plan, plan.expected_at(pin))
      out.extend(", saw ")
      write_bits(edit out, plan, seen[pin - 1])
      out.extend("). ")
      @write_doubt(edit out, diagnosis, site, doubt)
    }
  }

  out.extend(".\n")
}

simd fn Wording.write_in_order(
  self,
  edit out: List<u8>,
  plan: Plan,
  seen: [Signature],
  diagnosis: Diagnosis,
  findings: [Finding],
) {
  proved require @is_for(plan)
  proved require every i in 0..findings.size {
    every j in 0..i { findings[j].site != findings[i].site }
  }

  claim (old out).is_prefix_of(out)
  claim every finding in findings {
    any Wording.write_note(findings: covered) returned _ { covered.has(finding) }
  }

  claim before Wording.write_note(findings: covered) {
    every finding in covered {
      findings.has(finding)
        and every Wording.write_note(findings: earlier) returned _ { not earlier.has(finding) }
    }
  }

  var done: Size = 0
  while done < findings.size {
    invariant every Wording.write_note(findings: covered) returned _ {
      every i in done..findings.size { not covered.has(findings[i]) }
    }

    end = done + @doors.next_note_size(proof_only(plan), findings[done..])
    @write_note(edit out, plan, seen, diagnosis, findings[done..end])
    done = end
  }
}

// Appends an indented line for each note, with the splices first and then in the order of the
// doors.
pub fn Wording.write_notes(
  self,
  edit out: List<u8>,
  plan: Plan,
  seen: [Signature],
  diagnosis: Diagnosis,
) {
  proved require @is_for(plan), diagnosis.is_orderly()
  claim (old out).is_prefix_of(out)

  // A dead cable gets just its single note. On any other, each finding is covered by exactly one.
  claim write_dead_cable_note.calls.size == Int(diagnosis.is_dead)
  claim if diagnosis.is_dead { Wording.write_note never called }
  claim diagnosis.is_dead or every finding in diagnosis.findings {
    any Wording.write_note(findings: covered) returned _ { covered.has(finding) }
  }

  claim before Wording.write_note(findings: covered) {
    every finding in covered {
      diagnosis.findings.has(finding)
        and every Wording.write_note(findings: earlier) returned _ { not earlier.has(finding) }
    }
  }

  findings = diagnosis.findings
  if diagnosis.is_dead {
    write_dead_cable_note(edit out)
  } else if findings.is_sorted_by(finding => @rank(finding.site)) {
    @write_in_order(edit out, plan, seen, diagnosis, findings)
  } else {
    by_door = findings.sorted_by(finding => @rank(finding.site))
    @write_in_order(edit out, plan, seen, diagnosis, by_door)
  }
}
