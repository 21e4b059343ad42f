// Counts the cables that have the same fault in the same place.
part proofs/tally

import xxh
import ./archive { Archive, Kept, Place }
import ./faults { Fault, Faults, Kind, Name, Records }
import ./lists { are_distinct }
import ./notes { Wording }
import ./plan { Site }

// How many cables have each fault.
type Counts {
  broken: List<Size> = [],     // for each site
  uncertain: List<Size> = [],  // for each site
  crossed: Map<(u16, u16), Size> = Map(),
  shorted: Map<List<u8>, Size> = Map(),
  dead_cables: Size = 0,
}

spec fn Counts.of(self, name: Name) -> Int {
  match name {
    :broken(site) => @broken.get(site - 1) else 0
    :uncertain(site) => @uncertain.get(site - 1) else 0
    :crossed(low, high) => if 0 <= low <= 0xffff and 0 <= high <= 0xffff {
      @crossed.get((u16(low), u16(high))) else 0
    } else {
      0
    }
    :shorted(sites) => @shorted.get(sites) else 0
    :dead_cable => @dead_cables
  }
}

inline fn increment_at(edit counts: List<Size>, site: Site) {
  if site > counts.size { counts.grow_to(site, 0) }
  counts[site - 1] += 1
}

inline fn Counts.increment(edit self, fault: Fault) {
  claim every name: Name { @of(name) == (old self).of(name) + Int(name == fault.name()) }
  claim @keeps_ids(old self)

  match fault {
    :broken(site) => increment_at(edit @broken, site)
    :uncertain(site) => increment_at(edit @uncertain, site)
    :crossed(low, high) => @crossed.get_or_insert((low, high), 0) += 1
    :shorted(sites) => @shorted.get_or_insert(sites, 0) += 1
    :dead_cable => @dead_cables += 1
  }
}

// Returns a number that no other fault has.
fn Counts.id_of(edit self, fault: Fault) -> Int {
  claim every name: Name { @of(name) == (old self).of(name) }
  claim @keeps_ids(old self) and @id(fault.name()) == result

  (kind, number) = match fault {
    :broken(site) => (Kind.broken, Int(site))
    :uncertain(site) => (Kind.uncertain, Int(site))
    :crossed(low, high) => (Kind.crossed, (Int(low) << 16) | Int(high))
    :shorted(sites) => (Kind.shorted, @shorted.position_or_insert(sites, 0))
    :dead_cable => return -1
  }

  number * Kind.all.size + Int(kind)
}

// One cable's part in one fault's count.
spec data Credit { serial: List<u8>, name: Name }

// A cable that's tested again counts once for each fault. Most retests show the same faults or
// none, so `counted` only lists the faults of the cables in `changed`.
pub type Tally {
  counts: Counts = Counts {},
  archive: Archive = Archive(),
  changed: Set<Place> = Set(),
  counted: Set<(Place, Int)> = Set(),
  credits: ProofOnly<List<Credit>> = proof_only([]),
}
  // No serial number counts twice for one fault.
  claim @counts.add_up(@credits) and are_distinct(@credits)
  claim has_each_cable_once(@archive.kept) and every place in @changed {
    any each in @archive.kept { each.place == place }
  }
  claim every credit in @credits {
    is_remembered(credit, @archive.kept, @changed, @counted, @counts)
  }

// Testing the same cable again never makes its fault look like a recurring one.
pub proof fn recurring_takes_two_cables(tally: Tally, name: Name) {
  require tally.counts.of(name) >= 2
  claim any a in tally.credits {
    any b in tally.credits { a.name == name and b.name == name and a.serial != b.serial }
  }

  two_credits(tally.credits, name)
}

pub fn Tally.new() -> Tally { Tally {} }

fn Tally.mark_changed(edit self, cable: Place) {
  proved require any each in @archive.kept { each.place == cable }
  claim @changed.has(cable)
    and @credits == old @credits
    and identical(@archive.kept, old @archive.kept)

  if @changed.has(cable) { return }
  first = @archive.record_at(cable)
  spec var done: List<Name> = []
  for fault in Faults(first) {
    invariant done + _rest.remaining() == faults.names_in(first)
    invariant @counts.add_up(@credits)
      and @counts.keeps_ids(old @counts)
      and @counted.has_all(old @counted)
    invariant every name in done { is_counted(cable, name, @counted, @counts) }

    spec (counted, counts) = (@counted, @counts)
    @counted.add((cable, @counts.id_of(fault)))
    prove every name in done { is_counted(cable, name, @counted, @counts) } by {
      stays_counted(cable, name, counted, counts, @counted, @counts)
    }

    spec done = done + [fault.name()]
  }

  @changed.add(cable)
  prove every each in @archive.kept {
    each.place != cable or every name in faults.names_in(each.record) { done.has(name) }
  } by {
    if each.place == cable { faults.names_of_longer_record(each.record, first) }
  }

  proof stay_remembered(
    @credits,
    @archive.kept,
    old @changed,
    old @counted,
    old @counts,
    @changed,
    @counted,
    @counts,
  )
}

fn Tally.add_changed_fault(edit self, cable: Place, serial: ProofOnly<[u8]>, fault: Fault) {
  proved require @changed.has(cable),
    any each in @archive.kept {
      each.place == cable and faults.serial_in(each.record) == serial
    }

  claim @changed.has(cable) and identical(@archive.kept, old @archive.kept)
  claim @credits == old @credits
    or @credits == old @credits + [Credit { serial, name: fault.name() }]

  id = @counts.id_of(fault)
  if not @counted.has((cable, id)) {
    prove not @credits.has(Credit { serial, name: fault.name() })
    @counted.add((cable, id))
    @counts.increment(fault)
    @credits = proof_only(@credits + [Credit { serial, name: fault.name() }])
    prove is_counted(cable, fault.name(), @counted, @counts)
  }

  proof stay_remembered(
    old @credits,
    @archive.kept,
    old @changed,
    old @counted,
    old @counts,
    @changed,
    @counted,
    @counts,
  )
}

inline fn Tally.add_record(edit self, serial_hash: u64, record: [u8]) {
  proved require faults.is_record(record, serial_hash)
  spec serial = faults.serial_in(record)
  claim every credit in @credits { (old @credits).has(credit) or is_in(credit, record) }

  if @archive.find_or_add(serial_hash, record) is some(cable) {
    if @archive.record_at(cable).starts_with(record) { return }
    @mark_changed(cable)
    spec var done: List<Name> = []
    for fault in Faults(record) {
      invariant done + _rest.remaining() == faults.names_in(record)

      @add_changed_fault(cable, proof_only(serial), fault)
      spec done = done + [fault.name()]
    }
  } else {
    // The archive has every cable that has counted, so this one hasn't.
    prove every credit in @credits { credit.serial != serial }
    spec var done: List<Name> = []
    for fault in Faults(record) {
      invariant done + _rest.remaining() == faults.names_in(record)
      invariant every credit in @credits {
        (old @credits).has(credit) or (credit.serial == serial and done.has(credit.name))
      }

      prove not done.has(fault.name())
      @counts.increment(fault)
      @credits = proof_only(@credits + [Credit { serial, name: fault.name() }])
      spec done = done + [fault.name()]
    }
  }
}

spec fn is_in(credit: Credit, record: [u8]) -> Bool {
  credit.serial == faults.serial_in(record) and faults.names_in(record).has(credit.name)
}

pub fn Tally.add(edit self, records: Records) {
  // A cable only counts for faults that are in its records.
  claim every credit in @credits {
    (old @credits).has(credit)
      or any entry in records.entries { is_in(credit, records.record(entry)) }
  }

  for entry in records.entries { @archive.prefetch(entry.serial_hash) }
  for entry in records.entries { @add_record(entry.serial_hash, records.record(entry)) }
}

// Its sites are the `site_count` from `start` in a list that all rows share. The dead cables' row
// has none.
data Row { cables: Size, start: Size, site_count: u16, kind: Kind }

type Table { rows: List<Row> = [], sites: List<u16> = [] }

fn Table.add(edit self, wording: Wording, kind: Kind, sites: [u16], cables: Size) {
  if cables < 2 { return }
  start = @sites.size
  @sites.extend(sites)
  @sites[start..].sort_by(site => wording.rank(site))
  @rows.push(Row { cables, start, site_count: u16(sites.size), kind })
}

fn Row.sites_in(self, sites: [u16]) -> [u16] { sites[@start..][..@site_count] }

// The commonest come first, and the rest go by door.
fn comes_before(wording: Wording, sites: [u16], a: Row, b: Row) -> Bool {
  if a.cables != b.cables { return a.cables > b.cables }
  for at in 0..min(a.site_count, b.site_count) {
    (a_site, b_site) = (sites[a.start + at], sites[b.start + at])
    if a_site != b_site { return wording.rank(a_site) < wording.rank(b_site) }
  }

  (a.site_count, Int(a.kind)) < (b.site_count, Int(b.kind))
}

fn Counts.recurring(take self, wording: Wording) -> Table {
  var found = Table {}
  found.add(wording, :uncertain, [], @dead_cables)
  for at, cables in @broken { found.add(wording, :broken, [u16(at + 1)], cables) }
  for at, cables in @uncertain { found.add(wording, :uncertain, [u16(at + 1)], cables) }
  for (low, high), cables in @crossed { found.add(wording, :crossed, [low, high], cables) }
  for sites, cables in @shorted {
    found.add(wording, :shorted, sites.load_le16s(site => site), cables)
  }

  found.rows.sort_with((a, b) => comes_before(wording, found.sites, a, b))
  found
}

// Lists the faults that are in two cables or more. It passes `print` a line at a time.
pub fn Tally.report(take self, wording: Wording, print: fn([u8])) {
  Tally { counts, .. } = take self  // This frees the archive's memory for the rows.
  recurring = counts.recurring(wording)
  if recurring.rows.is_empty() { return print("No recurring faults.\n") }

  print("Recurring faults:\n")
  var line = List<u8>(), sites = List<Site>()
  for row in recurring.rows {
    sites.clear()
    for site in row.sites_in(recurring.sites) { sites.push(site) }

    line.clear()
    line.extend("  {row.cables} cables, {row.kind.title}: ")
    if sites.is_empty() {
      line.extend(notes.whole_cable_label)
    } else {
      wording.write_labels(edit line, sites)
    }

    line.push('\n')
    print(line)
  }
}
