// What a record's bytes stand for.
part of faults

spec fn name_at(kind: Kind, site: Int) -> Name {
  if kind is :broken {
    :broken(site)
  } else if site == no_site {
    :dead_cable
  } else {
    :uncertain(site)
  }
}

spec fn run_of(kind: Kind, first: Int, end: Int) -> List<Name> {
  range_list(first, max(first, end)).map(site => name_at(kind, site))
}

spec fn word_at(bytes: [u8], at: Int) -> Int {
  if 0 <= at and at + 2 <= bytes.size { bytes[at] + 256 * Int(bytes[at + 1]) } else { 0 }
}

// Where the fault or the run that starts at `at` ends, or none if there isn't a whole one.
spec fn item_end(bytes: [u8], at: Int) -> Int? {
  claim if result is some(end) { 0 <= at and at + 3 <= end <= bytes.size }

  if at < 0 or at + 3 > bytes.size or bytes[at] == 0 { return none }
  end = at + 3 + match bytes[at] / 64 {
    1 => 2
    2 => 2 * word_at(bytes, at + 1)
    else => 0
  }

  if end <= bytes.size { end } else { none }
}

spec fn item_at(bytes: [u8], at: Int) -> List<Name> {
  end = item_end(bytes, at) else return []
  word = word_at(bytes, at + 1)
  match bytes[at] / 64 {
    0 => run_of(:broken, word, word + bytes[at] % 64)
    1 => [:crossed(word, word_at(bytes, at + 3))]
    2 => [:shorted(bytes[at + 3..end])]
    else => run_of(:uncertain, word, word + bytes[at] % 64)
  }
}

spec fn names_from(bytes: [u8], at: Int) -> List<Name> {
  decreases bytes.size - at

  end = item_end(bytes, at) else return []
  item_at(bytes, at) + names_from(bytes, end)
}

proof fn names_step(bytes: [u8], at: Int) {
  claim if item_end(bytes, at) is some(end) {
    names_from(bytes, at) == item_at(bytes, at) + names_from(bytes, end)
  }
}

// Whether there are only whole faults from `at` to the end.
spec fn are_items(bytes: [u8], at: Int) -> Bool {
  decreases bytes.size - at

  if item_end(bytes, at) is some(end) { are_items(bytes, end) } else { at == bytes.size }
}

pub proof fn names_of_longer(bytes: [u8], longer: [u8], at: Int) {
  require bytes.is_prefix_of(longer)
  decreases bytes.size - at
  claim names_from(bytes, at).is_prefix_of(names_from(longer, at))
  claim if are_items(bytes, at) {
    names_from(longer, at) == names_from(bytes, at) + names_from(longer, bytes.size)
      and are_items(longer, at) == are_items(longer, bytes.size)
  }

  if item_end(bytes, at) is some(end) { names_of_longer(bytes, longer, end) }
}

proof fn names_of_slice(bytes: [u8], start: Int, at: Int) {
  require 0 <= start <= bytes.size, at >= 0
  decreases bytes.size - at
  claim names_from(bytes[start..], at) == names_from(bytes, start + at)

  if item_end(bytes, start + at) is some(end) { names_of_slice(bytes, start, end - start) }
}

proof fn add_item(before: [u8], after: [u8], start: Int) {
  require before.is_prefix_of(after),
    are_items(before, start),
    item_end(after, before.size) == after.size
  claim are_items(after, start)
  claim names_from(after, start) == names_from(before, start) + item_at(after, before.size)
}

spec fn ends_with_run(before: [u8], bytes: [u8], kind: Kind, end: Int) -> Bool {
  before.is_prefix_of(bytes)
    and bytes.size == before.size + 3
    and kind is :broken | :uncertain
    and bytes[before.size] / 64 == Int(kind)
    and bytes[before.size] % 64 > 0
    and word_at(bytes, before.size + 1) + bytes[before.size] % 64 == end
}

proof fn lengthen_run(
  before_run: [u8],
  before: [u8],
  after: [u8],
  start: Int,
  kind: Kind,
  site: Int,
) {
  require are_items(before_run, start),
    ends_with_run(before_run, before, kind, site),
    ends_with_run(before_run, after, kind, site + 1)
  require word_at(after, before_run.size + 1) == word_at(before, before_run.size + 1)
  claim are_items(after, start)
    and names_from(after, start) == names_from(before, start) + [name_at(kind, site)]
}

spec fn spells(bytes: [u8], sites: [Site]) -> Bool {
  bytes.size == 2 * sites.size and every i in 0..sites.size { word_at(bytes, 2 * i) == sites[i] }
}

// Whether this finding is the one that the fault is written for.
spec fn stands_for(diagnosis: Diagnosis, finding: Finding, name: Name) -> Bool {
  site = finding.site
  match finding.cause {
    :broken => name == :broken(site)
    :uncertain(_) => name == :uncertain(site)
    :wire_elsewhere(other) | :wrong_wire(other) => name
        == :crossed(min(site, other), max(site, other))
      and every earlier in diagnosis.findings {
        not (earlier.site == other < site
          and earlier.cause is :wire_elsewhere(partner) | :wrong_wire(partner)
          and partner == site)
      }
    :shorted(list) => {
      sites = diagnosis.listed(list)
      name is :shorted(bytes)
        and spells(bytes, sites)
        and sites.size > 0
        and (site == sites[0]
          or (sites.size <= 2 and every first in diagnosis.findings { first.site != sites[0] }))
    }
  }
}

// Whether these are distinct faults, each written for one of the first `count` findings.
spec fn come_from(diagnosis: Diagnosis, count: Int, names: [Name]) -> Bool {
  count <= diagnosis.findings.size and are_distinct(names) and every name in names {
    any i in 0..count { stands_for(diagnosis, diagnosis.findings[i], name) }
  }
}

proof fn add_name(diagnosis: Diagnosis, done: Int, names: [Name], name: Name) {
  require diagnosis.is_orderly(), 0 <= done < diagnosis.findings.size
  require come_from(diagnosis, done, names), stands_for(diagnosis, diagnosis.findings[done], name)
  claim come_from(diagnosis, done + 1, names + [name])
}

pub proof fn names_of_longer_record(record: [u8], longer: [u8]) {
  require record.has(' '), record.is_prefix_of(longer)
  claim names_in(record).is_prefix_of(names_in(longer))

  names_of_longer(record, longer, record.find_or_end(' ') + 1)
}
