// Why the tally can tell that a cable has already counted for a fault.
part of tally

spec fn Counts.add_up(self, credits: [Credit]) -> Bool {
  every name: Name { @of(name) == credits.count(credit => credit.name == name) }
}

// What `id_of` returns, or none for a short that it hasn't yet met.
spec fn Counts.id(self, name: Name) -> Int? {
  match name {
    :broken(site) => 4 * site
    :crossed(low, high) => 4 * (65_536 * low + high) + 1
    :shorted(sites) => if @shorted.position(sites) is some(at) { 4 * at + 2 } else { none }
    :uncertain(site) => 4 * site + 3
    :dead_cable => -1
  }
}

spec fn Counts.keeps_ids(self, earlier: Counts) -> Bool {
  every sites: List<u8> {
    earlier.shorted.position(sites) is none
      or @shorted.position(sites) == earlier.shorted.position(sites)
  }
}

spec fn has_each_cable_once(kept: [Kept]) -> Bool {
  every i, each in kept {
    each.serial_hash == xxh.xxh64_spec(faults.serial_in(each.record), 0) and every j in 0..i {
      faults.serial_in(kept[j].record) != faults.serial_in(each.record)
    }
  }
}

spec fn is_counted(cable: Place, name: Name, counted: Set<(Place, Int)>, counts: Counts) -> Bool {
  counts.id(name) is some(id) and counted.has((cable, id))
}

// The fault is in the cable's first record, or else in `counted` once the cable has changed.
spec fn is_remembered(
  credit: Credit,
  kept: [Kept],
  changed: Set<Place>,
  counted: Set<(Place, Int)>,
  counts: Counts,
) -> Bool {
  any each in kept {
    faults.serial_in(each.record) == credit.serial
      and if changed.has(each.place) {
        is_counted(each.place, credit.name, counted, counts)
      } else {
        faults.names_in(each.record).has(credit.name)
      }
  }
}

proof fn stays_counted(
  cable: Place,
  name: Name,
  counted: Set<(Place, Int)>,
  counts: Counts,
  new_counted: Set<(Place, Int)>,
  new_counts: Counts,
) {
  require new_counts.keeps_ids(counts), new_counted.has_all(counted)
  claim if is_counted(cable, name, counted, counts) {
    is_counted(cable, name, new_counted, new_counts)
  }
}

proof fn stay_remembered(
  credits: [Credit],
  kept: [Kept],
  changed: Set<Place>,
  counted: Set<(Place, Int)>,
  counts: Counts,
  new_changed: Set<Place>,
  new_counted: Set<(Place, Int)>,
  new_counts: Counts,
) {
  require new_counts.keeps_ids(counts), new_counted.has_all(counted), new_changed.has_all(changed)
  require every credit in credits { is_remembered(credit, kept, changed, counted, counts) }
  require every each in kept {
    changed.has(each.place)
      or not new_changed.has(each.place)
      or every name in faults.names_in(each.record) {
        is_counted(each.place, name, new_counted, new_counts)
      }
  }

  claim every credit in credits {
    is_remembered(credit, kept, new_changed, new_counted, new_counts)
  }
}

proof fn two_credits(credits: [Credit], name: Name) {
  require are_distinct(credits), credits.count(credit => credit.name == name) >= 2
  claim any a in credits {
    any b in credits { a.name == name and b.name == name and a.serial != b.serial }
  }
}
