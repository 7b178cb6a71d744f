// Works out the regions of sets for which only the sizes and overlaps are known.

part of sets

// Takes the size of each set, as in (["tea"], 12), and how many items some sets have in common, as
// in (["tea", "coffee"], 5). Each count includes the items that are in other sets too. An overlap
// that isn't listed is empty.
pub fn Sets.from_counts(counts: [(List<Text>, Int)]) -> Sets fails SetsError {
  // The regions are a way for all of the counts to be true at once, so none contradicts another.
  claim if succeeds {
    every (named, count) in counts {
      (every name in named { result.names.has(name) })
        and items_in_all(result.counts, members_of(result.names, named)) == count
    }
  }

  claim if succeeds {
    every (named, count) in counts {
      every i, name in result.names {
        if named == [name] { result.size_of(i) == count }
      }
    }
  }

  // No set is made up, and an overlap that isn't listed has no items.
  claim if succeeds {
    every name in result.names { counts.any(((named, _)) => named == [name]) }
  }

  claim if succeeds {
    every region, _ in result.counts {
      every members: Members {
        if is_overlap_in(members, region) {
          any (named, _) in counts { positions_of(result.names, named) == members }
        }
      }
    }
  }

  // Counts that were taken from real items are never refused, and give those items' regions.
  claim every homes: List<Members> {
    if are_counts_of(homes, set_names(counts), counts) {
      succeeds and is_tally_of(homes, result.counts, result.total)
    }
  }

  names = set_names(counts)
  overlaps = read_overlaps(names, counts)
  refuse_gaps(names, overlaps)
  (regions, total) = split_into_regions(names, overlaps)
  prove every (named, count) in counts {
    every i, name in names {
      if named == [name] { items_in(regions, i) == count }
    }
  } by {
    prove every set in members_of(names, named) { set == i }
    prove items_in_all(regions, members_of(names, named)) == items_in(regions, i)
  }

  prove every region, _ in regions {
    every members: Members {
      if is_overlap_in(members, region) { overlaps.has(members) }
    }
  } by {
    parts_are_listed(overlaps, regions, region, region, members)
  }

  Sets { names, counts: regions, total }
}

fn set_names(counts: [(List<Text>, Int)]) -> List<Text> {
  claim every name: Text {
    result.has(name) == counts.any(((named, _)) => named == [name])
  }

  claim every i in 0..result.size { not result[..i].has(result[i]) }

  var names = List<Text>()
  for (named, _) in counts {
    if named is [name] { names.push_unique(name) }
  }

  names
}

fn read_overlaps(names: [Text], counts: [(List<Text>, Int)]) -> Map<Members, Int> {
  claim if succeeds {
    every (named, count) in counts {
      (every name in named { names.has(name) }) and result.get(members_of(names, named)) == count
    }
  }

  claim if succeeds {
    every members, count in result { is_region(members, names.size) and count >= 0 }
  }

  claim if succeeds {
    every members, _ in result {
      any (named, _) in counts { positions_of(names, named) == members }
    }
  }

  claim every homes: List<Members> {
    if are_counts_of(homes, names, counts) { succeeds and are_overlaps_of(homes, result) }
  }

  var overlaps = Map<Members, Int>()
  for (named, count) in counts {
    // A user's `stet add` has none of the saved proofs, and doesn't find this for itself.
    invariant every homes: List<Members> {
      if are_counts_of(homes, names, counts) {
        every sets, shared in overlaps { shared == homes_in_all(homes, sets) }
      }
    }

    if named.is_empty() { fail SetsError.no_sets }
    if named.first_where(name => not names.has(name)) is some(name) { fail SetsError.no_size(name) }
    if count < 0 { fail SetsError.negative_count(named) }

    members = members_of(names, named)
    if overlaps.get(members) is some(earlier) and earlier != count {
      fail SetsError.two_counts(named)
    }

    overlaps[members] = count
  }

  overlaps
}

// If some sets share an item, then so do any of them, so those overlaps have to be listed too. It's
// enough to leave out one set at a time, since each overlap that's found is checked in its turn.
fn refuse_gaps(names: [Text], overlaps: Map<Members, Int>) {
  proved require every members, _ in overlaps { is_region(members, names.size) }

  claim if succeeds { has_no_gaps(overlaps) }
  claim every homes: List<Members> {
    if are_overlaps_of(homes, overlaps) { succeeds }
  }

  for members, count in overlaps {
    if count == 0 or members.size == 1 { continue }
    for left_out in members {
      others = members.filter(member => member != left_out)
      if not overlaps.has(others) { fail SetsError.unlisted(names_of(names, others)) }
    }
  }
}

// Returns the regions that have items, and their total. Starting with the overlaps of the most
// sets, each region gets the items of its overlap that no earlier region has.
fn split_into_regions(names: [Text], overlaps: Map<Members, Int>) -> (Map<Members, Int>, Int) {
  proved require every members, count in overlaps { is_region(members, names.size) and count >= 0 }

  claim if succeeds {
    every members, count in overlaps { items_in_all(result.0, members) == count }
  }

  claim if succeeds { result.1 == result.0.values().sum() }
  claim if succeeds {
    every members, count in result.0 { overlaps.has(members) and count > 0 }
  }

  claim every homes: List<Members> {
    if are_overlaps_of(homes, overlaps) { succeeds and is_tally_of(homes, result.0, result.1) }
  }

  var regions = Map<Members, Int>(), total = 0
  order = overlaps.keys().sorted_by(members => -members.size)
  for at, members in order {
    invariant every done in order[..at] { items_in_all(regions, done) == overlaps[done] }
    invariant every region, count in regions { order[..at].has(region) and count > 0 }
    invariant total == regions.values().sum()
    invariant every homes: List<Members> {
      if are_overlaps_of(homes, overlaps) { is_tally_so_far(regions, total, homes, order[..at]) }
    }

    // This region is part of no earlier overlap, so their counts stay right.
    prove every i in 0..at { not is_among(order[i], members) } by {
      only_itself_is_as_large(order[i], members)
    }

    left = overlaps[members] - shared_by(regions, members)
    prove every homes: List<Members> {
      if are_overlaps_of(homes, overlaps) { left == homes.count(home => home == members) }
    } by {
      prove every home in homes {
        if is_among(members, home) { home == members or order[..at].has(home) }
      } by {
        only_itself_is_as_large(members, home)
      }

      overlap_is_done_or_own(homes, order[..at], members)
    }

    prove every homes: List<Members>, sets: Members {
      done_in_all(homes, order[..at + 1], sets)
        == done_in_all(homes, order[..at], sets)
          + if is_among(sets, members) { homes.count(home => home == members) } else { 0 }
    } by {
      one_more_done(homes, order, at, sets)
    }

    if left < 0 { fail SetsError.too_few(names_of(names, members)) }
    if left > 0 {
      total = total.checked_add(left) else fail SetsError.too_many_items
      regions[members] = left
    }
  }

  (regions, total)
}

fn shared_by(regions: Map<Members, Int>, members: Members) -> Int {
  proved require regions.values().sum() <= Int.max_value(), every _, count in regions { count > 0 }

  claim result == items_in_all(regions, members) and result >= 0

  parts = regions.map((region, count) => if is_among(members, region) { count } else { 0 })
  prove every part in parts { part >= 0 }
  prove parts.sum() == items_in_all(regions, members)
  prove parts.sum() <= regions.values().sum()
  parts.sum()
}

fn members_of(names: [Text], named: [Text]) -> Members {
  claim result == positions_of(names, named) and is_rising(result)
  claim every i: Int {
    result.has(i) == (0 <= i < names.size and named.has(names[i]))
  }

  var members = List<Int>()
  for position, name in names {
    if named.has(name) { members.push(position) }
  }

  members
}

// allow(slow-guard): it goes through the members anyway.
pub fn names_of(names: [Text], members: Members) -> List<Text> {
  require every member in members { 0 <= member < names.size }

  claim result.size == members.size
  claim every i in 0..members.size { names.get(members[i]) == result[i] }

  members.map(member => names[member])
}

fn is_among(some_sets: Members, members: Members) -> Bool { some_sets.all(set => members.has(set)) }
