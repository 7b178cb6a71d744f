// Facts for the proofs of `from_counts` and `split_into_regions`.

part of sets

// How many items of the regions that are done are in all of some sets.
spec fn done_in_all(homes: [Members], done: [Members], sets: [Int]) -> Int {
  homes.count(home => done.has(home) and sets.all(set => home.has(set)))
}

spec fn is_tally_so_far(
  regions: Map<Members, Int>,
  total: Int,
  homes: [Members],
  done: [Members],
) -> Bool {
  total == done_in_all(homes, done, [])
    and (every sets: Members {
      items_in_all(regions, sets) == done_in_all(homes, done, sets)
    })
    and every members: Members {
      (regions.get(members) else 0)
        == if done.has(members) { homes.count(home => home == members) } else { 0 }
    }
}

proof fn overlap_is_done_or_own(homes: [Members], done: [Members], members: Members) {
  require not done.has(members)
  require every home in homes {
    if members.all(set => home.has(set)) { home == members or done.has(home) }
  }

  claim homes.count(home => members.all(set => home.has(set)))
    == done_in_all(homes, done, members) + homes.count(home => home == members)

  if homes.size > 0 {
    overlap_is_done_or_own(homes[..homes.size - 1], done, members)
  }
}

proof fn one_more_done(homes: [Members], order: [Members], at: Int, sets: [Int]) {
  require 0 <= at < order.size, not order[..at].has(order[at])
  claim done_in_all(homes, order[..at + 1], sets)
    == done_in_all(homes, order[..at], sets)
      + if sets.all(set => order[at].has(set)) { homes.count(home => home == order[at]) } else { 0 }

  if homes.size > 0 { one_more_done(homes[..homes.size - 1], order, at, sets) }
}

proof fn only_itself_is_as_large(inner: [Int], outer: [Int]) {
  require is_rising(inner), is_rising(outer)
  claim if inner.all(set => outer.has(set)) { inner == outer or inner.size < outer.size }

  if inner.size > 0 and outer.size > 0 {
    rest = if inner[inner.size - 1] == outer[outer.size - 1] {
      inner[..inner.size - 1]
    } else {
      inner
    }

    only_itself_is_as_large(rest, outer[..outer.size - 1])
  }
}

// Leaving one set out of an overlap that has items gives an overlap that's listed.
spec fn has_no_gaps(overlaps: Map<Members, Int>) -> Bool {
  every members, count in overlaps {
    count == 0
      or members.size == 1
      or every left_out in members { overlaps.has(members.filter(member => member != left_out)) }
  }
}

// Goes from an overlap that a region is in to one of fewer sets, by leaving out a set at a time.
proof fn parts_are_listed(
  overlaps: Map<Members, Int>,
  regions: Map<Members, Int>,
  region: Members,
  from: Members,
  to: Members,
) {
  require has_no_gaps(overlaps), regions.has(region), every _, count in regions { count > 0 }
  require every members, count in overlaps {
    is_rising(members) and items_in_all(regions, members) == count
  }

  require overlaps.has(from), from.all(set => region.has(set))
  claim if is_overlap_in(to, from) { overlaps.has(to) }
  decreases from.size

  if is_overlap_in(to, from) {
    if from.first_where(set => not to.has(set)) is some(left_out) {
      prove items_in_all(regions, from) > 0
      parts_are_listed(overlaps, regions, region, from.filter(member => member != left_out), to)
    } else {
      only_itself_is_as_large(from, to)
      only_itself_is_as_large(to, from)
    }
  }
}
