// Says what it means for overlap counts to be true, for the claims in from_counts.stet.

part of sets

// How many items are in all of some sets, whatever other sets they're in.
spec fn items_in_all(regions: Map<Members, Int>, sets: [Int]) -> Int {
  regions.entry_list()
    .sum(region => if sets.all(set => region.key.has(set)) { region.value } else { 0 })
}

spec fn is_rising(members: [Int]) -> Bool {
  every i in 0..members.size {
    every j in 0..i { members[j] < members[i] }
  }
}

// Each home is the sets that one item is in. Every count is true of those items, and every overlap
// that has one of them is listed.
spec fn are_counts_of(homes: [Members], names: [Text], counts: [(List<Text>, Int)]) -> Bool {
  are_true = every (named, count) in counts {
    not named.is_empty()
      and (every name in named { names.has(name) })
      and count == homes_in_all(homes, positions_of(names, named))
  }

  are_listed = every home in homes {
    is_overlap_in(home, home) and every members: Members {
      if is_overlap_in(members, home) {
        any (named, _) in counts { positions_of(names, named) == members }
      }
    }
  }

  are_true and are_listed
}

// The same, once the counts have been read.
spec fn are_overlaps_of(homes: [Members], overlaps: Map<Members, Int>) -> Bool {
  are_true = every members, count in overlaps {
    is_rising(members) and count == homes_in_all(homes, members)
  }

  are_listed = every home in homes {
    overlaps.has(home) and every members: Members {
      if is_overlap_in(members, home) { overlaps.has(members) }
    }
  }

  are_true and are_listed
}

spec fn is_overlap_in(members: [Int], home: [Int]) -> Bool {
  not members.is_empty() and is_rising(members) and members.all(set => home.has(set))
}

spec fn homes_in_all(homes: [Members], sets: [Int]) -> Int {
  homes.count(home => sets.all(set => home.has(set)))
}

spec fn is_tally_of(homes: [Members], regions: Map<Members, Int>, total: Int) -> Bool {
  total == homes.size and every members: Members {
    (regions.get(members) else 0) == homes.count(home => home == members)
  }
}

spec fn positions_of(names: [Text], named: [Text]) -> [Int] {
  last = names.last() else return []
  positions_of(names[..names.size - 1], named) + if named.has(last) { [names.size - 1] } else { [] }
}

// A claim about every list of items that fits the counts would say nothing if none ever did.
pub proof fn some_counts_are_true() {
  claim are_counts_of([[0], [0, 1]], ["a", "b"], [(["a"], 2), (["b"], 1), (["b", "a"], 1)])
}
