// Terms and facts for the proof that each circle is sized for its sets.

part of cluster

// The group has some of the regions, and each set's items are all inside it or all outside it.
spec fn is_whole(group: [Members], sets: Sets) -> Bool {
  not group.is_empty() and items_among(sets, group) <= sets.total and every members in group {
    sets.counts.keys().has(members) and every set in members { has_all_of(group, sets, set) }
  }
}

spec fn have_same_items(sets: Sets, set: Int, other: Int) -> Bool {
  every members, _ in sets.counts { members.has(set) == members.has(other) }
}

spec fn has_all_of(group: [Members], sets: Sets, set: Int) -> Bool {
  size_among(sets, group, set) == sets.size_of(set) and every members, _ in sets.counts {
    if members.has(set) { group.has(members) }
  }
}

// It avoids `get`, which can't be given a proof's lists, since their numbers have no limit.
spec fn count_of(sets: Sets, members: Members) -> Int {
  claim result >= 0

  sets.counts.entry_list().sum(region => if region.key == members { region.value } else { 0 })
}

proof fn count_of_finds_each(sets: Sets) {
  claim every members, count in sets.counts { count_of(sets, members) == count }
}

// How many items these regions have.
spec fn items_among(sets: Sets, regions: [Members]) -> Int {
  regions.sum(members => count_of(sets, members))
}

// How many of one set's items these regions have.
spec fn size_among(sets: Sets, regions: [Members], set: Int) -> Int {
  regions.sum(members => if members.has(set) { count_of(sets, members) } else { 0 })
}

spec fn are_linked(linked: UnionFind, last_region: [u32], sets: [Int], region: Int) -> Bool {
  every set in sets {
    0 <= set < last_region.size
      and linked.smallest_in_set(last_region[set]) == linked.smallest_in_set(region)
  }
}

spec fn are_led_by_different_sets(groups: [Members]) -> Bool {
  every i in 0..groups.size {
    groups[i].size > 0 and every j in 0..i { groups[i].first() != groups[j].first() }
  }
}

// The table is square, and its counts run from 0 to `most`.
spec fn is_table(counts: [List<Int>], size: Int, most: Int) -> Bool {
  counts.size == size and every a in 0..size {
    counts[a].size == size and every b in 0..size { 0 <= counts[a][b] <= most }
  }
}

// The count was added wherever these rows and columns meet, and nowhere else.
spec fn is_added(
  before: [List<Int>],
  after: [List<Int>],
  rows: [Int],
  columns: [Int],
  count: Int,
) -> Bool {
  after.size == before.size and every a in 0..before.size {
    after[a].size == before[a].size and every b in 0..before[a].size {
      after[a][b] == before[a][b] + if rows.has(a) and columns.has(b) { count } else { 0 }
    }
  }
}

// The index covers the regions before this position, and these sets of the one that's at it.
spec fn is_index_of(
  index: Map<Int, List<Int>>,
  regions: [Members],
  position: Int,
  sets: [Int],
) -> Bool {
  0 <= position <= regions.size
    and (every set, _ in index {
      sets.has(set) or any i in 0..position { regions[i].has(set) }
    })
    and every set: Int, i: Int {
      (index.get(set) is some(positions) and positions.has(i))
        == ((0 <= i < position and regions[i].has(set)) or (i == position and sets.has(set)))
    }
}

proof fn root_group_is_whole(
  sets: Sets,
  regions: [Members],
  roots: [Size],
  root: Size,
  group: [Members],
) {
  require is_permutation(regions, sets.counts.keys()), roots.size == sets.names.size
  require every members in regions {
    is_region(members, roots.size) and every set in members { roots[set] == roots[members[0]] }
  }

  require not group.is_empty(), group == regions.filter(members => roots[members[0]] == root)
  claim is_whole(group, sets)

  prove every members in group { regions.has(members) and roots[members[0]] == root }

  count_of_finds_each(sets)
  prove items_among(sets, sets.counts.keys()) == sets.total
  prove items_among(sets, regions) == sets.total
  prove items_among(sets, group) <= items_among(sets, regions)
  prove every members in group {
    every set in members { has_all_of(group, sets, set) }
  } by {
    prove roots[set] == root
    prove every other, _ in sets.counts { regions.has(other) }
    prove every other in regions {
      if other.has(set) { roots[other[0]] == root }
    }

    prove size_among(sets, sets.counts.keys(), set) == sets.size_of(set)
    prove size_among(sets, regions, set) == sets.size_of(set)
    others_add_nothing(sets, regions, roots, root, set)
  }
}

proof fn others_add_nothing(sets: Sets, regions: [Members], roots: [Size], root: Size, set: Int) {
  require every members in regions {
    members.size > 0
      and 0 <= members[0] < roots.size
      and (roots[members[0]] == root or not members.has(set))
  }

  claim size_among(sets, regions.filter(members => roots[members[0]] == root), set)
    == size_among(sets, regions, set)
}

// A set's size can be added up from its group's regions, by asking about any set that's equal to
// it.
proof fn size_is_all_in_group(sets: Sets, group: [Members], set: Int, equal: Int) {
  require is_whole(group, sets), any members in group { members.has(set) }
  require every members in group { members.has(set) == members.has(equal) }
  claim 0 <= set < sets.names.size
  claim size_among(sets, group, equal) == sets.size_of(set)
  claim sets.size_of(set) > 0
  claim have_same_items(sets, set, equal)

  count_of_finds_each(sets)
}
