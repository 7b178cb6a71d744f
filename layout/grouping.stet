// Finds which regions make up a cluster, and which of its sets share a circle.

part of cluster

// Two regions are in the same group if they share a set, or a chain of such regions joins them.
fn group_linked_regions(sets: Sets) -> List<List<Members>> {
  claim every group in result { is_whole(group, sets) }
  claim every members, _ in sets.counts {
    any group in result { group.has(members) }
  }

  if sets.counts.is_empty() { return [] }

  // Sorting makes the picture the same whichever order the items or overlaps came in.
  regions = sets.counts.keys().sorted()
  roots = link_sets(regions, sets.names.size)
  groups = group_by_root(regions, roots)

  prove every root, group in groups { is_whole(group, sets) } by {
    root_group_is_whole(sets, regions, roots, root, group)
  }

  groups.values()
}

fn group_by_root(regions: [Members], roots: [Size]) -> Map<Size, List<Members>> {
  proved require every members in regions { members.size > 0 and 0 <= members[0] < roots.size }
  claim every members in regions { result.has(roots[members[0]]) }
  claim every root, group in result {
    not group.is_empty() and identical(group, regions.filter(members => roots[members[0]] == root))
  }

  regions.group_by(members => roots[members[0]])
}

// Returns a number for each set, which is the same for those that a chain of regions joins. An
// empty set's means nothing.
fn link_sets(regions: [Members], set_count: Size) -> List<Size> {
  proved require 0 < regions.size < 1 << 32,
    every members in regions { is_region(members, set_count) }
  claim result.size == set_count
  claim every members in regions {
    every set in members { result[set] == result[members[0]] }
  }

  // It's the regions that are linked, since a UnionFind has room for as many as a Map can hold, but
  // not for every number of sets. Each set goes with the last region that it's in.
  var last_region = List.filled(set_count, u32(0))
  for at, members in regions {
    for set in members { last_region[set] = u32(at) }
  }

  var linked = UnionFind.new()
  for at, members in regions {
    for i, set in members {
      invariant every done in 0..at { are_linked(linked, last_region, regions[done], done) }
      invariant are_linked(linked, last_region, members[..i], at)

      _ = linked.union(at, last_region[set])
    }
  }

  roots = linked.labels(regions.size)
  last_region.map(at => roots[at])
}

// Two sets have the same items if they're in the same regions.
fn group_equal_sets(regions: [Members]) -> List<Members> {
  claim every members in regions {
    every set in members {
      any group in result { group.has(set) }
    }
  }

  claim every group in result {
    not group.is_empty() and every set in group {
      (any members in regions { members.has(set) })
        and every members in regions { members.has(set) == members.has(group[0]) }
    }
  }

  claim are_led_by_different_sets(result)

  regions_of = regions_by_set(regions)
  groups = regions_of.keys().sorted().group_by(set => copy regions_of[set])
  prove every positions, group in groups {
    not group.is_empty() and every set in group { regions_of.get(set) == positions }
  }

  prove every set, positions in regions_of {
    groups.get(positions) is some(group) and group.has(set) and groups.values().has(group)
  }

  prove every i, members in regions {
    every set in members { regions_of.get(set) is some(positions) and positions.has(i) }
  }

  prove every positions, group in groups {
    every set in group {
      every i, members in regions { members.has(set) == positions.has(i) }
    }
  }

  prove every _, group in groups {
    every set in group {
      any members in regions { members.has(set) }
    }
  }

  groups.values()
}

// Returns the positions of the regions that each set is in.
fn regions_by_set(regions: [Members]) -> Map<Int, List<Int>> {
  claim is_index_of(result, regions, regions.size, [])

  var regions_of = Map<Int, List<Int>>()
  for position, members in regions {
    for at, set in members {
      invariant is_index_of(regions_of, regions, position, members[..at])

      regions_of.get_or_insert(set, []).push(position)
    }
  }

  regions_of
}
