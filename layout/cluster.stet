// Groups sets into clusters that share no items, and says how each cluster should look. Until the
// clusters are packed, an item has an area of 1.

part cluster_lemmas

import graph { UnionFind }
import ../counting/sets { Members, Sets, is_region }
import ../geometry/disc { Disc, Point, ideal_distance, radius_for }

// How two circles should lie.
pub type Tie =
  | apart
  | nested
  // They should cross, with their centers this far apart.
  | crossing(F64)

// Each list has an entry for each circle.
pub type Cluster {
  // Sets with the same items share a circle, so that rounding can't open a gap between them.
  pub readonly sets: List<Members>,
  pub readonly radii: List<F64>,
  // How many items each two circles have in common.
  pub readonly shared: List<List<Int>>,
  pub readonly ties: List<List<Tie>>,
  // Here a region's members are the positions of its circles.
  pub readonly regions: Map<Members, Int>,
}
  claim @radii.size > 0 and @sets.size == @radii.size
  claim @ties.size == @radii.size and every row in @ties { row.size == @radii.size }
  claim @shared.size == @radii.size and every row in @shared { row.size == @radii.size }
  claim every row in @shared {
    every count in row { count >= 0 }
  }
  claim @regions.values().sum() <= Int.max_value() and every _, count in @regions { count > 0 }

pub fn Cluster.size(self) -> Size { @radii.size }

pub fn Cluster.item_count(self) -> Int {
  counts = @regions.values()
  prove every count in counts { count > 0 }
  prove counts.sum() <= Int.max_value()
  counts.sum()
}

pub fn Cluster.discs(self, centers: [Point]) -> List<Disc> {
  require centers.size == @size()

  List.filled_by(@size(), i => Disc { center: centers[i], radius: @radii[i] })
}

// An empty set is in no cluster.
pub fn find_clusters(sets: Sets) -> List<Cluster> {
  claim every cluster in result {
    cluster.is_to_scale(sets) and cluster.only_merges_equals(sets)
  }

  claim result.is_empty() == sets.counts.is_empty()

  // Every set that has items gets a circle, in the same cluster as the sets that it overlaps.
  claim every members, _ in sets.counts {
    any cluster in result {
      every set in members { cluster.has(set) }
    }
  }

  group_linked_regions(sets).map(regions => cluster_of(sets, regions))
}

pub spec fn Cluster.has(self, set: Int) -> Bool {
  any equal_sets in @sets { equal_sets.has(set) }
}

// Each circle has the radius for the exact size of every set that it stands for.
pub spec fn Cluster.is_to_scale(self, all: Sets) -> Bool {
  every circle, equal_sets in @sets {
    every set in equal_sets {
      0 <= set < all.names.size
        and 0 < all.size_of(set) <= all.total
        and identical(@radii.get(circle), some(radius_for(F64(all.size_of(set)))))
    }
  }
}

// Each set has its own circle, unless another has just the same items.
pub spec fn Cluster.only_merges_equals(self, all: Sets) -> Bool {
  every equal_sets in @sets {
    every set in equal_sets { have_same_items(all, set, equal_sets[0]) }
  }
}

// Two regions are in the same group if they share a set, or a chain of such regions joins them.
fn group_linked_regions(sets: Sets) -> List<List<Members>> {
  claim every group in result { is_whole(group, sets) }
  claim every members, _ in sets.counts {
    any group in result { group.has(members) }
  }

  if sets.counts.is_empty() { return [] }

  // Sorting makes the picture the same whichever order the items or overlaps came in.
  regions = sets.counts.keys().sorted()
  roots = link_sets(regions, sets.names.size)
  groups = group_by_root(regions, roots)

  prove every root, group in groups { is_whole(group, sets) } by {
    root_group_is_whole(sets, regions, roots, root, group)
  }

  groups.values()
}

fn group_by_root(regions: [Members], roots: [Size]) -> Map<Size, List<Members>> {
  proved require every members in regions { members.size > 0 and 0 <= members[0] < roots.size }
  claim every members in regions { result.has(roots[members[0]]) }
  claim every root, group in result {
    not group.is_empty() and identical(group, regions.filter(members => roots[members[0]] == root))
  }

  regions.group_by(members => roots[members[0]])
}

// Returns a number for each set, which is the same for those that a chain of regions joins. An
// empty set's means nothing.
fn link_sets(regions: [Members], set_count: Size) -> List<Size> {
  proved require 0 < regions.size < 1 << 32,
    every members in regions { is_region(members, set_count) }
  claim result.size == set_count
  claim every members in regions {
    every set in members { result[set] == result[members[0]] }
  }

  // It's the regions that are linked, since a UnionFind has room for as many as a Map can hold, but
  // not for every number of sets. Each set goes with the last region that it's in.
  var last_region = List.filled(set_count, u32(0))
  for at, members in regions {
    for set in members { last_region[set] = u32(at) }
  }

  var linked = UnionFind.new()
  for at, members in regions {
    for i, set in members {
      invariant every done in 0..at { are_linked(linked, last_region, regions[done], done) }
      invariant are_linked(linked, last_region, members[..i], at)

      _ = linked.union(at, last_region[set])
    }
  }

  roots = linked.labels(regions.size)
  last_region.map(at => roots[at])
}

fn cluster_of(all: Sets, set_regions: [Members]) -> Cluster {
  proved require is_whole(set_regions, all)
  claim result.is_to_scale(all)
  claim result.only_merges_equals(all)
  claim every members in set_regions {
    every set in members { result.has(set) }
  }

  sets = group_equal_sets(set_regions)
  (regions, shared) = count_by_circle(all, set_regions, sets)
  prove every circle, equal_sets in sets {
    every set in equal_sets {
      0 <= set < all.names.size
        and 0 < all.size_of(set)
        and shared[circle][circle] == all.size_of(set)
        and have_same_items(all, set, equal_sets[0])
    }
  } by {
    size_is_all_in_group(all, set_regions, set, equal_sets[0])
  }

  radii = List.filled_by(sets.size, i => radius_for(F64(shared[i][i])))
  ties = List.filled_by(sets.size, a => {
    List.filled_by(sets.size, b => tie_between(shared[a][a], shared[b][b], shared[a][b]))
  })

  Cluster { sets, radii, shared, ties, regions }
}

// Returns the count of each region of the circles, and how many items each two circles share.
fn count_by_circle(
  all: Sets,
  set_regions: [Members],
  sets: [Members],
) -> (Map<Members, Int>, List<List<Int>>) {
  proved require items_among(all, set_regions) <= all.total,
    every members in set_regions { all.counts.has(members) }
  proved require are_led_by_different_sets(sets)

  claim result.0.values().sum() <= all.total and every _, count in result.0 { count > 0 }
  claim is_table(result.1, sets.size, all.total)
  claim every circle in 0..sets.size {
    result.1[circle][circle] == size_among(all, set_regions, sets[circle][0])
  }

  circle_of = Map.of_pairs(List.filled_by(sets.size, circle => (sets[circle][0], circle)))
  prove every set, circle in circle_of { 0 <= circle < sets.size and sets[circle][0] == set }
  prove every circle in 0..sets.size { circle_of.get(sets[circle][0]) == circle }

  var regions = Map<Members, Int>()
  var shared = List.filled(sets.size, List.filled(sets.size, 0))
  for at, members in set_regions {
    invariant is_table(shared, sets.size, items_among(all, set_regions[..at]))
    invariant every circle in 0..sets.size {
      shared[circle][circle] == size_among(all, set_regions[..at], sets[circle][0])
    }

    invariant regions.values().sum() <= items_among(all, set_regions[..at])
    invariant every _, count in regions { count > 0 }

    // The prover is slow to find this for itself.
    prove all.counts.has(members) and is_region(members, all.names.size)

    circles = circles_of(members, circle_of)
    count = all.counts[members]
    prove count == count_of(all, members) by { count_of_finds_each(all) }
    prove items_among(all, set_regions[..at + 1]) == items_among(all, set_regions[..at]) + count
    prove items_among(all, set_regions[..at + 1]) <= items_among(all, set_regions)
    prove every circle in 0..sets.size { circles.has(circle) == members.has(sets[circle][0]) }
    regions[circles] = count
    add_shared(edit shared, circles, count)
  }

  (regions, shared)
}

// Only the first of each circle's sets is in circle_of, so no circle is listed twice.
fn circles_of(members: Members, circle_of: Map<Int, Int>) -> Members {
  proved require members.all_distinct(set => set)
  proved require every set, circle in circle_of {
    every other, its in circle_of {
      if its == circle { other == set }
    }
  }

  claim result.all_distinct(circle => circle)
  claim every circle: Int {
    result.has(circle) == any set in members { circle_of.get(set) == circle }
  }

  members.filter_map(set => circle_of.get(set)).sorted()
}

// Adds some items that are in each of these circles.
fn add_shared(edit shared: [List<Int>], circles: Members, count: Int) {
  proved require count > 0, is_table(shared, shared.size, Int.max_value() - count)
  proved require circles.all_distinct(circle => circle),
    every circle in circles { 0 <= circle < shared.size }
  claim is_added(old shared, shared, circles, circles, count)

  for a in circles {
    spec earlier = shared
    for j, b in circles {
      invariant is_added(earlier, shared, [a], circles[..j], count)

      shared[a][b] += count
    }
  }
}

// Two sets have the same items if they're in the same regions.
fn group_equal_sets(regions: [Members]) -> List<Members> {
  claim every members in regions {
    every set in members {
      any group in result { group.has(set) }
    }
  }

  claim every group in result {
    not group.is_empty() and every set in group {
      (any members in regions { members.has(set) })
        and every members in regions { members.has(set) == members.has(group[0]) }
    }
  }

  claim are_led_by_different_sets(result)

  regions_of = regions_by_set(regions)
  groups = regions_of.keys().sorted().group_by(set => copy regions_of[set])
  prove every positions, group in groups {
    not group.is_empty() and every set in group { regions_of.get(set) == positions }
  }

  prove every set, positions in regions_of {
    groups.get(positions) is some(group) and group.has(set) and groups.values().has(group)
  }

  prove every i, members in regions {
    every set in members { regions_of.get(set) is some(positions) and positions.has(i) }
  }

  prove every positions, group in groups {
    every set in group {
      every i, members in regions { members.has(set) == positions.has(i) }
    }
  }

  prove every _, group in groups {
    every set in group {
      any members in regions { members.has(set) }
    }
  }

  groups.values()
}

// Returns the positions of the regions that each set is in.
fn regions_by_set(regions: [Members]) -> Map<Int, List<Int>> {
  claim is_index_of(result, regions, regions.size, [])

  var regions_of = Map<Int, List<Int>>()
  for position, members in regions {
    for at, set in members {
      invariant is_index_of(regions_of, regions, position, members[..at])

      regions_of.get_or_insert(set, []).push(position)
    }
  }

  regions_of
}

fn tie_between(size: Int, other_size: Int, shared: Int) -> Tie {
  if shared == 0 { return :apart }
  if shared == min(size, other_size) { return :nested }
  :crossing(ideal_distance(radius_for(F64(size)), radius_for(F64(other_size)), F64(shared)))
}

// The distances between two centers that are good enough.
pub data Span { near: F64, far: F64 }

// How much too far a distance is. It's negative if the distance is too near.
pub fn Span.excess(self, distance: F64) -> F64 { distance - distance.clamp(@near, @far) }

// Where two circles look best: their overlap is exact, and rims that shouldn't cross are well
// clear.
pub fn Cluster.ideal_span(self, a: Size, b: Size) -> Span {
  require a < @size(), b < @size()

  gap = 0.15 * min(@radii[a], @radii[b])
  match @ties[a][b] {
    :apart => Span { near: @radii[a] + @radii[b] + gap, far: F64.infinity() }
    :nested => {
      touching = (@radii[a] - @radii[b]).abs()
      Span { near: 0.0, far: max(touching - gap, touching / 2.0) }
    }
    :crossing(ideal) => Span { near: ideal, far: ideal }
  }
}
