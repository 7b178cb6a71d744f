// Groups sets into clusters that share no items, and says how each cluster should look. Until the
// clusters are packed, an item has an area of 1.

part grouping, cluster_lemmas

import graph { UnionFind }
import ../counting/sets { Members, Sets, is_region }
import ../geometry/disc { Disc, Point, ideal_distance, radius_for }

// How two circles should lie.
pub type Tie =
  | apart
  | nested
  // They should cross, with their centers this far apart.
  | crossing(F64)

// Each list has an entry for each circle.
pub type Cluster {
  // Sets with the same items share a circle, so that rounding can't open a gap between them.
  pub readonly sets: List<Members>,
  pub readonly radii: List<F64>,
  // How many items each two circles have in common.
  pub readonly shared: List<List<Int>>,
  pub readonly ties: List<List<Tie>>,
  // Here a region's members are the positions of its circles.
  pub readonly regions: Map<Members, Int>,
}
  claim @radii.size > 0 and @sets.size == @radii.size
  claim @ties.size == @radii.size and every row in @ties { row.size == @radii.size }
  claim @shared.size == @radii.size and every row in @shared { row.size == @radii.size }
  claim every row in @shared {
    every count in row { count >= 0 }
  }
  claim @regions.values().sum() <= Int.max_value() and every _, count in @regions { count > 0 }

pub fn Cluster.size(self) -> Size { @radii.size }

pub fn Cluster.item_count(self) -> Int {
  counts = @regions.values()
  prove every count in counts { count > 0 }
  prove counts.sum() <= Int.max_value()
  counts.sum()
}

pub fn Cluster.discs(self, centers: [Point]) -> List<Disc> {
  require centers.size == @size()

  List.filled_by(@size(), i => Disc { center: centers[i], radius: @radii[i] })
}

// An empty set is in no cluster.
pub fn find_clusters(sets: Sets) -> List<Cluster> {
  claim every cluster in result {
    cluster.is_to_scale(sets) and cluster.only_merges_equals(sets)
  }

  claim result.is_empty() == sets.counts.is_empty()

  // Every set that has items gets a circle, in the same cluster as the sets that it overlaps.
  claim every members, _ in sets.counts {
    any cluster in result {
      every set in members { cluster.has(set) }
    }
  }

  group_linked_regions(sets).map(regions => cluster_of(sets, regions))
}

// Whether no set's disc touches that of a set in another cluster.
pub fn are_clusters_apart(sets: Sets, discs: [Disc]) -> Bool {
  require discs.size == sets.names.size

  if sets.counts.is_empty() { return true }

  roots = link_sets(sets.counts.keys(), discs.size)
  for i, disc in discs {
    for j, other in discs[..i] {
      // An empty set is in no cluster.
      if roots[i] == roots[j] or disc.radius == 0.0 or other.radius == 0.0 { continue }
      if not (disc.distance_to(other) > disc.radius + other.radius) { return false }
    }
  }

  true
}

pub spec fn Cluster.has(self, set: Int) -> Bool {
  any equal_sets in @sets { equal_sets.has(set) }
}

// Each circle has the radius for the exact size of every set that it stands for.
pub spec fn Cluster.is_to_scale(self, all: Sets) -> Bool {
  every circle, equal_sets in @sets {
    every set in equal_sets {
      0 <= set < all.names.size
        and 0 < all.size_of(set) <= all.total
        and identical(@radii.get(circle), some(radius_for(F64(all.size_of(set)))))
    }
  }
}

// Each set has its own circle, unless another has just the same items.
pub spec fn Cluster.only_merges_equals(self, all: Sets) -> Bool {
  every equal_sets in @sets {
    every set in equal_sets { have_same_items(all, set, equal_sets[0]) }
  }
}

fn cluster_of(all: Sets, set_regions: [Members]) -> Cluster {
  proved require is_whole(set_regions, all)
  claim result.is_to_scale(all)
  claim result.only_merges_equals(all)
  claim every members in set_regions {
    every set in members { result.has(set) }
  }

  sets = group_equal_sets(set_regions)
  (regions, shared) = count_by_circle(all, set_regions, sets)
  prove every circle, equal_sets in sets {
    every set in equal_sets {
      0 <= set < all.names.size
        and 0 < all.size_of(set)
        and shared[circle][circle] == all.size_of(set)
        and have_same_items(all, set, equal_sets[0])
    }
  } by {
    size_is_all_in_group(all, set_regions, set, equal_sets[0])
  }

  radii = List.filled_by(sets.size, i => radius_for(F64(shared[i][i])))
  ties = List.filled_by(sets.size, a => {
    List.filled_by(sets.size, b => tie_between(shared[a][a], shared[b][b], shared[a][b]))
  })

  Cluster { sets, radii, shared, ties, regions }
}

// Returns the count of each region of the circles, and how many items each two circles share.
fn count_by_circle(
  all: Sets,
  set_regions: [Members],
  sets: [Members],
) -> (Map<Members, Int>, List<List<Int>>) {
  proved require items_among(all, set_regions) <= all.total,
    every members in set_regions { all.counts.has(members) }
  proved require are_led_by_different_sets(sets)

  claim result.0.values().sum() <= all.total and every _, count in result.0 { count > 0 }
  claim is_table(result.1, sets.size, all.total)
  claim every circle in 0..sets.size {
    result.1[circle][circle] == size_among(all, set_regions, sets[circle][0])
  }

  circle_of = Map.of_pairs(List.filled_by(sets.size, circle => (sets[circle][0], circle)))
  prove every set, circle in circle_of { 0 <= circle < sets.size and sets[circle][0] == set }
  prove every circle in 0..sets.size { circle_of.get(sets[circle][0]) == circle }

  var regions = Map<Members, Int>()
  var shared = List.filled(sets.size, List.filled(sets.size, 0))
  for at, members in set_regions {
    invariant is_table(shared, sets.size, items_among(all, set_regions[..at]))
    invariant every circle in 0..sets.size {
      shared[circle][circle] == size_among(all, set_regions[..at], sets[circle][0])
    }

    invariant regions.values().sum() <= items_among(all, set_regions[..at])
    invariant every _, count in regions { count > 0 }

    // The prover is slow to find this for itself.
    prove all.counts.has(members) and is_region(members, all.names.size)

    circles = circles_of(members, circle_of)
    count = all.counts[members]
    prove count == count_of(all, members) by { count_of_finds_each(all) }
    prove items_among(all, set_regions[..at + 1]) == items_among(all, set_regions[..at]) + count
    prove items_among(all, set_regions[..at + 1]) <= items_among(all, set_regions)
    prove every circle in 0..sets.size { circles.has(circle) == members.has(sets[circle][0]) }
    regions[circles] = count
    add_shared(edit shared, circles, count)
  }

  (regions, shared)
}

// Only the first of each circle's sets is in circle_of, so no circle is listed twice.
fn circles_of(members: Members, circle_of: Map<Int, Int>) -> Members {
  proved require members.all_distinct(set => set)
  proved require every set, circle in circle_of {
    every other, its in circle_of {
      if its == circle { other == set }
    }
  }

  claim result.all_distinct(circle => circle)
  claim every circle: Int {
    result.has(circle) == any set in members { circle_of.get(set) == circle }
  }

  members.filter_map(set => circle_of.get(set)).sorted()
}

// Adds some items that are in each of these circles.
fn add_shared(edit shared: [List<Int>], circles: Members, count: Int) {
  proved require count > 0, is_table(shared, shared.size, Int.max_value() - count)
  proved require circles.all_distinct(circle => circle),
    every circle in circles { 0 <= circle < shared.size }
  claim is_added(old shared, shared, circles, circles, count)

  for a in circles {
    spec earlier = shared
    for j, b in circles {
      invariant is_added(earlier, shared, [a], circles[..j], count)

      shared[a][b] += count
    }
  }
}

fn tie_between(size: Int, other_size: Int, shared: Int) -> Tie {
  if shared == 0 { return :apart }
  if shared == min(size, other_size) { return :nested }
  :crossing(ideal_distance(radius_for(F64(size)), radius_for(F64(other_size)), F64(shared)))
}

// The distances between two centers that are good enough.
pub data Span { near: F64, far: F64 }

// How much too far a distance is. It's negative if the distance is too near.
pub fn Span.excess(self, distance: F64) -> F64 { distance - distance.clamp(@near, @far) }

// Rims that shouldn't cross are well clear at this share of the smaller radius.
const rim_gap_share = 0.15

// Where two circles look best: their overlap is exact, and rims that shouldn't cross are well
// clear.
pub fn Cluster.ideal_span(self, a: Size, b: Size) -> Span {
  require a < @size(), b < @size()

  gap = rim_gap_share * min(@radii[a], @radii[b])
  match @ties[a][b] {
    :apart => Span { near: @radii[a] + @radii[b] + gap, far: F64.infinity() }
    :nested => {
      touching = (@radii[a] - @radii[b]).abs()
      Span { near: 0.0, far: max(touching - gap, touching / 2.0) }
    }
    :crossing(ideal) => Span { near: ideal, far: ideal }
  }
}
