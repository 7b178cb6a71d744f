// Groups sets into clusters that share no items, and says how each cluster should look. Until the
// clusters are packed, an item has an area of 1.

import graph { UnionFind }
import ../counting/sets { Members, Sets }
import ../geometry/disc { Disc, Point, ideal_distance, radius_for }

// How two circles should lie.
pub type Tie =
  | apart
  | nested
  // They should cross, with their centers this far apart.
  | crossing(F64)

// Each list has an entry for each circle.
pub data Cluster {
  // Sets with the same items share a circle, so that rounding can't open a gap between them.
  sets: List<Members>,
  radii: List<F64>,
  // How many items each two circles have in common.
  shared: List<List<Int>>,
  ties: List<List<Tie>>,
  // Here a region's members are the positions of its circles.
  regions: Map<Members, Int>,
}

pub fn Cluster.size(self) -> Size { @radii.size }

pub fn Cluster.discs(self, centers: [Point]) -> List<Disc> {
  List.filled_by(@size(), i => Disc { center: centers[i], radius: @radii[i] })
}

// An empty set is in no cluster.
pub fn find_clusters(sets: Sets) -> List<Cluster> {
  var linked = UnionFind.new()
  for members, _ in sets.counts {
    for member in members { _ = linked.union(members[0], member) }
  }

  // Sorting makes the picture the same whichever order the items or overlaps came in.
  roots = linked.labels(sets.names.size)
  groups = sets.counts.keys().sorted().group_by(members => roots[members[0]])
  groups.map((_, regions) => cluster_of(sets, regions))
}

fn cluster_of(all: Sets, set_regions: [Members]) -> Cluster {
  sets = group_equal_sets(set_regions)
  circle_of = Map.of_pairs(List.filled_by(sets.size, circle => (sets[circle][0], circle)))
  var regions = Map<Members, Int>()
  var shared = List.filled(sets.size, List.filled(sets.size, 0))
  for members in set_regions {
    circles = members.filter_map(set => circle_of.get(set)).sorted()
    count = all.counts[members]
    regions[circles] = count
    for a in circles {
      for b in circles { shared[a][b] += count }
    }
  }

  radii = List.filled_by(sets.size, i => radius_for(F64(shared[i][i])))
  ties = List.filled_by(sets.size, a => {
    List.filled_by(sets.size, b => tie_between(shared[a][a], shared[b][b], shared[a][b]))
  })

  Cluster { sets, radii, shared, ties, regions }
}

// Two sets have the same items if they're in the same regions.
fn group_equal_sets(regions: [Members]) -> List<Members> {
  var regions_of = Map<Int, List<Int>>()
  for position, members in regions {
    for set in members { regions_of.get_or_insert(set, []).push(position) }
  }

  regions_of.keys().sorted().group_by(set => copy regions_of[set]).values()
}

fn tie_between(size: Int, other_size: Int, shared: Int) -> Tie {
  if shared == 0 { return :apart }
  if shared == min(size, other_size) { return :nested }
  :crossing(ideal_distance(radius_for(F64(size)), radius_for(F64(other_size)), F64(shared)))
}

// The distances between two centers that are good enough.
pub data Span { near: F64, far: F64 }

// How much too far a distance is. It's negative if the distance is too near.
pub fn Span.excess(self, distance: F64) -> F64 { distance - distance.clamp(@near, @far) }

// Where two circles look best: their overlap is exact, and rims that shouldn't cross are well
// clear.
pub fn Cluster.ideal_span(self, a: Size, b: Size) -> Span {
  gap = 0.15 * min(@radii[a], @radii[b])
  match @ties[a][b] {
    :apart => Span { near: @radii[a] + @radii[b] + gap, far: F64.infinity() }
    :nested => {
      touching = (@radii[a] - @radii[b]).abs()
      Span { near: 0.0, far: max(touching - gap, touching / 2.0) }
    }
    :crossing(ideal) => Span { near: ideal, far: ideal }
  }
}
