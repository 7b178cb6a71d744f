import ../geometry/model { areas_by_rows }
import ../tests/helpers/combinations { sets_with }
import ./cluster { find_clusters }

// The share of the items that would have to be added or removed to make the picture true.
fn error_of(cluster: Cluster, discs: [Disc]) -> F64 {
  drawn = areas_by_rows(discs, -400.0, 400.0, 2000)
  var error = 0.0
  for members in Set.of(drawn.keys() + cluster.regions.keys()) {
    error += ((drawn.get(members) else 0.0) - F64(cluster.regions.get(members) else 0)).abs()
  }

  error / F64(cluster.regions.values().sum())
}

test "regions that circles can show are shown" {
  // The counts come from random circles, so a picture exists that's right but for their rounding.
  var rng = random.new(each(0..10))
  discs = List.filled_by(each(3, 4, 6), _ => {
    Disc { center: vec2(rng.float(), rng.float()) * 60.0, radius: 15.0 + 30.0 * rng.float() }
  })

  var counts = List.filled(1 << discs.size, 0)
  for members, area in areas_by_rows(discs, -50.0, 110.0, 800) {
    counts[members.sum(set => 1 << set)] = area.round().to_int() else panic("the area is small")
  }

  for cluster in find_clusters(sets_with(counts)) {
    expect error_of(cluster, arrange(cluster)) < 0.005
  }
}

test "refining finds the best compromise, which ideal distances alone don't" {
  // Each set has 900 items of its own, and each pair 300. Going by the pairs would draw a large
  // overlap of all three, which has only one item.
  cluster = find_clusters(sets_with([0, 900, 900, 300, 900, 300, 300, 1]))[0]

  arranged = arrange(cluster)
  by_pairs = cluster.discs(relax(cluster, place(cluster, [0, 1, 2])))
  expect root_error_of(cluster, arranged) < 0.99 * root_error_of(cluster, by_pairs)
  expect find_faces(arranged).size == 7

  // The sets are alike, so the best picture should be a regular triangle of some size.
  for side in 20..44 {
    corners = [vec2(0.0, 0.0), vec2(1.0, 0.0), vec2(0.5, 0.75.sqrt())]
    triangle = cluster.discs(corners.map(corner => corner * F64(side)))
    expect root_error_of(cluster, arranged) < 1.001 * root_error_of(cluster, triangle)
  }
}

// What refining is meant to make small, worked out another way.
fn root_error_of(cluster: Cluster, discs: [Disc]) -> F64 {
  drawn = areas_by_rows(discs, -80.0, 80.0, 2000)
  var error = 0.0
  for members, count in cluster.regions {
    error += ((drawn.get(members) else 0.0).sqrt() - F64(count).sqrt()).powi(2)
  }

  error
}
