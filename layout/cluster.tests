import ../geometry/disc { shared_area }

test "sets are in one cluster if a chain of overlaps joins them" {
  sets =
    Sets.from_items([("a", [1, 2]), ("lone", [9]), ("c", [3, 4]), ("b", [2, 3]), ("empty", [])])
  expect find_clusters(sets).map(cluster => cluster.sets) == [[[0], [2], [3]], [[1]]]
}

test "sets with the same items share a circle" {
  [cluster] = find_clusters(Sets.from_items([("a", [1, 2]), ("b", [2, 3]), ("c", [2, 1])]))
    else panic("expected one cluster")
  expect cluster.sets == [[0, 2], [1]]
  expect cluster.regions == Map<Members, Int>.of_pairs([([0], 1), ([0, 1], 1), ([1], 1)])
}

test "each pair is apart, nested or at the distance that gives its overlap" {
  sets = Sets.from_items([("a", [1, 2, 3, 4]), ("b", [3, 4, 5]), ("c", [1])])
  cluster = find_clusters(sets)[0]
  expect cluster.ties[0][2] is :nested and cluster.ties[1][2] is :apart
  ideal = cluster.ideal_span(0, 1)
  expect ideal.near == ideal.far
  expect shared_area(cluster.radii[0], cluster.radii[1], ideal.far).is_near(2.0, 1e-12)
}

// With so few items, generated sets are often equal, or joined by a long chain.
type Item = Int where 0 <= it < 8

test "clusters and circles agree with comparing the sets' items" (pairs: List<(Item, Item)>) {
  items = pairs.map(((a, b)) => Set.of([Int(a), Int(b)]))
  sets = Sets.from_items(List.filled_by(items.size, i => ("set {i}", items[i].keys())))
  clusters = find_clusters(sets)
  positions = List.filled_by(items.size, i => i)
  for set in positions {
    var reached = copy items[set]
    for _ in items {
      for other in items {
        if other.has_any(reached) { reached.add_all(other) }
      }
    }

    homes = clusters.filter(cluster => cluster.sets.any(equal => equal.has(set)))
    expect homes.size == 1
    expect homes[0].sets.flat_map(equal => copy equal).sorted()
      == positions.filter(i => reached.has_all(items[i]))
    expect homes[0].sets.has(positions.filter(i => items[i] == items[set]))
  }
}
