import ../geometry/disc { shared_area }

test "sets are in one cluster if a chain of overlaps joins them" {
  sets =
    Sets.from_items([("a", [1, 2]), ("lone", [9]), ("c", [3, 4]), ("b", [2, 3]), ("empty", [])])
  expect find_clusters(sets).map(cluster => cluster.sets) == [[[0], [2], [3]], [[1]]]
}

test "sets with the same items share a circle" {
  [cluster] = find_clusters(Sets.from_items([("a", [1, 2]), ("b", [2, 3]), ("c", [2, 1])]))
    else panic("expected one cluster")
  expect cluster.sets == [[0, 2], [1]]
  expect cluster.regions == Map<Members, Int>.of_pairs([([0], 1), ([0, 1], 1), ([1], 1)])
}

test "each pair is apart, nested or at the distance that gives its overlap" {
  sets = Sets.from_items([("a", [1, 2, 3, 4]), ("b", [3, 4, 5]), ("c", [1])])
  cluster = find_clusters(sets)[0]
  expect cluster.ties[0][2] is :nested and cluster.ties[1][2] is :apart
  ideal = cluster.ideal_span(0, 1)
  expect ideal.near == ideal.far
  expect shared_area(cluster.radii[0], cluster.radii[1], ideal.far).is_near(2.0, 1e-12)
}
