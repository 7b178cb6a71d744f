import ../counting/sets { Sets }
import ./cluster { find_clusters }

fn placed(cluster: Cluster) -> List<Point> {
  place(cluster, placing_order(cluster, 0, List.filled(cluster.size(), 1.0)))
}

fn chain() -> Cluster {
  find_clusters(Sets.from_items([("a", [1, 2, 3]), ("c", [5, 6, 7]), ("b", [3, 4, 5])]))[0]
}

test "each circle comes after one that it overlaps, whatever the biases" {
  expect placing_order(chain(), 0, [1.0, 9.0, 1.0]) == [0, 2, 1]
}

test "a chain is laid straight" {
  centers = placed(chain())
  expect ((centers[0] + centers[1]) * 0.5 - centers[2]).length() < 1e-9
}

test "three sets get the ideal distance for every pair" {
  sets = Sets.from_items([("a", [1, 2, 3, 4, 5]), ("b", [4, 5, 6, 7]), ("c", [1, 5, 7, 8, 9, 10])])
  cluster = find_clusters(sets)[0]
  centers = placed(cluster)
  (a, b) = each((0, 1), (0, 2), (1, 2))
  expect cluster.ideal_span(a, b).excess((centers[a] - centers[b]).length()).abs() < 1e-9
}
