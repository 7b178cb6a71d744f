test "each item is counted once, in the region of just its sets" {
  sets = Sets.from_items([("tea", ["ann", "bo", "cy", "ann"]), ("coffee", ["cy", "di"])])
  expect sets.names == ["tea", "coffee"]
  expect sets.counts == Map<Members, Int>.of_pairs([([0], 2), ([0, 1], 1), ([1], 1)])
  expect sets.total == 4
}

test "two sets can't share a name" {
  expect Sets.from_items([("tea", [1]), ("tea", [2])]) fails :repeated_name("tea")
}

// With so few items, generated sets often overlap.
type Item = Int where 0 <= it < 12

test "the counts agree with asking every set about every item" (lists: List<List<Item>>) {
  sets = Sets.from_items(List.filled_by(lists.size, i => ("set {i}", lists[i].map(n => Int(n)))))
  positions = List.filled_by(lists.size, i => i)
  homes = List
    .filled_by(12, item => positions.filter(i => lists[i].any(n => n == item)))
    .filter(home => not home.is_empty())

  expect sets.total == homes.size
  expect homes.all(home => sets.counts.has(home))
  expect sets.counts.all((members, count) => count == homes.count(home => home == members))
}
