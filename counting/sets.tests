import ../tests/helpers/combinations { positions_in }

test "each item is counted once, in the region of just its sets" {
  sets = Sets.from_items([("tea", ["ann", "bo", "cy", "ann"]), ("coffee", ["cy", "di"])])
  expect sets.names == ["tea", "coffee"]
  expect sets.counts == Map<Members, Int>.of_pairs([([0], 2), ([0, 1], 1), ([1], 1)])
  expect sets.total == 4
}

test "items can be borrowed, as the words of a text are" {
  sets = Sets.from_items([("tea", "ann bo".words().list()), ("coffee", "bo cy".words().list())])
  expect sets.counts == Map<Members, Int>.of_pairs([([0], 1), ([0, 1], 1), ([1], 1)])
}

// This only compiles if `from_items` asks no more of an item than to be a key that can be copied.
fn count_distinct<T: Key + Copy>(items: List<T>) -> Int { Sets.from_items([("all", items)]).total }

test "any kind of key can be an item" {
  expect count_distinct([true, false, true]) == 2
  expect count_distinct(["ann", "bo", "ann"].map(name => (name.size, name))) == 2
}

test "two sets can't share a name" {
  expect Sets.from_items([("tea", [1]), ("tea", [2])]) fails :repeated_name("tea")
}

// With so few items, generated sets often overlap.
type Item = Int where 0 <= it < 12

test "the counts agree with asking every set about every item" (lists: List<List<Item>>) {
  sets = Sets.from_items(List.filled_by(lists.size, i => ("set {i}", lists[i].map(n => Int(n)))))
  positions = List.filled_by(lists.size, i => i)
  homes = List
    .filled_by(12, item => positions.filter(i => lists[i].any(n => n == item)))
    .filter(home => not home.is_empty())

  expect sets.total == homes.size
  expect homes.all(home => sets.counts.has(home))
  expect sets.counts.all((members, count) => count == homes.count(home => home == members))
}

test "an overlap's count includes the items that are in further sets" {
  sets = Sets.from_counts([
    (["a"], 10),
    (["b"], 8),
    (["c"], 3),
    (["b", "a"], 4),
    (["a", "c"], 1),
    (["b", "c"], 3),
    (["a", "b", "c"], 1),
  ])

  expect sets.names == ["a", "b", "c"] and sets.total == 14
  expect sets.counts
    == Map<Members, Int>.of_pairs([([0], 6), ([1], 2), ([0, 1], 3), ([1, 2], 2), ([0, 1, 2], 1)])
}

test "counts that contradict one another are refused" {
  expect Sets.from_counts([(["a"], 3), (["b"], 9), (["a", "b"], 4)]) fails :too_few(["a"])
  expect Sets.from_counts([(["a"], 3), (["a"], 4)]) fails :two_counts(["a"])
  expect Sets.from_counts([
    (["a"], 3),
    (["b"], 3),
    (["a", "b"], 1),
    (["b", "a"], 2),
  ]) fails :two_counts(["b", "a"])

  // Each overlap fits in a, but b and c share nothing, so the two can't both fit.
  expect Sets.from_counts([
    (["a"], 5),
    (["b"], 9),
    (["c"], 9),
    (["a", "b"], 3),
    (["a", "c"], 3),
  ]) fails :too_few(["a"])

  expect Sets.from_counts([
    (["a"], 5),
    (["b"], 5),
    (["c"], 5),
    (["a", "b", "c"], 1),
  ]) fails :unlisted(["b", "c"])
}

test "counts that make no sense alone are refused" {
  expect Sets.from_counts([([], 3)]) fails :no_sets
  expect Sets.from_counts([(["a"], -1)]) fails :negative_count(["a"])
  expect Sets.from_counts([(["a"], 3), (["a", "typo"], 0)]) fails :no_size("typo")
}

fn refusal_of(counts: [(List<Text>, Int)]) -> Text? {
  _ = Sets.from_counts(counts) catch error { return "{error}" }
  none
}

test "refused counts say what's wrong" {
  expect refusal_of([(["a"], 3), (["b"], 9), (["a", "b"], 4)])
    == "the count for a is too small for its overlaps with other sets (an overlap that isn't listed is empty)"
  expect refusal_of([(["a"], 5), (["b"], 5), (["c"], 5), (["a", "b", "c"], 1)])
    == "b & c has no count, but a part of it has items"
  expect refusal_of([(["a"], 3), (["a"], 4)]) == "a has two different counts"
  expect refusal_of([(["a"], -1)]) == "the count for a is negative"
}

test "names are compared exactly" {
  sets = Sets.from_items([("Tea", ["ann", "bo"]), ("tea", ["bo", "cy", "di"])])
  expect sets.names == ["Tea", "tea"] and sets.total == 4
  expect sets.counts == Map<Members, Int>.of_pairs([([0], 1), ([1], 2), ([0, 1], 1)])
  expect refusal_of([(["Tea"], 5), (["coffee"], 5), (["tea", "coffee"], 1)])
    == "tea is in an overlap, but has no count of its own"
}

test "saying the same thing twice is no contradiction" {
  expect Sets.from_counts([(["a"], 3), (["a"], 3), (["a", "a"], 3)]).total == 3
}

test "counts are exact up to the largest Int" {
  most = Int.max_value()
  expect Sets.from_counts([(["a"], most), (["b"], most - 1), (["a", "b"], most - 1)]).counts
    == Map<Members, Int>.of_pairs([([0], 1), ([0, 1], most - 1)])
  expect Sets.from_counts([(["a"], most), (["b"], 1)]) fails :too_many_items
}

// Lists the overlaps as a user might, without those that are empty.
fn listed(overlaps: [Int]) -> List<(List<Text>, Int)> {
  var counts = List<(List<Text>, Int)>()
  for combination in 1..overlaps.size {
    named = positions_in(combination).map(i => "set {i}")
    if named.size == 1 or overlaps[combination] != 0 { counts.push((named, overlaps[combination])) }
  }

  counts
}

type Combination = Int where 1 <= it < 16

test "the counts of real sets are accepted, and give their regions" (homes: List<Combination>) {
  overlaps = List.filled_by(16, wanted => homes.count(home => (home & wanted) == wanted))
  sets = Sets.from_counts(listed(overlaps))
  expect sets.total == homes.size
  for combination in 1..16 {
    expect (sets.counts.get(positions_in(combination)) else 0)
      == homes.count(home => home == combination)
  }
}

test "of all the small counts for three sets, just those that real sets have are accepted" {
  // Each digit in base 3 is a count, of a region in the first loop and of an overlap in the second.
  choices = List.filled_by(3.pow(7), n => List.filled_by(8, i => n * 3 / 3.pow(i) % 3))
  var possible = Set<List<Int>>()
  for regions in choices {
    possible.add(List.filled_by(7, i => {
      wanted = i + 1
      List.filled_by(8, home => if (home & wanted) == wanted { regions[home] } else { 0 }).sum()
    }))
  }

  for overlaps in choices {
    if possible.has(copy overlaps[1..]) {
      expect Sets.from_counts(listed(overlaps)) succeeds
    } else {
      expect Sets.from_counts(listed(overlaps)) fails :too_few(_) | :unlisted(_)
    }
  }
}
