// Counts the regions of sets whose items are known.

part of sets

// Takes each set's name and its items. An item that a set lists twice counts once.
pub fn Sets.from_items<Item: Key + Copy>(sets: [(Text, List<Item>)]) -> Sets fails SetsError {
  claim succeeds == every i in 0..sets.size {
    every j in 0..i { sets[i].0 != sets[j].0 }
  }

  claim if succeeds { result.names == sets.map(set => set.0) }
  claim if succeeds { result.total == distinct_items(sets).size }
  claim if succeeds {
    every members: Members {
      (result.counts.get(members) else 0)
        == distinct_items(sets).count(item => home_of(sets, item) == members)
    }
  }

  claim if succeeds {
    every i, (_, items) in sets {
      result.size_of(i) == distinct_items(sets).count(item => items.has(item))
    }
  }

  for i, (name, _) in sets {
    if sets[..i].any(earlier => earlier.0 == name) { fail SetsError.repeated_name(name) }
  }

  homes = find_homes(sets)
  Sets { names: sets.map(set => set.0), counts: tally(homes), total: homes.size }
}

// Returns each distinct item's region.
fn find_homes<Item: Key + Copy>(sets: [(Text, List<Item>)]) -> Map<Item, Members> {
  claim result.keys() == distinct_items(sets)
  claim every item: Item { (result.get(item) else []) == home_of(sets, item) }
  claim every _, members in result { is_region(members, sets.size) }

  var homes = Map<Item, Members>()
  for position, (_, items) in sets {
    invariant homes.keys() == distinct_items(sets[..position])
    invariant every item: Item { (homes.get(item) else []) == home_of(sets[..position], item) }

    for at, item in items {
      invariant homes.keys() == with_new(distinct_items(sets[..position]), items[..at])
      invariant every other: Item {
        (homes.get(other) else [])
          == home_of(sets[..position], other) + if items[..at].has(other) { [position] } else { [] }
      }

      edit members = homes.get_or_insert(item, [])
      if members.last() != position { members.push(position) }
    }
  }

  homes
}

fn tally<Item: Key + Copy>(homes: Map<Item, Members>) -> Map<Members, Int> {
  claim result.values().sum() == homes.size
  claim every members, count in result { homes.values().has(members) and count > 0 }
  claim every members: Members {
    (result.get(members) else 0) == homes.values().count(home => home == members)
  }

  claim every set: Int {
    items_in(result, set) == homes.values().count(home => home.has(set))
  }

  var counts = Map<Members, Int>()
  for _, members in homes { counts.increment(members) }
  counts
}

// The positions of the sets that have an item.
spec fn home_of<Item: Exact + Equal>(sets: [(Text, List<Item>)], item: Item) -> [Int] {
  claim every position in result { 0 <= position < sets.size }
  claim is_rising(result)
  claim every i, (_, items) in sets { result.has(i) == items.has(item) }

  last = sets.last() else return []
  home_of(sets[..sets.size - 1], item) + if last.1.has(item) { [sets.size - 1] } else { [] }
}

// Every item that's in some set, once.
spec fn distinct_items<Item: Exact + Equal>(sets: [(Text, List<Item>)]) -> [Item] {
  last = sets.last() else return []
  with_new(distinct_items(sets[..sets.size - 1]), last.1)
}

spec fn with_new<Item: Exact + Equal>(seen: [Item], items: [Item]) -> [Item] {
  last = items.last() else return seen
  before = with_new(seen, items[..items.size - 1])
  if before.has(last) { before } else { before + [last] }
}
