// Works out how many items each region has. A region is the items that are in certain sets and in
// none of the others.

part from_items, from_counts, true_counts, lemmas

// Names a region or an overlap by the positions of its sets, in rising order.
pub type Members = List<Int>

pub type SetsError =
  | repeated_name(Text)
  // A count names no sets.
  | no_sets
  // A set is named in an overlap, but has no count of its own.
  | no_size(Text)
  | negative_count(List<Text>)
  // These sets are listed twice, with different counts.
  | two_counts(List<Text>)
  // These sets have fewer items in common than the overlaps with further sets need.
  | too_few(List<Text>)
  // These sets aren't listed together, but share items with a further set.
  | unlisted(List<Text>)
  // The number of distinct items doesn't fit in an Int.
  | too_many_items

pub SetsError is Shown {
  fn text(self) -> Text {
    match self {
      :repeated_name(name) => "two sets are named {name}"
      :no_sets => "a count names no sets"
      :no_size(name) => "{name} is in an overlap, but has no count of its own"
      :negative_count(names) => "the count for {names.join(" & ")} is negative"
      :two_counts(names) => "{names.join(" & ")} has two different counts"
      :too_few(names) => "the count for {names.join(" & ")} is too small for its overlaps with other sets (an overlap that isn't listed is empty)"
      :unlisted(names) => "{names.join(" & ")} has no count, but a part of it has items"
      :too_many_items => "the number of distinct items doesn't fit in an Int"
    }
  }
}

// Some named sets, and exactly how they overlap.
pub type Sets {
  pub readonly names: List<Text>,
  // Holds only the regions that have items.
  pub readonly counts: Map<Members, Int>,
  // The number of distinct items.
  pub readonly total: Int,
}
  claim @total == @counts.values().sum()
  claim every _, count in @counts { count > 0 }
  // Each region is of sets that exist, and there's only one way to write it, by position or by
  // name.
  claim every members, _ in @counts { is_region(members, @names.size) }
  claim every i in 0..@names.size {
    every j in 0..i { @names[i] != @names[j] }
  }

// The number of items in the set at this position.
pub spec fn Sets.size_of(self, set: Int) -> Int { items_in(@counts, set) }

// Works out `size_of`, which only claims can call.
pub fn Sets.count_items(self, set: Int) -> Int {
  claim result == @size_of(set) and result >= 0

  regions = @counts.entry_list()
  prove every region in regions { region.value > 0 }
  prove regions.sum(region => region.value) == @total
  prove 0 <= items_in(@counts, set) <= @total
  var count = 0
  for at, region in regions {
    invariant count == regions[..at].sum(each => if each.key.has(set) { each.value } else { 0 })
    invariant 0 <= count <= regions[..at].sum(each => each.value)

    prove regions[..at + 1].sum(each => each.value) <= @total
    if region.key.has(set) { count += region.value }
  }

  count
}

spec fn items_in(regions: Map<Members, Int>, set: Int) -> Int {
  regions.entry_list().sum(region => if region.key.has(set) { region.value } else { 0 })
}

pub spec fn is_region(members: [Int], set_count: Int) -> Bool {
  not members.is_empty() and are_positions(members, set_count)
}

pub spec fn are_positions(members: [Int], set_count: Int) -> Bool {
  is_rising(members) and every set in members { 0 <= set < set_count }
}
