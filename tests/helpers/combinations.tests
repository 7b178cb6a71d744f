// Writes sets briefly. A combination of sets is a number with a bit for each. A list of counts has
// the count of each combination's region, so n sets need 2^n of them.

import venn { Sets }

pub const names: List<Text> = ["a", "b", "c", "d", "e", "f", "g", "h", "i"]

pub type SetCount = Int where 1 <= it <= 9

pub fn set_count(counts: [Int]) -> Int { positions_in(counts.size - 1).size }

pub fn positions_in(combination: Int) -> List<Int> {
  List.filled_by(names.size, i => i).filter(i => (combination >> i) % 2 == 1)
}

pub fn names_in(combination: Int) -> List<Text> { positions_in(combination).map(i => names[i]) }

pub fn sets_with(counts: [Int]) -> Sets {
  Sets.from_counts(List.filled_by(counts.size - 1, i => {
    overlap = i + 1
    parts = List.filled_by(counts.size, home => if (home & overlap) == overlap {
      counts[home]
    } else {
      0
    })

    (names_in(overlap), parts.sum())
  }))
}
