// Tries rings of sets, in which only neighbors overlap.

import venn { Sets }
import ./captions { page }

test "a ring of four unequal sets is drawn right, in every order" {
  var sizes: List<(List<Text>, Int)> = [
    (["a"], 30_000),
    (["b"], 3000),
    (["c"], 1000),
    (["d"], 30_000),
  ]
  for i in 0..3 { sizes.swap(i, each(i..4)) }
  overlaps: List<(List<Text>, Int)> = [
    (["a", "b"], 900),
    (["b", "c"], 20),
    (["c", "d"], 300),
    (["a", "d"], 3000),
  ]
  diagram = venn.lay_out(Sets.from_counts(sizes + overlaps), page)
  expect diagram.regions.size == 8 and diagram.wrong_regions() == []
}

test "a ring of five unequal sets is drawn right" {
  sets = Sets.from_counts([
    (["a"], 50),
    (["b"], 200),
    (["c"], 3000),
    (["d"], 4000),
    (["e"], 200),
    (["a", "b"], 3),
    (["b", "c"], 8),
    (["c", "d"], 200),
    (["d", "e"], 40),
    (["a", "e"], 4),
  ])
  diagram = venn.lay_out(sets, page)
  expect diagram.regions.size == 10 and diagram.wrong_regions() == []
}
