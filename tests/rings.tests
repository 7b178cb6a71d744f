// Tries rings of sets, in which only neighbors overlap.

import random
import venn { Diagram, Sets }
import ./helpers/canvases { page }

test "a ring of four unequal sets is drawn right, in every order" {
  var sizes: List<(List<Text>, Int)> = [
    (["a"], 30_000),
    (["b"], 3000),
    (["c"], 1000),
    (["d"], 30_000),
  ]
  for i in 0..3 { sizes.swap(i, each(i..4)) }
  overlaps: List<(List<Text>, Int)> = [
    (["a", "b"], 900),
    (["b", "c"], 20),
    (["c", "d"], 300),
    (["a", "d"], 3000),
  ]
  diagram = venn.lay_out(Sets.from_counts(sizes + overlaps), page)
  expect diagram.regions.size == 8 and diagram.wrong_regions() == []
}

test "a ring of five unequal sets is drawn right" {
  sets = Sets.from_counts([
    (["a"], 50),
    (["b"], 200),
    (["c"], 3000),
    (["d"], 4000),
    (["e"], 200),
    (["a", "b"], 3),
    (["b", "c"], 8),
    (["c", "d"], 200),
    (["d", "e"], 40),
    (["a", "e"], 4),
  ])
  diagram = venn.lay_out(sets, page)
  expect diagram.regions.size == 10 and diagram.wrong_regions() == []
}

// The sets have 30 to 100,000 items, evenly by order of magnitude, and neighbors share up to 40% of
// the smaller. They're listed in any order.
fn ring(edit rng: random.Rng, set_count: Size) -> Sets {
  sizes = List.filled_by(set_count, _ => {
    (30.0 * (100_000.0 / 30.0).pow(rng.float())).round().to_int() else panic("it's at most 100,000")
  })

  var counts = List<(List<Text>, Int)>()
  for i, size in sizes {
    next = (i + 1) % set_count
    counts.push((["{i}"], size))
    counts.push((["{i}", "{next}"], 1 + rng.below(min(size, sizes[next]) * 2 / 5)))
  }

  rng.shuffle(edit counts)
  Sets.from_counts(counts)
}

fn has_set_inside_unrelated_one(diagram: Diagram) -> Bool {
  diagram.circles.any(inner => diagram.circles.any(outer => {
    share_items = diagram.regions.any(
      region => region.wanted > 0 and region.sets.has(inner.name) and region.sets.has(outer.name)
    )
    not share_items and (inner.x - outer.x).hypot(inner.y - outer.y) + inner.radius <= outer.radius
  }))
}

// This counts even the rings that circles can't show without a fault.
test "at most one ring in 1,000 has a set inside one that it shares nothing with" {
  set_time_limit(120s)
  set_count = each(4, 5)
  var rng = random.new(1), misleading = 0
  for _ in 0..2000 {
    if has_set_inside_unrelated_one(venn.lay_out(ring(edit rng, set_count), page)) {
      misleading += 1
    }
  }

  expect misleading <= 2
}
