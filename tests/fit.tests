// Checks that sets which circles can show are drawn right, however much their sizes differ.

import random
import venn { Canvas, Diagram, Options, Sets }
import ../geometry/disc { radius_for, shared_area }
import ./helpers/canvases { screen }

// With no min_width, a region isn't called missing just for being small.
fn diagram_of(counts: [(List<Text>, Int)]) -> Diagram {
  venn.lay_out(Sets.from_counts(counts), screen, Options { min_width: 0.0 })
}

fn names_of(sets: [Int]) -> List<Text> { sets.map(set => "set {set}") }

test "a chain is drawn right, whatever the sizes of its sets" (seed: u32) {
  var rng = random.new(seed)
  sizes = List.filled_by(3 + rng.below(10), _ => 4 + rng.below(10.pow(1 + rng.below(9))))
  var counts = List.filled_by(sizes.size, i => (names_of([i]), sizes[i]))

  // No overlap is more than a quarter of either set, so circles in a straight line can show them.
  for i in 1..sizes.size {
    counts.push((names_of([i - 1, i]), 1 + rng.below(min(sizes[i - 1], sizes[i]) / 4)))
  }

  rng.shuffle(edit counts)
  expect diagram_of(counts).wrong_regions() == []
}

// How many items two sets share, if the small one's center is this many of its radii inside the
// large one's rim.
fn items_shared(small: Int, large: Int, depth: F64) -> Int {
  (radius, large_radius) = (radius_for(F64(small)), radius_for(F64(large)))
  area = shared_area(radius, large_radius, large_radius - depth * radius)
  area.round().to_int() else panic("it's no more than the small set")
}

test "a small set is drawn across the rims of two large ones, nested or apart" (
  seed: u32,
  are_nested: Bool,
) {
  var rng = random.new(seed)
  small = 10_000
  large = small * (10 + rng.below(10.pow(1 + rng.below(7))))
  largest = large * (2 + rng.below(80))

  // One rim passes on each side of the small set's center.
  with_large = items_shared(small, large, -0.1 - 0.8 * rng.float())
  depth = 0.1 + 0.8 * rng.float()
  var counts: List<(List<Text>, Int)> = [
    (["small"], small),
    (["large"], large),
    (["largest"], largest),
    (["small", "large"], with_large),
    (["small", "largest"], items_shared(small, largest, if are_nested { depth } else { -depth })),
  ]

  if are_nested {
    counts.push((["large", "largest"], large))
    counts.push((["small", "large", "largest"], with_large))
  }

  rng.shuffle(edit counts)
  expect diagram_of(counts).wrong_regions() == []
}

test "two sets of any sizes are drawn to scale, but for what rounding costs" (seed: u32) {
  var rng = random.new(seed)
  [a, b, both] =
    List.filled_by(3, _ => Int(rng.below(10.pow(rng.below(19))))) else panic("there are three")
  rounding = 1e-14 * F64(a + b + both)
  for region in diagram_of([(["a"], a + both), (["b"], b + both), (["a", "b"], both)]).regions {
    expect region.drawn.is_near(F64(region.wanted), 1e-4 * F64(region.wanted) + rounding)
  }
}
