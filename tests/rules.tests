// Checks the rules for circles and regions on generated diagrams.

import random
import venn { Canvas, Options, Sets }
import ./helpers/canvases { Setting, awkward_canvases, screen }
import ./helpers/combinations { SetCount, names, positions_in, sets_with }
import ./helpers/diagram_checks { expect_rules_of }
import ./helpers/generators { random_homes }

fn expect_rules(counts: [Int], canvas: Canvas) {
  // The defaults are written out here, so that a change to the package's is noticed.
  defaults = Options { tolerance: 0.05, min_width: min(canvas.width, canvas.height) / 1000.0 }
  expect_rules_of(venn.lay_out(sets_with(counts), canvas), counts, canvas, defaults)
}

// A combination of five sets.
type Combination = Int where 1 <= it < 32
type Digits = Int where 0 <= it <= 16

test "the rules hold for small counts, with many ties" (
  homes: List<Combination>,
  width: u8,
  height: u8,
) {
  counts = List.filled_by(32, combination => homes.count(home => home == combination))
  expect_rules(counts, Canvas { width: F64(width) + 3.0, height: F64(height) + 3.0, padding: 1.0 })
}

test "the rules hold for counts of very different sizes" (regions: List<(Combination, Digits)>) {
  var counts = List.filled(32, 0)
  for (combination, digits) in regions { counts[combination] = 10.pow(digits) }
  expect_rules(counts, screen)
}

test "the rules hold on the most extreme canvases" {
  canvas = each(awkward_canvases[..] + [Canvas { width: 1.0, height: 1.0 }])
  unit = each(1, 10.pow(17))
  counts =
    List.filled_by(32, home => if home < 8 or home == 8 or home == 24 { home * unit } else { 0 })
  expect_rules(counts, canvas)
}

test "the rules hold for very different sizes, on canvases with few digits to spare" (
  regions: List<(Combination, Digits)>,
) {
  var counts = List.filled(32, 0)
  for (combination, digits) in regions { counts[combination] = 10.pow(digits) }
  expect_rules(counts, each(awkward_canvases))
}

test "the rules hold for up to nine sets of items, with any options" (seed: u32, setting: Setting) {
  var rng = random.new(seed)
  sets = SetCount(1 + rng.below(9))
  var counts = List.filled(1 << sets, 0)
  var lists = List.filled_by(sets, i => (copy names[i], List<Text>()))
  for home in random_homes(edit rng, sets) {
    for _ in 0..=rng.below(5) {
      counts[home] += 1

      // A set may list an item twice.
      for set in positions_in(home) {
        lists[set].1.grow_by(1 + rng.below(2), "item {counts[home]} of {home}")
      }
    }
  }

  for edit list in lists { rng.shuffle(edit list.1) }
  (canvas, options) = (setting.canvas(), setting.options())
  diagram = venn.lay_out(Sets.from_items(lists), canvas, options)
  expect_rules_of(diagram, counts, canvas, options)
  expect diagram == venn.lay_out(sets_with(counts), canvas, options)
}

test "the rules hold for up to nine sets of very different sizes, with any options" (
  seed: u32,
  setting: Setting,
) {
  var rng = random.new(seed)
  sets = SetCount(1 + rng.below(9))
  most_digits = 1 + rng.below(17)
  var counts = List.filled(1 << sets, 0)
  for home in random_homes(edit rng, sets) {
    counts[home] = 1 + rng.below(10.pow(1 + rng.below(most_digits)))
  }

  (canvas, options) = (setting.canvas(), setting.options())
  expect_rules_of(venn.lay_out(sets_with(counts), canvas, options), counts, canvas, options)
}

test "two sets are always drawn right, unless a part is too thin to see" (
  a: u32,
  b: u32,
  both: u32,
) {
  sets = Sets.from_counts([(["a"], Int(a) + both), (["b"], Int(b) + both), (["a", "b"], Int(both))])
  diagram = venn.lay_out(sets, screen)
  expect diagram.wrong_regions().all(region => region.fault == :missing)
  expect diagram.regions.all(
    region => region.drawn.is_near(F64(region.wanted), 1e-4 * F64(region.wanted))
  )
}
