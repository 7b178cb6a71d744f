// Checks the rules on generated diagrams whose scale is chosen.

import random
import venn { Canvas, Diagram, Options }
import ./helpers/canvases { Setting, awkward_canvases }
import ./helpers/caption_checks { expect_caption_rules }
import ./helpers/combinations { SetCount, sets_with }
import ./helpers/diagram_checks { expect_rules_of, expect_same_arrangement }
import ./helpers/generators { random_counts, random_sizes }

// Returns the diagram at this area per item, once it has been checked with captions and without.
fn checked_at(
  edit rng: random.Rng,
  counts: [Int],
  canvas: Canvas,
  plain: Options,
  area: F64,
) -> Diagram {
  (sets, options) = (sets_with(counts), Options { ..plain, area_per_item: area })
  (full, diagram) = (venn.lay_out(sets, canvas, plain), venn.lay_out(sets, canvas, options))
  expect diagram.area_per_item.is_near(area, 1e-15 * area)
  expect_rules_of(diagram, counts, canvas, options)
  expect_same_arrangement(diagram, full, canvas, 1e-14 * max(canvas.width, canvas.height))

  sizes = random_sizes(edit rng, full, canvas)
  result = venn.lay_out_with_captions(sets, canvas, subject => sizes.get(subject), options)
  expect result.diagram == diagram
  expect_caption_rules(result, sizes, canvas)
  diagram
}

fn largest_area(counts: [Int], canvas: Canvas) -> F64 {
  venn.lay_out(sets_with(counts), canvas).area_per_item
}

test "the rules hold at any scale that fits, and a larger one is refused" (
  seed: u32,
  setting: Setting,
) {
  var rng = random.new(seed)
  (counts, canvas) = (random_counts(edit rng, SetCount(1 + rng.below(6))), setting.canvas())
  largest = largest_area(counts, canvas)
  shares = [1.0, 1.0 - rng.float(), 1e-12.pow(rng.float())]
  _ = checked_at(edit rng, counts, canvas, setting.options(), largest * shares[rng.below(3)])

  options = Options { area_per_item: largest * (1.0 + 1e-8.pow(rng.float())) }
  expect venn.lay_out(sets_with(counts), canvas, options) fails :area_per_item_too_large
}

test "at one scale, a set's size decides its circle's, whatever else is drawn" (seed: u32) {
  var rng = random.new(seed)
  size = 1 + rng.below(1000)

  // The first set has the same size in both, and a different overlap with the second.
  months = List.filled_by(2, _ => {
    var counts = random_counts(edit rng, 4)
    for home in 1..16 by 2 { counts[home] = 0 }
    counts[1] = rng.below(size + 1)
    counts[3] = size - counts[1]
    (counts, Canvas { width: F64(100 + rng.below(900)), height: 400.0 })
  })

  area = min(largest_area(months[0].0, months[0].1), largest_area(months[1].0, months[1].1))
  diagrams = months.map(
    ((counts, canvas)) => checked_at(edit rng, counts, canvas, Options { min_width: 0.4 }, area)
  )
  expect diagrams[0].circles[0].radius == diagrams[1].circles[0].radius
}

test "the rules hold at scales that leave the centers few digits or none" (seed: u32) {
  canvas = each(awkward_canvases)
  var rng = random.new(seed)
  counts = random_counts(edit rng, 4)
  largest = largest_area(counts, canvas)
  areas = [largest, largest * 1e-40.pow(rng.float()), F64.smallest_normal()]
  area = areas[rng.below(3)]
  _ = checked_at(
    edit rng,
    counts,
    canvas,
    Options { min_width: 0.0 },
    area,
  ) catch :area_per_item_too_small {
    // That's only right if the whole picture is about as small as a center's last digits.
    expect (F64(counts.sum()) * area).sqrt() < 1e-14 * max(canvas.width, canvas.height)
  }
}
