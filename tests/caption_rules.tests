// Checks the rules for captions on generated diagrams.

import random
import vectors { vec2 }
import venn { Canvas, Captioned, Diagram, Extent, Options, Rect }
import ./helpers/canvases { Setting, awkward_canvases, padded_screen }
import ./helpers/caption_checks { clearance, expect_caption_rules, subjects_of, with_every_caption }
import ./helpers/combinations { SetCount, sets_with }
import ./helpers/diagram_checks { expect_rules_of, expect_same_arrangement }
import ./helpers/generators { random_counts, random_homes, random_sizes }

fn expect_shrunk_from(diagram: Diagram, full: Diagram, canvas: Canvas, rounding: F64) {
  share = (diagram.area_per_item / full.area_per_item).sqrt()
  expect [1.0, 0.95, 0.9, 0.85, 0.8, 0.75, 0.7].any(step => share.is_near(step, 1e-12))
  expect_same_arrangement(diagram, full, canvas, rounding)
}

fn expect_all_rules(edit rng: random.Rng, sets: SetCount, canvas: Canvas, options: Options) {
  counts = random_counts(edit rng, sets)
  full = venn.lay_out(sets_with(counts), canvas, options)
  sizes = random_sizes(edit rng, full, canvas)
  result =
    venn.lay_out_with_captions(sets_with(counts), canvas, subject => sizes.get(subject), options)
  expect_caption_rules(result, sizes, canvas)
  expect_rules_of(result.diagram, counts, canvas, options)
  expect_shrunk_from(result.diagram, full, canvas, 1e-14 * max(canvas.width, canvas.height))
  expect result
    == venn.lay_out_with_captions(sets_with(counts), canvas, subject => sizes.get(subject), options)
}

test "the rules hold for up to six sets, with any captions and options" (
  seed: u32,
  setting: Setting,
) {
  var rng = random.new(seed)
  expect_all_rules(edit rng, SetCount(1 + rng.below(6)), setting.canvas(), setting.options())
}

test "the rules hold for captions on canvases with few digits to spare" (seed: u32) {
  canvas = each(awkward_canvases)
  var rng = random.new(seed)
  expect_all_rules(edit rng, 4, canvas, Options { min_width: 0.0 })
}

test "the rules hold for the smallest and largest boxes" {
  sets = sets_with([0, 50, 0, 30, 20, 1, 0, 1])
  width = each(F64.from_bits(1), 1e-20, 580.0, F64.max_value())
  size = Extent { width, height: each(F64.from_bits(1), 16.0, 380.0, F64.max_value()) }
  result = with_every_caption(sets, padded_screen, _ => size)
  expect subjects_of(result.diagram) == subjects_of(venn.lay_out(sets, padded_screen))
}

test "a lone callout is about as near as any place on a grid, and is left out only if none is free" (
  seed: u32,
) {
  var rng = random.new(seed)
  var counts = List.filled(16, 0)
  for home in random_homes(edit rng, 4) { counts[home] = 1 + rng.below(1000) }
  canvas = Canvas { width: 400.0, height: 300.0 }
  size = Extent { width: 20.0 + 200.0 * rng.float(), height: 5.0 + 100.0 * rng.float().powi(2) }
  full = venn.lay_out(sets_with(counts), canvas)
  subjects = subjects_of(full)
  wanted = subjects[rng.below(subjects.size)]
  Captioned { diagram, captions } = venn.lay_out_with_captions(
    sets_with(counts),
    canvas,
    subject => if subject == wanted { size } else { none },
  )

  // The search may miss room with less than one of its steps to spare.
  step = canvas.height / 64.0
  for spot in 0..2601 {
    left = (canvas.width - size.width) * F64(spot % 51) / 50.0
    top = (canvas.height - size.height) * F64(spot / 51) / 50.0
    box = Rect { left, top, width: size.width, height: size.height }
    if diagram != full or captions[0].placement is :left_out(:no_room) {
      expect clearance(full, [], box) < step
    }

    if captions[0].placement is :callout(_, line) and clearance(diagram, [], box) >= step {
      corner = vec2(left, top)
      nearest = line.to.max(corner).min(corner + vec2(size.width, size.height))
      detour = 2.0 * min(size.width, size.height)
      expect (line.to - line.from).length() <= (line.to - nearest).length() + detour + step
    }
  }
}
