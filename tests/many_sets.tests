// Tries far more sets than a report would usually show.

import random
import venn { Canvas, Extent, Sets }
import ./helpers/caption_checks { with_every_caption }

const poster = Canvas { width: 800.0, height: 600.0 }

// Each set has ten numbers in a row, and starts this far after the one before it.
fn runs(count: Size, stride: Int) -> Sets {
  Sets.from_items(List.filled_by(count, i => ("set {i}", List.filled_by(10, n => i * stride + n))))
}

test "a long chain is drawn right" {
  diagram = venn.lay_out(runs(60, 8), poster)
  expect diagram.regions.size == 119 and diagram.wrong_regions().is_empty()
}

test "hundreds of unrelated sets are drawn right, and cover half of the canvas" {
  diagram = venn.lay_out(runs(300, 10), poster)
  expect diagram.regions.size == 300 and diagram.wrong_regions().is_empty()
  expect 3000.0 * diagram.area_per_item > poster.width * poster.height / 2.0
}

test "when twelve sets overlap every way, all that circles can't show is reported" {
  var rng = random.new(1)
  lists = List.filled_by(12, i => ("set {i}", List.filled_by(2000, _ => Int(rng.below(4000)))))
  regions = venn.lay_out(Sets.from_items(lists), poster).regions
  expect regions.sum(region => region.wanted) == Set.of(lists.flat_map(set => copy set.1)).size

  // n circles cut at most n(n - 1) + 1 regions out of the plane.
  expect regions.count(region => region.fault != :missing) <= 12 * 11 + 1
}

test "captions keep their rules among many sets, with room to spare or far too little" {
  (sets, width, is_crowded) = each((runs(300, 10), 8.0, false), (runs(20, 8), 300.0, true))
  size = Extent { width, height: width / 4.0 }
  result = with_every_caption(sets, poster, _ => size)
  expect result.captions.any(caption => caption.placement is :left_out(_)) == is_crowded
}
