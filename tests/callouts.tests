// Tries examples in which a callout could be mistaken for what's around it.

import vectors { vec2 }
import venn { Canvas, Captioned, Options, Sets }
import ./helpers/canvases { padded_screen, padded_square, page }
import ./helpers/caption_checks { box_of, with_ordinary_captions }
import ./helpers/combinations { sets_with }
import ./helpers/distances

fn placed_count(result: Captioned) -> Int { result.captions.filter_map(box_of).size }

test "the lines to nested sets are apart, from each other and from the other boxes" {
  sets = Sets.from_counts([
    (["all"], 220),
    (["buyers"], 20),
    (["members"], 10),
    (["print"], 500),
    (["all", "buyers"], 20),
    (["all", "members"], 10),
    (["buyers", "members"], 10),
    (["all", "buyers", "members"], 10),
  ])
  options = each(Options {}, Options { area_per_item: 300.0 })
  result = with_ordinary_captions(sets, page, options)
  expect placed_count(result) == 8 and result.diagram == venn.lay_out(sets, page, options)
  for caption in result.captions {
    :callout(_, line) = caption.placement else continue
    for other in result.captions.filter(other => other != caption) {
      if other.placement is :callout(_, other_line) {
        expect distances.to_line(line, other_line) >= 2.0 - 1e-9
      }

      expect box_of(other) is some(box) and distances.to_edge(line, box) >= 2.0 - 1e-9
    }
  }
}

test "no line strikes through the label point of a region that's drawn though empty" {
  // b and c have 1,000 items of their own, and the 10 of a.
  result = with_ordinary_captions(sets_with([0, 0, 1000, 0, 1000, 0, 0, 10]), page)
  regions = result.diagram.regions
  expect placed_count(result) == 6
  expect regions.any(
    region => region.sets == ["b", "c"] and region.wanted == 0 and region.label is not none
  )
  for caption in result.captions {
    :callout(_, line) = caption.placement else continue
    for region in regions.filter(region => caption.subject != :count(region.sets, region.wanted)) {
      label = region.label else continue
      expect distances.to_point(line, vec2(label.x, label.y)) >= 2.0 - 1e-9
    }
  }
}

test "a name beside two circles has a line that can be seen" {
  sets = Sets.from_counts([
    (["a"], 70),
    (["b"], 30_000),
    (["c"], 100),
    (["a", "b"], 10),
    (["b", "c"], 20),
  ])
  result = with_ordinary_captions(sets, padded_screen)
  expect placed_count(result) == 8
  set = each(0, 2)
  :callout(box, line) = result.captions[set].placement else panic("it's too large to be inside")
  for other, circle in result.diagram.circles {
    expect other == set or max(line.length(), distances.box_to_circle(box, circle)) >= 4.0 - 1e-9
  }
}

test "a box gets its gap from the circles, even if only a small pocket has room for that" {
  sets = Sets.from_counts([
    (["a"], 243),
    (["b"], 328),
    (["c"], 1330),
    (["a", "b"], 22),
    (["a", "c"], 90),
    (["b", "c"], 122),
    (["a", "b", "c"], 9),
  ])
  result = with_ordinary_captions(sets, padded_square)
  expect placed_count(result) == 10 and result.captions[6].subject == :count(["a", "b"], 13)
  box = box_of(result.captions[6]) else panic("they're all placed")
  for circle in result.diagram.circles { expect distances.box_to_circle(box, circle) >= 4.0 - 1e-9 }
}

test "a name gets its gap, even if its line has to end near another rim" {
  sets = Sets.from_counts([
    (["a"], 40),
    (["b"], 21_000),
    (["c"], 60),
    (["a", "b"], 10),
    (["b", "c"], 20),
  ])
  result = with_ordinary_captions(sets, padded_screen)
  box = box_of(result.captions[each(0, 2)]) else panic("there's room for the names")
  for circle in result.diagram.circles { expect distances.box_to_circle(box, circle) >= 4.0 - 1e-9 }
}
