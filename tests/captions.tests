// Tries captions on small examples, as a user would ask for them.

import random
import vectors { vec2 }
import venn { BadCaptionSize, Canvas, Captioned, Extent, Line, Options, Rect, Sets, Subject }
import ./helpers/canvases { padded_screen, page, square }
import ./helpers/caption_examples {
  all_and_staff, ends_on_rim, has_radii, is_below_label, line_of, sized, summary, tea,
  with_staff_name,
}

fn captioned(
  sets: Sets,
  canvas: Canvas,
  name: Extent?,
  count: Extent?,
  options: Options = Options {},
) -> Captioned {
  venn.lay_out_with_captions(
    sets,
    canvas,
    subject => if subject is :name(_) { name } else { count },
    options,
  )
}

test "a name is stacked above its count" {
  result = captioned(tea(), square, sized(40.0), sized(30.0))
  expect result.captions.map(caption => caption.subject) == [:name("tea"), :count(["tea"], 100)]
  expect is_below_label(result, 0, -8.0) and is_below_label(result, 1, 8.0)
  expect result.diagram == venn.lay_out(tea(), square)
}

test "it's the rectangle around a name and its count that's centered" {
  result = captioned(tea(), square, sized(40.0, 30.0), sized(90.0, 10.0))
  expect is_below_label(result, 0, -5.0) and is_below_label(result, 1, 15.0)
}

test "a name or a count that's alone is centered on the label point" {
  expect is_below_label(captioned(tea(), square, sized(40.0), none), 0, 0.0)
  expect is_below_label(captioned(tea(), square, none, sized(30.0)), 0, 0.0)
}

test "two sets have room for all five captions" {
  sets = Sets.from_counts([(["tea"], 120), (["coffee"], 200), (["tea", "coffee"], 45)])
  result = captioned(sets, padded_screen, sized(60.0), sized(30.0))
  expect summary(result) == ["tea inside", "coffee inside", "75 inside", "155 inside", "45 inside"]
  expect result.diagram == venn.lay_out(sets, padded_screen)
}

fn with_staff() -> Sets {
  Sets.from_counts([
    (["web"], 100_000),
    (["print"], 80_000),
    (["staff"], 100),
    (["web", "staff"], 30),
    (["print", "staff"], 30),
  ])
}

test "a small set's name and counts are called out" {
  result = captioned(with_staff(), page, sized(60.0), sized(50.0))
  expect summary(result) == [
    "web inside",
    "print inside",
    "staff called out",
    "99970 inside",
    "79970 inside",
    "40 called out",
    "30 called out",
    "30 called out",
  ]
  expect result.diagram == venn.lay_out(with_staff(), page) and ends_on_rim(result, 2, 2)
  for region in 2..5 {
    label = result.diagram.regions[region].label else panic("it can be seen")
    expect line_of(result, 3 + region).to == vec2(label.x, label.y)
  }
}

test "equal sets have separate callouts to their rim, and an empty set has none" {
  sets = Sets.from_counts([(["a"], 50), (["b"], 50), (["a", "b"], 50), (["c"], 0)])
  result = captioned(sets, padded_screen, sized(60.0), sized(30.0))
  expect summary(result) == ["a called out", "b called out", "50 inside"]
  expect ends_on_rim(result, 0, 0) and ends_on_rim(result, 1, 1)
  expect line_of(result, 0).to != line_of(result, 1).to

  // There's room for each box to stand a quarter of its height away.
  expect line_of(result, each(0, 1)).length().is_near(4.0, 1e-6)
}

test "a name stays out of a region that's drawn though empty, however much room it has" {
  sets = Sets.from_items([("a", [1, 2]), ("b", [1]), ("c", [2])])
  result = captioned(sets, padded_screen, sized(16.0), none)
  own = result.diagram.regions[0]
  expect own.sets == ["a"] and own.wanted == 0 and own.label is some(label) and label.room > 16.0
  expect summary(result)[0] == "a called out"
}

test "a name's line doesn't end beside another rim" {
  // Four sets that overlap every way, of which some have a crossing at the side of their rim.
  var rng = random.new(u32(each(0..40)))
  lists =
    List.filled_by(4, i => ("{i}", List.filled_by(100 + rng.below(300), _ => Int(rng.below(600)))))
  result = captioned(Sets.from_items(lists), page, sized(150.0), none)
  for i, caption in result.captions {
    :callout(_, line) = caption.placement else continue
    for j, other in result.diagram.circles {
      expect i == j or ((line.to - vec2(other.x, other.y)).length() - other.radius).abs() > 8.0
    }
  }
}

test "of four sets that overlap every way, only the missing regions' counts are left out" {
  lists =
    List.filled_by(4, i => ("{i}", List.filled_by(1600, n => n).filter(n => (n >> i) % 2 == 1)))
  result = captioned(Sets.from_items(lists), page, sized(60.0), sized(30.0))
  expect result.captions.size == 19
  expect result.captions[..4].all(caption => caption.placement is not :left_out(_))
  regions = result.diagram.regions
  for i, caption in result.captions[4..] {
    expect caption.subject == :count(regions[i].sets, 100)
    expect caption.placement is not :left_out(:no_room)
    expect (caption.placement is :left_out(:cant_be_seen)) == (regions[i].fault == :missing)
  }

  expect regions.count(region => region.fault == :missing) >= 2
}

test "if a name and its count don't fit together, it's the name that's called out" {
  // Either would fit alone in the first case, and only the name in the second.
  (count, expected) =
    each((sized(30.0, 370.0), "100 inside"), (sized(100.0, 375.0), "100 called out"))
  result = captioned(tea(), Canvas { ..padded_screen, width: 700.0 }, sized(40.0), count)
  expect summary(result) == ["tea called out", expected]
}

test "the picture shrinks to make room" {
  result = with_staff_name(sized(200.0, 32.0))
  expect summary(result) == ["staff called out"] and ends_on_rim(result, 0, 1)
  expect has_radii(result, 160.0, 16.0)
  full = venn.lay_out(all_and_staff(), square)
  expect (result.diagram.area_per_item / full.area_per_item).is_near(0.64, 1e-12)
}

test "it shrinks no further than it has to, even if the box then touches the circle" {
  // Each step of 5% leaves another 10 units above the large circle.
  steps = F64(each(1..=6))
  result = with_staff_name(sized(each(200.0, 400.0), 10.0 * steps - each(0.0, 9.9)))
  expect summary(result) == ["staff called out"]
  expect has_radii(result, 200.0 - 10.0 * steps, 20.0 - steps)
}

test "it doesn't shrink if even 70% wouldn't make room" {
  result = with_staff_name(sized(200.0, each(60.1, 70.0)))
  expect summary(result) == ["staff no room"] and has_radii(result, 200.0, 20.0)
  expect result.diagram == venn.lay_out(all_and_staff(), square)
}

test "a region that shrinking makes too thin to see is missing" {
  options = Options { min_width: 35.0 }
  expect venn.lay_out(all_and_staff(), square, options).wrong_regions() == []
  wrong = with_staff_name(sized(200.0, 32.0), options).diagram.wrong_regions()
  expect wrong.map(region => "{region}") == ["all & staff only: wanted 10, drawn 10.0 (missing)"]
}

// The largest circle leaves a strip of 20 on either side, each of which holds one caption.
// Shrinking to 70% only widens them to 35.
fn in_two_strips(sets: Sets, is_wanted: pure fn(Subject) -> Bool) -> List<Text> {
  summary(
    venn.lay_out_with_captions(
      sets,
      Canvas { width: 140.0, height: 100.0 },
      subject => if is_wanted(subject) { sized(19.0, 100.0) } else { none },
    )
  )
}

test "names get room first, and then counts, largest first, with ties in the regions' order" {
  equal = Sets.from_items([("c", [1]), ("a", [1]), ("b", [1])])
  expect in_two_strips(equal, _ => true)
    == ["c called out", "a called out", "b no room", "1 no room"]

  // These are nested, with regions of 5, 5 and 9 items from the outside in.
  nested = Sets.from_items(
    [("a", 19), ("b", 14), ("c", 9)].map(
      ((name, size)) => (Text(name), List.filled_by(size, i => i))
    )
  )
  expect in_two_strips(nested, subject => subject is :count(_, _))
    == ["5 called out", "5 no room", "9 called out"]
  expect in_two_strips(nested, subject => subject is :count(_, _) | :name("c"))
    == ["c called out", "5 no room", "5 no room", "9 called out"]
}

test "a name that's far too large is left out, and its count is inside alone" {
  result = captioned(tea(), square, sized(each(5000.0, F64.max_value())), sized(30.0))
  expect summary(result) == ["tea no room", "100 inside"] and is_below_label(result, 1, 0.0)
}

test "the count of a region that's too thin to see is left out" {
  sets = Sets.from_counts([(["a"], 1_000_000), (["b"], 999_999), (["a", "b"], 999_999)])
  expect summary(captioned(sets, padded_screen, none, sized(30.0)))
    == ["1 can't be seen", "999999 inside"]
}

test "a set keeps its name when its only region can't be seen" {
  result = captioned(tea(), square, sized(40.0), sized(30.0), Options { min_width: 500.0 })
  expect result.diagram.circles[0].radius.is_near(200.0, 1e-6)
  expect result.diagram.regions.map(region => region.fault) == [:missing]
  expect summary(result) == ["tea called out", "100 can't be seen"] and ends_on_rim(result, 0, 0)
}

test "asking for no captions gives the plain diagram" {
  sets = Sets.from_items([("a", [1, 2]), ("b", [1]), ("c", [2])])
  options = Options { tolerance: 0.5, min_width: 3.0 }
  expect venn.lay_out_with_captions(sets, padded_screen, _ => none, options)
    == Captioned { diagram: venn.lay_out(sets, padded_screen, options), captions: [] }
}

test "sets with no items have no captions" {
  sets = each(Sets.from_counts([]), Sets.from_counts([(["a"], 0)]))
  expect captioned(sets, padded_screen, sized(60.0), sized(30.0)).captions == []
}

test "a width or a height that isn't finite and above 0 is refused" {
  bad = each(0.0, -1.0, F64.infinity(), F64.nan())
  size = each(sized(bad), sized(30.0, bad))
  expect captioned(tea(), square, size, sized(30.0)) fails BadCaptionSize { subject: :name("tea") }
  expect captioned(tea(), square, sized(40.0), size) fails BadCaptionSize {
    subject: :count(_, 100),
  }
}

test "a refusal says which caption has the bad size" {
  expect "{BadCaptionSize { subject: :count(["a", "b"], 5) }}"
    == "the count of a & b only needs a width and a height that are finite and above 0"
}

test "a bad canvas or option is refused with captions too" {
  expect captioned(tea(), Canvas { width: -1.0, height: 1.0 }, none, none) fails :bad_canvas
  expect venn.lay_out_with_captions(tea(), square, _ => none, Options {
    tolerance: -1.0,
  }) fails :bad_tolerance

  expect venn.lay_out_with_captions(tea(), square, _ => none, Options {
    min_width: -1.0,
  }) fails :bad_min_width
}

test "of several bad things, a size is refused first, then the canvas, and then each option" {
  var name = sized(0.0), canvas = Canvas { ..square, width: -1.0 }
  var options = Options { tolerance: -1.0, min_width: -1.0, area_per_item: 0.0 }
  expect captioned(tea(), canvas, name, none, options) fails BadCaptionSize {
    subject: :name("tea"),
  }

  name = sized(40.0)
  expect captioned(tea(), canvas, name, none, options) fails :bad_canvas
  canvas = square
  expect captioned(tea(), canvas, name, none, options) fails :bad_tolerance
  options.tolerance = 0.05
  expect captioned(tea(), canvas, name, none, options) fails :bad_min_width
  options.min_width = none
  expect captioned(tea(), canvas, name, none, options) fails :bad_area_per_item
  options.area_per_item = none
  expect captioned(tea(), canvas, name, none, options) succeeds
}
