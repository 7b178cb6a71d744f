// Tries a chosen scale on small examples, as a user would ask for it.

import math { pi }
import venn { Canvas, Diagram, LayoutError, Options, Sets }
import ./helpers/canvases { padded_screen, page, square }
import ./helpers/caption_examples {
  ends_on_rim, has_radii, is_below_label, sized, summary, tea, with_staff_name,
}

fn at(area_per_item: F64) -> Options { Options { area_per_item } }

fn drinks(coffee: Int) -> Sets {
  Sets.from_counts([(["tea"], 120), (["coffee"], coffee), (["tea", "coffee"], 45)])
}

fn has_circle(diagram: Diagram, set: Int, x: F64, y: F64, radius: F64) -> Bool {
  circle = diagram.circles[set]
  circle.x.is_near(x, 1e-9) and circle.y.is_near(y, 1e-9) and circle.radius.is_near(radius, 1e-9)
}

test "a circle's size comes from its set and the scale, whatever the canvas" {
  options = at(100.0 * pi)
  expect has_circle(venn.lay_out(tea(), square, options), 0, 200.0, 200.0, 100.0)
  expect has_circle(venn.lay_out(tea(), page, options), 0, 400.0, 250.0, 100.0)
  fewer = Sets.from_counts([(["tea"], 25)])
  expect has_circle(venn.lay_out(fewer, square, options), 0, 200.0, 200.0, 50.0)
}

test "two sets are drawn exactly at a chosen scale" {
  diagram = venn.lay_out(drinks(200), padded_screen, at(100.0))
  expect diagram.circles.map(circle => "{circle.x.to_fixed(1)}, {circle.y.to_fixed(1)}")
    == ["248.9, 200.0", "333.1, 200.0"]
  expect diagram.regions.map(region => region.drawn.to_fixed(3)) == ["75.000", "155.000", "45.000"]
  expect diagram.wrong_regions() == []
}

test "tea keeps its size when coffee grows" {
  (coffee, radius) = each((200, "79.79"), (400, "112.84"))
  diagram = venn.lay_out(drinks(coffee), padded_screen, at(100.0))
  expect diagram.circles.map(circle => circle.radius.to_fixed(2)) == ["61.80", radius]
  expect diagram.area_per_item == 100.0
}

test "unrelated sets keep their arrangement, and an empty one stays in the middle" {
  sets = Sets.from_counts([(["a"], 400), (["b"], 100), (["c"], 0)])
  diagram = venn.lay_out(sets, padded_screen, at(25.0 * pi))
  expect has_circle(diagram, 0, 238.75, 200.0, 100.0)
  expect has_circle(diagram, 1, 411.25, 200.0, 50.0)
  expect has_circle(diagram, 2, 300.0, 200.0, 0.0)
}

test "with no items, the area per item is 0 at any scale" {
  options = at(each(25.0 * pi, F64.from_bits(1), F64.max_value()))
  diagram = venn.lay_out(Sets.from_counts([(["c"], 0)]), padded_screen, options)
  expect has_circle(diagram, 0, 300.0, 200.0, 0.0) and diagram.area_per_item == 0.0
  expect venn.lay_out(Sets.from_counts([]), padded_screen, options).area_per_item == 0.0
}

test "the width at which a region can be seen doesn't change with the scale" {
  sets = Sets.from_counts([(["a"], 10_000), (["b"], 1)])
  seen = venn.lay_out_with_captions(sets, page, counts_only, at(1.0))
  expect seen.diagram.circles[1].radius.to_fixed(3) == "0.564"
  expect seen.diagram.wrong_regions() == [] and summary(seen)[1] == "1 called out"

  hidden = venn.lay_out_with_captions(sets, page, counts_only, at(0.1))
  expect hidden.diagram.circles[1].radius.to_fixed(3) == "0.178"
  expect hidden.diagram.regions[1].fault == :missing and summary(hidden)[1] == "1 can't be seen"
}

fn counts_only(subject: venn.Subject) -> venn.Extent? {
  if subject is :name(_) { none } else { sized(50.0) }
}

test "at a chosen scale, the picture doesn't shrink to make room" {
  name = sized(200.0, 32.0)
  large = with_staff_name(name, at(32.4 * pi))
  expect has_radii(large, 180.0, 18.0) and summary(large) == ["staff no room"]
  small = with_staff_name(name, at(22.5 * pi))
  expect has_radii(small, 150.0, 15.0) and summary(small) == ["staff called out"]
  expect has_radii(with_staff_name(name), 160.0, 16.0)
}

test "a small circle has its count inside, and its name called out" {
  result = venn.lay_out_with_captions(
    tea(),
    square,
    subject => sized(if subject is :name(_) { 40.0 } else { 30.0 }),
    at(4.0 * pi),
  )
  expect has_circle(result.diagram, 0, 200.0, 200.0, 20.0)
  expect summary(result) == ["tea called out", "100 inside"]
  expect ends_on_rim(result, 0, 0) and is_below_label(result, 1, 0.0)
}

test "an area per item that isn't finite and above 0 is refused" {
  options = at(each(0.0, -0.0, -1.0, F64.infinity(), -F64.infinity(), F64.nan()))
  sets = each(tea(), Sets.from_counts([]))
  expect venn.lay_out(sets, square, options) fails :bad_area_per_item
  expect venn.lay_out_with_captions(sets, square, counts_only, options) fails :bad_area_per_item
}

test "a scale at which the picture would leave the canvas or enter its padding is refused" {
  // The largest radius is 200 on the square, and 240 on the others.
  (canvas, largest) = each(
    (square, 400.0 * pi),
    (page, 576.0 * pi),
    (Canvas { ..page, width: 500.0, height: 800.0 }, 576.0 * pi),
  )
  options = at(each(largest * (1.0 + 1e-12), largest * 2.0, F64.max_value()))
  expect venn.lay_out(tea(), canvas, options) fails :area_per_item_too_large
  expect venn.lay_out_with_captions(
    tea(),
    canvas,
    counts_only,
    options,
  ) fails :area_per_item_too_large
}

test "a picture that just fits is drawn, whichever way it's rounded" {
  size = each(1..=200)
  one = venn.lay_out(Sets.from_counts([(["a"], size)]), square, at(40_000.0 * pi / F64(size)))
  expect has_circle(one, 0, 200.0, 200.0, 200.0) and one.circles[0].radius <= 200.0

  // Circles of 200 and 100 across have a gap of 22.5.
  sets = Sets.from_counts([(["a"], 4 * size), (["b"], size)])
  [a, b] = venn.lay_out(
    sets,
    Canvas { width: 342.5, height: 250.0, padding: 10.0 },
    at(2500.0 * pi / F64(size)),
  ).circles else panic("there are two")
  expect 10.0 <= a.x - a.radius < 10.0 + 1e-9 and 332.5 - 1e-9 < b.x + b.radius <= 332.5
}

test "the area per item that a plain diagram reports draws that diagram again" {
  sets = drinks(each(45..245))
  plain = venn.lay_out(sets, padded_screen)
  again = venn.lay_out(sets, padded_screen, at(plain.area_per_item))
  expect again.area_per_item == plain.area_per_item
  for set, circle in plain.circles {
    expect has_circle(again, set, circle.x, circle.y, circle.radius)
  }
}

test "a scale at which rounding would make unrelated circles touch is refused" {
  unrelated = Sets.from_counts([(["a"], 7), (["b"], 2)])
  expect venn.lay_out(unrelated, padded_screen, at(1e-20)).regions.size == 2
  expect venn.lay_out(unrelated, padded_screen, at(1e-30)) fails :area_per_item_too_small
  expect venn.lay_out_with_captions(
    unrelated,
    padded_screen,
    counts_only,
    at(1e-30),
  ) fails :area_per_item_too_small

  // The ends of a chain share no items, but they're in one cluster, and an empty set is in none.
  chain = Sets.from_items([("a", [1]), ("b", [1, 2]), ("c", [2]), ("empty", [])])
  expect venn.lay_out(chain, padded_screen, at(1e-40)).regions
    .all(region => region.fault is not none)
}

test "a scale at which areas would lose their digits is refused" {
  least = F64.smallest_normal()
  expect venn.lay_out(tea(), square, at(least)).regions[0].drawn.is_near(100.0, 1e-12)
  options = at(each(least.nextafter(0.0), F64.from_bits(1)))
  expect venn.lay_out(tea(), square, options) fails :area_per_item_too_small
}

test "a refusal names the option" {
  expect "{LayoutError.area_per_item_too_small}".starts_with("area_per_item is too small")
  expect "{LayoutError.area_per_item_too_large}".starts_with("area_per_item is too large")
  expect "{LayoutError.bad_area_per_item}" == "area_per_item has to be finite and above 0"
}
