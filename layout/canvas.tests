import math { pi }

test "one set fills the canvas, less its padding" {
  picture =
    draw(Sets.from_counts([(["a"], 7)]), Canvas { width: 300.0, height: 100.0, padding: 10.0 })
  expect picture.discs[0].center == vec2(150.0, 50.0)
    and picture.discs[0].radius.is_near(40.0, 1e-6)
  expect picture.area_per_item().is_near(pi * 1600.0 / 7.0, 1e-4)
}

test "equal sets get the same disc, and an empty one takes no room" {
  sets = Sets.from_items([("a", [1, 2]), ("empty", []), ("b", [2, 1])])
  discs = draw(sets, Canvas { width: 100.0, height: 100.0 }).discs
  expect discs[0] == discs[2] and discs[0].radius.is_near(50.0, 1e-6) and discs[1].radius == 0.0
}

test "the order of the items doesn't change the picture" {
  canvas = Canvas { width: 600.0, height: 400.0 }
  lists: List<(Text, List<Int>)> = [
    ("a", [1, 2, 3, 4]),
    ("b", [3, 4, 5]),
    ("c", [1, 4, 6]),
    ("d", [2, 5, 6, 7]),
    ("e", [8]),
  ]
  backward = lists.map(((name, items)) => (copy name, items.reversed()))
  expect draw(Sets.from_items(lists), canvas) == draw(Sets.from_items(backward), canvas)
}

test "a canvas needs room to draw in" {
  bad = each(0.0, -1.0, 1e-5, 1e101, F64.nan(), F64.infinity())
  expect not Canvas { width: bad, height: 100.0 }.is_usable()
  expect not Canvas { width: 100.0, height: bad }.is_usable()
  padding = each(-1.0, 50.0, F64.nan(), F64.infinity())
  expect not Canvas { width: 200.0, height: 100.0, padding }.is_usable()
}

test "a canvas is usable up to each limit, and not just beyond it" {
  (factor, is_usable) = each((1.0, true), (1.000_001, false))
  expect Canvas { width: 1e100 * factor, height: 1e100 }.is_usable() == is_usable
  expect Canvas { width: 1e100, height: 1e100 * factor }.is_usable() == is_usable
  expect Canvas { width: 1e-100 / factor, height: 1e-100 }.is_usable() == is_usable
  expect Canvas { width: 1e-100, height: 1e-100 / factor }.is_usable() == is_usable
  expect Canvas { width: 1e6 * factor, height: 3.0, padding: 1.0 }.is_usable() == is_usable
}
