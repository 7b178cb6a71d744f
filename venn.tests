import ./tests/helpers/canvases { screen }

fn faults_of(diagram: Diagram) -> List<(Text, Fault?)> {
  diagram.wrong_regions().map(region => (region.sets.join(""), region.fault))
}

test "two sets are drawn exactly" {
  sets = Sets.from_counts([(["tea"], 120), (["coffee"], 200), (["tea", "coffee"], 45)])
  diagram = lay_out(sets, screen, Options { tolerance: 1e-9 })
  expect diagram.circles.map(circle => circle.name) == ["tea", "coffee"]
  expect diagram.regions.map(region => "{region}") == [
    "tea only: wanted 75, drawn 75.0",
    "coffee only: wanted 155, drawn 155.0",
    "tea & coffee only: wanted 45, drawn 45.0",
  ]
}

test "a small set is drawn across both of the large ones that it overlaps" {
  sets = Sets.from_counts([
    (["web"], 100_000),
    (["print"], 80_000),
    (["staff"], 100),
    (["web", "staff"], 30),
    (["print", "staff"], 30),
  ])

  expect faults_of(lay_out(sets, screen)) == []
}

test "a set isn't drawn far from those that it overlaps, even if circles can't show them all" {
  sets = Sets.from_counts([
    (["a"], 955),
    (["b"], 7),
    (["c"], 790),
    (["d"], 9),
    (["e"], 788),
    (["f"], 5),
    (["a", "c"], 5),
    (["a", "e"], 6),
    (["a", "f"], 5),
    (["b", "e"], 7),
    (["c", "d"], 9),
    (["c", "e"], 775),
    (["c", "f"], 5),
    (["a", "c", "f"], 5),
  ])

  [a, _, c, d, ..] = lay_out(sets, screen).circles else panic("there are six")
  expect (d.x - c.x).hypot(d.y - c.y) < d.radius + c.radius
  expect (a.x - c.x).hypot(a.y - c.y) < a.radius + c.radius
}

test "a set that's made of two others has to be drawn with room of its own" {
  sets = Sets.from_items([("a", [1, 2]), ("b", [1]), ("c", [2])])
  expect faults_of(lay_out(sets, screen)).has(("a", :drawn_though_empty))
}

test "four circles can't show all fifteen regions" {
  lists = List.filled_by(4, i => ("{i}", List.filled_by(16, n => n).filter(n => (n >> i) % 2 == 1)))
  missing =
    lay_out(Sets.from_items(lists), screen).regions.filter(region => region.fault == :missing)
  expect missing.size >= 2 and missing.all(region => region.wanted == 1 and region.label is none)
}

test "a region that's to scale but too thin to see is missing" {
  sets = Sets.from_counts([(["a"], 1_000_000), (["b"], 999_999), (["a", "b"], 999_999)])
  expect faults_of(lay_out(sets, screen)) == [("a", :missing)]
  expect faults_of(lay_out(sets, screen, Options { min_width: 0.0 })).is_empty()
}

test "the tolerance decides which sizes are wrong" {
  sets = Sets.from_items([("a", [1, 4, 5, 7]), ("b", [2, 4, 6, 7]), ("c", [3, 5, 6, 7])])
  expect faults_of(lay_out(sets, screen)).has(("abc", :wrong_size))
  expect faults_of(lay_out(sets, screen, Options { tolerance: 2.0 })).is_empty()
}

test "by default, a region has to be a thousandth of the canvas's shorter side wide" {
  canvas = each(screen, Canvas { width: 40.0, height: 90.0, padding: 10.0 })
  short_side = min(canvas.width, canvas.height)

  // The large set fills the canvas, and the other is a speck inside it, of about this diameter.
  (share, is_seen) = each((0.000_999, false), (0.001_001, true))
  diameter = share * short_side / (short_side - 2.0 * canvas.padding)
  speck = (1e12 * diameter * diameter).round().to_int() else panic("the speck is small")
  sets = Sets.from_counts([(["a"], 10.pow(12)), (["b"], speck), (["a", "b"], speck)])
  expect faults_of(lay_out(sets, canvas)) == if is_seen { [] } else { [("ab", :missing)] }
}

test "by default, a region may be off by 5%" {
  expect Options {}.tolerance == 0.05

  // How well circles fit depends on what all three sets share, so the errors pass through 5%.
  var errors = List<F64>()
  for all in 100..200 {
    ones = ["a", "b", "c"].map(name => (List<Text>.filled(1, name), 600 + all))
    twos: List<(List<Text>, Int)> = [
      (["a", "b"], 100 + all),
      (["a", "c"], 100 + all),
      (["b", "c"], 100 + all),
    ]
    for region in lay_out(
      Sets.from_counts(ones + twos + [(["a", "b", "c"], all)]),
      screen,
    ).regions {
      error = (region.drawn / F64(region.wanted) - 1.0).abs()
      expect (region.fault == :wrong_size) == (error > 0.05)
      errors.push(error)
    }
  }

  expect errors.any(error => 0.049 < error < 0.05) and errors.any(error => 0.05 < error < 0.051)
}

fn circles_of(diagram: Diagram) -> List<Text> {
  diagram.circles.map(circle => {
    "{circle.name} at {circle.x.to_fixed(2)}, {circle.y.to_fixed(2)}, r {circle.radius.to_fixed(2)}"
  })
}

test "a picture stands only if that makes it a tenth larger" {
  sets = Sets.from_counts([(["tea"], 120), (["coffee"], 200), (["tea", "coffee"], 45)])
  expect circles_of(lay_out(sets, Canvas { width: 400.0, height: 436.0 }))
    == ["tea at 109.48, 218.00, r 109.48", "coffee at 258.66, 218.00, r 141.34"]
  expect circles_of(lay_out(sets, Canvas { width: 400.0, height: 444.0 }))
    == ["tea at 200.00, 121.52, r 121.52", "coffee at 200.00, 287.11, r 156.89"]
}

test "the tallest cluster comes first, even if it's listed last" {
  sets = Sets.from_counts([(["a"], 100), (["b"], 400)])
  expect circles_of(lay_out(sets, Canvas { width: 250.0, height: 345.0, padding: 11.25 }))
    == ["a at 125.00, 283.75, r 50.00", "b at 125.00, 111.25, r 100.00"]
}

test "no items make an empty picture" {
  expect lay_out(Sets.from_counts([]), screen)
    == Diagram { circles: [], regions: [], area_per_item: 0.0 }
  diagram = lay_out(Sets.from_counts([(["a"], 0)]), screen)
  expect diagram.circles == [Circle { name: "a", x: 300.0, y: 200.0, radius: 0.0 }]
  expect diagram.regions.is_empty()
}

test "a bad canvas or option is refused" {
  sets = Sets.from_counts([(["a"], 1)])
  bad = each(-1.0, F64.nan())
  expect lay_out(sets, Canvas { width: bad, height: 1.0 }) fails :bad_canvas
  expect lay_out(sets, screen, Options { tolerance: bad }) fails :bad_tolerance
  expect lay_out(sets, screen, Options { min_width: bad }) fails :bad_min_width
}
