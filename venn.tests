const screen = Canvas { width: 600.0, height: 400.0 }

fn faults_of(diagram: Diagram) -> List<(Text, Fault?)> {
  diagram.wrong_regions().map(region => (region.sets.join(""), region.fault))
}

test "two sets are drawn exactly" {
  sets = Sets.from_counts([(["tea"], 120), (["coffee"], 200), (["tea", "coffee"], 45)])
  diagram = lay_out(sets, screen, Options { tolerance: 1e-9 })
  expect diagram.circles.map(circle => circle.name) == ["tea", "coffee"]
  expect diagram.regions.map(region => "{region}") == [
    "tea only: wanted 75, drawn 75.0",
    "coffee only: wanted 155, drawn 155.0",
    "tea & coffee only: wanted 45, drawn 45.0",
  ]
}

test "a set that's made of two others has to be drawn with room of its own" {
  sets = Sets.from_items([("a", [1, 2]), ("b", [1]), ("c", [2])])
  expect faults_of(lay_out(sets, screen)).has(("a", :drawn_though_empty))
}

test "four circles can't show all fifteen regions" {
  lists = List.filled_by(4, i => ("{i}", List.filled_by(16, n => n).filter(n => (n >> i) % 2 == 1)))
  missing =
    lay_out(Sets.from_items(lists), screen).regions.filter(region => region.fault == :missing)
  expect missing.size >= 2 and missing.all(region => region.wanted == 1 and region.label is none)
}

test "a region that's to scale but too thin to see is missing" {
  sets = Sets.from_counts([(["a"], 1_000_000), (["b"], 999_999), (["a", "b"], 999_999)])
  expect faults_of(lay_out(sets, screen)) == [("a", :missing)]
  expect faults_of(lay_out(sets, screen, Options { min_width: 0.0 })).is_empty()
}

test "the tolerance decides which sizes are wrong" {
  sets = Sets.from_items([("a", [1, 4, 5, 7]), ("b", [2, 4, 6, 7]), ("c", [3, 5, 6, 7])])
  expect faults_of(lay_out(sets, screen)).has(("abc", :wrong_size))
  expect faults_of(lay_out(sets, screen, Options { tolerance: 2.0 })).is_empty()
}

test "no items make an empty picture" {
  expect lay_out(Sets.from_counts([]), screen)
    == Diagram { circles: [], regions: [], area_per_item: 0.0 }
  diagram = lay_out(Sets.from_counts([(["a"], 0)]), screen)
  expect diagram.circles == [Circle { name: "a", x: 300.0, y: 200.0, radius: 0.0 }]
  expect diagram.regions.is_empty()
}

test "a bad canvas or option is refused" {
  sets = Sets.from_counts([(["a"], 1)])
  bad = each(-1.0, F64.nan())
  expect lay_out(sets, Canvas { width: bad, height: 1.0 }) fails :bad_canvas
  expect lay_out(sets, screen, Options { tolerance: bad }) fails :bad_tolerance
  expect lay_out(sets, screen, Options { min_width: bad }) fails :bad_min_width
}
