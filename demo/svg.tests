import venn { Sets }

fn svg_of(sets: Sets) -> Text {
  canvas = Canvas { width: 600.0, height: 400.0 }
  draw(venn.lay_out(sets, canvas), canvas).xml()
}

test "a set's name is escaped" {
  svg = svg_of(Sets.from_counts([(["<R&D>"], 1200)]))
  expect svg.contains(`<circle cx="300.00" cy="200.00" r="200.00"`)
  expect svg.contains(">&lt;R&amp;D&gt;</text>") and svg.contains(">1,200</text>")
}

test "each set is named once, in a region that has items" {
  sets = Sets.from_items([("a", [1, 2]), ("b", [1]), ("c", [2])])
  diagram = venn.lay_out(sets, Canvas { width: 600.0, height: 400.0 })
  named = diagram.regions.flat_map(
    region => names_to_show(diagram, region).map(name => "{name} in {region.sets.join("")}")
  )
  expect named == ["a in ab", "b in ab", "c in ac"]
}
