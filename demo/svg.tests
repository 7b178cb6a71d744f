import venn { Sets }

fn svg_of(sets: Sets) -> Text {
  canvas = Canvas { width: 600.0, height: 400.0 }
  draw(venn.lay_out_with_captions(sets, canvas, subject => caption_size(subject)), canvas).xml()
}

test "a set's name is escaped" {
  svg = svg_of(Sets.from_counts([(["<R&D>"], 1200)]))
  expect svg.contains(`<circle cx="300.00" cy="200.00" r="200.00"`)
  expect svg.contains(">&lt;R&amp;D&gt;</text>") and svg.contains(">1,200</text>")
}

test "each set is named once, with a line if it has no items of its own" {
  svg = svg_of(Sets.from_items([("a", [1, 2]), ("b", [1]), ("c", [2])]))
  expect svg.count(">{each("a", "b", "c")}</text>") == 1 and svg.count("<line") == 3
  expect svg.contains(`height="400"`) and not svg.contains("Left out")
}

test "a count is red only if its region is drawn wrong" {
  svg = svg_of(Sets.from_items([("a", [1, 4, 5, 7]), ("b", [2, 4, 6, 7]), ("c", [3, 5, 6, 7])]))
  expect svg.contains(`fill="#b00020">1<`) and svg.contains(`fill="black">a<`)
  expect not svg_of(Sets.from_counts([(["a"], 1)])).contains("#b00020")
}

test "what's left out is listed below the picture" {
  long = "b".repeat(80)
  svg = svg_of(Sets.from_counts([(["a"], 1_000_000), ([long], 999_999), (["a", long], 999_999)]))
  expect svg.contains("y=\"413.90\" text-anchor=\"start\">Left out the name of {long}: no room<")
  expect svg.contains(`y="431.90" text-anchor="start">Left out the count of a only (1): can`)
  expect svg.contains(`height="436"`)
}
