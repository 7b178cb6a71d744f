# venn
This package shows at a glance how a few groups overlap, such as the audiences in a report. It sizes and positions circles so that their overlaps approximate the true overlaps of your sets, and reports every region that the picture gets wrong. It can also place each set's name and each region's count. It returns numbers for you to draw, and uses no ports.

## Laying out a diagram
Add the package to your program with `stet add DIR charts/venn`, where DIR is this folder. Then put this in src/main.stet, and run it with `stet run`.

```stet
import charts/venn { Canvas, Sets }

fn main() {
  sets = Sets.from_counts([(["tea"], 120), (["coffee"], 200), (["tea", "coffee"], 45)])
  diagram = venn.lay_out(sets, Canvas { width: 600.0, height: 400.0, padding: 10.0 })
  for circle in diagram.circles {
    Console.print("{circle.name}: {circle.x.round()}, {circle.y.round()}, r {circle.radius.round()}")
  }

  for region in diagram.regions { Console.print("{region}") }
}
```
```text
tea: 178, 200, r 147
coffee: 379, 200, r 190
tea only: wanted 75, drawn 75.0
coffee only: wanted 155, drawn 155.0
tea & coffee only: wanted 45, drawn 45.0
```

demo/ draws five audiences as SVG, with captions, lists any that were left out, and logs what the picture gets wrong. Build it with `stet build demo/main.stet -o tmp/demo`, and run `tmp/demo > tmp/audiences.svg`.

## Calls
| Call | What it does |
|-|-|
| `Sets.from_items([("tea", ["ann", "bo"]), ("coffee", ["bo"])])` | Takes the sets themselves. An item can be anything that can be a Map's key. |
| `Sets.from_counts(counts)` | Takes each set's size and each overlap's, as above. It fails with a `SetsError` if they contradict one another. |
| `venn.lay_out(sets, canvas)` | Returns a `Diagram`, with `circles`, `regions` and `area_per_item`. The origin is at the top left, and the picture is as large as fits. It fails with a `LayoutError` if the canvas or an option is bad. |
| `venn.lay_out_with_captions(sets, canvas, size_of)` | Returns a `Captioned`, with the `diagram` and its `captions`. It also fails with a `BadCaptionSize` if a width or height isn't finite and above 0. |
| `diagram.wrong_regions()` | Returns the regions that have a fault. |

A count includes the items that are in other sets too. **An overlap that you don't list is empty,** so if some items are in three sets, list that overlap as well as its three pairs.

## Regions
A region is the items that are in certain sets and in no other. Each has its `sets`, the exact number of items `wanted`, and the number that its area stands for as `drawn`. If it can be seen, its `label` has a point and the `room` around that point. Circles often can't show three or more sets truly, so look at each region's `fault`:

| Fault | When |
|-|-|
| `:missing` | It has items, but isn't drawn, or is nowhere as wide as `min_width`. |
| `:drawn_though_empty` | It has no items, but is drawn, even if it's too thin to see. |
| `:wrong_size` | It's off by more than `tolerance` of its wanted size. |

The tolerance is 5%, and `min_width` is a thousandth of the canvas's shorter side. To change them, call `venn.lay_out(sets, canvas, venn.Options { tolerance: 0.1, min_width: 2.0 })`.

## Captions
You can ask for the name of each set that has items, and the count of each region that has items. Your function gets each of those subjects, and returns its size in the canvas's units, or `none` to skip it. It can't use ports. Boxes are level, and are never resized. Any `Options` go after the function.

```stet
import charts/venn { Canvas, Extent, Sets }

fn main() {
  sets = Sets.from_counts([(["all"], 1000), (["staff"], 10), (["all", "staff"], 10)])
  canvas = Canvas { width: 600.0, height: 400.0, padding: 10.0 }
  captioned = venn.lay_out_with_captions(sets, canvas, subject => match subject {
    :name(name) => Extent { width: 9.0 * F64(name.char_count()), height: 16.0 }
    :count(_sets, _items) => Extent { width: 50.0, height: 16.0 }
  })

  for caption in captioned.captions {
    place = match caption.placement {
      :inside(box) => "inside, at {box.left.round()}, {box.top.round()}"
      :callout(_box, line) => "called out to {line.to.x.round()}, {line.to.y.round()}"
      :left_out(reason) => "{reason}"
    }

    Console.print("{caption.subject}: {place}")
  }
}
```
```text
the name of all: inside, at 266, 184
the name of staff: called out to 487, 200
the count of all only: inside, at 255, 200
the count of all & staff only: called out to 468, 200
```

The names come back first, in the sets' order, and then the counts, in the regions' order.

| Placement | What it is |
|-|-|
| `:inside(box)` | The box is wholly in its region, centered on the label point. A name is in the region that has only its set's items, stacked above that count. If the pair doesn't fit, the count is tried alone and the name is called out. |
| `:callout(box, line)` | The box is outside every circle. The line runs `from` its edge `to` the region's label point, or to the set's rim. Names get room first, and then counts, largest first. |
| `:left_out(reason)` | The reason is `:cant_be_seen` for the count of a missing region, and otherwise `:no_room`. They print as "can't be seen" and "no room". |

Each callout's line has a margin, which is an eighth of its box's shorter side, but for a count no more than half of its label point's `room`. These distances hold but for rounding, at a chosen scale too:

| A line stays away from | By |
|-|-|
| Every other caption's box | Its margin |
| Every other line | The smaller of their margins |
| Every other region's label point, even an empty region's | Its margin or half that point's `room`, whichever is less |

If a called-out name's box is nearer to another set's circle than a quarter of its shorter side, its line is at least that quarter long.

A callout's box has a gap of that quarter from the circles and from the callouts before it, unless that would make its line longer by twice that side.

**Draw the circles of `captioned.diagram`,** and not those from `lay_out`. The picture shrinks about the canvas's center, in steps of 5% down to 70%, if that places more captions, unless you choose its scale. It keeps its arrangement, and takes the largest of the sizes that place the most. The area per item, label points and faults always describe the circles that are returned.

## Two months at one scale
Each picture fills its own canvas, so two can't be compared. To compare them, give both the same `area_per_item`, in the canvas's units squared. The smaller of the two that they have by default fits both.

```stet
import charts/venn { Canvas, Options, Sets }

fn main() {
  may = Sets.from_counts([(["tea"], 120), (["coffee"], 200), (["tea", "coffee"], 45)])
  june = Sets.from_counts([(["tea"], 120), (["coffee"], 400), (["tea", "coffee"], 45)])
  canvas = Canvas { width: 600.0, height: 400.0, padding: 10.0 }
  area_per_item =
    min(venn.lay_out(may, canvas).area_per_item, venn.lay_out(june, canvas).area_per_item)
  for month in [may, june] {
    diagram = venn.lay_out(month, canvas, Options { area_per_item })
    for circle in diagram.circles { Console.print("{circle.name}: r {circle.radius.round()}") }
  }
}
```
```text
tea: r 104
coffee: r 134
tea: r 104
coffee: r 190
```

A month with no items reports an area per item of 0, and fits at any scale, so leave it out of that `min`.

The picture keeps its arrangement, and is resized about the canvas's center. `min_width` stays the same, so a thin region may go missing at a small scale. The option works with captions too. The picture then never shrinks for them, and any that don't fit have "no room".

| `LayoutError` | When `area_per_item` is refused |
|-|-|
| `:bad_area_per_item` | It isn't finite and above 0. |
| `:area_per_item_too_large` | A circle would leave the canvas or enter its padding. |
| `:area_per_item_too_small` | Rounding would make unrelated circles touch, which for two small sets on 600 by 400 takes about 1e-28. Or it's under 2.2e-308, where areas lose their digits. |

## Known limits
Some of these figures are for ordinary audiences. In those, each set reaches 3% to 50% of the people, and the sets overlap more than by chance, as tests/helpers/generators.tests makes them. Unless a figure says otherwise, they're on 800 by 500 with padding 10, with names of 100 by 16 and counts of 50 by 16.

### The arrangement
- **A subset may stick out, and sets that share nothing may overlap,** where circles can't show the counts. If 100 people are split into 50 men and 50 women, those two overlap by 13 items, and each has 4 outside the whole. That's reported, but a reader may only see the picture.
- **The search is local, so it may miss a better arrangement,** even one with no fault. Rings are hard for it. Those measured here have sets of 30 to 100,000 items, evenly by order of magnitude, and only neighbors overlap, by up to 40% of the smaller. None of 20,000 rings each of four, five and six sets had a set wholly inside one that it shares nothing with. Of those of four, 3.4% had some fault, and of five, 1.2%, which includes those that circles can't show.
- **Long rings do worse.** An overlap may go missing, and 22 of 500 rings of twelve had a set inside an unrelated one. That's reported, as a region that's drawn though empty.
- **Circles can trade places between two months that are nearly the same,** so a reader who goes by position may compare the wrong sets. When each region changed by up to 2%, a circle moved over 100 units in 233 of 2,000 four-set audiences, and in 19 of 2,000 with three sets.

### Room for captions
- **"No room" means that the search found none.** It tries rows that are at most a 64th of the canvas apart, and never moves a caption that it has placed. Of 10,000 four-set audiences, 154 had a "no room" (1.5%), and none did of 10,000 each with one, two or three sets. Of the four-set ones, 40% have a region with under 8 units of room, and 6% shrank. With each of the fifteen regions given 1 to 10,000 items, evenly by order of magnitude, 4.1% had a "no room".
- **A small picture can have "no room" on a nearly empty canvas,** since the first callouts crowd around it and block the others' lines. So a quiet month that's drawn at a busy one's scale may lose counts. At a tenth of the default area, 44% of four-set audiences had one, and none with three sets did. At a hundredth, all of 1,000 with four sets did, and 46% with three.
- **The search can miss a place where a callout has its gap,** if it's a tight fit for the box or its line, since it looks in steps of up to a 256th of the canvas. The box may then touch a circle or another box. A finer search found such a place in 14 of 1,000 four-set audiences on 400 by 400, and in none of 1,000 on 800 by 500.

### Scales and rounding
- **A fixed scale is refused in the month that its sets outgrow the canvas.** The first example above is drawn at an area per item of 567, and refused at 568.
- **A tiny sliver may go unreported.** A `drawn` size is worked out in floats, and can be off by about 1e-15 of the largest set's size, so a region that's smaller than that can be lost.

### Time
The package is meant for a few sets, but **it has no limit on the number of sets or counts,** so set your own if they come from outside.
- Counting two million items takes 0.3 s. The time to read counts grows with their square: 4,000 take 0.07 s, 32,000 take 4 s, and all 65,535 of sixteen sets take 28 s.
- Five sets that overlap every way are laid out in about 2 ms, twelve in 0.1 s and twenty in 1 s. A tangle of 160 takes 10 s, even with few items.
- Four sets with captions take about 3 ms. It's the captions with no room that are slow, since every place is tried at every size. With boxes of 50 by 16, twelve tangled sets take 2 s, a chain of 60 takes 6 s, and 300 unrelated sets take 16 s. Names of 100 by 16 for 200 equal sets take 13 s.

## What's proved
The proofs take Stet's own libraries on trust, and cover `from_items` only for items that are Ints. **How well the circles overlap isn't proved.** Nor is the geometry that finds their regions, works out those areas and searches for label points. All of that is only tested, so the rules below are about the regions as they were measured.

A rule that's "checked on every call" is one that the code tests before it answers. It's proved that nothing is returned unless it passes.

### Calls and counts
- **No call panics,** though one can run out of memory. That every call ends is only tested. Stet can't yet carry this proof into your code, so a caller of `lay_out` can say `must only panic explicitly`, but not `must not panic`.
- **Counts from items are exact,** for each region and each set. The regions' counts add up to the number of distinct items.
- **Counts that contradict one another are refused,** where an overlap that isn't listed counts as empty.
- **Counts of real items are accepted,** and give those items' exact regions. They have to list every set, and every overlap that has items. The proof covers as many items as a list can hold.
- **Any sets can be laid out.** Only a bad canvas, option or caption size is refused, or a chosen scale that's too large or too small. Which canvases and scales those are is only tested.

### Circles and regions
These hold with captions too, whether or not the picture shrank.
- **Each set gets a circle, and they're all to one scale.** A circle's area is its set's size times the diagram's `area_per_item`. That's right to 14 digits, if `area_per_item` is between 1e-30 and 1e30. That the default scale is above 0, and fits the canvas, is only tested.
- **Each region that has items or is drawn is listed once,** and no other is. It has its own exact count, and the size and label that were measured on the returned circles.
- **Faults follow the table above,** with the defaults given there, and `wrong_regions` returns just the regions that have one. Here "too thin" means that the search found no point for a label.
- **A label is inside its region and no other,** which is checked on every call. Its `room` is the distance to the nearest rim, and is at least half of `min_width`.

### Captions
- **Every caption that you ask for comes back exactly once,** and no other does. A placed one has the size that you gave. One that's left out says "can't be seen" if it's the count of a region with no label, and otherwise "no room". That any caption gets placed at all is only tested.
- **Boxes stay on the canvas and out of its padding, and no two overlap.** That's checked on every call.
- **Lines keep their distances, and captions point at the right thing.** That's checked on every call too, but the geometry of these checks is only tested:
  - No line crosses another, or passes through a box.
  - A line keeps the distances in the table above from other captions' boxes, other lines and other regions' label points.
  - A called-out name that's nearer to another set's circle than a quarter of its box's shorter side has a line at least that long.
  - An inside box is wholly in its own region, and a callout's box is outside every circle.
  - A line runs from its box's edge to its own label point, or to its own rim but for rounding.

### A chosen scale
- **It's refused if it isn't finite and above 0.**
- **At the same scale, sets of the same size get the same radius,** on any canvas. The diagram reports the scale that you chose, or 0 if there are no items. Both hold to 13 digits, for scales between 1e-30 and 1e30.
- **Captions change nothing in the diagram.** It's exactly the one that `lay_out` returns.
- **Every circle is on the canvas and out of its padding.** That's checked on every call.

## What's only tested
Whole diagrams are generated with up to nine sets, from items and from counts, with varied canvases and options. They're checked against a slow way of measuring that shares no code with the package.
- Every region of the circles is found, and its drawn size is its real area. An overlap of two equal circles is found even if it's as thin as floats allow, and a sliver of unequal ones if it's 1e-13 of the larger's radius wide.
- Each visible region has a label point, with at least 98% of the room of any point on a grid.
- A set that has items gets a radius above 0, and areas are proportional to 12 digits on the largest and smallest canvases too.
- A canvas is accepted up to the limits in NOTES.md, and refused beyond them.
- The picture fills the canvas unless it shrank for captions or its scale was chosen, and stays inside the padding, and unrelated clusters never touch.
- Two sets of any sizes are drawn to scale, but for rounding. So are chains of very different sizes, a small set across the rims of two large ones, and samples of up to six of similar sizes that circles can show.
- At most one ring in 1,000 has a set wholly inside one that it shares nothing with, in 2,000 rings of four sets and 2,000 of five.
- Captions are generated for up to six sets, with varied sizes, and checked with separate geometry. They never collide or point at the wrong thing, their lines keep their distances, a caption is inside just when the rules say so, and the same input gives the same captions. The checks for boxes and lines are also compared with exact answers on a grid, and their distances with those between many points along them.
- Captions come back in order, and get room in order. The picture shrinks about its center to the largest size that places the most, and asking for none gives the plain diagram.
- At most one ordinary audience in twenty has a "no room", in 200 of each number of sets up to four, at the default scale.
- A lone callout's line is about as short as from any place on a grid, and it's left out only if no such place is free.
- A callout goes without its gap only if no place on a grid has room for it with a quarter of a unit to spare, in 200 audiences each of three and four sets on 400 by 400.
- Diagrams of up to six sets keep the rules for circles, regions and captions at a chosen scale, from the largest that fits down to 2.2e-308, and have the plain diagram's arrangement. A scale is refused only as the table above says, and one that just fits is accepted. That unrelated clusters don't touch is also checked on every such call.
- The package can be added to a new project with no warning of panics, and leaves that project nothing to prove. slow/add_to_a_program.sh checks that, and is run by hand.

## Finding your way in the code
Start at venn.stet, which has the two calls and their claims. counting/ works out the regions' counts, layout/ arranges the circles, and report.stet measures what they show, using geometry/. In captions/, rules.stet states each rule, and page.stet checks it under the same name. tests/ tries whole diagrams, and tests/helpers/ has what the tests share.

To check a change, run `stet prove --thorough`, `stet test --thorough` and slow/add_to_a_program.sh.
