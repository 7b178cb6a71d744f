# Notes

## Open questions
None.

## Rules that must always hold
1. Each region's count is exact, and the counts add up to the number of distinct items.
2. Counts that contradict one another are refused, and counts that real sets could have are not.
3. Every circle's area is in the same proportion to its set's size.
4. A region that has items but can't be seen is reported, and so is an empty one that's drawn.
5. A region's drawn size is what the returned circles really show.
6. Every visible region has a label point, which is inside that region and no other.
7. The whole picture is on the canvas, and unrelated clusters never touch.
8. No call panics.
9. Every caption that's asked for comes back exactly once, placed or left out with its reason.
10. Placed captions never collide: boxes stay on the canvas and out of its padding, no two overlap, no line passes through a box, and no two lines cross. Boxes may touch.
11. A caption never points at the wrong thing: an inside box is wholly in its own region, and a line ends in its own region or on its own rim.
12. In diagrams that are drawn at the same scale, sets of the same size get circles of the same size, but for rounding.
13. At a chosen scale, asking for captions never moves or resizes a circle.
14. Every callout's line can be told from what's around it: it keeps the distances below from other lines, other captions' boxes and other regions' label points.
15. A name that's called out right beside another set's circle has a line that can be seen.

## Other rules
- An overlap that isn't listed is empty.
- A region that's too thin to see is missing, even if it's drawn to scale.
- Where circles can't show the counts, the least error wins, even if a subset sticks out. It's reported.
- Of rings of four sets, and of five, at most one in 1,000 has a set wholly inside one that it shares nothing with, where a picture with no fault exists. A ring is one of the kind that README.md measures.
- There's no limit on the number of sets or counts.
- The same sets and canvas always give the same picture, whatever order the items come in.
- Circles are in the order of their sets. Regions start with those of the fewest sets, and one that's neither wanted nor drawn isn't listed.
- Sets with the same items get the same circle. An empty set's circle has a radius of 0, in the middle of the canvas.
- Names are compared exactly. Two lists of items can't share a name, but a count may be repeated if it's the same each time. An item that a set lists twice counts once.
- A set that's named in an overlap needs a count of its own, and the number of distinct items has to fit in an Int.
- A region counts as drawn if its area works out above 0 in floats, so one whose area is lost in rounding doesn't. An empty one may be reported as "drawn 0.0 (drawn though empty)".
- A region that's drawn in several pieces gets one label, in the roomiest.
- The picture is centered, and as large as fits, unless it shrinks for captions or its scale is chosen. Clusters lie level in rows, tallest first, unless standing them in columns makes it a tenth larger.
- A canvas's sides run from 1e-100 to 1e100, and each way the padding has to leave at least 1e-100 and a millionth of the longer side. Beyond that, floats can't place the circles.

## Rules for a chosen scale
- A caller can choose the area per item, in the canvas's units squared. One that isn't finite and above 0 is refused, with a message that names the option.
- A scale at which the picture doesn't fit is refused.
- A scale that's too small for floats is refused. That's one at which rounding would make unrelated clusters touch, or one under 2.2e-308, where areas lose their digits.
- The picture has the arrangement that it has without the option, resized about the canvas's center. Label points and faults describe the circles that are returned, and `min_width` doesn't change with the scale.
- The diagram reports the chosen area per item, but for rounding. With no items it reports 0, and no scale is too large or too small.
- The picture doesn't shrink for captions. They're placed by the same rules, and any that don't fit have "no room".

## Rules for captions
- A caller can ask for the name of each set that has items, and the count of each region that has items, and may skip any. A width or height that isn't finite and above 0 is refused. Boxes are level, and never resized.
- Captions come back with the names first, in the sets' order, and then the counts, in the regions' order. The same input gives the same captions.
- A count is inside, centered on its region's label point, if its box lies wholly in the region there.
- If a set has items that are in no other set, its name is stacked directly above that region's count, provided that the rectangle around both fits in the same way. If the count was skipped, the name alone has to fit. If the pair doesn't fit, the count is tried alone, and the name is called out.
- Any other caption is a callout: a box outside every circle, and a straight line from its edge to the region's label point or the set's rim. Lines may cross circles, and should be short.
- A callout's box stands a quarter of its shorter side from circles and other callouts, unless that would make its line longer by twice that side. A name's line may be up to that side longer, to end away from other rims.
- A line's margin is an eighth of its box's shorter side, but for a count no more than half of its label point's room. A line stays its margin away from every other caption's box, and two lines stay apart by the smaller of their margins.
- From every other region's label point, whether or not it has items, a line stays away by its margin or half that point's room, whichever is less. For a name's line, that's every region.
- If a called-out name's box is nearer to another set's circle than a quarter of the box's shorter side, its line is at least that quarter long. That includes the circle of an equal set, or of an empty one.
- Those distances hold but for rounding, at a chosen scale too. A caption for which no such place is found has "no room".
- Names get room for callouts first, in the sets' order, and then counts, largest first, with ties in the regions' order.
- A count whose region is missing is left out with "can't be seen". Any other caption that isn't placed has "no room".
- A caption that's placed isn't moved to make room for a later one, so "no room" means that none was found in what was left.
- With up to four sets of an ordinary audience on 800 by 500, names of 100 by 16 and counts of 50 by 16, at most one diagram in twenty has a "no room", unless its scale is chosen. An ordinary audience is one of the kind that README.md measures.
- The picture may shrink about the canvas's center, keeping its arrangement, in steps of 5% down to 70%. The size that places the most captions wins, and the largest of those that tie. The area per item, label points and faults describe the circles that are returned.
- Shrinking for captions may make a thin region go missing. It's reported.
