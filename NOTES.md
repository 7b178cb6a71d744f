# Notes

## Rules that must always hold
1. Each region's count is exact, and the counts add up to the number of distinct items.
2. Counts that contradict one another are refused, and counts that real sets could have are not.
3. Every circle's area is in the same proportion to its set's size, but for rounding. That holds within a diagram, and across diagrams that are drawn at the same scale.
4. A region's drawn size is what the returned circles really show. One that has items but can't be seen is reported, and so is an empty one that's drawn.
5. Every visible region has a label point, which is inside that region and no other.
6. The whole picture is on the canvas, and unrelated clusters never touch.
7. No call panics.
8. Every caption that's asked for comes back exactly once, placed or left out with its reason.
9. Placed captions never collide, and every callout's line can be told from what's around it. Boxes stay on the canvas and out of its padding, and may touch but never overlap. No line passes through a box or crosses another, and each keeps README.md's distances from other lines, other captions' boxes and other regions' label points. A name's line keeps off every region's label point.
10. A caption never points at the wrong thing: an inside box is wholly in its own region, and a line ends in its own region or on its own rim.
11. A name that's called out right beside another set's circle has a line that can be seen. The circle of an equal set, or of an empty one, counts as another's.
12. At a chosen scale, asking for captions never moves or resizes a circle.

## Other rules
### Sets and counts
- Names are compared exactly. Two lists of items can't share a name, but a count may be repeated if it's the same each time. An item that a set lists twice counts once.
- A set that's named in an overlap needs a count of its own, and the number of distinct items has to fit in an Int.

### Circles and regions
- The same input always gives the same picture and captions, whatever order the items come in.
- Circles are in the order of their sets, and regions start with those of the fewest sets.
- Sets with the same items get the same circle. An empty set's circle has a radius of 0, in the middle of the canvas.
- Where circles can't show the counts, the least error wins, even if a subset sticks out.
- A region counts as drawn if its area works out above 0 in floats, so an empty one may be reported as "drawn 0.0 (drawn though empty)".
- A region that's drawn in several pieces gets one label, in the roomiest.
- The picture is centered. Clusters lie level in rows, tallest first, unless standing them in columns makes it a tenth larger.

### Captions
- A caption is inside whenever it fits there. For a name that's stacked on a count, the rectangle around both has to fit. If the count was skipped, the name alone has to.
- A callout's line is straight, and may cross circles. A name's line may be longer by up to its box's shorter side, to end away from other rims.
- Names get room for callouts in the sets' order, and counts that tie get it in the regions' order.
- Shrinking for captions may make a thin region go missing. It's reported.

### Refusals
- A canvas's sides run from 1e-100 to 1e100, and each way the padding has to leave at least 1e-100 and a millionth of the longer side. Beyond that, floats can't place the circles.
- The message for a refused scale names the option.
