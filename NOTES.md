# Notes

## Open questions
- **What does it mean when an overlap count is left out?** SPEC.md doesn't say. Here it means that the overlap is empty, since region counts can't be exact otherwise. So a caller who only knows the pairs is taken to say that no item is in three sets, and is refused if the pairs rule that out.
- **When is a region missing?** Here, as soon as it's too thin to see, even if it's drawn to scale. An empty region is reported if it's drawn with any area that floats can measure, so its text may say "drawn 0.0 (drawn though empty)". Both err toward telling the user.
- **What should give way when circles can't show the counts?** SPEC.md doesn't say. Here the picture with the least error and the fewest missing or false regions wins. So a small subset may be drawn outside its set, and be reported, if other sets leave it no room inside. The alternative is to keep every subset inside, and make up more overlaps.
- **Should there be a limit on the number of sets or counts?** SPEC.md gives none, so there's none, and the time grows with about the cube of the number of tangled sets. The alternative is an option that refuses one.

## Rules that must always hold
1. Each region's count is exact, and the counts add up to the number of distinct items.
2. Counts that contradict one another are refused, and counts that real sets could have are not.
3. Every circle's area is in the same proportion to its set's size.
4. A region that has items but can't be seen is reported, and so is an empty one that's drawn.
5. A region's drawn size is what the returned circles really show.
6. Every visible region has a label point, which is inside that region and no other.
7. The whole picture is on the canvas, and unrelated clusters never touch.
8. No call panics.

## Other rules
- The same sets and canvas always give the same picture, whatever order the items come in.
- Circles are in the order of their sets. Regions start with those of the fewest sets, and one that's neither wanted nor drawn isn't listed.
- Sets with the same items get the same circle. An empty set's circle has a radius of 0, in the middle of the canvas.
- Names are compared exactly. Two lists of items can't share a name, but a count may be repeated if it's the same each time. An item that a set lists twice counts once.
- A set that's named in an overlap needs a count of its own, and the number of distinct items has to fit in an Int.
- A region counts as drawn if its area works out above 0 in floats, so one whose area is lost in rounding doesn't.
- A region that's drawn in several pieces gets one label, in the roomiest.
- The picture is centered, and as large as fits. Clusters lie level in rows, tallest first, unless standing them in columns makes it a tenth larger.
- A canvas's sides run from 1e-100 to 1e100, and each way the padding has to leave at least 1e-100 and a millionth of the longer side. Beyond that, floats can't place the circles.
