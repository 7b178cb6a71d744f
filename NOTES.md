# Notes

## Open questions
- **What does it mean when an overlap count is left out?** SPEC.md doesn't say. Here it means that the overlap is empty, since region counts can't be exact otherwise. So a caller who only knows the pairs is taken to say that no item is in three sets, and is refused if the pairs rule that out.
- **When is a region missing?** Here, as soon as it's too thin to see, even if it's drawn to scale. An empty region is reported if it's drawn with any area at all. Both err toward telling the user.

## Rules that must always hold
1. Each region's count is exact, and the counts add up to the number of distinct items.
2. Counts that contradict one another are refused, and counts that real sets could have are not.
3. Every circle's area is in the same proportion to its set's size.
4. A region that has items but can't be seen is reported, and so is an empty one that's drawn.
5. A region's drawn size is what the returned circles really show.
6. Every visible region has a label point, which is inside that region and no other.
7. The whole picture is on the canvas, and unrelated clusters never touch.
