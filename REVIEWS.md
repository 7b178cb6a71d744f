# Reviews

## 2027-01-08, at ffffe65
I found two bugs, both in callouts' lines, and none in the counts, circles, faults or chosen scale.

### What I tried
I used a throwaway caller, and checked its answers with separate geometry.
- 4,000 random diagrams of up to seven sets, at the default scale and at a chosen one, mostly with captions. Areas, labels, boxes and the arrangement at a chosen scale were all right.
- 5,400 diagrams whose counts came from known circles, with up to eight sets. One had a fault, which was reported. I also tried funnels, trees, stars, rings and near twins.
- About 60,000 more with captions, many with ties, mostly to look at their lines. In 5,000, shuffling or repeating the overlaps changed nothing. In 1,500, shrinking chose the size that the rule gives.
- Odd names, contradictory counts, the largest Int, extreme scales and caption sizes, up to 300 sets or a million items, and the demo. Nothing panicked.

### Bugs
Both are from `lay_out_with_captions` on 800 by 500 with padding 10, with the default options, names of 100 by 16 and counts of 50 by 16. The counts are given in this order.

**1. Two callouts' lines can lie on top of each other.**
- Input: all 220, buyers 20, members 10, print 500, all & buyers 20, all & members 10, buyers & members 10, all & buyers & members 10.
- Right answer: two lines that a reader can tell apart. NOTES.md says "Lines never touch each other".
- What it did: the line for the name of buyers runs from (738.40, 98.50) to (738.40, 205.13), and the one for the count of all & buyers only from (738.40, 134.75) to (738.40, 215.90). For 70 units they're under 1e-11 apart, so they're drawn as one line. It passes along the edge of the count's box, and the name seems to point at the count's region.
- How often: 25 of 1,500 diagrams of two small nested sets inside a larger one, most with an unrelated set beside them. It was in none of 9,000 ordinary audiences.

**2. A callout's line can run through the label point of a region that's drawn though empty.**
- Input: a 10, b 1,010, c 1,010, and 10 for each of a & b, a & c, b & c and a & b & c.
- Right answer: a line that misses that point, since NOTES.md says that lines never touch "another region's label point". A caller who marks the false region there would have the mark struck through.
- What it did: the line for the name of a runs from (400, 394.25) to (400, 269.72). That's exactly through (400, 274.48), the label point of b & c only, which has 4.8 units of room.
- How often: 178 of 15,000 small diagrams with many ties. It was in none of the ordinary audiences.

### Known gaps, for the owner to decide
README.md or NOTES.md names each of these.
- **A small picture has "no room" on a nearly empty canvas.** Of 300 ordinary four-set audiences, 68 had one at a tenth of the full area, and 298 at a hundredth. Of 300 with three sets, none and 65 did. So a quiet month beside a busy one loses counts. For the 253 such captions that I checked, a grid search found no place left once the other captions were placed.
- **A scale that doesn't fit is refused.** A report with a fixed scale fails in the month that its sets outgrow the canvas. tea 120, coffee 200 and both 45, on 600 by 400 with padding 10, is drawn at 567 and refused at 568.
- **A subset may stick out, and sets that share nothing may overlap.** With all 100, split into men 50 and women 50, men and women overlap by 13 items, and each has 4 outside all. It's reported, but a reader may only see the picture.
- **The search can miss a true arrangement.** In a ring of 26 sets of 120, where neighbors share 10, an overlap goes missing. It's reported.
- **There's no limit on the input.** All 65,535 counts of 16 sets took 28 s. Names for 200 sets with the same two items took 18 s, and a tangle of 160 sets of 10 items took 8 s without captions.
