# Reviews

## 2027-01-08, at ffffe65
I found two bugs, both in callouts' lines, and none in the counts, circles, faults or chosen scale.

### What I tried
I used a throwaway caller, and checked its answers with separate geometry.
- 4,000 random diagrams of up to seven sets, at the default scale and at a chosen one, mostly with captions. Areas, labels, boxes and the arrangement at a chosen scale were all right.
- 5,400 diagrams whose counts came from known circles, with up to eight sets. One had a fault, which was reported. I also tried funnels, trees, stars, rings and near twins.
- About 60,000 more with captions, many with ties, mostly to look at their lines. In 5,000, shuffling or repeating the overlaps changed nothing. In 1,500, shrinking chose the size that the rule gives.
- Odd names, contradictory counts, the largest Int, extreme scales and caption sizes, up to 300 sets or a million items, and the demo. Nothing panicked.

### Bugs
Both are from `lay_out_with_captions` on 800 by 500 with padding 10, with the default options, names of 100 by 16 and counts of 50 by 16. The counts are given in this order.

**1. Two callouts' lines can lie on top of each other.**
- Input: all 220, buyers 20, members 10, print 500, all & buyers 20, all & members 10, buyers & members 10, all & buyers & members 10.
- Right answer: two lines that a reader can tell apart. NOTES.md says "Lines never touch each other".
- What it did: the line for the name of buyers runs from (738.40, 98.50) to (738.40, 205.13), and the one for the count of all & buyers only from (738.40, 134.75) to (738.40, 215.90). For 70 units they're under 1e-11 apart, so they're drawn as one line. It passes along the edge of the count's box, and the name seems to point at the count's region.
- How often: 25 of 1,500 diagrams of two small nested sets inside a larger one, most with an unrelated set beside them. It was in none of 9,000 ordinary audiences.

**2. A callout's line can run through the label point of a region that's drawn though empty.**
- Input: a 10, b 1,010, c 1,010, and 10 for each of a & b, a & c, b & c and a & b & c.
- Right answer: a line that misses that point, since NOTES.md says that lines never touch "another region's label point". A caller who marks the false region there would have the mark struck through.
- What it did: the line for the name of a runs from (400, 394.25) to (400, 269.72). That's exactly through (400, 274.48), the label point of b & c only, which has 4.8 units of room.
- How often: 178 of 15,000 small diagrams with many ties. It was in none of the ordinary audiences.

### Known gaps, for the owner to decide
README.md or NOTES.md names each of these.
- **A small picture has "no room" on a nearly empty canvas.** Of 300 ordinary four-set audiences, 68 had one at a tenth of the full area, and 298 at a hundredth. Of 300 with three sets, none and 65 did. So a quiet month beside a busy one loses counts. For the 253 such captions that I checked, a grid search found no place left once the other captions were placed.
- **A scale that doesn't fit is refused.** A report with a fixed scale fails in the month that its sets outgrow the canvas. tea 120, coffee 200 and both 45, on 600 by 400 with padding 10, is drawn at 567 and refused at 568.
- **A subset may stick out, and sets that share nothing may overlap.** With all 100, split into men 50 and women 50, men and women overlap by 13 items, and each has 4 outside all. It's reported, but a reader may only see the picture.
- **The search can miss a true arrangement.** In a ring of 26 sets of 120, where neighbors share 10, an overlap goes missing. It's reported.
- **There's no limit on the input.** All 65,535 counts of 16 sets took 28 s. Names for 200 sets with the same two items took 18 s, and a tangle of 160 sets of 10 items took 8 s without captions.

## 2027-01-08, a second review, at ea07884
I found two more bugs, one in the arrangement and a minor one in callouts' boxes. The code hasn't changed, so the two above are still open.

### What I tried
I looked where the review above didn't, with a throwaway caller and separate geometry. Nothing panicked.
- 15,000 diagrams from three to five known circles of very different sizes, 24,000 short rings and chains of unequal sets, and one set with up to 500 subsets.
- 18,000 diagrams again with their sets reversed, and with every count times 1,000. Also 6,000 pairs of months at README.md's shared scale, none of which was refused.
- The labels of about 12,500 diagrams, against the exact largest circle in each region. Each had over 99.9% of that room, and no visible region was called missing.
- Callouts' gaps and the ends of names' lines, on wide, square and tall canvases. In 1,500 diagrams, other canvas units or an extra empty set changed no caption's kind.
- README.md's three examples in a new project, which print what it shows. Odd texts and tuples as items, which the proofs leave out, gave the same diagrams as Ints.

### Bugs
Both have the default options, and the counts are given in this order.

**1. With four sets that circles can show exactly, one is drawn wholly inside a set that it shares nothing with.**
- Input: `lay_out` of a 30,000, b 3,000, c 1,000, d 30,000, a & b 900, b & c 20, c & d 300, a & d 3,000, on 800 by 500 with padding 10.
- Right answer: c overlaps b and d, and is clear of a, since SPEC.md says that the overlaps approximate the true ones. With the sets listed as a, d, b, c, the program itself draws all eight regions exactly, with no fault.
- What it did: c, of radius 35, is at (277.5, 250), in the middle of a, of radius 194 at (282.3, 250). It touches neither b nor d. All three of c's regions are missing, and a & c only is drawn as 1,000 items. The picture says that everyone in c is in a, and nobody is. 21 of the 24 orders of these sets put one inside an unrelated set.
- The faults are reported, and README.md says that the search "may miss a better arrangement". I count it anyway, since there are only four sets, and none of c is drawn where it belongs.
- How often: 64 of 4,000 rings of four sets, of 30 to 100,000 items each, where neighbors share up to about 40% of the smaller. For 60 of those, another order has no fault. Rings of five have it too. It was in none of 6,000 ordinary audiences of three or four sets.

**2. A callout's box touches a circle, though there's room for its gap close by.**
- Input: `lay_out_with_captions` of a 243, b 328, c 1,330, a & b 22, a & c 90, b & c 122, a & b & c 9, on 400 by 400 with padding 10, with names of 100 by 16 and counts of 50 by 16.
- Right answer: by NOTES.md, the count of a & b only stands 4 from the circles, unless that makes its line 32 longer. With its top left at (10, 264), it's over 4 from every circle and callout, and its line is only 5 longer.
- What it did: the box is at (14.03, 260.25), touching b and 1.25 from a.
- How often: 10 of 2,000 ordinary audiences of three or four sets on that canvas, and 1 of 2,000 on 800 by 500.

### Known gaps, for the owner to decide
The rules allow both of these.
- **A name can touch two circles, with no line to say which it names.** Take a 70, b 30,000, c 100, a & b 10 and b & c 20, on 600 by 400 with padding 10, and the caption sizes above. The name of c touches both b and c, and its line is 1e-11 long. Of 2,000 ordinary four-set audiences, a name had no visible line and was within 1 unit of another circle 50 times on 400 by 400, 13 times on 600 by 400, and once on 800 by 500.
- **Circles can trade places between two months that are nearly the same.** Take b 1,350, c 2,300, a & b 280, a & c 480, b & c 480 and all three 100, on 800 by 500 with padding 10, at an area per item of 40. With a 1,340, a is at the bottom and b on the left. With a 1,360 they swap, so a reader who goes by position compares the wrong sets. When each region changed by up to 2%, a circle moved over 100 units in 219 of 2,000 ordinary four-set audiences, and in 27 of 2,000 with three sets.
