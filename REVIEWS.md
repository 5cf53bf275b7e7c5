# Reviews

## 2027-01-06, at 59b45d8
I found two bugs in how lines are read, and none in the geometry or the blocks. Both need an unusual
line, but then give wrong volumes with exit 0.

Below, ` / ` separates a file's lines and `→` is a tab. Unless a case says otherwise, the before
survey is `0,0,10 / 100,0,10 / 100,100,10 / 0,100,10`, the after survey is the same at height 8, and
the boundary is that square. "The coded square" is the before survey as `p1,0,0,10,G` and so on.

### What I tried
- 8,344 random jobs against an exact model that I wrote for this review. They had up to four blocks
  that were concave, touched or overlapped, with breaklines, limits, many ties, and grids from one
  billionth to the whole map. Every area, volume, longest side, gap and overlapping pair agreed.
- Odd numbers, separators, headers, names, codes, encodings, file names and command lines.
- A block named twice, through a link, and inside another. Files that were empty, cut short, joined
  or piped, the report piped back in, and a full disk for the output.
- 100,000 points as grids, scatter and section lines, and with a hole, long breaklines or 2,500
  blocks. A boundary of 100,000 corners. Nothing panicked. I didn't try a million points.

### Bugs
1. **In a tab-separated survey, a missing height is read as another point if the name has a space.**
   - Input: the after survey is the coded square with tabs, and then `Peg 4→30→30→→TOE`.
   - Right answer: exit 1, naming line 5. README.md says that a name is any text and is ignored, and
     that a missing value withholds the volumes. The same file with commas is refused.
   - It did: exit 0, with 5 points and a fill of 66666.667, as if (4, 30) had been shot at height 30.
     With its height filled in, the line is refused.
2. **Some spreadsheet errors in the first column drop their line unnoticed.**
   - Input: the boundary is `0,0 / 100,0 / #SPILL!,100 / 0,100`. `#ERROR!` and `########` do the
     same, and a survey loses a point in the same way.
   - Right answer: exit 1, naming line 3, as `#N/A` gets there. README.md says that such a missing
     value withholds the volumes. Its rule on comments fits this line too, but fits `#N/A` as well,
     and I take the owner's "comments stay as they are" to be about names.
   - It did: exit 0, with 3 corners and a cut of 10000.000. The square has 20000.000.

### For the owner to decide
README.md or NOTES.md allows each of the first six, and each gives volumes with no warning.
- **Other numberings.** The boundary `Point,X,Y / 1,10,10 / 2,90,10 / 5,90,90 / 4,10,90` gives a cut
  of 480.000, where 12800.000 was meant. Numbered 4, 3, 2, 1, it gives 320.000.
- **Headers that disagree.** The after survey `E,N,Z / 0,0,10 / 100,0,0 / 100,100,0 / 0,100,10` and
  the boundary `N,E / 10,10 / 10,50 / 90,50 / 90,10` give 16000.000, where 9600.000 was meant.
- **Two blocks in one file.** `10,10 / 40,10 / 40,40 / 10,40`, a blank line, and
  `10,60 / 40,60 / 40,90 / 5,90` are read as one outline, with a cut of 4000.000. As two files they
  give 3750.000.
- **A `#` in a code joins two strings.** Add `1,10,50,4,TOE #1 / 2,20,50,4,TOE #1 / 3,80,50,4,TOE #2 /
  4,90,50,4,TOE #2 / 5,50,45,10,G / 6,50,55,10,G` to the coded square, with `--breaklines TOE`. That's
  1 breakline and 13600.000. `TOE1` and `TOE2` give 13000.000. The owner has settled `#` in names,
  where a first line of `#4,50,50,4,G` or `Peg #4,50,50,4,G` turns a cut of 20000.000 into 0.000.
- **A file that's cut short** is measured if what's left can be read. The square without its last
  line gives 10000.000. A last height of `10` that's cut to `1` is read as 1.
- **Unsurveyed ground** is still paid for unless `--max-side` is given, as the owner chose. An
  L-shaped after survey gives 1800.000 in its crook, and only its longest side shows that.
- **A corner rounded onto a neighbor's side,** which is NOTES.md's open question. The blocks
  `0,0 / 30,0 / 30,20` and `0,0 / 20,13.333 / 0,20` are refused. The message names the side from
  (0, 0) to (30, 0), which only touches the sliver at one end, and not the slanted side or the corner
  that needs mending.
- **Surveys shot in lines are slow,** and README.md doesn't say so. On a square of 1,000 m, with
  100,000 points in each survey, scattered points took 5 s. With one survey's lines across the
  other's, lines 10 m apart with a shot every metre took 15 s, and 25 m apart with one every 0.4 m
  took 81 s. The zigzag that README.md warns of took 5 s with 8,000 sides, and 18 s with 16,000.
- **Twenty blocks** of 1,002 corners took 6.6 s, against 3.7 s for one outline around them. Twenty
  rectangles took 2.4 s against 1.7 s on a grid. The ticket asks for "little longer". All of these
  times are of single runs.

## 2027-01-07, at e6e263c
I looked where the review above didn't, and found three more bugs, which all need unusual input. None
is in the triangles or the sums. The code hasn't changed since that review, so its two bugs stand.
The notation and the default files are the same as above.

### What I tried
- 1,738 random jobs of up to 600 or so points a survey, in clusters, arcs and near-straight lines, with
  long breaklines and heights up to the whole range. Each was also turned and mirrored, with its
  boundary split into two blocks. None panicked or was refused. Leaving aside the three in ten that
  were snapped to a grid, where ties may fall differently, the totals and longest sides all agreed.
- Two surveys of a million points, which took 36 s and 1,025 MB. README.md says about 20 s and 900 MB.
- 100,000 points as a turned grid, with a stray point at zero, as a ring-shaped bench, as contours that
  are all breaklines, and against designs made of dense strings. Those took 1 to 14 s.
- Other ways to write a missing value, huge exponents, codes in other encodings, file names that aren't
  UTF-8, `-` and `--`, misspelled options, one core, and closed outputs.

### Bugs
1. **A first line of missing values can be taken for a header, and its point is lost.**
   - Input: the boundary is `NA,NA / 100,0 / 100,100 / 0,100`, as R writes a missing corner. `N/A,N/A`,
     `NULL,NULL`, `+Inf,+Inf`, `+nan,+nan` and `"NaN","NaN"` do the same, and a survey's first line of
     `NA,NA,NA` is dropped too.
   - Right answer: exit 1, naming line 1, as `NaN,NaN` and `-Inf,-Inf` get there, and as `NA,NA` gets
     on line 2. README.md says that a missing value withholds the volumes. NOTES.md's rule on headers
     lets `NA` and `NULL` through, but says that a line with `NaN` or `inf` in it isn't a header.
   - It did: exit 0, with 3 corners and a cut of 10000.000. The square has 20000.000.
2. **A breakline is ignored if its code has an accent and its file isn't UTF-8.**
   - Input: both surveys are the coded square and then `1,10,50,4,BÖK / 2,90,50,4,BÖK / 5,50,45,10,G /
     6,50,55,10,G`, with `--breaklines BÖK`. The before survey is saved as Windows-1252, as a
     spreadsheet's plain CSV often is, and the after survey as UTF-8.
   - Right answer: no cut and no fill, as with both in UTF-8, or else exit 1 at line 5. The surveys are
     the same (rules 7 and 11), NOTES.md lets a code hold anything after its first letter, and nothing
     asks for UTF-8.
   - It did: exit 0, with a cut of 800.000. The only sign is `0 breaklines` on the Before line. With
     both in Windows-1252, it says that neither has a breakline of that kind.
3. **A dense boundary that follows the line between cut and fill takes minutes.**
   - Input: the after survey is `0,0,18 / 100,0,18 / 100,100,8 / 0,100,8`, so the surfaces cross at
     y = 80. For each i from 0 to n - 1, the boundary has a corner at x = 30 + 60i/n, with y = 79.999 if
     i is even and 80.001 if it's odd. It ends with `90,90 / 30,90`.
   - Right answer: the volumes within seconds. README.md says that thousands of corners add little
     unless their sides cross the same edge of a triangle, and these cross none. With the wavering
     side at y = 81, 24,000 corners take 0.25 s.
   - It did: exit 0 with the expected cut of about 300, after 2.5 s for n = 2,000, 40 s for 8,000 and
     396 s for 24,000.

### For the owner to decide
README.md or NOTES.md allows each of these. The first six give volumes with exit 0.
- **A no-data height is a height.** Add `50,50,-9999` to the after survey, as a gridded export may have,
  and the cut goes from 20000.000 to 33376666.667. The report shows no range of heights.
- **A near miss in a code loses its segments.** In bug 2's job, with `TOE` for `BÖK`, write the after
  survey's second one as `toe`, as `TOE 1`, or with a no-break space after it. The same points then
  give a fill of 800.000. A kind only has to have a breakline in one of the surveys.
- **Sorting a survey by x rewires its strings,** and they then needn't cross. Let the after survey be
  the coded square and `1,20,20,4,TOE / 2,80,20,4,TOE / 3,90,80,4,TOE / 4,30,80,4,TOE / 1,20,20,4,TOE /
  5,45,40,0,G`, with `--breaklines TOE`. The cut is 45000.000, but 42600.000 with those six lines
  sorted. Both report 1 breakline.
- **A second shot a millimetre away isn't a conflict.** Add `50,50,8 / 50.001,50,80` to the after
  survey, and the fill is 55137.603. At the very same spot, it's refused.
- **A point outside the boundary is paid for.** With both surveys at height 10, add `50,-1,0` to the
  after survey. The cut is 33166.683, though no point in or on the boundary moved.
- **A line that counts the corners is a corner.** The boundary `4,1 / 10,10 / 90,10 / 90,90 / 10,90`,
  in the style of a .bln file, gives 13280.000, where 12800.000 was meant.
- **Naming the ground shots as a kind takes gigabytes.** With `--breaklines GND` on scattered points
  coded `GND`, 5,000 points took 2.0 GB, and 10,000 took 7.6 GB and 28 s for 11.6 million lines. At that
  rate 20,000 would need 30 GB, which I didn't try. README.md warns of the lines, but not of the memory.
- **Slivers at a survey's edge count as gaps.** Take a full grid of 101 by 101 points, a metre apart,
  turned by 37° and written to the millimetre, with its four corners as the boundary. Its longest side
  is 47.000, and `--max-side 2` refuses it, though no ground is unsurveyed.
- **A closed boundary's first corner is listed twice** if a survey misses it, once for the first line
  and once for the last. README.md says that such a last corner is ignored.
- **Many blocks are slow if the surveys are nearly the same.** On 100,000 points that differ in one
  small patch, 2,500 blocks took 12.5 s, against 1.3 s for one outline. All of these times are of
  single runs.
