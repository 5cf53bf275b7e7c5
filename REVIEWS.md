# Reviews

## 2027-01-06, at 59b45d8
I found two bugs in how lines are read, and none in the geometry or the blocks. Both need an unusual
line, but then give wrong volumes with exit 0.

Below, ` / ` separates a file's lines and `→` is a tab. Unless a case says otherwise, the before
survey is `0,0,10 / 100,0,10 / 100,100,10 / 0,100,10`, the after survey is the same at height 8, and
the boundary is that square. "The coded square" is the before survey as `p1,0,0,10,G` and so on.

### What I tried
- 8,344 random jobs against an exact model that I wrote for this review. They had up to four blocks
  that were concave, touched or overlapped, with breaklines, limits, many ties, and grids from one
  billionth to the whole map. Every area, volume, longest side, gap and overlapping pair agreed.
- Odd numbers, separators, headers, names, codes, encodings, file names and command lines.
- A block named twice, through a link, and inside another. Files that were empty, cut short, joined
  or piped, the report piped back in, and a full disk for the output.
- 100,000 points as grids, scatter and section lines, and with a hole, long breaklines or 2,500
  blocks. A boundary of 100,000 corners. Nothing panicked. I didn't try a million points.

### Bugs
1. **In a tab-separated survey, a missing height is read as another point if the name has a space.**
   - Input: the after survey is the coded square with tabs, and then `Peg 4→30→30→→TOE`.
   - Right answer: exit 1, naming line 5. README.md says that a name is any text and is ignored, and
     that a missing value withholds the volumes. The same file with commas is refused.
   - It did: exit 0, with 5 points and a fill of 66666.667, as if (4, 30) had been shot at height 30.
     With its height filled in, the line is refused.
2. **Some spreadsheet errors in the first column drop their line unnoticed.**
   - Input: the boundary is `0,0 / 100,0 / #SPILL!,100 / 0,100`. `#ERROR!` and `########` do the
     same, and a survey loses a point in the same way.
   - Right answer: exit 1, naming line 3, as `#N/A` gets there. README.md says that such a missing
     value withholds the volumes. Its rule on comments fits this line too, but fits `#N/A` as well,
     and I take the owner's "comments stay as they are" to be about names.
   - It did: exit 0, with 3 corners and a cut of 10000.000. The square has 20000.000.

### For the owner to decide
README.md or NOTES.md allows each of the first six, and each gives volumes with no warning.
- **Other numberings.** The boundary `Point,X,Y / 1,10,10 / 2,90,10 / 5,90,90 / 4,10,90` gives a cut
  of 480.000, where 12800.000 was meant. Numbered 4, 3, 2, 1, it gives 320.000.
- **Headers that disagree.** The after survey `E,N,Z / 0,0,10 / 100,0,0 / 100,100,0 / 0,100,10` and
  the boundary `N,E / 10,10 / 10,50 / 90,50 / 90,10` give 16000.000, where 9600.000 was meant.
- **Two blocks in one file.** `10,10 / 40,10 / 40,40 / 10,40`, a blank line, and
  `10,60 / 40,60 / 40,90 / 5,90` are read as one outline, with a cut of 4000.000. As two files they
  give 3750.000.
- **A `#` in a code joins two strings.** Add `1,10,50,4,TOE #1 / 2,20,50,4,TOE #1 / 3,80,50,4,TOE #2 /
  4,90,50,4,TOE #2 / 5,50,45,10,G / 6,50,55,10,G` to the coded square, with `--breaklines TOE`. That's
  1 breakline and 13600.000. `TOE1` and `TOE2` give 13000.000. The owner has settled `#` in names,
  where a first line of `#4,50,50,4,G` or `Peg #4,50,50,4,G` turns a cut of 20000.000 into 0.000.
- **A file that's cut short** is measured if what's left can be read. The square without its last
  line gives 10000.000. A last height of `10` that's cut to `1` is read as 1.
- **Unsurveyed ground** is still paid for unless `--max-side` is given, as the owner chose. An
  L-shaped after survey gives 1800.000 in its crook, and only its longest side shows that.
- **A corner rounded onto a neighbor's side,** which is NOTES.md's open question. The blocks
  `0,0 / 30,0 / 30,20` and `0,0 / 20,13.333 / 0,20` are refused. The message names the side from
  (0, 0) to (30, 0), which only touches the sliver at one end, and not the slanted side or the corner
  that needs mending.
- **Surveys shot in lines are slow,** and README.md doesn't say so. On a square of 1,000 m, with
  100,000 points in each survey, scattered points took 5 s. With one survey's lines across the
  other's, lines 10 m apart with a shot every metre took 15 s, and 25 m apart with one every 0.4 m
  took 81 s. The zigzag that README.md warns of took 5 s with 8,000 sides, and 18 s with 16,000.
- **Twenty blocks** of 1,002 corners took 6.6 s, against 3.7 s for one outline around them. Twenty
  rectangles took 2.4 s against 1.7 s on a grid. The ticket asks for "little longer". All of these
  times are of single runs.
