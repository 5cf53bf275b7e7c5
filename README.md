# benchvol

Reports the cut and the fill between two surveys of a mine bench, inside one or more boundaries.

    stet build -o tmp/benchvol    # or, to ship it, stet release -o out/benchvol
    tmp/benchvol example/before.csv example/after.csv example/boundary.csv

```
Before    example/before.csv    8 points, 10 triangles, longest side 60.000
After     example/after.csv     7 points, 8 triangles, longest side 61.503
Boundary  example/boundary.csv  6 corners, 1125.000 square units

Cut   504.239 cubic units
Fill  288.216 cubic units
```

Cut is where the ground went down, and fill is where it rose. Use one unit for every coordinate and
height: metres in give cubic metres out.

## The files
- A survey has `x y height` on each line, in any order. A point that's repeated counts once.
- Or it has `name x y height code` on every line. The name is any text, and is ignored, though a `#`
  can still start a comment there. A code begins with a letter from A to Z, in either case, or is
  empty after its comma. Numeric codes aren't read, and withhold the volumes. One survey may be coded
  and the other not.
- A boundary has `x y` on each line, in order around the outline, either way. It may be concave, but
  mustn't cross or touch itself. A last corner that repeats the first is ignored. So is a third
  column, which has to be on every line or on none.
- A boundary of three columns is refused if its first column rises by a whole number from each line
  to the next, leaving aside a last line that repeats the first, since that looks like
  `number,x,y`. If it really is `x,y,height`, remove the heights. Other numberings, such as one that
  counts down or starts again, aren't noticed, and are read as `x,y,height`.
- Leaving aside its comment and outer blanks, a line is split at its commas, or else at its tabs, or
  else at its spaces. Spaces around a column are dropped. Between commas or tabs, a name or a code may
  hold spaces, and `0 0` is one column, which isn't a number. Remove any other columns.
- Empty columns between tabs aren't counted, so that tabs can line the columns up. A line with a
  missing value then has too few, and is refused. So is one with an empty name or code.
- Blank lines, comments and a header are skipped. A comment runs from a `#` that starts the line or
  follows a space or a tab. A missing value, such as `NaN`, `-1.#IND` or a spreadsheet's error,
  withholds the volumes.
- A *spreadsheet's error* never starts a comment. It's `#N/A`, `#DIV/0!`, a `#` with one or more
  capitals from A to Z and then `!` or `?`, as in `#SPILL!`, or three or more `#` with a comma or a
  tab right after. A row of `#` alone is a comment, and so is `#4,50,50,4,G`.
- The first line that isn't blank or a comment is a header, unless it has a digit, even in its
  comment, or two neighboring columns that are the same, even empty ones. Nor is it one if a column
  is `NaN`, `nan(ind)`, `inf` or `infinity`, in any case, or starts with a spreadsheet's error. Those
  also count with a sign or in double quotes.
- Numbers are read to nine decimal places, and can be up to 4,000,000,000 either side of zero.

### What these rules can't notice
Each of these gives volumes with no warning, so check the report's counts of points and corners.
- A line that begins with any other `#` is a comment. So `#NV,100`, `##,100` and `######## 100` lose
  their corner, and a point named `#4` is skipped.
- Between spaces, `Peg 4 30 30 TOE` is a point named `Peg`, at (4, 30) and height 30, even if it was
  meant as `Peg 4` with no height. Use commas or tabs if a name has a space.
- Between tabs, a missing value is only noticed by the count of columns. A line that has one column
  too many as well is read with its numbers shifted.
- An error after a code, as in `7,1,2,3,TOE #CHECK!`, is part of that code, so the point leaves its
  string. Write `# CHECK!` for a comment.
- A first line with no digit, no known missing value and no two neighbors the same is a header, as
  `NA,NULL` is. So is a name and a code with only tabs between them.
- A code that's changed as it's saved, but is still valid UTF-8, is just another code. Windows-1252
  has no `Ő`, so `BŐK` may be saved as `B?K` or `BOK`, and lose its breakline. A code that was already
  garbled, such as `BÃ–K`, is saved as the very bytes that `BÖK` has in UTF-8, and matches that kind.

## Several blocks
Every file after the two surveys is the boundary of a block, and the options apply to all of them:

    benchvol before.csv after.csv west.csv east.csv

```
Before    before.csv  4 points, 2 triangles, longest side 50.000
After     after.csv   4 points, 2 triangles, longest side 50.000
Boundary  west.csv    4 corners, 600.000 square units, cut 300.000, fill 0.000
Boundary  east.csv    4 corners, 600.000 square units, cut 0.000, fill 300.000

Cut   300.000 cubic units
Fill  300.000 cubic units
```

A block's figures are those that it gets alone. The totals are added before rounding, so their last
places may differ from the sum of the lines. A problem with any block withholds all of the volumes.
Each boundary's first fault is listed in the order given, and so are the corners that a survey misses.

Blocks may share sides and corners, but no ground, as that would be paid for twice. Two that overlap
by any amount withhold the volumes, and so does a block that's inside another or is named twice:

```
west.csv: overlaps pit.csv at the side from (2, 2) to (8, 2), so some ground would count twice
benchvol: the volumes are withheld
```

Each such pair gets one line, ahead of the surveys' problems, and the side belongs to one of the two.
Overlaps are only looked for when no boundary has a fault. Where one block's corner is partway along
another's slanted side, rounding can put it just over. Give both blocks that corner.

## Breaklines
Triangles can cut across a crest or a toe. To have them follow your coded strings, give
`--breaklines CREST,TOE`, before or after the files. Without it, codes change nothing.

- The option names the *kinds* of string to follow in both surveys. Each begins with a letter, and
  doesn't end with a digit. A repeated kind counts once.
- A code matches if it's exactly a kind, in the same case, and then any digits or none. `TOE`, `TOE1`
  and `TOE01` are three strings. `TOES` and `toe` don't match.
- If any kind has a character outside ASCII, every code has to be UTF-8. One that isn't is refused
  like any bad line, and so is one that spells a kind in Windows-1252. Names, headers and comments
  may hold any bytes, and so may codes if the kinds are all ASCII.
- A *segment* joins each matching point to the next in its file with the same code, whatever lines
  lie between, unless both are one spot. So the order of the lines matters, but only through the
  segments. Repeat a point to close a string, or to share it with another.
- A *breakline* is a code with at least one segment. The report counts each survey's, as in
  `10 points, 10 triangles, 2 breaklines, longest side 40.000`.

A survey's triangles have sides along all of its segments, inside the boundary or not. A point that's
exactly on a segment splits it, and keeps its own height. No point is added. Sides along a breakline
count toward the longest side and `--max-side`, like any others.

Segments may touch, overlap along a line, or cross at one of that survey's points. Two of one survey
that cross anywhere else withhold the volumes, even outside the boundary or at equal heights. So does
a kind with no breakline in either survey:

```
after.csv:2: CREST from line 2 to line 4 crosses TOE from line 3 to line 5
benchvol: neither survey has a breakline coded TOW
benchvol: the volumes are withheld
```

Crossings follow that survey's other problems, in order of the lines that the two segments start on.
The kinds come last, in the order that you gave them.

## Gaps in a survey
A survey covers the convex hull of its points, which is the shape of a string pulled tight around
them. Gaps inside that are bridged by triangles, so the report shows the widest gap that the volumes
rest on, as each survey's longest side.

That's the longest side of any triangle that's *used*, which is one that shares some area with the
inside of any boundary. Touching it along a line or at a point isn't enough. A side is measured on
the map, without heights, and whole, even where it runs outside the boundary. Its length is rounded
up to three places. The counts of points and triangles are of the whole survey.

To limit the gap, give `--max-side LENGTH`, before or after the files. LENGTH is read as a number in
a file is, and has to be above zero. If a used triangle of either survey has a longer side, the
volumes are withheld, even if the two surveys are the same, and each such side gets one line:

```
after.csv: a gap of 127.280 from (10, 100) to (100, 10)
benchvol: the volumes are withheld
```

The comparison is exact, so a side that equals the limit passes, and so does the report's own
figure. The before survey's gaps come first, and each survey's are in order of their ends, by x and
then y. Gaps are only looked for when nothing else withholds the volumes.

## When the volumes are withheld
If a survey gives one spot two heights, or doesn't cover the boundary, you get no volumes, and a
line on standard error for each problem:

```
before.csv:5: conflicting heights at (10, 0): 5.02 here, but 5 on line 2
boundary.csv:6: the corner at (0, 10) isn't covered by after.csv, which stops 0.250 short of it
benchvol: the volumes are withheld
```

The exit code is 0 with volumes, 1 if something in the files withholds them, 2 for a wrong command
line or a file that can't be read, and 3 if the report can't be written. It's 101, with no volumes,
if one of the program's checks on its own work fails. That's a bug in the program, not in your files.

## How it works
The job is first moved so that the middle of its surveys is at zero, and the survey with more
triangles always leads the overlay. So the same sums are done wherever the job is on the map, and
whichever survey is named first.

Each survey becomes a Delaunay triangulation. Where four points share a circle, as on a grid, the
diagonal avoids the one with the greatest x, and then y. Points that are nearly in line are neither
snapped nor dropped, and just make thin triangles. With breaklines it's the constrained Delaunay
triangulation: the sides that cross a segment are removed, and the holes are filled by the same
circle test and the same tie rule.

All of a survey's points are joined, including those outside the boundary. So a point that only one
survey has can change the triangles near it, and show cut or fill between points that didn't move.

The ground that the boundary shares with one triangle of each survey is the base of a prism, which
is split along the line where the two triangles cross. That's all done in exact fractions. Each
prism's volume is then rounded up by less than 10⁻²⁷ cubic units, and the totals to three places.

On four cores, two surveys of 100,000 points take about 2 seconds, and two of a million points about
20 seconds and 900 MB. A million that cross each other nearly everywhere took a minute and 1,050 MB.

A boundary of thousands of corners adds little, unless thousands of its sides cross the same line.
On surveys of four points, 24,000 corners that waver across the line between cut and fill take 3
seconds, and a zigzag of 24,000 sides across the triangles too takes 10. That zigzag takes 4 even if
the two surveys are the same, since it's still clipped to find their longest sides.

Each survey is joined once, however many blocks there are. On 100,000 points, twenty blocks of four
corners take about 30% longer than one outline around them, and twenty of 1,000 corners about 60%.

5,000 short segments add next to nothing to surveys of 100,000 points. Segments that run right across
a survey make long, thin triangles, and a hundred of those can triple the time. A string whose lines
have been shuffled crosses itself all over: one of 5,000 points gets 3 million lines.

## What's proved, what's checked and what's tested
The proofs start from the points that were read, and stop at the unrounded figures and the list of
problems. So reading the files, and what each printed line says, are only tested. The proofs are about
runs that finish: none says that the program can't stop at one of the checks below.

Proved, for all inputs:
- **Coverage.** You only get volumes if neither survey gives a spot two heights, and each covers
  every corner of every boundary. A corner is covered if it's in or on a triangle of any three of the
  survey's points. Such surveys are only refused for a fault in a boundary, an overlap, a crossing, a
  kind with no breakline, or a gap that's over the limit.
- **Breaklines.** A survey's segments are exactly those that "Breaklines" describes, and there are
  none without the option. If two of them cross away from that survey's points, or a kind has no
  breakline in either survey, the volumes are withheld. A refusal lists exactly those pairs and kinds.
- **Gaps.** A survey's longest side is the longest side of its used triangles. If nothing else is
  wrong, the volumes are withheld exactly when a used triangle has a side over your limit, and those
  sides are listed, once each and in order. If something else is wrong, none is listed. A limit that
  passes changes neither the volumes nor the longest sides. Finding the used triangles is only tested.
- **You're told where.** A refusal lists each corner that a survey misses, or says that the survey
  encloses no ground at all. Of any two shots that give one spot different heights, it lists at least
  one. Neither survey is blamed for a problem that it doesn't have. Every problem in the list gets a
  line on standard error.
- **A boundary** is accepted exactly when it has at least three sides, and no two are found to cross
  or touch, other than neighbors at their corner. A refusal names each boundary that isn't accepted.
  Telling whether two sides cross or touch is only tested.
- **Blocks.** If a job gets its volumes, each of its blocks gets the same outline and volumes when
  it's run alone. The order of the blocks changes neither the totals nor whether you get them.
- **Overlaps.** If no boundary has a fault, every two blocks are compared. Any two that are found to
  share ground withhold the volumes, and exactly those pairs are listed. Telling whether two blocks
  share ground is only tested.
- **The surfaces** are made of the survey's own points. Merging repeated points loses no measurement
  and invents none, and a triangle's plane goes through its three points.
- **Cut and fill never cancel.** The part of a prism that's measured as cut has every corner where
  the ground went down, and none where it rose. If the ground went down somewhere and rose nowhere,
  it's the whole prism. Its volume is exact, and then rounded up by less than 10⁻²⁷ cubic units. The
  same goes for fill. It isn't proved that both parts reach the line where the surfaces cross, with
  no ground lost between them. That rests on the check of areas below.
- **The totals** are the sums of the blocks' cuts and of their fills, and a block's are the sums of
  its prisms'. Each prism stands inside one triangle of each survey, and is measured between those
  two. No pair of triangles is counted twice in a block. That the prisms have the boundary's area is
  checked on each run, and that they lie inside the boundary is only tested.
- **Swapping the surveys** swaps the totals exactly. **Moving the job** east, north or up leaves them
  exactly as they were. So does reordering or repeating a survey's lines, if each string keeps its
  segments. None of those changes either survey's longest side, or whether the job is refused for any
  of the problems above. Two surveys with the same measurements and segments give no cut and no fill.
  All of this holds with or without breaklines.

Checked on every run, before any volume is printed:
- Each survey's triangles use all of its points, run counterclockwise, and meet edge to edge out to
  its hull. It's proved that if they pass, then no spot is inside two of them, and each spot inside
  the hull is in one. A spot here is any place that can be written to nine decimal places.
- No triangle cuts across a segment of its survey. It's proved that if the triangles pass, then no
  place on a segment is inside one of them, and that the volumes rest on those very triangles.
- Each block's measured ground, after all clipping and splitting, adds up to its boundary's area, to
  within 2 × 10⁻¹⁸ square units for each prism. As no pair of triangles is counted twice, one that's
  lost can't be made up for by one that's doubled. This check is skipped if the two surveys have the
  same measurements and segments, since nothing is measured then.
- No area or volume is negative.

Only tested:
- That those checks pass on good jobs, and that they notice a triangle that's lost or doubled.
- That the ground which is measured lies inside the boundary, and doesn't just have its area. The
  totals are compared with a slow model on generated jobs, from the files to the printed figures,
  and with exact answers on 100,000 points.
- That the triangles are Delaunay's, and that the boundary's verdict is right. Each is compared with
  an independent model, the boundary on every outline of up to five corners on a grid of nine, and on
  longer generated ones.
- That with breaklines, every other side obeys the circle test. The triangles are compared with a
  model that flips sides until they do, and so are the totals, the gaps and the crossings that are
  printed. Benches of 100,000 points and 5,000 segments give their exact volume.
- Whether two blocks share ground. That's compared with a model that measures the area in both, on
  generated outlines that often touch. Twenty blocks that fill an outline give its totals on 100,000
  points. The side that's named, and that each fault and overlap is listed once, are only tested too.
- Counting the breaklines, and that each crossing and each kind is listed only once.
- Which triangles are used. That's compared with an exact model that does no clipping, and so are
  the longest sides and the gaps that are printed, on generated jobs. A hole in a grid of 100,000
  points is tried too.
- That a full grid which both surveys share gets the same triangles, whatever they have beyond it.
  That isn't so for scattered points, as "How it works" says.
- That every line which isn't blank, a comment or the header is read as its point or refused, and
  that tabs read as commas do. Those are tried on generated names, codes, headers and missing values.
- That saving a survey as Windows-1252 doesn't change the volumes, on generated jobs with accented
  kinds. "What these rules can't notice" has the exceptions.
- That the time grows about as the corners do, for boundaries that cross one line 16,000 times. Their
  totals are compared with an exact model.
- Reading the files, the limit and the kinds, noticing point numbers, rounding the totals and the
  lengths to three places, the exit codes, and the wording and the order of what's printed. That
  includes which file, line, place or figure a printed line gives.

`stet prove --list-claims` lists the claims. The longer arguments for them are in src/proofs/.
