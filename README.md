# benchvol

benchvol works out how much ground was moved on a mine bench. You give it a survey from before the
work, a survey from after it, and the boundary of the area to be paid for. It reports the *cut*,
where the ground went down, and the *fill*, where it rose. The two never cancel each other.

## Measuring a bench
Build the program, and then run it on the example files, from this folder:

    stet build -o tmp/benchvol
    tmp/benchvol example/before.csv example/after.csv example/boundary.csv

```
Before    example/before.csv    8 points, 10 triangles, longest side 60.000
After     example/after.csv     7 points, 8 triangles, longest side 61.503
Boundary  example/boundary.csv  6 corners, 1125.000 square units

Cut   504.239 cubic units
Fill  288.216 cubic units
```

A survey has `x,y,height` on every line, or else `name,x,y,height,code`. A boundary has `x,y` on every
line, in order around the outline. It may be concave, but it mustn't cross or touch itself. Columns
may be separated by commas, tabs or spaces. A header, blank lines and comments that begin with `#`
are skipped. Use one unit for everything, so that metres give cubic metres. NOTES.md has the rules
for unusual files.

If a line can't be read, a survey doesn't cover the boundary, or a survey gives one spot two heights,
you get no volumes. The program tells you where to look instead, on standard error.

The exit code is 0 with volumes, 1 if something in the files withholds them, 2 for a wrong command
line or a file that can't be opened or read, and 3 if the report can't be written. It's 101 if one of
the program's checks on its own work fails, which is a bug in the program and not in your files.

## Measuring several blocks
Every file after the two surveys is the boundary of a block. Blocks may share sides and corners, but
two that share any ground withhold the volumes, since it would be paid for twice.

    tmp/benchvol example/before.csv example/after.csv example/west.csv example/east.csv

```
Before    example/before.csv  8 points, 10 triangles, longest side 60.000
After     example/after.csv   7 points, 8 triangles, longest side 61.503
Boundary  example/west.csv    4 corners, 750.000 square units, cut 502.427, fill 22.027
Boundary  example/east.csv    4 corners, 375.000 square units, cut 1.812, fill 266.189

Cut   504.239 cubic units
Fill  288.216 cubic units
```

## Following crests and toes
Each survey is joined into triangles, which can cut across a crest or a toe. To prevent that, name the
*kinds* of string to follow, as in `--breaklines CREST,TOE`. A code matches if it's exactly a kind
and then any digits, so `TOE`, `TOE1` and `TOE01` are three different strings. A *segment* joins each
matching point to the next one in its file with the same code, unless both are at one spot. A
*breakline* is a code that has a segment.

    tmp/benchvol --breaklines TOE example/before.csv example/coded.csv example/boundary.csv

```
Before    example/before.csv    8 points, 10 triangles, 0 breaklines, longest side 60.000
After     example/coded.csv     7 points, 8 triangles, 1 breakline, longest side 61.503
Boundary  example/boundary.csv  6 corners, 1125.000 square units

Cut   485.606 cubic units
Fill  288.781 cubic units
```

The volumes are withheld if two segments of a survey cross anywhere but at one of its points, or if
neither survey has a breakline of a kind that you named.

## Limiting the gaps in a survey
A survey covers all the ground inside a string pulled tight around its points, so triangles bridge
any part that wasn't shot. A triangle is *used* if it shares some area with the inside of a boundary,
and the report shows each survey's longest used side. With `--max-side`, any used side that's longer
than your limit withholds the volumes:

    tmp/benchvol --max-side 60 example/before.csv example/after.csv example/boundary.csv

```
example/after.csv: a gap of 61.503 from (512299, 7012440.5) to (512360.5, 7012441)
example/after.csv: a gap of 61.503 from (512299.5, 7012399) to (512361, 7012399.5)
benchvol: the volumes are withheld
```

## What to watch for
These mistakes can give wrong volumes with no warning, so check your files and the report's counts.
- A no-data height such as -9999 is measured like any other height.
- Headers aren't read, so x and y must be in the same order in all of the files.
- A second outline in a boundary's file, or a line that counts the corners, is read as more corners.
  A file that's cut short may still be measured.
- Point numbers in a boundary are only noticed if they rise all the way down the file.
- A line that begins with `#` is usually a comment, even if you meant it as a point named `#4`.
- A near miss in a code, such as `toe` or `TOE 1`, takes the point out of its string. Sorting a survey
  changes its strings too, since they follow the order of the lines.
- In `7,1,2,3,TOE #CHECK!`, the note looks like a spreadsheet's error and becomes part of the code, so
  the point leaves its string. Write `# CHECK!` for a comment.
- Saving as Windows-1252 can turn a code such as `BŐK` into `B?K`, so save your surveys as UTF-8.

Some good jobs are refused, or are slow.
- Slivers at a survey's very edge can count as gaps, if the boundary runs along that edge.
- Where a block's corner is partway along another's slanted side, rounding can make them overlap.
  Give both blocks that corner.
- Naming scattered ground shots as a kind can take gigabytes, since every crossing is listed.
- Surveys that are shot in lines across each other's are slow. With 100,000 points each, lines 25 m
  apart took 93 seconds, and scattered points on rough ground took 6. A million scattered points each
  take up to about a minute and 1 GB, on four cores.

## How it works
Each survey becomes a Delaunay triangulation, constrained to follow any segments. The ground that the
boundary shares with one triangle of each survey is the base of a *prism*, which is split along the
line where the two triangles cross. That's all done in exact fractions. Each prism's volume is then
rounded up by less than 10⁻²⁷ cubic units, and the totals are rounded to three places.

## What's proved and what's only tested
The proofs start from the points that were read, and stop at the unrounded figures and the list of
problems. They're about runs that finish, so none says that the checks below always pass.

These things are proved for all inputs:
- You only get volumes if neither survey gives a spot two heights, and each covers every corner of
  every boundary. Such surveys are only refused for a fault in a boundary, an overlap, a crossing, a
  kind with no breakline, or a gap that's over your limit.
- A refusal lists each corner that a survey misses, or says that it encloses no ground. It lists at
  least one of any two shots that conflict, and it blames no survey for a problem that it doesn't
  have. Every problem in the list gets a line on standard error.
- A boundary is refused exactly when it has under three sides, or its sides are found to cross or
  touch. If no boundary has a fault, exactly the pairs of blocks that are found to overlap are refused.
- The segments are those described above. Any two that cross away from their survey's points withhold
  the volumes, as does a kind with no breakline, and a refusal lists exactly those.
- The longest side is the longest of the triangles that are found to be used. If nothing else is
  wrong, a limit refuses exactly the used sides that are over it. One that passes changes no figure.
- The surfaces are made of the surveys' own points, and merging repeated points loses no measurement.
- The part of a prism that's measured as cut has every corner where the ground went down, and none
  where it rose, and its volume is exact before it's rounded up. The same goes for fill.
- The totals are the sums of the blocks, and each block is the sum of its prisms, with no pair of
  triangles counted twice. A block has the same volumes when it's run alone, and the order of the
  blocks changes neither the totals nor whether you get them.
- Swapping the surveys swaps the totals exactly. Moving the job east, north or up leaves them as they
  were, and so does reordering a survey's lines if each string keeps its segments. None of those
  changes a longest side, or brings on any of these refusals.
- Two surveys with the same measurements and segments give no cut and no fill.

These things are checked on every run, before any volume is printed:
- Each survey's triangles use all of its points, cover its ground once, and cut across no segment.
- Each block's prisms add up to its boundary's area, to within 2 × 10⁻¹⁸ square units each. Only this
  shows that no ground was lost between cut and fill. It's skipped if the two surveys are the same.
- No area or volume is negative.

These things are only tested, the geometry mostly against slow models on generated jobs:
- The checks above pass on good jobs, and notice a triangle that's lost or doubled.
- The measured ground lies inside the boundary, and the triangles are Delaunay's.
- The program rightly finds which sides of a boundary meet, which blocks overlap, and which triangles
  are used.
- The files and the options are read as described here and in NOTES.md.
- The counts, the rounding, the exit codes, and the wording and order of what's printed are right.
- Surveys of 100,000 points give their exact volumes. The extra time for a detailed boundary, twenty
  blocks or thousands of short segments stays within set bounds.

## Working on the program
`stet test --scripts` runs the tests, and `stet prove --list-claims` proves and lists the claims.
src/main.stet reads the files through src/input/, src/job.stet checks them, src/site.stet measures
them, and src/report.stet words the result. The longer proofs are in src/proofs/, and the tests that
run the whole program are in src/end_to_end/ and test/. To ship it, run `stet release -o out/benchvol`.
