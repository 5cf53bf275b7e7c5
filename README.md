# benchvol

Reports the cut and the fill between two surveys of a mine bench, inside a boundary.

    stet build -o tmp/benchvol    # or, to ship it, stet release -o out/benchvol
    tmp/benchvol example/before.csv example/after.csv example/boundary.csv

```
Before    example/before.csv    8 points, 10 triangles
After     example/after.csv     7 points, 8 triangles
Boundary  example/boundary.csv  6 corners, 1125.000 square units

Cut   504.239 cubic units
Fill  288.216 cubic units
```

Cut is where the ground went down, and fill is where it rose. Use one unit for every coordinate and
height: metres in give cubic metres out.

## The files
- A survey has `x y height` on each line, in any order. A point that's repeated counts once.
- A boundary has `x y` on each line, in order around the outline, either way. It may be concave, but
  mustn't cross or touch itself. A third column, or a last corner that repeats the first, is ignored.
- Columns are split by commas, or else by spaces or tabs. Blank lines, comments from `#` on, and a
  header line with no digits in it are skipped. Remove any column of point numbers or codes.
- Numbers are read to nine decimal places, and can be up to 4,000,000,000 either side of zero.

## When the volumes are withheld
If a survey gives one spot two heights, or doesn't cover the boundary, you get no volumes, and a
line on standard error for each problem:

```
before.csv:5: conflicting heights at (10, 0): 5.02 here, but 5 on line 2
boundary.csv:6: the corner at (0, 10) isn't covered by after.csv, which stops 0.250 short of it
benchvol: the volumes are withheld
```

A survey covers the convex hull of its points, which is the shape of a string pulled tight around
them. Gaps inside that are bridged by triangles, however wide they are.

The exit code is 0 with volumes, 1 if something in the files withholds them, 2 for a wrong command
line or a file that can't be read, and 3 if the report can't be written.

## How it works
Each survey becomes a Delaunay triangulation. Where four points share a circle, as on a grid, the
diagonal avoids the one with the greatest x, and then y. Points that are nearly in line are neither
snapped nor dropped, and just make thin triangles.

The ground that the boundary shares with one triangle of each survey is the base of a prism, which
is split along the line where the two triangles cross. That's all done in exact fractions. Each
prism's volume is then rounded up by less than 10⁻²⁷ cubic units, and the totals to three places.

On four cores, two surveys of 100,000 points take about 2 seconds, and two of a million points about
20 seconds and 900 MB.

## What's proved, and what's tested
Proved, for all inputs:
- Volumes are only printed if neither survey's points give a spot two heights, and every corner of
  the boundary is within the hull that was found for each survey. Surveys that pass both checks are
  only refused for a fault in the boundary itself.
- Each conflict that's found is real, and each corner outside a hull is in the list of problems.
  Merging repeated points loses no measurement.
- A triangle's plane goes through its three points.
- In one prism, the part that's measured as cut has no corner where the ground rose, and the part
  that's measured as fill has none where it went down. There's no cut unless the ground went down at
  some corner, and no fill unless it rose at one. Swapping the two planes swaps cut and fill.

Only tested:
- The size of the volumes, and that all the ground inside the boundary is counted once. The
  triangulation and the totals are compared with a slow model on generated jobs, and the totals with
  an exact answer on 100,000 points.
- That swapping the surveys swaps the totals, that moving the job on the map changes nothing, and
  that the order of a survey's lines doesn't matter.
- Reading the files, finding the hull, checking the boundary, and the wording of what's printed.

Checked on every run: no prism's volume is negative.
