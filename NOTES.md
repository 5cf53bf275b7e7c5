# Notes

## Rules that must always hold
1. Cut and fill never cancel. Where the surfaces cross, each side of that line counts in full.
2. All of the ground inside the boundary is counted once, and none outside it, even if the boundary
   is concave. So blocks that share any ground get no volumes, with no tolerance.
3. Swapping the surveys swaps cut and fill, and moving the whole job to other map coordinates changes
   neither. Nor does either change a survey's longest side, or whether I'm refused. That holds with
   or without breaklines.
4. If a survey doesn't cover the boundary, or gives one spot two heights, I'm told where, and I get
   no volumes.
5. Two surveys with the same points and the same segments show no cut and no fill. The order of the
   lines in a file only matters through the segments that it makes.
6. If I give a limit, I get volumes only when no used triangle of either survey has a longer side,
   even if the two surveys are the same, and they're the volumes that I'd get without it. Otherwise
   I'm told each such side. Gaps are only looked for when nothing else is wrong.
7. No triangle that my volumes rest on cuts across a breakline of its survey. Codes change nothing
   unless I give `--breaklines`.
8. If two segments of one survey cross away from that survey's points, or a kind that I name has no
   breakline in either survey, I'm told each such pair or kind, and I get no volumes.
9. The figures on a block's line are those that it gets when run alone, and the totals are the
   blocks' volumes, added before rounding. A problem with any block withholds all of them. The order
   in which I name the blocks changes neither the totals nor whether I get them.
10. Every line that isn't blank, a comment or the header is either read as the point that it gives,
    or stops the run. Points with no empty column or `#` read the same with tabs as with commas.
11. Saving a survey as Windows-1252 may withhold my volumes, but never changes them, unless it turns
    a code into another valid one, as when `BŐK` becomes `B?K`. The file no longer shows that change,
    and a kind that only one survey has is accepted.

## Other rules

### Lines and numbers
- A line may end with LF, CR LF or a bare CR, and one file may mix them.
- Leaving aside its comment and outer blanks, a line is split at its commas, or else at its tabs, or
  else at its spaces. Spaces around a column are dropped, but not those inside one.
- Between tabs or spaces, empty columns aren't counted, so a missing value is only noticed if its line
  is left with too few. `Peg 4 30 30 TOE` is a point named `Peg`.
- A comment runs from a `#` that starts the line or follows a blank, even in a name. So
  `Peg #4,0,0,10,TOE` is just `Peg`, which is refused.
- A spreadsheet's error never starts a comment. It's `#N/A`, `#DIV/0!`, a `#` with capitals from A to Z
  and then `!` or `?`, or three or more `#` with a comma or a tab right after.
- The first line that isn't blank or a comment is a header, unless it has a digit, even in its comment,
  or two neighboring columns with the same bytes, even empty ones, or a missing value.
- A missing value there is `NaN`, `nan(ind)`, `inf` or `infinity`, in any case, or starts with a
  spreadsheet's error. It may have one sign, inside one pair of double quotes.
- Numbers are read to nine places, and can be up to 4,000,000,000 either side of zero. One that's
  halfway between two billionths is rounded toward the greater, whatever its sign.
- A total that's halfway between two thousandths is rounded up.

### Surveys
- A survey's first point sets whether it's coded, so a change of form is blamed on the later line. One
  survey may be coded and the other not.
- A name is any text, and is ignored. A code begins with a letter from A to Z, in either case, and may
  go on with anything that doesn't end its column. Either may be empty, but only between commas.
- A repeated point counts once. Spots are the same only if they're equal to nine places, and then any
  difference in height is a conflict, even outside the boundary.
- Coverage has no tolerance, but a boundary may run along the very edge of a survey.
- Each survey is joined and counted whole, so a point outside the boundary may change the volumes.
- Where four points share a circle, as on a grid, the diagonal avoids the one with the greatest x, and
  then y. Points that are nearly in line are neither snapped nor dropped.

### Boundaries
- A boundary may run either way round, and a last corner that repeats the first is ignored. So is a
  third column, which has to be on every line or on none.
- A boundary of three columns looks numbered, and is refused, if its first column rises by a whole
  number at every step. That takes two lines, leaving aside a last one that repeats all of the first.
- A file that's named twice is two blocks, which overlap. Its fault or missed corners are listed twice.

### Options
- Options may come before or after the files, and apply to every block. Giving one twice is a wrong
  command line, so that one limit can't undo another.
- A kind begins with a letter, doesn't end with a digit, and counts once if it's repeated. Kinds aren't
  trimmed, so `CREST, TOE` is a wrong command line.
- If any kind isn't ASCII, a code that isn't UTF-8, or that spells a kind in Windows-1252, is a bad
  line. Otherwise codes may hold any bytes, as names, headers and comments always may.
- If a string has one spot twice in a row, its next segment starts at the later of the two lines. A
  stretch that's shot twice is two segments, so whatever crosses it gets a line for each.
- Segments may touch or overlap along a line. They're followed, and their crossings are refused, even
  outside the boundary or at equal heights. A point that's exactly on one splits it, and keeps its own
  height. No point is added.
- A side is measured on the map, without heights, and whole, even along a breakline or outside the
  boundary. Its length is printed rounded up, and one that equals the limit passes.
- A limit is read as any other number is, and has to be above zero. So a longest side of over
  4,000,000,000 is printed, but can't be given back as a limit.

### The order of problems
- A line that isn't a point stops the run at once, so only the first is reported. So does a boundary
  that looks numbered, unless one of its lines or an earlier file has already done so.
- Otherwise each boundary's first fault comes first, in the order given. If there's none, each pair of
  blocks that overlap gets one line, which names a side of one of the two.
- Then come the before survey's problems, and the after survey's: conflicts, then missed corners by
  boundary, then crossings by the lines that they start on. Absent kinds come last, in the order given.
- Gaps are listed for the before survey first, and in order of their ends, by x and then y.
