# Notes

## Rules that must always hold
1. Cut and fill never cancel. Where the surfaces cross, each side of that line counts in full.
2. All of the ground inside the boundary is counted once, and none outside it, even if the boundary
   is concave. So blocks that share any ground get no volumes, with no tolerance.
3. Swapping the surveys swaps cut and fill, and moving the whole job to other map coordinates changes
   neither. Nor does either change a survey's longest side, or whether I'm refused. That holds with
   or without breaklines.
4. If a survey doesn't cover the boundary, or gives one spot two heights, I'm told where, and I get
   no volumes.
5. Two surveys with the same points and the same segments show no cut and no fill. The order of the
   lines in a file only matters through the segments that it makes.
6. If I give a limit, I get volumes only when no used triangle of either survey has a longer side,
   even if the two surveys are the same, and they're the volumes that I'd get without it. Otherwise
   I'm told each such side. Gaps are only looked for when nothing else is wrong.
7. No triangle that my volumes rest on cuts across a breakline of its survey. Codes change nothing
   unless I give `--breaklines`.
8. If two segments of one survey cross away from that survey's points, or a kind that I name has no
   breakline in either survey, I'm told each such pair or kind, and I get no volumes.
9. The figures on a block's line are those that it gets when run alone, and the totals are the
   blocks' volumes, added before rounding. A problem with any block withholds all of them. The order
   in which I name the blocks changes neither the totals nor whether I get them.
10. Every line that isn't blank, a comment or the header is either read as the point that it gives,
    or stops the run. Points with no empty column or `#` read the same with tabs as with commas.
11. Saving a survey as Windows-1252 may withhold my volumes, but never changes them, unless it turns
    a code into another valid one, as when `BŐK` becomes `B?K`. The file no longer shows that change,
    and a kind that only one survey has is accepted.

## Other rules
- Spots are the same only if they're equal to nine places. Coverage has no tolerance either.
- There's no tolerance between two shots of one spot: any difference in height is a conflict. Shots
  that are a billionth apart on the map are different spots, and may differ by any amount.
- A conflict withholds the volumes even if it's outside the boundary.
- A point outside the boundary may change the triangles inside it, and so the volumes, as each
  survey is joined whole and then clipped.
- A boundary may run along the very edge of a survey.
- A limit has the range of any other number. So a longest side of over 4,000,000,000, which only a
  survey of much of the map can have, is printed but can't be given back as a limit.
- Giving `--max-side` twice is a wrong command line, so that one limit can't undo another.
- A number that's halfway between two billionths is rounded toward the greater, whatever its sign.
- A total that's halfway between two thousandths is rounded up.
- A line may end with LF, CR LF or a bare CR, and one file may mix them.
- A line that isn't a point stops the run at once, so only the first is reported. Otherwise one run
  reports every conflict, every corner that isn't covered, every crossing, every kind with no
  breakline, and each boundary's first fault. If no boundary has a fault, it reports every overlap.
- A boundary that looks numbered stops the run too, unless one of its lines or an earlier file has
  already done so. It takes two lines to look numbered, and a last line only repeats the first if all
  three of its numbers do.
- A file that's named twice is two blocks, so its fault or its missed corners are listed twice.
- A `#` starts a comment even in a point's name. So `#4,0,0,10,TOE` is skipped, and
  `Peg #4,0,0,10,TOE` is just `Peg`, which is refused.
- A header's words aren't read, so all three files need x and y in the same order.
- A header's neighboring columns are only the same if their bytes are, so `x,X` is a header.
- A missing value in a first line may have one sign, inside one pair of double quotes.
- A survey's first point sets its form, so a change of form is blamed on the later line.
- Between commas, a point's name may be empty. After its first letter, a code may hold anything that
  doesn't end its column.
- The kinds in `--breaklines` aren't trimmed, so `CREST, TOE` is a wrong command line.
- If a string has one spot twice in a row, its next segment starts at the later of the two lines.
- A stretch that's shot twice is two segments, so whatever crosses it gets a line for each.
