// Surveys and boundaries that can be read, but not measured.
import server/scenarios { run_command }
import ../main { with_files, withheld }
import ./sites { pad_at_5, pad_ell_edge, pad_ramp, plot_at_10 }

test "a corner that isn't covered is named, with the survey that misses it" with scenarios {
  with_files(pad_at_5, "0 0 1\n10 0 1\n10 9.75 1\n0 9.75 1", pad_ell_edge, () => {
    expect run_command("old new edge") == withheld([
      "edge:5: the corner at (5, 10) isn't covered by new, which stops 0.250 short of it",
      "edge:6: the corner at (0, 10) isn't covered by new, which stops 0.250 short of it",
    ])
  })
}

test "a conflict is named, with both lines and both heights" with scenarios {
  with_files(pad_at_5 + "10 0 5.02", pad_ramp, pad_ell_edge, () => {
    expect run_command("old new edge")
      == withheld(["old:5: conflicting heights at (10, 0): 5.02 here, but 5 on line 2"])
  })
}

test "a boundary that crosses itself is refused" with scenarios {
  with_files(pad_at_5, pad_ramp, "0 0\n9 9\n9 0\n0 9", () => {
    expect run_command("old new edge") == withheld([
      "edge:1: the boundary crosses or touches itself: the side from (0, 0) to (9, 9) "
        + "meets the side from (9, 0) to (0, 9), which starts on line 3",
    ])
  })
}

test "an empty survey and an empty boundary are both named" with scenarios {
  with_files(pad_at_5, "", "", () => {
    expect run_command("old new edge") == withheld([
      "edge: a boundary needs at least three different corners",
      "new: covers none of the boundary, as it doesn't have three points that are out of line",
    ])
  })
}

test "a boundary that crosses itself and a survey in one line are both named" with scenarios {
  with_files(plot_at_10, "0,0,9\n20,15,9\n40,30,9\n", "0,0\n30,30\n30,0\n0,30\n", () => {
    expect run_command("old new edge") == withheld([
      "edge:1: the boundary crosses or touches itself: the side from (0, 0) to (30, 30) "
        + "meets the side from (30, 0) to (0, 30), which starts on line 3",
      "new: covers none of the boundary, as it doesn't have three points that are out of line",
    ])
  })
}

// Each survey is a strip that ends at x = 10, and every corner but the first two is east of that.
test "however many problems there are, each is printed once and in order" with scenarios {
  count = each(1, 6, 300)
  var before = "0 0 5\n10 0 5\n10 999 5\n0 999 5\n", after = copy before
  var outline = "0 999\n0 0\n", old_conflicts = List<Text>(), new_conflicts = List<Text>()
  var old_misses = List<Text>(), new_misses = List<Text>()
  for at in 0..count {
    before.add("1 {at} 5\n1 {at} 6\n")
    after.add("0 0 {at + 6}\n")
    outline.add("{11 + at % 2} {at}\n")
    old_conflicts.push(
      "old:{2 * at + 6}: conflicting heights at (1, {at}): 6 here, but 5 on line {2 * at + 5}"
    )

    new_conflicts.push(
      "new:{at + 5}: conflicting heights at (0, 0): {at + 6} here, but 5 on line 1"
    )
    corner = "edge:{at + 3}: the corner at ({11 + at % 2}, {at}) isn't covered by"
    old_misses.push("{corner} old, which stops {1 + at % 2}.000 short of it")
    new_misses.push("{corner} new, which stops {1 + at % 2}.000 short of it")
  }

  lines = old_conflicts + old_misses + new_conflicts + new_misses
  with_files(before, after, outline, () => {
    expect run_command("old new edge") == withheld(lines.map(line => line[..]))
  })
}
