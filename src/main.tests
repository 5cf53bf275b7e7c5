// These tests run the real main on a simulated machine.
import random
import server/scenarios { CommandResult, run_command }
import ./end_to_end/drawn { DrawnJob, Offset }
import ./end_to_end/modeled { expect_modeled_totals, gap_lines, longest_side, three_places }
import ./end_to_end/sites {
  bench_at_10, bench_edge, bench_face, pad_at_5, pad_ell_edge, pad_ramp, plot_at_10, plot_at_11,
  plot_pit_edge, plot_tilted, square_crook_edge, square_ell_at_8, square_grid_at_10,
}
import ./model

pub fn with_files(before: [u8], after: [u8], outline: [u8], scene: fn()) {
  scenarios.run(main, autostart: false, () => {
    scenarios.write_file("old", before)
    scenarios.write_file("new", after)
    scenarios.write_file("edge", outline)
    scene()
  })
}

pub fn withheld(problems: [Str]) -> CommandResult {
  CommandResult {
    exit_code: 1,
    stderr: problems.join("\n") + "\nbenchvol: the volumes are withheld\n",
  }
}

// West of x = 5 a wedge 10 long is cut, and east of it one 4 long is filled. Each is 5 by 5 in
// section.
test "a ramp through level ground, inside an L" with scenarios {
  with_files(pad_at_5, pad_ramp, pad_ell_edge, () => {
    expected = """
      Before    old   4 points, 2 triangles, longest side 14.143
      After     new   4 points, 2 triangles, longest side 14.143
      Boundary  edge  6 corners, 70.000 square units

      Cut   125.000 cubic units
      Fill   50.000 cubic units

      """
    expect run_command("old new edge") == CommandResult { stdout: expected }
    expect run_command("new old edge").stdout
      .ends_with("Cut    50.000 cubic units\nFill  125.000 cubic units\n")
  })
}

const example_before: [u8] = embed "../example/before.csv"
const example_after: [u8] = embed "../example/after.csv"
const example_boundary: [u8] = embed "../example/boundary.csv"

test "the README's example, whose surveys differ in size" with scenarios {
  with_files(example_before, example_after, example_boundary, () => {
    expected = """
      Before    old   8 points, 10 triangles, longest side 60.000
      After     new   7 points, 8 triangles, longest side 61.503
      Boundary  edge  6 corners, 1125.000 square units

      Cut   504.239 cubic units
      Fill  288.216 cubic units

      """
    expect run_command("old new edge") == CommandResult { stdout: expected }
  })
}

// The cut and the fill, as they're printed.
pub fn printed_totals(command: Str) -> List<F64> {
  outcome = run_command(command)
  expect outcome.exit_code == 0
  outcome.stdout.lines().last_items(2).filter_map(line => (try line.words().get(1)).to_float())
}

test "the printed totals are the model's, anywhere on the map and either way round" (
  seed: Int,
  origin: [Offset; 3],
) with scenarios {
  var rng = random.new(seed)
  before = model.random_ground(edit rng, 12)
  after = model.random_ground(edit rng, 12)
  outline = model.random_outline(edit rng, 12, 15)
  DrawnJob { before, after, outline }.with_files(edit rng, origin, () => {
    expect_modeled_totals("old new edge", "new old edge", model.volumes(before, after, outline))
  })
}

test "a corner that isn't covered is named, with the survey that misses it" with scenarios {
  with_files(pad_at_5, "0 0 1\n10 0 1\n10 9.75 1\n0 9.75 1", pad_ell_edge, () => {
    expect run_command("old new edge") == withheld([
      "edge:5: the corner at (5, 10) isn't covered by new, which stops 0.250 short of it",
      "edge:6: the corner at (0, 10) isn't covered by new, which stops 0.250 short of it",
    ])
  })
}

test "a conflict is named, with both lines and both heights" with scenarios {
  with_files(pad_at_5 + "10 0 5.02", pad_ramp, pad_ell_edge, () => {
    expect run_command("old new edge")
      == withheld(["old:5: conflicting heights at (10, 0): 5.02 here, but 5 on line 2"])
  })
}

// Each survey is a strip that ends at x = 10, and every corner but the first two is east of that.
test "however many problems there are, each is printed once and in order" with scenarios {
  count = each(1, 6, 300)
  var before = "0 0 5\n10 0 5\n10 999 5\n0 999 5\n", after = copy before
  var outline = "0 999\n0 0\n", old_conflicts = List<Text>(), new_conflicts = List<Text>()
  var old_misses = List<Text>(), new_misses = List<Text>()
  for at in 0..count {
    before.add("1 {at} 5\n1 {at} 6\n")
    after.add("0 0 {at + 6}\n")
    outline.add("{11 + at % 2} {at}\n")
    old_conflicts.push(
      "old:{2 * at + 6}: conflicting heights at (1, {at}): 6 here, but 5 on line {2 * at + 5}"
    )

    new_conflicts.push(
      "new:{at + 5}: conflicting heights at (0, 0): {at + 6} here, but 5 on line 1"
    )
    corner = "edge:{at + 3}: the corner at ({11 + at % 2}, {at}) isn't covered by"
    old_misses.push("{corner} old, which stops {1 + at % 2}.000 short of it")
    new_misses.push("{corner} new, which stops {1 + at % 2}.000 short of it")
  }

  lines = old_conflicts + old_misses + new_conflicts + new_misses
  with_files(before, after, outline, () => {
    expect run_command("old new edge") == withheld(lines.map(line => line[..]))
  })
}

test "an empty survey and an empty boundary are both named" with scenarios {
  with_files(pad_at_5, "", "", () => {
    expect run_command("old new edge") == withheld([
      "edge: a boundary needs at least three different corners",
      "new: covers none of the boundary, as it doesn't have three points that are out of line",
    ])
  })
}

test "a boundary that crosses itself is refused" with scenarios {
  with_files(pad_at_5, pad_ramp, "0 0\n9 9\n9 0\n0 9", () => {
    expect run_command("old new edge") == withheld([
      "edge:1: the boundary crosses or touches itself: the side from (0, 0) to (9, 9) "
        + "meets the side from (9, 0) to (0, 9), which starts on line 3",
    ])
  })
}

test "a wrong command line or a missing file exits with 2" with scenarios {
  with_files(pad_at_5, pad_ramp, pad_ell_edge, () => {
    expect run_command("old new").exit_code == 2
    expect run_command("old gone edge")
      == CommandResult { exit_code: 2, stderr: "benchvol: \"gone\": no such file or folder\n" }
    expect run_command("--help").stdout.contains("BEFORE AFTER BOUNDARY")
  })
}

test "the report shows the gap that a boundary in the crook of an L rests on" with scenarios {
  with_files(square_grid_at_10, square_ell_at_8, square_crook_edge, () => {
    expected = """
      Before    old   9 points, 8 triangles, longest side 70.711
      After     new   6 points, 5 triangles, longest side 127.280
      Boundary  edge  4 corners, 900.000 square units

      Cut   1800.000 cubic units
      Fill     0.000 cubic units

      """
    expect run_command("old new edge") == CommandResult { stdout: expected }
  })
}

test "each survey's longest side is the model's, anywhere on the map and either way round" (
  seed: Int,
  origin: [Offset; 3],
) with scenarios {
  var rng = random.new(seed)
  drawn = DrawnJob(edit rng)
  [old_ending, new_ending] = [drawn.before, drawn.after].map(
    ground => ", longest side {three_places(longest_side(ground, drawn.outline))}"
  ) else panic("two surveys")
  drawn.with_files(edit rng, origin, () => {
    (forward, backward) = (run_command("old new edge").stdout, run_command("new old edge").stdout)
    expect forward.lines()[0].ends_with(old_ending) and forward.lines()[1].ends_with(new_ending)
    expect backward.lines()[0].ends_with(new_ending) and backward.lines()[1].ends_with(old_ending)
  })
}

// The triangle out to (300, 15) shares only a side with the boundary.
test "a triangle that only touches the boundary is counted, but not measured" with scenarios {
  with_files(plot_at_10, plot_tilted + "300,15,11\n", plot_at_10, () => {
    expected = """
      Before    old   4 points, 2 triangles, longest side 50.000
      After     new   5 points, 3 triangles, longest side 50.000
      Boundary  edge  4 corners, 1200.000 square units

      Cut   300.000 cubic units
      Fill  300.000 cubic units

      """
    expect run_command("old new edge") == CommandResult { stdout: expected }
  })
}

test "a gap that's wider than the limit withholds the volumes" with scenarios {
  with_files(square_grid_at_10, square_ell_at_8, square_crook_edge, () => {
    expect run_command("--max-side 80 old new edge") == withheld([
      "new: a gap of 90.000 from (10, 10) to (10, 100)",
      "new: a gap of 90.000 from (10, 10) to (100, 10)",
      "new: a gap of 127.280 from (10, 100) to (100, 10)",
    ])
  })
}

// The limit is the length of one of the job's own sides, or just short of it.
test "a limit either changes nothing, or is refused with just the sides that are over it" (
  seed: Int,
  origin: [Offset; 3],
) with scenarios {
  var rng = random.new(seed)
  drawn = DrawnJob(edit rng)
  (before, after, outline) = (drawn.before, drawn.after, drawn.outline)
  lengths = (model.used_sides(before, outline) + model.used_sides(after, outline))
    .map(side => model.thousandths(side))
    .sorted()
  chosen = if rng.chance(0.5) { lengths.size - 1 } else { rng.below(lengths.size) }
  limit = lengths[chosen] - rng.below(2)
  old_gaps = gap_lines("old", before, outline, origin, limit)
  new_gaps = gap_lines("new", after, outline, origin, limit)

  drawn.with_files(edit rng, origin, () => {
    for (files, gaps) in [("old new", old_gaps + new_gaps), ("new old", new_gaps + old_gaps)] {
      outcome = run_command("{files} edge --max-side {three_places(limit)}")
      if gaps.is_empty() {
        expect outcome.exit_code == 0 and outcome == run_command("{files} edge")
      } else {
        expect outcome == withheld(gaps.map(line => line[..]))
      }
    }
  })
}

test "a side that equals the limit passes, however the limit is written" with scenarios {
  command = each(
    "old new edge --max-side 50",
    "--max-side=5e1 old new edge",
    "old --max-side +49.9999999995 new edge",
    "old new edge --max-side 4000000000",
  )

  with_files(plot_at_10, plot_at_11, plot_pit_edge, () => {
    expected = """
      Before    old   4 points, 2 triangles, longest side 50.000
      After     new   4 points, 2 triangles, longest side 50.000
      Boundary  edge  4 corners, 36.000 square units

      Cut    0.000 cubic units
      Fill  36.000 cubic units

      """
    expect run_command(command) == CommandResult { stdout: expected }
  })
}

test "a side that's a tick over the limit is a gap, even if nothing moved" with scenarios {
  with_files(plot_at_10, plot_at_10, plot_pit_edge, () => {
    expect run_command("--max-side 49.999999999 old new edge") == withheld([
      "old: a gap of 50.000 from (0, 30) to (40, 0)",
      "new: a gap of 50.000 from (0, 30) to (40, 0)",
    ])
  })
}

test "a triangle that only touches the boundary isn't held to the limit" with scenarios {
  with_files(plot_at_10, plot_tilted + "300,15,11\n", plot_at_10, () => {
    expect printed_totals("--max-side 50 old new edge") == [300.0, 300.0]
  })
}

test "a limit that isn't one number above zero is a wrong command line" with scenarios {
  limit = each("0", "-5", "4e-10", "", "wide", "NaN", "inf", "1,5", "5m", "5e9", "9 --max-side 99")
  with_files(plot_at_10, plot_at_11, plot_pit_edge, () => {
    outcome = run_command("old new edge --max-side {limit}")
    expect outcome.exit_code == 2 and outcome.stdout == "" and outcome.stderr.contains("--max-side")
  })
}

test "anything but one list of kinds is a wrong command line" with scenarios {
  kinds =
    each("", "=", " TOE1", " 1TOE", " TOE,", " ,TOE", " CREST,,TOE", " _", " TOE --breaklines TOE")
  with_files(bench_at_10, bench_face, bench_edge, () => {
    outcome = run_command("old new edge --breaklines{kinds}")
    expect outcome.exit_code == 2 and outcome.stdout == ""
    expect outcome.stderr.lines()[0].contains("--breaklines")
  })
}

// Each block is a file's name, and what it holds.
pub fn with_blocks(before: [u8], after: [u8], blocks: [(Str, Str)], scene: fn()) {
  with_files(before, after, "", () => {
    for (name, outline) in blocks { scenarios.write_file(name, outline) }
    scene()
  })
}

test "a boundary that crosses itself and a survey in one line are both named" with scenarios {
  with_files(plot_at_10, "0,0,9\n20,15,9\n40,30,9\n", "0,0\n30,30\n30,0\n0,30\n", () => {
    expect run_command("old new edge") == withheld([
      "edge:1: the boundary crosses or touches itself: the side from (0, 0) to (30, 30) "
        + "meets the side from (30, 0) to (0, 30), which starts on line 3",
      "new: covers none of the boundary, as it doesn't have three points that are out of line",
    ])
  })
}
