// Each survey's longest side, and the limit on it.
import random
import server/scenarios { CommandResult, run_command }
import ../main { printed_totals, with_files, withheld }
import ../model
import ./drawn { DrawnJob, Offset }
import ./modeled { gap_lines, longest_side, three_places }
import ./sites {
  plot_at_10, plot_at_11, plot_pit_edge, plot_tilted, square_crook_edge, square_ell_at_8,
  square_grid_at_10,
}

test "the report shows the gap that a boundary in the crook of an L rests on" with scenarios {
  with_files(square_grid_at_10, square_ell_at_8, square_crook_edge, () => {
    expected = """
      Before    old   9 points, 8 triangles, longest side 70.711
      After     new   6 points, 5 triangles, longest side 127.280
      Boundary  edge  4 corners, 900.000 square units

      Cut   1800.000 cubic units
      Fill     0.000 cubic units

      """
    expect run_command("old new edge") == CommandResult { stdout: expected }
  })
}

// The triangle out to (300, 15) shares only a side with the boundary.
test "a triangle that only touches the boundary is counted, but not measured" with scenarios {
  with_files(plot_at_10, plot_tilted + "300,15,11\n", plot_at_10, () => {
    expected = """
      Before    old   4 points, 2 triangles, longest side 50.000
      After     new   5 points, 3 triangles, longest side 50.000
      Boundary  edge  4 corners, 1200.000 square units

      Cut   300.000 cubic units
      Fill  300.000 cubic units

      """
    expect run_command("old new edge") == CommandResult { stdout: expected }
  })
}

test "each survey's longest side is the model's, anywhere on the map and either way round" (
  seed: Int,
  origin: [Offset; 3],
) with scenarios {
  var rng = random.new(seed)
  drawn = DrawnJob(edit rng)
  [old_ending, new_ending] = [drawn.before, drawn.after].map(
    ground => ", longest side {three_places(longest_side(ground, drawn.outline))}"
  ) else panic("two surveys")
  drawn.with_files(edit rng, origin, () => {
    (forward, backward) = (run_command("old new edge").stdout, run_command("new old edge").stdout)
    expect forward.lines()[0].ends_with(old_ending) and forward.lines()[1].ends_with(new_ending)
    expect backward.lines()[0].ends_with(new_ending) and backward.lines()[1].ends_with(old_ending)
  })
}

test "a gap that's wider than the limit withholds the volumes" with scenarios {
  with_files(square_grid_at_10, square_ell_at_8, square_crook_edge, () => {
    expect run_command("--max-side 80 old new edge") == withheld([
      "new: a gap of 90.000 from (10, 10) to (10, 100)",
      "new: a gap of 90.000 from (10, 10) to (100, 10)",
      "new: a gap of 127.280 from (10, 100) to (100, 10)",
    ])
  })
}

test "a side that equals the limit passes, however the limit is written" with scenarios {
  command = each(
    "old new edge --max-side 50",
    "--max-side=5e1 old new edge",
    "old --max-side +49.9999999995 new edge",
    "old new edge --max-side 4000000000",
  )

  with_files(plot_at_10, plot_at_11, plot_pit_edge, () => {
    expected = """
      Before    old   4 points, 2 triangles, longest side 50.000
      After     new   4 points, 2 triangles, longest side 50.000
      Boundary  edge  4 corners, 36.000 square units

      Cut    0.000 cubic units
      Fill  36.000 cubic units

      """
    expect run_command(command) == CommandResult { stdout: expected }
  })
}

test "a side that's a tick over the limit is a gap, even if nothing moved" with scenarios {
  with_files(plot_at_10, plot_at_10, plot_pit_edge, () => {
    expect run_command("--max-side 49.999999999 old new edge") == withheld([
      "old: a gap of 50.000 from (0, 30) to (40, 0)",
      "new: a gap of 50.000 from (0, 30) to (40, 0)",
    ])
  })
}

test "a triangle that only touches the boundary isn't held to the limit" with scenarios {
  with_files(plot_at_10, plot_tilted + "300,15,11\n", plot_at_10, () => {
    expect printed_totals("--max-side 50 old new edge") == [300.0, 300.0]
  })
}

// The limit is the length of one of the job's own sides, or just short of it.
test "a limit either changes nothing, or is refused with just the sides that are over it" (
  seed: Int,
  origin: [Offset; 3],
) with scenarios {
  var rng = random.new(seed)
  drawn = DrawnJob(edit rng)
  (before, after, outline) = (drawn.before, drawn.after, drawn.outline)
  lengths = (model.used_sides(before, outline) + model.used_sides(after, outline))
    .map(side => model.thousandths(side))
    .sorted()
  chosen = if rng.chance(0.5) { lengths.size - 1 } else { rng.below(lengths.size) }
  limit = lengths[chosen] - rng.below(2)
  old_gaps = gap_lines("old", before, outline, origin, limit)
  new_gaps = gap_lines("new", after, outline, origin, limit)

  drawn.with_files(edit rng, origin, () => {
    for (files, gaps) in [("old new", old_gaps + new_gaps), ("new old", new_gaps + old_gaps)] {
      outcome = run_command("{files} edge --max-side {three_places(limit)}")
      if gaps.is_empty() {
        expect outcome.exit_code == 0 and outcome == run_command("{files} edge")
      } else {
        expect outcome == withheld(gaps.map(line => line[..]))
      }
    }
  })
}
