// Jobs that follow coded strings.
import random
import server/scenarios { CommandResult, run_command }
import ../main { printed_totals, with_files, withheld }
import ../model
import ./drawn { DrawnJob, DrawnSurvey, Offset, with_coded_files }
import ./modeled { expect_modeled_totals, gap_lines, longest_side, three_places }
import ./sites {
  bench_at_10, bench_edge, bench_face, plot_at_10, plot_crossed_toes, plot_edge, plot_pit_edge,
}

test "codes change nothing by themselves" with scenarios {
  with_files(bench_at_10, bench_face, bench_edge, () => {
    expected = """
      Before    old   4 points, 2 triangles, longest side 44.722
      After     new   10 points, 10 triangles, longest side 40.000
      Boundary  edge  4 corners, 800.000 square units

      Cut   3333.333 cubic units
      Fill     0.000 cubic units

      """
    expect run_command("old new edge") == CommandResult { stdout: expected }
  })
}

test "the surface follows the crest and the toe" with scenarios {
  command = each("--breaklines CREST,TOE old new edge", "old new edge --breaklines=TOE,CREST,TOE")
  with_files(bench_at_10, bench_face, bench_edge, () => {
    expected = """
      Before    old   4 points, 2 triangles, 0 breaklines, longest side 44.722
      After     new   10 points, 10 triangles, 2 breaklines, longest side 40.000
      Boundary  edge  4 corners, 800.000 square units

      Cut   3200.000 cubic units
      Fill     0.000 cubic units

      """
    expect run_command(command) == CommandResult { stdout: expected }
  })
}

test "the same points with different segments are measured" with scenarios {
  drain = "1 0 0 10 SPOT\n2 40 0 7 DRAIN\n3 40 30 10 SPOT\n4 0 30 7 DRAIN\n"
  ridge = "1 0 0 10 RIDGE\n2 40 0 7 SPOT\n3 40 30 10 RIDGE\n4 0 30 7 RIDGE2\n"
  with_files(drain, ridge, plot_edge, () => {
    expected = """
      Before    old   4 points, 2 triangles, 1 breakline, longest side 50.000
      After     new   4 points, 2 triangles, 1 breakline, longest side 50.000
      Boundary  edge  4 corners, 1200.000 square units

      Cut      0.000 cubic units
      Fill  1200.000 cubic units

      """
    expect run_command("old new edge --breaklines RIDGE,DRAIN")
      == CommandResult { stdout: expected }
  })
}

test "a breakline that passes through a point is counted once" with scenarios {
  before = "1,0,0,10,CREST\n2,40,0,10,G\n3,40,30,10,CREST\n4,0,30,10,G\n"
    + "5,10,7.5,13,G\n6,22,19,10,G\n7,25,15,10,G\n"
  with_files(before, plot_at_10, plot_edge, () => {
    expected = """
      Before    old   7 points, 8 triangles, 1 breakline, longest side 40.000
      After     new   4 points, 2 triangles, 0 breaklines, longest side 50.000
      Boundary  edge  4 corners, 1200.000 square units

      Cut   755.000 cubic units
      Fill    0.000 cubic units

      """
    expect run_command("--breaklines CREST old new edge") == CommandResult { stdout: expected }
  })
}

test "strings that cross are refused, even outside the boundary and at one height" with scenarios {
  with_files(plot_at_10, plot_crossed_toes, plot_pit_edge, () => {
    expect run_command("--breaklines TOE old new edge")
      == withheld(["new:1: TOE1 from line 1 to line 3 crosses TOE01 from line 2 to line 4"])
    expect printed_totals("old new edge") == [0.0, 0.0]
  })
}

test "strings may cross at a point, and one may close" with scenarios {
  rim = "6,0,0,10,CREST\n7,40,0,10,CREST\n8,40,30,10,CREST\n9,0,30,10,CREST\n6,0,0,10,CREST\n"
  with_files(plot_at_10, plot_crossed_toes + "5,20,15,7,SPOT\n" + rim, plot_edge, () => {
    expected = """
      Before    old   4 points, 2 triangles, 0 breaklines, longest side 50.000
      After     new   5 points, 4 triangles, 3 breaklines, longest side 40.000
      Boundary  edge  4 corners, 1200.000 square units

      Cut   1200.000 cubic units
      Fill     0.000 cubic units

      """
    expect run_command("--breaklines TOE,CREST old new edge") == CommandResult { stdout: expected }
  })
}

test "a point of the other survey doesn't excuse a crossing" with scenarios {
  with_files(plot_at_10 + "20,15,7\n", plot_crossed_toes, plot_edge, () => {
    expect run_command("--breaklines TOE old new edge")
      == withheld(["new:1: TOE1 from line 1 to line 3 crosses TOE01 from line 2 to line 4"])
  })
}

test "a side along a breakline is held to the limit" with scenarios {
  before = "0,0,10\n0,20,10\n20,0,10\n20,20,10\n40,0,10\n40,20,10\n"
  with_files(before, bench_face, "15,7\n25,7\n25,9\n15,9\n", () => {
    expect run_command("--breaklines CREST,TOE --max-side 30 old new edge")
      == withheld(["new: a gap of 40.000 from (0, 10) to (40, 10)"])
  })
}

test "a kind that neither survey has is refused, and gaps wait for it" with scenarios {
  limit = each("", " --max-side 1")
  with_files(bench_at_10, bench_face, bench_edge, () => {
    expect run_command("--breaklines CREST,TOW old new edge{limit}")
      == withheld(["benchvol: neither survey has a breakline coded TOW"])
  })
}

test "crossings follow a survey's other problems, and absent kinds come last" with scenarios {
  before = plot_crossed_toes + "5,0,0,11,PEG\n"
  star = "a 0 0 1 TOE\nb 20 50 1 TOE\nc 50 0 1 TOE\nd -5 30 1 TOE\ne 50 30 1 TOE\na 0 0 1 TOE"
  with_files(before, star, "0 0\n41 9\n9 0\n0 9", () => {
    expect run_command("old new edge --max-side 1 --breaklines PEG,TOE,BERM,PEG") == withheld([
      "edge:1: the boundary crosses or touches itself: the side from (0, 0) to (41, 9) "
        + "meets the side from (9, 0) to (0, 9), which starts on line 3",
      "old:5: conflicting heights at (0, 0): 11 here, but 10 on line 1",
      "edge:2: the corner at (41, 9) isn't covered by old, which stops 1.000 short of it",
      "old:1: TOE1 from line 1 to line 3 crosses TOE01 from line 2 to line 4",
      "new:1: TOE from line 1 to line 2 crosses TOE from line 3 to line 4",
      "new:1: TOE from line 1 to line 2 crosses TOE from line 4 to line 5",
      "new:2: TOE from line 2 to line 3 crosses TOE from line 4 to line 5",
      "new:2: TOE from line 2 to line 3 crosses TOE from line 5 to line 6",
      "new:3: TOE from line 3 to line 4 crosses TOE from line 5 to line 6",
      "benchvol: neither survey has a breakline coded PEG",
      "benchvol: neither survey has a breakline coded BERM",
    ])
  })
}

const follow = "--breaklines CREST,TOE"

test "with breaklines, the totals are the model's, anywhere on the map and either way round" (
  seed: Int,
  origin: [Offset; 3],
) with scenarios {
  var rng = random.new(seed)
  drawn = DrawnJob(edit rng)
  before = DrawnSurvey(edit rng, drawn.before, may_cross: false)
  after = DrawnSurvey(edit rng, drawn.after, may_cross: false)
  followed =
    model.volumes(drawn.before, drawn.after, drawn.outline, before.segments(), after.segments())
  ignored = model.volumes(drawn.before, drawn.after, drawn.outline)
  with_coded_files(before, after, drawn.outline, origin, () => {
    for (option, modeled) in [(follow, followed), ("", ignored)] {
      expect_modeled_totals("old new edge {option}", "new old edge {option}", modeled)
    }
  })
}

test "with breaklines, the longest sides and the gaps are the model's" (
  seed: Int,
  origin: [Offset; 3],
) with scenarios {
  var rng = random.new(seed)
  drawn = DrawnJob(edit rng)
  before = DrawnSurvey(edit rng, drawn.before, may_cross: false)
  after = DrawnSurvey(edit rng, drawn.after, may_cross: false)
  old_longest = longest_side(drawn.before, drawn.outline, before.segments())
  new_longest = longest_side(drawn.after, drawn.outline, after.segments())
  limit = min(old_longest, new_longest) - 1
  gaps = gap_lines("old", drawn.before, drawn.outline, origin, limit, before.segments())
    + gap_lines("new", drawn.after, drawn.outline, origin, limit, after.segments())
  with_coded_files(before, after, drawn.outline, origin, () => {
    report = run_command("old new edge {follow}").stdout
    expect report.lines()[0].ends_with("breaklines, longest side {three_places(old_longest)}")
    expect report.lines()[1].ends_with("breaklines, longest side {three_places(new_longest)}")
    expect run_command("old new edge {follow} --max-side {three_places(limit)}")
      == withheld(gaps.map(line => line[..]))
  })
}

test "strings are refused just if they cross, with a line for each pair" (
  seed: Int,
  origin: [Offset; 3],
) with scenarios {
  var rng = random.new(seed)
  drawn = DrawnJob(edit rng)
  before = DrawnSurvey(edit rng, drawn.before, may_cross: true)
  after = DrawnSurvey(edit rng, drawn.after, may_cross: true)
  crossings = before.crossing_lines("old") + after.crossing_lines("new")
  with_coded_files(before, after, drawn.outline, origin, () => {
    outcome = run_command("old new edge {follow}")
    if crossings.is_empty() {
      expect outcome.exit_code == 0
    } else {
      expect outcome == withheld(crossings.map(line => line[..]))
    }
  })
}

// Afterward, each segment is shot once or twice as a string of its own, in either direction.
test "the same points and segments have no cut or fill, however they're shot" (seed: Int)
    with scenarios {
  var rng = random.new(seed)
  drawn = DrawnJob(edit rng)
  before = DrawnSurvey(edit rng, drawn.before, may_cross: false)
  var lines: List<(Int, Text)> = before.lines.map(((at, _)) => (at, "SPOT"))
  for (from, to, _) in before.joined() {
    for _ in 0..=rng.below(2) {
      code = "TOE{lines.size}"
      for end in [from, to] { lines.push((before.lines[end].0, code)) }
    }
  }

  rng.shuffle(edit lines)
  with_coded_files(before, DrawnSurvey { ..before, lines }, drawn.outline, [0, 0, 0], () => {
    expect printed_totals("old new edge {follow}") == [0.0, 0.0]
  })
}
