// Runs the real main on a simulated machine. The tests here are of the command line, and those in
// end_to_end/ use the same helpers for everything else.
import server/scenarios { CommandResult, run_command }
import ./end_to_end/sites {
  bench_at_10, bench_edge, bench_face, pad_at_5, pad_ell_edge, pad_ramp, plot_at_10, plot_at_11,
  plot_pit_edge,
}

pub fn with_files(before: [u8], after: [u8], outline: [u8], scene: fn()) {
  scenarios.run(main, autostart: false, () => {
    scenarios.write_file("old", before)
    scenarios.write_file("new", after)
    scenarios.write_file("edge", outline)
    scene()
  })
}

pub fn withheld(problems: [Str]) -> CommandResult {
  CommandResult {
    exit_code: 1,
    stderr: problems.join("\n") + "\nbenchvol: the volumes are withheld\n",
  }
}

// The cut and the fill, as they're printed.
pub fn printed_totals(command: Str) -> List<F64> {
  outcome = run_command(command)
  expect outcome.exit_code == 0
  outcome.stdout.lines().last_items(2).filter_map(line => (try line.words().get(1)).to_float())
}

// Each block is a file's name, and what it holds.
pub fn with_blocks(before: [u8], after: [u8], blocks: [(Str, Str)], scene: fn()) {
  with_files(before, after, "", () => {
    for (name, outline) in blocks { scenarios.write_file(name, outline) }
    scene()
  })
}

test "a wrong command line or a missing file exits with 2" with scenarios {
  with_files(pad_at_5, pad_ramp, pad_ell_edge, () => {
    expect run_command("old new").exit_code == 2
    expect run_command("old gone edge")
      == CommandResult { exit_code: 2, stderr: "benchvol: \"gone\": no such file or folder\n" }
    expect run_command("--help").stdout.contains("BEFORE AFTER BOUNDARY")
  })
}

test "a limit that isn't one number above zero is a wrong command line" with scenarios {
  limit = each("0", "-5", "4e-10", "", "wide", "NaN", "inf", "1,5", "5m", "5e9", "9 --max-side 99")
  with_files(plot_at_10, plot_at_11, plot_pit_edge, () => {
    outcome = run_command("old new edge --max-side {limit}")
    expect outcome.exit_code == 2 and outcome.stdout == "" and outcome.stderr.contains("--max-side")
  })
}

test "anything but one list of kinds is a wrong command line" with scenarios {
  kinds =
    each("", "=", " TOE1", " 1TOE", " TOE,", " ,TOE", " CREST,,TOE", " _", " TOE --breaklines TOE")
  with_files(bench_at_10, bench_face, bench_edge, () => {
    outcome = run_command("old new edge --breaklines{kinds}")
    expect outcome.exit_code == 2 and outcome.stdout == ""
    expect outcome.stderr.lines()[0].contains("--breaklines")
  })
}
