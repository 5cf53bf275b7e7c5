// benchvol [--breaklines KINDS] [--max-side LENGTH] BEFORE AFTER BOUNDARY...
//
// Reads two surveys of a bench and each block's boundary, and prints the cut and the fill between
// them.
import cli
import io
import ./breaklines
import ./input/boundary_file { PointNumbers, parse_boundary }
import ./input/rows { BadLine }
import ./input/survey_file { parse_survey }
import ./job { Job }
import ./length { Length }
import ./report { Names }

// Reports the cut and the fill between two surveys, inside one or more boundaries.
data Options {
  before: cli.File,    // the survey before the work, as lines of x y height or name x y height code
  after: cli.File,     // the survey after the work, in the same form
  boundaries: Files,   // each block's corners in order, with x and y on each line
  breaklines: Kinds?,  // follow the strings with these codes, such as CREST,TOE
  max_side: MaxSide?,  // withhold the volumes if they rest on a triangle with a longer side
}

Options is cli.Cli {
  before as "BEFORE",
  after as "AFTER",
  boundaries as "BOUNDARY",
  breaklines as "--breaklines KINDS",
  max_side as "--max-side LENGTH"
}

type Files = List<cli.File> where it.size > 0

type MaxSide { ticks: Length } where ticks > 0

MaxSide is Shown {
  fn text(self) -> Text { length.text(@ticks) }
}

MaxSide is FromText {
  misfit = "must be a number above zero, and no more than 4,000,000,000"

  fn read(text: Str) -> MaxSide? {
    ticks = length.parse(text) catch _ { return none }
    if ticks > 0 { MaxSide { ticks } } else { none }
  }
}

// Each kind once, in the order given.
type Kinds { names: List<Text> }

Kinds is Shown {
  fn text(self) -> Text { @names.join(",") }
}

Kinds is FromText {
  misfit =
    "must be kinds such as CREST,TOE, which each begin with a letter and don't end with a digit"

  fn read(text: Str) -> Kinds? {
    var names = List<Text>()
    for name in text.split(',') {
      if not breaklines.is_kind(name) { return none }
      names.push_unique(name)
    }

    Kinds { names }
  }
}

type Failure = withheld(problems: List<Text>) | read_failed(io.Error) | write_failed(io.Error)

fn load<T: Owned>(
  file: cli.File,
  parse: fn([u8]) -> List<T> fails BadLine | PointNumbers,
) -> List<T> {
  bytes = io.reader(file.path()).read_all() catch e { fail Failure.read_failed(e) }
  parse(bytes) catch e {
    problem = match e {
      BadLine(bad) => report.bad_line(file.text(), bad)
      PointNumbers(_) => report.point_numbers(file.text())
    }

    fail Failure.withheld([problem])
  }
}

fn run(options: Options) {
  claim before io.write_stdout(_) { Job.measure returned _ }

  // The job is held to the limit that was given.
  claim before Job.measure(_, max_side) { max_side == options.max_side?.ticks }

  // It follows the kinds that were given, and none otherwise.
  claim before Job.measure(given, _) {
    if options.breaklines is some(kinds) {
      given.kinds == kinds.names
    } else {
      given.kinds.is_empty()
    }
  }

  // The report is of what was measured.
  claim before report.volumes(_, measurement) { Job.measure returned measurement }
  claim before io.write_stdout(bytes) {
    any report.volumes(_, _) returned text { bytes == text.bytes }
  }

  // A refusal is put into words whole.
  claim after Job.measure(_, _) failed withheld { report.problems(_, withheld) called }

  names = Names {
    before: options.before.text(),
    after: options.after.text(),
    boundaries: options.boundaries.map(file => file.text()),
  }

  kinds: List<Text> = options.breaklines?.names else []
  inputs = Job {
    before: load(options.before, text => parse_survey(text, kinds)),
    after: load(options.after, text => parse_survey(text, kinds)),
    blocks: options.boundaries.map(file => load(file, parse_boundary)),
    kinds,
  }

  measurement = inputs.measure(options.max_side?.ticks) catch e {
    fail Failure.withheld(report.problems(names, e))
  }

  text = report.volumes(names, measurement)
  io.write_stdout(text) catch e { fail Failure.write_failed(e) }
}

fn print_problems(problems: [Text]) {
  claim every problem in problems { io.print_error(problem) called }

  for problem in problems { io.print_error(problem) }
}

fn main() -> u8 {
  // Every line about a problem is printed.
  claim after report.problems(_, _) returned lines {
    every line in lines { io.print_error(line) called }
  }

  options = cli.read<Options>("benchvol", reject_repeats: true) catch e { return cli.report(e) }
  run(options) catch failure {
    return match failure {
      :withheld(problems) => {
        print_problems(problems)
        io.report(1, "benchvol: the volumes are withheld")
      }
      :read_failed(e) => io.report(2, "benchvol: {e}")
      :write_failed(e) => io.report(3, "benchvol: the report was lost: {e}")
    }
  }

  0
}
