// The words and the layout of all that the program prints.
import big { Integer, Nat }
import unicode
import ./boundary { Fault }
import ./breaklines { Segment }
import ./input/rows { BadLine }
import ./job { Problem, Withheld }
import ./length
import ./overlaps { Overlap }
import ./site { Block, Measurement, SurveySize }
import ./span { Span }

// The files' names, as the user gave them.
pub data Names { before: Text, after: Text, boundaries: List<Text> }

const places = 3

pub fn volumes(names: Names, measurement: Measurement) -> Text {
  var inputs: List<List<Text>> = [
    ["Before", names.before, size_text(measurement.before)],
    ["After", names.after, size_text(measurement.after)],
  ]

  for at, block in measurement.blocks {
    inputs.push(["Boundary", names.boundaries[at], block_text(block, measurement.blocks.size == 1)])
  }

  totals: List<List<Text>> = [
    ["Cut", "{volume_text(measurement.volumes.cut)} cubic units"],
    ["Fill", "{volume_text(measurement.volumes.fill)} cubic units"],
  ]

  unicode.format_table(inputs, []) + "\n" + unicode.format_table(totals, [:left, :right])
}

fn block_text(block: Block, is_alone: Bool) -> Text {
  unit = Integer.from_int(length.ticks_per_unit)
  area = figure(block.boundary.doubled_area(), unit.pow(2).mul_int(2))
  outline = "{block.boundary.spots.size} corners, {area} square units"
  if is_alone { return outline }

  "{outline}, cut {volume_text(block.volumes.cut)}, fill {volume_text(block.volumes.fill)}"
}

fn volume_text(cubic_ticks: Nat) -> Text {
  figure(cubic_ticks.to_integer(), Integer.from_int(length.ticks_per_unit).pow(3))
}

fn size_text(size: SurveySize) -> Text {
  strings = if size.breaklines is some(count) { ", {counted(count, "breakline")}" } else { "" }
  longest = length_text(size.squared_longest_side)
  "{size.points} points, {counted(size.triangles, "triangle")}{strings}, longest side {longest}"
}

// Unlike `with_noun`, this puts no commas in the number.
fn counted(count: Int, noun: Str) -> Text { "{count} {noun}{if count == 1 { "" } else { "s" }}" }

// Shows the length whose square is `square`, which is above zero. It's rounded up, so that the
// figure passes as a limit.
fn length_text(square: i128) -> Text {
  step = Integer.from_int(length.ticks_per_unit / 10.pow(places))
  longest_below = Integer.from_i128(square - 1).magnitude.sqrt().to_integer()
  steps = longest_below.add_int(1).div_rounded(step, :ceiling) else panic("a step is 0")
  figure(steps, Integer.from_int(10.pow(places)))
}

// Shows `amount / per_unit`, which isn't negative, to the nearest last place.
fn figure(amount: Integer, per_unit: Integer) -> Text {
  count = amount.mul_int(10.pow(places)).div_rounded(per_unit, :half_up) else panic("a unit is 0")
  digits = count.decimal().pad_start(places + 1, '0')
  "{digits[..digits.size - places]}.{digits[digits.size - places..]}"
}

// One line for each problem, which begins with the file and the line to look at, if any.
pub fn problems(names: Names, withheld: Withheld) -> List<Text> {
  claim every fault in withheld.faults {
    result.has(fault_text(names.boundaries, fault.0, fault.1))
  }

  claim every overlap in withheld.overlaps { result.has(overlap_text(names.boundaries, overlap)) }
  claim every problem in withheld.before {
    result.has(problem_text(names.before, names.boundaries, problem))
  }

  claim every problem in withheld.after {
    result.has(problem_text(names.after, names.boundaries, problem))
  }

  claim every kind in withheld.absent_kinds { result.has(absent_text(kind)) }

  var lines = List<Text>()
  for (block, fault) in withheld.faults { lines.push(fault_text(names.boundaries, block, fault)) }
  for overlap in withheld.overlaps { lines.push(overlap_text(names.boundaries, overlap)) }
  for problem in withheld.before {
    lines.push(problem_text(names.before, names.boundaries, problem))
  }

  for problem in withheld.after {
    lines.push(problem_text(names.after, names.boundaries, problem))
  }

  for kind in withheld.absent_kinds { lines.push(absent_text(kind)) }
  lines
}

fn absent_text(kind: Str) -> Text { "benchvol: neither survey has a breakline coded {kind}" }

fn overlap_text(files: [Text], overlap: Overlap) -> Text {
  "{files[overlap.first]}: overlaps {files[overlap.second]} at the side {span_text(overlap.side)}, "
    + "so some ground would count twice"
}

fn fault_text(files: [Text], block: Int, fault: Fault) -> Text {
  file = files[block]
  match fault {
    :too_few_corners => "{file}: a boundary needs at least three different corners"
    :meets_itself(a, b) =>
      "{file}:{a.line}: the boundary crosses or touches itself: the side {span_text(a.span)} "
        + "meets the side {span_text(b.span)}, which starts on line {b.line}"
  }
}

fn span_text(span: Span) -> Text { "from {span.from.text()} to {span.to.text()}" }

fn problem_text(file: Str, boundary_files: [Text], problem: Problem) -> Text {
  match problem {
    :conflict(conflict) => {
      (first, later) = (conflict.first, conflict.later)
      "{file}:{later.line}: conflicting heights at {later.spot.text()}: "
        + "{length.text(later.height)} here, but {length.text(first.height)} on line {first.line}"
    }
    :encloses_nothing =>
      "{file}: covers none of the boundary, as it doesn't have three points that are out of line"
    :misses(block, corner, distance) =>
      "{boundary_files[block]}:{corner.line}: the corner at {corner.spot.text()} "
        + "isn't covered by {file}, which stops {distance_text(distance)} short of it"
    :crossing(pair) => "{file}:{pair.first.from_line}: {segment_text(pair.first)} "
      + "crosses {segment_text(pair.second)}"
    :gap(span) => "{file}: a gap of {length_text(span.squared_length())} {span_text(span)}"
  }
}

fn segment_text(segment: Segment) -> Text {
  "{segment.code} from line {segment.from_line} to line {segment.to_line}"
}

fn distance_text(distance: F64) -> Text {
  if distance < 0.0005 { "less than 0.001" } else { distance.to_fixed(places) }
}

pub fn bad_line(file: Str, bad: BadLine) -> Text {
  reason = match bad.reason {
    :survey_columns(found) => "expected 3 numbers (x, y and height), but found {found}"
    :boundary_columns(found) =>
      "expected 2 or 3 numbers (x, y and perhaps height), but found {found}"
    :uneven(what, found, first) =>
      "has {found.with_noun(what.noun)}, but line {first.line} has {first.fields}"
    :not_a_code => "column 5 isn't a code, as it doesn't begin with a letter"
    :code_in_wrong_encoding =>
      "column 5 isn't UTF-8, which it has to be if a kind isn't plain ASCII"
    :not_a_number(column) => "column {column} isn't a number"
    :out_of_range(column) =>
      "column {column} is more than {length.max_units.with_commas()} from zero"
  }

  "{file}:{bad.line}: {reason}"
}

pub fn point_numbers(file: Str) -> Text {
  "{file}: the first column looks like point numbers: remove it, "
    + "or remove the third column if that holds heights"
}
