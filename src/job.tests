import big { Nat }
import random
import ./geometry { Spot }
import ./input/boundary_file { parse_boundary }
import ./input/survey_file { parse_survey }
import ./length
import ./prism { Volumes }
import ./samples { units }
import ./site { SurveySize }

const level = "0 0 5\n10 0 5\n10 10 5\n0 10 5\n"
const square = "0 0\n10 0\n10 10\n0 10\n"

fn job(before: Str, after: Str, outline: Str) -> Job {
  Job {
    before: parse_survey(before),
    after: parse_survey(after),
    blocks: [parse_boundary(outline)],
  }
}

fn Job.withheld(self, max_side: Length? = none) -> Withheld {
  _ = @measure(max_side) catch withheld { return withheld }
  panic("the volumes were given")
}

test "a boundary may run along the very edge of the surveys" {
  measurement = job(level, level + "5 5 2\n5 5 2", square).measure(none)
  expect measurement.after == SurveySize {
    points: 5,
    triangles: 4,
    breaklines: none,
    squared_longest_side: i128(units(10)) * units(10),
  }

  expect measurement.volumes.cut.decimal() == "100" + "0".repeat(27)
}

test "a corner one tick outside a survey withholds the volumes" {
  short = "0 0 5\n10 0 5\n10 9.999999999 5\n0 10 5"
  expect job(short, level, square).withheld().before is [:misses(0, Corner { line: 3, .. }, _)]
  expect job(level, short, square).withheld().after is [:misses(0, Corner { line: 3, .. }, _)]
}

test "a conflict withholds the volumes, even outside the boundary" {
  torn = level + "20 20 1\n20 20 2"
  expect job(torn, level, square).withheld().before is [:conflict(_)]
  expect job(level, torn, square).withheld().after is [:conflict(_)]
}

test "a survey that encloses no ground covers nothing" {
  thin = each("", "1 1 1", "0 0 1\n5 5 1\n10 10 1")
  expect job(thin, level, square).withheld().before is [:encloses_nothing]
}

test "all the problems are found in one run" {
  withheld = job(level + "0 0 6", "0 0 1\n4 0 1\n0 4 1\n0 4 2", "0 0\n9 9\n9 0\n0 9").withheld()
  expect withheld.faults is [(0, :meets_itself(_, _))]
  expect withheld.before is [:conflict(_)]
  expect withheld.after is [:conflict(_), :misses(0, _, _), :misses(0, _, _), :misses(0, _, _)]
}

test "the same grid in another order has no cut or fill" (seed: Int) {
  var rng = random.new(seed)
  var lines = List.filled_by(36, at => "{at / 6 * 2} {at % 6 * 2} {rng.below(9)}")
  before = lines.join("\n")
  rng.shuffle(edit lines)
  expect job(before, lines.join("\n"), square).measure(none).volumes == Volumes.zero()
}

// The surveys' width is an odd number of ticks or an even one, and so may have no exact middle.
test "a job that reaches the limits of the map is still in range once it's centered" {
  (low, high) =
    each(("-4e9", "4e9"), ("-4e9", "3999999999.999999999"), ("-3999999999.999999999", "4e9"))
  corners = ["{low} {low}", "{high} {low}", "{high} {high}", "{low} {high}"]
  (before, after) = (corners.map(spot => "{spot} {high}"), corners.map(spot => "{spot} {low}"))
  volumes = job(before.join("\n"), after.join("\n"), corners.join("\n")).measure(none).volumes

  // Each of the cube's two prisms is rounded up, which adds a cubic tick if its side is odd.
  side = length.parse(high) - length.parse(low)
  expect volumes == Volumes {
    cut: Nat.from_u64(u64(side)).pow(3).add(Nat.from_u64(u64(side % 2))),
    fill: Nat.zero(),
  }
}

test "gaps are only looked for when nothing else is wrong" {
  limit = units(1)
  expect job(level, level, square).withheld(limit).before is [:gap(_), ..]

  (after, outline) =
    each((level + "0 0 6", square), ("0 0 1\n4 0 1\n0 4 1", square), (level, "0 0\n9 9\n9 0\n0 9"))
  expect job(level, after, outline).withheld(limit) == job(level, after, outline).withheld()
}

test "a gap across the whole map is named in the files' coordinates" {
  (low, high) = (-length.max_ticks + each(0, 1), length.max_ticks)
  (west, east) = (length.text(low), length.text(high))
  corners = ["{west} {west}", "{east} {west}", "{west} {east}"]
  ground = corners.map(spot => "{spot} 0").join("\n")
  withheld = job(ground, ground, corners.join("\n")).withheld(length.max_ticks)
  expect withheld.after is [:gap(_), :gap(_), :gap(span)]
    and span == Span { from: Spot { x: low, y: high }, to: Spot { x: high, y: low } }
}
