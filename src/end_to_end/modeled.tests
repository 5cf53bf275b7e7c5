// What the program has to print, going by the model's figures.
import ../main { printed_totals }
import ../model
import ./drawn { Offset }

// A total is printed to three places, and the model works in floats.
const half_a_last_place = 0.0005
const float_error = 1e-8

// `swapped` is the same job as `command`, with its surveys the other way round.
pub fn expect_modeled_totals(command: Str, swapped: Str, modeled: (F64, F64)) {
  totals = printed_totals(command)
  expect (totals[0] - modeled.0).abs() < half_a_last_place + float_error
  expect (totals[1] - modeled.1).abs() < half_a_last_place + float_error
  expect printed_totals(swapped) == totals.reversed()
}

pub fn three_places(thousandths: Int) -> Text {
  "{thousandths / 1000}.{(thousandths % 1000).zero_pad(3)}"
}

pub fn longest_side(
  ground: [(Int, Int, Int)],
  outline: [(Int, Int)],
  segments: [model.Segment] = [],
) -> Int {
  model.used_sides(ground, outline, segments).map(side => model.thousandths(side)).max()
    else panic("some triangle is used")
}

// The line for each used side that's longer than the limit, which is in thousandths.
pub fn gap_lines(
  file: Str,
  ground: [(Int, Int, Int)],
  outline: [(Int, Int)],
  origin: [Offset; 3],
  limit: Int,
  segments: [model.Segment] = [],
) -> List<Text> {
  lines_over(limit, file, model.used_sides(ground, outline, segments), origin)
}

pub fn lines_over(
  limit: Int,
  file: Str,
  sides: [model.Segment],
  origin: [Offset; 3],
) -> List<Text> {
  sides.filter(side => model.thousandths(side) > limit).map(side => {
    ends = [side.0, side.1].map(((x, y)) => "({x + origin[0]}, {y + origin[1]})")
    "{file}: a gap of {three_places(model.thousandths(side))} from {ends[0]} to {ends[1]}"
  })
}
