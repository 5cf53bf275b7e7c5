import random
import ./length
import ./model

fn ticks(pair: (Int, Int)) -> Spot { Spot { x: pair.0, y: pair.1 } }

// The positions of each two lines that cross. The survey has their ends, and `others`.
fn crossing_pairs(lines: [model.Segment], others: [(Int, Int)] = []) -> List<(Int, Int)> {
  segments = List.filled_by(lines.size, line => Segment {
    span: Span { from: ticks(lines[line].0), to: ticks(lines[line].1) },
    code: "TOE",
    from_line: line,
    to_line: line,
  })

  spots = (lines.flat_map(((from, to)) => [from, to]) + others).map(pair => ticks(pair))
  find(segments, spots).map(crossing => (crossing.first.from_line, crossing.second.from_line))
}

test "segments may touch, or overlap along a line" {
  other =
    each(((4, 4), (9, 0)), ((2, 2), (9, 0)), ((1, 1), (3, 3)), ((2, 2), (6, 6)), ((4, 4), (0, 0)))
  expect crossing_pairs([((0, 0), (4, 4)), other]).is_empty()
}

test "segments may cross at a point, but not a tick away from one" {
  far = each(2, length.max_ticks)
  diagonals = [((-far, -far), (far, far)), ((-far, far), (far, -far))]
  expect crossing_pairs(diagonals, [(0, 0)]).is_empty()
  expect crossing_pairs(diagonals, [(0, 1), (1, 1), (1, -1)]) == [(0, 1)]
}

test "the crossings are the model's, once each and in order" (seed: Int) {
  var rng = random.new(seed)
  (side, tries) = (2 + rng.below(10), rng.below(30))
  pairs = List.filled_by(20, _ => (rng.below(side), rng.below(side)))
  lines = List
    .filled_by(tries, _ => (pairs[rng.below(20)], pairs[rng.below(20)]))
    .filter(((from, to)) => from != to)
  var expected = List<(Int, Int)>()
  for first in 0..lines.size {
    for second in first + 1..lines.size {
      if model.cross_between(pairs, lines[first], lines[second]) { expected.push((first, second)) }
    }
  }

  expect crossing_pairs(lines, pairs) == expected
}
