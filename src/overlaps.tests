import random
import ./model
import ./samples { boundary_of, in_ticks }

fn overlaps_of(outlines: [List<(Int, Int)>]) -> List<Overlap> {
  find(outlines.map(pairs => boundary_of(pairs, in_ticks)))
}

fn rectangle(west: Int, south: Int, east: Int, north: Int) -> List<(Int, Int)> {
  [(west, south), (east, south), (east, north), (west, north)]
}

// It mustn't matter which comes first, or at which corner an outline starts.
fn are_found(one: [(Int, Int)], other: [(Int, Int)]) -> Bool {
  count = overlaps_of([one, other]).size
  for start in 0..other.size {
    expect overlaps_of([other[start..] + other[..start], one]).size == count
  }

  count == 1
}

test "blocks may share a side, part of one or a corner" {
  ell = [(0, 0), (6, 0), (6, 2), (2, 2), (2, 6), (0, 6)]
  expect not are_found(ell, rectangle(6, 0, 9, 2))
  expect not are_found(ell, rectangle(1, -2, 3, 0))
  expect not are_found(ell, rectangle(2, 2, 6, 6))
  expect not are_found(ell, rectangle(3, 3, 4, 4))
  expect not are_found(ell, [(2, 2), (5, 3), (3, 5)])
  expect not are_found(ell, [(4, 2), (5, 5), (2, 4)])
}

test "blocks can overlap though no sides cross" {
  square = rectangle(0, 0, 4, 4)
  expect are_found(square, square) and are_found(square, square.reversed())
  expect are_found(square, rectangle(1, 1, 3, 3))
  expect are_found(square, rectangle(0, 0, 2, 4))
  expect are_found(square, rectangle(3, 0, 7, 4))
  expect are_found(square, [(2, 0), (4, 2), (2, 4), (0, 2)])
  expect are_found(square, [(-1, -1), (5, 5), (-1, 5)])
}

test "blocks can overlap though neither has a corner in the other" {
  expect are_found(rectangle(0, 2, 6, 4), rectangle(2, 0, 4, 6))
}

test "one tick decides whether blocks overlap, across the whole map" {
  far = 4_000_000_000_000_000_000
  lift = each(-1, 0, 1)
  south = [(-far, -far), (far, -far), (far, far)]
  expect are_found(south, [(-far, -far), (7, 7 + lift), (far, far), (-far, far)]) == (lift < 0)
}

test "each overlap is listed once, in order, with a side that reaches the shared ground" {
  blocks = [
    rectangle(0, 0, 9, 9),
    rectangle(9, 0, 12, 9),
    rectangle(8, 1, 10, 2),
    rectangle(1, 1, 2, 2),
  ]
  found = overlaps_of(blocks).map(overlap => {
    (from, to) = (overlap.side.from, overlap.side.to)
    (overlap.first, overlap.second, (from.x, from.y), (to.x, to.y))
  })

  expect found == [(0, 2, (9, 0), (9, 9)), (0, 3, (1, 1), (2, 1)), (1, 2, (9, 9), (9, 0))]
}

// On so small a grid, most pairs touch somewhere.
test "crowded outlines overlap just if the model finds area in both" (seed: Int) {
  var rng = random.new(seed), drawn = List<List<(Int, Int)>>()
  while drawn.size < 12 {
    corners = 3 + rng.below(4)
    tried = List.filled_by(corners, _ => (rng.below(5), rng.below(4)))
    if model.is_simple(tried) { drawn.push(tried) }
  }

  for at, one in drawn {
    for other in drawn[at..] {
      expect are_found(one, other) == model.share_ground(one, other)
    }
  }
}

// These have enough sides for the tree of boxes to branch.
test "blocks along a winding border overlap just if a corner is nudged over it" (seed: Int) {
  var rng = random.new(seed)
  border = List.filled_by(20, x => (x, rng.below(4)))
  (at, nudge) = (rng.below(border.size), rng.below(3) - 1)
  var nudged = copy border
  nudged[at].1 += nudge
  expect are_found(border + [(19, 9), (0, 9)], nudged + [(19, -9), (0, -9)]) == (nudge > 0)
}
