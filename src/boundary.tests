import random
import ./model
import ./samples { boundary_of, in_ticks, spots }

// The lines on which the two sides that meet begin.
fn meeting_lines(pairs: [(Int, Int)]) -> (Int, Int)? {
  _ = boundary_of(pairs) catch fault {
    :meets_itself(a, b) = fault else return none
    return (a.line, b.line)
  }

  none
}

test "a concave outline may run either way" {
  ell = [(0, 0), (4, 0), (4, 1), (1, 1), (1, 3), (0, 3)]
  expect boundary_of(ell).spots == spots(ell)
  expect boundary_of(ell.reversed()).spots == spots(ell)
  expect boundary_of(ell).doubled_area() == Integer.from_i128(12_000_000_000_000_000_000)
}

test "repeated corners, a closing corner and corners in line are accepted" {
  expect boundary_of([(0, 0), (0, 0), (1, 0), (2, 0), (0, 2), (0, 0)]).spots
    == spots([(0, 0), (1, 0), (2, 0), (0, 2)])
}

test "sides on one line that don't touch are accepted" {
  expect boundary_of([(0, 0), (3, 0), (3, 2), (2, 2), (2, 1), (1, 1), (1, 2), (0, 2)]).spots.size
    == 8
}

test "an outline needs three corners" {
  expect boundary_of([]) fails :too_few_corners
  expect boundary_of([(1, 1)]) fails :too_few_corners
  expect boundary_of([(0, 0), (1, 1), (0, 0)]) fails :too_few_corners
}

test "an outline that crosses, touches or retraces itself is refused" {
  expect meeting_lines([(0, 0), (2, 2), (2, 0), (0, 2)]) == (1, 3)
  expect meeting_lines([(0, 0), (4, 0), (4, 4), (2, 0), (0, 4)]) == (1, 3)
  expect meeting_lines([(0, 0), (4, 0), (3, 0), (3, 3)]) == (1, 2)
  expect meeting_lines([(0, 0), (1, 1), (2, 2)]) == (2, 3)
  expect meeting_lines([(0, 0), (1, 0), (0, 1), (0, 0), (1, 0), (0, 1)]) == (1, 3)
}

// The verdict is the model's. A refusal names two sides that really meet, and an outline that's
// accepted keeps each corner, in counterclockwise order.
fn expect_same_as_model(pairs: [(Int, Int)]) {
  sides = model.sides_of(pairs)
  accepted = boundary_of(pairs) catch fault {
    match fault {
      :too_few_corners => expect sides.size < 3
      :meets_itself(a, b) => {
        (one, other) = (a.line - 1, b.line - 1)
        expect sides.size >= 3 and model.clashes(pairs).has((min(one, other), max(one, other)))
      }
    }

    return
  }

  expect model.is_simple(pairs)
  starts = spots(sides.map(((_, (from, _))) => from))
  area = sides.sum(((_, (from, to))) => model.cross((0, 0), from, to))
  expect accepted.spots == if area > 0 { starts } else { starts.reversed() }
  expect accepted.doubled_area() == Integer.from_int(area.abs()).mul_int(10.pow(18))
}

test "each outline of up to five corners on a grid of nine is judged as the model judges it" {
  size = each(0..=5)
  for code in 0..9.pow(size) {
    cells = List.filled_by(size, at => code / 9.pow(at) % 9)
    expect_same_as_model(cells.map(cell => (cell / 3, cell % 3)))
  }
}

// These have enough sides for the tree of boxes to branch, and a fault is usually the only one.
test "a long outline is judged as the model judges it, even with one corner nudged" (seed: Int) {
  var rng = random.new(seed)
  pairs = model.random_outline(edit rng, 12, 100)
  expect_same_as_model(pairs)
  for at, (x, y) in pairs {
    var nudged = copy pairs
    nudged[at] = (x + rng.below(5) - 2, y + rng.below(5) - 2)
    expect_same_as_model(nudged)
  }
}

test "one tick decides whether a corner touches a side, across the whole map" {
  far = 4_000_000_000_000_000_000
  lift = each(-1, 0, 1)
  pairs = [(-far, -far), (far, far), (0, far), (7, 7 + lift), (-far, 0)]
  if lift > 0 {
    expect boundary_of(pairs, in_ticks).spots.size == 5
  } else {
    expect boundary_of(pairs, in_ticks) fails :meets_itself(_, _)
  }
}
