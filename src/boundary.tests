import ./samples { spots }

fn outline(pairs: [(Int, Int)]) -> Boundary {
  all = spots(pairs)
  Boundary.new(List.filled_by(all.size, at => Corner { spot: all[at], line: at + 1 }))
}

// The lines on which the two sides that meet begin.
fn meeting_lines(pairs: [(Int, Int)]) -> (Int, Int)? {
  _ = outline(pairs) catch fault {
    :meets_itself(a, b) = fault else return none
    return (a.from.line, b.from.line)
  }

  none
}

test "a concave outline may run either way" {
  ell = [(0, 0), (4, 0), (4, 1), (1, 1), (1, 3), (0, 3)]
  expect outline(ell).spots == spots(ell)
  expect outline(ell.reversed()).spots == spots(ell)
  expect outline(ell).doubled_area() == Integer.from_i128(12_000_000_000_000_000_000)
}

test "repeated corners, a closing corner and corners in line are accepted" {
  expect outline([(0, 0), (0, 0), (1, 0), (2, 0), (0, 2), (0, 0)]).spots
    == spots([(0, 0), (1, 0), (2, 0), (0, 2)])
}

test "sides on one line that don't touch are accepted" {
  expect outline([(0, 0), (3, 0), (3, 2), (2, 2), (2, 1), (1, 1), (1, 2), (0, 2)]).spots.size == 8
}

test "an outline needs three corners" {
  expect outline([]) fails :too_few_corners
  expect outline([(1, 1)]) fails :too_few_corners
  expect outline([(0, 0), (1, 1), (0, 0)]) fails :too_few_corners
}

test "an outline that crosses, touches or retraces itself is refused" {
  expect meeting_lines([(0, 0), (2, 2), (2, 0), (0, 2)]) == (1, 3)
  expect meeting_lines([(0, 0), (4, 0), (4, 4), (2, 0), (0, 4)]) == (1, 3)
  expect meeting_lines([(0, 0), (4, 0), (3, 0), (3, 3)]) == (1, 2)
  expect meeting_lines([(0, 0), (1, 1), (2, 2)]) == (2, 3)
  expect meeting_lines([(0, 0), (1, 0), (0, 1), (0, 0), (1, 0), (0, 1)]) == (1, 3)
}
