import ./samples { spot }

expect turn(spot(0, 0), spot(1, 0), spot(0, 1)) > 0
expect turn(spot(0, 0), spot(0, 1), spot(1, 0)) < 0

test "one tick off a line across the whole map is not on it" {
  far = length.max_ticks
  (a, b) = (Spot { x: -far, y: -far }, Spot { x: far, y: far })
  expect turn(a, b, Spot { x: 7, y: 7 }) == 0
  expect turn(a, b, Spot { x: 7, y: 8 }) > 0
  expect turn(a, b, Spot { x: 8, y: 7 }) < 0
}

test "one tick decides which side of a huge circle a spot is on" {
  far = length.max_ticks - 1
  (a, b, c) = (Spot { x: far, y: 0 }, Spot { x: 0, y: far }, Spot { x: -far, y: 0 })
  expect is_in_circle(a, b, c, Spot { x: 0, y: -far + 1 })
  expect not is_in_circle(a, b, c, Spot { x: 0, y: -far - 1 })
  expect not is_in_circle(a, b, c, each(a, b, c))
}

test "a square is always split along the diagonal that avoids its greatest corner" {
  square = [spot(0, 0), spot(1, 0), spot(1, 1), spot(0, 1)]
  first = each(0..4)
  [a, b, c, d] = [0, 1, 2, 3].map(step => square[(first + step) % 4]) else panic("four corners")
  expect is_in_circle(a, b, c, d) == (a == spot(1, 1) or c == spot(1, 1))
}

test "the circle test's estimate never contradicts its exact answer" (
  a: Spot,
  b: Spot,
  c: Spot,
  d: Spot,
) {
  if estimated_circle_side(a, b, c, d) is some(side) {
    expect side == exact_circle_side(a, b, c, d)
  }
}

type Nudge = Int where -2 <= it <= 2

test "the circle test's estimate is never wrong for spots that are nearly on one circle" (
  a: Spot,
  nudge: Nudge,
) {
  (x, y) = (a.x / 2, a.y / 2)
  (p, q, r) = (Spot { x, y }, Spot { x: -y, y: x }, Spot { x: -x, y: -y })
  near = Spot { x: y + nudge, y: -x }
  if estimated_circle_side(p, q, r, near) is some(side) {
    expect side == exact_circle_side(p, q, r, near)
  }
}
