// These tests count in ticks.
import ./geometry { Spot }

// The plane whose height is ax + by + c.
fn plane(a: Int, b: Int, c: Int) -> Plane {
  [p, q, r] = [(1, 1), (4, 2), (2, 7)].map(((x, y)) => {
    Point { spot: Spot { x, y }, height: a * x + b * y + c }
  }) else panic("three points")

  Plane.through(p, q, r)
}

fn over_square(side: Int, before: Plane, after: Plane) -> (Text, Text) {
  corners = [(0, 0), (side, 0), (side, side), (0, side)].map(((x, y)) => Spot { x, y })
  volumes = measure(Region.of(corners), before, after).volumes()
  ("{volumes.cut}", "{volumes.fill}")
}

test "ground that goes down is cut, and ground that rises is fill" {
  expect over_square(10, plane(1, 2, 5), plane(1, 2, 2)) == ("300", "0")
  expect over_square(10, plane(1, 2, 5), plane(1, 2, 9)) == ("0", "400")
  expect over_square(10, plane(1, 2, 5), plane(1, 2, 5)) == ("0", "0")
}

test "where the planes cross, cut and fill don't cancel" {
  expect over_square(10, plane(0, 0, 5), plane(1, 0, 0)) == ("125", "125")
  expect over_square(6, plane(0, 0, 0), plane(1, -1, 0)) == ("36", "36")
  expect over_square(12, plane(0, 0, 6), plane(1, 1, 0)) == ("36", "900")
}

test "planes that meet along an edge don't cross" {
  expect over_square(10, plane(0, 0, 0), plane(1, 0, 0)) == ("0", "500")
}

test "a sliver of cut is rounded up to a cubic tick, and isn't lost" {
  expect over_square(2, plane(0, 0, 1), plane(100, 100, 0)) == ("1", "797")
}
