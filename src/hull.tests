import ./samples { Small, small_spots, spot, spots }

fn wedge() -> Hull {
  around(spots([(0, 0), (1, 1), (8, 0), (0, 6)])) else panic("it has area")
}

test "spots that enclose nothing have no hull" {
  expect around([]) is none
  expect around(spots([(1, 1), (1, 1), (1, 1)])) is none
  expect around(spots([(0, 0), (2, 2), (1, 1), (2, 2)])) is none
}

test "a hull's edge is covered, and one tick beyond it isn't" {
  on_edge = spot(4, 3)
  expect wedge().covers(each(on_edge, spot(0, 0), spot(2, 1)))
  expect not wedge().covers(Spot { ..on_edge, y: on_edge.y + 1 })
}

test "the distance to a hull is to its nearest side or corner" {
  expect wedge().distance_to(spot(4, -2)) == 2.0
  expect wedge().distance_to(spot(-3, -4)) == 5.0
}

fn is_in_some_triangle(all: [Spot], target: Spot) -> Bool {
  all.any(a => all.any(b => all.any(c => {
    turn(a, b, c) > 0 and [(a, b), (b, c), (c, a)].all(((p, q)) => turn(p, q, target) >= 0)
  })))
}

test "a spot is covered just if three survey spots surround it" (
  pairs: List<(Small, Small)>,
  x: Small,
  y: Small,
) {
  all = small_spots(pairs)
  is_covered = around(all) is some(hull) and hull.covers(spot(x, y))
  expect is_covered == is_in_some_triangle(all, spot(x, y))
}
