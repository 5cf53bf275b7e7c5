import random
import ./hull
import ./model
import ./samples { Small, spots }

// Starts each triangle at its least corner, and sorts them.
fn in_order(triangles: [[Int; 3]]) -> List<(Int, Int, Int)> {
  triangles.map(([a, b, c]) => min((a, b, c), min((b, c, a), (c, a, b)))).sorted()
}

fn expect_same_as_model(pairs: [(Int, Int)]) {
  distinct = Set.of(pairs).keys().sorted()
  expect in_order(triangulate(spots(distinct))) == in_order(model.delaunay(distinct))
}

test "spots in one line make no triangles" {
  expect triangulate(spots(List.filled_by(each(0..9), at => (at, 2 * at)))).is_empty()
}

test "a few crowded spots are joined as the model joins them" (pairs: List<(Small, Small)>) {
  expect_same_as_model(pairs.map(((x, y)) => (x, y)))
}

test "so are more spots, on a grid or scattered" {
  var rng = random.new(each(0..20))
  (width, height) = each((3, 20), (20, 2), (7, 7), (1000, 1000))
  expect_same_as_model(List.filled_by(30, _ => (rng.below(width), rng.below(height))))
}

test "so are twelve spots on one circle" {
  quarter = [(5, 0), (4, 3), (3, 4)]
  expect_same_as_model(quarter.flat_map(((x, y)) => [(x, y), (-y, x), (-x, -y), (y, -x)]))
}

test "spots within a tick of one long line are all used, and tile their hull" (seed: Int) {
  var rng = random.new(seed)
  all = List.filled_by(40, at => {
    Spot { x: at * 90_000_000_000_000_000, y: at * 70_000_000_000_000_001 + rng.below(3) }
  })

  triangles = triangulate(all)
  outline = hull.around(all) else panic("the spots aren't all in line")
  expect Set.of(triangles.flat_map(([a, b, c]) => [a, b, c])).size == all.size
  expect triangles.sum(([a, b, c]) => turn(all[a], all[b], all[c]))
    == outline.sides.sum(((from, to)) => turn(all[0], from, to))
}
