import random
import ./hull
import ./model
import ./samples { Small, spots }

// Starts each triangle at its least corner, and sorts them.
fn in_order(triangles: [[Int; 3]]) -> List<(Int, Int, Int)> {
  triangles.map(([a, b, c]) => min((a, b, c), min((b, c, a), (c, a, b)))).sorted()
}

fn expect_same_as_model(pairs: [(Int, Int)]) {
  distinct = Set.of(pairs).keys().sorted()
  expect in_order(triangulate(spots(distinct))) == in_order(model.delaunay(distinct))
}

test "spots in one line make no triangles" {
  expect triangulate(spots(List.filled_by(each(0..9), at => (at, 2 * at)))).is_empty()
}

test "a few crowded spots are joined as the model joins them" (pairs: List<(Small, Small)>) {
  expect_same_as_model(pairs.map(((x, y)) => (x, y)))
}

test "thirty spots, on a grid or scattered, are joined as the model joins them" {
  var rng = random.new(each(0..20))
  (width, height) = each((3, 20), (20, 2), (7, 7), (1000, 1000))
  expect_same_as_model(List.filled_by(30, _ => (rng.below(width), rng.below(height))))
}

test "twelve spots on one circle are joined as the model joins them" {
  quarter = [(5, 0), (4, 3), (3, 4)]
  expect_same_as_model(quarter.flat_map(((x, y)) => [(x, y), (-y, x), (-x, -y), (y, -x)]))
}

test "spots within a tick of one long line are all used, and tile their hull" (seed: Int) {
  var rng = random.new(seed)
  all = List.filled_by(40, at => {
    Spot { x: at * 90_000_000_000_000_000, y: at * 70_000_000_000_000_001 + rng.below(3) }
  })

  triangles = triangulate(all)
  outline = hull.around(all) else panic("the spots aren't all in line")
  expect Set.of(triangles.flat_map(([a, b, c]) => [a, b, c])).size == all.size
  expect triangles.sum(([a, b, c]) => turn(all[a], all[b], all[c]))
    == outline.sides.sum(((from, to)) => turn(all[0], from, to))
}

fn expect_followed_as_modeled(pairs: [(Int, Int)], segments: [model.Segment]) {
  joins = segments.map(((from, to)) => {
    (some(a), some(b)) = (pairs.find(from), pairs.find(to)) else panic("the ends are spots")
    (min(a, b), max(a, b))
  })

  expect in_order(triangulate(spots(pairs), joins))
    == in_order(model.constrained_delaunay(pairs, segments))
}

test "a segment picks a square's diagonal" {
  square = spots([(0, 0), (0, 1), (1, 0), (1, 1)])
  expect in_order(triangulate(square, [(0, 3)])) == [(0, 2, 3), (0, 3, 1)]
  expect in_order(triangulate(square, [(1, 2)])) == [(0, 2, 1), (1, 2, 3)]
}

test "segments are followed as the model follows them, on a grid or scattered" {
  var rng = random.new(each(0..60))
  (width, height) = each((3, 20), (20, 2), (7, 7), (1000, 1000), (1000, 30))
  pairs = Set.of(List.filled_by(25, _ => (rng.below(width), rng.below(height)))).keys().sorted()
  tries = rng.below(15)
  expect_followed_as_modeled(pairs, model.random_segments(edit rng, pairs, tries))
}

test "chords of one circle, where every test is a tie, are followed as in the model" (seed: Int) {
  var rng = random.new(seed)
  quarter = [(5, 0), (4, 3), (3, 4)]
  pairs = quarter.flat_map(((x, y)) => [(x, y), (-y, x), (-x, -y), (y, -x)]).sorted()
  expect_followed_as_modeled(pairs, model.random_segments(edit rng, pairs, 3))
}

// The long segment passes through every triangle around (50, 1), which is left hanging in the hole
// by its edge to (50, 4). That edge may be a segment too.
test "a segment that leaves a spot with just one edge is followed as the model follows it" {
  pairs = [(0, 0), (47, -1), (50, 1), (50, 4), (53, -1), (100, 0)]
  segments = [((50, 1), (50, 4)), ((0, 0), (100, 0))]
  expect_followed_as_modeled(pairs, segments[each(0, 1)..])
}
