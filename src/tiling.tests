import ./delaunay { triangulate }
import ./samples { Small, small_spots, spots }

fn is_tiled_by(all: [Spot], triangles: [[Int; 3]]) -> Bool {
  tiles(triangles, all, hull.around(all) else panic("the spots enclose some ground"))
}

// All eight of its triangles are the same size, so a wrong set of them can have the right area.
fn grid() -> List<Spot> { spots(List.filled_by(9, at => (at / 3, at % 3))) }

test "a square may be split along either diagonal, but not along both" {
  square = spots([(0, 0), (0, 1), (1, 0), (1, 1)])
  expect is_tiled_by(square, [[0, 2, 1], [2, 3, 1]])
  expect is_tiled_by(square, [[0, 2, 3], [0, 3, 1]])
  expect not is_tiled_by(square, [[0, 2, 1], [2, 3, 1], [0, 2, 3], [0, 3, 1]])
  expect not is_tiled_by(square, [[0, 2, 1], [0, 2, 3]])
  expect not is_tiled_by(square, [])
}

test "a triangle that's lost, doubled, or put in another's place is noticed" {
  triangles = triangulate(grid())
  expect is_tiled_by(grid(), triangles)

  (lost, doubled) = (each(0..8), each(0..8))
  rest = triangles[..lost] + triangles[lost + 1..]
  expect not is_tiled_by(grid(), rest)
  expect not is_tiled_by(grid(), triangles + [triangles[doubled]])
  expect is_tiled_by(grid(), rest + [triangles[doubled]]) == (lost == doubled)
}

test "a fold is noticed, though its edges pair off" {
  dart = spots([(0, 0), (2, 1), (2, 4), (4, 0)])
  expect is_tiled_by(dart, [[0, 3, 1], [3, 2, 1], [2, 0, 1]])
  expect not is_tiled_by(dart, [[0, 3, 1], [3, 2, 1], [2, 0, 1], [0, 3, 2], [0, 2, 3]])
}

test "a spot that no triangle uses is noticed" {
  expect not is_tiled_by(spots([(0, 0), (2, 1), (2, 4), (4, 0)]), [[0, 3, 2]])
}

test "the triangles that the program makes always tile their hull" (pairs: List<(Small, Small)>) {
  all = Set.of(small_spots(pairs)).keys().sorted()
  if hull.around(all) is some(ground) { expect tiles(triangulate(all), all, ground) }
}
