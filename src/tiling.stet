// Checks that triangles cover a hull once each, with no gap and no overlap.
//
// If each triangle runs counterclockwise, and each edge is met by another that runs the other way,
// then only the hull's sides are left, and so all the ground inside them is covered just once.
import ./geometry { Spot, turn }
import ./hull { Hull }

// Each triangle is three positions in `spots`, which must be in order.
pub fn tiles(triangles: [[Int; 3]], spots: [Spot], ground: Hull) -> Bool {
  var edges = Edges {}, is_used = List.filled(spots.size, false)
  for [a, b, c] in triangles {
    if turn(spots[a], spots[b], spots[c]) <= 0 { return false }
    for (from, to) in [(a, b), (b, c), (c, a)] {
      edges.add(from, to)
      is_used[from] = true
    }
  }

  // The ground outside the hull has each of its sides the other way round.
  for (from, to) in ground.sides {
    start = position_of(to, spots) else return false
    end = position_of(from, spots) else return false
    edges.add_along(start, end, spots)
  }

  not is_used.has(false) and edges.pair_off()
}

fn position_of(spot: Spot, spots: [Spot]) -> Int? {
  at = spots.partition_point(other => other < spot)
  if spots.get(at) == spot { at } else { none }
}

// Edges between positions in a list of spots. Each is kept with its lesser end first.
type Edges { rising: List<(Int, Int)> = [], falling: List<(Int, Int)> = [] }

fn Edges.add(edit self, from: Int, to: Int) {
  if from < to { @rising.push((from, to)) } else { @falling.push((to, from)) }
}

// Adds a straight line, as one edge between each two spots that are on it.
fn Edges.add_along(edit self, start: Int, end: Int, spots: [Spot]) {
  var last = start
  for step in 1..(end - start).abs() {
    at = if start < end { start + step } else { start - step }
    if turn(spots[start], spots[end], spots[at]) == 0 {
      @add(last, at)
      last = at
    }
  }

  @add(last, end)
}

// Whether each edge is met by one that runs the other way.
fn Edges.pair_off(edit self) -> Bool {
  @rising.sort_by_int(((low, high)) => (low << 32) + high)
  @falling.sort_by_int(((low, high)) => (low << 32) + high)
  @rising == @falling
}
