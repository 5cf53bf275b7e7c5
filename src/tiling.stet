// Checks that triangles cover a hull once each, with no gap and no overlap.
//
// If each triangle runs counterclockwise, and each edge is met by another that runs the other way,
// then only the hull's sides are left, and so all the ground inside them is covered just once.
import ./geometry { Spot, exact_turn, is_well_inside, triangle_holds, turn, winding }
import ./hull { Hull }

// How many times an edge between two positions in `spots` winds around the target.
spec fn edge_winding(from: Int, to: Int, spots: [Spot], target: Spot) -> Int {
  if spots.get(from) is some(a) and spots.get(to) is some(b) { winding(a, b, target) } else { 0 }
}

spec fn triangle_winding(corners: [Int; 3], spots: [Spot], target: Spot) -> Int {
  edge_winding(corners[0], corners[1], spots, target)
    + edge_winding(corners[1], corners[2], spots, target)
    + edge_winding(corners[2], corners[0], spots, target)
}

pub spec fn is_counterclockwise(corners: [Int; 3], spots: [Spot]) -> Bool {
  spots.get(corners[0]) is some(a)
    and spots.get(corners[1]) is some(b)
    and spots.get(corners[2]) is some(c)
    and exact_turn(a, b, c) > 0
}

pub spec fn holds(corners: [Int; 3], spots: [Spot], target: Spot) -> Bool {
  spots.get(corners[0]) is some(a)
    and spots.get(corners[1]) is some(b)
    and spots.get(corners[2]) is some(c)
    and triangle_holds(a, b, c, target)
}

pub spec fn has_well_inside(corners: [Int; 3], spots: [Spot], target: Spot) -> Bool {
  spots.get(corners[0]) is some(a)
    and spots.get(corners[1]) is some(b)
    and spots.get(corners[2]) is some(c)
    and is_well_inside(a, b, c, target)
}

// Each triangle is three positions in `spots`, which must be in order.
pub fn tiles(triangles: [[Int; 3]], spots: [Spot], ground: Hull) -> Bool {
  claim if result {
    every corners in triangles { is_counterclockwise(corners, spots) }
  }

  // There's no gap.
  claim every target: Spot {
    if result and hull.is_well_within(ground.sides, target) {
      any corners in triangles { holds(corners, spots, target) }
    }
  }

  // There's no overlap.
  claim every target: Spot {
    if result {
      triangles.count(corners => has_well_inside(corners, spots, target)) <= 1
    }
  }

  var edges = Edges { spots }
  for done, [a, b, c] in triangles {
    invariant every corners in triangles[..done] { is_counterclockwise(corners, spots) }
    invariant every target: Spot {
      edges.winding(target)
        == triangles[..done].sum(corners => triangle_winding(corners, spots, target))
    }

    if turn(spots[a], spots[b], spots[c]) <= 0 { return false }
    edges.add(a, b)
    edges.add(b, c)
    edges.add(c, a)
  }

  // The ground outside the hull has each of its sides the other way round.
  for done, (from, to) in ground.sides {
    invariant every target: Spot {
      edges.winding(target) + hull.winding_of(ground.sides[..done], target)
        == triangles.sum(corners => triangle_winding(corners, spots, target))
    }

    start = position_of(to, spots) else return false
    end = position_of(from, spots) else return false
    edges.add_along(start, end)
  }

  prove every target: Spot {
    total = triangles.sum(corners => triangle_winding(corners, spots, target))
    triangles.count(corners => has_well_inside(corners, spots, target)) <= total
      and (total == 0 or any corners in triangles { holds(corners, spots, target) })
  } by {
    windings_count_triangles(triangles, spots, target)
  }

  edges.pair_off() and uses_all(triangles, spots.size)
}

proof fn windings_count_triangles(triangles: [[Int; 3]], spots: [Spot], target: Spot) {
  require every corners in triangles { is_counterclockwise(corners, spots) }

  spec total = triangles.sum(corners => triangle_winding(corners, spots, target))
  claim triangles.count(corners => has_well_inside(corners, spots, target)) <= total
  claim total == 0 or any corners in triangles { holds(corners, spots, target) }

  if triangles.last() is some(last) {
    windings_count_triangles(triangles[..triangles.size - 1], spots, target)
    geometry.triangle_winds_once(spots[last[0]], spots[last[1]], spots[last[2]], target)
  }
}

// Whether each of `count` spots is a corner of some triangle.
fn uses_all(triangles: [[Int; 3]], count: Size) -> Bool {
  var is_used = List.filled(count, false)
  for corners in triangles {
    for corner in corners { is_used[corner] = true }
  }

  not is_used.has(false)
}

fn position_of(spot: Spot, spots: [Spot]) -> Int? {
  at = spots.partition_point(other => other < spot)
  if spots.get(at) == spot { at } else { none }
}

// Edges between positions in `spots`. Each is kept with its lesser end first.
type Edges { spots: [Spot], rising: List<(Int, Int)> = [], falling: List<(Int, Int)> = [] }

spec fn Edges.winding(self, target: Spot) -> Int {
  @rising.sum(edge => edge_winding(edge.0, edge.1, @spots, target))
    - @falling.sum(edge => edge_winding(edge.0, edge.1, @spots, target))
}

fn Edges.add(edit self, from: Int, to: Int) {
  claim every target: Spot {
    @winding(target) == (old self).winding(target) + edge_winding(from, to, @spots, target)
  }

  if from < to { @rising.push((from, to)) } else { @falling.push((to, from)) }
}

// Adds a straight line, as one edge between each two spots that are on it.
fn Edges.add_along(edit self, start: Int, end: Int) {
  require 0 <= start < @spots.size, 0 <= end < @spots.size, @spots[start] != @spots[end]
  claim every target: Spot {
    @winding(target) == (old self).winding(target) + edge_winding(start, end, @spots, target)
  }

  (from, to) = (@spots[start], @spots[end])
  var last = start
  for step in 1..(end - start).abs() {
    // The edges so far wind as one edge would, from the start of the line to `last`.
    invariant every target: Spot {
      @winding(target) == (old self).winding(target) + winding(from, @spots[last], target)
    }

    at = if start < end { start + step } else { start - step }
    if turn(from, to, @spots[at]) == 0 {
      proof geometry.windings_join(from, to, @spots[last], @spots[at])
      @add(last, at)
      last = at
    }
  }

  proof geometry.windings_join(from, to, @spots[last], to)
  @add(last, end)
}

// Whether each edge is met by one that runs the other way.
fn Edges.pair_off(edit self) -> Bool {
  claim every target: Spot {
    if result { (old self).winding(target) == 0 }
  }

  @rising.sort_by_int(((low, high)) => (low << 32) + high)
  @falling.sort_by_int(((low, high)) => (low << 32) + high)
  prove every target: Spot { @winding(target) == (old self).winding(target) }

  @rising == @falling
}
