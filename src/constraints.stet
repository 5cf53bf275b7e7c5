// Turns a Delaunay triangulation into the constrained one, by Anglada's method: the edges that
// cross a segment are removed, and the hole on each side of it is filled again.
import ./geometry { Spot, is_in_circle, turn }
import ./mesh { Mesh, opposite }

// Gives the mesh edges along a survey's segments. Each join is the two ends of one, as positions in
// `spots` with the lesser first. The spots must be in order, and segments may only cross at one.
pub fn impose(edit mesh: Mesh, spots: [Spot], joins: [(Int, Int)]) {
  require every join in joins { join.0 < join.1 }

  var exits = mesh.exits(spots.size)
  for (start, end) in joins {
    // Each turn gets as far as the next spot that's on the segment.
    var at = start
    while at != end {
      var edge = edge_toward(mesh, spots, exits[at] else panic("every spot has an edge"), end)
      if turn(spots[at], spots[end], spots[mesh.target(edge)]) != 0 {
        edge = cut_through(edit mesh, edit exits, spots, edge, end)
        fill_left_of(edit mesh, spots, edge)
        fill_left_of(edit mesh, spots, opposite(edge))
      }

      at = mesh.target(edge)
    }
  }
}

// Of the edges with the same origin as `exit`, returns the one that points straight at `end`, or
// else the one whose triangle on the left is on the way there. `end` is greater than that origin.
fn edge_toward(mesh: Mesh, spots: [Spot], exit: Int, end: Int) -> Int {
  start = mesh.origin(exit)
  var edge = exit
  loop {
    next = mesh.counterclockwise(edge)
    side = turn(spots[start], spots[end], spots[mesh.target(edge)])
    if side == 0 and mesh.target(edge) > start { return edge }
    if side < 0 and turn(spots[start], spots[end], spots[mesh.target(next)]) > 0 { return edge }
    if next == exit { panic("a segment leaves its survey's hull") }
    edge = next
  }
}

// Heads from the origin of `first` toward `end`, through the triangle on its left, and removes each
// edge in the way until it meets a spot. Returns a new edge to that spot.
fn cut_through(edit mesh: Mesh, edit exits: [Int?], spots: [Spot], first: Int, end: Int) -> Int {
  (from, to) = (spots[mesh.origin(first)], spots[end])
  var blocking = mesh.next_on_left(first)
  arriving = mesh.next_on_left(blocking)
  loop {
    // These are the other two sides of the triangle beyond it.
    right = mesh.next_on_left(opposite(blocking))
    left = mesh.next_on_left(right)
    exits[mesh.origin(blocking)] = right
    exits[mesh.target(blocking)] = opposite(left)
    mesh.remove(blocking)

    side = turn(from, to, spots[mesh.target(right)])
    if side == 0 { return mesh.connect(arriving, left) }
    blocking = if side > 0 { right } else { left }
  }
}

// Fills the hole on the left of an edge. The triangle on a base is the one whose circle holds no
// other corner of the hole, and it leaves a smaller hole beyond each of its new sides.
fn fill_left_of(edit mesh: Mesh, spots: [Spot], edge: Int) {
  var bases: List<Int> = [edge]
  while bases.pop() is some(base) {
    to_apex = edge_to_apex(mesh, spots, base)
    from_apex = mesh.next_on_left(to_apex)
    var second_side = to_apex
    if mesh.next_on_left(base) != to_apex {
      second_side = mesh.connect(base, from_apex)
      bases.push(opposite(second_side))
    }

    if mesh.next_on_left(from_apex) != base {
      bases.push(opposite(mesh.connect(second_side, base)))
    }
  }
}

// The edge of the hole that ends at the third corner of the triangle on `base`.
fn edge_to_apex(mesh: Mesh, spots: [Spot], base: Int) -> Int {
  (from, to) = (spots[mesh.origin(base)], spots[mesh.target(base)])
  var best = mesh.next_on_left(base), rival = mesh.next_on_left(best)
  while mesh.next_on_left(rival) != base {
    if is_in_circle(from, to, spots[mesh.target(best)], spots[mesh.target(rival)]) { best = rival }
    rival = mesh.next_on_left(rival)
  }

  best
}
