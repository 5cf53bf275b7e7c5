// Delaunay triangulation, by Guibas and Stolfi's divide and conquer. Its tests are exact and
// `is_in_circle` has no ties, so a set of spots has just one triangulation.
import ./constraints
import ./geometry { Spot, is_in_circle, turn }
import ./mesh { Mesh, opposite }

// Returns each triangle as three positions in `spots`, counterclockwise. Their sides run along the
// segment that each of `joins` stands for, as `constraints.impose` says.
pub fn triangulate(spots: [Spot], joins: [(Int, Int)] = []) -> List<[Int; 3]> {
  require every at in 1..spots.size { spots[at - 1] < spots[at] }

  if spots.size < 3 { return [] }

  var builder = Builder { spots, mesh: Mesh.new() }
  _ = builder.build(0, spots.size)
  if not joins.is_empty() { constraints.impose(edit builder.mesh, spots, joins) }

  // If the hull has three sides, the face outside it is listed too, and runs clockwise.
  builder.mesh.triangles().filter(([a, b, c]) => turn(spots[a], spots[b], spots[c]) > 0)
}

type Builder { spots: [Spot], mesh: Mesh }

// Two edges of a finished part's hull: the one that leaves its least spot counterclockwise, and the
// one that leaves its greatest spot clockwise.
type Part { first: Int, last: Int }

fn Builder.build(edit self, start: Int, end: Int) -> Part {
  if end - start == 2 {
    edge = @mesh.add(start, start + 1)
    return Part { first: edge, last: opposite(edge) }
  }

  if end - start == 3 { return @build_three(start) }

  middle = start + (end - start) / 2
  left = @build(start, middle)
  right = @build(middle, end)
  @merge(left, right)
}

fn Builder.build_three(edit self, start: Int) -> Part {
  a = @mesh.add(start, start + 1)
  b = @mesh.add(start + 1, start + 2)
  @mesh.attach(b, opposite(a))

  bend = turn(@spots[start], @spots[start + 1], @spots[start + 2])
  if bend == 0 { return Part { first: a, last: opposite(b) } }

  c = @mesh.connect(b, a)
  if bend > 0 { Part { first: a, last: opposite(b) } } else { Part { first: opposite(c), last: c } }
}

fn Builder.merge(edit self, left: Part, right: Part) -> Part {
  base = @add_lower_tangent(left.last, right.first)
  first = if @mesh.target(base) == @mesh.origin(left.first) { opposite(base) } else { left.first }
  last = if @mesh.origin(base) == @mesh.origin(right.last) { base } else { right.last }
  @stitch_up_from(base)
  Part { first, last }
}

// Joins two parts along the bottom of their shared hull, by an edge from right to left.
fn Builder.add_lower_tangent(edit self, left_last: Int, right_first: Int) -> Int {
  var left = left_last, right = right_first
  loop {
    if @side_of(left, @origin(right)) > 0 {
      left = @mesh.next_on_left(left)
    } else if @side_of(right, @origin(left)) < 0 {
      right = @mesh.next_on_right(right)
    } else {
      return @mesh.connect(opposite(right), left)
    }
  }
}

// Fills the gap between two parts with triangles, each standing on the one before.
fn Builder.stitch_up_from(edit self, lowest: Int) {
  var base = lowest
  loop {
    left = @candidate(base, :left)
    right = @candidate(base, :right)
    base = match (left, right) {
      (some(a), some(b)) if @circle_holds(base, a, b) => @mesh.connect(b, opposite(base))
      (some(a), _) => @mesh.connect(opposite(base), opposite(a))
      (none, some(b)) => @mesh.connect(b, opposite(base))
      (none, none) => return
    }
  }
}

type End = left | right

// Returns the edge from one end of `base` that could be a side of the next triangle, if any does
// rise above it. Removes the edges there that joining the parts has made wrong.
fn Builder.candidate(edit self, base: Int, end: End) -> Int? {
  var edge = @swing(if end is :left { opposite(base) } else { base }, end)
  if not @rises_above(base, edge) { return none }

  loop {
    next = @swing(edge, end)
    if not @circle_holds(base, edge, next) { break }
    @mesh.remove(edge)
    edge = next
  }

  edge
}

// The next edge up from the base, around one of its ends.
fn Builder.swing(self, edge: Int, end: End) -> Int {
  match end {
    :left => @mesh.counterclockwise(edge)
    :right => @mesh.clockwise(edge)
  }
}

fn Builder.rises_above(self, base: Int, edge: Int) -> Bool { @side_of(base, @target(edge)) < 0 }

// Whether the circle through `base` and the target of `edge` holds the target of `rival`.
fn Builder.circle_holds(self, base: Int, edge: Int, rival: Int) -> Bool {
  is_in_circle(@target(base), @origin(base), @target(edge), @target(rival))
}

fn Builder.side_of(self, edge: Int, spot: Spot) -> i128 { turn(@origin(edge), @target(edge), spot) }
fn Builder.origin(self, edge: Int) -> Spot { @spots[@mesh.origin(edge)] }
fn Builder.target(self, edge: Int) -> Spot { @spots[@mesh.target(edge)] }
