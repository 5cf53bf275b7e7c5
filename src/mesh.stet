// A drawing of straight edges between numbered vertices, which keeps the edges around each vertex
// in order. Each edge is two numbers, one for each direction, that differ in their lowest bit.

// `next` and `previous` are the neighbors of an edge around its origin, counterclockwise.
type Link { origin: Int, next: Int, previous: Int }

pub type Mesh { links: List<Link> = [], unused: List<Int> = [] }

pub fn Mesh.new() -> Mesh { Mesh {} }

pub fn opposite(edge: Int) -> Int { edge ^ 1 }

pub fn Mesh.origin(self, edge: Int) -> Int { @links[edge].origin }
pub fn Mesh.target(self, edge: Int) -> Int { @origin(opposite(edge)) }

pub fn Mesh.counterclockwise(self, edge: Int) -> Int { @links[edge].next }
pub fn Mesh.clockwise(self, edge: Int) -> Int { @links[edge].previous }

// The edge that follows this one around the face on its left.
pub fn Mesh.next_on_left(self, edge: Int) -> Int { @clockwise(opposite(edge)) }

// The edge that follows this one around the face on its right.
pub fn Mesh.next_on_right(self, edge: Int) -> Int { @counterclockwise(opposite(edge)) }

// Adds an edge that isn't attached to any other yet.
pub fn Mesh.add(edit self, origin: Int, target: Int) -> Int {
  edge = @unused.pop() else @links.size
  @links.grow_to(max(edge, opposite(edge)) + 1, Link { origin, next: edge, previous: edge })
  @links[edge] = Link { origin, next: edge, previous: edge }
  @links[opposite(edge)] = Link { origin: target, next: opposite(edge), previous: opposite(edge) }
  edge
}

// Puts a new edge just counterclockwise of `neighbor`, which has the same origin.
pub fn Mesh.attach(edit self, edge: Int, neighbor: Int) {
  next = @counterclockwise(neighbor)
  @links[edge].previous = neighbor
  @links[edge].next = next
  @links[neighbor].next = edge
  @links[next].previous = edge
}

// Adds an edge from the target of `from` to the origin of `to`, across the face on their left.
pub fn Mesh.connect(edit self, from: Int, to: Int) -> Int {
  edge = @add(@target(from), @origin(to))
  @attach(edge, @next_on_left(from))
  @attach(opposite(edge), to)
  edge
}

pub fn Mesh.remove(edit self, edge: Int) {
  @detach(edge)
  @detach(opposite(edge))
  @unused.push(edge)
}

fn Mesh.detach(edit self, edge: Int) {
  (previous, next) = (@clockwise(edge), @counterclockwise(edge))
  @links[previous].next = next
  @links[next].previous = previous
  @links[edge].next = edge
  @links[edge].previous = edge
}

// An edge that leaves each of the first `count` vertices, if any does.
pub fn Mesh.exits(self, count: Size) -> List<Int?> {
  var exits: List<Int?> = List.filled(count, none)
  for edge, link in @links {
    is_detached = link.next == edge and @counterclockwise(opposite(edge)) == opposite(edge)
    if not is_detached { exits[link.origin] = edge }
  }

  exits
}

// The vertices of each face that has three edges, with the face on their left.
pub fn Mesh.triangles(self) -> List<[Int; 3]> {
  var triangles = List<[Int; 3]>()
  for first in 0..@links.size {
    second = @next_on_left(first)
    third = @next_on_left(second)
    if first < second and first < third and @next_on_left(third) == first {
      triangles.push([@origin(first), @origin(second), @origin(third)])
    }
  }

  triangles
}
