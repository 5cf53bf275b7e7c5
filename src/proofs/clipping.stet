// Why clipping a region leaves a ring of edges, and never reaches outside the region.
part of region

spec fn Edge.runs_to(self, end: Vertex) -> Bool {
  @line.exactly_at(@start) == 0 and @line.exactly_at(end) == 0
}

// Each edge but the last runs to the start of the next.
spec fn is_path(edges: [Edge]) -> Bool {
  (every edge in edges {
    edge.start.w.value() > 0 and edge.line.exactly_at(edge.start) == 0
  }) and every at in 1..edges.size { edges[at - 1].runs_to(edges[at].start) }
}

spec fn is_ring(edges: [Edge]) -> Bool {
  is_path(edges) and (edges.is_empty() or edges[edges.size - 1].runs_to(edges[0].start))
}

// What's kept of the first `done` edges is a path. Each of its ends is where the path of those
// edges ends, or is on `keep` if that's on the wrong side.
spec fn is_kept_so_far(kept: [Edge], edges: [Edge], keep: Linear, done: Int) -> Bool {
  start = edges[0].start
  end = edges[if done < edges.size { done } else { 0 }].start
  if kept.is_empty() {
    return done == 0 or (keep.exactly_at(start) < 0 and keep.exactly_at(end) <= 0)
  }

  (first, last) = (kept[0], kept[kept.size - 1])
  done > 0
    and is_path(kept)
    and (if keep.exactly_at(start) >= 0 {
      first.start == start
    } else {
      keep.exactly_at(first.start) == 0
    })
    and (if keep.exactly_at(end) >= 0 { last.runs_to(end) } else { last.line == keep })
}

// Where a line crosses an edge is between the edge's ends, so it's on any side that they're both
// on.
proof fn crossing_is_between(edge: Edge, end: Vertex, keep: Linear, crossing: Vertex, side: Slope) {
  require edge.runs_to(end), edge.start.w.value() > 0, end.w.value() > 0
  require are_opposite(keep.exactly_at(edge.start), keep.exactly_at(end))
  require crossing.w.value() > 0, is_only_crossing(edge.line, keep, crossing)
  require side.at(edge.start).top >= 0, side.at(end).top >= 0
  claim side.at(crossing).top >= 0

  // This mix of the two ends is on both lines.
  spec (near, far) = (keep.exactly_at(end).abs(), keep.exactly_at(edge.start).abs())
  spec x = near * edge.start.x.value() + far * end.x.value()
  spec y = near * edge.start.y.value() + far * end.y.value()
  spec w = near * edge.start.w.value() + far * end.w.value()
  spec mix = Place { x, y, w }
  prove mix.on(edge.line.slope())
    == near * edge.line.exactly_at(edge.start) + far * edge.line.exactly_at(end)
  prove mix.on(keep.slope()) == near * keep.exactly_at(edge.start) + far * keep.exactly_at(end)
  prove mix.on(side) == near * side.at(edge.start).top + far * side.at(end).top
  prove mix.on(edge.line.slope()) == 0 and mix.on(keep.slope()) == 0
  prove w > 0 and mix.on(side) >= 0
  same_place_same_side(mix, crossing.place(), edge.line.slope(), keep.slope(), side)
}

spec fn are_opposite(a: Int, b: Int) -> Bool { (a > 0 and b < 0) or (a < 0 and b > 0) }

// A vertex in a proof's numbers.
spec data Place { x: Int, y: Int, w: Int }

spec fn Vertex.place(self) -> Place { Place { x: @x.value(), y: @y.value(), w: @w.value() } }
spec fn Place.on(self, line: Slope) -> Int { line.a * @x + line.b * @y + line.c * @w }

spec fn is_only_crossing(one: Linear, other: Linear, vertex: Vertex) -> Bool {
  one.exactly_at(vertex) == 0
    and other.exactly_at(vertex) == 0
    and one.a.value() * other.b.value() != one.b.value() * other.a.value()
}

// Two lines that aren't parallel meet in one place, however it's written.
proof fn same_place_same_side(p: Place, q: Place, one: Slope, other: Slope, side: Slope) {
  require p.on(one) == 0, p.on(other) == 0, q.on(one) == 0, q.on(other) == 0
  require one.a * other.b != one.b * other.a, p.w > 0, q.w > 0, p.on(side) >= 0
  claim q.on(side) >= 0

  spec (dx, dy) = (p.x * q.w - q.x * p.w, p.y * q.w - q.y * p.w)
  only_zero_solves(one, other, dx, dy)
  prove p.on(side) * q.w - q.on(side) * p.w == side.a * dx + side.b * dy
}

proof fn only_zero_solves(one: Slope, other: Slope, x: Int, y: Int) {
  require one.a * x + one.b * y == 0, other.a * x + other.b * y == 0
  require one.a * other.b != one.b * other.a
  claim x == 0 and y == 0

  prove (one.a * other.b - one.b * other.a) * x == 0
}
