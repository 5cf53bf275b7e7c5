// Polygons on the map that can be cut along any line with no rounding at all.
import big { Integer, Nat }
import ./box_tree { Bounds }
import ./geometry { Spot, exact_turn }
import ./ratio { Ratio }

part proofs/clipping, proofs/integral

// The function ax + by + c. It also stands for the line where it's zero.
pub data Linear { a: Integer, b: Integer, c: Integer }

// The place (x/w, y/w), which may lie between ticks. w is always positive.
pub data Vertex { x: Integer, y: Integer, w: Integer }

// A new vertex is worked out from two lines, and never from other vertices, so its numbers don't
// grow as a region is cut again and again.
pub data Edge { start: Vertex, line: Linear }

// The edges run counterclockwise. Where a concave region falls into parts, they stay joined by
// pairs of edges that run along the cut and back, and so enclose nothing.
pub type Region { pub readonly edges: List<Edge> }
  claim is_ring(@edges)

// No vertex is where `side` is negative.
pub spec fn Region.is_within(self, side: Slope) -> Bool {
  every edge in @edges { side.at(edge.start).top >= 0 }
}

// The line from one spot to another, with its left side positive.
pub spec fn side_from(from: Spot, to: Spot) -> Slope {
  claim every spot: Spot {
    result.a * spot.x + result.b * spot.y + result.c == exact_turn(from, to, spot)
  }

  Slope { a: from.y - to.y, b: to.x - from.x, c: from.x * to.y - from.y * to.x }
}

// The function that's zero on the line from one spot to another, and positive on its left.
fn left_of(from: Spot, to: Spot) -> Linear {
  claim result.slope() == side_from(from, to)

  Linear {
    a: Integer.from_int(from.y - to.y),
    b: Integer.from_int(to.x - from.x),
    c: Integer.from_i128(i128(from.x) * to.y - i128(from.y) * to.x),
  }
}

pub spec fn Linear.exactly_at(self, vertex: Vertex) -> Int {
  @a.value() * vertex.x.value() + @b.value() * vertex.y.value() + @c.value() * vertex.w.value()
}

// The function's value at a vertex, times the vertex's w.
pub fn Linear.at(self, vertex: Vertex) -> Integer {
  claim result.value() == @exactly_at(vertex)

  @a.mul(vertex.x).add(@b.mul(vertex.y)).add(@c.mul(vertex.w))
}

// Where two lines meet. They mustn't be parallel.
fn Linear.crossing(self, other: Linear) -> Vertex {
  claim is_only_crossing(self, other, result)
  claim result.w.value() > 0

  x = @b.mul(other.c).sub(@c.mul(other.b))
  y = @c.mul(other.a).sub(@a.mul(other.c))
  w = @a.mul(other.b).sub(@b.mul(other.a))
  if w.is_zero() { panic("an edge that crosses a line isn't parallel to it") }
  if w.sign() < 0 { Vertex { x: x.neg(), y: y.neg(), w: w.neg() } } else { Vertex { x, y, w } }
}

// The spots must run counterclockwise.
pub fn Region.of(spots: [Spot]) -> Region {
  edges =
    List.filled_by(spots.size, at => edge_between(spots[at], spots[following(at, spots.size)]))
  Region { edges }
}

fn edge_between(from: Spot, to: Spot) -> Edge {
  claim result.start.place() == Place { x: from.x, y: from.y, w: 1 }
  claim result.line.exactly_at(result.start) == 0
  claim every end: Vertex {
    if end.place() == Place { x: to.x, y: to.y, w: 1 } { result.line.exactly_at(end) == 0 }
  }

  (x, y) = (Integer.from_int(from.x), Integer.from_int(from.y))
  Edge { start: Vertex { x, y, w: Integer.from_int(1) }, line: left_of(from, to) }
}

// The next position around a ring.
fn following(at: Int, size: Int) -> Int {
  if at + 1 < size { at + 1 } else { 0 }
}

pub fn Region.empty() -> Region { Region { edges: [] } }

pub fn Region.is_empty(self) -> Bool { @edges.is_empty() }

// Returns the part where `keep` is positive.
pub fn Region.clip(self, keep: Linear) -> Region { @clip_by(keep, @sides_of(keep)) }

// The same, in place. It copies nothing if there's nothing to cut off.
fn Region.trim(edit self, keep: Linear) {
  claim @is_within(keep.slope())
  claim every side: Slope {
    if (old self).is_within(side) { @is_within(side) }
  }

  signs = @sides_of(keep)
  if signs.has(-1) or not signs.has(1) { self = @clip_by(keep, signs) }
}

// Sutherland and Hodgman's method.
fn Region.clip_by(self, keep: Linear, signs: [Int]) -> Region {
  proved require @has_signs(keep, signs)

  // Nothing on the wrong side is kept.
  claim every edge in result.edges { keep.exactly_at(edge.start) >= 0 }

  // Something is kept just if there's something to keep.
  claim result.is_empty() == every edge in @edges { keep.exactly_at(edge.start) <= 0 }

  // No vertex on the right side is lost, and a region that's all on that side is kept whole.
  claim every edge in @edges { keep.exactly_at(edge.start) <= 0 or result.edges.has(edge) }
  claim if every edge in @edges { keep.exactly_at(edge.start) >= 0 } {
    result.edges.is_empty() or result.edges == @edges
  }

  // It never reaches past a line that the region was within.
  claim every side: Slope {
    if @is_within(side) { result.is_within(side) }
  }

  var kept = List<Edge>()
  if not signs.any(sign => sign > 0) { return Region { edges: kept } }

  for at, edge in @edges {
    invariant not kept.is_empty() or every done in 0..at { signs[done] <= 0 }
    invariant every done in 0..at { signs[done] <= 0 or kept.has(@edges[done]) }
    invariant if every each in @edges { keep.exactly_at(each.start) >= 0 } { kept == @edges[..at] }

    invariant is_kept_so_far(kept, @edges, keep, at)

    end = following(at, signs.size)
    (here, next) = (signs[at], signs[end])
    prove edge.runs_to(@edges[end].start)
    if here > 0 or (here == 0 and next >= 0) { kept.push(edge) }
    if here >= 0 and next < 0 {
      kept.push(Edge {
        start: if here == 0 { edge.start } else { edge.crossing(@edges[end].start, keep) },
        line: keep,
      })
    }

    if here < 0 and next > 0 {
      kept.push(Edge { start: edge.crossing(@edges[end].start, keep), line: edge.line })
    }
  }

  Region { edges: kept }
}

// Where `keep` crosses this edge on its way to `end`.
fn Edge.crossing(self, _end: Vertex, keep: Linear) -> Vertex {
  proved require @runs_to(_end), @start.w.value() > 0, _end.w.value() > 0
  proved require are_opposite(keep.exactly_at(@start), keep.exactly_at(_end))
  claim @runs_to(result) and keep.exactly_at(result) == 0 and result.w.value() > 0
  claim every side: Slope {
    if side.at(@start).top >= 0 and side.at(_end).top >= 0 { side.at(result).top >= 0 }
  }

  vertex = @line.crossing(keep)
  prove every side: Slope {
    if side.at(@start).top >= 0 and side.at(_end).top >= 0 { side.at(vertex).top >= 0 }
  } by {
    crossing_is_between(self, _end, keep, vertex, side)
  }

  vertex
}

// `signs` has the sign of `line` at each vertex.
spec fn Region.has_signs(self, line: Linear, signs: [Int]) -> Bool {
  signs.size == @edges.size
    and every at in 0..signs.size { signs[at] == line.exactly_at(@edges[at].start).sign() }
}

fn Region.sides_of(self, line: Linear) -> List<Int> {
  claim @has_signs(line, result)

  @edges.map(edge => line.at(edge.start).sign())
}

// Returns the part inside a convex polygon, whose corners run counterclockwise.
pub fn Region.clip_to_convex(self, corners: [Spot]) -> Region {
  claim result.is_within(side_from(corners[corners.size - 1], corners[0]))
  claim every at in 1..corners.size { result.is_within(side_from(corners[at - 1], corners[at])) }
  claim every side: Slope {
    if @is_within(side) { result.is_within(side) }
  }

  var part = @clip(left_of(corners[corners.size - 1], corners[0]))
  for at in 1..corners.size { part.trim(left_of(corners[at - 1], corners[at])) }
  part
}

pub fn Region.clip_to_bounds(self, bounds: Bounds) -> Region {
  claim every side: Slope {
    if @is_within(side) { result.is_within(side) }
  }

  @clip_to_convex(bounds.corners())
}

pub data Fraction { numerator: Integer, denominator: Integer }

pub spec fn Fraction.value(self) -> Ratio {
  Ratio { top: @numerator.value(), bottom: @denominator.value() }
}

fn Fraction.zero() -> Fraction {
  Fraction { numerator: Integer.from_int(0), denominator: Integer.from_int(1) }
}

fn Fraction.add(edit self, other: Fraction) {
  claim @value() == (old self).value().plus(other.value())

  @numerator = @numerator.mul(other.denominator).add(other.numerator.mul(@denominator))
  @denominator = @denominator.mul(other.denominator)
}

spec fn exact_sum(terms: [Fraction]) -> Ratio {
  last = terms.last() else return ratio.whole(0)
  exact_sum(terms[..terms.size - 1]).plus(last.value())
}

// A sum's denominator is as long as all of its terms' together. Adding them one by one would take
// time as the square of their number, so each half is added up by itself.
fn Fraction.sum(terms: [Fraction]) -> Fraction {
  claim result.value() == exact_sum(terms)

  if terms.size <= 1 { return terms.first() else Fraction.zero() }

  half = terms.size / 2
  var total = Fraction.sum(terms[..half])
  total.add(Fraction.sum(terms[half..]))
  proof halves_add_up(terms, half)
  total
}

pub fn Fraction.over(take self, divisor: Integer) -> Fraction {
  claim result.value() == (old self).value().over(divisor.value())

  Fraction { ..self, denominator: @denominator.mul(divisor) }
}

// Every area and volume is of a region that runs counterclockwise, so none is negative.
pub fn Fraction.round_up(self) -> Nat {
  claim if @denominator.value() > 0 { @value().rounds_up_to(result.value()) }

  rounded = @numerator.div_rounded(@denominator, :ceiling) else panic("no denominator is zero")
  if rounded.negative { panic("a region runs counterclockwise") }
  rounded.magnitude
}

// The height ax + by + c, for claims.
pub spec data Slope { a: Int, b: Int, c: Int }

pub spec fn Linear.slope(self) -> Slope { Slope { a: @a.value(), b: @b.value(), c: @c.value() } }

pub spec fn Slope.at(self, vertex: Vertex) -> Ratio {
  w = vertex.w.value()
  Ratio { top: @a * vertex.x.value() + @b * vertex.y.value() + @c * w, bottom: w }
}

spec fn Vertex.east(self) -> Ratio { Ratio { top: @x.value(), bottom: @w.value() } }
spec fn Vertex.north(self) -> Ratio { Ratio { top: @y.value(), bottom: @w.value() } }

// It's negative if the corners run clockwise.
spec fn triangle_area(a: Vertex, b: Vertex, c: Vertex) -> Ratio {
  opaque
  left = b.east().minus(a.east()).times(c.north().minus(a.north()))
  right = b.north().minus(a.north()).times(c.east().minus(a.east()))
  left.minus(right).over(2)
}

// The volume under a plane and over a triangle is its area times its mean height.
spec fn column_volume(a: Vertex, b: Vertex, c: Vertex, height: Slope) -> Ratio {
  opaque
  triangle_area(a, b, c).times(height.at(a).plus(height.at(b)).plus(height.at(c)).over(3))
}

// A polygon is a fan of triangles from its first vertex.
pub spec fn area_of(edges: [Edge]) -> Ratio {
  if edges.size < 3 { return ratio.whole(0) }

  last = edges.size - 1
  area_of(edges[..last])
    .plus(triangle_area(edges[0].start, edges[last - 1].start, edges[last].start))
}

pub spec fn volume_over(edges: [Edge], height: Slope) -> Ratio {
  if edges.size < 3 { return ratio.whole(0) }

  last = edges.size - 1
  volume_over(edges[..last], height)
    .plus(column_volume(edges[0].start, edges[last - 1].start, edges[last].start, height))
}

// In square ticks and cubic ticks.
pub data Integrals { area: Fraction, volume: Fraction }

// The region's area, and the volume under `height`. They're worked out together as they share most
// of their arithmetic.
//
// The region is a fan of triangles from its first vertex, and each adds its signed area times the
// mean of its three heights. The factors that they all share are divided out at the end.
pub fn Region.integrals(self, height: Linear) -> Integrals {
  claim result.area.value().equals(area_of(@edges))
  claim result.volume.value().equals(volume_over(@edges, height.slope()))

  if @edges.size < 3 {
    return Integrals { area: Fraction.zero(), volume: Fraction.zero() }
  }

  var bases = List<Fraction>(), columns = List<Fraction>()
  heights = @edges.map(edge => height.at(edge.start))
  apex = @edges[0].start
  for at in 2..@edges.size {
    invariant is_fan_so_far(exact_sum(bases), exact_sum(columns), @edges[..at], height.slope())

    (p, q) = (@edges[at - 1].start, @edges[at].start)
    base = Fraction { numerator: determinant(apex, p, q), denominator: p.w.mul(q.w) }
    far_heights = heights[at - 1].mul(q.w).add(heights[at].mul(p.w))
    all_heights = heights[0].mul(base.denominator).add(far_heights.mul(apex.w))
    column = Fraction {
      numerator: base.numerator.mul(all_heights),
      denominator: base.denominator.mul(base.denominator),
    }

    // The prover finds this by itself, but only after a long search.
    prove all_heights.value() == scaled_heights(apex, p, q, height.slope())
    proof area_is_determinant(apex, p, q)
    proof column_is_term(apex, p, q, height.slope(), column.value())
    proof fan_grows(
      exact_sum(bases),
      exact_sum(columns),
      base.value(),
      column.value(),
      @edges[..at + 1],
      height.slope(),
    )
    bases.push(base)
    columns.push(column)
  }

  Integrals {
    area: Fraction.sum(bases).over(apex.w.mul_int(2)),
    volume: Fraction.sum(columns).over(apex.w.mul(apex.w).mul_int(6)),
  }
}

// In square ticks. `integrals` finds the area whatever the height, and a height of zero leaves it
// the least to do for the volume, which isn't wanted.
pub fn Region.area(self) -> Fraction {
  claim result.value().equals(area_of(@edges))

  zero = Linear { a: Integer.from_int(0), b: Integer.from_int(0), c: Integer.from_int(0) }
  @integrals(zero).area
}

// Whether the region has any area. One that isn't empty may still have none, if all that's left of
// it is edges that run along a cut and back.
//
// The exact area takes very long numbers if there are many edges. Rounding each triangle of the fan
// down is quicker, and settles all but the tiniest regions.
pub fn Region.encloses_ground(self) -> Bool {
  var at_least = Integer.from_int(0)
  for at in 2..@edges.size {
    (p, q) = (@edges[at - 1].start, @edges[at].start)
    term = determinant(@edges[0].start, p, q).div_rem_floor(p.w.mul(q.w)) else panic("no w is zero")
    at_least = at_least.add(term.quotient)
  }

  at_least.sign() > 0 or @area().numerator.sign() > 0
}

// Whether the region is exactly this rectangle, with nothing cut out of it.
pub fn Region.fills(self, bounds: Bounds) -> Bool {
  @edges.size == 4 and bounds.corners().all(corner => @edges.any(edge => edge.start.is_at(corner)))
}

fn Vertex.is_at(self, spot: Spot) -> Bool { @x == @w.mul_int(spot.x) and @y == @w.mul_int(spot.y) }

// Twice the signed area of a triangle, times the w of each vertex.
fn determinant(a: Vertex, b: Vertex, c: Vertex) -> Integer {
  claim result.value() == exact_determinant(a, b, c)

  a.x.mul(b.y.mul(c.w).sub(b.w.mul(c.y)))
    .add(a.y.mul(b.w.mul(c.x).sub(b.x.mul(c.w))))
    .add(a.w.mul(b.x.mul(c.y).sub(b.y.mul(c.x))))
}
