// Places on the map, and exact tests on them.
import big { Integer }
import ./length { Length }

part proofs/turns

// A place on the map. Spots are ordered by x, and then by y.
pub data Spot { x: Length, y: Length }

pub Spot is Ordered

pub fn Spot.text(self) -> Text { "({length.text(@x)}, {length.text(@y)})" }

// Where this spot is on a map whose origin is at `origin`. It has to be in range there.
pub fn Spot.seen_from(self, origin: Spot) -> Spot { Spot { x: @x - origin.x, y: @y - origin.y } }

// The opposite of `seen_from`.
pub fn Spot.placed_at(self, origin: Spot) -> Spot { Spot { x: @x + origin.x, y: @y + origin.y } }

// A move of a whole job: east, north and up, in ticks.
pub spec data Shift { x: Int, y: Int, height: Int }

pub spec fn Spot.moves_to(self, moved: Spot, shift: Shift) -> Bool {
  moved.x == @x + shift.x and moved.y == @y + shift.y
}

pub spec fn all_move_to(spots: [Spot], moved: [Spot], shift: Shift) -> Bool {
  moved.size == spots.size and every at in 0..spots.size { spots[at].moves_to(moved[at], shift) }
}

pub spec fn exact_turn(a: Spot, b: Spot, c: Spot) -> Int {
  a.x * (b.y - c.y) + b.x * (c.y - a.y) + c.x * (a.y - b.y)
}

// Twice the area of the triangle abc. It's positive if c is left of the line from a to b, negative
// if c is right of it, and zero only if the three are exactly in line.
pub fn turn(a: Spot, b: Spot, c: Spot) -> i128 {
  claim never panics
  claim result == exact_turn(a, b, c)

  i128(b.x - a.x) * (c.y - a.y) - i128(b.y - a.y) * (c.x - a.x)
}

// The triangle runs counterclockwise, and has the spot inside it or on its edge.
pub spec fn triangle_holds(a: Spot, b: Spot, c: Spot, spot: Spot) -> Bool {
  exact_turn(a, b, c) > 0
    and exact_turn(a, b, spot) >= 0
    and exact_turn(b, c, spot) >= 0
    and exact_turn(c, a, spot) >= 0
}

// The spot is inside the triangle, which runs counterclockwise, and isn't on its edge.
pub spec fn is_well_inside(a: Spot, b: Spot, c: Spot, spot: Spot) -> Bool {
  exact_turn(a, b, spot) > 0 and exact_turn(b, c, spot) > 0 and exact_turn(c, a, spot) > 0
}

// A place on a segment, as the weights of its two ends. It needn't be on a whole tick.
pub spec data Blend { from: Int, to: Int }

spec fn Blend.turn(self, a: Spot, b: Spot, from: Spot, to: Spot) -> Int {
  @from * exact_turn(a, b, from) + @to * exact_turn(a, b, to)
}

spec fn Blend.is_well_inside(self, a: Spot, b: Spot, c: Spot, from: Spot, to: Spot) -> Bool {
  @from >= 0
    and @to >= 0
    and @turn(a, b, from, to) > 0
    and @turn(b, c, from, to) > 0
    and @turn(c, a, from, to) > 0
}

// No place on the segment is inside the triangle, which runs counterclockwise. Its edge doesn't
// count.
pub spec fn triangle_avoids(a: Spot, b: Spot, c: Spot, from: Spot, to: Spot) -> Bool {
  opaque
  every place: Blend { not place.is_well_inside(a, b, c, from, to) }
}

// Whether an edge passes south of a spot: 1 if it does so going east, and -1 if going west. Added
// up around a ring, that's how many times the ring goes counterclockwise around the spot.
pub spec fn winding(from: Spot, to: Spot, spot: Spot) -> Int {
  if from <= spot and spot < to and exact_turn(from, to, spot) >= 0 { return 1 }
  if to <= spot and spot < from and exact_turn(from, to, spot) <= 0 { -1 } else { 0 }
}

// Whether d is inside the circle through a, b and c, which must run counterclockwise.
//
// Every square of a grid has four spots on one circle, and so two diagonals that are equally good.
// The tie is broken as if the greatest spot were just outside the circle of the other three. That
// depends on those four spots alone, so two surveys that share a square always split it alike.
pub fn is_in_circle(a: Spot, b: Spot, c: Spot, d: Spot) -> Bool {
  if d == a or d == b or d == c { return false }

  side = estimated_circle_side(a, b, c, d) else exact_circle_side(a, b, c, d)
  if side != 0 { return side > 0 }

  if a > b and a > c and a > d { return turn(d, b, c) > 0 }
  if b > c and b > d { return turn(a, d, c) > 0 }
  c > d and turn(a, b, d) > 0
}

// 1 if d is inside the circle, -1 if it's outside, and 0 if it's on it.
fn exact_circle_side(a: Spot, b: Spot, c: Spot, d: Spot) -> Int {
  circle_term(a, b, c, d).add(circle_term(b, c, a, d)).add(circle_term(c, a, b, d)).sign()
}

fn circle_term(a: Spot, b: Spot, c: Spot, d: Spot) -> Integer {
  Integer.from_i128(squared_distance(a, d)).mul(Integer.from_i128(turn(d, b, c)))
}

pub fn squared_distance(a: Spot, b: Spot) -> i128 {
  i128(b.x - a.x) * (b.x - a.x) + i128(b.y - a.y) * (b.y - a.y)
}

// Rounding moves the estimate by under 2e-15 of the sum of its terms' sizes.
const circle_error_bound = 1e-13

// The same answer from floats, or none if it's close enough for their rounding to matter.
fn estimated_circle_side(a: Spot, b: Spot, c: Spot, d: Spot) -> Int? {
  var estimate = 0.0, size = 0.0
  for (p, q, r) in [(a, b, c), (b, c, a), (c, a, b)] {
    (across, up) = (F64(p.x - d.x), F64(p.y - d.y))
    lift = across * across + up * up
    left = F64(q.x - d.x) * F64(r.y - d.y)
    right = F64(q.y - d.y) * F64(r.x - d.x)
    estimate += lift * (left - right)
    size += lift * (left.abs() + right.abs())
  }

  if estimate.abs() <= circle_error_bound * size { none } else if estimate > 0.0 { 1 } else { -1 }
}
