// A slow and obvious version of the program, on whole units. It calls none of the real code.
import big { Integer }
import random

pub fn cross(a: (Int, Int), b: (Int, Int), c: (Int, Int)) -> Int {
  (b.0 - a.0) * (c.1 - a.1) - (b.1 - a.1) * (c.0 - a.0)
}

pub type Segment = ((Int, Int), (Int, Int))

// How much two segments have in common.
type Contact = apart | one_place | stretch

// Solves a + t(b - a) = c + u(d - c), where the program asks which side of a line each end is on.
fn contact(one: Segment, other: Segment) -> Contact {
  ((a, b), (c, d)) = (one, other)
  divisor = (b.0 - a.0) * (d.1 - c.1) - (b.1 - a.1) * (d.0 - c.0)
  if divisor != 0 {
    (t, u) = (cross(a, c, d) * divisor.sign(), cross(a, c, b) * divisor.sign())
    return if 0 <= t <= divisor.abs() and 0 <= u <= divisor.abs() { :one_place } else { :apart }
  }

  if cross(a, b, c) != 0 { return :apart }

  [end, from, to] = [b, c, d].map(((x, y)) => (x - a.0) * (b.0 - a.0) + (y - a.1) * (b.1 - a.1))
    else panic("three ends")
  shared = min(end, max(from, to)) - max(0, min(from, to))
  if shared > 0 { :stretch } else if shared == 0 { :one_place } else { :apart }
}

// Each side with any length, and the position of the corner that it starts at.
pub fn sides_of(outline: [(Int, Int)]) -> List<(Int, Segment)> {
  List
    .filled_by(outline.size, at => (at, (outline[at], outline[(at + 1) % outline.size])))
    .filter(((_, (from, to))) => from != to)
}

// Where each two sides start that share more than they should, with the earlier one first.
pub fn clashes(outline: [(Int, Int)]) -> List<(Int, Int)> {
  sides = sides_of(outline)
  var found = List<(Int, Int)>()
  for j, (later, other) in sides {
    for i, (earlier, one) in sides[..j] {
      allowed: Contact = if j - i == 1 or j - i == sides.size - 1 { :one_place } else { :apart }
      if contact(one, other) != allowed { found.push((earlier, later)) }
    }
  }

  found
}

pub fn is_simple(outline: [(Int, Int)]) -> Bool {
  sides_of(outline).size >= 3 and clashes(outline).is_empty()
}

// Points in order, which cover a square.
pub fn random_ground(edit rng: random.Rng, side: Int) -> List<(Int, Int, Int)> {
  var pairs = Set.of([(0, 0), (side, 0), (0, side), (side, side)])
  for _ in 0..rng.below(14) { pairs.add((rng.below(side + 1), rng.below(side + 1))) }
  pairs.keys().sorted().map(((x, y)) => (x, y, rng.below(5) - 2))
}

// Puts each new corner into any side where the outline stays simple, so it's usually concave.
pub fn random_outline(edit rng: random.Rng, side: Int, tries: Int) -> List<(Int, Int)> {
  var outline: List<(Int, Int)> = [(0, 0), (side, 1), (1, side)]
  for _ in 0..tries {
    var tried = copy outline
    tried.insert(rng.below(outline.size), (rng.below(side + 1), rng.below(side + 1)))
    if is_simple(tried) { outline = tried }
  }

  if rng.chance(0.5) { outline.reversed() } else { outline }
}

// Lifts each spot onto a bowl. Later spots are lifted a hair higher, which breaks ties.
fn lifts_of(spots: [(Int, Int)]) -> List<Integer> {
  List.filled_by(spots.size, at => {
    (x, y) = spots[at]
    Integer.from_int(x * x + y * y).shl(32 * spots.size).add(Integer.from_int(1).shl(32 * at))
  })
}

// Keeps each triangle that has all the other spots above its plane, once they're lifted. The spots
// must be in order.
pub fn delaunay(spots: [(Int, Int)]) -> List<[Int; 3]> {
  lifts = lifts_of(spots)
  var triangles = List<[Int; 3]>()
  for a in 0..spots.size {
    for b in a + 1..spots.size {
      for c in a + 1..spots.size {
        if cross(spots[a], spots[b], spots[c]) > 0 and has_none_below(spots, lifts, a, b, c) {
          triangles.push([a, b, c])
        }
      }
    }
  }

  triangles
}

fn has_none_below(spots: [(Int, Int)], lifts: [Integer], a: Int, b: Int, c: Int) -> Bool {
  for at in 0..spots.size {
    if is_below(spots, lifts, a, b, c, at) { return false }
  }

  true
}

fn is_below(spots: [(Int, Int)], lifts: [Integer], a: Int, b: Int, c: Int, at: Int) -> Bool {
  spot = spots[at]
  plane = lifts[a].mul_int(cross(spot, spots[b], spots[c]))
    .add(lifts[b].mul_int(cross(spots[a], spot, spots[c])))
    .add(lifts[c].mul_int(cross(spots[a], spots[b], spot)))
  lifts[at].mul_int(cross(spots[a], spots[b], spots[c])).compare(plane) < 0
}

// Whether two segments have just one place in common, and none of the spots is there.
pub fn cross_between(spots: [(Int, Int)], one: Segment, other: Segment) -> Bool {
  contact(one, other) is :one_place
    and not spots.any(spot => is_on(one, spot) and is_on(other, spot))
}

fn is_on(segment: Segment, spot: (Int, Int)) -> Bool {
  (a, b) = segment
  cross(a, b, spot) == 0 and (a.0 - spot.0) * (b.0 - spot.0) + (a.1 - spot.1) * (b.1 - spot.1) <= 0
}

// Starts from any triangles that follow the segments, and flips each other side that fails the
// circle test, until none does. The spots must be in order.
pub fn constrained_delaunay(spots: [(Int, Int)], segments: [Segment]) -> List<[Int; 3]> {
  if segments.is_empty() { return delaunay(spots) }

  lifts = lifts_of(spots)
  var sides = any_sides_along(spots, segments)
  loop {
    apexes = apexes_of(spots, sides)
    failing = sides.keys().filter(((a, b)) => {
      not is_along(segments, spots[a], spots[b])
        and apexes.get((a, b)) is some(c)
        and apexes.get((b, a)) is some(d)
        and is_below(spots, lifts, a, b, c, d)
    })

    (from, to) = failing.first()
      else return apexes.map(((a, b), c) => [a, b, c]).filter(([a, b, c]) => a < b and a < c)

    (some(left), some(right)) =
      (apexes.get((from, to)), apexes.get((to, from))) else panic("it has both")
    _ = sides.swap_remove((from, to))
    sides.add((min(left, right), max(left, right)))
  }
}

fn is_along(segments: [Segment], a: (Int, Int), b: (Int, Int)) -> Bool {
  segments.any(segment => is_on(segment, a) and is_on(segment, b))
}

// Joins each two spots that have nothing in the way yet, beginning with those along a segment.
fn any_sides_along(spots: [(Int, Int)], segments: [Segment]) -> Set<(Int, Int)> {
  var sides = Set<(Int, Int)>()
  for wants_along in [true, false] {
    for b, to in spots {
      for a, from in spots[..b] {
        if is_along(segments, from, to) == wants_along
            and spots.count(spot => is_on((from, to), spot)) == 2
            and not sides.any(((c, d)) => cross_between(spots, (from, to), (spots[c], spots[d]))) {
          sides.add((a, b))
        }
      }
    }
  }

  sides
}

// The third corner of the triangle on the left of each side, taken either way.
fn apexes_of(spots: [(Int, Int)], sides: Set<(Int, Int)>) -> Map<(Int, Int), Int> {
  var apexes = Map<(Int, Int), Int>()
  for (low, middle) in sides {
    for high in middle + 1..spots.size {
      if not sides.has((low, high)) or not sides.has((middle, high)) { continue }

      (a, b, c) = if cross(spots[low], spots[middle], spots[high]) > 0 {
        (low, middle, high)
      } else {
        (low, high, middle)
      }

      turns = [(a, b, c), (b, c, a), (c, a, b)]
      if spots.any(spot => turns.all(((i, j, _)) => cross(spots[i], spots[j], spot) > 0)) {
        continue
      }

      for (i, j, apex) in turns { apexes[(i, j)] = apex }
    }
  }

  apexes
}

// Segments between the spots, which may touch, overlap, repeat or cross at a spot.
pub fn random_segments(edit rng: random.Rng, spots: [(Int, Int)], tries: Int) -> List<Segment> {
  var segments = List<Segment>()
  for _ in 0..tries {
    tried = (spots[rng.below(spots.size)], spots[rng.below(spots.size)])
    if tried.0 != tried.1 and not segments.any(other => cross_between(spots, tried, other)) {
      segments.push(tried)
    }
  }

  segments
}

// Whether a triangle, which runs counterclockwise, shares some area with the inside of an outline.
// It does if the outline passes through it. If not, it's all in or all out, as its middle is.
pub fn is_used(triangle: [(Int, Int); 3], outline: [(Int, Int)]) -> Bool {
  sides = sides_of(outline).map(((_, side)) => side)
  if sides.any(side => passes_through(side, triangle)) { return true }

  // The map is scaled by three, so that the middle is on whole numbers.
  middle = (triangle.sum(corner => corner.0), triangle.sum(corner => corner.1))
  crossings = sides.count(((from, to)) => {
    a = (3 * from.0, 3 * from.1)
    b = (3 * to.0, 3 * to.1)
    (a.1 > middle.1) != (b.1 > middle.1) and (cross(a, b, middle) > 0) == (b.1 > a.1)
  })

  crossings % 2 == 1
}

// Only the segment's line, or one of the triangle's, could keep the two apart.
fn passes_through(segment: Segment, triangle: [(Int, Int); 3]) -> Bool {
  for at, a in triangle {
    b = triangle[(at + 1) % 3]
    if cross(a, b, segment.0) <= 0 and cross(a, b, segment.1) <= 0 { return false }
  }

  turns = triangle.map(corner => cross(segment.0, segment.1, corner))
  turns.any(turn => turn > 0) and turns.any(turn => turn < 0)
}

// Each side of a used triangle, once and in order, with its lesser end first.
pub fn used_sides(
  ground: [(Int, Int, Int)],
  outline: [(Int, Int)],
  segments: [Segment] = [],
) -> List<Segment> {
  spots = ground.map(((x, y, _)) => (x, y))
  var sides = Set<Segment>()
  for [a, b, c] in constrained_delaunay(spots, segments) {
    if not is_used([spots[a], spots[b], spots[c]], outline) { continue }
    for (i, j) in [(a, b), (b, c), (c, a)] { sides.add((spots[min(i, j)], spots[max(i, j)])) }
  }

  sides.keys().sorted()
}

// The same for several blocks, with no breaklines.
pub fn sides_used_by_any(ground: [(Int, Int, Int)], outlines: [List<(Int, Int)>]) -> List<Segment> {
  Set.of(outlines.flat_map(outline => used_sides(ground, outline))).keys().sorted()
}

// The fewest thousandths that are at least as long as a segment.
pub fn thousandths(segment: Segment) -> Int {
  (a, b) = segment
  square = ((b.0 - a.0).pow(2) + (b.1 - a.1).pow(2)) * 1_000_000
  (square - 1).isqrt() + 1
}

type Place = (F64, F64)
type Triangle = [(F64, F64, F64); 3]

// Returns the cut and the fill, in floats. Each survey's points must be in order.
//
// The boundary is a fan of triangles, some of which count against the others. Each is tried with
// every pair of the surveys' triangles.
pub fn volumes(
  before: [(Int, Int, Int)],
  after: [(Int, Int, Int)],
  boundary: [(Int, Int)],
  old_segments: [Segment] = [],
  new_segments: [Segment] = [],
) -> (F64, F64) {
  (old_triangles, new_triangles) =
    (triangles_of(before, old_segments), triangles_of(after, new_segments))
  var cut = 0.0, fill = 0.0, area = 0
  for at in 2..boundary.size {
    blade = [boundary[0], boundary[at - 1], boundary[at]].map(((x, y)) => (F64(x), F64(y)))
    area += cross(boundary[0], boundary[at - 1], boundary[at])
    for old_one in old_triangles {
      for new_one in new_triangles {
        shared = inside(new_one, inside(old_one, blade))
        cut += positive_volume(shared, place => height(old_one, place) - height(new_one, place))
        fill += positive_volume(shared, place => height(new_one, place) - height(old_one, place))
      }
    }
  }

  if area > 0 { (cut, fill) } else { (-cut, -fill) }
}

// Whether two outlines have any area in common, as a fan of one's triangles measures it. On a small
// grid, the least that they could share is far more than a float's rounding.
pub fn share_ground(one: [(Int, Int)], other: [(Int, Int)]) -> Bool {
  polygon = other.map(((x, y)) => (F64(x), F64(y)))
  var area = 0.0
  for at in 2..one.size {
    sign = cross(one[0], one[at - 1], one[at]).sign()
    [a, b, c] = [one[0], one[at - 1], one[at]].map(((x, y)) => (F64(x), F64(y), 0.0))
      else panic("three corners")
    if sign != 0 {
      area += F64(sign) * positive_volume(inside([a, b, c], polygon), _ => 1.0)
    }
  }

  area.abs() > 1e-9
}

fn triangles_of(points: [(Int, Int, Int)], segments: [Segment]) -> List<Triangle> {
  floats = points.map(((x, y, z)) => (F64(x), F64(y), F64(z)))
  constrained_delaunay(points.map(((x, y, _)) => (x, y)), segments)
    .map(([a, b, c]) => [floats[a], floats[b], floats[c]])
}

fn signed_area(a: Place, b: Place, c: Place) -> F64 {
  ((b.0 - a.0) * (c.1 - a.1) - (b.1 - a.1) * (c.0 - a.0)) / 2.0
}

// How much one corner counts toward a place: 1 at that corner, and 0 along the opposite side.
fn weight(triangle: Triangle, corner: Int, place: Place) -> F64 {
  (a, b, c) = (triangle[corner], triangle[(corner + 1) % 3], triangle[(corner + 2) % 3])
  signed_area(place, (b.0, b.1), (c.0, c.1)) / signed_area((a.0, a.1), (b.0, b.1), (c.0, c.1))
}

fn height(triangle: Triangle, place: Place) -> F64 {
  var total = 0.0
  for corner in 0..3 {
    total += weight(triangle, corner, place) * triangle[corner].2
  }

  total
}

fn inside(triangle: Triangle, polygon: [Place]) -> List<Place> {
  var part = copy polygon
  for corner in 0..3 {
    part = where_positive(part, place => weight(triangle, corner, place))
  }

  part
}

fn where_positive(polygon: [Place], f: fn(Place) -> F64) -> List<Place> {
  var part = List<Place>()
  for at, p in polygon {
    q = polygon[(at + 1) % polygon.size]
    if f(p) > 0.0 { part.push(p) }
    if (f(p) > 0.0) != (f(q) > 0.0) {
      share = f(p) / (f(p) - f(q))
      part.push((p.0 + share * (q.0 - p.0), p.1 + share * (q.1 - p.1)))
    }
  }

  part
}

fn positive_volume(polygon: [Place], depth: fn(Place) -> F64) -> F64 {
  part = where_positive(polygon, depth)
  var total = 0.0
  for at in 2..part.size {
    (a, b, c) = (part[0], part[at - 1], part[at])
    total += signed_area(a, b, c) * (depth(a) + depth(b) + depth(c)) / 3.0
  }

  total
}
