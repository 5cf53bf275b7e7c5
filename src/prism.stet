// The cut and fill in one vertical prism, whose top and bottom are planes.
import big { Integer, Nat }
import ./geometry { turn }
import ./region { Linear, Region, Vertex }
import ./survey { Point }

// In cubic ticks.
pub data Volumes { cut: Nat, fill: Nat }

pub fn Volumes.zero() -> Volumes { Volumes { cut: Nat.zero(), fill: Nat.zero() } }

pub fn Volumes.add(edit self, other: Volumes) {
  claim @cut.value() == (old @cut).value() + other.cut.value()
  claim @fill.value() == (old @fill).value() + other.fill.value()

  @cut = @cut.add(other.cut)
  @fill = @fill.add(other.fill)
}

// The plane whose height is `scaled_height` divided by `scale`, which is positive.
pub data Plane { scaled_height: Linear, scale: Integer }

pub spec fn Plane.passes_through(self, point: Point) -> Bool {
  height = @scaled_height
  height.a.value() * point.spot.x + height.b.value() * point.spot.y + height.c.value()
    == point.height * @scale.value()
}

pub fn Plane.through(p: Point, q: Point, r: Point) -> Plane {
  require turn(p.spot, q.spot, r.spot) > 0

  claim result.scale.value() > 0
  claim result.passes_through(p) and result.passes_through(q) and result.passes_through(r)

  (q_rise, r_rise) = (i128(q.height - p.height), i128(r.height - p.height))
  a = Integer.from_i128(q_rise * (r.spot.y - p.spot.y) - r_rise * (q.spot.y - p.spot.y))
  b = Integer.from_i128(r_rise * (q.spot.x - p.spot.x) - q_rise * (r.spot.x - p.spot.x))
  scale = Integer.from_i128(turn(p.spot, q.spot, r.spot))
  c = scale.mul_int(p.height).sub(a.mul_int(p.spot.x)).sub(b.mul_int(p.spot.y))
  Plane { scaled_height: Linear { a, b, c }, scale }
}

// Compares the two heights at a vertex, with their denominators multiplied out.
pub spec fn Plane.is_above(self, other: Plane, vertex: Vertex) -> Bool {
  @scaled_height.exactly_at(vertex) * other.scale.value()
    > other.scaled_height.exactly_at(vertex) * @scale.value()
}

// How far `upper` is above `lower`, times both of their scales.
fn scaled_gap(upper: Plane, lower: Plane) -> Linear {
  claim every vertex: Vertex {
    upper.is_above(lower, vertex) == (result.exactly_at(vertex) > 0)
      and lower.is_above(upper, vertex) == (result.exactly_at(vertex) < 0)
  }

  (high, low) = (upper.scaled_height, lower.scaled_height)
  Linear {
    a: high.a.mul(lower.scale).sub(low.a.mul(upper.scale)),
    b: high.b.mul(lower.scale).sub(low.b.mul(upper.scale)),
    c: high.c.mul(lower.scale).sub(low.c.mul(upper.scale)),
  }
}

// The volume that's below `upper` and above `lower`. Where the planes cross, the footprint is split
// along that line, and the side where they're the other way up is left out.
//
// This is the one place where geometry is rounded, and by less than a cubic tick. It's rounded up
// so that a total that's exactly halfway between two printed figures can't slip just below that.
fn volume_between(footprint: Region, upper: Plane, lower: Plane) -> Nat {
  claim if every edge in footprint.edges { not upper.is_above(lower, edge.start) } {
    result.is_zero()
  }

  gap = scaled_gap(upper, lower)
  part = footprint.clip(gap)

  // Cut and fill can't cancel, as the part that's measured has no corner on the other's side.
  prove every edge in part.edges { not lower.is_above(upper, edge.start) }
  if part.is_empty() { return Nat.zero() }

  scaled = part.integral(gap)
  divisor = scaled.denominator.mul(upper.scale.mul(lower.scale))
  volume = scaled.numerator.div_rounded(divisor, :ceiling) else panic("no scale is zero")
  if volume.negative { panic("a footprint runs counterclockwise") }
  volume.magnitude
}

pub fn measure(footprint: Region, before: Plane, after: Plane) -> Volumes {
  // Nobody is paid for cut where the ground didn't go down, or for fill where it didn't rise.
  claim if every edge in footprint.edges { not before.is_above(after, edge.start) } {
    result.cut.is_zero()
  }

  claim if every edge in footprint.edges { not after.is_above(before, edge.start) } {
    result.fill.is_zero()
  }

  Volumes {
    cut: volume_between(footprint, before, after),
    fill: volume_between(footprint, after, before),
  }
}

// Nothing calls this. It isn't a lemma because a lemma's calls have to be proved to return.
pub fn swapping_swaps_cut_and_fill(footprint: Region, a: Plane, b: Plane) -> Bool {
  claim result

  (forward, backward) = (measure(footprint, a, b), measure(footprint, b, a))
  forward.cut == backward.fill and forward.fill == backward.cut
}
