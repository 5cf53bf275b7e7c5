// The cut and fill in one vertical prism, whose top and bottom are planes.
import big { Integer, Nat }
import ./geometry { turn }
import ./ratio { Ratio }
import ./region { Integrals, Linear, Region, Slope, Vertex }
import ./survey { Point }

// In cubic ticks.
pub data Volumes { cut: Nat, fill: Nat }

pub fn Volumes.zero() -> Volumes { Volumes { cut: Nat.zero(), fill: Nat.zero() } }

pub fn Volumes.swapped(self) -> Volumes { Volumes { cut: @fill, fill: @cut } }

pub fn Volumes.add(edit self, other: Volumes) {
  claim @cut.value() == (old @cut).value() + other.cut.value()
  claim @fill.value() == (old @fill).value() + other.fill.value()

  @cut = @cut.add(other.cut)
  @fill = @fill.add(other.fill)
}

// The plane whose height is `scaled_height` divided by `scale`.
pub type Plane { scaled_height: Linear, scale: Integer }
  claim @scale.value() > 0

pub spec fn Plane.passes_through(self, point: Point) -> Bool {
  height = @scaled_height
  height.a.value() * point.spot.x + height.b.value() * point.spot.y + height.c.value()
    == point.height * @scale.value()
}

pub fn Plane.through(p: Point, q: Point, r: Point) -> Plane {
  require turn(p.spot, q.spot, r.spot) > 0

  claim result.passes_through(p) and result.passes_through(q) and result.passes_through(r)

  (q_rise, r_rise) = (i128(q.height - p.height), i128(r.height - p.height))
  a = Integer.from_i128(q_rise * (r.spot.y - p.spot.y) - r_rise * (q.spot.y - p.spot.y))
  b = Integer.from_i128(r_rise * (q.spot.x - p.spot.x) - q_rise * (r.spot.x - p.spot.x))
  scale = Integer.from_i128(turn(p.spot, q.spot, r.spot))
  c = scale.mul_int(p.height).sub(a.mul_int(p.spot.x)).sub(b.mul_int(p.spot.y))
  Plane { scaled_height: Linear { a, b, c }, scale }
}

// Compares the two heights at a vertex, with their denominators multiplied out.
pub spec fn Plane.is_above(self, other: Plane, vertex: Vertex) -> Bool {
  @scaled_height.exactly_at(vertex) * other.scale.value()
    > other.scaled_height.exactly_at(vertex) * @scale.value()
}

spec fn Plane.height_at(self, vertex: Vertex) -> Ratio {
  @scaled_height.slope().at(vertex).over(@scale.value())
}

// How far `upper` is above `lower`, times both of their scales.
spec fn scaled_depth(upper: Plane, lower: Plane) -> Slope {
  claim every vertex: Vertex {
    if vertex.w.value() > 0 {
      result.at(vertex)
        .over(upper.scale.value() * lower.scale.value())
        .equals(upper.height_at(vertex).minus(lower.height_at(vertex)))
    }
  }

  (high, low) = (upper.scaled_height.slope(), lower.scaled_height.slope())
  (high_scale, low_scale) = (upper.scale.value(), lower.scale.value())
  Slope {
    a: high.a * low_scale - low.a * high_scale,
    b: high.b * low_scale - low.b * high_scale,
    c: high.c * low_scale - low.c * high_scale,
  }
}

// The volume that stands on `base`, between two planes.
spec fn exact_volume(base: Region, upper: Plane, lower: Plane) -> Ratio {
  region.volume_over(base.edges, scaled_depth(upper, lower))
    .over(upper.scale.value() * lower.scale.value())
}

fn scaled_gap(upper: Plane, lower: Plane) -> Linear {
  claim result.slope() == scaled_depth(upper, lower)
  claim every vertex: Vertex {
    upper.is_above(lower, vertex) == (result.exactly_at(vertex) > 0)
      and lower.is_above(upper, vertex) == (result.exactly_at(vertex) < 0)
  }

  (high, low) = (upper.scaled_height, lower.scaled_height)
  Linear {
    a: high.a.mul(lower.scale).sub(low.a.mul(upper.scale)),
    b: high.b.mul(lower.scale).sub(low.b.mul(upper.scale)),
    c: high.c.mul(lower.scale).sub(low.c.mul(upper.scale)),
  }
}

// The part of a prism that's below one plane and above the other. Its sizes are in ticks.
pub type Wedge { pub readonly base: Region, pub readonly area: Nat, pub readonly volume: Nat }
  claim region.area_of(@base.edges).rounds_up_to(@area.value())

fn Wedge.empty() -> Wedge {
  Wedge { base: Region.empty(), area: Nat.zero(), volume: Nat.zero() }
}

// The wedge's height is `gap` divided by `scale`.
//
// This is the one place where a volume is rounded, and by less than a cubic tick. It's rounded up
// so that a total that's exactly halfway between two printed figures can't slip just below that.
fn Wedge.new(take base: Region, gap: Linear, scale: Integer) -> Wedge {
  proved require scale.value() > 0
  claim result.base == old base
  claim region.volume_over(result.base.edges, gap.slope())
    .over(scale.value())
    .rounds_up_to(result.volume.value())

  spec exact = region.volume_over(base.edges, gap.slope())
  Integrals { area, volume: scaled } = base.integrals(gap)
  proof ratio.equal_quotients(scaled.value(), exact, scale.value())
  volume = scaled.over(scale)
  (rounded_area, rounded_volume) = (area.round_up(), volume.round_up())
  proof ratio.equals_round_alike(area.value(), region.area_of(base.edges), rounded_area.value())
  Wedge { base, area: rounded_area, volume: rounded_volume }
}

// The wedge has no corner where `lower` is the higher plane, so cut and fill can't cancel. Its
// volume is the exact one, rounded up.
spec fn Wedge.lies_between(self, upper: Plane, lower: Plane) -> Bool {
  exact_volume(@base, upper, lower).rounds_up_to(@volume.value())
    and every edge in @base.edges { not lower.is_above(upper, edge.start) }
}

// The wedge has each corner of the footprint where `upper` is above `lower`. If the planes don't
// cross, a wedge that has any of the footprint has all of it.
spec fn Wedge.takes_its_share(self, footprint: Region, upper: Plane, lower: Plane) -> Bool {
  (every edge in footprint.edges {
    not upper.is_above(lower, edge.start) or @base.edges.has(edge)
  })
    and if every edge in footprint.edges { not lower.is_above(upper, edge.start) } {
      @base.edges.is_empty() or @base.edges == footprint.edges
    }
}

// Where the planes cross, the footprint is split along that line, and the side where they're the
// other way up is left out.
fn wedge_between(footprint: Region, upper: Plane, lower: Plane) -> Wedge {
  claim result.lies_between(upper, lower)
  claim result.takes_its_share(footprint, upper, lower)
  claim every side: Slope {
    if footprint.is_within(side) { result.base.is_within(side) }
  }

  claim if every edge in footprint.edges { not upper.is_above(lower, edge.start) } {
    result.volume.is_zero()
  }

  gap = scaled_gap(upper, lower)
  base = footprint.clip(gap)
  if base.is_empty() { Wedge.empty() } else { Wedge.new(base, gap, upper.scale.mul(lower.scale)) }
}

// If the ground didn't move at all, it's in `level`, so that it can still be accounted for.
pub data Prism { cut: Wedge, fill: Wedge, level: Wedge }

// Cut is where `before` is the higher plane, and fill is where `after` is. Ground only counts as
// level if it is, and if it's in neither of those.
pub spec fn Prism.lies_between(self, before: Plane, after: Plane) -> Bool {
  @cut.lies_between(before, after)
    and @fill.lies_between(after, before)
    and (@level.base.edges.is_empty()
      or (@cut.base.edges.is_empty() and @fill.base.edges.is_empty()))
    and every edge in @level.base.edges {
      not before.is_above(after, edge.start) and not after.is_above(before, edge.start)
    }
}

pub spec fn Prism.is_within(self, side: Slope) -> Bool {
  @cut.base.is_within(side) and @fill.base.is_within(side) and @level.base.is_within(side)
}

pub spec fn Prism.total_area(self) -> Int {
  @cut.area.value() + @fill.area.value() + @level.area.value()
}

pub fn Prism.area(self) -> Nat {
  claim result.value() == @total_area()

  @cut.area.add(@fill.area).add(@level.area)
}

pub fn Prism.volumes(self) -> Volumes { Volumes { cut: @cut.volume, fill: @fill.volume } }

pub fn measure(footprint: Region, before: Plane, after: Plane) -> Prism {
  claim result.lies_between(before, after)
  claim every side: Slope {
    if footprint.is_within(side) { result.is_within(side) }
  }

  claim result.cut.takes_its_share(footprint, before, after)
    and result.fill.takes_its_share(footprint, after, before)

  // Nobody is paid for cut where the ground didn't go down, or for fill where it didn't rise.
  claim if every edge in footprint.edges { not before.is_above(after, edge.start) } {
    result.cut.volume.is_zero()
  }

  claim if every edge in footprint.edges { not after.is_above(before, edge.start) } {
    result.fill.volume.is_zero()
  }

  cut = wedge_between(footprint, before, after)
  fill = wedge_between(footprint, after, before)
  level = if cut.base.is_empty() and fill.base.is_empty() {
    Wedge.new(footprint, scaled_gap(before, after), before.scale.mul(after.scale))
  } else {
    Wedge.empty()
  }

  Prism { cut, fill, level }
}

// Nothing calls this. It isn't a lemma because a lemma's calls have to be proved to return.
pub fn swapping_swaps_cut_and_fill(footprint: Region, a: Plane, b: Plane) -> Bool {
  claim result

  (forward, backward) = (measure(footprint, a, b), measure(footprint, b, a))
  forward.cut == backward.fill and forward.fill == backward.cut
}
