// Why it's enough to look for crossings, and the spots that excuse them, within a segment's bounds.
part of crossings

spec fn are_spots_on(stops: [Spot], span: Span, spots: [Spot]) -> Bool {
  opaque
  (every spot in stops { spots.has(spot) and span.turn_to(spot) == 0 }) and every spot in spots {
    if span.turn_to(spot) == 0 and Bounds.of(spot).meets(span.bounds()) { stops.has(spot) }
  }
}

spec fn line_misses(span: Span, spots: [Spot]) -> Bool {
  opaque
  every spot in spots { span.turn_to(spot) != 0 }
}

proof fn only_stops_matter(a: Segment, b: Segment, spots: [Spot], stops: [Spot]) {
  require cross(a.span, b.span), are_spots_on(stops, a.span, spots)
  claim clash(a, b, spots) == line_misses(b.span, stops)

  prove every spot in spots {
    if a.span.turn_to(spot) == 0 and b.span.turn_to(spot) == 0 { stops.has(spot) }
  } by {
    meeting_is_in_bounds(a.span, b.span, spot)
  }
}

// The lines meet at a weighted mean of a's ends.
proof fn meeting_is_in_bounds(a: Span, b: Span, spot: Spot) {
  require cross(a, b), a.turn_to(spot) == 0, b.turn_to(spot) == 0
  claim Bounds.of(spot).meets(a.bounds())

  spec (p, q, r, s) = (a.from, a.to, b.from, b.to)
  spec (u, v) = (b.turn_to(p), b.turn_to(q))
  prove (q.x - spot.x) * u - (p.x - spot.x) * v
    == b.turn_to(spot) * (q.x - p.x) - a.turn_to(spot) * (s.x - r.x)
  prove (q.y - spot.y) * u - (p.y - spot.y) * v
    == b.turn_to(spot) * (q.y - p.y) - a.turn_to(spot) * (s.y - r.y)

  // So the ends aren't both to one side of the spot, in x or in y.
  mean_keeps_sign(p.x - spot.x, q.x - spot.x, u, v)
  mean_keeps_sign(p.y - spot.y, q.y - spot.y, u, v)
}

// A weighted mean of a's ends is also one of b's.
proof fn crossing_bounds_meet(a: Span, b: Span) {
  require cross(a, b)
  claim b.bounds().meets(a.bounds())

  spec (p, q, r, s) = (a.from, a.to, b.from, b.to)
  spec (u, v, w, z) = (b.turn_to(p), b.turn_to(q), a.turn_to(r), a.turn_to(s))
  ranges_meet(p.x, q.x, u, v, r.x, s.x, w, z)
  ranges_meet(r.x, s.x, w, z, p.x, q.x, u, v)
  ranges_meet(p.y, q.y, u, v, r.y, s.y, w, z)
  ranges_meet(r.y, s.y, w, z, p.y, q.y, u, v)
}

proof fn ranges_meet(p: Int, q: Int, u: Int, v: Int, r: Int, s: Int, w: Int, z: Int) {
  require u < 0 < v or v < 0 < u, w < 0 < z or z < 0 < w
  require u - v == z - w, q * u - p * v == r * z - s * w
  claim min(r, s) <= max(p, q)
}

proof fn mean_keeps_sign(p: Int, q: Int, u: Int, v: Int) {
  require u < 0 < v or v < 0 < u

  spec total = if u > 0 { q * u - p * v } else { p * v - q * u }
  claim if p > 0 and q > 0 { total > 0 }
  claim if p < 0 and q < 0 { total < 0 }
}

// Either of two segments may be called the first, and none clashes with itself.
proof fn any_clash_is_listed(found: [Crossing], segments: [Segment], spots: [Spot]) {
  require every crossing: Crossing { found.has(crossing) == crossing.is_among(segments, spots) }
  claim found.is_empty() == none_clash(segments, spots)

  if found.first() is some(crossing) {
    prove crossing.is_among(segments, spots)
  } else {
    prove every i in 0..segments.size {
      every j in 0..segments.size { not clash(segments[i], segments[j], spots) }
    } by {
      spec pair = Crossing { first: segments[min(i, j)], second: segments[max(i, j)] }
      prove not pair.is_among(segments, spots)
      prove not pair.starts_at(min(i, j), segments, spots)
      prove clash(segments[i], segments[j], spots) == clash(segments[j], segments[i], spots)
      prove not clash(segments[i], segments[i], spots)
    }
  }
}
