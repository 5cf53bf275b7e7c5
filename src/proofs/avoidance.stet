// Why facets that pass the check don't cut across a segment.
part of surface

proof fn own_lines_keep_apart(facet: Facet, from: Spot, to: Spot) {
  spec (a, b, c) = (facet.a.spot, facet.b.spot, facet.c.spot)
  claim if from != to and (facet.is_right_of(from, to) or facet.is_right_of(to, from)) {
    facet.avoids(from, to)
  }

  claim if is_outside(a, b, from, to) or is_outside(b, c, from, to) or is_outside(c, a, from, to) {
    facet.avoids(from, to)
  }

  geometry.line_keeps_apart(from, to, a, b, c, from, to)
  geometry.line_keeps_apart(to, from, a, b, c, from, to)
}

spec fn is_outside(a: Spot, b: Spot, from: Spot, to: Spot) -> Bool {
  geometry.exact_turn(a, b, from) <= 0 and geometry.exact_turn(a, b, to) <= 0
}

// If their boxes don't meet, then a side of the segment's box keeps them apart.
proof fn distant_facet_avoids(facet: Facet, span: Span) {
  spec (from, to) = (span.from, span.to)
  claim facet.bounds().meets(span.bounds()) or facet.avoids(from, to)

  spec (a, b, c) = (facet.a.spot, facet.b.spot, facet.c.spot)
  spec box = span.bounds()
  spec (west, south, east, north) = (box.low.x, box.low.y, box.high.x, box.high.y)
  geometry.line_keeps_apart(Spot { x: west, y: 1 }, Spot { x: west, y: 0 }, a, b, c, from, to)
  geometry.line_keeps_apart(Spot { x: east, y: 0 }, Spot { x: east, y: 1 }, a, b, c, from, to)
  geometry.line_keeps_apart(Spot { x: 0, y: south }, Spot { x: 1, y: south }, a, b, c, from, to)
  geometry.line_keeps_apart(Spot { x: 1, y: north }, Spot { x: 0, y: north }, a, b, c, from, to)
}
