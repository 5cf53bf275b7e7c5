// Facts about turns that several proofs use.
part of geometry

// A spot is the mean of a triangle's corners, each weighted by the area that's opposite it.
proof fn turn_is_weighted_mean(from: Spot, to: Spot, a: Spot, b: Spot, c: Spot, spot: Spot) {
  claim exact_turn(from, to, spot) * exact_turn(a, b, c)
    == exact_turn(from, to, a) * exact_turn(b, c, spot)
      + exact_turn(from, to, b) * exact_turn(c, a, spot)
      + exact_turn(from, to, c) * exact_turn(a, b, spot)
}

// A triangle whose corners aren't right of a line has no spot that is.
pub proof fn triangle_stays_left(from: Spot, to: Spot, a: Spot, b: Spot, c: Spot, spot: Spot) {
  require exact_turn(from, to, a) >= 0, exact_turn(from, to, b) >= 0, exact_turn(from, to, c) >= 0
  require triangle_holds(a, b, c, spot)
  claim exact_turn(from, to, spot) >= 0

  turn_is_weighted_mean(from, to, a, b, c, spot)
}

// Three spots on one line enclose nothing.
pub proof fn stay_in_line(from: Spot, to: Spot, a: Spot, b: Spot, c: Spot) {
  require from != to
  require exact_turn(from, to, a) == 0, exact_turn(from, to, b) == 0, exact_turn(from, to, c) == 0
  claim exact_turn(a, b, c) == 0

  prove exact_turn(a, b, c) * (to.x - from.x)
    == exact_turn(from, to, a) * (c.x - b.x)
      + exact_turn(from, to, b) * (a.x - c.x)
      + exact_turn(from, to, c) * (b.x - a.x)
  prove exact_turn(a, b, c) * (to.y - from.y)
    == exact_turn(from, to, a) * (c.y - b.y)
      + exact_turn(from, to, b) * (a.y - c.y)
      + exact_turn(from, to, c) * (b.y - a.y)
}

// A number that orders spots as `<` does, and that changes evenly along any line.
spec fn rank(spot: Spot) -> Int { spot.x * (1 << 64) + spot.y }

// A triangle goes once around each spot that's inside it, and not at all around any that's outside.
pub proof fn triangle_winds_once(a: Spot, b: Spot, c: Spot, spot: Spot) {
  require exact_turn(a, b, c) >= 0

  spec total = winding(a, b, spot) + winding(b, c, spot) + winding(c, a, spot)
  claim total == 0 or (total == 1 and triangle_holds(a, b, c, spot))
  claim if is_well_inside(a, b, c, spot) { total == 1 }

  spec da = rank(a) - rank(spot)
  spec db = rank(b) - rank(spot)
  spec dc = rank(c) - rank(spot)
  spec wa = exact_turn(b, c, spot)
  spec wb = exact_turn(c, a, spot)
  spec wc = exact_turn(a, b, spot)

  // The spot's rank is a weighted mean of the corners', which rules out the other mixes of signs.
  prove wa * da + wb * db + wc * dc == 0
  sign_of_product(wa, da)
  sign_of_product(wb, db)
  sign_of_product(wc, dc)
}

proof fn sign_of_product(a: Int, b: Int) {
  claim (a * b > 0) == ((a > 0 and b > 0) or (a < 0 and b < 0))
  claim (a * b == 0) == (a == 0 or b == 0)
}

// Two edges along one line wind as one edge would.
pub proof fn windings_join(start: Spot, end: Spot, a: Spot, b: Spot) {
  require start != end, exact_turn(start, end, a) == 0, exact_turn(start, end, b) == 0
  claim every spot: Spot {
    winding(start, a, spot) + winding(a, b, spot) == winding(start, b, spot)
  }

  stay_in_line(start, end, start, a, b)
  prove every spot: Spot {
    winding(start, a, spot) + winding(a, b, spot) == winding(start, b, spot)
  } by {
    triangle_winds_once(start, a, b, spot)
  }
}

// A triangle avoids a segment if there's a line, from p to q, that has one on each side.
pub proof fn line_keeps_apart(p: Spot, q: Spot, a: Spot, b: Spot, c: Spot, from: Spot, to: Spot) {
  claim if p != q
      and exact_turn(p, q, a) <= 0
      and exact_turn(p, q, b) <= 0
      and exact_turn(p, q, c) <= 0
      and exact_turn(p, q, from) >= 0
      and exact_turn(p, q, to) >= 0 {
    triangle_avoids(a, b, c, from, to)
  } by {
    prove every place: Blend { not place.is_well_inside(a, b, c, from, to) } by {
      place_is_kept_out(p, q, a, b, c, from, to, place)
    }
  }
}

proof fn place_is_kept_out(
  p: Spot,
  q: Spot,
  a: Spot,
  b: Spot,
  c: Spot,
  from: Spot,
  to: Spot,
  place: Blend,
) {
  require p != q, exact_turn(p, q, from) >= 0, exact_turn(p, q, to) >= 0
  require exact_turn(p, q, a) <= 0, exact_turn(p, q, b) <= 0, exact_turn(p, q, c) <= 0
  claim not place.is_well_inside(a, b, c, from, to)

  if place.is_well_inside(a, b, c, from, to) {
    spec (wa, wb, wc) =
      (place.turn(b, c, from, to), place.turn(c, a, from, to), place.turn(a, b, from, to))
    spec (ta, tb, tc) = (exact_turn(p, q, a), exact_turn(p, q, b), exact_turn(p, q, c))
    spec area = exact_turn(a, b, c)

    // The triangle would have some area, and so a corner that's off the line.
    prove wa + wb + wc == (place.from + place.to) * area
    if ta == 0 and tb == 0 and tc == 0 { stay_in_line(p, q, a, b, c) }

    // The place would be a weighted mean of the corners, and so on the wrong side of the line.
    prove wa * ta + wb * tb + wc * tc == place.turn(p, q, from, to) * area
    sign_of_product(place.turn(p, q, from, to), area)
    sign_of_product(wa, ta)
    sign_of_product(wb, tb)
    sign_of_product(wc, tc)
  }
}
