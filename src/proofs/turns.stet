// Facts about turns that several proofs use.
part of geometry

// A spot is the mean of a triangle's corners, each weighted by the area that's opposite it.
proof fn turn_is_weighted_mean(from: Spot, to: Spot, a: Spot, b: Spot, c: Spot, spot: Spot) {
  claim exact_turn(from, to, spot) * exact_turn(a, b, c)
    == exact_turn(from, to, a) * exact_turn(b, c, spot)
      + exact_turn(from, to, b) * exact_turn(c, a, spot)
      + exact_turn(from, to, c) * exact_turn(a, b, spot)
}

// A triangle whose corners aren't right of a line has no spot that is.
pub proof fn triangle_stays_left(from: Spot, to: Spot, a: Spot, b: Spot, c: Spot, spot: Spot) {
  require exact_turn(from, to, a) >= 0, exact_turn(from, to, b) >= 0, exact_turn(from, to, c) >= 0
  require triangle_holds(a, b, c, spot)
  claim exact_turn(from, to, spot) >= 0

  turn_is_weighted_mean(from, to, a, b, c, spot)
  mul_nonnegative(exact_turn(from, to, a), exact_turn(b, c, spot))
  mul_nonnegative(exact_turn(from, to, b), exact_turn(c, a, spot))
  mul_nonnegative(exact_turn(from, to, c), exact_turn(a, b, spot))
}

// Three spots on one line enclose nothing.
pub proof fn stay_in_line(from: Spot, to: Spot, a: Spot, b: Spot, c: Spot) {
  require from != to
  require exact_turn(from, to, a) == 0, exact_turn(from, to, b) == 0, exact_turn(from, to, c) == 0
  claim exact_turn(a, b, c) == 0

  prove exact_turn(a, b, c) * (to.x - from.x)
    == exact_turn(from, to, a) * (c.x - b.x)
      + exact_turn(from, to, b) * (a.x - c.x)
      + exact_turn(from, to, c) * (b.x - a.x)
  prove exact_turn(a, b, c) * (to.y - from.y)
    == exact_turn(from, to, a) * (c.y - b.y)
      + exact_turn(from, to, b) * (a.y - c.y)
      + exact_turn(from, to, c) * (b.y - a.y)
}
