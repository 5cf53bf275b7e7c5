// Why Andrew's monotone chain leaves every spot on its left.
part of hull

// The lower half of a hull takes the spots in rising order, and the upper half in falling order.
spec fn precedes(a: Spot, b: Spot, is_rising: Bool) -> Bool {
  if is_rising { a <= b } else { b <= a }
}

spec fn is_in_order(spots: [Spot], is_rising: Bool) -> Bool {
  every i in 0..spots.size {
    every j in i..spots.size { precedes(spots[i], spots[j], is_rising) }
  }
}

// The chain is made of the spots, starts at the first, always bends left, and has none on its
// right.
spec fn wraps(chain: [Spot], spots: [Spot], is_rising: Bool) -> Bool {
  is_in_order(chain, is_rising)
    and chain.is_empty() == spots.is_empty()
    and (chain.is_empty() or chain[0] == spots[0])
    and (every corner in chain { spots.has(corner) })
    and (every i in 2..chain.size { exact_turn(chain[i - 2], chain[i - 1], chain[i]) > 0 })
    and every i in 1..chain.size {
      every spot in spots { exact_turn(chain[i - 1], chain[i], spot) >= 0 }
    }
}

spec fn is_half_hull(chain: [Spot], spots: [Spot], is_rising: Bool) -> Bool {
  wraps(chain, spots, is_rising)
    and min(spots.size, 2) <= chain.size <= spots.size
    and (chain.is_empty() or chain[chain.size - 1] == spots[spots.size - 1])
}

// The spots that lie beyond the chain's end aren't right of the line from there to `next`.
spec fn reaches(chain: [Spot], spots: [Spot], next: Spot, is_rising: Bool) -> Bool {
  wraps(chain, spots, is_rising)
    and chain.size <= spots.size
    and is_in_order(spots, is_rising)
    and every spot in spots {
      end = chain[chain.size - 1]
      precedes(spot, next, is_rising)
        and (not precedes(end, spot, is_rising) or exact_turn(end, next, spot) >= 0)
    }
}

proof fn pop_keeps_reaching(chain: [Spot], spots: [Spot], next: Spot, is_rising: Bool) {
  require reaches(chain, spots, next, is_rising), chain.size >= 2
  require exact_turn(chain[chain.size - 2], chain[chain.size - 1], next) <= 0
  claim reaches(chain[..chain.size - 1], spots, next, is_rising)

  spec a = chain[chain.size - 2]
  spec b = chain[chain.size - 1]
  prove every spot in spots {
    if precedes(a, spot, is_rising) { exact_turn(a, next, spot) >= 0 }
  } by {
    shortcut_loses_nothing(a, b, next, spot, is_rising)
  }
}

proof fn push_completes(chain: [Spot], spots: [Spot], next: Spot, is_rising: Bool) {
  require reaches(chain, spots, next, is_rising)
  require chain.size < 2 or exact_turn(chain[chain.size - 2], chain[chain.size - 1], next) > 0
  claim is_half_hull(chain + [next], spots + [next], is_rising)

  if chain.size >= 2 {
    spec a = chain[chain.size - 2]
    spec b = chain[chain.size - 1]
    prove every spot in spots {
      if precedes(spot, b, is_rising) { exact_turn(b, next, spot) >= 0 }
    } by {
      earlier_spot_stays_left(a, b, next, spot, is_rising)
    }

    prove every i in 1..chain.size { exact_turn(chain[i - 1], chain[i], next) >= 0 } by {
      is_left_of_side(chain, next, i, is_rising)
    }
  }
}

// A later spot that's left of a convex chain's last side is left of its others.
proof fn is_left_of_side(chain: [Spot], next: Spot, side: Int, is_rising: Bool) {
  require 1 <= side < chain.size, is_in_order(chain, is_rising)
  require every i in 2..chain.size { exact_turn(chain[i - 2], chain[i - 1], chain[i]) > 0 }
  require precedes(chain[chain.size - 1], next, is_rising)
  require exact_turn(chain[chain.size - 2], chain[chain.size - 1], next) >= 0
  claim exact_turn(chain[side - 1], chain[side], next) >= 0
  decreases chain.size - side

  if side + 1 < chain.size {
    is_left_of_side(chain, next, side + 1, is_rising)
    spec a = chain[side - 1]
    spec b = chain[side]
    spec c = chain[side + 1]
    later_spot_stays_left(a, b, c, next, is_rising)
  }
}

proof fn later_spot_stays_left(a: Spot, b: Spot, c: Spot, next: Spot, is_rising: Bool) {
  require precedes(a, b, is_rising), precedes(b, c, is_rising), precedes(c, next, is_rising)
  require exact_turn(a, b, c) > 0, exact_turn(b, c, next) >= 0
  claim exact_turn(a, b, next) >= 0

  veering_is_transitive(step(a, b), step(b, c), step(b, next), is_rising)
}

proof fn earlier_spot_stays_left(a: Spot, b: Spot, next: Spot, spot: Spot, is_rising: Bool) {
  require precedes(a, b, is_rising), precedes(b, next, is_rising), precedes(spot, b, is_rising)
  require exact_turn(a, b, next) > 0, exact_turn(a, b, spot) >= 0
  claim exact_turn(b, next, spot) >= 0

  veering_is_transitive(step(spot, b), step(a, b), step(b, next), is_rising)
}

proof fn shortcut_loses_nothing(a: Spot, b: Spot, next: Spot, spot: Spot, is_rising: Bool) {
  require precedes(a, b, is_rising), precedes(b, next, is_rising), exact_turn(a, b, next) <= 0
  require precedes(a, spot, is_rising), precedes(spot, next, is_rising)
  require exact_turn(a, b, spot) >= 0
  require not precedes(b, spot, is_rising) or exact_turn(b, next, spot) >= 0
  claim exact_turn(a, next, spot) >= 0

  // The spot is beside one of the two sides that the shortcut replaces.
  if not precedes(b, spot, is_rising) {
    veering_is_transitive(step(a, next), step(a, b), step(a, spot), is_rising)
  } else if b != next {
    veering_is_transitive(step(spot, next), step(b, next), step(a, next), is_rising)
  }
}

spec data Step { x: Int, y: Int }

spec fn step(from: Spot, to: Spot) -> Step { Step { x: to.x - from.x, y: to.y - from.y } }

// Positive if `later` points to the left of this step.
spec fn Step.veer(self, later: Step) -> Int { @x * later.y - @y * later.x }

spec fn Step.is_onward(self, is_rising: Bool) -> Bool {
  if is_rising { @x > 0 or (@x == 0 and @y >= 0) } else { @x < 0 or (@x == 0 and @y <= 0) }
}

// Steps that all go onward span less than half a circle, so "to the left of" puts them in order.
proof fn veering_is_transitive(u: Step, v: Step, w: Step, is_rising: Bool) {
  require u.is_onward(is_rising), v.is_onward(is_rising), w.is_onward(is_rising)
  require v.x != 0 or v.y != 0, u.veer(v) >= 0, v.veer(w) >= 0
  claim u.veer(w) >= 0

  prove u.veer(w) * v.x == u.veer(v) * w.x + v.veer(w) * u.x
}
