// The ground that a survey covers, which is the convex hull of its spots.
import ./geometry { Shift, Spot, exact_turn, triangle_holds, turn, winding }
import ./length

part proofs/chain, proofs/enclosure, proofs/moved_hull, proofs/winding

// The sides run counterclockwise, so the hull is on the left of each.
pub type Hull { pub readonly sides: List<(Spot, Spot)> }
  claim every side in @sides { side.0 != side.1 }
  claim every target: Spot { goes_once_around(@sides, target) }

pub spec fn winding_of(sides: [(Spot, Spot)], target: Spot) -> Int {
  sides.sum(side => winding(side.0, side.1, target))
}

// The target is within the sides, and isn't on any of them.
pub spec fn is_well_within(sides: [(Spot, Spot)], target: Spot) -> Bool {
  every side in sides { exact_turn(side.0, side.1, target) > 0 }
}

spec fn goes_once_around(sides: [(Spot, Spot)], target: Spot) -> Bool {
  winding_of(sides, target) <= 1
    and if is_well_within(sides, target) { winding_of(sides, target) == 1 }
}

// Three of the spots are out of line.
pub spec fn enclose_ground(spots: [Spot]) -> Bool {
  any a in spots {
    any b in spots {
      any c in spots { exact_turn(a, b, c) > 0 }
    }
  }
}

// Three of the spots make a triangle that holds `target`. This is what it means to be in their
// hull.
pub spec fn surround(spots: [Spot], target: Spot) -> Bool {
  any a in spots {
    any b in spots {
      any c in spots { triangle_holds(a, b, c, target) }
    }
  }
}

// Returns none if the spots enclose no ground, because there are too few or they're all in line.
pub fn around(spots: [Spot]) -> Hull? {
  claim (result is not none) == enclose_ground(spots)

  // It holds all the ground that the spots surround, and no other.
  claim if result is some(hull) {
    every target: Spot { hull.holds(target) == surround(spots, target) }
  }

  // No spot is left out, and each corner is one of them.
  claim if result is some(hull) {
    (every spot in spots { hull.holds(spot) })
      and every side in hull.sides { spots.has(side.0) and spots.has(side.1) }
  }

  in_order = spots.sorted()
  lower = half_hull(in_order, proof_only(true))
  upper = half_hull(in_order.reversed(), proof_only(false))
  sides = sides_along(lower) + sides_along(upper)
  proof halves_join(spots, in_order, lower, upper, sides)
  if sides.size < 3 { return none }

  prove every target: Spot { is_left_of_all(sides, target) == surround(spots, target) } by {
    ring_is_hull(sides, spots, target)
  }

  prove every target: Spot { goes_once_around(sides, target) } by {
    halves_go_once_around(in_order, lower, upper, sides, target)
  }

  proof sides_have_length(in_order, lower, upper, sides)
  Hull { sides }
}

// Andrew's monotone chain: the corners from the first spot to the last, with all others to the
// left.
fn half_hull(spots: [Spot], is_rising: ProofOnly<Bool>) -> List<Spot> {
  proved require is_in_order(spots, is_rising)
  claim is_half_hull(result, spots, is_rising)

  var chain = List<Spot>()
  for at, spot in spots {
    // The chain is the answer for the spots so far.
    invariant is_half_hull(chain, spots[..at], is_rising)

    while chain.size >= 2 and turn(chain[chain.size - 2], chain[chain.size - 1], spot) <= 0 {
      // What has been dropped will be inside the side that's about to be added.
      invariant reaches(chain, spots[..at], spot, is_rising)

      proof pop_keeps_reaching(chain, spots[..at], spot, is_rising)
      _ = chain.pop()
    }

    proof push_completes(chain, spots[..at], spot, is_rising)
    chain.push(spot)
  }

  chain
}

fn sides_along(chain: [Spot]) -> List<(Spot, Spot)> {
  claim are_sides_of(result, chain)

  List.filled_by(max(chain.size - 1, 0), at => (chain[at], chain[at + 1]))
}

spec fn is_left_of_all(sides: [(Spot, Spot)], spot: Spot) -> Bool {
  every side in sides { exact_turn(side.0, side.1, spot) >= 0 }
}

pub spec fn Hull.holds(self, spot: Spot) -> Bool { is_left_of_all(@sides, spot) }

// A spot on the hull's edge is covered.
pub fn Hull.covers(self, spot: Spot) -> Bool {
  claim result == @holds(spot)

  @sides.all(((from, to)) => turn(from, to, spot) >= 0)
}

// How far a spot is from the hull's edge, in the files' unit. It's approximate, for messages.
pub fn Hull.distance_to(self, spot: Spot) -> F64 {
  var nearest = F64.infinity()
  for (from, to) in @sides { nearest = min(nearest, distance_to_side(from, to, spot)) }
  nearest / F64(length.ticks_per_unit)
}

fn distance_to_side(from: Spot, to: Spot, spot: Spot) -> F64 {
  (side_x, side_y) = (F64(to.x - from.x), F64(to.y - from.y))
  (x, y) = (F64(spot.x - from.x), F64(spot.y - from.y))
  along = ((x * side_x + y * side_y) / (side_x * side_x + side_y * side_y)).clamp(0.0, 1.0)
  (x - along * side_x).hypot(y - along * side_y)
}
