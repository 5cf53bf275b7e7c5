// Why two half hulls enclose just the ground that their spots surround.
part of hull

spec fn are_sides_of(sides: [(Spot, Spot)], chain: [Spot]) -> Bool {
  sides.size == max(chain.size - 1, 0)
    and every at in 0..sides.size { sides[at].0 == chain[at] and sides[at].1 == chain[at + 1] }
}

// Each side starts where the one before it ends, and the last ends where the first starts.
spec fn is_closed(sides: [(Spot, Spot)]) -> Bool {
  sides.size > 0
    and sides[sides.size - 1].1 == sides[0].0
    and every at in 1..sides.size { sides[at - 1].1 == sides[at].0 }
}

// A closed ring of the spots, which has none of them on its right.
spec fn is_ring_around(sides: [(Spot, Spot)], spots: [Spot]) -> Bool {
  is_closed(sides)
    and (every side in sides { spots.has(side.0) and spots.has(side.1) })
    and every spot in spots { is_left_of_all(sides, spot) }
}

// Three of the ring's corners are out of line.
spec fn bends(sides: [(Spot, Spot)]) -> Bool {
  any at in 1..sides.size { exact_turn(sides[at - 1].0, sides[at].0, sides[at].1) > 0 }
}

// The sides run along the lower half hull of the spots, and back along the upper.
spec fn joins_halves(
  sides: [(Spot, Spot)],
  lower: [Spot],
  upper: [Spot],
  in_order: [Spot],
) -> Bool {
  join = max(lower.size - 1, 0)
  is_in_order(in_order, true)
    and is_half_hull(lower, in_order, true)
    and is_half_hull(upper, in_order.reversed(), false)
    and sides.size >= join
    and are_sides_of(sides[..join], lower)
    and are_sides_of(sides[join..], upper)
}

proof fn halves_join(
  spots: [Spot],
  in_order: [Spot],
  lower: [Spot],
  upper: [Spot],
  sides: [(Spot, Spot)],
) {
  require is_permutation(in_order, spots), joins_halves(sides, lower, upper, in_order)
  claim (sides.size >= 3) == enclose_ground(spots)
  claim if sides.size >= 3 { is_ring_around(sides, spots) and bends(sides) }

  prove every spot in spots { in_order.has(spot) and in_order.reversed().has(spot) }
  prove every spot in in_order { spots.has(spot) }
  prove every spot in in_order.reversed() { spots.has(spot) }

  if spots.size >= 2 {
    spec join = lower.size - 1
    prove every at in 0..join { sides[at].0 == lower[at] and sides[at].1 == lower[at + 1] }
    prove every at in join..sides.size {
      sides[at].0 == upper[at - join] and sides[at].1 == upper[at - join + 1]
    }

    prove is_closed(sides)
    prove every at in 0..sides.size { spots.has(sides[at].0) and spots.has(sides[at].1) } by {
      if at < join {
        prove in_order.has(lower[at]) and in_order.has(lower[at + 1])
      } else {
        prove in_order.reversed().has(upper[at - join])
      }
    }

    prove every spot in spots { is_left_of_all(sides, spot) }
    if sides.size >= 3 {
      spec at = if lower.size >= 3 { 1 } else { join + 1 }
      prove exact_turn(sides[at - 1].0, sides[at].0, sides[at].1) > 0
    } else {
      spec first = in_order[0]
      spec last = in_order[in_order.size - 1]
      prove every spot in spots { exact_turn(first, last, spot) == 0 }
      prove every a in spots {
        every b in spots {
          every c in spots { exact_turn(a, b, c) == 0 }
        }
      } by {
        if first != last { geometry.stay_in_line(first, last, a, b, c) }
      }
    }
  }
}

proof fn ring_is_hull(sides: [(Spot, Spot)], spots: [Spot], target: Spot) {
  require is_ring_around(sides, spots), bends(sides)
  claim is_left_of_all(sides, target) == surround(spots, target)

  prove every a in spots {
    every b in spots {
      every c in spots {
        every side in sides {
          if triangle_holds(a, b, c, target) { exact_turn(side.0, side.1, target) >= 0 }
        }
      }
    }
  } by {
    geometry.triangle_stays_left(side.0, side.1, a, b, c, target)
  }

  if is_left_of_all(sides, target) { ring_surrounds(sides, spots, target) }
}

// Fans the ring out from its first corner, and finds the blade that holds the target.
proof fn ring_surrounds(sides: [(Spot, Spot)], spots: [Spot], target: Spot) {
  require is_ring_around(sides, spots), bends(sides), is_left_of_all(sides, target)
  claim surround(spots, target)

  spec hub = sides[0].0
  prove every at in 0..sides.size {
    if exact_turn(hub, sides[at].0, target) > 0 { surround(spots, target) }
  } by {
    blade_is_later(sides, spots, target, at)
  }

  prove every at in 0..sides.size {
    if exact_turn(hub, sides[at].1, target) < 0 { surround(spots, target) }
  } by {
    blade_is_earlier(sides, spots, target, at)
  }

  // Otherwise the target is in line with every spoke, so it's the hub.
  if not surround(spots, target) {
    prove every side in sides {
      exact_turn(hub, target, side.0) == 0 and exact_turn(hub, target, side.1) == 0
    }

    prove every at in 1..sides.size {
      exact_turn(sides[at - 1].0, sides[at].0, sides[at].1) <= 0
    } by {
      spec a = sides[at - 1].0
      spec b = sides[at].0
      spec c = sides[at].1
      if hub != target {
        geometry.stay_in_line(hub, target, a, b, c)
      } else {
        prove not triangle_holds(hub, a, b, target)
        prove not triangle_holds(hub, b, c, target)
        prove not triangle_holds(hub, c, a, target)
      }
    }
  }
}

proof fn blade_is_later(sides: [(Spot, Spot)], spots: [Spot], target: Spot, at: Int) {
  require is_ring_around(sides, spots), is_left_of_all(sides, target), 0 <= at < sides.size
  require exact_turn(sides[0].0, sides[at].0, target) > 0
  claim surround(spots, target)
  decreases sides.size - at

  if exact_turn(sides[0].0, sides[at].1, target) > 0 {
    blade_is_later(sides, spots, target, at + 1)
  } else {
    prove triangle_holds(sides[0].0, sides[at].0, sides[at].1, target)
  }
}

proof fn blade_is_earlier(sides: [(Spot, Spot)], spots: [Spot], target: Spot, at: Int) {
  require is_ring_around(sides, spots), is_left_of_all(sides, target), 0 <= at < sides.size
  require exact_turn(sides[0].0, sides[at].1, target) < 0
  claim surround(spots, target)
  decreases at

  if exact_turn(sides[0].0, sides[at].0, target) < 0 {
    blade_is_earlier(sides, spots, target, at - 1)
  } else {
    prove triangle_holds(sides[0].0, sides[at].0, sides[at].1, target)
  }
}
