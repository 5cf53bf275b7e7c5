// Why a hull's sides go just once around the ground inside them.
part of hull

proof fn halves_go_once_around(
  in_order: [Spot],
  lower: [Spot],
  upper: [Spot],
  sides: [(Spot, Spot)],
  target: Spot,
) {
  require joins_halves(sides, lower, upper, in_order), sides.size >= 3
  claim goes_once_around(sides, target)

  spec join = lower.size - 1
  lower_half_winds_once(sides[..join], lower, target)
  upper_half_never_winds(sides[join..], upper, target)
  if is_well_within(sides, target) {
    spec first = lower[0]
    spec last = lower[join]
    prove upper[0] == last and upper[upper.size - 1] == first
    prove sides[0] == (first, lower[1]) and sides[sides.size - 1] == (upper[upper.size - 2], first)
    prove in_order.has(upper[upper.size - 2]) and in_order.reversed().has(lower[join - 1])
    is_past_tip(upper[upper.size - 2], first, lower[1], target, true)
    is_past_tip(lower[join - 1], last, upper[1], target, false)
  }
}

// Only the side that spans the target can pass south of it.
proof fn lower_half_winds_once(sides: [(Spot, Spot)], chain: [Spot], target: Spot) {
  require are_sides_of(sides, chain), is_in_order(chain, true), chain.size > 0

  spec spans = if chain[0] <= target and target < chain[chain.size - 1] { 1 } else { 0 }
  claim winding_of(sides, target) <= spans
  claim if is_well_within(sides, target) { winding_of(sides, target) == spans }

  if sides.size > 0 {
    lower_half_winds_once(sides[..sides.size - 1], chain[..chain.size - 1], target)
  }
}

proof fn upper_half_never_winds(sides: [(Spot, Spot)], chain: [Spot], target: Spot) {
  require are_sides_of(sides, chain), is_in_order(chain, false)
  claim winding_of(sides, target) <= 0
  claim if is_well_within(sides, target) { winding_of(sides, target) == 0 }

  prove every side in sides { side.1 <= side.0 }
}

// A target that's inside both sides at the hull's first corner comes after that corner.
proof fn is_past_tip(from: Spot, tip: Spot, to: Spot, target: Spot, is_rising: Bool) {
  require precedes(tip, from, is_rising),
    precedes(tip, to, is_rising),
    exact_turn(tip, to, from) >= 0
  require exact_turn(from, tip, target) > 0, exact_turn(tip, to, target) > 0
  claim not precedes(target, tip, is_rising)

  if precedes(target, tip, is_rising) {
    veering_is_transitive(step(target, tip), step(tip, to), step(tip, from), is_rising)
  }
}

proof fn sides_have_length(in_order: [Spot], lower: [Spot], upper: [Spot], sides: [(Spot, Spot)]) {
  require joins_halves(sides, lower, upper, in_order), sides.size >= 3
  claim every side in sides { side.0 != side.1 }

  corners_differ(lower, in_order, true)
  corners_differ(upper, in_order.reversed(), false)
}

proof fn corners_differ(chain: [Spot], spots: [Spot], is_rising: Bool) {
  require wraps(chain, spots, is_rising)
  claim if chain.size >= 3 {
    chain[0] != chain[chain.size - 1] and every at in 1..chain.size { chain[at - 1] != chain[at] }
  }
}
