// The ground that a survey covers, which is the convex hull of its spots.
import ./geometry { Spot, exact_turn, turn }
import ./length

// The sides run counterclockwise, so the hull is on the left of each.
pub type Hull { pub readonly sides: List<(Spot, Spot)> }

// Returns none if the spots enclose no ground, because there are too few or they're all in line.
pub fn around(spots: [Spot]) -> Hull? {
  in_order = spots.sorted()
  sides = half_hull(in_order) + half_hull(in_order.reversed())
  if sides.size < 3 { none } else { Hull { sides } }
}

// Andrew's monotone chain: the sides from the first spot to the last, with all others to the left.
fn half_hull(spots: [Spot]) -> List<(Spot, Spot)> {
  var chain = List<Spot>()
  for spot in spots {
    while chain.size >= 2 and turn(chain[chain.size - 2], chain[chain.size - 1], spot) <= 0 {
      _ = chain.pop()
    }

    chain.push(spot)
  }

  var sides = List<(Spot, Spot)>()
  for at in 1..chain.size { sides.push((chain[at - 1], chain[at])) }
  sides
}

pub spec fn Hull.holds(self, spot: Spot) -> Bool {
  every side in @sides { exact_turn(side.0, side.1, spot) >= 0 }
}

// A spot on the hull's edge is covered.
pub fn Hull.covers(self, spot: Spot) -> Bool {
  claim result == @holds(spot)

  @sides.all(((from, to)) => turn(from, to, spot) >= 0)
}

// How far a spot is from the hull's edge, in the files' unit. It's approximate, for messages.
pub fn Hull.distance_to(self, spot: Spot) -> F64 {
  var nearest = F64.infinity()
  for (from, to) in @sides { nearest = min(nearest, distance_to_side(from, to, spot)) }
  nearest / F64(length.ticks_per_unit)
}

fn distance_to_side(from: Spot, to: Spot, spot: Spot) -> F64 {
  (side_x, side_y) = (F64(to.x - from.x), F64(to.y - from.y))
  (x, y) = (F64(spot.x - from.x), F64(spot.y - from.y))
  along = ((x * side_x + y * side_y) / (side_x * side_x + side_y * side_y)).clamp(0.0, 1.0)
  (x - along * side_x).hypot(y - along * side_y)
}
