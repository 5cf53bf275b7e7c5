// Finds the blocks that share ground, which a job's totals would count twice.
//
// Two outlines share ground if their sides cross, or if both have the same ground around a place
// where they touch. Failing that, one could only be wholly inside the other.
import ./boundary { Boundary }
import ./box_tree { BoxTree }
import ./geometry { Shift, Spot, turn }
import ./span { Span }

part proofs/moved_overlaps

// Two blocks' positions, the earlier first, and a side of one that reaches their shared ground.
pub data Overlap { first: Int, second: Int, side: Span }

// Where an outline, whose ground is on its left, comes from `previous` and turns along `side`.
data Bend { previous: Spot, side: Span }

// The tree's entries are positions in `bends`.
type Ring { bends: List<Bend>, tree: BoxTree }
  claim @tree.lists(@bends.map(bend => bend.side.bounds()))

spec fn bends_of(spots: [Spot]) -> [Bend] {
  range_list(0, spots.size).map(at => Bend {
    previous: spots[if at > 0 { at - 1 } else { spots.size - 1 }],
    side: Span { from: spots[at], to: spots[if at + 1 < spots.size { at + 1 } else { 0 }] },
  })
}

spec fn is_inside(spot: Spot, bends: [Bend]) -> Bool {
  bends.count(bend => bend.passes_south_of(spot)) % 2 == 1
    and every bend in bends { not bend.passes_through(spot) }
}

// This tries every pair of bends, where the code searches a tree.
spec fn reaches_into(bends: [Bend], others: [Bend]) -> Bool {
  opaque
  (any bend in bends {
    any other in others { bend.enters(other) }
  }) or (bends.first() is some(first) and is_inside(first.side.from, others))
}

pub spec fn share_ground(one: [Spot], other: [Spot]) -> Bool {
  reaches_into(bends_of(one), bends_of(other)) or reaches_into(bends_of(other), bends_of(one))
}

pub spec fn is_overlap(first: Int, second: Int, boundaries: [Boundary]) -> Bool {
  0 <= first < second < boundaries.size
    and share_ground(boundaries[first].spots, boundaries[second].spots)
}

pub spec fn has_pair(overlaps: [Overlap], first: Int, second: Int) -> Bool {
  any overlap in overlaps { overlap.first == first and overlap.second == second }
}

// Returns each two boundaries that share some area, and don't just touch, in the boundaries' order.
pub fn find(boundaries: [Boundary]) -> List<Overlap> {
  claim every overlap in result { is_overlap(overlap.first, overlap.second, boundaries) }
  claim every i: Int {
    every j: Int {
      if is_overlap(i, j, boundaries) { has_pair(result, i, j) }
    }
  }

  rings = boundaries.map(boundary => Ring.of(boundary.spots))
  var overlaps = List<Overlap>()
  for first, one in rings {
    invariant every i: Int {
      every j: Int {
        if i < first and is_overlap(i, j, boundaries) { has_pair(overlaps, i, j) }
      }
    }

    for second in first + 1..rings.size {
      invariant every i: Int {
        every j: Int {
          if (i < first or (i == first and j < second)) and is_overlap(i, j, boundaries) {
            has_pair(overlaps, i, j)
          }
        }
      }

      found = one.side_into(rings[second]) else rings[second].side_into(one)
      if found is some(side) { overlaps.push(Overlap { first, second, side }) }
    }
  }

  overlaps
}

fn Ring.of(spots: [Spot]) -> Ring {
  claim result.bends == bends_of(spots)

  bends = List.filled_by(spots.size, at => Bend {
    previous: spots[if at > 0 { at - 1 } else { spots.size - 1 }],
    side: Span { from: spots[at], to: spots[if at + 1 < spots.size { at + 1 } else { 0 }] },
  })

  Ring { bends, tree: box_tree.build(bends.map(bend => bend.side.bounds())) }
}

// A side of this ring that crosses the other, or that starts at ground which they share.
fn Ring.side_into(self, other: Ring) -> Span? {
  claim (result is not none) == reaches_into(@bends, other.bends)

  for bend in @bends {
    if other.is_entered_at(bend) { return bend.side }
  }

  first = @bends[0]
  if other.surrounds(first.side.from) { first.side } else { none }
}

fn Ring.is_entered_at(self, bend: Bend) -> Bool {
  claim result == any own in @bends { bend.enters(own) }

  @tree.search(bend.side.bounds()).any(near => bend.enters(@bends[near]))
}

// Whether a spot is inside the ring, and isn't on it.
fn Ring.surrounds(self, spot: Spot) -> Bool {
  claim result == is_inside(spot, @bends)

  @bends.count(bend => bend.passes_south_of(spot)) % 2 == 1
    and not @bends.any(bend => bend.passes_through(spot))
}

fn Bend.enters(self, other: Bend) -> Bool {
  @side.bounds().meets(other.side.bounds())
    and (@side.crosses(other.side) or @starts_on_ground_of(other))
}

// Whether this bend is on the other's side, and they have some of the same ground around it.
fn Bend.starts_on_ground_of(self, other: Bend) -> Bool {
  at = @side.from
  if not other.passes_through(at) { return false }

  here = if at == other.side.from { other } else { other.partway(at) }
  here.has_ground_toward(@side.to) or @has_ground_toward(here.side.to)
}

// The outline as it goes straight on through a spot on this bend's side.
fn Bend.partway(self, spot: Spot) -> Bend {
  Bend { previous: @side.from, side: Span { from: spot, to: @side.to } }
}

// Whether a line from this bend to `target` sets out with the bend's ground just on its left.
fn Bend.has_ground_toward(self, target: Spot) -> Bool {
  (at, to) = (@side.from, @side.to)
  (arriving, leaving) = (turn(@previous, at, target), turn(at, to, target))
  own = turn(@previous, at, to)
  if own > 0 { return arriving > 0 and leaving >= 0 }
  if own < 0 { return arriving > 0 or leaving >= 0 }
  leaving > 0 or (leaving == 0 and (at < target) == (at < to))
}

// A side's end is left to the next side.
fn Bend.passes_through(self, spot: Spot) -> Bool {
  (from, to) = (@side.from, @side.to)
  (from <= spot < to or to < spot <= from) and turn(from, to, spot) == 0
}

fn Bend.passes_south_of(self, spot: Spot) -> Bool {
  (from, to) = (@side.from, @side.to)
  (from <= spot < to and turn(from, to, spot) > 0)
    or (to <= spot < from and turn(from, to, spot) < 0)
}
