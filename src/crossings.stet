// Finds the segments that no triangles could follow, because they cross where there's no point.
import ./box_tree { BoxTree, Bounds }
import ./breaklines { Segment }
import ./geometry { Shift, Spot }

part proofs/meeting, proofs/moved_crossings

// `first` is the one that starts earlier.
pub data Crossing { first: Segment, second: Segment }

spec fn has_ends_astride(segment: Segment, other: Segment) -> Bool {
  (start, end) = (other.turn_to(segment.from.spot), other.turn_to(segment.to.spot))
  start < 0 < end or end < 0 < start
}

spec fn cross(a: Segment, b: Segment) -> Bool {
  opaque
  has_ends_astride(a, b) and has_ends_astride(b, a)
}

// The segments cross, and none of the spots is where they do.
pub spec fn clash(a: Segment, b: Segment, spots: [Spot]) -> Bool {
  opaque
  cross(a, b) and every spot in spots { a.turn_to(spot) != 0 or b.turn_to(spot) != 0 }
}

pub spec fn none_clash(segments: [Segment], spots: [Spot]) -> Bool {
  opaque
  every a in segments {
    every b in segments { not clash(a, b, spots) }
  }
}

pub spec fn Crossing.is_among(self, segments: [Segment], spots: [Spot]) -> Bool {
  opaque
  any at in 0..segments.size { @starts_at(at, segments, spots) }
}

spec fn Crossing.starts_at(self, at: Int, segments: [Segment], spots: [Spot]) -> Bool {
  opaque
  0 <= at < segments.size
    and segments[at] == @first
    and clash(@first, @second, spots)
    and any later in at + 1..segments.size { segments[later] == @second }
}

// Returns each two segments that cross away from all of the spots, in the segments' order.
pub fn find(segments: [Segment], spots: [Spot]) -> List<Crossing> {
  claim every crossing: Crossing { result.has(crossing) == crossing.is_among(segments, spots) }
  claim result.is_empty() == none_clash(segments, spots) by {
    any_clash_is_listed(result, segments, spots)
  }

  if segments.is_empty() { return [] }

  tree = box_tree.build(segments.map(segment => segment.bounds()))
  spot_tree = box_tree.build(spots.map(spot => Bounds.of(spot)))
  var crossings = List<Crossing>()
  for at in 0..segments.size {
    invariant every crossing: Crossing {
      crossings.has(crossing) == any done in 0..at { crossing.starts_at(done, segments, spots) }
    }

    crossings.append(find_from(at, segments, tree, spots, spot_tree))
  }

  crossings
}

// The crossings whose first segment is the one at `at`.
fn find_from(
  at: Int,
  segments: [Segment],
  tree: BoxTree,
  spots: [Spot],
  spot_tree: BoxTree,
) -> List<Crossing> {
  proved require tree.lists(segments.map(segment => segment.bounds()))
  proved require spot_tree.lists(spots.map(spot => Bounds.of(spot)))
  claim every crossing: Crossing {
    result.has(crossing) == crossing.starts_at(at, segments, spots)
  }

  first = segments[at]
  crossed = crossed_after(at, segments, tree)
  if crossed.is_empty() { return [] }

  stops = spots_on(first, spots, spot_tree)
  prove every other in crossed {
    clash(first, segments[other], spots) == line_misses(segments[other], stops)
  } by {
    only_stops_matter(first, segments[other], spots, stops)
  }

  clashing = crossed.filter(other => misses_all(segments[other], stops))
  prove every other: Int {
    clashing.has(other) == (at < other < segments.size and clash(first, segments[other], spots))
  }

  clashing.map(other => Crossing { first, second: segments[other] })
}

// The positions of the later segments that cross the one at `at`, at a spot or not, in order.
fn crossed_after(at: Int, segments: [Segment], tree: BoxTree) -> List<Int> {
  proved require tree.lists(segments.map(segment => segment.bounds()))
  claim every other: Int {
    result.has(other) == (0 <= at < other < segments.size and cross(segments[at], segments[other]))
  }

  first = segments[at]
  near = tree.search(first.bounds())
  prove every other in 0..segments.size {
    if cross(first, segments[other]) { near.has(other) }
  } by {
    crossing_bounds_meet(first, segments[other])
  }

  near.filter(other => other > at and crosses(first, segments[other])).sorted()
}

// Whether each segment has an end on either side of the other's line.
fn crosses(a: Segment, b: Segment) -> Bool {
  claim result == cross(a, b)

  a.side_of(b.from.spot) * a.side_of(b.to.spot) < 0
    and b.side_of(a.from.spot) * b.side_of(a.to.spot) < 0
}

fn misses_all(segment: Segment, spots: [Spot]) -> Bool {
  claim never panics
  claim result == line_misses(segment, spots)

  spots.all(spot => segment.side_of(spot) != 0)
}

fn spots_on(segment: Segment, spots: [Spot], tree: BoxTree) -> List<Spot> {
  proved require tree.lists(spots.map(spot => Bounds.of(spot)))
  claim are_spots_on(result, segment, spots)

  tree.search(segment.bounds()).map(at => spots[at]).filter(spot => segment.side_of(spot) == 0)
}
