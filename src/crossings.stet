// Finds the segments that no triangles could follow, because they cross where there's no point.
import ./box_tree { BoxTree, Bounds }
import ./breaklines { Segment }
import ./geometry { Shift, Spot }
import ./span { Span }

part proofs/meeting, proofs/moved_crossings

// `first` is the one that starts earlier.
pub data Crossing { first: Segment, second: Segment }

spec fn cross(a: Span, b: Span) -> Bool {
  opaque
  a.has_ends_astride(b) and b.has_ends_astride(a)
}

// The segments cross, and none of the spots is where they do.
pub spec fn clash(a: Segment, b: Segment, spots: [Spot]) -> Bool {
  opaque
  cross(a.span, b.span)
    and every spot in spots { a.span.turn_to(spot) != 0 or b.span.turn_to(spot) != 0 }
}

pub spec fn none_clash(segments: [Segment], spots: [Spot]) -> Bool {
  opaque
  every a in segments {
    every b in segments { not clash(a, b, spots) }
  }
}

pub spec fn Crossing.is_among(self, segments: [Segment], spots: [Spot]) -> Bool {
  opaque
  any at in 0..segments.size { @starts_at(at, segments, spots) }
}

spec fn Crossing.starts_at(self, at: Int, segments: [Segment], spots: [Spot]) -> Bool {
  opaque
  0 <= at < segments.size
    and segments[at] == @first
    and clash(@first, @second, spots)
    and any later in at + 1..segments.size { segments[later] == @second }
}

// Returns each two segments that cross away from all of the spots, in the segments' order.
pub fn find(segments: [Segment], spots: [Spot]) -> List<Crossing> {
  claim every crossing: Crossing { result.has(crossing) == crossing.is_among(segments, spots) }
  claim result.is_empty() == none_clash(segments, spots) by {
    any_clash_is_listed(result, segments, spots)
  }

  if segments.is_empty() { return [] }

  tree = box_tree.build(segments.map(segment => segment.span.bounds()))
  spot_tree = box_tree.build(spots.map(spot => Bounds.of(spot)))
  var crossings = List<Crossing>()
  for at in 0..segments.size {
    invariant every crossing: Crossing {
      crossings.has(crossing) == any done in 0..at { crossing.starts_at(done, segments, spots) }
    }

    crossings.append(find_from(at, segments, tree, spots, spot_tree))
  }

  crossings
}

// The crossings whose first segment is the one at `at`.
fn find_from(
  at: Int,
  segments: [Segment],
  tree: BoxTree,
  spots: [Spot],
  spot_tree: BoxTree,
) -> List<Crossing> {
  proved require tree.lists(segments.map(segment => segment.span.bounds()))
  proved require spot_tree.lists(spots.map(spot => Bounds.of(spot)))
  claim every crossing: Crossing {
    result.has(crossing) == crossing.starts_at(at, segments, spots)
  }

  first = segments[at]
  crossed = crossed_after(at, segments, tree)
  if crossed.is_empty() { return [] }

  stops = spots_on(first.span, spots, spot_tree)
  prove every other in crossed {
    clash(first, segments[other], spots) == line_misses(segments[other].span, stops)
  } by {
    only_stops_matter(first, segments[other], spots, stops)
  }

  clashing = crossed.filter(other => misses_all(segments[other].span, stops))
  prove every other: Int {
    clashing.has(other) == (at < other < segments.size and clash(first, segments[other], spots))
  }

  clashing.map(other => Crossing { first, second: segments[other] })
}

// The positions of the later segments that cross the one at `at`, at a spot or not, in order.
fn crossed_after(at: Int, segments: [Segment], tree: BoxTree) -> List<Int> {
  proved require tree.lists(segments.map(segment => segment.span.bounds()))
  claim every other: Int {
    result.has(other)
      == (0 <= at < other < segments.size and cross(segments[at].span, segments[other].span))
  }

  first = segments[at].span
  near = tree.search(first.bounds())
  prove every other in 0..segments.size {
    if cross(first, segments[other].span) { near.has(other) }
  } by {
    crossing_bounds_meet(first, segments[other].span)
  }

  near.filter(other => other > at and first.crosses(segments[other].span)).sorted()
}

fn misses_all(span: Span, spots: [Spot]) -> Bool {
  claim never panics
  claim result == line_misses(span, spots)

  spots.all(spot => span.side_of(spot) != 0)
}

fn spots_on(span: Span, spots: [Spot], tree: BoxTree) -> List<Spot> {
  proved require tree.lists(spots.map(spot => Bounds.of(spot)))
  claim are_spots_on(result, span, spots)

  tree.search(span.bounds()).map(at => spots[at]).filter(spot => span.side_of(spot) == 0)
}
