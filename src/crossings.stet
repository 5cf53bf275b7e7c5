// Finds the segments that no triangles could follow, because they cross where there's no point.
import ./box_tree { BoxTree, Bounds }
import ./breaklines { Segment }
import ./geometry { Spot }

// `first` is the one that starts earlier.
pub data Crossing { first: Segment, second: Segment }

// Returns each two segments that cross away from all of the spots, in the segments' order.
pub fn find(segments: [Segment], spots: [Spot]) -> List<Crossing> {
  if segments.is_empty() { return [] }

  tree = box_tree.build(segments.map(segment => segment.bounds()))
  crossed = List.filled_by(segments.size, at => crossed_after(at, segments, tree))
  if crossed.all(later => later.is_empty()) { return [] }

  spot_tree = box_tree.build(spots.map(spot => Bounds.of(spot)))
  var crossings = List<Crossing>()
  for at, first in segments {
    if crossed[at].is_empty() { continue }

    stops = spots_on(first, spots, spot_tree)
    for other in crossed[at] {
      second = segments[other]
      if not stops.any(spot => second.side_of(spot) == 0) {
        crossings.push(Crossing { first, second })
      }
    }
  }

  crossings
}

// The positions of the later segments that cross the one at `at`, at a spot or not, in order.
fn crossed_after(at: Int, segments: [Segment], tree: BoxTree) -> List<Int> {
  segment = segments[at]
  tree.search(segment.bounds())
    .filter(
      other => other > at
        and straddles(segment, segments[other])
        and straddles(segments[other], segment)
    )
    .sorted()
}

// Whether a segment has an end on each side of another's line.
fn straddles(segment: Segment, other: Segment) -> Bool {
  other.side_of(segment.from.spot) * other.side_of(segment.to.spot) < 0
}

fn spots_on(segment: Segment, spots: [Spot], tree: BoxTree) -> List<Spot> {
  tree.search(segment.bounds()).map(at => spots[at]).filter(spot => segment.side_of(spot) == 0)
}
