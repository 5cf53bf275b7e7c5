// Why a survey that's moved gains no crossing.
part of crossings

spec fn all_are_moved(spots: [Spot], moved: [Spot], shift: Shift) -> Bool {
  every spot in spots {
    any other in moved { spot.moves_to(other, shift) }
  }
}

spec fn is_moved(segment: Segment, moved: Segment, shift: Shift) -> Bool {
  moved.has_ends(segment.span.from, segment.span.to, shift)
}

pub proof fn clashes_move(
  segments: [Segment],
  spots: [Spot],
  moved: [Segment],
  moved_spots: [Spot],
  shift: Shift,
) {
  require breaklines.segments_move_to(segments, moved, shift),
    all_are_moved(spots, moved_spots, shift)
  claim if none_clash(segments, spots) { none_clash(moved, moved_spots) }

  if none_clash(segments, spots) {
    prove every c in moved {
      every d in moved { not clash(c, d, moved_spots) }
    } by {
      if segments.first_where(one => is_moved(one, c, shift)) is some(a)
          and segments.first_where(one => is_moved(one, d, shift)) is some(b) {
        pair_moves(a, b, spots, c, d, moved_spots, shift)
      }
    }
  }
}

proof fn pair_moves(
  a: Segment,
  b: Segment,
  spots: [Spot],
  c: Segment,
  d: Segment,
  moved_spots: [Spot],
  shift: Shift,
) {
  require is_moved(a, c, shift), is_moved(b, d, shift), all_are_moved(spots, moved_spots, shift)
  require not clash(a, b, spots)
  claim not clash(c, d, moved_spots)

  ends_stay_astride(a, b, c, d, shift)
  ends_stay_astride(b, a, d, c, shift)
  if spots.first_where(one => a.span.turn_to(one) == 0 and b.span.turn_to(one) == 0) is some(spot)
      and moved_spots.first_where(one => spot.moves_to(one, shift)) is some(moved) {
    prove c.span.turn_to(moved) == 0 and d.span.turn_to(moved) == 0
  }
}

proof fn ends_stay_astride(a: Segment, b: Segment, c: Segment, d: Segment, shift: Shift) {
  require is_moved(a, c, shift), is_moved(b, d, shift)
  claim a.span.has_ends_astride(b.span) == c.span.has_ends_astride(d.span)
}
