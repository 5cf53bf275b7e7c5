// Why a survey that's moved has the same segments, and why those always make the same joins.
part of breaklines

proof fn next_moves(readings: [Reading], moved: [Reading], code: Str, shift: Shift, start: Int) {
  require lines_move_to(readings, moved, shift), start >= 0
  decreases readings.size - start
  claim match (next_coded(readings, code, start), next_coded(moved, code, start)) {
    (some(here), some(there)) => line_moves_to(here, there, shift)
    (none, none) => true
    else => false
  }

  if start < readings.size { next_moves(readings, moved, code, shift, start + 1) }
}

spec fn each_moves_to(segments: [Segment], moved: [Segment], shift: Shift) -> Bool {
  moved.size == segments.size and every at in 0..segments.size {
    segments[at].span.moves_to(moved[at].span, shift) and moved[at].code == segments[at].code
  }
}

proof fn segments_move(
  readings: [Reading],
  moved: [Reading],
  kinds: [Text],
  shift: Shift,
  start: Int,
) {
  require lines_move_to(readings, moved, shift), start >= 0
  decreases readings.size - start
  claim each_moves_to(
    segments_from(readings, kinds, start),
    segments_from(moved, kinds, start),
    shift,
  )

  if start < readings.size {
    next_moves(readings, moved, readings[start].code, shift, start + 1)
    segments_move(readings, moved, kinds, shift, start + 1)
  }
}

pub proof fn joins_are_kept(
  here: Survey,
  there: Survey,
  segments: [Segment],
  moved: [Segment],
  shift: Shift,
) {
  require survey.all_move_to(here.points, there.points, shift), survey.are_in_order(here.points)
  require segments_move_to(segments, moved, shift)
  require are_joins_of(here.joins, segments, here.points),
    are_joins_of(there.joins, moved, there.points)
  claim there.joins == here.joins

  // A join comes from a segment, whose moved twin has its ends at the same positions.
  prove every join in here.joins { there.joins.has(join) } by {
    if segments.first_where(one => one.is_at(join, here.points)) is some(segment)
        and moved.first_where(one => one.has_ends(segment.span.from, segment.span.to, shift))
          is some(other)
        and there.joins.first_where(one => other.is_at(one, there.points)) is some(twin) {
      prove twin == join
    }
  }

  // The same goes the other way.
  prove every join in there.joins { here.joins.has(join) } by {
    if moved.first_where(one => one.is_at(join, there.points)) is some(other)
        and segments.first_where(one => other.has_ends(one.span.from, one.span.to, shift))
          is some(segment)
        and here.joins.first_where(one => segment.is_at(one, here.points)) is some(twin) {
      prove twin == join
    }
  }

  sorted_joins_agree(here.joins, there.joins)
}

proof fn sorted_joins_agree(one: [(Int, Int)], other: [(Int, Int)]) {
  require are_in_order(one), are_in_order(other)
  require every join in one { other.has(join) }
  require every join in other { one.has(join) }
  claim one == other

  // The greatest of one list is the greatest of the other, and so on down.
  if not one.is_empty() {
    sorted_joins_agree(one[..one.size - 1], other[..other.size - 1])
  }
}
