// The terms that the job's claims are written in. None of this is ever run.
part of job

// A hull is convex, so if it holds a boundary's corners, it holds all of the ground inside them.
spec fn covers(readings: [Reading], blocks: [List<Corner>]) -> Bool {
  spots = readings.map(reading => reading.spot)
  hull.enclose_ground(spots) and every corners in blocks {
    every corner in corners { hull.surround(spots, corner.spot) }
  }
}

// Of any two readings that disagree, at least one is among the problems.
spec fn names_each_conflict(problems: [Problem], readings: [Reading]) -> Bool {
  every a in readings {
    every b in readings {
      if a.spot == b.spot and a.height != b.height {
        any problem in problems {
          problem is :conflict(named) and (named.later == a or named.later == b)
        }
      }
    }
  }
}

spec fn names_miss(problems: [Problem], block: Int, corner: Corner) -> Bool {
  any problem in problems {
    problem is :misses(at, named, _) and at == block and named == corner
  }
}

spec fn names_each_miss(problems: [Problem], readings: [Reading], blocks: [List<Corner>]) -> Bool {
  spots = readings.map(reading => reading.spot)
  if not hull.enclose_ground(spots) { return problems.has(:encloses_nothing) }

  every block, corners in blocks {
    every corner in corners {
      hull.surround(spots, corner.spot) or names_miss(problems, block, corner)
    }
  }
}

spec fn is_crossing_in(crossing: Crossing, readings: [Reading], kinds: [Text]) -> Bool {
  crossing.is_among(segments_of(readings, kinds), readings.map(reading => reading.spot))
}

spec fn has_no_crossing(readings: [Reading], kinds: [Text]) -> Bool {
  opaque

  claim if kinds.is_empty() { result }

  crossings.none_clash(segments_of(readings, kinds), readings.map(reading => reading.spot))
}

spec fn names_each_crossing(problems: [Problem], readings: [Reading], kinds: [Text]) -> Bool {
  opaque
  every crossing: Crossing {
    if is_crossing_in(crossing, readings, kinds) {
      any problem in problems { problem is :crossing(named) and named.value == crossing }
    }
  }
}

spec fn Problem.is_real(
  self,
  readings: [Reading],
  blocks: [List<Corner>],
  kinds: [Text],
  max_side: Length?,
) -> Bool {
  spots = readings.map(reading => reading.spot)
  match self {
    :conflict(conflict) => survey.is_conflict_in(readings, conflict)
    :encloses_nothing => not hull.enclose_ground(spots)
    :misses(block, corner, _) => blocks.get(block) is some(corners)
      and corners.has(corner)
      and not hull.surround(spots, corner.spot)
    :crossing(crossing) => is_crossing_in(crossing.value, readings, kinds)
    :gap(span) => spots.has(span.from) and spots.has(span.to) and span.is_over(max_side)
  }
}

spec fn Job.has_kind(self, kind: Str) -> Bool {
  breaklines.any_is_of_kind(segments_of(@before, @kinds), kind)
    or breaklines.any_is_of_kind(segments_of(@after, @kinds), kind)
}

spec fn Job.lacks_just(self, absent: [Text]) -> Bool {
  opaque
  every kind: Text {
    absent.has(kind) == (@kinds.has(kind) and not @has_kind(kind))
  }
}

spec fn Job.has_sound_strings(self) -> Bool {
  claim if @kinds.is_empty() { result }

  has_no_crossing(@before, @kinds)
    and has_no_crossing(@after, @kinds)
    and every kind in @kinds { @has_kind(kind) }
}

spec fn are_outlines(blocks: [List<Corner>]) -> Bool {
  opaque
  every corners in blocks { boundary.is_outline(corners) }
}

spec fn are_boundaries_of(boundaries: [Boundary], blocks: [List<Corner>]) -> Bool {
  opaque
  boundaries.size == blocks.size
    and every at in 0..blocks.size { boundaries[at].spots == boundary.spots_around(blocks[at]) }
}

spec fn names_just_the_faulty(faults: [(Int, Fault)], blocks: [List<Corner>]) -> Bool {
  opaque
  (every fault in faults {
    0 <= fault.0 < blocks.size and not boundary.is_outline(blocks[fault.0])
  })
    and every at in 0..blocks.size {
      boundary.is_outline(blocks[at]) or any fault in faults { fault.0 == at }
    }
}

spec fn share_ground(one: [Corner], other: [Corner]) -> Bool {
  opaque
  overlaps.share_ground(boundary.spots_around(one), boundary.spots_around(other))
}

spec fn are_apart(blocks: [List<Corner>]) -> Bool {
  opaque

  claim if blocks.size == 1 { result }

  every i in 0..blocks.size {
    every j in i + 1..blocks.size { not share_ground(blocks[i], blocks[j]) }
  }
}

spec fn names_just_the_overlaps(named: [Overlap], blocks: [List<Corner>]) -> Bool {
  opaque
  every i: Int {
    every j: Int {
      overlaps.has_pair(named, i, j)
        == (0 <= i < j < blocks.size and share_ground(blocks[i], blocks[j]))
    }
  }
}

spec fn blocks_move_to(blocks: [List<Corner>], moved: [List<Corner>], shift: Shift) -> Bool {
  moved.size == blocks.size
    and every at in 0..blocks.size { boundary.corners_move_to(blocks[at], moved[at], shift) }
}

// Nothing withholds the volumes, unless a limit does.
spec fn Job.is_sound(self) -> Bool {
  has_one_height_per_spot(@before)
    and has_one_height_per_spot(@after)
    and covers(@before, @blocks)
    and covers(@after, @blocks)
    and are_outlines(@blocks)
    and are_apart(@blocks)
    and @has_sound_strings()
}

spec fn Job.has_site(self) -> Bool {
  @is_sound() and boundaries_of(@blocks) returns outlines and @site(outlines) returns _
}

spec fn has_joins_of(made: Survey, readings: [Reading], kinds: [Text]) -> Bool {
  breaklines.are_joins_of(made.joins, segments_of(readings, kinds), made.points)
}
