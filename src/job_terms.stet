// The terms that the job's claims are written in. None of this is ever run.
part of job

// Nothing withholds the volumes, unless a limit does.
spec fn Job.is_sound(self) -> Bool {
  @has_sound_surveys() and are_outlines(@blocks) and are_apart(@blocks)
}

spec fn Job.has_sound_surveys(self) -> Bool {
  has_one_height_per_spot(@before)
    and has_one_height_per_spot(@after)
    and covers(@before, @blocks)
    and covers(@after, @blocks)
    and @has_sound_strings()
}

spec fn Job.has_site(self) -> Bool { @is_sound() and @site() returns _ }

// The site has this job's own points and segments, and its own boundaries.
spec fn Job.is_made_into(self, made: Site) -> Bool {
  is_survey_of(made.before, @before, @old_segments())
    and is_survey_of(made.after, @after, @new_segments())
    and are_boundaries_of(made.boundaries, @blocks)
}

spec fn is_survey_of(made: Survey, readings: [Reading], segments: [Segment]) -> Bool {
  survey.are_points_of(made.points, readings)
    and breaklines.are_joins_of(made.joins, segments, made.points)
}

spec fn Job.old_segments(self) -> [Segment] { segments_of(@before, @kinds) }
spec fn Job.new_segments(self) -> [Segment] { segments_of(@after, @kinds) }

// It has each survey's conflicts, missed corners and crossings, whatever else is wrong, and just
// the kinds that are absent. It names just the boundaries that have a fault, or if none has, just
// the pairs that overlap.
spec fn Withheld.is_complete(self, job: Job) -> Bool {
  names_each_conflict(@before, job.before)
    and names_each_conflict(@after, job.after)
    and names_each_miss(@before, job.before, job.blocks)
    and names_each_miss(@after, job.after, job.blocks)
    and names_each_crossing(@before, job.before, job.old_segments())
    and names_each_crossing(@after, job.after, job.new_segments())
    and job.lacks_just(@absent_kinds)
    and names_just_the_faulty(@faults, job.blocks)
    and if @faults.is_empty() {
      names_just_the_overlaps(@overlaps, job.blocks)
    } else {
      @overlaps.is_empty()
    }
}

// Neither survey is blamed for a problem that it doesn't have.
spec fn Withheld.is_fair(self, job: Job, max_side: Length?) -> Bool {
  (every problem in @before {
    problem.is_real(job.before, job.old_segments(), job.blocks, max_side)
  })
    and every problem in @after {
      problem.is_real(job.after, job.new_segments(), job.blocks, max_side)
    }
}

spec fn Withheld.blames_blocks(self) -> Bool { not @faults.is_empty() or not @overlaps.is_empty() }

spec fn Withheld.has_just(self, gaps: Gaps) -> Bool {
  @before == gaps.before.map(span => Problem.gap(span))
    and @after == gaps.after.map(span => Problem.gap(span))
}

spec fn Withheld.lists_gaps_of(self, own: Site, max_side: Length?) -> Bool {
  own.measure(max_side) fails gaps and @has_just(gaps)
}

spec fn Withheld.has_no_gap(self) -> Bool {
  every problem in @before + @after { problem is not :gap(_) }
}

// A hull is convex, so if it holds a boundary's corners, it holds all of the ground inside them.
spec fn covers(readings: [Reading], blocks: [List<Corner>]) -> Bool {
  spots = readings.map(reading => reading.spot)
  hull.enclose_ground(spots) and every corners in blocks {
    every corner in corners { hull.surround(spots, corner.spot) }
  }
}

// Of any two readings that disagree, at least one is among the problems.
spec fn names_each_conflict(problems: [Problem], readings: [Reading]) -> Bool {
  every a in readings {
    every b in readings {
      if a.spot == b.spot and a.height != b.height {
        any problem in problems {
          problem is :conflict(named) and (named.later == a or named.later == b)
        }
      }
    }
  }
}

spec fn names_miss(problems: [Problem], block: Int, corner: Corner) -> Bool {
  any problem in problems {
    problem is :misses(at, named, _) and at == block and named == corner
  }
}

spec fn names_each_miss(problems: [Problem], readings: [Reading], blocks: [List<Corner>]) -> Bool {
  spots = readings.map(reading => reading.spot)
  if not hull.enclose_ground(spots) { return problems.has(:encloses_nothing) }

  every block, corners in blocks {
    every corner in corners {
      hull.surround(spots, corner.spot) or names_miss(problems, block, corner)
    }
  }
}

spec fn is_crossing_in(crossing: Crossing, readings: [Reading], segments: [Segment]) -> Bool {
  crossing.is_among(segments, readings.map(reading => reading.spot))
}

spec fn has_no_crossing(readings: [Reading], segments: [Segment]) -> Bool {
  opaque

  claim if segments.is_empty() { result }

  crossings.none_clash(segments, readings.map(reading => reading.spot))
}

spec fn names_each_crossing(problems: [Problem], readings: [Reading], segments: [Segment]) -> Bool {
  opaque
  every crossing: Crossing {
    if is_crossing_in(crossing, readings, segments) {
      any problem in problems { problem is :crossing(named) and named.value == crossing }
    }
  }
}

spec fn is_gap_among(span: Span, readings: [Reading], max_side: Length?) -> Bool {
  spots = readings.map(reading => reading.spot)
  spots.has(span.from) and spots.has(span.to) and span.is_over(max_side)
}

spec fn Problem.is_real(
  self,
  readings: [Reading],
  segments: [Segment],
  blocks: [List<Corner>],
  max_side: Length?,
) -> Bool {
  spots = readings.map(reading => reading.spot)
  match self {
    :conflict(conflict) => survey.is_conflict_in(readings, conflict)
    :encloses_nothing => not hull.enclose_ground(spots)
    :misses(block, corner, _) => blocks.get(block) is some(corners)
      and corners.has(corner)
      and not hull.surround(spots, corner.spot)
    :crossing(crossing) => is_crossing_in(crossing.value, readings, segments)
    :gap(span) => is_gap_among(span, readings, max_side)
  }
}

spec fn Job.has_kind(self, kind: Str) -> Bool {
  breaklines.any_is_of_kind(@old_segments(), kind)
    or breaklines.any_is_of_kind(@new_segments(), kind)
}

spec fn Job.lacks_just(self, absent: [Text]) -> Bool {
  opaque
  every kind: Text {
    absent.has(kind) == (@kinds.has(kind) and not @has_kind(kind))
  }
}

spec fn Job.has_sound_strings(self) -> Bool {
  claim if @kinds.is_empty() { result }

  has_no_crossing(@before, @old_segments())
    and has_no_crossing(@after, @new_segments())
    and every kind in @kinds { @has_kind(kind) }
}

spec fn are_outlines(blocks: [List<Corner>]) -> Bool {
  opaque
  every corners in blocks { boundary.is_outline(corners) }
}

spec fn are_boundaries_of(boundaries: [Boundary], blocks: [List<Corner>]) -> Bool {
  opaque
  boundaries.size == blocks.size
    and every at in 0..blocks.size { boundaries[at].spots == boundary.spots_around(blocks[at]) }
}

spec fn names_just_the_faulty(faults: [(Int, Fault)], blocks: [List<Corner>]) -> Bool {
  opaque
  (every fault in faults {
    0 <= fault.0 < blocks.size and not boundary.is_outline(blocks[fault.0])
  })
    and every at in 0..blocks.size {
      boundary.is_outline(blocks[at]) or any fault in faults { fault.0 == at }
    }
}

spec fn share_ground(one: [Corner], other: [Corner]) -> Bool {
  opaque
  overlaps.share_ground(boundary.spots_around(one), boundary.spots_around(other))
}

spec fn are_apart(blocks: [List<Corner>]) -> Bool {
  opaque

  claim if blocks.size == 1 { result }

  every i in 0..blocks.size {
    every j in i + 1..blocks.size { not share_ground(blocks[i], blocks[j]) }
  }
}

spec fn names_just_the_overlaps(named: [Overlap], blocks: [List<Corner>]) -> Bool {
  opaque
  every i: Int {
    every j: Int {
      overlaps.has_pair(named, i, j)
        == (0 <= i < j < blocks.size and share_ground(blocks[i], blocks[j]))
    }
  }
}

spec fn blocks_move_to(blocks: [List<Corner>], moved: [List<Corner>], shift: Shift) -> Bool {
  moved.size == blocks.size
    and every at in 0..blocks.size { boundary.corners_move_to(blocks[at], moved[at], shift) }
}
