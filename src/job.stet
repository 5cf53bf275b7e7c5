// Decides whether a job's volumes can be given, and works them out if so.
import ./boundary { Boundary, Corner, Fault }
import ./breaklines { Segment, find_segments, has_kind, segments_of }
import ./crossings { Crossing }
import ./geometry { Shift }
import ./hull { Hull }
import ./length { Length }
import ./overlaps { Overlap }
import ./site { Block, Gaps, Measurement, Site }
import ./span { Span }
import ./survey { Conflict, Reading, Survey, has_one_height_per_spot }

part job_terms, job_guarantees
part proofs/blocks, proofs/moved_blocks, proofs/moved_job, proofs/refusals

// `blocks` has each boundary's corners, and `kinds` has the kinds of string to follow in both
// surveys, if any.
pub data Job {
  before: List<Reading>,
  after: List<Reading>,
  blocks: List<List<Corner>>,
  kinds: List<Text> = [],
}

// Why the volumes are withheld. It has all that's wrong, so that one visit to the files can mend
// it. But gaps are only looked for if nothing else is wrong. A block is named by its position.
pub data Withheld {
  faults: List<(Int, Fault)> = [],
  overlaps: List<Overlap> = [],
  before: List<Problem>,
  after: List<Problem>,
  absent_kinds: List<Text> = [],
}

pub type Problem =
  | conflict(Conflict)
  | encloses_nothing
  | misses(block: Int, corner: Corner, distance: F64)
  | crossing(Box<Crossing>)  // It's large, and would set the size of each of millions of gaps.
  | gap(Span)

pub fn Job.measure(self, max_side: Length?) -> Measurement {
  // Only a sound job gets volumes, and they're those of its own site.
  claim if @is_sound() { @has_site() } else { fails withheld and withheld.has_no_gap() }
  claim if succeeds {
    @site().measure(max_side) returns _ and result == @site().measure(max_side)
  }

  // A sound job is refused just for its site's gaps, and with no limit there are none.
  claim if @is_sound() and fails withheld { withheld.lists_gaps_of(@site(), max_side) }
  claim if @has_sound_surveys() and max_side is none and fails withheld { withheld.blames_blocks() }

  // A refusal has all that's wrong, and nothing that isn't.
  claim if fails withheld {
    withheld.is_complete(self) and withheld.is_fair(self, max_side)
  }

  own = @site()
  own.measure(max_side) catch gaps {
    refusal = Withheld {
      before: gaps.before.map(span => Problem.gap(span)),
      after: gaps.after.map(span => Problem.gap(span)),
    }

    proof gaps_are_real(self, own, gaps, refusal, max_side)
    fail refusal
  }
}

// Checks everything but the limit, and returns what's to be measured.
fn Job.site(self) -> Site {
  claim succeeds == @is_sound()
  claim if succeeds { @is_made_into(result) }
  claim if fails withheld { withheld.is_complete(self) and withheld.is_fair(self, none) }

  (old_segments, new_segments) = (find_segments(@before, @kinds), find_segments(@after, @kinds))
  problems = Withheld {
    before: find_problems(@before, old_segments, @blocks),
    after: find_problems(@after, new_segments, @blocks),
    absent_kinds: @kinds.filter(
      kind => not has_kind(old_segments, kind) and not has_kind(new_segments, kind)
    ),
  }

  boundaries = boundaries_of(@blocks) catch e { fail Withheld { ..problems, faults: e.faults } }
  shared = overlaps.find(boundaries)
  proof overlaps_are_named(shared, boundaries, @blocks)
  if not shared.is_empty()
      or not problems.before.is_empty()
      or not problems.after.is_empty()
      or not problems.absent_kinds.is_empty() {
    fail Withheld { ..problems, overlaps: shared }
  }

  Site {
    before: @survey_of(@before, old_segments),
    after: @survey_of(@after, new_segments),
    boundaries,
  }
}

data BadBoundaries { faults: List<(Int, Fault)> }

fn boundaries_of(blocks: [List<Corner>]) -> List<Boundary> {
  claim succeeds == are_outlines(blocks)
  claim if succeeds {
    are_boundaries_of(result, blocks) and names_just_the_faulty([], blocks)
  }

  claim if fails BadBoundaries { faults: named } {
    not named.is_empty() and names_just_the_faulty(named, blocks)
  }

  var boundaries = List<Boundary>(), faults = List<(Int, Fault)>()
  for block, corners in blocks {
    invariant names_just_the_faulty(faults, blocks[..block])

    outline = Boundary.new(corners) catch fault {
      faults.push((block, fault))
      continue
    }

    boundaries.push(outline)
  }

  if not faults.is_empty() { fail BadBoundaries { faults } }
  boundaries
}

fn Job.survey_of(self, readings: [Reading], segments: [Segment]) -> Survey {
  proved require has_one_height_per_spot(readings)
  claim is_survey_of(result, readings, segments)

  points = survey.distinct_points(readings)
  joins = breaklines.joins(segments, points)
  Survey {
    points,
    joins,
    breaklines: if @kinds.is_empty() { none } else { breaklines.count(segments) },
  }
}

fn find_problems(
  readings: [Reading],
  segments: [Segment],
  blocks: [List<Corner>],
) -> List<Problem> {
  claim result.is_empty()
    == (has_one_height_per_spot(readings)
      and covers(readings, blocks)
      and has_no_crossing(readings, segments))
  claim names_each_conflict(result, readings) and names_each_miss(result, readings, blocks)
  claim names_each_crossing(result, readings, segments)
  claim every problem in result { problem.is_real(readings, segments, blocks, none) }

  conflicts = survey.find_conflicts(readings).map(conflict => Problem.conflict(conflict))
  spots = readings.map(reading => reading.spot)
  crossed = crossings.find(segments, spots).map(pair => Problem.crossing(Box.of(pair)))
  ground = hull.around(spots) else return conflicts + [Problem.encloses_nothing] + crossed
  conflicts + find_misses(ground, blocks) + crossed
}

fn find_misses(ground: Hull, blocks: [List<Corner>]) -> List<Problem> {
  claim result.is_empty() == every own in blocks {
    every corner in own { ground.holds(corner.spot) }
  }

  claim every problem in result {
    problem is :misses(at, corner, _)
      and blocks.get(at) is some(own)
      and own.has(corner)
      and not ground.holds(corner.spot)
  }

  claim every at, own in blocks {
    every corner in own { ground.holds(corner.spot) or names_miss(result, at, corner) }
  }

  var misses = List<Problem>()
  for block, corners in blocks {
    invariant every at in 0..block {
      every corner in blocks[at] { ground.holds(corner.spot) or names_miss(misses, at, corner) }
    }

    missed = corners.filter(corner => not ground.covers(corner.spot))
    misses.append(
      missed.map(corner => Problem.misses(block, corner, ground.distance_to(corner.spot)))
    )
  }

  misses
}
