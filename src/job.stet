// Decides whether a job's volumes can be given, and works them out if so.
import ./boundary { Boundary, Corner, Fault }
import ./breaklines { find_segments, segments_of }
import ./crossings { Crossing }
import ./geometry { Shift }
import ./hull { Hull }
import ./length { Length }
import ./overlaps { Overlap }
import ./site { Block, Gaps, Measurement, Site }
import ./spacing { Span }
import ./survey { Conflict, Reading, Survey, has_one_height_per_spot }

part job_terms, job_guarantees
part proofs/blocks, proofs/moved_blocks, proofs/moved_job, proofs/named_overlaps

// `blocks` has each boundary's corners, and `kinds` has the kinds of string to follow in both
// surveys, if any.
pub data Job {
  before: List<Reading>,
  after: List<Reading>,
  blocks: List<List<Corner>>,
  kinds: List<Text> = [],
}

// Why the volumes are withheld. It has all that's wrong, so that one visit to the files can mend
// it. But gaps are only looked for if nothing else is wrong. A block is named by its position.
pub data Withheld {
  faults: List<(Int, Fault)> = [],
  overlaps: List<Overlap> = [],
  before: List<Problem>,
  after: List<Problem>,
  absent_kinds: List<Text>,
}

pub type Problem =
  | conflict(Conflict)
  | encloses_nothing
  | misses(block: Int, corner: Corner, distance: F64)
  | crossing(Box<Crossing>)  // It's large, and would set the size of each of millions of gaps.
  | gap(Span)

pub fn Job.measure(self, max_side: Length?) -> Measurement {
  claim if succeeds {
    has_one_height_per_spot(@before) and has_one_height_per_spot(@after)
  }

  claim if succeeds { covers(@before, @blocks) and covers(@after, @blocks) }
  claim if succeeds { @has_sound_strings() }
  claim if succeeds { are_outlines(@blocks) and are_apart(@blocks) }

  // With no limit, good surveys are only ever refused for a fault in a boundary, or an overlap.
  claim if max_side is none
      and has_one_height_per_spot(@before)
      and has_one_height_per_spot(@after)
      and covers(@before, @blocks)
      and covers(@after, @blocks)
      and @has_sound_strings() {
    succeeds or fails Withheld { faults: [_, ..], .. } or fails Withheld { overlaps: [_, ..], .. }
  }

  // If nothing else is wrong, then it's refused just for its site's gaps, and names all of them.
  claim if @is_sound() { @has_site() }
  claim if @is_sound() and fails { @site(boundaries_of(@blocks)).is_refused(max_side) }
  claim if @is_sound() and fails Withheld { before, after, .. } {
    @site(boundaries_of(@blocks)).measure(max_side) fails gaps
      and before == gaps.before.map(span => Problem.gap(span))
      and after == gaps.after.map(span => Problem.gap(span))
  }

  // Otherwise it's refused, and no gap is named.
  claim if not @is_sound() {
    fails Withheld { before, after, .. }
      and every problem in before + after { problem is not :gap(_) }
  }

  // A refusal has all that's wrong with each survey, whatever else is wrong.
  claim if fails Withheld { before, after, .. } {
    names_each_conflict(before, @before)
      and names_each_conflict(after, @after)
      and names_each_miss(before, @before, @blocks)
      and names_each_miss(after, @after, @blocks)
  }

  claim if fails Withheld { before, after, .. } {
    names_each_crossing(before, @before, @kinds) and names_each_crossing(after, @after, @kinds)
  }

  claim if fails Withheld { absent_kinds: named, .. } { @lacks_just(named) }

  // It names just the boundaries that have a fault, or if none has, just the pairs that overlap.
  claim if fails Withheld { faults, overlaps: named, .. } {
    names_just_the_faulty(faults, @blocks)
      and if faults.is_empty() { names_just_the_overlaps(named, @blocks) } else { named.is_empty() }
  }

  // Neither survey is blamed for a problem that it doesn't have.
  claim if fails Withheld { before, after, .. } {
    (every problem in before { problem.is_real(@before, @blocks, @kinds, max_side) })
      and every problem in after { problem.is_real(@after, @blocks, @kinds, max_side) }
  }

  // What's measured is this job's own points, inside its own boundaries.
  claim if succeeds { @site(boundaries_of(@blocks)).measure(max_side) returns _ }
  claim if succeeds { result == @site(boundaries_of(@blocks)).measure(max_side) }
  claim if fails Withheld { faults: [_, ..], .. } { boundaries_of(@blocks) fails _ }

  problems = Withheld {
    before: find_problems(@before, @blocks, @kinds),
    after: find_problems(@after, @blocks, @kinds),
    absent_kinds: @absent_kinds(),
  }

  outlines = boundaries_of(@blocks) catch e { fail Withheld { ..problems, faults: e.faults } }
  shared = overlaps.find(outlines)
  proof overlaps_are_named(shared, outlines, @blocks)
  if not shared.is_empty()
      or not problems.before.is_empty()
      or not problems.after.is_empty()
      or not problems.absent_kinds.is_empty() {
    fail Withheld { ..problems, overlaps: shared }
  }

  @site(outlines).measure(max_side) catch gaps {
    fail Withheld {
      ..problems,
      before: gaps.before.map(span => Problem.gap(span)),
      after: gaps.after.map(span => Problem.gap(span)),
    }
  }
}

data BadBoundaries { faults: List<(Int, Fault)> }

fn boundaries_of(blocks: [List<Corner>]) -> List<Boundary> {
  claim succeeds == are_outlines(blocks)
  claim if succeeds {
    are_boundaries_of(result, blocks) and names_just_the_faulty([], blocks)
  }

  claim if fails BadBoundaries { faults: named } {
    not named.is_empty() and names_just_the_faulty(named, blocks)
  }

  var boundaries = List<Boundary>(), faults = List<(Int, Fault)>()
  for block, corners in blocks {
    invariant names_just_the_faulty(faults, blocks[..block])

    outline = Boundary.new(corners) catch fault {
      faults.push((block, fault))
      continue
    }

    boundaries.push(outline)
  }

  if not faults.is_empty() { fail BadBoundaries { faults } }
  boundaries
}

fn Job.site(self, take boundaries: List<Boundary>) -> Site {
  proved require has_one_height_per_spot(@before), has_one_height_per_spot(@after)
  claim survey.are_points_of(result.before.points, @before)
    and survey.are_points_of(result.after.points, @after)
  claim has_joins_of(result.before, @before, @kinds) and has_joins_of(result.after, @after, @kinds)
  claim result.boundaries == old boundaries

  Site { before: survey_of(@before, @kinds), after: survey_of(@after, @kinds), boundaries }
}

fn survey_of(readings: [Reading], kinds: [Text]) -> Survey {
  proved require has_one_height_per_spot(readings)
  claim survey.are_points_of(result.points, readings) and has_joins_of(result, readings, kinds)

  points = survey.distinct_points(readings)
  joins = breaklines.joins(find_segments(readings, kinds), points)
  Survey { points, joins }
}

// The kinds that neither survey has a breakline of.
fn Job.absent_kinds(self) -> List<Text> {
  claim @lacks_just(result)
  claim result.is_empty() == every kind in @kinds { @has_kind(kind) }

  (before, after) = (find_segments(@before, @kinds), find_segments(@after, @kinds))
  @kinds.filter(
    kind => not breaklines.has_kind(before, kind) and not breaklines.has_kind(after, kind)
  )
}

// How many breaklines there are before and after, or none if no strings are followed.
pub fn Job.breakline_counts(self) -> (Int, Int)? {
  if @kinds.is_empty() { return none }

  (before, after) = (find_segments(@before, @kinds), find_segments(@after, @kinds))
  (breaklines.count(before), breaklines.count(after))
}

fn find_problems(readings: [Reading], blocks: [List<Corner>], kinds: [Text]) -> List<Problem> {
  claim result.is_empty()
    == (has_one_height_per_spot(readings)
      and covers(readings, blocks)
      and has_no_crossing(readings, kinds))
  claim names_each_conflict(result, readings) and names_each_miss(result, readings, blocks)
  claim names_each_crossing(result, readings, kinds)
  claim every problem in result { problem.is_real(readings, blocks, kinds, none) }

  conflicts = survey.find_conflicts(readings).map(conflict => Problem.conflict(conflict))
  spots = readings.map(reading => reading.spot)
  crossed = crossings.find(find_segments(readings, kinds), spots)
    .map(pair => Problem.crossing(Box.of(pair)))
  ground = hull.around(spots) else return conflicts + [Problem.encloses_nothing] + crossed
  conflicts + find_misses(ground, blocks) + crossed
}

fn find_misses(ground: Hull, blocks: [List<Corner>]) -> List<Problem> {
  claim result.is_empty() == every own in blocks {
    every corner in own { ground.holds(corner.spot) }
  }

  claim every problem in result {
    problem is :misses(at, corner, _)
      and blocks.get(at) is some(own)
      and own.has(corner)
      and not ground.holds(corner.spot)
  }

  claim every at, own in blocks {
    every corner in own { ground.holds(corner.spot) or names_miss(result, at, corner) }
  }

  var misses = List<Problem>()
  for block, corners in blocks {
    invariant every at in 0..block {
      every corner in blocks[at] { ground.holds(corner.spot) or names_miss(misses, at, corner) }
    }

    missed = corners.filter(corner => not ground.covers(corner.spot))
    misses.append(
      missed.map(corner => Problem.misses(block, corner, ground.distance_to(corner.spot)))
    )
  }

  misses
}
