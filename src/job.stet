// Decides whether a job's volumes can be given, and works them out if so.
import ./boundary { Boundary, Corner, Fault }
import ./breaklines { find_segments, segments_of }
import ./crossings { Crossing }
import ./geometry { Shift }
import ./hull { Hull }
import ./length { Length }
import ./overlaps { Overlap }
import ./site { Block, Gaps, Measurement, Site }
import ./spacing { Span }
import ./survey { Conflict, Reading, Survey, has_one_height_per_spot }

part proofs/blocks, proofs/moved_blocks, proofs/moved_job, proofs/named_overlaps

// `blocks` has each boundary's corners, and `kinds` has the kinds of string to follow in both
// surveys, if any.
pub data Job {
  before: List<Reading>,
  after: List<Reading>,
  blocks: List<List<Corner>>,
  kinds: List<Text> = [],
}

// Why the volumes are withheld. It has all that's wrong, so that one visit to the files can mend
// it. But gaps are only looked for if nothing else is wrong. A block is named by its position.
pub data Withheld {
  faults: List<(Int, Fault)> = [],
  overlaps: List<Overlap> = [],
  before: List<Problem>,
  after: List<Problem>,
  absent_kinds: List<Text>,
}

pub type Problem =
  | conflict(Conflict)
  | encloses_nothing
  | misses(block: Int, corner: Corner, distance: F64)
  | crossing(Box<Crossing>)  // It's large, and would set the size of each of millions of gaps.
  | gap(Span)

// A hull is convex, so if it holds a boundary's corners, it holds all of the ground inside them.
spec fn covers(readings: [Reading], blocks: [List<Corner>]) -> Bool {
  spots = readings.map(reading => reading.spot)
  hull.enclose_ground(spots) and every corners in blocks {
    every corner in corners { hull.surround(spots, corner.spot) }
  }
}

// Of any two readings that disagree, at least one is among the problems.
spec fn names_each_conflict(problems: [Problem], readings: [Reading]) -> Bool {
  every a in readings {
    every b in readings {
      if a.spot == b.spot and a.height != b.height {
        any problem in problems {
          problem is :conflict(named) and (named.later == a or named.later == b)
        }
      }
    }
  }
}

spec fn names_miss(problems: [Problem], block: Int, corner: Corner) -> Bool {
  any problem in problems {
    problem is :misses(at, named, _) and at == block and named == corner
  }
}

spec fn names_each_miss(problems: [Problem], readings: [Reading], blocks: [List<Corner>]) -> Bool {
  spots = readings.map(reading => reading.spot)
  if not hull.enclose_ground(spots) { return problems.has(:encloses_nothing) }

  every block, corners in blocks {
    every corner in corners {
      hull.surround(spots, corner.spot) or names_miss(problems, block, corner)
    }
  }
}

spec fn is_crossing_in(crossing: Crossing, readings: [Reading], kinds: [Text]) -> Bool {
  crossing.is_among(segments_of(readings, kinds), readings.map(reading => reading.spot))
}

spec fn has_no_crossing(readings: [Reading], kinds: [Text]) -> Bool {
  opaque

  claim if kinds.is_empty() { result }

  crossings.none_clash(segments_of(readings, kinds), readings.map(reading => reading.spot))
}

spec fn names_each_crossing(problems: [Problem], readings: [Reading], kinds: [Text]) -> Bool {
  opaque
  every crossing: Crossing {
    if is_crossing_in(crossing, readings, kinds) {
      any problem in problems { problem is :crossing(named) and named.value == crossing }
    }
  }
}

spec fn Problem.is_real(
  self,
  readings: [Reading],
  blocks: [List<Corner>],
  kinds: [Text],
  max_side: Length?,
) -> Bool {
  spots = readings.map(reading => reading.spot)
  match self {
    :conflict(conflict) => survey.is_conflict_in(readings, conflict)
    :encloses_nothing => not hull.enclose_ground(spots)
    :misses(block, corner, _) => blocks.get(block) is some(corners)
      and corners.has(corner)
      and not hull.surround(spots, corner.spot)
    :crossing(crossing) => is_crossing_in(crossing.value, readings, kinds)
    :gap(span) => spots.has(span.from) and spots.has(span.to) and span.is_over(max_side)
  }
}

spec fn Job.has_kind(self, kind: Str) -> Bool {
  breaklines.any_is_of_kind(segments_of(@before, @kinds), kind)
    or breaklines.any_is_of_kind(segments_of(@after, @kinds), kind)
}

spec fn Job.lacks_just(self, absent: [Text]) -> Bool {
  opaque
  every kind: Text {
    absent.has(kind) == (@kinds.has(kind) and not @has_kind(kind))
  }
}

spec fn Job.has_sound_strings(self) -> Bool {
  claim if @kinds.is_empty() { result }

  has_no_crossing(@before, @kinds)
    and has_no_crossing(@after, @kinds)
    and every kind in @kinds { @has_kind(kind) }
}

spec fn are_outlines(blocks: [List<Corner>]) -> Bool {
  opaque
  every corners in blocks { boundary.is_outline(corners) }
}

spec fn are_boundaries_of(boundaries: [Boundary], blocks: [List<Corner>]) -> Bool {
  opaque
  boundaries.size == blocks.size
    and every at in 0..blocks.size { boundaries[at].spots == boundary.spots_around(blocks[at]) }
}

spec fn names_just_the_faulty(faults: [(Int, Fault)], blocks: [List<Corner>]) -> Bool {
  opaque
  (every fault in faults {
    0 <= fault.0 < blocks.size and not boundary.is_outline(blocks[fault.0])
  })
    and every at in 0..blocks.size {
      boundary.is_outline(blocks[at]) or any fault in faults { fault.0 == at }
    }
}

spec fn share_ground(one: [Corner], other: [Corner]) -> Bool {
  opaque
  overlaps.share_ground(boundary.spots_around(one), boundary.spots_around(other))
}

spec fn are_apart(blocks: [List<Corner>]) -> Bool {
  opaque

  claim if blocks.size == 1 { result }

  every i in 0..blocks.size {
    every j in i + 1..blocks.size { not share_ground(blocks[i], blocks[j]) }
  }
}

spec fn names_just_the_overlaps(named: [Overlap], blocks: [List<Corner>]) -> Bool {
  opaque
  every i: Int {
    every j: Int {
      overlaps.has_pair(named, i, j)
        == (0 <= i < j < blocks.size and share_ground(blocks[i], blocks[j]))
    }
  }
}

spec fn blocks_move_to(blocks: [List<Corner>], moved: [List<Corner>], shift: Shift) -> Bool {
  moved.size == blocks.size
    and every at in 0..blocks.size { boundary.corners_move_to(blocks[at], moved[at], shift) }
}

// Nothing withholds the volumes, unless a limit does.
spec fn Job.is_sound(self) -> Bool {
  has_one_height_per_spot(@before)
    and has_one_height_per_spot(@after)
    and covers(@before, @blocks)
    and covers(@after, @blocks)
    and are_outlines(@blocks)
    and are_apart(@blocks)
    and @has_sound_strings()
}

spec fn Job.has_site(self) -> Bool {
  @is_sound() and boundaries_of(@blocks) returns outlines and @site(outlines) returns _
}

pub fn Job.measure(self, max_side: Length?) -> Measurement {
  claim if succeeds {
    has_one_height_per_spot(@before) and has_one_height_per_spot(@after)
  }

  claim if succeeds { covers(@before, @blocks) and covers(@after, @blocks) }
  claim if succeeds { @has_sound_strings() }
  claim if succeeds { are_outlines(@blocks) and are_apart(@blocks) }

  // With no limit, good surveys are only ever refused for a fault in a boundary, or an overlap.
  claim if max_side is none
      and has_one_height_per_spot(@before)
      and has_one_height_per_spot(@after)
      and covers(@before, @blocks)
      and covers(@after, @blocks)
      and @has_sound_strings() {
    succeeds or fails Withheld { faults: [_, ..], .. } or fails Withheld { overlaps: [_, ..], .. }
  }

  // If nothing else is wrong, then it's refused just for its site's gaps, and names all of them.
  claim if @is_sound() { @has_site() }
  claim if @is_sound() and fails { @site(boundaries_of(@blocks)).is_refused(max_side) }
  claim if @is_sound() and fails Withheld { before, after, .. } {
    @site(boundaries_of(@blocks)).measure(max_side) fails gaps
      and before == gaps.before.map(span => Problem.gap(span))
      and after == gaps.after.map(span => Problem.gap(span))
  }

  // Otherwise it's refused, and no gap is named.
  claim if not @is_sound() {
    fails Withheld { before, after, .. }
      and every problem in before + after { problem is not :gap(_) }
  }

  // A refusal has all that's wrong with each survey, whatever else is wrong.
  claim if fails Withheld { before, after, .. } {
    names_each_conflict(before, @before)
      and names_each_conflict(after, @after)
      and names_each_miss(before, @before, @blocks)
      and names_each_miss(after, @after, @blocks)
  }

  claim if fails Withheld { before, after, .. } {
    names_each_crossing(before, @before, @kinds) and names_each_crossing(after, @after, @kinds)
  }

  claim if fails Withheld { absent_kinds: named, .. } { @lacks_just(named) }

  // It names just the boundaries that have a fault, or if none has, just the pairs that overlap.
  claim if fails Withheld { faults, overlaps: named, .. } {
    names_just_the_faulty(faults, @blocks)
      and if faults.is_empty() { names_just_the_overlaps(named, @blocks) } else { named.is_empty() }
  }

  // Neither survey is blamed for a problem that it doesn't have.
  claim if fails Withheld { before, after, .. } {
    (every problem in before { problem.is_real(@before, @blocks, @kinds, max_side) })
      and every problem in after { problem.is_real(@after, @blocks, @kinds, max_side) }
  }

  // What's measured is this job's own points, inside its own boundaries.
  claim if succeeds { @site(boundaries_of(@blocks)).measure(max_side) returns _ }
  claim if succeeds { result == @site(boundaries_of(@blocks)).measure(max_side) }
  claim if fails Withheld { faults: [_, ..], .. } { boundaries_of(@blocks) fails _ }

  problems = Withheld {
    before: find_problems(@before, @blocks, @kinds),
    after: find_problems(@after, @blocks, @kinds),
    absent_kinds: @absent_kinds(),
  }

  outlines = boundaries_of(@blocks) catch e { fail Withheld { ..problems, faults: e.faults } }
  shared = overlaps.find(outlines)
  proof overlaps_are_named(shared, outlines, @blocks)
  if not shared.is_empty()
      or not problems.before.is_empty()
      or not problems.after.is_empty()
      or not problems.absent_kinds.is_empty() {
    fail Withheld { ..problems, overlaps: shared }
  }

  @site(outlines).measure(max_side) catch gaps {
    fail Withheld {
      ..problems,
      before: gaps.before.map(span => Problem.gap(span)),
      after: gaps.after.map(span => Problem.gap(span)),
    }
  }
}

data BadBoundaries { faults: List<(Int, Fault)> }

fn boundaries_of(blocks: [List<Corner>]) -> List<Boundary> {
  claim succeeds == are_outlines(blocks)
  claim if succeeds {
    are_boundaries_of(result, blocks) and names_just_the_faulty([], blocks)
  }

  claim if fails BadBoundaries { faults: named } {
    not named.is_empty() and names_just_the_faulty(named, blocks)
  }

  var boundaries = List<Boundary>(), faults = List<(Int, Fault)>()
  for block, corners in blocks {
    invariant names_just_the_faulty(faults, blocks[..block])

    outline = Boundary.new(corners) catch fault {
      faults.push((block, fault))
      continue
    }

    boundaries.push(outline)
  }

  if not faults.is_empty() { fail BadBoundaries { faults } }
  boundaries
}

fn Job.site(self, take boundaries: List<Boundary>) -> Site {
  proved require has_one_height_per_spot(@before), has_one_height_per_spot(@after)
  claim survey.are_points_of(result.before.points, @before)
    and survey.are_points_of(result.after.points, @after)
  claim has_joins_of(result.before, @before, @kinds) and has_joins_of(result.after, @after, @kinds)
  claim result.boundaries == old boundaries

  Site { before: survey_of(@before, @kinds), after: survey_of(@after, @kinds), boundaries }
}

spec fn has_joins_of(made: Survey, readings: [Reading], kinds: [Text]) -> Bool {
  breaklines.are_joins_of(made.joins, segments_of(readings, kinds), made.points)
}

fn survey_of(readings: [Reading], kinds: [Text]) -> Survey {
  proved require has_one_height_per_spot(readings)
  claim survey.are_points_of(result.points, readings) and has_joins_of(result, readings, kinds)

  points = survey.distinct_points(readings)
  joins = breaklines.joins(find_segments(readings, kinds), points)
  Survey { points, joins }
}

// The kinds that neither survey has a breakline of.
fn Job.absent_kinds(self) -> List<Text> {
  claim @lacks_just(result)
  claim result.is_empty() == every kind in @kinds { @has_kind(kind) }

  (before, after) = (find_segments(@before, @kinds), find_segments(@after, @kinds))
  @kinds.filter(
    kind => not breaklines.has_kind(before, kind) and not breaklines.has_kind(after, kind)
  )
}

// How many breaklines there are before and after, or none if no strings are followed.
pub fn Job.breakline_counts(self) -> (Int, Int)? {
  if @kinds.is_empty() { return none }

  (before, after) = (find_segments(@before, @kinds), find_segments(@after, @kinds))
  (breaklines.count(before), breaklines.count(after))
}

fn find_problems(readings: [Reading], blocks: [List<Corner>], kinds: [Text]) -> List<Problem> {
  claim result.is_empty()
    == (has_one_height_per_spot(readings)
      and covers(readings, blocks)
      and has_no_crossing(readings, kinds))
  claim names_each_conflict(result, readings) and names_each_miss(result, readings, blocks)
  claim names_each_crossing(result, readings, kinds)
  claim every problem in result { problem.is_real(readings, blocks, kinds, none) }

  conflicts = survey.find_conflicts(readings).map(conflict => Problem.conflict(conflict))
  spots = readings.map(reading => reading.spot)
  crossed = crossings.find(find_segments(readings, kinds), spots)
    .map(pair => Problem.crossing(Box.of(pair)))
  ground = hull.around(spots) else return conflicts + [Problem.encloses_nothing] + crossed
  conflicts + find_misses(ground, blocks) + crossed
}

fn find_misses(ground: Hull, blocks: [List<Corner>]) -> List<Problem> {
  claim result.is_empty() == every own in blocks {
    every corner in own { ground.holds(corner.spot) }
  }

  claim every problem in result {
    problem is :misses(at, corner, _)
      and blocks.get(at) is some(own)
      and own.has(corner)
      and not ground.holds(corner.spot)
  }

  claim every at, own in blocks {
    every corner in own { ground.holds(corner.spot) or names_miss(result, at, corner) }
  }

  var misses = List<Problem>()
  for block, corners in blocks {
    invariant every at in 0..block {
      every corner in blocks[at] { ground.holds(corner.spot) or names_miss(misses, at, corner) }
    }

    missed = corners.filter(corner => not ground.covers(corner.spot))
    misses.append(
      missed.map(corner => Problem.misses(block, corner, ground.distance_to(corner.spot)))
    )
  }

  misses
}

// Either both jobs are refused, or each one's cut is the other's fill, and each survey keeps its
// longest side.
pub proof fn swapping_the_surveys_swaps_the_totals(job: Job, swapped: Job, max_side: Length?) {
  require swapped == Job { ..job, before: job.after, after: job.before }
  claim if job.measure(max_side) returns forward {
    if swapped.measure(max_side) returns backward {
      backward.volumes.cut == forward.volumes.fill
        and backward.volumes.fill == forward.volumes.cut
        and backward.before.squared_longest_side == forward.after.squared_longest_side
        and backward.after.squared_longest_side == forward.before.squared_longest_side
    }
  }

  claim if job.measure(max_side) returns _ { not swapped.measure(max_side) fails _ }

  if job.measure(max_side) returns _
      and (swapped.measure(max_side) returns _ or swapped.measure(max_side) fails _) {
    spec outlines = boundaries_of(job.blocks)
    site.swapping_swaps_the_totals(job.site(outlines), swapped.site(outlines), max_side)
  }
}

// Either both jobs are refused, or they have the same totals and longest sides. The surveys' lines
// may be in any order that makes the same segments, so with a shift of zero, this says that their
// order doesn't otherwise matter.
pub proof fn moving_the_job_changes_nothing(job: Job, moved: Job, shift: Shift, max_side: Length?) {
  require moved.kinds == job.kinds
  require breaklines.survey_moves_to(job.before, moved.before, job.kinds, shift)
  require breaklines.survey_moves_to(job.after, moved.after, job.kinds, shift)
  require blocks_move_to(job.blocks, moved.blocks, shift)
  claim if job.measure(max_side) returns here {
    if moved.measure(max_side) returns there { there.has_figures_of(here) }
  }

  claim if job.measure(max_side) returns _ { not moved.measure(max_side) fails _ }

  // Each check gives both jobs the same verdict, and then one's site is the other's, moved.
  soundness_moves(job, moved, shift)
  if job.has_site() and moved.has_site() {
    spec here = job.site(boundaries_of(job.blocks))
    spec there = moved.site(boundaries_of(moved.blocks))
    boundaries_move(job.blocks, moved.blocks, here.boundaries, there.boundaries, shift)
    survey_moves(here.before, there.before, job.before, moved.before, job.kinds, shift)
    survey_moves(here.after, there.after, job.after, moved.after, job.kinds, shift)
    site.moving_changes_nothing(here, there, shift, max_side)
  }
}

pub proof fn a_limit_that_passes_changes_nothing(job: Job, max_side: Length?) {
  claim if job.measure(max_side) returns limited {
    if job.measure(none) returns free { limited.has_figures_of(free) }
  }

  claim if job.measure(max_side) returns _ { not job.measure(none) fails _ }

  if job.measure(max_side) returns _ {
    site.a_limit_that_passes_changes_nothing(job.site(boundaries_of(job.blocks)), max_side)
  }
}

// It's enough that the surveys have the same measurements and segments, whatever the order of their
// lines.
pub proof fn unchanged_ground_has_no_cut_or_fill(job: Job, max_side: Length?) {
  spec in_place = Shift { x: 0, y: 0, height: 0 }

  require survey.readings_move_to(job.before, job.after, in_place)
  require breaklines.segments_move_to(
    segments_of(job.before, job.kinds),
    segments_of(job.after, job.kinds),
    in_place,
  )

  claim if job.measure(max_side) returns found {
    found.volumes.cut.is_zero() and found.volumes.fill.is_zero()
  }

  if job.measure(max_side) returns _ {
    spec own = job.site(boundaries_of(job.blocks))
    survey_moves(own.before, own.after, job.before, job.after, job.kinds, in_place)
    site.unchanged_ground_has_no_cut_or_fill(own, max_side)
  }
}

pub proof fn no_triangle_cuts_across_a_breakline(job: Job, max_side: Length?) {
  spec (before, after) = (segments_of(job.before, job.kinds), segments_of(job.after, job.kinds))
  claim if job.measure(max_side) returns found {
    job.site(boundaries_of(job.blocks)).gives_along(found.blocks, before, after)
  }

  if job.measure(max_side) returns _ {
    site.volumes_follow_the_segments(job.site(boundaries_of(job.blocks)), before, after, max_side)
  }
}

// A block of a job that gets its volumes isn't refused alone, and has the same figures then.
pub proof fn a_block_is_measured_as_if_alone(job: Job, alone: Job, at: Int, max_side: Length?) {
  require 0 <= at < job.blocks.size, alone == Job { ..job, blocks: [job.blocks[at]] }
  claim if job.measure(max_side) returns whole {
    if alone.measure(max_side) returns own {
      own.blocks == [whole.blocks[at]] and own.volumes == whole.blocks[at].volumes
    }
  }

  claim if job.measure(max_side) returns _ { not alone.measure(max_side) fails _ }

  chosen_blocks_keep_their_figures(job, alone, max_side)
  if job.measure(max_side) returns _ and alone.measure(max_side) returns own {
    own.volumes.cut.equals_by_value(own.blocks[0].volumes.cut)
    own.volumes.fill.equals_by_value(own.blocks[0].volumes.fill)
  }
}

// Either both jobs are refused, or they have the same totals.
pub proof fn the_order_of_the_blocks_changes_nothing(job: Job, reordered: Job, max_side: Length?) {
  require reordered == Job { ..job, blocks: reordered.blocks }
  require is_permutation(job.blocks, reordered.blocks)
  claim if job.measure(max_side) returns one {
    if reordered.measure(max_side) returns other { other.volumes == one.volumes }
  }

  claim if job.measure(max_side) returns _ { not reordered.measure(max_side) fails _ }

  reordered_blocks_stay_apart(job.blocks, reordered.blocks)
  chosen_blocks_keep_their_figures(job, reordered, max_side)
  if job.measure(max_side) returns one and reordered.measure(max_side) returns other {
    reordered_totals_agree(job.blocks, one, reordered.blocks, other)
  }
}
