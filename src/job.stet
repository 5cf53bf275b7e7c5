// Decides whether a job's volumes can be given, and works them out if so.
import ./boundary { Boundary }
import ./breaklines { find_segments }
import ./crossings { Crossing }
import ./geometry { Shift }
import ./hull
import ./length { Length }
import ./point_file { Corner, Reading }
import ./site { Gaps, Measurement, Site }
import ./spacing { Span }
import ./survey { Conflict, Survey, has_one_height_per_spot }

// `kinds` has the kinds of string to follow in both surveys, if any.
pub data Job {
  before: List<Reading>,
  after: List<Reading>,
  corners: List<Corner>,
  kinds: List<Text> = [],
}

// Why the volumes are withheld. It has all that's wrong, so that one visit to the files can mend
// it. But gaps are only looked for if nothing else is wrong.
pub data Withheld {
  boundary: boundary.Fault?,
  before: List<Problem>,
  after: List<Problem>,
  absent_kinds: List<Text>,
}

pub type Problem =
  | conflict(Conflict)
  | encloses_nothing
  | misses(corner: Corner, distance: F64)
  | crossing(Crossing)
  | gap(Span)

// A hull is convex, so if it holds a boundary's corners, it holds all of the ground inside them.
spec fn covers(readings: [Reading], corners: [Corner]) -> Bool {
  spots = readings.map(reading => reading.spot)
  hull.enclose_ground(spots) and every corner in corners { hull.surround(spots, corner.spot) }
}

// Of any two readings that disagree, at least one is among the problems.
spec fn names_each_conflict(problems: [Problem], readings: [Reading]) -> Bool {
  every a in readings {
    every b in readings {
      if a.spot == b.spot and a.height != b.height {
        any problem in problems {
          problem is :conflict(named) and (named.later == a or named.later == b)
        }
      }
    }
  }
}

spec fn names_each_miss(problems: [Problem], readings: [Reading], corners: [Corner]) -> Bool {
  spots = readings.map(reading => reading.spot)
  if not hull.enclose_ground(spots) { return problems.has(:encloses_nothing) }

  every corner in corners {
    hull.surround(spots, corner.spot)
      or any problem in problems { problem is :misses(named, _) and named == corner }
  }
}

spec fn Problem.is_real(self, readings: [Reading], corners: [Corner], max_side: Length?) -> Bool {
  spots = readings.map(reading => reading.spot)
  match self {
    :conflict(conflict) => survey.is_conflict_in(readings, conflict)
    :encloses_nothing => not hull.enclose_ground(spots)
    :misses(corner, _) => corners.has(corner) and not hull.surround(spots, corner.spot)
    :crossing(crossing) => readings.has(crossing.first.from) and readings.has(crossing.second.from)
    :gap(span) => spots.has(span.from) and spots.has(span.to) and span.is_over(max_side)
  }
}

// Nothing withholds the volumes, unless a limit does.
spec fn Job.is_sound(self) -> Bool {
  has_one_height_per_spot(@before)
    and has_one_height_per_spot(@after)
    and covers(@before, @corners)
    and covers(@after, @corners)
    and boundary.is_outline(@corners)
}

spec fn Job.has_site(self) -> Bool {
  @is_sound() and Boundary.new(@corners) returns outline and @site(outline) returns _
}

pub fn Job.measure(self, max_side: Length?) -> Measurement {
  claim if succeeds {
    has_one_height_per_spot(@before) and has_one_height_per_spot(@after)
  }

  claim if succeeds { covers(@before, @corners) and covers(@after, @corners) }

  // With no limit, good surveys are only ever refused for a fault in the boundary itself.
  claim if max_side is none
      and has_one_height_per_spot(@before)
      and has_one_height_per_spot(@after)
      and covers(@before, @corners)
      and covers(@after, @corners) {
    succeeds or fails Withheld { boundary: some(_), .. }
  }

  // If nothing else is wrong, then it's refused just for its site's gaps, and names all of them.
  claim if @is_sound() { @has_site() }
  claim if @is_sound() and fails Withheld { before, after, .. } {
    @site(Boundary.new(@corners)).measure(max_side) fails gaps
      and before == gaps.before.map(span => Problem.gap(span))
      and after == gaps.after.map(span => Problem.gap(span))
  }

  // Otherwise it's refused, and no gap is named.
  claim if not @is_sound() {
    fails Withheld { before, after, .. }
      and every problem in before + after { problem is not :gap(_) }
  }

  // A refusal has all that's wrong with each survey, whatever else is wrong.
  claim if fails Withheld { before, after, .. } {
    names_each_conflict(before, @before)
      and names_each_conflict(after, @after)
      and names_each_miss(before, @before, @corners)
      and names_each_miss(after, @after, @corners)
  }

  // Neither survey is blamed for a problem that it doesn't have.
  claim if fails Withheld { before, after, .. } {
    (every problem in before { problem.is_real(@before, @corners, max_side) })
      and every problem in after { problem.is_real(@after, @corners, max_side) }
  }

  // What's measured is this job's own points, inside its own boundary.
  claim if succeeds { result == @site(Boundary.new(@corners)).measure(max_side) }
  claim if fails Withheld { boundary: some(_), .. } { Boundary.new(@corners) fails _ }

  before_problems = find_problems(@before, @corners, @kinds)
  after_problems = find_problems(@after, @corners, @kinds)
  absent_kinds = @absent_kinds()
  outline = Boundary.new(@corners) catch fault {
    fail Withheld { boundary: fault, before: before_problems, after: after_problems, absent_kinds }
  }

  if not before_problems.is_empty()
      or not after_problems.is_empty()
      or not absent_kinds.is_empty() {
    fail Withheld { boundary: none, before: before_problems, after: after_problems, absent_kinds }
  }

  @site(outline).measure(max_side) catch gaps {
    fail Withheld {
      boundary: none,
      before: gaps.before.map(span => Problem.gap(span)),
      after: gaps.after.map(span => Problem.gap(span)),
      absent_kinds,
    }
  }
}

fn Job.site(self, take boundary: Boundary) -> Site {
  proved require has_one_height_per_spot(@before), has_one_height_per_spot(@after)
  claim survey.are_points_of(result.before.points, @before)
    and survey.are_points_of(result.after.points, @after)
  claim result.boundary == old boundary

  Site { before: survey_of(@before, @kinds), after: survey_of(@after, @kinds), boundary }
}

fn survey_of(readings: [Reading], kinds: [Text]) -> Survey {
  proved require has_one_height_per_spot(readings)

  points = survey.distinct_points(readings)
  joins = breaklines.joins(find_segments(readings, kinds), points)
  Survey { points, joins }
}

// The kinds that neither survey has a breakline of.
fn Job.absent_kinds(self) -> List<Text> {
  (before, after) = (find_segments(@before, @kinds), find_segments(@after, @kinds))
  @kinds.filter(
    kind => not breaklines.has_kind(before, kind) and not breaklines.has_kind(after, kind)
  )
}

// How many breaklines there are before and after, or none if no strings are followed.
pub fn Job.breakline_counts(self) -> (Int, Int)? {
  if @kinds.is_empty() { return none }

  (before, after) = (find_segments(@before, @kinds), find_segments(@after, @kinds))
  (breaklines.count(before), breaklines.count(after))
}

fn find_problems(readings: [Reading], corners: [Corner], kinds: [Text]) -> List<Problem> {
  claim result.is_empty() == (has_one_height_per_spot(readings) and covers(readings, corners))
  claim names_each_conflict(result, readings) and names_each_miss(result, readings, corners)
  claim every problem in result { problem.is_real(readings, corners, none) }

  conflicts = survey.find_conflicts(readings).map(conflict => Problem.conflict(conflict))
  spots = readings.map(reading => reading.spot)
  crossed =
    crossings.find(find_segments(readings, kinds), spots).map(pair => Problem.crossing(pair))
  ground = hull.around(spots) else return conflicts + [Problem.encloses_nothing] + crossed
  missed = corners.filter(corner => not ground.covers(corner.spot))
  conflicts
    + missed.map(corner => Problem.misses(corner, ground.distance_to(corner.spot)))
    + crossed
}

// Either both jobs are refused, or each one's cut is the other's fill, and each survey keeps its
// longest side.
pub proof fn swapping_the_surveys_swaps_the_totals(job: Job, swapped: Job, max_side: Length?) {
  require swapped == Job { before: job.after, after: job.before, corners: job.corners }
  claim if job.measure(max_side) returns forward {
    if swapped.measure(max_side) returns backward {
      backward.volumes.cut == forward.volumes.fill
        and backward.volumes.fill == forward.volumes.cut
        and backward.before.squared_longest_side == forward.after.squared_longest_side
        and backward.after.squared_longest_side == forward.before.squared_longest_side
    }
  }

  claim if job.measure(max_side) returns _ { not swapped.measure(max_side) fails _ }

  if job.measure(max_side) returns _
      and (swapped.measure(max_side) returns _ or swapped.measure(max_side) fails _) {
    spec outline = Boundary.new(job.corners)
    site.swapping_swaps_the_totals(job.site(outline), swapped.site(outline), max_side)
  }
}

// Either both jobs are refused, or they have the same totals and longest sides. The surveys' lines
// may be in any order, so with a shift of zero, this says that their order doesn't matter.
pub proof fn moving_the_job_changes_nothing(job: Job, moved: Job, shift: Shift, max_side: Length?) {
  require survey.readings_move_to(job.before, moved.before, shift)
  require survey.readings_move_to(job.after, moved.after, shift)
  require boundary.corners_move_to(job.corners, moved.corners, shift)
  claim if job.measure(max_side) returns here {
    if moved.measure(max_side) returns there { there.has_figures_of(here) }
  }

  claim if job.measure(max_side) returns _ { not moved.measure(max_side) fails _ }

  // Each check gives both jobs the same verdict, and then one's site is the other's, moved.
  soundness_moves(job, moved, shift)
  if job.has_site() and moved.has_site() {
    spec here = job.site(Boundary.new(job.corners))
    spec there = moved.site(Boundary.new(moved.corners))
    boundary.outlines_move(job.corners, moved.corners, shift)
    survey.distinct_points_move(
      job.before, moved.before, shift, here.before.points, there.before.points,
    )
    survey.distinct_points_move(
      job.after, moved.after, shift, here.after.points, there.after.points,
    )
    site.moving_changes_nothing(here, there, shift, max_side)
  }
}

proof fn soundness_moves(job: Job, moved: Job, shift: Shift) {
  require survey.readings_move_to(job.before, moved.before, shift)
  require survey.readings_move_to(job.after, moved.after, shift)
  require boundary.corners_move_to(job.corners, moved.corners, shift)
  claim if job.is_sound() { moved.is_sound() }

  // Neither survey gains a conflict.
  survey.conflicts_move(job.before, moved.before, shift)
  survey.conflicts_move(job.after, moved.after, shift)

  // The outline stays simple, and both surveys still cover it.
  boundary.outlines_move(job.corners, moved.corners, shift)
  cover_moves(job.before, job.corners, moved.before, moved.corners, shift)
  cover_moves(job.after, job.corners, moved.after, moved.corners, shift)
}

proof fn cover_moves(
  readings: [Reading],
  corners: [Corner],
  moved: [Reading],
  moved_corners: [Corner],
  shift: Shift,
) {
  require survey.readings_move_to(readings, moved, shift)
  require boundary.corners_move_to(corners, moved_corners, shift)
  claim if covers(readings, corners) { covers(moved, moved_corners) }

  hull.ground_moves(
    readings.map(reading => reading.spot),
    moved.map(reading => reading.spot),
    shift,
  )
}

pub proof fn a_limit_that_passes_changes_nothing(job: Job, max_side: Length?) {
  claim if job.measure(max_side) returns limited {
    if job.measure(none) returns free { limited.has_figures_of(free) }
  }

  claim if job.measure(max_side) returns _ { not job.measure(none) fails _ }

  if job.measure(max_side) returns _ {
    site.a_limit_that_passes_changes_nothing(job.site(Boundary.new(job.corners)), max_side)
  }
}

// It's enough that the surveys have the same measurements, whatever the order of their lines.
pub proof fn unchanged_ground_has_no_cut_or_fill(job: Job, max_side: Length?) {
  require survey.readings_move_to(job.before, job.after, Shift { x: 0, y: 0, height: 0 })
  claim if job.measure(max_side) returns found {
    found.volumes.cut.is_zero() and found.volumes.fill.is_zero()
  }

  if job.measure(max_side) returns _ {
    spec own = job.site(Boundary.new(job.corners))
    survey.distinct_points_move(
      job.before,
      job.after,
      Shift { x: 0, y: 0, height: 0 },
      own.before.points,
      own.after.points,
    )
    prove own.before == own.after
  }
}
