// Decides whether a job's volumes can be given, and works them out if so.
import ./boundary { Boundary }
import ./hull
import ./point_file { Corner, Reading }
import ./site { Measurement, Site }
import ./survey { Conflict, has_one_height_per_spot }

pub data Job { before: List<Reading>, after: List<Reading>, corners: List<Corner> }

// Why the volumes are withheld. It has all that's wrong, so that one visit to the files can mend
// it.
pub data Withheld { boundary: boundary.Fault?, before: List<Problem>, after: List<Problem> }

pub type Problem = conflict(Conflict) | encloses_nothing | misses(corner: Corner, distance: F64)

// A hull is convex, so if it holds a boundary's corners, it holds all of the ground inside them.
spec fn covers(readings: [Reading], corners: [Corner]) -> Bool {
  spots = readings.map(reading => reading.spot)
  hull.enclose_ground(spots) and every corner in corners { hull.surround(spots, corner.spot) }
}

// Of any two readings that disagree, at least one is among the problems.
spec fn names_each_conflict(problems: [Problem], readings: [Reading]) -> Bool {
  every a in readings {
    every b in readings {
      if a.spot == b.spot and a.height != b.height {
        any problem in problems {
          problem is :conflict(named) and (named.later == a or named.later == b)
        }
      }
    }
  }
}

spec fn names_each_miss(problems: [Problem], readings: [Reading], corners: [Corner]) -> Bool {
  spots = readings.map(reading => reading.spot)
  if not hull.enclose_ground(spots) { return problems.has(:encloses_nothing) }

  every corner in corners {
    hull.surround(spots, corner.spot)
      or any problem in problems { problem is :misses(named, _) and named == corner }
  }
}

pub fn Job.measure(self) -> Measurement {
  claim if succeeds {
    has_one_height_per_spot(@before) and has_one_height_per_spot(@after)
  }

  claim if succeeds { covers(@before, @corners) and covers(@after, @corners) }

  // Good surveys are only ever refused for a fault in the boundary itself.
  claim if has_one_height_per_spot(@before)
      and has_one_height_per_spot(@after)
      and covers(@before, @corners)
      and covers(@after, @corners) {
    succeeds or fails Withheld { boundary: some(_), .. }
  }

  // A refusal has all that's wrong with each survey, whatever else is wrong.
  claim if fails Withheld { before, after, .. } {
    names_each_conflict(before, @before)
      and names_each_conflict(after, @after)
      and names_each_miss(before, @before, @corners)
      and names_each_miss(after, @after, @corners)
  }

  // What's measured is this job's own points, inside its own boundary.
  claim if succeeds { result == @site(Boundary.new(@corners)).measure() }
  claim if fails Withheld { boundary: some(_), .. } { Boundary.new(@corners) fails _ }

  before_problems = find_problems(@before, @corners)
  after_problems = find_problems(@after, @corners)
  outline = Boundary.new(@corners) catch fault {
    fail Withheld { boundary: fault, before: before_problems, after: after_problems }
  }

  if not before_problems.is_empty() or not after_problems.is_empty() {
    fail Withheld { boundary: none, before: before_problems, after: after_problems }
  }

  @site(outline).measure()
}

fn Job.site(self, take boundary: Boundary) -> Site {
  proved require has_one_height_per_spot(@before), has_one_height_per_spot(@after)

  Site { before: survey.distinct_points(@before), after: survey.distinct_points(@after), boundary }
}

fn find_problems(readings: [Reading], corners: [Corner]) -> List<Problem> {
  claim result.is_empty() == (has_one_height_per_spot(readings) and covers(readings, corners))
  claim names_each_conflict(result, readings) and names_each_miss(result, readings, corners)

  // No corner is blamed that the survey covers.
  claim every problem in result {
    if problem is :misses(corner, _) {
      corners.has(corner) and not hull.surround(readings.map(reading => reading.spot), corner.spot)
    }
  }

  conflicts = survey.find_conflicts(readings).map(conflict => Problem.conflict(conflict))
  ground = hull.around(readings.map(reading => reading.spot))
    else return conflicts + [Problem.encloses_nothing]
  missed = corners.filter(corner => not ground.covers(corner.spot))
  conflicts + missed.map(corner => Problem.misses(corner, ground.distance_to(corner.spot)))
}

// Either both jobs are refused, or each one's cut is the other's fill.
pub proof fn swapping_the_surveys_swaps_the_totals(job: Job, swapped: Job) {
  require swapped == Job { before: job.after, after: job.before, corners: job.corners }
  claim if job.measure() returns forward {
    if swapped.measure() returns backward { backward.volumes == forward.volumes.swapped() }
  }

  claim if job.measure() returns _ { not swapped.measure() fails _ }

  if job.measure() returns _ and swapped.measure() returns _ {
    spec outline = Boundary.new(job.corners)
    site.swapping_swaps_the_totals(job.site(outline), swapped.site(outline))
  }
}
