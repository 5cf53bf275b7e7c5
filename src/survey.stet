// Turns a survey's readings into one height for each spot.
import ./geometry { Shift, Spot }
import ./length { Length }

part proofs/moved_survey

// A measured point of a survey, and the line of the file that gave it. Its code may be empty.
pub data Reading { spot: Spot, height: Length, line: Int, code: Text = "" }

pub data Point { spot: Spot, height: Length }

pub Point is Ordered

pub fn Point.seen_from(self, origin: Point) -> Point {
  Point { spot: @spot.seen_from(origin.spot), height: @height - origin.height }
}

pub spec fn Point.moves_to(self, moved: Point, shift: Shift) -> Bool {
  @spot.moves_to(moved.spot, shift) and moved.height == @height + shift.height
}

pub spec fn all_move_to(points: [Point], moved: [Point], shift: Shift) -> Bool {
  moved.size == points.size and every at in 0..points.size { points[at].moves_to(moved[at], shift) }
}

// A surface is made from the points and the joins. Each join is the two ends of a segment, as
// positions in `points` with the lesser first. `breaklines` is how many codes have a segment, for
// the report, and is none if no strings are followed.
pub data Survey { points: List<Point>, joins: List<(Int, Int)> = [], breaklines: Int? = none }

pub spec fn Survey.moves_to(self, moved: Survey, shift: Shift) -> Bool {
  all_move_to(@points, moved.points, shift) and moved.joins == @joins
}

// A later reading that disagrees with the first one at its spot.
pub data Conflict { first: Reading, later: Reading }

pub spec fn has_one_height_per_spot(readings: [Reading]) -> Bool {
  every a in readings {
    every b in readings { a.spot != b.spot or a.height == b.height }
  }
}

pub spec fn is_conflict_in(readings: [Reading], conflict: Conflict) -> Bool {
  readings.has(conflict.first)
    and readings.has(conflict.later)
    and conflict.first.spot == conflict.later.spot
    and conflict.first.height != conflict.later.height
}

pub fn find_conflicts(readings: [Reading]) -> List<Conflict> {
  claim result.is_empty() == has_one_height_per_spot(readings)

  // What's reported is really in the file, and really is a conflict.
  claim every conflict in result { is_conflict_in(readings, conflict) }

  // Of any two readings that disagree, at least one is reported.
  claim every a in readings {
    every b in readings {
      if a.spot == b.spot and a.height != b.height {
        any conflict in result { conflict.later == a or conflict.later == b }
      }
    }
  }

  var first_readings = Map<Spot, Reading>(), conflicts = List<Conflict>()
  for at, reading in readings {
    invariant every spot, first in first_readings { first.spot == spot and readings.has(first) }
    invariant every done in readings[..at] {
      first_readings.get(done.spot) is some(first)
        and (first.height == done.height or any conflict in conflicts { conflict.later == done })
    }

    if first_readings.get(reading.spot) is some(first) {
      if first.height != reading.height { conflicts.push(Conflict { first, later: reading }) }
    } else {
      first_readings[reading.spot] = reading
    }
  }

  conflicts
}

spec fn point_of(reading: Reading) -> Point { Point { spot: reading.spot, height: reading.height } }

// The two lists have the same measurements, once they're moved. Their order and repeats may differ.
pub spec fn readings_move_to(readings: [Reading], moved: [Reading], shift: Shift) -> Bool {
  (every reading in readings {
    any other in moved { point_of(reading).moves_to(point_of(other), shift) }
  })
    and every other in moved {
      any reading in readings { point_of(reading).moves_to(point_of(other), shift) }
    }
}

pub spec fn are_in_order(points: [Point]) -> Bool {
  every i in 0..points.size {
    every j in i + 1..points.size { points[i].spot < points[j].spot }
  }
}

// No measurement is lost, none is made up, and no spot is there twice.
pub spec fn are_points_of(points: [Point], readings: [Reading]) -> Bool {
  (every reading in readings { points.has(point_of(reading)) })
    and (every point in points {
      any reading in readings { point == point_of(reading) }
    })
    and are_in_order(points)
}

// Returns one point for each spot, in the order of the spots.
pub fn distinct_points(readings: [Reading]) -> List<Point> {
  // Otherwise this would be choosing between heights.
  proved require has_one_height_per_spot(readings)

  claim are_points_of(result, readings)

  var points = readings.map(reading => Point { spot: reading.spot, height: reading.height })
  points.sort_by(point => point.spot)
  points.dedup()
  prove every reading in readings { points.has(point_of(reading)) }
  prove every point in points {
    any reading in readings { point == point_of(reading) }
  }

  points
}
