// Why a survey that's moved, or whose lines are in another order, has the same points.
part of survey

// Each of one list's points is in the other, once it's moved.
pub proof fn sorted_points_move(points: [Point], moved: [Point], shift: Shift) {
  require are_in_order(points), are_in_order(moved)
  require every point in points {
    any other in moved { point.moves_to(other, shift) }
  }

  require every other in moved {
    any point in points { point.moves_to(other, shift) }
  }

  claim all_move_to(points, moved, shift)

  if points.is_empty() {
    prove if moved.size > 0 { moved.has(moved[0]) }
  } else {
    spec last = points[points.size - 1]
    prove any other in moved { last.moves_to(other, shift) }
    spec moved_last = moved[moved.size - 1]
    prove any point in points { point.moves_to(moved_last, shift) }
    prove every point in points { point.spot <= last.spot }
    prove every other in moved { other.spot <= moved_last.spot }
    prove last.moves_to(moved_last, shift)
    spec (rest, moved_rest) = (points[..points.size - 1], moved[..moved.size - 1])
    prove every point in rest {
      point.spot < last.spot and any other in moved_rest { point.moves_to(other, shift) }
    }

    prove every other in moved_rest {
      other.spot < moved_last.spot and any point in rest { point.moves_to(other, shift) }
    }

    sorted_points_move(rest, moved_rest, shift)
  }
}

pub proof fn distinct_points_move(
  readings: [Reading],
  moved: [Reading],
  shift: Shift,
  points: [Point],
  moved_points: [Point],
) {
  require readings_move_to(readings, moved, shift)
  require are_points_of(points, readings), are_points_of(moved_points, moved)
  claim all_move_to(points, moved_points, shift)

  sorted_points_move(points, moved_points, shift)
}

pub proof fn conflicts_move(readings: [Reading], moved: [Reading], shift: Shift) {
  require readings_move_to(readings, moved, shift)
  claim has_one_height_per_spot(readings) == has_one_height_per_spot(moved)
}
