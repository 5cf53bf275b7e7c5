// Why a survey that's moved, or whose lines are in another order, has the same points.
part of survey

// Each of one list's points is in the other, once it's moved.
proof fn sorted_points_move(points: [Point], moved: [Point], shift: Shift) {
  require are_in_order(points), are_in_order(moved)
  require every point in points {
    any other in moved { point.moves_to(other, shift) }
  }

  require every other in moved {
    any point in points { point.moves_to(other, shift) }
  }

  claim all_move_to(points, moved, shift)

  // The greatest point of one list moves to the greatest of the other, and so on down.
  if not points.is_empty() {
    sorted_points_move(points[..points.size - 1], moved[..moved.size - 1], shift)
  }
}

pub proof fn distinct_points_move(
  readings: [Reading],
  moved: [Reading],
  shift: Shift,
  points: [Point],
  moved_points: [Point],
) {
  require readings_move_to(readings, moved, shift)
  require are_points_of(points, readings), are_points_of(moved_points, moved)
  claim all_move_to(points, moved_points, shift)

  sorted_points_move(points, moved_points, shift)
}

pub proof fn conflicts_move(readings: [Reading], moved: [Reading], shift: Shift) {
  require readings_move_to(readings, moved, shift)
  claim has_one_height_per_spot(readings) == has_one_height_per_spot(moved)
}
