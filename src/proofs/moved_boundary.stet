// Why an outline that's moved gets the same verdict, and runs the same way round.
part of boundary

spec fn sides_move_to(sides: [Side], moved: [Side], shift: Shift) -> Bool {
  moved.size == sides.size
    and every at in 0..sides.size { sides[at].span.moves_to(moved[at].span, shift) }
}

pub proof fn outlines_move(corners: [Corner], moved: [Corner], shift: Shift) {
  require corners_move_to(corners, moved, shift)
  claim is_outline(corners) == is_outline(moved)
  claim geometry.all_move_to(spots_around(corners), spots_around(moved), shift)

  spec (sides, moved_sides) = (sides_of(corners, corners.size), sides_of(moved, moved.size))
  sides_move(corners, moved, shift, corners.size)
  prove every at in 0..sides.size { is_clear(sides, at) == is_clear(moved_sides, at) } by {
    clear_sides_move(sides, moved_sides, shift, at)
  }

  area_is_kept(sides.map(side => side.span.from), moved_sides.map(side => side.span.from), shift)
}

proof fn sides_move(corners: [Corner], moved: [Corner], shift: Shift, count: Int) {
  require corners_move_to(corners, moved, shift), 0 <= count <= corners.size
  claim sides_move_to(sides_of(corners, count), sides_of(moved, count), shift)

  if count > 0 { sides_move(corners, moved, shift, count - 1) }
}

proof fn clear_sides_move(sides: [Side], moved: [Side], shift: Shift, at: Int) {
  require sides_move_to(sides, moved, shift), 0 <= at < sides.size
  claim is_clear(sides, at) == is_clear(moved, at)

  prove every other in 0..sides.size {
    sides[at].span.meets(sides[other].span) == moved[at].span.meets(moved[other].span)
  } by {
    span.meetings_move(sides[at].span, sides[other].span, moved[at].span, moved[other].span, shift)
  }
}

proof fn area_is_kept(spots: [Spot], moved: [Spot], shift: Shift) {
  require geometry.all_move_to(spots, moved, shift)
  claim exact_doubled_area(spots) == exact_doubled_area(moved)

  if spots.size >= 3 {
    spec last = spots.size - 1
    area_is_kept(spots[..last], moved[..last], shift)
  }
}
