// Why two outlines that are moved together share ground just if they did before.
part of overlaps

spec fn Bend.moves_to(self, moved: Bend, shift: Shift) -> Bool {
  @previous.moves_to(moved.previous, shift) and @side.moves_to(moved.side, shift)
}

spec fn bends_move_to(bends: [Bend], moved: [Bend], shift: Shift) -> Bool {
  moved.size == bends.size and every at in 0..bends.size { bends[at].moves_to(moved[at], shift) }
}

pub proof fn shared_ground_moves(
  a: [Spot],
  b: [Spot],
  moved_a: [Spot],
  moved_b: [Spot],
  shift: Shift,
) {
  require geometry.all_move_to(a, moved_a, shift), geometry.all_move_to(b, moved_b, shift)
  claim share_ground(a, b) == share_ground(moved_a, moved_b)

  // Either outline may be the one that reaches into the other.
  reach_moves(bends_of(a), bends_of(b), bends_of(moved_a), bends_of(moved_b), shift)
  reach_moves(bends_of(b), bends_of(a), bends_of(moved_b), bends_of(moved_a), shift)
}

proof fn reach_moves(a: [Bend], b: [Bend], moved_a: [Bend], moved_b: [Bend], shift: Shift) {
  require bends_move_to(a, moved_a, shift), bends_move_to(b, moved_b, shift)
  claim reaches_into(a, b) == reaches_into(moved_a, moved_b)

  prove every i in 0..a.size {
    every j in 0..b.size { a[i].enters(b[j]) == moved_a[i].enters(moved_b[j]) }
  } by {
    entry_moves(a[i], b[j], moved_a[i], moved_b[j], shift)
  }

  if a.size > 0 {
    inside_moves(a[0].side.from, b, moved_a[0].side.from, moved_b, shift)
  }
}

proof fn entry_moves(a: Bend, b: Bend, moved_a: Bend, moved_b: Bend, shift: Shift) {
  require a.moves_to(moved_a, shift), b.moves_to(moved_b, shift)
  claim a.enters(b) == moved_a.enters(moved_b)

  span.meetings_move(a.side, b.side, moved_a.side, moved_b.side, shift)
  touching_moves(a, b, moved_a, moved_b, shift)
}

proof fn touching_moves(a: Bend, b: Bend, moved_a: Bend, moved_b: Bend, shift: Shift) {
  require a.moves_to(moved_a, shift), b.moves_to(moved_b, shift)
  claim a.starts_on_ground_of(b) == moved_a.starts_on_ground_of(moved_b)

  spec along = b.partway(a.side.from)
  spec moved_along = moved_b.partway(moved_a.side.from)

  // The same ground is around a's corner, b's corner and a place partway along b's side.
  ground_moves(a, b.side.to, moved_a, moved_b.side.to, shift)
  ground_moves(b, a.side.to, moved_b, moved_a.side.to, shift)
  ground_moves(along, a.side.to, moved_along, moved_a.side.to, shift)
}

proof fn ground_moves(bend: Bend, target: Spot, moved: Bend, moved_target: Spot, shift: Shift) {
  require bend.moves_to(moved, shift), target.moves_to(moved_target, shift)
  claim bend.has_ground_toward(target) == moved.has_ground_toward(moved_target)
}

proof fn inside_moves(spot: Spot, bends: [Bend], moved_spot: Spot, moved: [Bend], shift: Shift) {
  require spot.moves_to(moved_spot, shift), bends_move_to(bends, moved, shift)
  claim is_inside(spot, bends) == is_inside(moved_spot, moved)

  prove every at in 0..bends.size {
    bends[at].passes_south_of(spot) == moved[at].passes_south_of(moved_spot)
      and bends[at].passes_through(spot) == moved[at].passes_through(moved_spot)
  }
}
