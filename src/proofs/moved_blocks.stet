// Why blocks that are moved together get the same verdicts, and give the same boundaries.
part of job

proof fn blocks_move(blocks: [List<Corner>], moved: [List<Corner>], shift: Shift) {
  require blocks_move_to(blocks, moved, shift)
  claim if are_outlines(blocks) { are_outlines(moved) }
  claim if are_apart(blocks) { are_apart(moved) }

  // Each outline keeps its own verdict, and then so does each pair.
  prove every at in 0..blocks.size {
    boundary.is_outline(blocks[at]) == boundary.is_outline(moved[at])
  } by {
    boundary.outlines_move(blocks[at], moved[at], shift)
  }

  prove every i in 0..blocks.size {
    every j in i + 1..blocks.size {
      share_ground(blocks[i], blocks[j]) == share_ground(moved[i], moved[j])
    }
  } by {
    boundary.outlines_move(blocks[i], moved[i], shift)
    boundary.outlines_move(blocks[j], moved[j], shift)
    overlaps.shared_ground_moves(
      boundary.spots_around(blocks[i]),
      boundary.spots_around(blocks[j]),
      boundary.spots_around(moved[i]),
      boundary.spots_around(moved[j]),
      shift,
    )
  }
}

proof fn boundaries_move(
  blocks: [List<Corner>],
  moved: [List<Corner>],
  here: [Boundary],
  there: [Boundary],
  shift: Shift,
) {
  require blocks_move_to(blocks, moved, shift)
  require are_boundaries_of(here, blocks), are_boundaries_of(there, moved)
  claim boundary.all_move_to(here, there, shift)

  prove every at in 0..blocks.size {
    geometry.all_move_to(here[at].spots, there[at].spots, shift)
  } by {
    boundary.outlines_move(blocks[at], moved[at], shift)
  }
}
