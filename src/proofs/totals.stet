// Why what holds of each block's volumes holds of their totals.
part of site

proof fn volumes_agree(centered: Site, one: Measurement, other: Measurement) {
  require centered.gives(one.blocks), is_total(one.volumes, one.blocks)
  require centered.gives(other.blocks), is_total(other.volumes, other.blocks)
  claim one.blocks.map(block => block.volumes) == other.blocks.map(block => block.volumes)
  claim one.volumes == other.volumes

  one.volumes.cut.equals_by_value(other.volumes.cut)
  one.volumes.fill.equals_by_value(other.volumes.fill)
}

spec fn are_swapped(forward: [Block], backward: [Block]) -> Bool {
  backward.size == forward.size
    and every at in 0..forward.size { backward[at].volumes == forward[at].volumes.swapped() }
}

proof fn swapped_blocks_swap(one: Site, other: Site, forward: [Block], backward: [Block]) {
  require other == Site { before: one.after, after: one.before, boundaries: one.boundaries }
  require one.gives(forward), other.gives(backward)
  claim are_swapped(forward, backward)

  prove every at in 0..forward.size { backward[at].volumes == forward[at].volumes.swapped() } by {
    overlay.swapping_swaps_the_totals(
      Surface.new(one.before),
      Surface.new(one.after),
      one.boundaries[at],
    )
  }
}

proof fn totals_swap(forward: Measurement, backward: Measurement) {
  require is_total(forward.volumes, forward.blocks), is_total(backward.volumes, backward.blocks)
  require are_swapped(forward.blocks, backward.blocks)
  claim backward.volumes == forward.volumes.swapped()

  backward.volumes.cut.equals_by_value(forward.volumes.fill)
  backward.volumes.fill.equals_by_value(forward.volumes.cut)
}

proof fn unchanged_totals_are_zero(centered: Site, found: Measurement) {
  require centered.before == centered.after
  require centered.gives(found.blocks), is_total(found.volumes, found.blocks)
  claim found.volumes.cut.is_zero() and found.volumes.fill.is_zero()
}

proof fn same_boundary_same_volumes(one: Site, blocks: [Block], other: Site, others: [Block]) {
  require one.before == other.before, one.after == other.after
  require one.gives(blocks), other.gives(others)
  claim every i in 0..blocks.size {
    every j in 0..others.size {
      if one.boundaries[i] == other.boundaries[j] { blocks[i].volumes == others[j].volumes }
    }
  }
}
