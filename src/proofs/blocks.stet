// Why a block's figures don't depend on which others are named, or in what order.
part of job

// Each measurement adds up its own blocks, and a block that's in both has the same figures in both.
spec fn agree(
  blocks: [List<Corner>],
  one: Measurement,
  others: [List<Corner>],
  other: Measurement,
) -> Bool {
  one.blocks.size == blocks.size
    and other.blocks.size == others.size
    and site.is_total(one.volumes, one.blocks)
    and site.is_total(other.volumes, other.blocks)
    and every i in 0..blocks.size {
      every j in 0..others.size {
        if blocks[i] == others[j] { one.blocks[i] == other.blocks[j] }
      }
    }
}

// `chosen` has some of the job's blocks, in any order.
proof fn chosen_blocks_keep_their_figures(job: Job, chosen: Job, max_side: Length?) {
  require chosen == Job { ..job, blocks: chosen.blocks }
  require every corners in chosen.blocks { job.blocks.has(corners) }
  require if are_apart(job.blocks) { are_apart(chosen.blocks) }
  claim if job.measure(max_side) returns whole {
    if chosen.measure(max_side) returns own { agree(job.blocks, whole, chosen.blocks, own) }
  }

  claim if job.measure(max_side) returns _ { not chosen.measure(max_side) fails _ }

  chosen_blocks_are_sound(job, chosen)
  if job.has_site() and chosen.has_site() {
    spec (all, few) = (job.site(), chosen.site())
    chosen_boundaries_agree(job.blocks, all.boundaries, chosen.blocks, few.boundaries)
    site.chosen_blocks_keep_their_figures(all, few, max_side)
  }
}

proof fn chosen_blocks_are_sound(job: Job, chosen: Job) {
  require chosen == Job { ..job, blocks: chosen.blocks }
  require every corners in chosen.blocks { job.blocks.has(corners) }
  claim if job.is_sound() and are_apart(chosen.blocks) { chosen.is_sound() }
}

proof fn chosen_boundaries_agree(
  blocks: [List<Corner>],
  all: [Boundary],
  chosen: [List<Corner>],
  few: [Boundary],
) {
  require every corners in chosen { blocks.has(corners) }
  require are_boundaries_of(all, blocks), are_boundaries_of(few, chosen)
  claim all.size == blocks.size and few.size == chosen.size
  claim every i in 0..blocks.size {
    every j in 0..chosen.size {
      if blocks[i] == chosen[j] { all[i] == few[j] }
    }
  }

  claim every outline in few { all.has(outline) }
}

proof fn reordered_blocks_stay_apart(blocks: [List<Corner>], reordered: [List<Corner>]) {
  require is_permutation(blocks, reordered)
  claim are_apart(blocks) == are_apart(reordered)
  claim every corners in reordered { blocks.has(corners) }
}

proof fn reordered_totals_agree(
  blocks: [List<Corner>],
  one: Measurement,
  reordered: [List<Corner>],
  other: Measurement,
) {
  require is_permutation(blocks, reordered), agree(blocks, one, reordered, other)
  claim other.volumes == one.volumes

  keyed_sums_agree(
    blocks,
    one.blocks.map(block => block.volumes.cut.value()),
    reordered,
    other.blocks.map(block => block.volumes.cut.value()),
  )
  keyed_sums_agree(
    blocks,
    one.blocks.map(block => block.volumes.fill.value()),
    reordered,
    other.blocks.map(block => block.volumes.fill.value()),
  )
  one.volumes.cut.equals_by_value(other.volumes.cut)
  one.volumes.fill.equals_by_value(other.volumes.fill)
}

spec fn amount_for<K: Exact>(key: K, keys: [K], amounts: [Int]) -> Int {
  if keys.find_where(own => identical(own, key)) is some(at) and amounts.get(at) is some(amount) {
    amount
  } else {
    0
  }
}

proof fn keyed_sums_agree<K: Exact>(keys: [K], amounts: [Int], others: [K], other_amounts: [Int]) {
  require is_permutation(keys, others), amounts.size == keys.size, other_amounts.size == others.size
  require every i in 0..keys.size {
    every j in 0..others.size {
      if identical(keys[i], others[j]) { amounts[i] == other_amounts[j] }
    }
  }

  claim amounts.sum() == other_amounts.sum()

  // Each key has one amount, so both sums add up the same function of the keys.
  prove amounts == keys.map(key => amount_for(key, keys, amounts))
  prove other_amounts == others.map(key => amount_for(key, keys, amounts))

  permutation_sum(keys, others, key => amount_for(key, keys, amounts))
}
