// What's proved of a job as a whole, mostly by comparing it with one that's changed in some way.
part of job

// Either both jobs are refused, or each one's cut is the other's fill, and each survey keeps its
// longest side.
pub proof fn swapping_the_surveys_swaps_the_totals(job: Job, swapped: Job, max_side: Length?) {
  require swapped == Job { ..job, before: job.after, after: job.before }
  claim if job.measure(max_side) returns forward {
    if swapped.measure(max_side) returns backward {
      backward.volumes.cut == forward.volumes.fill
        and backward.volumes.fill == forward.volumes.cut
        and backward.before.squared_longest_side == forward.after.squared_longest_side
        and backward.after.squared_longest_side == forward.before.squared_longest_side
    }
  }

  claim if job.measure(max_side) returns _ { not swapped.measure(max_side) fails _ }

  if job.measure(max_side) returns _
      and (swapped.measure(max_side) returns _ or swapped.measure(max_side) fails _) {
    site.swapping_swaps_the_totals(job.site(), swapped.site(), max_side)
  }
}

// Either both jobs are refused, or they have the same totals and longest sides. The surveys' lines
// may be in any order that makes the same segments, so with a shift of zero, this says that their
// order doesn't otherwise matter.
pub proof fn moving_the_job_changes_nothing(job: Job, moved: Job, shift: Shift, max_side: Length?) {
  require moved.kinds == job.kinds
  require breaklines.survey_moves_to(job.before, moved.before, job.kinds, shift)
  require breaklines.survey_moves_to(job.after, moved.after, job.kinds, shift)
  require blocks_move_to(job.blocks, moved.blocks, shift)
  claim if job.measure(max_side) returns here {
    if moved.measure(max_side) returns there { there.has_figures_of(here) }
  }

  claim if job.measure(max_side) returns _ { not moved.measure(max_side) fails _ }

  // Each check gives both jobs the same verdict, and then one's site is the other's, moved.
  soundness_moves(job, moved, shift)
  if job.has_site() and moved.has_site() {
    spec here = job.site()
    spec there = moved.site()
    boundaries_move(job.blocks, moved.blocks, here.boundaries, there.boundaries, shift)
    survey_moves(here.before, there.before, job.before, moved.before, job.kinds, shift)
    survey_moves(here.after, there.after, job.after, moved.after, job.kinds, shift)
    site.moving_changes_nothing(here, there, shift, max_side)
  }
}

pub proof fn a_limit_that_passes_changes_nothing(job: Job, max_side: Length?) {
  claim if job.measure(max_side) returns limited {
    if job.measure(none) returns free { limited.has_figures_of(free) }
  }

  claim if job.measure(max_side) returns _ { not job.measure(none) fails _ }

  if job.measure(max_side) returns _ {
    site.a_limit_that_passes_changes_nothing(job.site(), max_side)
  }
}

// It's enough that the surveys have the same measurements and segments, whatever the order of their
// lines.
pub proof fn unchanged_ground_has_no_cut_or_fill(job: Job, max_side: Length?) {
  spec in_place = Shift { x: 0, y: 0, height: 0 }

  require survey.readings_move_to(job.before, job.after, in_place)
  require breaklines.segments_move_to(job.old_segments(), job.new_segments(), in_place)

  claim if job.measure(max_side) returns found {
    found.volumes.cut.is_zero() and found.volumes.fill.is_zero()
  }

  if job.measure(max_side) returns _ {
    spec own = job.site()
    survey_moves(own.before, own.after, job.before, job.after, job.kinds, in_place)
    site.unchanged_ground_has_no_cut_or_fill(own, max_side)
  }
}

pub proof fn no_triangle_cuts_across_a_breakline(job: Job, max_side: Length?) {
  spec (before, after) = (job.old_segments(), job.new_segments())
  claim if job.measure(max_side) returns found {
    job.site().gives_along(found.blocks, before, after)
  }

  if job.measure(max_side) returns _ {
    site.volumes_follow_the_segments(job.site(), before, after, max_side)
  }
}

// A block of a job that gets its volumes isn't refused alone, and has the same figures then.
pub proof fn a_block_is_measured_as_if_alone(job: Job, alone: Job, at: Int, max_side: Length?) {
  require 0 <= at < job.blocks.size, alone == Job { ..job, blocks: [job.blocks[at]] }
  claim if job.measure(max_side) returns whole {
    if alone.measure(max_side) returns own {
      own.blocks == [whole.blocks[at]] and own.volumes == whole.blocks[at].volumes
    }
  }

  claim if job.measure(max_side) returns _ { not alone.measure(max_side) fails _ }

  chosen_blocks_keep_their_figures(job, alone, max_side)
  if job.measure(max_side) returns _ and alone.measure(max_side) returns own {
    own.volumes.cut.equals_by_value(own.blocks[0].volumes.cut)
    own.volumes.fill.equals_by_value(own.blocks[0].volumes.fill)
  }
}

// Either both jobs are refused, or they have the same totals.
pub proof fn the_order_of_the_blocks_changes_nothing(job: Job, reordered: Job, max_side: Length?) {
  require reordered == Job { ..job, blocks: reordered.blocks }
  require is_permutation(job.blocks, reordered.blocks)
  claim if job.measure(max_side) returns one {
    if reordered.measure(max_side) returns other { other.volumes == one.volumes }
  }

  claim if job.measure(max_side) returns _ { not reordered.measure(max_side) fails _ }

  reordered_blocks_stay_apart(job.blocks, reordered.blocks)
  chosen_blocks_keep_their_figures(job, reordered, max_side)
  if job.measure(max_side) returns one and reordered.measure(max_side) returns other {
    reordered_totals_agree(job.blocks, one, reordered.blocks, other)
  }
}
