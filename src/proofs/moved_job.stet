// Why a job that's moved is just as sound, and why its surveys are then the same ones, moved.
part of job

proof fn soundness_moves(job: Job, moved: Job, shift: Shift) {
  require moved.kinds == job.kinds
  require breaklines.survey_moves_to(job.before, moved.before, job.kinds, shift)
  require breaklines.survey_moves_to(job.after, moved.after, job.kinds, shift)
  require blocks_move_to(job.blocks, moved.blocks, shift)
  claim if job.is_sound() { moved.is_sound() }

  // Neither survey gains a conflict.
  survey.conflicts_move(job.before, moved.before, shift)
  survey.conflicts_move(job.after, moved.after, shift)

  // Nor a crossing.
  crossings_move(job.before, moved.before, job.kinds, shift)
  crossings_move(job.after, moved.after, job.kinds, shift)

  // The outlines stay simple and apart, and both surveys still cover them.
  blocks_move(job.blocks, moved.blocks, shift)
  cover_moves(job.before, job.blocks, moved.before, moved.blocks, shift)
  cover_moves(job.after, job.blocks, moved.after, moved.blocks, shift)
}

proof fn crossings_move(readings: [Reading], moved: [Reading], kinds: [Text], shift: Shift) {
  require breaklines.survey_moves_to(readings, moved, kinds, shift)
  claim if has_no_crossing(readings, segments_of(readings, kinds)) {
    has_no_crossing(moved, segments_of(moved, kinds))
  }

  crossings.clashes_move(
    segments_of(readings, kinds),
    readings.map(reading => reading.spot),
    segments_of(moved, kinds),
    moved.map(reading => reading.spot),
    shift,
  )
}

proof fn cover_moves(
  readings: [Reading],
  blocks: [List<Corner>],
  moved: [Reading],
  moved_blocks: [List<Corner>],
  shift: Shift,
) {
  require survey.readings_move_to(readings, moved, shift)
  require blocks_move_to(blocks, moved_blocks, shift)
  claim if covers(readings, blocks) { covers(moved, moved_blocks) }

  hull.ground_moves(
    readings.map(reading => reading.spot),
    moved.map(reading => reading.spot),
    shift,
  )
}

proof fn survey_moves(
  here: Survey,
  there: Survey,
  readings: [Reading],
  moved: [Reading],
  kinds: [Text],
  shift: Shift,
) {
  require survey.readings_move_to(readings, moved, shift)
  require breaklines.segments_move_to(
    segments_of(readings, kinds),
    segments_of(moved, kinds),
    shift,
  )
  require is_survey_of(here, readings, segments_of(readings, kinds))
  require is_survey_of(there, moved, segments_of(moved, kinds))
  claim here.moves_to(there, shift)

  survey.distinct_points_move(readings, moved, shift, here.points, there.points)
  breaklines.joins_are_kept(
    here,
    there,
    segments_of(readings, kinds),
    segments_of(moved, kinds),
    shift,
  )
}
