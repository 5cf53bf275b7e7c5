// Why the overlaps of a job's boundaries, and the gaps of its site, are the job's own problems.
part of job

proof fn overlaps_are_named(found: [Overlap], outlines: [Boundary], blocks: [List<Corner>]) {
  require are_boundaries_of(outlines, blocks)
  require every overlap in found { overlaps.is_overlap(overlap.first, overlap.second, outlines) }
  require every i: Int {
    every j: Int {
      if overlaps.is_overlap(i, j, outlines) { overlaps.has_pair(found, i, j) }
    }
  }

  claim names_just_the_overlaps(found, blocks) and found.is_empty() == are_apart(blocks)
}

proof fn gaps_are_real(job: Job, own: Site, gaps: Gaps, withheld: Withheld, max_side: Length?) {
  require job.is_made_into(own), withheld.has_just(gaps)
  require every gap in gaps.before { site.is_gap_in(gap, own.before.points, max_side) }
  require every gap in gaps.after { site.is_gap_in(gap, own.after.points, max_side) }
  claim withheld.is_fair(job, max_side)
}
