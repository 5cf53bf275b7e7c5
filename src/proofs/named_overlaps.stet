// Why the overlaps that are found between the boundaries are just those between the job's blocks.
part of job

proof fn overlaps_are_named(found: [Overlap], outlines: [Boundary], blocks: [List<Corner>]) {
  require are_boundaries_of(outlines, blocks)
  require every overlap in found { overlaps.is_overlap(overlap.first, overlap.second, outlines) }
  require every i: Int {
    every j: Int {
      if overlaps.is_overlap(i, j, outlines) { overlaps.has_pair(found, i, j) }
    }
  }

  claim names_just_the_overlaps(found, blocks) and found.is_empty() == are_apart(blocks)
}
