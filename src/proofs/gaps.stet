// Why the gaps that are found on the centered site are the ones to report.
part of site

spec fn are_gaps_of(
  found: [Span],
  survey: Survey,
  boundaries: [Boundary],
  max_side: Length?,
) -> Bool {
  spacing.are_in_order(found) and every span: Span {
    found.has(span) == (is_used(span, survey, boundaries) and span.is_over(max_side))
  }
}

// `found` is on the centered site's map, and `gaps` is the same on the site's own.
proof fn gaps_are_placed(
  found: Gaps,
  gaps: Gaps,
  centered: Site,
  site: Site,
  max_side: Length?,
  shift: Shift,
) {
  require centered.moves_to(site, shift)
  require are_gaps_of(found.before, centered.before, centered.boundaries, max_side)
  require are_gaps_of(found.after, centered.after, centered.boundaries, max_side)
  require spacing.all_move_to(found.before, gaps.before, shift)
  require spacing.all_move_to(found.after, gaps.after, shift)
  claim names_each_gap(gaps.before, centered.before, centered.boundaries, max_side, shift)
  claim names_each_gap(gaps.after, centered.after, centered.boundaries, max_side, shift)
  claim every gap in gaps.before { is_gap_in(gap, site.before.points, max_side) }
  claim every gap in gaps.after { is_gap_in(gap, site.after.points, max_side) }
  claim if centered.is_within(max_side) { found.before.is_empty() and found.after.is_empty() }

  spec outlines = centered.boundaries
  placed_gaps_are_named(found.before, gaps.before, centered.before, outlines, max_side, shift)
  placed_gaps_are_named(found.after, gaps.after, centered.after, outlines, max_side, shift)
  gaps_are_between_points(gaps.before, centered.before, site.before, outlines, max_side, shift)
  gaps_are_between_points(gaps.after, centered.after, site.after, outlines, max_side, shift)

  // Any one gap is enough to put the site over the limit.
  prove if found.before.first() is some(gap) {
    is_used(gap, centered.before, outlines) and gap.is_over(max_side)
  }

  prove if found.after.first() is some(gap) {
    is_used(gap, centered.after, outlines) and gap.is_over(max_side)
  }
}

proof fn placed_gaps_are_named(
  found: [Span],
  gaps: [Span],
  survey: Survey,
  boundaries: [Boundary],
  max_side: Length?,
  shift: Shift,
) {
  require are_gaps_of(found, survey, boundaries, max_side)
  require spacing.all_move_to(found, gaps, shift)
  claim names_each_gap(gaps, survey, boundaries, max_side, shift)

  prove spacing.are_in_order(gaps)
  prove every span in found {
    any gap in gaps { span.moves_to(gap, shift) }
  }

  prove every gap in gaps {
    any span in found { span.moves_to(gap, shift) }
  }
}

proof fn gaps_are_between_points(
  gaps: [Span],
  centered: Survey,
  survey: Survey,
  boundaries: [Boundary],
  max_side: Length?,
  shift: Shift,
) {
  require names_each_gap(gaps, centered, boundaries, max_side, shift)
  require centered.moves_to(survey, shift)
  claim every gap in gaps { is_gap_in(gap, survey.points, max_side) }
}

proof fn fewer_blocks_have_fewer_gaps(site: Site, chosen: Site, max_side: Length?) {
  require chosen.before == site.before, chosen.after == site.after
  require every outline in chosen.boundaries { site.boundaries.has(outline) }
  claim if site.is_within(max_side) { chosen.is_within(max_side) }
}
