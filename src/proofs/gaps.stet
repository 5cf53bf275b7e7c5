// Why the gaps that are found on the centered site are the ones to report.
part of site

proof fn placed_gaps_are_named(
  found: [Span],
  gaps: [Span],
  points: [Point],
  boundary: Boundary,
  max_side: Length?,
  shift: Shift,
) {
  require every span: Span {
    found.has(span) == (is_used(span, points, boundary) and span.is_over(max_side))
  }

  require spacing.are_in_order(found), spacing.all_move_to(found, gaps, shift)
  claim names_each_gap(gaps, points, boundary, max_side, shift)

  prove spacing.are_in_order(gaps)
  prove every span in found {
    any gap in gaps { span.moves_to(gap, shift) }
  }

  prove every gap in gaps {
    any span in found { span.moves_to(gap, shift) }
  }
}

proof fn gaps_are_between_points(
  gaps: [Span],
  centered: [Point],
  points: [Point],
  boundary: Boundary,
  max_side: Length?,
  shift: Shift,
) {
  require names_each_gap(gaps, centered, boundary, max_side, shift)
  require survey.all_move_to(centered, points, shift)
  claim every gap in gaps { is_gap_in(gap, points, max_side) }
}
