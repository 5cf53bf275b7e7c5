// Why the surfaces of the centered site follow the segments that were in the files.
part of site

spec fn has_segments(survey: Survey, segments: [Segment]) -> Bool {
  breaklines.are_joins_of(survey.joins, segments, survey.points)
    and every segment in segments { segment.span.from != segment.span.to }
}

pub proof fn volumes_follow_the_segments(
  site: Site,
  before: [Segment],
  after: [Segment],
  max_side: Length?,
) {
  require has_segments(site.before, before), has_segments(site.after, after)
  claim if site.measure(max_side) returns found { site.gives_along(found.blocks, before, after) }

  if site.measure(max_side) returns _ {
    spec (own, shift) = (site.centered(), shift_to(site.middle()))

    // Centering moves each survey's points, and keeps its joins.
    centered_survey_follows(own.before, site.before, before, shift)
    centered_survey_follows(own.after, site.after, after, shift)
  }
}

proof fn centered_survey_follows(
  centered: Survey,
  survey: Survey,
  segments: [Segment],
  shift: Shift,
) {
  require centered.moves_to(survey, shift), has_segments(survey, segments)
  require Surface.new(centered) returns _
  claim follows(centered, segments, shift)

  spec made = Surface.new(centered)
  prove every segment in segments { is_avoided(segment, made, shift) } by {
    if survey.joins.first_where(one => segment.is_at(one, survey.points)) is some(join) {
      spec (a, b) = (centered.points[join.0].spot, centered.points[join.1].spot)
      prove segment.has_ends(a, b, shift) and surface.all_avoid(made.facets, a, b)
    }
  }
}
