// A job whose files have passed their checks, and what's measured on it.
import parallel
import ./boundary { Boundary }
import ./breaklines { Segment }
import ./geometry { Shift, Spot }
import ./length { Length }
import ./overlay
import ./prism { Volumes }
import ./spacing { Spacing }
import ./span { Span }
import ./surface { Surface }
import ./survey { Point, Survey }

part proofs/centering, proofs/following, proofs/gaps, proofs/totals

// Each survey's points are in order, with none repeated, and cover the boundaries.
pub data Site { before: Survey, after: Survey, boundaries: List<Boundary> }

// `volumes` has the totals of the blocks.
pub data Measurement {
  blocks: List<Block>,
  before: SurveySize,
  after: SurveySize,
  volumes: Volumes,
}

pub data Block { boundary: Boundary, volumes: Volumes }

// The counts are of the whole survey, and the side is of the triangles that any block uses.
pub data SurveySize { points: Int, triangles: Int, breaklines: Int?, squared_longest_side: i128 }

pub spec fn Measurement.has_figures_of(self, other: Measurement) -> Bool {
  @volumes == other.volumes
    and @blocks.map(block => block.volumes) == other.blocks.map(block => block.volumes)
    and @before.squared_longest_side == other.before.squared_longest_side
    and @after.squared_longest_side == other.after.squared_longest_side
}

// Each survey's used sides that are over the limit, in the files' coordinates.
pub data Gaps { before: List<Span>, after: List<Span> }

pub fn Site.measure(self, max_side: Length?) -> Measurement {
  claim @centered() returns _ and @middle() returns _
  claim succeeds == @centered().is_within(max_side)
  claim if succeeds {
    @centered().gives(result.blocks) and @centered().has_longest_sides(result)
  }

  claim if succeeds { result.blocks.map(block => block.boundary) == @boundaries }
  claim if succeeds { is_total(result.volumes, result.blocks) }

  claim if fails Gaps { before, after } {
    own = @centered()
    shift = shift_to(@middle())
    names_each_gap(before, own.before, own.boundaries, max_side, shift)
      and names_each_gap(after, own.after, own.boundaries, max_side, shift)
  }

  // A refusal always names a gap, and each is between two of that survey's points, as they were
  // given.
  claim if fails Gaps { before, after } {
    (not before.is_empty() or not after.is_empty())
      and (every gap in before { is_gap_in(gap, @before.points, max_side) })
      and every gap in after { is_gap_in(gap, @after.points, max_side) }
  }

  centered = @centered()
  (before, after) =
    parallel.both_complete(() => Surface.new(centered.before), () => Surface.new(centered.after))
  old_spacing = spacing.measure(before, centered.boundaries, max_side)
  new_spacing = spacing.measure(after, centered.boundaries, max_side)
  if not old_spacing.gaps.is_empty() or not new_spacing.gaps.is_empty() {
    origin = @middle()
    gaps = Gaps {
      before: placed_at(old_spacing.gaps, origin),
      after: placed_at(new_spacing.gaps, origin),
    }

    spec found = Gaps { before: old_spacing.gaps, after: new_spacing.gaps }
    proof gaps_are_placed(found, gaps, centered, self, max_side, shift_to(origin))
    fail gaps
  }

  blocks = List.filled_by(@boundaries.size, at => Block {
    boundary: @boundaries[at],
    volumes: overlay.volumes(before, after, centered.boundaries[at]),
  })

  Measurement {
    blocks,
    before: size_of(@before, before, old_spacing),
    after: size_of(@after, after, new_spacing),
    volumes: total(blocks),
  }
}

fn size_of(survey: Survey, made: Surface, used: Spacing) -> SurveySize {
  SurveySize {
    points: survey.points.size,
    triangles: made.facets.size,
    breaklines: survey.breaklines,
    squared_longest_side: used.squared_longest_side,
  }
}

pub spec fn is_total(volumes: Volumes, blocks: [Block]) -> Bool {
  volumes.cut.value() == blocks.sum(block => block.volumes.cut.value())
    and volumes.fill.value() == blocks.sum(block => block.volumes.fill.value())
}

fn total(blocks: [Block]) -> Volumes {
  claim is_total(result, blocks)

  var sum = Volumes.zero()
  for block in blocks { sum.add(block.volumes) }
  sum
}

// The measurement ends, and with a refusal.
pub spec fn Site.is_refused(self, max_side: Length?) -> Bool {
  if @measure(max_side) fails _ { return true }
  false
}

// Each block has the volumes inside the boundary that's at its position.
spec fn Site.gives(self, blocks: [Block]) -> Bool {
  blocks.size == @boundaries.size
    and every at, block in blocks { @gives_inside(@boundaries[at], block.volumes) }
}

// The volumes are those between the surfaces of this site's surveys, inside the boundary.
spec fn Site.gives_inside(self, boundary: Boundary, volumes: Volumes) -> Bool {
  Surface.new(@before) returns _
    and Surface.new(@after) returns _
    and overlay.volumes(Surface.new(@before), Surface.new(@after), boundary) returns _
    and volumes == overlay.volumes(Surface.new(@before), Surface.new(@after), boundary)
}

// The volumes are those between two surfaces that each follow their own segments.
pub spec fn Site.gives_along(self, blocks: [Block], before: [Segment], after: [Segment]) -> Bool {
  opaque
  @centered() returns _
    and @middle() returns _
    and @centered().gives(blocks)
    and follows(@centered().before, before, shift_to(@middle()))
    and follows(@centered().after, after, shift_to(@middle()))
}

// No facet of the survey's surface cuts across any of the segments, once it's moved by `shift`.
spec fn follows(survey: Survey, segments: [Segment], shift: Shift) -> Bool {
  opaque
  Surface.new(survey) returns _
    and every segment in segments { is_avoided(segment, Surface.new(survey), shift) }
}

spec fn is_avoided(segment: Segment, made: Surface, shift: Shift) -> Bool {
  opaque
  any a: Spot {
    any b: Spot {
      segment.has_ends(a, b, shift) and surface.all_avoid(made.facets, a, b)
    }
  }
}

// The span is a side of a triangle of this survey that's used.
spec fn is_used(span: Span, survey: Survey, boundaries: [Boundary]) -> Bool {
  Surface.new(survey) returns _ and spacing.is_used(span, Surface.new(survey), boundaries)
}

spec fn Site.is_within(self, max_side: Length?) -> Bool {
  every span: Span {
    if is_used(span, @before, @boundaries) or is_used(span, @after, @boundaries) {
      not span.is_over(max_side)
    }
  }
}

spec fn Site.has_longest_sides(self, found: Measurement) -> Bool {
  Surface.new(@before) returns _
    and Surface.new(@after) returns _
    and spacing.is_longest(found.before.squared_longest_side, Surface.new(@before), @boundaries)
    and spacing.is_longest(found.after.squared_longest_side, Surface.new(@after), @boundaries)
}

pub spec fn is_gap_in(span: Span, points: [Point], max_side: Length?) -> Bool {
  span.is_over(max_side)
    and (any point in points { point.spot == span.from })
    and any point in points { point.spot == span.to }
}

// `gaps` has just the used sides that are over the limit, moved by `shift`, once each and in order.
spec fn names_each_gap(
  gaps: [Span],
  survey: Survey,
  boundaries: [Boundary],
  max_side: Length?,
  shift: Shift,
) -> Bool {
  (every span: Span {
    if is_used(span, survey, boundaries) and span.is_over(max_side) {
      any gap in gaps { span.moves_to(gap, shift) }
    }
  })
    and (every gap in gaps {
      any span: Span {
        span.moves_to(gap, shift) and is_used(span, survey, boundaries) and span.is_over(max_side)
      }
    })
    and spacing.are_in_order(gaps)
}

// `moved` has this site's surveys and corners, in the same order, all moved by `shift`.
pub spec fn Site.moves_to(self, moved: Site, shift: Shift) -> Bool {
  @before.moves_to(moved.before, shift)
    and @after.moves_to(moved.after, shift)
    and boundary.all_move_to(@boundaries, moved.boundaries, shift)
}

// The same site, on a map whose origin is in the middle of its surveys. So a job is worked out from
// the very same numbers wherever it is. Everything is in range there, as the surveys cover the
// boundaries.
fn Site.centered(self) -> Site {
  claim @centers_to(result)
  claim @middle() returns _ and result.moves_to(self, shift_to(@middle()))

  origin = @middle()
  Site {
    before: seen_from(@before, origin),
    after: seen_from(@after, origin),
    boundaries: @boundaries.map(outline => outline.seen_from(origin.spot)),
  }
}

fn Site.middle(self) -> Point { middle_of(@before.points + @after.points) }

// The count of breaklines is left behind, so that no figure can depend on how strings were coded.
fn seen_from(survey: Survey, origin: Point) -> Survey {
  claim result.moves_to(survey, shift_to(origin)) and result.breaklines is none

  Survey { points: survey.points.map(point => point.seen_from(origin)), joins: survey.joins }
}

fn placed_at(spans: [Span], origin: Point) -> List<Span> {
  claim spacing.all_move_to(spans, result, shift_to(origin))

  spans.map(span => span.placed_at(origin.spot))
}

fn middle_of(points: [Point]) -> Point {
  claim is_middle(result, points)

  x = halfway(points.map(point => point.spot.x))
  y = halfway(points.map(point => point.spot.y))
  Point { spot: Spot { x, y }, height: halfway(points.map(point => point.height)) }
}

fn halfway(values: [Length]) -> Length {
  claim is_halfway(result, values)

  (some(low), some(high)) = (values.min(), values.max()) else panic("a survey has points")
  low + (high - low) / 2
}

pub proof fn swapping_swaps_the_totals(site: Site, swapped: Site, max_side: Length?) {
  require swapped == Site { before: site.after, after: site.before, boundaries: site.boundaries }
  claim if site.measure(max_side) returns forward {
    if swapped.measure(max_side) returns backward {
      backward.volumes == forward.volumes.swapped()
        and backward.before.squared_longest_side == forward.after.squared_longest_side
        and backward.after.squared_longest_side == forward.before.squared_longest_side
    }
  }

  claim if site.measure(max_side) returns _ { not swapped.measure(max_side) fails _ }

  if site.measure(max_side) returns _
      and (swapped.measure(max_side) returns _ or swapped.measure(max_side) fails _) {
    spec (one, other) = (site.centered(), swapped.centered())
    swapped_sites_center_alike(site, swapped, one, other)
    if swapped.measure(max_side) returns backward {
      spec forward = site.measure(max_side)
      swapped_blocks_swap(one, other, forward.blocks, backward.blocks)
      totals_swap(forward, backward)
    }
  }
}

pub proof fn moving_changes_nothing(site: Site, moved: Site, shift: Shift, max_side: Length?) {
  require site.moves_to(moved, shift)
  claim if site.measure(max_side) returns here {
    if moved.measure(max_side) returns there { there.has_figures_of(here) }
  }

  claim if site.measure(max_side) returns _ { not moved.measure(max_side) fails _ }

  if site.measure(max_side) returns _
      and (moved.measure(max_side) returns _ or moved.measure(max_side) fails _) {
    moved_sites_center_alike(site, moved, shift, site.centered(), moved.centered())
    if moved.measure(max_side) returns there {
      volumes_agree(site.centered(), site.measure(max_side), there)
    }
  }
}

pub proof fn a_limit_that_passes_changes_nothing(site: Site, max_side: Length?) {
  claim if site.measure(max_side) returns limited {
    if site.measure(none) returns free { limited.has_figures_of(free) }
  }

  claim not site.measure(none) fails _

  if site.measure(max_side) returns limited and site.measure(none) returns free {
    volumes_agree(site.centered(), limited, free)
  }
}

pub proof fn unchanged_ground_has_no_cut_or_fill(site: Site, max_side: Length?) {
  require site.before.points == site.after.points, site.before.joins == site.after.joins
  claim if site.measure(max_side) returns found {
    found.volumes.cut.is_zero() and found.volumes.fill.is_zero()
  }

  if site.measure(max_side) returns found { unchanged_totals_are_zero(site.centered(), found) }
}

// `chosen` has some of the site's boundaries, in any order.
pub proof fn chosen_blocks_keep_their_figures(site: Site, chosen: Site, max_side: Length?) {
  require chosen.before == site.before, chosen.after == site.after
  require every outline in chosen.boundaries { site.boundaries.has(outline) }
  claim if site.measure(max_side) returns whole {
    if chosen.measure(max_side) returns own {
      every i in 0..site.boundaries.size {
        every j in 0..chosen.boundaries.size {
          if site.boundaries[i] == chosen.boundaries[j] { whole.blocks[i] == own.blocks[j] }
        }
      }
    }
  }

  claim if site.measure(max_side) returns _ { not chosen.measure(max_side) fails _ }

  if site.measure(max_side) returns _
      and (chosen.measure(max_side) returns _ or chosen.measure(max_side) fails _) {
    chosen_blocks_center_alike(
      site,
      chosen,
      shift_to(site.middle()),
      site.centered(),
      chosen.centered(),
    )
    fewer_blocks_have_fewer_gaps(site.centered(), chosen.centered(), max_side)
    if chosen.measure(max_side) returns own {
      same_boundary_same_volumes(
        site.centered(),
        site.measure(max_side).blocks,
        chosen.centered(),
        own.blocks,
      )
    }
  }
}
