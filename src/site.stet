// A job whose files have passed their checks, and what's measured on it.
import parallel
import ./boundary { Boundary }
import ./geometry { Shift, Spot }
import ./length { Length }
import ./overlay
import ./prism { Volumes }
import ./spacing { Span }
import ./surface { Surface }
import ./survey { Point }

part proofs/centering

// Each survey's points are in order, with none repeated, and cover the boundary.
pub data Site { before: List<Point>, after: List<Point>, boundary: Boundary }

pub data Measurement { boundary: Boundary, before: SurveySize, after: SurveySize, volumes: Volumes }

// The counts are of the whole survey, and the side is of the triangles that are used.
pub data SurveySize { points: Int, triangles: Int, squared_longest_side: i128 }

// Each survey's used sides that are over the limit, in the files' coordinates.
pub data Gaps { before: List<Span>, after: List<Span> }

pub fn Site.measure(self, max_side: Length?) -> Measurement {
  claim if succeeds { @centered() returns _ and @centered().gives(result.volumes) }

  centered = @centered()
  (before, after) =
    parallel.both_complete(() => Surface.new(centered.before), () => Surface.new(centered.after))
  old_spacing = spacing.measure(before, centered.boundary, max_side)
  new_spacing = spacing.measure(after, centered.boundary, max_side)
  if not old_spacing.gaps.is_empty() or not new_spacing.gaps.is_empty() {
    origin = @middle().spot
    fail Gaps {
      before: old_spacing.gaps.map(gap => gap.placed_at(origin)),
      after: new_spacing.gaps.map(gap => gap.placed_at(origin)),
    }
  }

  Measurement {
    boundary: @boundary,
    before: SurveySize {
      points: @before.size,
      triangles: before.facets.size,
      squared_longest_side: old_spacing.squared_longest_side,
    },
    after: SurveySize {
      points: @after.size,
      triangles: after.facets.size,
      squared_longest_side: new_spacing.squared_longest_side,
    },
    volumes: overlay.volumes(before, after, centered.boundary),
  }
}

// The volumes are those between the surfaces of this site's points, inside its boundary.
spec fn Site.gives(self, volumes: Volumes) -> Bool {
  Surface.new(@before) returns _
    and Surface.new(@after) returns _
    and overlay.volumes(Surface.new(@before), Surface.new(@after), @boundary) returns _
    and volumes == overlay.volumes(Surface.new(@before), Surface.new(@after), @boundary)
}

// `moved` has this site's points and corners, in the same order, all moved by `shift`.
pub spec fn Site.moves_to(self, moved: Site, shift: Shift) -> Bool {
  survey.all_move_to(@before, moved.before, shift)
    and survey.all_move_to(@after, moved.after, shift)
    and geometry.all_move_to(@boundary.spots, moved.boundary.spots, shift)
}

// The same site, on a map whose origin is in the middle of its surveys. So a job is worked out from
// the very same numbers wherever it is. Everything is in range there, as the surveys cover the
// boundary.
fn Site.centered(self) -> Site {
  claim @centers_to(result)

  origin = @middle()
  Site {
    before: seen_from(@before, origin),
    after: seen_from(@after, origin),
    boundary: @boundary.seen_from(origin.spot),
  }
}

fn Site.middle(self) -> Point { middle_of(@before + @after) }

fn seen_from(points: [Point], origin: Point) -> List<Point> {
  claim survey.all_move_to(result, points, shift_to(origin))

  points.map(point => point.seen_from(origin))
}

fn middle_of(points: [Point]) -> Point {
  claim is_middle(result, points)

  x = halfway(points.map(point => point.spot.x))
  y = halfway(points.map(point => point.spot.y))
  Point { spot: Spot { x, y }, height: halfway(points.map(point => point.height)) }
}

fn halfway(values: [Length]) -> Length {
  claim is_halfway(result, values)

  (some(low), some(high)) = (values.min(), values.max()) else panic("a survey has points")
  low + (high - low) / 2
}

pub proof fn swapping_swaps_the_totals(site: Site, swapped: Site, max_side: Length?) {
  require swapped == Site { before: site.after, after: site.before, boundary: site.boundary }
  claim if site.measure(max_side) returns forward {
    if swapped.measure(max_side) returns backward { backward.volumes == forward.volumes.swapped() }
  }

  if site.measure(max_side) returns _ and swapped.measure(max_side) returns _ {
    spec (one, other) = (site.centered(), swapped.centered())
    swapped_sites_center_alike(site, swapped, one, other)
    overlay.swapping_swaps_the_totals(Surface.new(one.before), Surface.new(one.after), one.boundary)
  }
}

pub proof fn moving_changes_no_total(site: Site, moved: Site, shift: Shift, max_side: Length?) {
  require site.moves_to(moved, shift)
  claim if site.measure(max_side) returns here {
    if moved.measure(max_side) returns there { there.volumes == here.volumes }
  }

  if site.measure(max_side) returns _ and moved.measure(max_side) returns _ {
    moved_sites_center_alike(site, moved, shift, site.centered(), moved.centered())
  }
}
