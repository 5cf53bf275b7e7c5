// Why a site is centered on the same numbers wherever it is, and whichever survey comes first.
part of site

spec fn shift_to(origin: Point) -> Shift {
  Shift { x: origin.spot.x, y: origin.spot.y, height: origin.height }
}

spec fn is_halfway(middle: Int, values: [Length]) -> Bool {
  any low in values {
    any high in values {
      middle == low + (high - low) / 2 and every value in values { low <= value <= high }
    }
  }
}

spec fn is_middle(origin: Point, points: [Point]) -> Bool {
  is_halfway(origin.spot.x, points.map(point => point.spot.x))
    and is_halfway(origin.spot.y, points.map(point => point.spot.y))
    and is_halfway(origin.height, points.map(point => point.height))
}

spec fn Site.points(self) -> [Point] { @before.points + @after.points }

spec fn Site.has_no_counts(self) -> Bool {
  @before.breaklines is none and @after.breaklines is none
}

spec fn Site.centers_to(self, centered: Site) -> Bool {
  centered.has_no_counts() and any origin: Point {
    is_middle(origin, @points()) and centered.moves_to(self, shift_to(origin))
  }
}

proof fn halfway_moves(
  values: [Length],
  moved: [Length],
  distance: Int,
  middle: Int,
  moved_middle: Int,
) {
  require every value in values {
    any other in moved { other == value + distance }
  }

  require every other in moved {
    any value in values { other == value + distance }
  }

  require is_halfway(middle, values), is_halfway(moved_middle, moved)
  claim moved_middle == middle + distance
}

proof fn middle_moves(
  points: [Point],
  moved: [Point],
  shift: Shift,
  origin: Point,
  moved_origin: Point,
) {
  require every point in points {
    any other in moved { point.moves_to(other, shift) }
  }

  require every other in moved {
    any point in points { point.moves_to(other, shift) }
  }

  require is_middle(origin, points), is_middle(moved_origin, moved)
  claim origin.moves_to(moved_origin, shift)

  spec (xs, moved_xs) = (points.map(point => point.spot.x), moved.map(point => point.spot.x))
  spec (ys, moved_ys) = (points.map(point => point.spot.y), moved.map(point => point.spot.y))
  spec (heights, moved_heights) =
    (points.map(point => point.height), moved.map(point => point.height))
  halfway_moves(xs, moved_xs, shift.x, origin.spot.x, moved_origin.spot.x)
  halfway_moves(ys, moved_ys, shift.y, origin.spot.y, moved_origin.spot.y)
  halfway_moves(heights, moved_heights, shift.height, origin.height, moved_origin.height)
}

proof fn moved_sites_center_alike(site: Site, moved: Site, shift: Shift, one: Site, other: Site) {
  require site.moves_to(moved, shift), site.centers_to(one), moved.centers_to(other)
  claim one == other

  spec (points, moved_points) = (site.points(), moved.points())
  prove every origin: Point {
    every moved_origin: Point {
      if is_middle(origin, points) and is_middle(moved_origin, moved_points) {
        origin.moves_to(moved_origin, shift)
      }
    }
  } by {
    middle_moves(points, moved_points, shift, origin, moved_origin)
  }
}

proof fn swapped_sites_center_alike(site: Site, swapped: Site, one: Site, other: Site) {
  require swapped == Site { before: site.after, after: site.before, boundaries: site.boundaries }
  require site.centers_to(one), swapped.centers_to(other)
  claim other == Site { before: one.after, after: one.before, boundaries: one.boundaries }

  spec (points, swapped_points) = (site.points(), swapped.points())
  prove every origin: Point {
    every swapped_origin: Point {
      if is_middle(origin, points) and is_middle(swapped_origin, swapped_points) {
        origin == swapped_origin
      }
    }
  } by {
    middle_moves(points, swapped_points, Shift { x: 0, y: 0, height: 0 }, origin, swapped_origin)
  }
}

// The middle is that of the surveys alone, so both sites are moved by the same shift.
proof fn chosen_blocks_center_alike(
  site: Site,
  chosen: Site,
  shift: Shift,
  one: Site,
  other: Site,
) {
  require chosen.before == site.before, chosen.after == site.after
  require every outline in chosen.boundaries { site.boundaries.has(outline) }
  require one.moves_to(site, shift), other.moves_to(chosen, shift)
  require one.has_no_counts(), other.has_no_counts()
  claim one.before == other.before and one.after == other.after
  claim every i in 0..site.boundaries.size {
    every j in 0..chosen.boundaries.size {
      if site.boundaries[i] == chosen.boundaries[j] { one.boundaries[i] == other.boundaries[j] }
    }
  }

  claim every outline in other.boundaries { one.boundaries.has(outline) }
}
