// A job whose files have passed their checks, and what's measured on it.
import parallel
import ./boundary { Boundary }
import ./overlay
import ./prism { Volumes }
import ./surface { Surface }
import ./survey { Point }

// Each survey's points are in order, with none repeated, and cover the boundary.
pub data Site { before: List<Point>, after: List<Point>, boundary: Boundary }

pub data Measurement { boundary: Boundary, before: SurveySize, after: SurveySize, volumes: Volumes }

pub data SurveySize { points: Int, triangles: Int }

pub fn Site.measure(self) -> Measurement {
  claim Surface.new(@before) returns _
    and Surface.new(@after) returns _
    and overlay.volumes(Surface.new(@before), Surface.new(@after), @boundary) returns _
    and result.volumes == overlay.volumes(Surface.new(@before), Surface.new(@after), @boundary)

  (before, after) = parallel.both_complete(() => Surface.new(@before), () => Surface.new(@after))
  Measurement {
    boundary: @boundary,
    before: SurveySize { points: @before.size, triangles: before.facets.size },
    after: SurveySize { points: @after.size, triangles: after.facets.size },
    volumes: overlay.volumes(before, after, @boundary),
  }
}

pub proof fn swapping_swaps_the_totals(site: Site, swapped: Site) {
  require swapped == Site { before: site.after, after: site.before, boundary: site.boundary }
  claim if site.measure() returns forward {
    if swapped.measure() returns backward { backward.volumes == forward.volumes.swapped() }
  }

  if site.measure() returns _ and swapped.measure() returns _ {
    overlay.swapping_swaps_the_totals(
      Surface.new(site.before),
      Surface.new(site.after),
      site.boundary,
    )
  }
}
