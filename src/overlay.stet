// Lays one surface over the other, and adds up the prisms between them inside the boundary.
import parallel
import ./box_tree { BoxTree, Bounds }
import ./boundary { Boundary }
import ./geometry { Spot }
import ./prism { Volumes }
import ./region { Region }
import ./surface { Facet, Surface }

// Each prism stands on the ground that the boundary shares with one facet of each surface. Its
// volumes depend on that ground and those two planes alone, and whole numbers add up alike in any
// order. So the totals don't depend on which survey comes first, or on how the work is divided.
pub fn measure(before: Surface, after: Surface, boundary: Boundary) -> Volumes {
  measure_under(before.tree, before, after, Region.of(boundary.spots))
}

// Covers the facets of `before` that are in `tree`. The boundary is trimmed on the way down, so
// that each facet has only the few sides near it to deal with.
fn measure_under(tree: BoxTree, before: Surface, after: Surface, area: Region) -> Volumes {
  nearby = clip_to_bounds(area, tree.bounds)
  if nearby.is_empty() { return Volumes.zero() }

  sum(match tree.contents {
    :branch(children) =>
      parallel.map(children, child => measure_under(child, before, after, nearby))
    :leaf(entries) => entries.map(entry => measure_facet(before.facets[entry.index], after, nearby))
  })
}

fn measure_facet(facet: Facet, after: Surface, area: Region) -> Volumes {
  inside = facet.clip(area)
  if inside.is_empty() { return Volumes.zero() }

  plane = facet.plane()
  sum(
    after.overlapping(facet)
      .map(other => prism.measure(other.clip(inside), plane, other.plane()).volumes())
  )
}

fn clip_to_bounds(area: Region, bounds: Bounds) -> Region {
  (low, high) = (bounds.low, bounds.high)
  area.clip_to_convex([low, Spot { x: high.x, y: low.y }, high, Spot { x: low.x, y: high.y }])
}

fn sum(parts: [Volumes]) -> Volumes {
  var total = Volumes.zero()
  for part in parts { total.add(part) }
  total
}
