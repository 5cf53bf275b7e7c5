// Lays one surface over the other, and adds up the prisms between them inside the boundary.
import big { Integer, Nat }
import parallel
import ./box_tree { BoxTree, Bounds }
import ./boundary { Boundary }
import ./geometry { Spot }
import ./prism { Prism, Volumes }
import ./region { Region }
import ./surface { Facet, Surface }

// The totals of some prisms. `area` is the ground that they stand on, in square ticks.
pub type Tally { pub readonly volumes: Volumes, area: Nat, count: Int }

fn Tally.empty() -> Tally {
  Tally { volumes: Volumes.zero(), area: Nat.zero(), count: 0 }
}

fn Tally.of(prism: Prism) -> Tally {
  Tally { volumes: prism.volumes(), area: prism.area(), count: 1 }
}

fn Tally.add(edit self, other: Tally) {
  @volumes.add(other.volumes)
  @area = @area.add(other.area)
  @count += other.count
}

// Whether the prisms stand on as much ground as the boundary encloses. Each prism has at most two
// wedges, and each wedge's area is rounded up by less than a square tick.
fn Tally.accounts_for(self, boundary: Boundary) -> Bool {
  doubled_excess = @area.to_integer().mul_int(2).sub(boundary.doubled_area())
  doubled_excess.sign() >= 0 and doubled_excess.compare(Integer.from_int(4 * @count)) <= 0
}

// Each prism stands on the ground that the boundary shares with one facet of each surface. Its
// volumes depend on that ground and those two planes alone, and whole numbers add up alike in any
// order. So the totals don't depend on which survey comes first, or on how the work is divided.
pub fn measure(before: Surface, after: Surface, boundary: Boundary) -> Tally {
  tally = measure_under(before.tree, before, after, Region.of(boundary.spots))
  if not tally.accounts_for(boundary) {
    panic("the ground that was measured isn't the boundary's area, so no volumes can be given")
  }

  tally
}

// Covers the facets of `before` that are in `tree`. The boundary is trimmed on the way down, so
// that each facet has only the few sides near it to deal with.
fn measure_under(tree: BoxTree, before: Surface, after: Surface, area: Region) -> Tally {
  nearby = clip_to_bounds(area, tree.bounds)
  if nearby.is_empty() { return Tally.empty() }

  sum(match tree.contents {
    :branch(children) =>
      parallel.map(children, child => measure_under(child, before, after, nearby))
    :leaf(entries) => entries.map(entry => measure_facet(before.facets[entry.index], after, nearby))
  })
}

fn measure_facet(facet: Facet, after: Surface, area: Region) -> Tally {
  var tally = Tally.empty()
  inside = facet.clip(area)
  if inside.is_empty() { return tally }

  plane = facet.plane()
  for other in after.overlapping(facet) {
    tally.add(Tally.of(prism.measure(other.clip(inside), plane, other.plane())))
  }

  tally
}

fn clip_to_bounds(area: Region, bounds: Bounds) -> Region {
  (low, high) = (bounds.low, bounds.high)
  area.clip_to_convex([low, Spot { x: high.x, y: low.y }, high, Spot { x: low.x, y: high.y }])
}

fn sum(parts: [Tally]) -> Tally {
  var total = Tally.empty()
  for part in parts { total.add(part) }
  total
}
