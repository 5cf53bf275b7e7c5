// Lays one surface over the other, and adds up the prisms between them inside the boundary.
import big { Integer, Nat }
import parallel
import ./box_tree { BoxTree, Bounds }
import ./boundary { Boundary, exact_doubled_area }
import ./geometry { Spot }
import ./prism { Plane, Prism, Volumes }
import ./region { Region, Slope }
import ./surface { Facet, Surface }

// A prism that was counted, with the position and the plane of its facet in each surface.
data Counted { prism: Prism, facets: (Int, Int), planes: (Plane, Plane) }

// The prism stands inside both of its facets, and was measured between their planes.
spec fn Counted.is_between(self, leading: Surface, trailing: Surface) -> Bool {
  leading.facets.get(@facets.0) is some(leading_facet)
    and trailing.facets.get(@facets.1) is some(trailing_facet)
    and leading_facet.spans(@prism)
    and trailing_facet.spans(@prism)
    and leading_facet.lies_in(@planes.0)
    and trailing_facet.lies_in(@planes.1)
    and @prism.lies_between(@planes.0, @planes.1)
}

// The totals of some prisms. `area` is the ground that they stand on, in square ticks.
type Tally { volumes: Volumes, area: Nat, count: Int, prisms: ProofOnly<List<Counted>> }
  claim @volumes.cut.value() == @prisms.sum(counted => counted.prism.cut.volume.value())
  claim @volumes.fill.value() == @prisms.sum(counted => counted.prism.fill.volume.value())
  claim @area.value() == @prisms.sum(counted => counted.prism.total_area())
  claim @count == @prisms.size

spec fn Tally.is_between(self, leading: Surface, trailing: Surface) -> Bool {
  every counted in @prisms { counted.is_between(leading, trailing) }
}

spec fn Tally.times_counted(self, facets: (Int, Int)) -> Int {
  @prisms.count(counted => counted.facets == facets)
}

fn Tally.empty() -> Tally {
  Tally { volumes: Volumes.zero(), area: Nat.zero(), count: 0, prisms: proof_only([]) }
}

fn Tally.add(edit self, other: Tally) {
  claim @prisms == old @prisms + other.prisms

  @volumes.add(other.volumes)
  @area = @area.add(other.area)
  @count += other.count
  @prisms = proof_only(@prisms + other.prisms)
}

// Whether the prisms stand on as much ground as the boundary encloses. Each prism has at most two
// wedges, and each wedge's area is rounded up by less than a square tick.
fn Tally.accounts_for(self, boundary: Boundary) -> Bool {
  doubled_excess = @area.to_integer().mul_int(2).sub(boundary.doubled_area())
  doubled_excess.sign() >= 0 and doubled_excess.compare(Integer.from_int(4 * @count)) <= 0
}

// Each prism is between a facet of each surface, no two are between the same facets, and together
// they stand on the boundary's area, to within two square ticks each.
spec fn Tally.measures(self, leading: Surface, trailing: Surface, boundary: Boundary) -> Bool {
  @is_between(leading, trailing)
    and (every facets: (Int, Int) { @times_counted(facets) <= 1 })
    and 0 <= 2 * @area.value() - exact_doubled_area(boundary.spots) <= 4 * @prisms.size
}

// The same two surfaces are always overlaid the same way round, whichever was surveyed first.
pub fn volumes(before: Surface, after: Surface, boundary: Boundary) -> Volumes {
  claim if before.facets == after.facets {
    result.cut.is_zero() and result.fill.is_zero()
  } else if leads(before, after) {
    result == measure(before, after, boundary).volumes
  } else {
    result == measure(after, before, boundary).volumes.swapped()
  }

  if before.facets == after.facets { return Volumes.zero() }
  if leads(before, after) { return measure(before, after, boundary).volumes }
  measure(after, before, boundary).volumes.swapped()
}

// The work is shared among the cores by the facets of the surface that leads, so that's the one
// with more. A tie is broken by the facets themselves.
fn leads(surface: Surface, other: Surface) -> Bool {
  (size, other_size) = (surface.facets.size, other.facets.size)
  if size == other_size { surface.facets < other.facets } else { size > other_size }
}

// Each prism stands on the ground that the boundary shares with one facet of each surface. Its
// volumes depend on that ground and those two planes alone, and whole numbers add up alike in any
// order. So the totals don't depend on how the work is divided.
//
// Either survey may lead. The tally's cut is where `leading` is the higher surface, so `volumes`
// swaps the totals back if that's the later one.
fn measure(leading: Surface, trailing: Surface, boundary: Boundary) -> Tally {
  claim result.measures(leading, trailing, boundary)

  tally = measure_under(leading.tree, leading, trailing, Region.of(boundary.spots))
  if not tally.accounts_for(boundary) {
    panic("the ground that was measured isn't the boundary's area, so no volumes can be given")
  }

  tally
}

// Covers the facets of `leading` that are in `tree`. The boundary is trimmed on the way down, so
// that each facet has only the few sides near it to deal with.
fn measure_under(tree: BoxTree, leading: Surface, trailing: Surface, area: Region) -> Tally {
  claim result.is_between(leading, trailing)
  claim every facets: (Int, Int) { result.times_counted(facets) <= tree.times_listed(facets.0) }

  nearby = area.clip_to_bounds(tree.bounds)
  if nearby.is_empty() { return Tally.empty() }

  match tree.contents {
    :branch(children) => {
      parts = parallel.map(children, child => measure_under(child, leading, trailing, nearby))
      prove every at in 0..parts.size { parts[at].is_between(leading, trailing) }
      prove every facets: (Int, Int) {
        parts.sum(part => part.times_counted(facets)) <= tree.times_listed(facets.0)
      } by {
        branches_count_once(parts, children, facets)
      }

      sum(parts)
    }
    :leaf(entries) => {
      var tally = Tally.empty()
      for at, entry in entries {
        invariant every facets: (Int, Int) {
          tally.times_counted(facets) <= entries[..at].count(done => done.index == facets.0)
        }

        tally.add(measure_facet(entry.index, leading, trailing, nearby))
      }

      tally
    }
  }
}

proof fn branches_count_once(parts: [Tally], children: [BoxTree], facets: (Int, Int)) {
  require parts.size == children.size
  require every at in 0..parts.size {
    parts[at].times_counted(facets) <= children[at].times_listed(facets.0)
  }

  claim parts.sum(part => part.times_counted(facets))
    <= children
      .flat_map(child => box_tree.entries_in(child.contents))
      .count(entry => entry.index == facets.0)

  if parts.size > 0 {
    branches_count_once(parts[..parts.size - 1], children[..parts.size - 1], facets)
  }
}

// Covers the facet of `leading` that's at `index`.
fn measure_facet(index: Int, leading: Surface, trailing: Surface, area: Region) -> Tally {
  claim result.is_between(leading, trailing)
  claim every facets: (Int, Int) {
    result.times_counted(facets) <= if facets.0 == index { 1 } else { 0 }
  }

  facet = leading.facets[index]
  inside = facet.clip(area)
  if inside.is_empty() { return Tally.empty() }

  measure_pairs(index, trailing.overlapping(facet), leading, trailing, inside)
}

// With this few edges or facets, trimming a region costs about as much as it saves.
const few = 8

// Covers the ground in `area` that the facet of `leading` at `index` shares with each of `others`,
// which are positions in `trailing`. One large facet can have much of the boundary in it, so that's
// trimmed again for each half of them.
fn measure_pairs(
  index: Int,
  others: [Int],
  leading: Surface,
  trailing: Surface,
  area: Region,
) -> Tally {
  proved require leading.facets.get(index) is some(facet) and facet.contains(area)
  claim result.is_between(leading, trailing)
  claim every facets: (Int, Int) {
    result.times_counted(facets) <= if facets.0 == index { others.count_of(facets.1) } else { 0 }
  }

  var tally = Tally.empty()
  if area.is_empty() { return tally }

  if others.size > few and area.edges.size > few {
    (first, second) = (others[..others.size / 2], others[others.size / 2..])
    tally.add(
      measure_pairs(index, first, leading, trailing, area.clip_to_bounds(trailing.bounds_of(first)))
    )
    tally.add(
      measure_pairs(
        index,
        second,
        leading,
        trailing,
        area.clip_to_bounds(trailing.bounds_of(second)),
      )
    )
    return tally
  }

  plane = leading.facets[index].plane()
  for at, other_index in others {
    invariant every facets: (Int, Int) {
      tally.times_counted(facets)
        <= if facets.0 == index { others[..at].count_of(facets.1) } else { 0 }
    }

    other = trailing.facets[other_index]
    other_plane = other.plane()
    found = prism.measure(other.clip(area), plane, other_plane)
    spec counted = Counted {
      prism: found,
      facets: (index, other_index),
      planes: (plane, other_plane),
    }

    prove counted.is_between(leading, trailing)
    tally.add(Tally {
      volumes: found.volumes(),
      area: found.area(),
      count: 1,
      prisms: proof_only([counted]),
    })
  }

  tally
}

fn sum(parts: [Tally]) -> Tally {
  claim every counted in result.prisms {
    any part in parts { part.prisms.has(counted) }
  }

  claim every facets: (Int, Int) {
    result.times_counted(facets) == parts.sum(part => part.times_counted(facets))
  }

  var total = Tally.empty()
  for part in parts { total.add(part) }
  total
}

pub proof fn swapping_swaps_the_totals(before: Surface, after: Surface, boundary: Boundary) {
  claim if volumes(before, after, boundary) returns forward {
    if volumes(after, before, boundary) returns backward { backward == forward.swapped() }
  }
}
