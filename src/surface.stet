// A survey's points, joined into triangles.
import parallel
import ./boundary { Boundary }
import ./box_tree { BoxTree, Bounds }
import ./delaunay
import ./geometry { Spot, is_well_inside, triangle_holds, turn }
import ./hull
import ./prism { Plane, Prism }
import ./region { Region, Slope, side_from }
import ./span { Span }
import ./survey { Point, Survey }
import ./tiling

part proofs/avoidance

// One triangle of a surface. Its corners run counterclockwise.
pub data Facet { a: Point, b: Point, c: Point }

pub Facet is Ordered

// The tree's entries are positions in `facets`.
pub type Surface { pub readonly facets: List<Facet>, pub readonly tree: BoxTree }
  claim every index: Int { @tree.times_listed(index) <= 1 }
  // No ground is inside two facets.
  claim every target: Spot {
    @facets.count(facet => is_well_inside(facet.a.spot, facet.b.spot, facet.c.spot, target)) <= 1
  }

// The points must be in order of their spots, with none repeated, and not all in one line.
pub fn Surface.new(survey: Survey) -> Surface {
  claim every facet in result.facets {
    survey.points.has(facet.a) and survey.points.has(facet.b) and survey.points.has(facet.c)
  }

  // All the ground inside the points' hull is in a facet.
  claim every target: Spot {
    if hull.around(survey.points.map(point => point.spot)) is some(ground)
        and hull.is_well_within(ground.sides, target) {
      any facet in result.facets {
        triangle_holds(facet.a.spot, facet.b.spot, facet.c.spot, target)
      }
    }
  }

  // No facet cuts across a segment.
  claim every join in survey.joins {
    if survey.points.get(join.0) is some(from)
        and survey.points.get(join.1) is some(to)
        and from.spot != to.spot {
      all_avoid(result.facets, from.spot, to.spot)
    }
  }

  points = survey.points
  spots = points.map(point => point.spot)
  ground = hull.around(spots) else panic("the points are all in one line")
  triangles = delaunay.triangulate(spots, survey.joins)
  if not tiling.tiles(triangles, spots, ground) {
    panic("a survey's triangles don't cover its ground just once, so no volumes can be given")
  }

  facets = triangles.map(([a, b, c]) => Facet { a: points[a], b: points[b], c: points[c] })
  prove every target: Spot {
    facets.count(facet => is_well_inside(facet.a.spot, facet.b.spot, facet.c.spot, target))
      == triangles.count(corners => tiling.has_well_inside(corners, spots, target))
  } by {
    counts_agree(facets, triangles, spots, target)
  }

  tree = box_tree.build(facets.map(facet => facet.bounds()))
  spans = survey.joins.map(((from, to)) => Span { from: spots[from], to: spots[to] })
  if spans.any(span => any_cuts_across(facets, tree, span)) {
    panic("a survey's triangles cut across a breakline, so no volumes can be given")
  }

  Surface { facets, tree }
}

pub spec fn all_avoid(facets: [Facet], from: Spot, to: Spot) -> Bool {
  opaque
  every facet in facets { facet.avoids(from, to) }
}

fn any_cuts_across(facets: [Facet], tree: BoxTree, span: Span) -> Bool {
  proved require tree.lists(facets.map(facet => facet.bounds()))
  claim if span.from != span.to and not result { all_avoid(facets, span.from, span.to) }

  prove every facet in facets {
    facet.bounds().meets(span.bounds()) or facet.avoids(span.from, span.to)
  } by {
    distant_facet_avoids(facet, span)
  }

  tree.search(span.bounds()).any(at => facets[at].cuts_across(span))
}

proof fn counts_agree(facets: [Facet], triangles: [[Int; 3]], spots: [Spot], target: Spot) {
  require facets.size == triangles.size
  require every at, facet in facets {
    is_well_inside(facet.a.spot, facet.b.spot, facet.c.spot, target)
      == tiling.has_well_inside(triangles[at], spots, target)
  }

  claim facets.count(facet => is_well_inside(facet.a.spot, facet.b.spot, facet.c.spot, target))
    == triangles.count(corners => tiling.has_well_inside(corners, spots, target))
}

// The positions of the facets that share some area with `other`, and don't just touch it. They
// come in the tree's order, so those that are close in the list tend to be close on the map.
pub fn Surface.overlapping(self, other: Facet) -> List<Int> {
  claim every index: Int { result.count_of(index) <= 1 }

  @tree.search(other.bounds())
    .filter(index => not @facets[index].shuts_out(other) and not other.shuts_out(@facets[index]))
}

// The positions of the facets that are used: those that share some area with the inside of the
// boundary, and don't just touch it.
pub fn Surface.used(self, boundary: Boundary) -> List<Int> {
  @used_under(@tree, Region.of(boundary.spots))
}

// The boundary is trimmed on the way down, so that only the facets near its edge are clipped.
fn Surface.used_under(self, tree: BoxTree, area: Region) -> List<Int> {
  nearby = area.clip_to_bounds(tree.bounds)
  if nearby.is_empty() { return [] }
  if nearby.fills(tree.bounds) { return tree.search(tree.bounds) }

  match tree.contents {
    :branch(children) =>
      parallel.map(children, child => @used_under(child, nearby)).flat_map(part => copy part)
    :leaf(entries) =>
      entries.map(entry => entry.index).filter(at => @facets[at].clip(nearby).encloses_ground())
  }
}

// The box around the facets at some positions.
pub fn Surface.bounds_of(self, positions: [Int]) -> Bounds {
  require not positions.is_empty()

  var bounds = @facets[positions[0]].bounds()
  for at in positions { bounds = bounds.union(@facets[at].bounds()) }
  bounds
}

pub spec fn Facet.lies_in(self, plane: Plane) -> Bool {
  plane.passes_through(@a) and plane.passes_through(@b) and plane.passes_through(@c)
}

pub fn Facet.plane(self) -> Plane {
  claim @lies_in(result)

  Plane.through(@a, @b, @c)
}

// The part of `area` that this facet covers.
pub fn Facet.clip(self, area: Region) -> Region {
  claim @contains(result)
  claim every side: Slope {
    if area.is_within(side) { result.is_within(side) }
  }

  area.clip_to_convex([@a.spot, @b.spot, @c.spot])
}

pub spec fn Facet.spans(self, prism: Prism) -> Bool {
  @contains(prism.cut.base) and @contains(prism.fill.base) and @contains(prism.level.base)
}

pub spec fn Facet.contains(self, area: Region) -> Bool {
  area.is_within(side_from(@a.spot, @b.spot))
    and area.is_within(side_from(@b.spot, @c.spot))
    and area.is_within(side_from(@c.spot, @a.spot))
}

fn Facet.bounds(self) -> Bounds {
  Bounds.of(@a.spot).union(Bounds.of(@b.spot)).union(Bounds.of(@c.spot))
}

// Whether one of this facet's sides has all of `other` on its outside.
fn Facet.shuts_out(self, other: Facet) -> Bool {
  other.is_right_of(@a.spot, @b.spot)
    or other.is_right_of(@b.spot, @c.spot)
    or other.is_right_of(@c.spot, @a.spot)
}

spec fn Facet.avoids(self, from: Spot, to: Spot) -> Bool {
  geometry.triangle_avoids(@a.spot, @b.spot, @c.spot, from, to)
}

// Whether a segment passes through the inside of this facet. Only the segment's line, or one of the
// facet's, could keep the two apart.
fn Facet.cuts_across(self, span: Span) -> Bool {
  claim result or span.from == span.to or @avoids(span.from, span.to)

  (from, to) = (span.from, span.to)
  proof own_lines_keep_apart(self, from, to)
  (a, b, c) = (@a.spot, @b.spot, @c.spot)
  not @is_right_of(from, to)
    and not @is_right_of(to, from)
    and [(a, b), (b, c), (c, a)].all(((p, q)) => turn(p, q, from) > 0 or turn(p, q, to) > 0)
}

fn Facet.is_right_of(self, from: Spot, to: Spot) -> Bool {
  [@a, @b, @c].all(corner => turn(from, to, corner.spot) <= 0)
}
