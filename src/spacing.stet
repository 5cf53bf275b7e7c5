// How far apart a survey's points are, where the volumes rest on them.
import ./boundary { Boundary }
import ./geometry { Spot, squared_distance }
import ./length { Length }
import ./surface { Facet, Surface }

// A side of a facet, on the map. The lesser end comes first.
pub data Span { from: Spot, to: Spot }

pub Span is Ordered

fn Span.between(a: Spot, b: Spot) -> Span {
  if a < b { Span { from: a, to: b } } else { Span { from: b, to: a } }
}

// In square ticks, so that it's exact.
pub fn Span.squared_length(self) -> i128 { squared_distance(@from, @to) }

pub spec fn Span.exact_square(self) -> Int {
  (@to.x - @from.x) * (@to.x - @from.x) + (@to.y - @from.y) * (@to.y - @from.y)
}

pub spec fn Span.is_over(self, max_side: Length?) -> Bool {
  max_side is some(limit) and @exact_square() > limit * limit
}

// Where this span is on the whole map, if it's on one whose origin is at `origin`.
pub fn Span.placed_at(self, origin: Spot) -> Span {
  Span { from: @from.placed_at(origin), to: @to.placed_at(origin) }
}

fn sides_of(facet: Facet) -> [Span; 3] {
  (a, b, c) = (facet.a.spot, facet.b.spot, facet.c.spot)
  [Span.between(a, b), Span.between(b, c), Span.between(c, a)]
}

// The sides of the facets that are used. `gaps` has those that are over the limit, once each and in
// order.
pub data Spacing { squared_longest_side: i128, gaps: List<Span> }

// A side counts whole, even where it runs outside the boundary.
pub fn measure(surface: Surface, boundary: Boundary, max_side: Length?) -> Spacing {
  var longest: i128 = 0, gaps = List<Span>()
  for at in surface.used(boundary) {
    for side in sides_of(surface.facets[at]) {
      square = side.squared_length()
      longest = max(longest, square)
      if max_side is some(limit) and square > i128(limit) * limit { gaps.push(side) }
    }
  }

  gaps.sort()
  gaps.dedup()
  Spacing { squared_longest_side: longest, gaps }
}
