// How far apart a survey's points are, where the volumes rest on them.
import ./boundary { Boundary }
import ./geometry { Spot, squared_distance }
import ./surface { Facet, Surface }

// A side of a facet, on the map. The lesser end comes first.
pub data Span { from: Spot, to: Spot }

fn Span.between(a: Spot, b: Spot) -> Span {
  if a < b { Span { from: a, to: b } } else { Span { from: b, to: a } }
}

// In square ticks, so that it's exact.
pub fn Span.squared_length(self) -> i128 { squared_distance(@from, @to) }

fn sides_of(facet: Facet) -> [Span; 3] {
  (a, b, c) = (facet.a.spot, facet.b.spot, facet.c.spot)
  [Span.between(a, b), Span.between(b, c), Span.between(c, a)]
}

// The square of the longest side of any facet that's used. A side counts whole, even where it runs
// outside the boundary.
pub fn squared_longest_side(surface: Surface, boundary: Boundary) -> i128 {
  var longest: i128 = 0
  for at in surface.used(boundary) {
    for side in sides_of(surface.facets[at]) { longest = max(longest, side.squared_length()) }
  }

  longest
}
