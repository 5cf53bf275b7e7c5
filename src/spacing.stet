// How far apart a survey's points are, where the volumes rest on them.
import ./boundary { Boundary }
import ./geometry { Shift, Spot, squared_distance }
import ./length { Length }
import ./surface { Facet, Surface }

// A side of a facet, on the map. The lesser end comes first.
pub data Span { from: Spot, to: Spot }

pub Span is Ordered

fn Span.between(a: Spot, b: Spot) -> Span {
  if a < b { Span { from: a, to: b } } else { Span { from: b, to: a } }
}

// In square ticks, so that it's exact.
pub fn Span.squared_length(self) -> i128 {
  claim result == @exact_square()

  squared_distance(@from, @to)
}

pub spec fn Span.exact_square(self) -> Int {
  (@to.x - @from.x) * (@to.x - @from.x) + (@to.y - @from.y) * (@to.y - @from.y)
}

pub spec fn Span.is_over(self, max_side: Length?) -> Bool {
  max_side is some(limit) and @exact_square() > limit * limit
}

fn Span.exceeds(self, max_side: Length?) -> Bool {
  claim result == @is_over(max_side)

  max_side is some(limit) and @squared_length() > i128(limit) * limit
}

pub spec fn Span.moves_to(self, moved: Span, shift: Shift) -> Bool {
  @from.moves_to(moved.from, shift) and @to.moves_to(moved.to, shift)
}

pub spec fn all_move_to(spans: [Span], moved: [Span], shift: Shift) -> Bool {
  moved.size == spans.size and every at in 0..spans.size { spans[at].moves_to(moved[at], shift) }
}

// Where this span is on the whole map, if it's on one whose origin is at `origin`.
pub fn Span.placed_at(self, origin: Spot) -> Span {
  Span { from: @from.placed_at(origin), to: @to.placed_at(origin) }
}

spec fn Span.joins(self, a: Spot, b: Spot) -> Bool {
  @from <= @to and ((@from == a and @to == b) or (@from == b and @to == a))
}

spec fn Span.is_side_of(self, facet: Facet) -> Bool {
  (a, b, c) = (facet.a.spot, facet.b.spot, facet.c.spot)
  @joins(a, b) or @joins(b, c) or @joins(c, a)
}

spec fn Span.is_side_at(self, facets: [Facet], positions: [Int]) -> Bool {
  any at in positions { facets.get(at) is some(facet) and @is_side_of(facet) }
}

pub spec fn Span.is_used(self, surface: Surface, boundaries: [Boundary]) -> Bool {
  any boundary in boundaries {
    surface.used(boundary) returns _ and @is_side_at(surface.facets, surface.used(boundary))
  }
}

pub spec fn are_in_order(spans: [Span]) -> Bool {
  every i in 0..spans.size {
    every j in i + 1..spans.size { spans[i] < spans[j] }
  }
}

fn sides_of(facet: Facet) -> [Span; 3] {
  claim every span: Span { result.has(span) == span.is_side_of(facet) }

  (a, b, c) = (facet.a.spot, facet.b.spot, facet.c.spot)
  [Span.between(a, b), Span.between(b, c), Span.between(c, a)]
}

fn longest_of(sides: [Span; 3]) -> i128 {
  claim every side in sides { side.exact_square() <= result }
  claim any side in sides { side.exact_square() == result }

  max(sides[0].squared_length(), max(sides[1].squared_length(), sides[2].squared_length()))
}

// The sides of the facets that are used. `gaps` has those that are over the limit, once each and in
// order.
pub data Spacing { squared_longest_side: i128, gaps: List<Span> }

// No used side is longer, and one is that long, if there are any.
pub spec fn is_longest(square: Int, surface: Surface, boundaries: [Boundary]) -> Bool {
  (every span: Span {
    if span.is_used(surface, boundaries) { span.exact_square() <= square }
  })
    and square >= 0
    and (square == 0 or any span: Span {
      span.is_used(surface, boundaries) and span.exact_square() == square
    })
}

// A facet is listed once for each boundary that uses it.
fn used_by_any(surface: Surface, boundaries: [Boundary]) -> List<Int> {
  claim every span: Span {
    span.is_side_at(surface.facets, result) == span.is_used(surface, boundaries)
  }

  var used = List<Int>()
  for boundary in boundaries { used.append(surface.used(boundary)) }
  used
}

// A side counts whole, even where it runs outside the boundaries.
pub fn measure(surface: Surface, boundaries: [Boundary], max_side: Length?) -> Spacing {
  claim is_longest(result.squared_longest_side, surface, boundaries)
  claim every span: Span {
    result.gaps.has(span) == (span.is_used(surface, boundaries) and span.is_over(max_side))
  }

  claim are_in_order(result.gaps)

  used = used_by_any(surface, boundaries)
  var longest: i128 = 0, gaps = List<Span>()
  for done, at in used {
    invariant every span: Span {
      gaps.has(span) == (span.is_side_at(surface.facets, used[..done]) and span.is_over(max_side))
    }

    invariant every span: Span {
      if span.is_side_at(surface.facets, used[..done]) { span.exact_square() <= longest }
    }

    invariant longest >= 0
    invariant longest == 0 or any span: Span {
      span.is_side_at(surface.facets, used[..done]) and span.exact_square() == longest
    }

    sides = sides_of(surface.facets[at])
    longest = max(longest, longest_of(sides))
    gaps.append(sides.filter(side => side.exceeds(max_side)))
  }

  gaps.sort()
  gaps.dedup()
  Spacing { squared_longest_side: longest, gaps }
}
