// How far apart a survey's points are, where the volumes rest on them.
import ./boundary { Boundary }
import ./geometry { Shift, Spot }
import ./length { Length }
import ./span { Span }
import ./surface { Facet, Surface }

// A side of a facet has its lesser end first, so that it's the same in both facets that share it.
fn side_between(a: Spot, b: Spot) -> Span {
  if a < b { Span { from: a, to: b } } else { Span { from: b, to: a } }
}

pub spec fn all_move_to(spans: [Span], moved: [Span], shift: Shift) -> Bool {
  moved.size == spans.size and every at in 0..spans.size { spans[at].moves_to(moved[at], shift) }
}

spec fn has_ends(span: Span, a: Spot, b: Spot) -> Bool {
  span.from <= span.to and ((span.from == a and span.to == b) or (span.from == b and span.to == a))
}

spec fn is_side_of(span: Span, facet: Facet) -> Bool {
  (a, b, c) = (facet.a.spot, facet.b.spot, facet.c.spot)
  has_ends(span, a, b) or has_ends(span, b, c) or has_ends(span, c, a)
}

spec fn is_side_at(span: Span, facets: [Facet], positions: [Int]) -> Bool {
  any at in positions { facets.get(at) is some(facet) and is_side_of(span, facet) }
}

pub spec fn is_used(span: Span, surface: Surface, boundaries: [Boundary]) -> Bool {
  any boundary in boundaries {
    surface.used(boundary) returns _ and is_side_at(span, surface.facets, surface.used(boundary))
  }
}

pub spec fn are_in_order(spans: [Span]) -> Bool {
  every i in 0..spans.size {
    every j in i + 1..spans.size { spans[i] < spans[j] }
  }
}

fn sides_of(facet: Facet) -> [Span; 3] {
  claim every span: Span { result.has(span) == is_side_of(span, facet) }

  (a, b, c) = (facet.a.spot, facet.b.spot, facet.c.spot)
  [side_between(a, b), side_between(b, c), side_between(c, a)]
}

fn longest_of(sides: [Span; 3]) -> i128 {
  claim every side in sides { side.exact_square() <= result }
  claim any side in sides { side.exact_square() == result }

  max(sides[0].squared_length(), max(sides[1].squared_length(), sides[2].squared_length()))
}

// The sides of the facets that are used. `gaps` has those that are over the limit, once each and in
// order.
pub data Spacing { squared_longest_side: i128, gaps: List<Span> }

// No used side is longer, and one is that long, if there are any.
pub spec fn is_longest(square: Int, surface: Surface, boundaries: [Boundary]) -> Bool {
  (every span: Span {
    if is_used(span, surface, boundaries) { span.exact_square() <= square }
  })
    and square >= 0
    and (square == 0 or any span: Span {
      is_used(span, surface, boundaries) and span.exact_square() == square
    })
}

// A facet is listed once for each boundary that uses it.
fn used_by_any(surface: Surface, boundaries: [Boundary]) -> List<Int> {
  claim every span: Span {
    is_side_at(span, surface.facets, result) == is_used(span, surface, boundaries)
  }

  var used = List<Int>()
  for boundary in boundaries { used.append(surface.used(boundary)) }
  used
}

// A side counts whole, even where it runs outside the boundaries.
pub fn measure(surface: Surface, boundaries: [Boundary], max_side: Length?) -> Spacing {
  claim is_longest(result.squared_longest_side, surface, boundaries)
  claim every span: Span {
    result.gaps.has(span) == (is_used(span, surface, boundaries) and span.is_over(max_side))
  }

  claim are_in_order(result.gaps)

  used = used_by_any(surface, boundaries)
  var longest: i128 = 0, gaps = List<Span>()
  for done, at in used {
    invariant every span: Span {
      gaps.has(span) == (is_side_at(span, surface.facets, used[..done]) and span.is_over(max_side))
    }

    invariant every span: Span {
      if is_side_at(span, surface.facets, used[..done]) { span.exact_square() <= longest }
    }

    invariant longest >= 0
    invariant longest == 0 or any span: Span {
      is_side_at(span, surface.facets, used[..done]) and span.exact_square() == longest
    }

    sides = sides_of(surface.facets[at])
    longest = max(longest, longest_of(sides))
    gaps.append(sides.filter(side => side.exceeds(max_side)))
  }

  gaps.sort()
  gaps.dedup()
  Spacing { squared_longest_side: longest, gaps }
}
