// A straight line from one spot to another. A boundary's side, a string's segment and a triangle's
// side are each one of these.
import ./box_tree { Bounds }
import ./geometry { Shift, Spot, exact_turn, squared_distance, turn }
import ./length { Length }

part proofs/moved_spans

pub data Span { from: Spot, to: Spot }

pub Span is Ordered

pub fn Span.bounds(self) -> Bounds { Bounds.of(@from).union(Bounds.of(@to)) }

// 1 if the spot is left of this span's line, -1 if it's right of it, and 0 if it's on it.
pub fn Span.side_of(self, spot: Spot) -> Int {
  claim result == @turn_to(spot).sign()

  Int(turn(@from, @to, spot).sign())
}

pub spec fn Span.turn_to(self, spot: Spot) -> Int { exact_turn(@from, @to, spot) }

// Whether each has an end on either side of the other's line. Spans that only touch don't cross.
pub fn Span.crosses(self, other: Span) -> Bool {
  claim result == (@has_ends_astride(other) and other.has_ends_astride(self))

  @sides_taken(other) < 0 and other.sides_taken(self) < 0
}

// Whether they cross or touch. The boxes settle it for two that are on one line.
pub fn Span.meets(self, other: Span) -> Bool {
  @bounds().meets(other.bounds()) and @sides_taken(other) <= 0 and other.sides_taken(self) <= 0
}

pub spec fn Span.has_ends_astride(self, other: Span) -> Bool {
  (start, end) = (other.turn_to(@from), other.turn_to(@to))
  start < 0 < end or end < 0 < start
}

// -1 if this span's ends are on opposite sides of the other's line, 0 if either is on that line,
// and 1 if both are on one side.
fn Span.sides_taken(self, other: Span) -> Int { other.side_of(@from) * other.side_of(@to) }

// In square ticks, so that it's exact.
pub fn Span.squared_length(self) -> i128 {
  claim result == @exact_square()

  squared_distance(@from, @to)
}

pub spec fn Span.exact_square(self) -> Int {
  (@to.x - @from.x) * (@to.x - @from.x) + (@to.y - @from.y) * (@to.y - @from.y)
}

pub spec fn Span.is_over(self, max_side: Length?) -> Bool {
  max_side is some(limit) and @exact_square() > limit * limit
}

pub fn Span.exceeds(self, max_side: Length?) -> Bool {
  claim result == @is_over(max_side)

  max_side is some(limit) and @squared_length() > i128(limit) * limit
}

// Where this span is on the whole map, if it's on one whose origin is at `origin`.
pub fn Span.placed_at(self, origin: Spot) -> Span {
  Span { from: @from.placed_at(origin), to: @to.placed_at(origin) }
}

pub spec fn Span.moves_to(self, moved: Span, shift: Shift) -> Bool {
  @from.moves_to(moved.from, shift) and @to.moves_to(moved.to, shift)
}
