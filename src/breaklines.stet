// Joins a survey's coded points into the strings that its surface has to follow.
import ./box_tree { Bounds }
import ./geometry { Spot, turn }
import ./point_file { Reading }
import ./survey { Point }

// Joins a reading to the next in its file that has the same code.
pub data Segment { from: Reading, to: Reading }

pub fn Segment.bounds(self) -> Bounds { Bounds.of(@from.spot).union(Bounds.of(@to.spot)) }

// 1 if the spot is left of this segment's line, -1 if it's right of it, and 0 if it's on it.
pub fn Segment.side_of(self, spot: Spot) -> Int {
  claim result == @turn_to(spot).sign()

  Int(turn(@from.spot, @to.spot, spot).sign())
}

pub spec fn Segment.turn_to(self, spot: Spot) -> Int {
  geometry.exact_turn(@from.spot, @to.spot, spot)
}

pub fn is_kind(text: Str) -> Bool {
  not text.is_empty() and text[0].is_letter() and not text[text.size - 1].is_digit()
}

fn matches(code: Str, kind: Str) -> Bool {
  code.strip_prefix(kind) is some(rest) and rest.bytes.all(byte => byte.is_digit())
}

// The segments of the strings of these kinds, in the order of the lines that they start on.
pub fn find_segments(readings: [Reading], kinds: [Text]) -> List<Segment> {
  var next_positions = Map<Text, Int>(), segments = List<Segment>()
  for at, from in reverse readings {
    if not kinds.any(kind => matches(from.code, kind)) { continue }

    if next_positions.get(from.code) is some(next) and readings[next].spot != from.spot {
      segments.push(Segment { from, to: readings[next] })
    }

    next_positions[from.code] = at
  }

  segments.reversed()
}

// A breakline is a code that has a segment.
pub fn count(segments: [Segment]) -> Int { Set.of(segments.map(segment => segment.from.code)).size }

pub fn has_kind(segments: [Segment], kind: Str) -> Bool {
  segments.any(segment => matches(segment.from.code, kind))
}

// Each segment's ends as positions in `points`, once each and in order. So it doesn't matter which
// way a string was shot, or how often.
pub fn joins(segments: [Segment], points: [Point]) -> List<(Int, Int)> {
  var pairs = segments.map(segment => segment.join_in(points))
  pairs.sort()
  pairs.dedup()
  pairs
}

fn Segment.join_in(self, points: [Point]) -> (Int, Int) {
  (from, to) = (position_of(@from.spot, points), position_of(@to.spot, points))
  (min(from, to), max(from, to))
}

fn position_of(spot: Spot, points: [Point]) -> Int {
  at = points.partition_point(point => point.spot < spot)
  if points.get(at)?.spot != spot { panic("a segment's end isn't one of its survey's points") }
  at
}
