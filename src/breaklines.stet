// Joins a survey's coded points into the strings that its surface has to follow.
import ./geometry { Shift, Spot }
import ./span { Span }
import ./survey { Point, Reading, Survey }

part proofs/moved_segments

// Joins a reading to the next in its file that has the same code.
pub data Segment { span: Span, code: Text, from_line: Int, to_line: Int }

pub fn is_kind(text: Str) -> Bool {
  not text.is_empty() and text[0].is_letter() and not text[text.size - 1].is_digit()
}

spec fn is_of_kind(code: Str, kind: Str) -> Bool {
  opaque
  kind.bytes.is_prefix_of(code.bytes) and every at in kind.size..code.size { code[at] is '0'..='9' }
}

fn matches(code: Str, kind: Str) -> Bool {
  claim result == is_of_kind(code, kind)

  code.strip_prefix(kind) is some(rest) and rest.bytes.all(byte => byte.is_digit())
}

spec fn is_followed(code: Str, kinds: [Text]) -> Bool {
  any kind in kinds { is_of_kind(code, kind) }
}

pub fn matches_any(code: Str, kinds: [Text]) -> Bool { kinds.any(kind => matches(code, kind)) }

// The first reading from `start` on that has this code.
spec fn next_coded(readings: [Reading], code: Str, start: Int) -> Reading? {
  decreases readings.size - start

  if start < 0 or start >= readings.size { return none }

  if readings[start].code == code { readings[start] } else { next_coded(readings, code, start + 1) }
}

spec fn segments_from(readings: [Reading], kinds: [Text], start: Int) -> [Segment] {
  decreases readings.size - start
  claim if kinds.is_empty() { result.is_empty() }
  claim every segment in result { segment.span.from != segment.span.to }

  if start < 0 or start >= readings.size { return [] }

  (from, rest) = (readings[start], segments_from(readings, kinds, start + 1))
  if is_followed(from.code, kinds)
      and next_coded(readings, from.code, start + 1) is some(to)
      and to.spot != from.spot {
    span = Span { from: from.spot, to: to.spot }
    [Segment { span, code: from.code, from_line: from.line, to_line: to.line }] + rest
  } else {
    rest
  }
}

pub spec fn segments_of(readings: [Reading], kinds: [Text]) -> [Segment] {
  segments_from(readings, kinds, 0)
}

// The segments of the strings of these kinds, in the order of the lines that they start on.
pub fn find_segments(readings: [Reading], kinds: [Text]) -> List<Segment> {
  claim result == segments_of(readings, kinds)

  var next_readings = Map<Text, Reading>(), segments = List<Segment>()
  for at, from in reverse readings {
    invariant segments.reversed() == segments_from(readings, kinds, at)
    invariant every code: Text {
      if is_followed(code, kinds) { next_readings.get(code) == next_coded(readings, code, at) }
    }

    if not matches_any(from.code, kinds) { continue }

    if next_readings.get(from.code) is some(to) and to.spot != from.spot {
      span = Span { from: from.spot, to: to.spot }
      segments.push(Segment { span, code: from.code, from_line: from.line, to_line: to.line })
    }

    next_readings[from.code] = from
  }

  segments.reversed()
}

// A breakline is a code that has a segment.
pub fn count(segments: [Segment]) -> Int { Set.of(segments.map(segment => segment.code)).size }

pub spec fn any_is_of_kind(segments: [Segment], kind: Str) -> Bool {
  opaque
  any segment in segments { is_of_kind(segment.code, kind) }
}

pub fn has_kind(segments: [Segment], kind: Str) -> Bool {
  claim result == any_is_of_kind(segments, kind)

  segments.any(segment => matches(segment.code, kind))
}

// The segment's ends are a and b, either way round, once those are moved by `shift`.
pub spec fn Segment.has_ends(self, a: Spot, b: Spot, shift: Shift) -> Bool {
  (a.moves_to(@span.from, shift) and b.moves_to(@span.to, shift))
    or (b.moves_to(@span.from, shift) and a.moves_to(@span.to, shift))
}

// The two lists join the same spots, once they're moved. Their order, directions, repeats and codes
// may differ.
pub spec fn segments_move_to(segments: [Segment], moved: [Segment], shift: Shift) -> Bool {
  opaque
  (every segment in segments {
    any other in moved { other.has_ends(segment.span.from, segment.span.to, shift) }
  })
    and every other in moved {
      any segment in segments { other.has_ends(segment.span.from, segment.span.to, shift) }
    }
}

// `moved` has the same measurements and segments, moved by `shift`, and loses no kind of breakline.
// With no kinds, its lines may be in any order.
pub spec fn survey_moves_to(
  readings: [Reading],
  moved: [Reading],
  kinds: [Text],
  shift: Shift,
) -> Bool {
  claim if kinds.is_empty() { result == survey.readings_move_to(readings, moved, shift) }

  (here, there) = (segments_of(readings, kinds), segments_of(moved, kinds))
  survey.readings_move_to(readings, moved, shift)
    and segments_move_to(here, there, shift)
    and every kind in kinds {
      any_is_of_kind(there, kind) or not any_is_of_kind(here, kind)
    }
}

pub spec fn Segment.is_at(self, join: (Int, Int), points: [Point]) -> Bool {
  0 <= join.0 <= join.1 < points.size
    and @has_ends(points[join.0].spot, points[join.1].spot, Shift { x: 0, y: 0, height: 0 })
}

spec fn are_in_order(pairs: [(Int, Int)]) -> Bool {
  every i in 0..pairs.size {
    every j in i + 1..pairs.size { pairs[i] < pairs[j] }
  }
}

// No segment is lost, none is made up, and none is there twice.
pub spec fn are_joins_of(pairs: [(Int, Int)], segments: [Segment], points: [Point]) -> Bool {
  opaque
  (every segment in segments {
    any join in pairs { segment.is_at(join, points) }
  })
    and (every join in pairs {
      any segment in segments { segment.is_at(join, points) }
    })
    and are_in_order(pairs)
}

// Each segment's ends as positions in `points`, once each and in order. So it doesn't matter which
// way a string was shot, or how often.
pub fn joins(segments: [Segment], points: [Point]) -> List<(Int, Int)> {
  claim are_joins_of(result, segments, points)

  var pairs = segments.map(segment => segment.join_in(points))
  spec unsorted = pairs
  prove every at, segment in segments { segment.is_at(unsorted[at], points) }
  pairs.sort()
  pairs.dedup()
  prove every join in unsorted { pairs.has(join) }
  pairs
}

fn Segment.join_in(self, points: [Point]) -> (Int, Int) {
  claim @is_at(result, points)

  (from, to) = (position_of(@span.from, points), position_of(@span.to, points))
  (min(from, to), max(from, to))
}

fn position_of(spot: Spot, points: [Point]) -> Int {
  claim 0 <= result < points.size and points[result].spot == spot

  at = points.partition_point(point => point.spot < spot)
  if points.get(at)?.spot != spot { panic("a segment's end isn't one of its survey's points") }
  at
}

// A file whose lines are each moved, and keep their order and their codes, has the same strings.
pub proof fn moving_each_line_moves_the_survey(
  readings: [Reading],
  moved: [Reading],
  kinds: [Text],
  shift: Shift,
) {
  require lines_move_to(readings, moved, shift)
  claim survey_moves_to(readings, moved, kinds, shift)

  segments_move(readings, moved, kinds, shift, 0)
}

spec fn lines_move_to(readings: [Reading], moved: [Reading], shift: Shift) -> Bool {
  moved.size == readings.size
    and every at in 0..readings.size { line_moves_to(readings[at], moved[at], shift) }
}

spec fn line_moves_to(reading: Reading, moved: Reading, shift: Shift) -> Bool {
  reading.spot.moves_to(moved.spot, shift)
    and moved.height == reading.height + shift.height
    and moved.code == reading.code
}
