import ./samples { spot }

// Each point is a code and a place along one line.
fn segments_along(points: [(Str, Int)]) -> List<Segment> {
  readings = List.filled_by(points.size, at => {
    Reading { spot: spot(points[at].1, 0), height: at, line: at + 1, code: points[at].0 }
  })

  find_segments(readings, ["TOE", "CREST"])
}

fn joined_lines(points: [(Str, Int)]) -> List<(Int, Int)> {
  segments_along(points).map(segment => (segment.from_line, segment.to_line))
}

test "a kind begins with a letter and doesn't end with a digit" {
  expect ["TOE", "t", "B2B", "TOP OF BANK", "TOE-", "Bé"].all(text => is_kind(text))
  expect not ["", "TOE1", "1TOE", " TOE", "-", "éB"].any(text => is_kind(text))
}

test "a code matches if it's the kind, and then any digits" {
  expect ["TOE", "TOE1", "TOE01", "TOE99999999999999999999"].all(code => matches(code, "TOE"))
  expect not ["TOES", "toe", "TO", "", "TOE1A", "TOE 1", "TOE-1", "XTOE"].any(
    code => matches(code, "TOE")
  )
}

test "a point is joined to the next with its very code, whatever lies between" {
  points = [
    ("TOE", 1),
    ("TOE1", 2),
    ("TOE01", 3),
    ("SPOT", 4),
    ("SPOT", 5),
    ("TOE1", 6),
    ("TOE", 7),
  ]
  expect joined_lines(points) == [(1, 7), (2, 6)]
}

test "a spot isn't joined to itself, but is joined each time that it comes back" {
  expect joined_lines([("TOE", 1), ("TOE", 1), ("TOE", 2), ("TOE", 1)]) == [(2, 3), (3, 4)]
}

test "a code is only a breakline if it has a segment" {
  segments = segments_along([
    ("TOE", 1),
    ("TOE", 2),
    ("TOE", 3),
    ("TOE1", 1),
    ("TOE1", 2),
    ("TOE2", 4),
    ("CREST", 5),
    ("CREST", 5),
  ])
  expect count(segments) == 2 and has_kind(segments, "TOE") and not has_kind(segments, "CREST")
}
