import ./samples { spot, units }

test "columns are split by commas, spaces or tabs" {
  text = each("1,2,3", "1 2 3", " 1 ,\t2, 3 \r\n", "1\t2   3\n", "\u{feff}1,2,3", "1 2 3 # peg, 4")
  expect parse_survey(text) == [Reading { spot: spot(1, 2), height: units(3), line: 1 }]
}

test "comments, blank lines and a header are skipped, and lines keep their numbers" {
  readings = parse_survey("# Bench 4\nEasting (m), Northing (m), RL\n1,2,3\n\n4,5,6\n")
  expect readings.map(reading => reading.line) == [3, 5]
}

test "a line that isn't a point is never skipped" {
  expect parse_survey("1O,2,3") fails BadLine { line: 1, reason: :not_a_number(1) }
  expect parse_survey("1,2,3\nx,y,z") fails BadLine { line: 2, reason: :not_a_number(1) }
  expect parse_survey("1,,3") fails BadLine { line: 1, reason: :not_a_number(2) }
  expect parse_survey("1 2 NaN") fails BadLine { line: 1, reason: :not_a_number(3) }
  expect parse_survey("1 5e9 3") fails BadLine { line: 1, reason: :out_of_range(2) }
  expect parse_survey("1 2") fails BadLine { line: 1, reason: :survey_columns(2) }
}

test "a point number or a decimal comma isn't mistaken for a coordinate" {
  expect parse_survey("101,1,2,3") fails BadLine { line: 1, reason: :survey_columns(4) }
  expect parse_boundary("1,5 2") fails BadLine { line: 1, reason: :not_a_number(2) }
}

test "a boundary may have heights" {
  expect parse_boundary(each("1 2", "1 2 3")) == [Corner { spot: spot(1, 2), line: 1 }]
  expect parse_boundary("1") fails BadLine { line: 1, reason: :boundary_columns(1) }
  expect parse_boundary("1 2 3 4") fails BadLine { line: 1, reason: :boundary_columns(4) }
}

test "points read back as they were written" (points: List<(Length, Length, Length)>) {
  lines = points.map(((x, y, z)) => "{length.text(x)},{length.text(y)},{length.text(z)}")
  readings = parse_survey(lines.join("\n"))
  expect readings.map(reading => (reading.spot.x, reading.spot.y, reading.height)) == points
}
