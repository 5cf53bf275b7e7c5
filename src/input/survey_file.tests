import ../length { Length }
import ../samples { spot, units }
import ./rows { BadLine, Width }

test "points read back as they were written" (points: List<(Length, Length, Length)>) {
  lines = points.map(((x, y, z)) => "{length.text(x)},{length.text(y)},{length.text(z)}")
  readings = parse_survey(lines.join("\n"))
  expect readings.map(reading => (reading.spot.x, reading.spot.y, reading.height)) == points
}

test "a coded line has any name, and a code that's empty or begins with a letter" {
  name = each("7", "STN1", "", "old peg", "NaN", "#N/A", "5e99", "é")
  code = each("TOE", "t", "Z-9.5", "TOP OF BANK", "NaN", "")
  expect parse_survey("Point,East,North,Height,Code\n{name}, 1,2,3, {code} # checked")
    == [Reading { spot: spot(1, 2), height: units(3), line: 2, code }]
}

test "a coded line may be split by spaces, and isn't taken for a header" {
  expect parse_survey("peg 1 2  3 TOE")
    == [Reading { spot: spot(1, 2), height: units(3), line: 1, code: "TOE" }]
}

test "a code that doesn't begin with a letter is refused" {
  code = each("5", "1TOE", "_TOE", "-", "\"TOE\"", "#N/A", "É")
  expect parse_survey("7,1,2,3,{code}") fails BadLine { line: 1, reason: :not_a_code }
}

test "a coded line's columns are counted from its name" {
  expect parse_survey("7,x,2,3,TOE") fails BadLine { line: 1, reason: :not_a_number(2) }
  expect parse_survey("A,NaN,NaN,NaN,TOE") fails BadLine { line: 1, reason: :not_a_number(2) }
  expect parse_survey("7,1,2,5e9,") fails BadLine { line: 1, reason: :out_of_range(4) }
}

test "a survey is coded on every line or on none" {
  (line, count) = each(("1,2,3", 3), ("8,1,2,3", 4), ("8 1 2 3 ", 4), ("8,1,2,3,TOE,", 6))
  expect parse_survey("\n7,1,2,3,TOE\n{line}") fails BadLine { line: 3, reason }
    and reason == :uneven(:columns, count, Width { line: 2, fields: 5 })
  expect parse_survey("1,2,3\n7,1,2,3,") fails BadLine { line: 2, reason }
    and reason == :uneven(:columns, 5, Width { line: 1, fields: 3 })
}
