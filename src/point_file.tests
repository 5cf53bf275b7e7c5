import ./input/outcomes { Digit, placeholders }
import ./samples { spot, units }

test "comments, blank lines and a header are skipped, and lines keep their numbers" {
  readings = parse_survey("# Bench 4\nEasting (m), Northing (m), RL\n1,2,3\n\n4,5,6\n")
  expect readings.map(reading => reading.line) == [3, 5]
}

test "a line that isn't a point is never skipped" {
  expect parse_survey("1O,2,3") fails BadLine { line: 1, reason: :not_a_number(1) }
  expect parse_survey("1,2,3\nx,y,z") fails BadLine { line: 2, reason: :not_a_number(1) }
  expect parse_survey("1,,3") fails BadLine { line: 1, reason: :not_a_number(2) }
  expect parse_survey("1 2 NaN") fails BadLine { line: 1, reason: :not_a_number(3) }
  expect parse_survey("1 5e9 3") fails BadLine { line: 1, reason: :out_of_range(2) }
  expect parse_survey("1 2") fails BadLine { line: 1, reason: :survey_columns(2) }
}

test "a point number or a decimal comma isn't mistaken for a coordinate" {
  expect parse_survey("101,1,2,3") fails BadLine { line: 1, reason: :survey_columns(4) }
  expect parse_boundary("1,5 2") fails BadLine { line: 1, reason: :not_a_number(2) }
}

test "a boundary may have heights" {
  expect parse_boundary(each("1 2", "1 2 3")) == [Corner { spot: spot(1, 2), line: 1 }]
  expect parse_boundary("1") fails BadLine { line: 1, reason: :boundary_columns(1) }
  expect parse_boundary("1 2 3 4") fails BadLine { line: 1, reason: :boundary_columns(4) }
}

test "points read back as they were written" (points: List<(Length, Length, Length)>) {
  lines = points.map(((x, y, z)) => "{length.text(x)},{length.text(y)},{length.text(z)}")
  readings = parse_survey(lines.join("\n"))
  expect readings.map(reading => (reading.spot.x, reading.spot.y, reading.height)) == points
}

test "a file is refused at the line that lacks a value, wherever the gap is" {
  separator = each(",", ", ", " ", "\t")
  for placeholder in placeholders {
    for row in 0..3 {
      // Each bit of `gaps` stands for a column.
      for gaps in 1..8 {
        fields = List.filled_by(3, at => if (gaps >> at) % 2 == 1 { placeholder[..] } else { "7" })
        var lines = List.filled(3, ["1", "2", "3"].join(separator))
        lines[row] = fields.join(separator)
        text = lines.join("\n")
        expect parse_survey(text) fails BadLine { line, .. } and line == row + 1
        expect parse_boundary(text) fails BadLine { line, .. } and line == row + 1
      }
    }
  }
}

test "a file is refused if one of its lines gains or loses a column" (digits: [Digit; 4]) {
  (columns, slipped) = each((2, 1), (2, 3), (3, 2), (3, 4))
  separator = each(",", " ")
  line_of = List.filled_by(5, count => digits[..count].map(digit => "{digit}").join(separator))
  var lines = List.filled(4, line_of[columns])
  expect parse_boundary(lines.join("\n")).size == 4

  lines[each(0..4)] = line_of[slipped]
  expect parse_boundary(lines.join("\n")) fails _
  expect parse_survey(lines.join("\n")) fails _
}

// Small enough that a file of them can be moved or numbered, and stay on the map.
type Nearby = Int where -1_000_000_000_000_000 <= it <= 1_000_000_000_000_000

fn text_of(rows: [List<Int>]) -> Text {
  rows.map(row => row.map(ticks => length.text(ticks)).join(",")).join("\n")
}

// The numbers start anywhere, and may skip some. There are at least two lines.
fn numbered(start: Nearby, first: Spot, second: Spot, rest: [(u8, Spot)]) -> List<List<Int>> {
  var rows: List<List<Int>> = [[start, first.x, first.y]], number: Int = start
  for (skipped, spot) in [(u8(0), second)] + rest {
    number += units(Int(skipped) + 1)
    rows.push([number, spot.x, spot.y])
  }

  rows
}

test "a numbered boundary is never read as an outline" (
  start: Nearby,
  first: Spot,
  second: Spot,
  rest: List<(u8, Spot)>,
) {
  var rows = numbered(start, first, second, rest)
  if each(false, true) { rows.push(copy rows[0]) }
  expect parse_boundary(each("", "point,x,y\n# Bench 4\n") + text_of(rows)) fails PointNumbers {}
}

test "a boundary is read if one step of its first column isn't a whole rise" (
  start: Nearby,
  first: Spot,
  second: Spot,
  rest: List<(u8, Spot)>,
  position: u8,
) {
  var rows = numbered(start, first, second, rest)
  at = 1 + Int(position) % (rows.size - 1)
  step = each(0, 1, units(1) - 1, units(1) + 1, units(3) / 2, -units(1))
  change = step - (rows[at][0] - rows[at - 1][0])
  for edit row in rows[at..] { row[0] += change }

  // Whether or not the last line happened to repeat the first, this is the one that's left aside.
  rows.push(copy rows[0])
  expect parse_boundary(text_of(rows)).map(corner => corner.spot)
    == rows.map(row => Spot { x: row[0], y: row[1] })
}

test "a rising first column is read if there's no third, or the last line doesn't quite repeat" {
  expect parse_boundary("1,10\n2,90\n3,10").size == 3
  last = each("0,10,5", "1,11,5", "1,10,6", "1,10,5\n1,10,5")
  expect parse_boundary("1,10,5\n2,90,5\n3,10,5\n{last}") is [_, _, _, _, ..]
}

test "one corner has no step to go by" {
  expect parse_boundary(each("1,10,5", "1,10,5\n1,10,5")) is [_, ..]
}

test "a coded line has any name, and a code that's empty or begins with a letter" {
  name = each("7", "STN1", "", "old peg", "NaN", "#N/A", "5e99", "é")
  code = each("TOE", "t", "Z-9.5", "TOP OF BANK", "NaN", "")
  expect parse_survey("Point,East,North,Height,Code\n{name}, 1,2,3, {code} # checked")
    == [Reading { spot: spot(1, 2), height: units(3), line: 2, code }]
}

test "a coded line may be split by spaces, and isn't taken for a header" {
  expect parse_survey("peg 1 2  3 TOE")
    == [Reading { spot: spot(1, 2), height: units(3), line: 1, code: "TOE" }]
}

test "any other code is refused" {
  code = each("5", "1TOE", "_TOE", "-", "\"TOE\"", "#N/A", "É")
  expect parse_survey("7,1,2,3,{code}") fails BadLine { line: 1, reason: :not_a_code }
}

test "a coded line's columns are counted from its name" {
  expect parse_survey("7,x,2,3,TOE") fails BadLine { line: 1, reason: :not_a_number(2) }
  expect parse_survey("A,NaN,NaN,NaN,TOE") fails BadLine { line: 1, reason: :not_a_number(2) }
  expect parse_survey("7,1,2,5e9,") fails BadLine { line: 1, reason: :out_of_range(4) }
}

test "a survey is coded on every line or on none" {
  (line, count) = each(("1,2,3", 3), ("8,1,2,3", 4), ("8 1 2 3 ", 4), ("8,1,2,3,TOE,", 6))
  expect parse_survey("\n7,1,2,3,TOE\n{line}") fails BadLine { line: 3, reason }
    and reason == :uneven(:columns, count, Width { line: 2, fields: 5 })
  expect parse_survey("1,2,3\n7,1,2,3,") fails BadLine { line: 2, reason }
    and reason == :uneven(:columns, 5, Width { line: 1, fields: 3 })
}

expect parse_boundary("7,1,2,3,TOE") fails BadLine { line: 1, reason: :not_a_number(5) }
