import ./boundary_file { parse_boundary }
import ./outcomes { Digit, placeholders }
import ./survey_file { parse_survey }

test "comments, blank lines and a header are skipped, and lines keep their numbers" {
  readings = parse_survey("# Bench 4\nEasting (m), Northing (m), RL\n1,2,3\n\n4,5,6\n")
  expect readings.map(reading => reading.line) == [3, 5]
}

test "a line that isn't a point is never skipped" {
  expect parse_survey("1O,2,3") fails BadLine { line: 1, reason: :not_a_number(1) }
  expect parse_survey("1,2,3\nx,y,z") fails BadLine { line: 2, reason: :not_a_number(1) }
  expect parse_survey("1,,3") fails BadLine { line: 1, reason: :not_a_number(2) }
  expect parse_survey("1 2 NaN") fails BadLine { line: 1, reason: :not_a_number(3) }
  expect parse_survey("1 5e9 3") fails BadLine { line: 1, reason: :out_of_range(2) }
  expect parse_survey("1 2") fails BadLine { line: 1, reason: :survey_columns(2) }
}

test "a point number or a decimal comma isn't mistaken for a coordinate" {
  expect parse_survey("101,1,2,3") fails BadLine { line: 1, reason: :survey_columns(4) }
  expect parse_boundary("1,5 2") fails BadLine { line: 1, reason: :not_a_number(2) }
}

test "a file is refused at the line that lacks a value, wherever the gap is" {
  separator = each(",", ", ", " ", "\t")
  for placeholder in placeholders {
    for row in 0..3 {
      // Each bit of `gaps` stands for a column.
      for gaps in 1..8 {
        fields = List.filled_by(3, at => if (gaps >> at) % 2 == 1 { placeholder[..] } else { "7" })
        var lines = List.filled(3, ["1", "2", "3"].join(separator))
        lines[row] = fields.join(separator)
        text = lines.join("\n")
        expect parse_survey(text) fails BadLine { line, .. } and line == row + 1
        expect parse_boundary(text) fails BadLine { line, .. } and line == row + 1
      }
    }
  }
}

test "a file is refused if one of its lines gains or loses a column" (digits: [Digit; 4]) {
  (columns, slipped) = each((2, 1), (2, 3), (3, 2), (3, 4))
  separator = each(",", " ")
  line_of = List.filled_by(5, count => digits[..count].map(digit => "{digit}").join(separator))
  var lines = List.filled(4, line_of[columns])
  expect parse_boundary(lines.join("\n")).size == 4

  lines[each(0..4)] = line_of[slipped]
  expect parse_boundary(lines.join("\n")) fails _
  expect parse_survey(lines.join("\n")) fails _
}
