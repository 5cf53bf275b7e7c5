import ../boundary { Corner }
import ../geometry { Spot }
import ../length { Length }
import ../samples { spot, units }
import ../survey { Reading }
import ./boundary_file { parse_boundary }
import ./outcomes { Digit, outcomes }
import ./rows { BadLine }
import ./survey_file { parse_survey }

test "columns are split by commas, spaces or tabs" {
  text =
    each("1,2,3", "1 2 3", " 1 ,\t2, 3 \r\n", "1\t2 \t\t 3\n", "\u{feff}1,2,3", "1 2 3 # peg, 4")
  expect parse_survey(text) == [Reading { spot: spot(1, 2), height: units(3), line: 1 }]
}

test "a space doesn't split a line that has a tab between its columns" {
  expect parse_survey(each("0 0\t10", "1\t2   3", "peg 1\t2  3 TOE")) fails BadLine { line: 1, .. }
  expect parse_boundary("0 0\t10") fails BadLine { line: 1, reason: :not_a_number(1) }
  expect parse_survey(each("\t1 2 3\t", "1 2 3\t# peg\t4, bent"))
    == [Reading { spot: spot(1, 2), height: units(3), line: 1 }]
}

test "a byte order mark is skipped, even if the file has been given another" {
  expect parse_boundary("\u{feff}\u{feff}1,2") == [Corner { spot: spot(1, 2), line: 1 }]
}

test "no character in or beside a number makes the rest of it go unread" {
  number = "-12.345"
  for byte in u8(0)..128 {
    if byte.is_space() or byte.is_digit() or byte is 'e' | 'E' { continue }
    for at in 1..=number.size {
      expect parse_survey("1 2 {number[..at]}{Char(byte)}{number[at..]}") fails _
    }
  }
}

type Line = point(Length, Length, Length) | noted_point(Length, Length, Length) | comment | blank

// A CSV that Python writes on Windows often has two CRs.
table Ending | text: Str {
  unix       | "\n"
  windows    | "\r\n"
  mac        | "\r"
  doubled    | "\r\r\n"
}

test "every point is read, on its own line, however the file is laid out" (
  rows: List<(Line, Ending)>,
) {
  var text = "", expected = List<Reading>()
  for index, (row, ending) in rows {
    match row {
      :point(x, y, height) | :noted_point(x, y, height) => {
        text.add([x, y, height].map(ticks => length.text(ticks)).join(" "))
        if row is :noted_point(_, _, _) { text.add(" # peg 4, bent") }
        expected.push(Reading { spot: Spot { x, y }, height, line: index + 1 })
      }
      :comment => text.add("#1 2 3")
      :blank => text.add(" ")  // With nothing on it, two endings could run together as one.
    }

    text.add(ending.text)
  }

  expect parse_survey(text) == expected
}

// Any bytes that make one column between either commas or tabs. They may hold spaces and digits.
fn column_of(bytes: [u8]) -> List<u8> {
  column = bytes.filter(byte => byte is not ',' | '\t' | '\n' | '\r' | '#')
  if column.trim().is_empty() { concat([column, "Peg 4"]) } else { column }
}

type Column = number(Length) | two_numbers(Digit, Digit) | other(List<u8>)

fn Column.bytes(self) -> List<u8> {
  match self {
    :number(ticks) => concat([length.text(ticks)])
    :two_numbers(first, second) => concat(["{first} {second}"])
    :other(bytes) => column_of(bytes)
  }
}

test "any columns fare the same between tabs as between commas" (
  first: Column,
  second: Column,
  rest: List<Column>,
) {
  columns = ([first, second] + rest).map(column => column.bytes())
  above = each("\n", "4,5,6\n", "p,4,5,6,G\n")
  expect outcomes(concat([above, columns.join(each("\t", " \t ", "\t\t", "\t \t"))]))
    == outcomes(concat([above, columns.join(",")]))
}

test "a coded point is read as it's given, and is refused without a value, whatever its name" (
  name: Column,
  point: [Length; 3],
  code_end: List<u8>,
) {
  code = concat(["T", column_of(code_end)])
  var columns = [name.bytes()] + point.map(ticks => Column.number(ticks).bytes()) + [code]
  (above, separator) = ("p,4,5,6,G\n", each(",", "\t", " \t\t"))
  expect parse_survey(concat([above, columns.join(separator)]))[1] == Reading {
    spot: Spot { x: point[0], y: point[1] },
    height: point[2],
    line: 2,
    code: code.trim().utf8_lossy(),
  }

  columns[each(1..4)] = []
  expect parse_survey(concat([above, columns.join(separator)])) fails BadLine { line: 2, .. }
}
