import ../samples { spot, units }
import ./rows { BadLine }

test "a boundary may have heights" {
  expect parse_boundary(each("1 2", "1 2 3")) == [Corner { spot: spot(1, 2), line: 1 }]
  expect parse_boundary("1") fails BadLine { line: 1, reason: :boundary_columns(1) }
  expect parse_boundary("1 2 3 4") fails BadLine { line: 1, reason: :boundary_columns(4) }
}

expect parse_boundary("7,1,2,3,TOE") fails BadLine { line: 1, reason: :not_a_number(5) }

// Small enough that a file of them can be moved or numbered, and stay on the map.
type Nearby = Int where -1_000_000_000_000_000 <= it <= 1_000_000_000_000_000

fn text_of(rows: [List<Int>]) -> Text {
  rows.map(row => row.map(ticks => length.text(ticks)).join(",")).join("\n")
}

// The numbers start anywhere, and may skip some. There are at least two lines.
fn numbered(start: Nearby, first: Spot, second: Spot, rest: [(u8, Spot)]) -> List<List<Int>> {
  var rows: List<List<Int>> = [[start, first.x, first.y]], number: Int = start
  for (skipped, spot) in [(u8(0), second)] + rest {
    number += units(Int(skipped) + 1)
    rows.push([number, spot.x, spot.y])
  }

  rows
}

test "a numbered boundary is never read as an outline" (
  start: Nearby,
  first: Spot,
  second: Spot,
  rest: List<(u8, Spot)>,
) {
  var rows = numbered(start, first, second, rest)
  if each(false, true) { rows.push(copy rows[0]) }
  expect parse_boundary(each("", "point,x,y\n# Bench 4\n") + text_of(rows)) fails PointNumbers {}
}

test "a boundary is read if one step of its first column isn't a whole rise" (
  start: Nearby,
  first: Spot,
  second: Spot,
  rest: List<(u8, Spot)>,
  position: u8,
) {
  var rows = numbered(start, first, second, rest)
  at = 1 + Int(position) % (rows.size - 1)
  step = each(0, 1, units(1) - 1, units(1) + 1, units(3) / 2, -units(1))
  change = step - (rows[at][0] - rows[at - 1][0])
  for edit row in rows[at..] { row[0] += change }

  // Whether or not the last line happened to repeat the first, this is the one that's left aside.
  rows.push(copy rows[0])
  expect parse_boundary(text_of(rows)).map(corner => corner.spot)
    == rows.map(row => Spot { x: row[0], y: row[1] })
}

test "a rising first column is read if there's no third, or the last line doesn't quite repeat" {
  expect parse_boundary("1,10\n2,90\n3,10").size == 3
  last = each("0,10,5", "1,11,5", "1,10,6", "1,10,5\n1,10,5")
  expect parse_boundary("1,10,5\n2,90,5\n3,10,5\n{last}") is [_, _, _, _, ..]
}

test "a boundary of one corner doesn't look numbered" {
  expect parse_boundary(each("1,10,5", "1,10,5\n1,10,5")) is [_, ..]
}
