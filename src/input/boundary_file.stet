// Reads a boundary's file, which has one corner on each line.
import ../boundary { Corner }
import ../geometry { Spot }
import ../length { Length }
import ./rows { for_each_row }

// A boundary's columns seem to be number, x and y, and not x, y and height.
pub data PointNumbers {}

// Outlines are often exported with heights, so a third column is allowed, and isn't used. It has to
// be on every line, or 9,5,10 with its decimal comma would pass for a corner with a height.
pub fn parse_boundary(text: [u8]) -> List<Corner> {
  var corners = List<Corner>(), triples = List<[Length; 3]>()
  for_each_row(text, row => {
    numbers = row.numbers(0, row.fields.size)
    match numbers {
      [x, y] | [x, y, _] => corners.push(Corner { spot: Spot { x, y }, line: row.line })
      else => fail row.bad(:boundary_columns(numbers.size))
    }

    if numbers.size != row.first.fields { fail row.uneven(:numbers) }
    if numbers is [first, second, third] { triples.push([first, second, third]) }
  })

  if look_numbered(triples) { fail PointNumbers {} }
  corners
}

// Whether the first column rises by a whole number from each row to the next, leaving aside a last
// row that repeats the first. Only the steps count, so moving the job can't change the verdict.
fn look_numbered(rows: [[Length; 3]]) -> Bool {
  count = if rows.size > 1 and rows[rows.size - 1] == rows[0] { rows.size - 1 } else { rows.size }
  for at in 1..count {
    rise = rows[at][0] - rows[at - 1][0]
    if rise <= 0 or rise % length.ticks_per_unit != 0 { return false }
  }

  count > 1
}
