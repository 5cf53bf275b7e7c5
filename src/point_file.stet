// Reads the text of a survey or a boundary, which has one point on each line.
import ./boundary { Corner }
import ./geometry { Spot }
import ./input/encoding { is_saved_as_utf8 }
import ./input/header { is_header }
import ./input/splitting { Field, lines_of, split_fields, without_comment }
import ./length { Length }
import ./survey { Reading }

pub data BadLine { line: Int, reason: Reason }

// A boundary's columns seem to be number, x and y, and not x, y and height.
pub data PointNumbers {}

pub type Reason =
  | survey_columns(found: Int)
  | boundary_columns(found: Int)
  | uneven(counted: Counted, found: Int, first: Width)
  | not_a_code
  | code_in_wrong_encoding
  | not_a_number(column: Int)
  | out_of_range(column: Int)

// What a message calls a row's fields. A boundary's are all numbers, but a survey's may not be.
pub table Counted | noun: Str {
  columns         | "column"
  numbers         | "number"
}

// How many fields a line has.
pub data Width { line: Int, fields: Int }

// A line that has to give a point. `first` is the file's first such line, which sets its form.
data Row { line: Int, fields: [Field], first: Width }

fn Row.bad(self, reason: Reason) -> BadLine { BadLine { line: @line, reason } }

fn Row.uneven(self, counted: Counted) -> BadLine { @bad(:uneven(counted, @fields.size, @first)) }

// The numbers in the fields from `start` up to `end`.
fn Row.numbers(self, start: Int, end: Int) -> List<Length> {
  var numbers = List<Length>()
  for at in start..end {
    text = @fields[at].text.utf8() else fail @bad(:not_a_number(at + 1))
    number = length.parse(text) catch e {
      fail match e {
        :not_a_number => @bad(:not_a_number(at + 1))
        :out_of_range => @bad(:out_of_range(at + 1))
      }
    }

    numbers.push(number)
  }

  numbers
}

// A name, x, y, height and a code.
const coded_columns = 5

// Either every line is coded, or none is. `kinds` are those that the codes will be matched with.
pub fn parse_survey(text: [u8], kinds: [Text] = []) -> List<Reading> {
  needs_utf8 = kinds.any(kind => not kind.bytes.is_ascii())
  var readings = List<Reading>()
  for_each_row(text, row => {
    is_coded = row.fields.size == coded_columns
    if is_coded != (row.first.fields == coded_columns) { fail row.uneven(:columns) }

    numbers = if is_coded { row.numbers(1, 4) } else { row.numbers(0, row.fields.size) }
    [x, y, height] = numbers else fail row.bad(:survey_columns(numbers.size))
    code = if is_coded { row.fields[4].text } else { "".bytes }
    if needs_utf8 and not is_saved_as_utf8(code, kinds) { fail row.bad(:code_in_wrong_encoding) }
    if not code.is_empty() and not code[0].is_letter() { fail row.bad(:not_a_code) }

    readings.push(Reading { spot: Spot { x, y }, height, line: row.line, code: code.utf8_lossy() })
  })

  readings
}

// Outlines are often exported with heights, so a third column is allowed, and isn't used. It has to
// be on every line, or 9,5,10 with its decimal comma would pass for a corner with a height.
pub fn parse_boundary(text: [u8]) -> List<Corner> {
  var corners = List<Corner>(), triples = List<[Length; 3]>()
  for_each_row(text, row => {
    numbers = row.numbers(0, row.fields.size)
    match numbers {
      [x, y] | [x, y, _] => corners.push(Corner { spot: Spot { x, y }, line: row.line })
      else => fail row.bad(:boundary_columns(numbers.size))
    }

    if numbers.size != row.first.fields { fail row.uneven(:numbers) }
    if numbers is [first, second, third] { triples.push([first, second, third]) }
  })

  if look_numbered(triples) { fail PointNumbers {} }
  corners
}

// Whether the first column rises by a whole number from each row to the next, leaving aside a last
// row that repeats the first. Only the steps count, so moving the job can't change the verdict.
fn look_numbered(rows: [[Length; 3]]) -> Bool {
  count = if rows.size > 1 and rows[rows.size - 1] == rows[0] { rows.size - 1 } else { rows.size }
  for at in 1..count {
    rise = rows[at][0] - rows[at - 1][0]
    if rise <= 0 or rise % length.ticks_per_unit != 0 { return false }
  }

  count > 1
}

// Skips comments, blank lines and a header, and passes on every other line.
fn for_each_row(text: [u8], handle: fn(Row) fails BadLine) {
  var may_be_header = true, first: Width? = none
  for index, whole_line in lines_of(text) {
    fields = split_fields(without_comment(whole_line))
    if fields.is_empty() { continue }

    is_skipped = may_be_header and is_header(whole_line, fields)
    may_be_header = false
    if is_skipped { continue }

    width = first else Width { line: index + 1, fields: fields.size }
    first = width
    handle(Row { line: index + 1, fields, first: width })
  }
}
