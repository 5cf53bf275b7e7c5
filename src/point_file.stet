// Reads the text of a survey or a boundary, which has one point on each line. It's read as bytes,
// since names, headers and comments may be in any encoding.
import ./boundary { Corner }
import ./breaklines
import ./geometry { Spot }
import ./length { Length }
import ./survey { Reading }

pub data BadLine { line: Int, reason: Reason }

// A boundary's columns seem to be number, x and y, and not x, y and height.
pub data PointNumbers {}

pub type Reason =
  | survey_columns(found: Int)
  | boundary_columns(found: Int)
  | uneven_columns(found: Int, first_line: Int, expected: Int)
  | changed_form(found: Int, first_line: Int, expected: Int)
  | not_a_code
  | code_not_utf8
  | not_a_number(column: Int)
  | out_of_range(column: Int)

// A name, x, y, height and a code.
const coded_columns = 5

// Either every line is coded, or none is. `kinds` are those that the codes will be matched with.
pub fn parse_survey(text: [u8], kinds: [Text] = []) -> List<Reading> {
  needs_utf8 = kinds.any(kind => not kind.bytes.is_ascii())
  var readings = List<Reading>(), columns = 0
  for_each_row(text, (line, fields) => {
    if readings.is_empty() { columns = fields.size }
    is_coded = fields.size == coded_columns
    if is_coded != (columns == coded_columns) {
      fail BadLine { line, reason: :changed_form(fields.size, readings[0].line, columns) }
    }

    numbers = if is_coded {
      parse_numbers(fields[1..4], line, first_column: 2)
    } else {
      parse_numbers(fields, line)
    }

    [x, y, height] = numbers else fail BadLine { line, reason: :survey_columns(numbers.size) }
    code = if is_coded { fields[4] } else { "".bytes }
    if needs_utf8 and not is_saved_as_utf8(code, kinds) {
      fail BadLine { line, reason: :code_not_utf8 }
    }

    if not code.is_empty() and not code[0].is_letter() {
      fail BadLine { line, reason: :not_a_code }
    }

    readings.push(Reading { spot: Spot { x, y }, height, line, code: code.utf8_lossy() })
  })

  readings
}

// A code in another encoding would fail to match its kind, and so lose its breakline. A few are
// valid UTF-8 by chance, such as VÝŠKA in Windows-1252, and only the kind gives those away.
fn is_saved_as_utf8(code: [u8], kinds: [Text]) -> Bool {
  code.is_ascii()
    or (code.utf8() is not none and not breaklines.matches_any(from_windows_1252(code), kinds))
}

// What the bytes from 0x80 to 0x9f stand for. Any other is the character with its own number.
const windows_1252_extras = "€\u{81}‚ƒ„…†‡ˆ‰Š‹Œ\u{8d}Ž\u{8f}\u{90}‘’“”•–—˜™š›œ\u{9d}žŸ".char_list()

fn from_windows_1252(bytes: [u8]) -> Text {
  var text = ""
  for byte in bytes {
    text.push_char(if byte is 0x80..=0x9f { windows_1252_extras[byte - 0x80] } else { Char(byte) })
  }

  text
}

// Outlines are often exported with heights, so a third column is allowed, and isn't used. It has to
// be on every line, or 9,5,10 with its decimal comma would pass for a corner with a height.
pub fn parse_boundary(text: [u8]) -> List<Corner> {
  var corners = List<Corner>(), columns = 0, triples = List<[Length; 3]>()
  for_each_row(text, (line, fields) => {
    numbers = parse_numbers(fields, line)
    if corners.is_empty() { columns = numbers.size }
    match numbers {
      [x, y] | [x, y, _] => corners.push(Corner { spot: Spot { x, y }, line })
      else => fail BadLine { line, reason: :boundary_columns(numbers.size) }
    }

    if numbers.size != columns {
      fail BadLine { line, reason: :uneven_columns(numbers.size, corners[0].line, columns) }
    }

    if numbers is [first, second, third] { triples.push([first, second, third]) }
  })

  if look_numbered(triples) { fail PointNumbers {} }
  corners
}

// Whether the first column rises by a whole number from each row to the next, leaving aside a last
// row that repeats the first. Only the steps count, so moving the job can't change the verdict.
fn look_numbered(rows: [[Length; 3]]) -> Bool {
  count = if rows.size > 1 and rows[rows.size - 1] == rows[0] { rows.size - 1 } else { rows.size }
  for at in 1..count {
    rise = rows[at][0] - rows[at - 1][0]
    if rise <= 0 or rise % length.ticks_per_unit != 0 { return false }
  }

  count > 1
}

// Passes on each line's number and its fields. Skips comments, blank lines and a header.
fn for_each_row(text: [u8], handle: fn(Int, [[u8]]) fails BadLine) {
  var is_first = true
  for index, whole_line in lines_of(text) {
    content = without_comment(whole_line).trim()
    if content.is_empty() { continue }

    fields = split_fields(content)
    if not (is_first and is_header(whole_line, fields)) { handle(index + 1, fields) }
    is_first = false
  }
}

const byte_order_mark = "\u{feff}"

// A line ends with LF, with CR, or with any number of CRs and then LF.
fn lines_of(text: [u8]) -> List<[u8]> {
  var body = text, lines = List<[u8]>()
  while body.strip_prefix(byte_order_mark) is some(rest) { body = rest }
  for stretch in body.lines() {
    var end = stretch.size
    while end > 0 and stretch[end - 1] == '\r' { end -= 1 }
    for line in stretch[..end].split('\r') { lines.push(line) }
  }

  lines
}

const capitals = ascii_set_where(c => c is 'A'..='Z')

// Errors such as #REF! and #NAME?, or the row of # that's written for a number that's too wide for
// its column. Only the end of that column tells such a row from a comment.
fn starts_with_spreadsheet_error(text: [u8]) -> Bool {
  name = text.strip_prefix("#") else return false
  name.starts_with("N/A")
    or name.starts_with("DIV/0!")
    or (name is ['A'..='Z', ..] and name.trim_start_chars(capitals) is ['!' | '?', ..])
    or (text.starts_with("###") and text.trim_start_chars("#") is [',' | '\t', ..])
}

// A comment never starts inside a field, or a height of -1.#IND would be read as -1.
fn without_comment(line: [u8]) -> [u8] {
  for at, byte in line {
    if byte == '#'
        and (at == 0 or line[at - 1].is_space())
        and not starts_with_spreadsheet_error(line[at..]) {
      return line[..at]
    }
  }

  line
}

// Whether a first line can't be a point that's mistyped or missing. Its comment may be the rest of
// a point, as in `Peg #4,1,2,3,TOE`, and a file writes all of its missing values in the same way.
fn is_header(whole_line: [u8], fields: [[u8]]) -> Bool {
  var rest = whole_line
  for field in fields {
    start = rest.find_bytes(field) else panic("a line has its fields in order")
    rest = rest[start + field.size..]
    if is_missing_value(field, next_byte: rest.first_items(1)) { return false }
  }

  not whole_line.any(byte => byte.is_digit())
    and every at in 1..fields.size { fields[at - 1] != fields[at] }
}

// What programs other than spreadsheets write where they have no number.
const float_errors: List<Text> = ["nan", "nan(ind)", "inf", "infinity"]

fn is_missing_value(field: [u8], next_byte: [u8]) -> Bool {
  unquoted = if field is ['"', .., '"'] { field[1..field.size - 1] } else { field }
  bare = if unquoted is ['+' | '-', ..] { unquoted[1..] } else { unquoted }
  starts_with_spreadsheet_error(concat([bare, next_byte]))
    or float_errors.any(error => bare.equals_no_case_ascii(error))
}

// A line is split in only one way, so that neither a decimal comma nor a space in a name makes a
// column. Several tabs in a row may just be lining the columns up.
fn split_fields(content: [u8]) -> List<[u8]> {
  if content.has(',') {
    content.split(',').map(field => field.trim())
  } else if content.has('\t') {
    content.split('\t').map(field => field.trim()).filter(field => not field.is_empty())
  } else {
    content.words().list()
  }
}

fn parse_numbers(fields: [[u8]], line: Int, first_column: Int = 1) -> List<Length> {
  var numbers = List<Length>()
  for index, field in fields {
    text = field.utf8() else fail BadLine { line, reason: :not_a_number(first_column + index) }
    number = length.parse(text) catch e {
      reason: Reason = match e {
        :not_a_number => :not_a_number(first_column + index)
        :out_of_range => :out_of_range(first_column + index)
      }

      fail BadLine { line, reason }
    }

    numbers.push(number)
  }

  numbers
}
