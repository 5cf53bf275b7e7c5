// Reads the text of a survey or a boundary, which has one point on each line. It's read as bytes,
// since names, headers and comments may be in any encoding.
import ./boundary { Corner }
import ./breaklines
import ./geometry { Spot }
import ./length { Length }
import ./survey { Reading }

pub data BadLine { line: Int, reason: Reason }

// A boundary's columns seem to be number, x and y, and not x, y and height.
pub data PointNumbers {}

pub type Reason =
  | survey_columns(found: Int)
  | boundary_columns(found: Int)
  | uneven(counted: Counted, found: Int, first: Width)
  | not_a_code
  | code_in_wrong_encoding
  | not_a_number(column: Int)
  | out_of_range(column: Int)

// What a message calls a row's fields. A boundary's are all numbers, but a survey's may not be.
pub table Counted | noun: Str {
  columns         | "column"
  numbers         | "number"
}

// How many fields a line has.
pub data Width { line: Int, fields: Int }

// A line that has to give a point. `first` is the file's first such line, which sets its form.
data Row { line: Int, fields: [Field], first: Width }

fn Row.bad(self, reason: Reason) -> BadLine { BadLine { line: @line, reason } }

fn Row.uneven(self, counted: Counted) -> BadLine { @bad(:uneven(counted, @fields.size, @first)) }

// The numbers in the fields from `start` up to `end`.
fn Row.numbers(self, start: Int, end: Int) -> List<Length> {
  var numbers = List<Length>()
  for at in start..end {
    text = @fields[at].text.utf8() else fail @bad(:not_a_number(at + 1))
    number = length.parse(text) catch e {
      fail match e {
        :not_a_number => @bad(:not_a_number(at + 1))
        :out_of_range => @bad(:out_of_range(at + 1))
      }
    }

    numbers.push(number)
  }

  numbers
}

// A name, x, y, height and a code.
const coded_columns = 5

// Either every line is coded, or none is. `kinds` are those that the codes will be matched with.
pub fn parse_survey(text: [u8], kinds: [Text] = []) -> List<Reading> {
  needs_utf8 = kinds.any(kind => not kind.bytes.is_ascii())
  var readings = List<Reading>()
  for_each_row(text, row => {
    is_coded = row.fields.size == coded_columns
    if is_coded != (row.first.fields == coded_columns) { fail row.uneven(:columns) }

    numbers = if is_coded { row.numbers(1, 4) } else { row.numbers(0, row.fields.size) }
    [x, y, height] = numbers else fail row.bad(:survey_columns(numbers.size))
    code = if is_coded { row.fields[4].text } else { "".bytes }
    if needs_utf8 and not is_saved_as_utf8(code, kinds) { fail row.bad(:code_in_wrong_encoding) }
    if not code.is_empty() and not code[0].is_letter() { fail row.bad(:not_a_code) }

    readings.push(Reading { spot: Spot { x, y }, height, line: row.line, code: code.utf8_lossy() })
  })

  readings
}

// A code in another encoding would fail to match its kind, and so lose its breakline. A few are
// valid UTF-8 by chance, such as VÝŠKA in Windows-1252, and only the kind gives those away.
fn is_saved_as_utf8(code: [u8], kinds: [Text]) -> Bool {
  code.is_ascii()
    or (code.utf8() is not none and not breaklines.matches_any(from_windows_1252(code), kinds))
}

// What the bytes from 0x80 to 0x9f stand for. Any other is the character with its own number.
const windows_1252_extras = "€\u{81}‚ƒ„…†‡ˆ‰Š‹Œ\u{8d}Ž\u{8f}\u{90}‘’“”•–—˜™š›œ\u{9d}žŸ".char_list()

fn from_windows_1252(bytes: [u8]) -> Text {
  var text = ""
  for byte in bytes {
    text.push_char(if byte is 0x80..=0x9f { windows_1252_extras[byte - 0x80] } else { Char(byte) })
  }

  text
}

// Outlines are often exported with heights, so a third column is allowed, and isn't used. It has to
// be on every line, or 9,5,10 with its decimal comma would pass for a corner with a height.
pub fn parse_boundary(text: [u8]) -> List<Corner> {
  var corners = List<Corner>(), triples = List<[Length; 3]>()
  for_each_row(text, row => {
    numbers = row.numbers(0, row.fields.size)
    match numbers {
      [x, y] | [x, y, _] => corners.push(Corner { spot: Spot { x, y }, line: row.line })
      else => fail row.bad(:boundary_columns(numbers.size))
    }

    if numbers.size != row.first.fields { fail row.uneven(:numbers) }
    if numbers is [first, second, third] { triples.push([first, second, third]) }
  })

  if look_numbered(triples) { fail PointNumbers {} }
  corners
}

// Whether the first column rises by a whole number from each row to the next, leaving aside a last
// row that repeats the first. Only the steps count, so moving the job can't change the verdict.
fn look_numbered(rows: [[Length; 3]]) -> Bool {
  count = if rows.size > 1 and rows[rows.size - 1] == rows[0] { rows.size - 1 } else { rows.size }
  for at in 1..count {
    rise = rows[at][0] - rows[at - 1][0]
    if rise <= 0 or rise % length.ticks_per_unit != 0 { return false }
  }

  count > 1
}

// Skips comments, blank lines and a header, and passes on every other line.
fn for_each_row(text: [u8], handle: fn(Row) fails BadLine) {
  var may_be_header = true, first: Width? = none
  for index, whole_line in lines_of(text) {
    fields = split_fields(without_comment(whole_line))
    if fields.is_empty() { continue }

    is_skipped = may_be_header and is_header(whole_line, fields)
    may_be_header = false
    if is_skipped { continue }

    width = first else Width { line: index + 1, fields: fields.size }
    first = width
    handle(Row { line: index + 1, fields, first: width })
  }
}

const byte_order_mark = "\u{feff}"

// A line ends with LF, with CR, or with any number of CRs and then LF.
fn lines_of(text: [u8]) -> List<[u8]> {
  var body = text, lines = List<[u8]>()
  while body.strip_prefix(byte_order_mark) is some(rest) { body = rest }
  for stretch in body.lines() {
    var end = stretch.size
    while end > 0 and stretch[end - 1] == '\r' { end -= 1 }
    for line in stretch[..end].split('\r') { lines.push(line) }
  }

  lines
}

const capitals = ascii_set_where(c => c is 'A'..='Z')

// Errors such as #REF! and #NAME?, or the row of # that's written for a number that's too wide for
// its column. Only a comma or a tab right after such a row tells it from a comment or a title.
// `touches_separator` says that one comes right after the whole text.
fn starts_with_spreadsheet_error(text: [u8], touches_separator: Bool = false) -> Bool {
  name = text.strip_prefix("#") else return false
  after_row = text.trim_start_chars("#")
  row_is_closed = if after_row.first() is some(next) {
    next is ',' | '\t'
  } else {
    touches_separator
  }

  name.starts_with("N/A")
    or name.starts_with("DIV/0!")
    or (name is ['A'..='Z', ..] and name.trim_start_chars(capitals) is ['!' | '?', ..])
    or (text.starts_with("###") and row_is_closed)
}

// A comment never starts inside a field, or a height of -1.#IND would be read as -1.
fn without_comment(line: [u8]) -> [u8] {
  for at, byte in line {
    if byte == '#'
        and (at == 0 or line[at - 1].is_space())
        and not starts_with_spreadsheet_error(line[at..]) {
      return line[..at]
    }
  }

  line
}

// Whether a first line can't be a point that's mistyped or missing. Its comment may be the rest of
// a point, as in `Peg #4,1,2,3,TOE`, and a file writes all of its missing values in the same way.
fn is_header(whole_line: [u8], fields: [Field]) -> Bool {
  not whole_line.any(byte => byte.is_digit())
    and not fields.any(field => is_missing_value(field))
    and every at in 1..fields.size { fields[at - 1].text != fields[at].text }
}

// What programs other than spreadsheets write where they have no number.
const float_errors: List<Text> = ["nan", "nan(ind)", "inf", "infinity"]

fn is_missing_value(field: Field) -> Bool {
  text = field.text
  unquoted = if text is ['"', .., '"'] { text[1..text.size - 1] } else { text }
  bare = if unquoted is ['+' | '-', ..] { unquoted[1..] } else { unquoted }
  starts_with_spreadsheet_error(bare, field.touches_separator)
    or float_errors.any(error => bare.equals_no_case_ascii(error))
}

// One column of a line, without the blanks around it. Whether a comma or a tab came right after it
// is all that tells a spreadsheet's row of # from a title, and the text alone no longer shows that.
data Field { text: [u8], touches_separator: Bool }

const blanks = ascii_set_where(c => c.is_space())

// A line is split in only one way, so that neither a decimal comma nor a space in a name makes a
// column. Several tabs in a row may just be lining the columns up.
fn split_fields(line: [u8]) -> List<Field> {
  has_commas = line.has(',')
  separators: AsciiSet = if has_commas {
    ","
  } else if line.trim().has('\t') {
    "\t"
  } else {
    blanks
  }

  var fields = List<Field>(), rest = line
  loop {
    end = rest.find_in(separators) else rest.size
    indented = rest[..end].trim_end()
    if has_commas or not indented.is_empty() {
      touches_separator = rest[indented.size..] is [',' | '\t', ..]
      fields.push(Field { text: indented.trim_start(), touches_separator })
    }

    if end == rest.size { return fields }
    rest = rest[end + 1..]
  }
}
