// Finds the lines of a survey or a boundary that have to give a point, and says why one doesn't.
import ../length { Length }
import ./header { is_header }
import ./splitting { Field, lines_of, split_fields, without_comment }

pub data BadLine { line: Int, reason: Reason }

pub type Reason =
  | survey_columns(found: Int)
  | boundary_columns(found: Int)
  | uneven(counted: Counted, found: Int, first: Width)
  | not_a_code
  | code_in_wrong_encoding
  | not_a_number(column: Int)
  | out_of_range(column: Int)

// What a message calls a row's fields. A boundary's are all numbers, but a survey's may not be.
pub table Counted | noun: Str {
  columns         | "column"
  numbers         | "number"
}

// How many fields a line has.
pub data Width { line: Int, fields: Int }

// A line that has to give a point. `first` is the file's first such line, which sets its form.
pub data Row { line: Int, fields: [Field], first: Width }

pub fn Row.bad(self, reason: Reason) -> BadLine { BadLine { line: @line, reason } }

pub fn Row.uneven(self, counted: Counted) -> BadLine {
  @bad(:uneven(counted, @fields.size, @first))
}

// The numbers in the fields from `start` up to `end`.
pub fn Row.numbers(self, start: Int, end: Int) -> List<Length> {
  var numbers = List<Length>()
  for at in start..end {
    text = @fields[at].text.utf8() else fail @bad(:not_a_number(at + 1))
    number = length.parse(text) catch e {
      fail match e {
        :not_a_number => @bad(:not_a_number(at + 1))
        :out_of_range => @bad(:out_of_range(at + 1))
      }
    }

    numbers.push(number)
  }

  numbers
}

// Skips comments, blank lines and a header, and passes on every other line.
pub fn for_each_row(text: [u8], handle: fn(Row) fails BadLine) {
  var may_be_header = true, first: Width? = none, fields = List<Field>()
  for index, whole_line in lines_of(text) {
    split_fields(without_comment(whole_line), edit fields)
    if fields.is_empty() { continue }

    is_skipped = may_be_header and is_header(whole_line, fields)
    may_be_header = false
    if is_skipped { continue }

    width = first else Width { line: index + 1, fields: fields.size }
    first = width
    handle(Row { line: index + 1, fields, first: width })
  }
}
