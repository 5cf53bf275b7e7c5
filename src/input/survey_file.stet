// Reads a survey's file, which has one point on each line.
import ../geometry { Spot }
import ../survey { Reading }
import ./encoding { is_saved_as_utf8 }
import ./rows { for_each_row }

// A name, x, y, height and a code.
const coded_columns = 5

// Either every line is coded, or none is. `kinds` are those that the codes will be matched with.
pub fn parse_survey(text: [u8], kinds: [Text] = []) -> List<Reading> {
  needs_utf8 = kinds.any(kind => not kind.bytes.is_ascii())
  var readings = List<Reading>()
  for_each_row(text, row => {
    is_coded = row.fields.size == coded_columns
    if is_coded != (row.first.fields == coded_columns) { fail row.uneven(:columns) }

    numbers = if is_coded { row.numbers(1, 4) } else { row.numbers(0, row.fields.size) }
    [x, y, height] = numbers else fail row.bad(:survey_columns(numbers.size))
    code = if is_coded { row.fields[4].text } else { "".bytes }
    if needs_utf8 and not is_saved_as_utf8(code, kinds) { fail row.bad(:code_in_wrong_encoding) }
    if not code.is_empty() and not code[0].is_letter() { fail row.bad(:not_a_code) }

    readings.push(Reading { spot: Spot { x, y }, height, line: row.line, code: code.utf8_lossy() })
  })

  readings
}
