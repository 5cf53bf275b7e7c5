// Tells a file's header from a first point that mustn't be lost.
import ./splitting { Field }
import ./spreadsheet

// Whether a first line can't be a point that's mistyped or missing. Its comment may be the rest of
// a point, as in `Peg #4,1,2,3,TOE`, and a file writes all of its missing values in the same way.
pub fn is_header(whole_line: [u8], fields: [Field]) -> Bool {
  not whole_line.any(byte => byte.is_digit())
    and not fields.any(field => is_missing_value(field))
    and every at in 1..fields.size { fields[at - 1].text != fields[at].text }
}

// What programs other than spreadsheets write where they have no number.
const float_errors: List<Text> = ["nan", "nan(ind)", "inf", "infinity"]

fn is_missing_value(field: Field) -> Bool {
  text = field.text
  unquoted = if text is ['"', .., '"'] { text[1..text.size - 1] } else { text }
  bare = if unquoted is ['+' | '-', ..] { unquoted[1..] } else { unquoted }
  spreadsheet.starts_with_error(bare, field.touches_separator)
    or float_errors.any(error => bare.equals_no_case_ascii(error))
}
