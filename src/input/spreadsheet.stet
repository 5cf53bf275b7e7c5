// Knows a spreadsheet's errors, which begin with # as a comment does, but stand for a value.

const capitals = ascii_set_where(c => c is 'A'..='Z')

// Errors such as #REF! and #NAME?, or the row of # that's written for a number that's too wide for
// its column. Only a comma or a tab right after such a row tells it from a comment or a title.
// `touches_separator` says that one comes right after the whole text.
pub fn starts_with_error(text: [u8], touches_separator: Bool = false) -> Bool {
  name = text.strip_prefix("#") else return false
  after_row = text.trim_start_chars("#")
  row_is_closed = if after_row.first() is some(next) {
    next is ',' | '\t'
  } else {
    touches_separator
  }

  name.starts_with("N/A")
    or name.starts_with("DIV/0!")
    or (name is ['A'..='Z', ..] and name.trim_start_chars(capitals) is ['!' | '?', ..])
    or (text.starts_with("###") and row_is_closed)
}
