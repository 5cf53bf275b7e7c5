// Splits a file into lines, and a line into its fields. Both are bytes, since names, headers and
// comments may be in any encoding.
import ./spreadsheet

// One column of a line, without the blanks around it. Whether a comma or a tab came right after it
// is all that tells a spreadsheet's row of # from a title, and the text alone no longer shows that.
pub data Field { text: [u8], touches_separator: Bool }

const byte_order_mark = "\u{feff}"

// A line ends with LF, with CR, or with any number of CRs and then LF.
pub fn lines_of(text: [u8]) -> List<[u8]> {
  var body = text, lines = List<[u8]>()
  while body.strip_prefix(byte_order_mark) is some(rest) { body = rest }
  for stretch in body.lines() {
    var end = stretch.size
    while end > 0 and stretch[end - 1] == '\r' { end -= 1 }
    for line in stretch[..end].split('\r') { lines.push(line) }
  }

  lines
}

// A comment never starts inside a field, or a height of -1.#IND would be read as -1.
pub fn without_comment(line: [u8]) -> [u8] {
  for at, byte in line {
    if byte == '#'
        and (at == 0 or line[at - 1].is_space())
        and not spreadsheet.starts_with_error(line[at..]) {
      return line[..at]
    }
  }

  line
}

const blanks = ascii_set_where(c => c.is_space())

// A line is split in only one way, so that neither a decimal comma nor a space in a name makes a
// column. Several tabs in a row may just be lining the columns up.
//
// It fills `fields` again for each line, since a new list each time would slow down a large file.
pub fn split_fields(line: [u8], edit fields: List<Field>) {
  from line

  has_commas = line.has(',')
  separators: AsciiSet = if has_commas {
    ","
  } else if line.trim().has('\t') {
    "\t"
  } else {
    blanks
  }

  fields.clear()
  var rest = line
  loop {
    end = rest.find_in(separators) else rest.size
    indented = rest[..end].trim_end()
    if has_commas or not indented.is_empty() {
      touches_separator = rest[indented.size..] is [',' | '\t', ..]
      fields.push(Field { text: indented.trim_start(), touches_separator })
    }

    if end == rest.size { return }
    rest = rest[end + 1..]
  }
}
