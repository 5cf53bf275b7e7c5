import ./boundary_file { parse_boundary }
import ./outcomes { placeholders }
import ./rows { BadLine }
import ./survey_file { parse_survey }

// Any bytes that make one column, however the line is split, and that can't start a comment.
fn word_of(bytes: [u8]) -> List<u8> {
  word = bytes.filter(byte => byte != ',' and not byte.is_space())
  if word.is_empty() or word[0] == '#' { concat(["-", word]) } else { word }
}

fn without_digits(bytes: [u8]) -> List<u8> { bytes.filter(byte => not byte.is_digit()) }

// The first line of a survey that's either read or refused.
fn first_line_heeded(text: [u8]) -> Int? {
  readings = parse_survey(text) catch bad { return bad.line }
  readings.first()?.line
}

test "a first point is read or refused, whatever stands for the values that it lacks" (
  bytes: List<u8>,
  gaps: [Bool; 3],
) {
  (separator, missing) = each(
    (",", List<u8>()),
    (",", word_of(without_digits(bytes))),
    (" ", word_of(without_digits(bytes))),
    ("\t", word_of(without_digits(bytes))),
  )

  values = gaps.map(is_gap => if is_gap { copy missing } else { copy "7".bytes })
  plain = values.join(separator)
  name = each("Peg", "Peg #4", "Old peg\t#4")
  point = each(plain, concat([name, separator, plain, separator, "G"]))

  // After a blank line, no drawn bytes can be taken for the file's byte order mark.
  expect first_line_heeded(concat(["\n", point])) == 2
  expect parse_boundary(concat(["\n", missing, separator, missing])) fails BadLine { line: 2, .. }
}

test "a first line with a known missing value is refused, whatever its sign, quotes or neighbors" {
  (separator, sign, quote) = (each(",", " ", "\t"), each("", "+", "-"), each("", "\""))
  for placeholder in placeholders {
    for column in 0..3 {
      var fields: List<Text> = ["east", "north", "up"]
      fields[column] = "{quote}{sign}{placeholder.trim_prefix("-")}{quote}"
      expect parse_survey(fields.join(separator)) fails BadLine { line: 1, .. }
    }
  }
}

// Each title begins with a bracket, so that it can't be a missing value.
test "titles in any encoding make a header, unless there's a digit or two neighbors are the same" (
  first: List<u8>,
  rest: List<List<u8>>,
  note: List<u8>,
) {
  titles = ([first] + rest).map(bytes => concat(["(", word_of(without_digits(bytes))]))
  header = concat([titles.join(each(",", " , ", " ", "\t", "\t\t\t")), " # ", word_of(note)])
  is_refused = note.any(byte => byte.is_digit())
    or any at in 1..titles.size { titles[at - 1] == titles[at] }
  expect first_line_heeded(concat([header, "\n1,2,3"])) == if is_refused { 1 } else { 2 }
}

test "a header may have titles that are nearly the same, or nearly missing values" {
  header = each("East (m) North (m)", "x,X", ",x,y,", "\"x\",\"y\",\"z\"", "info,+/-,\"", "x,NA,y")
  expect first_line_heeded("{header}\n1,2,3") == 2
  expect first_line_heeded([0xd6, ',', 0xc4]) is none
}

test "a row of # with no comma or tab right after it may be a title" {
  expect first_line_heeded("{each("x,###", "x,### ,y", "x###,###", "x,##,y")}\n1,2,3") == 2
}
