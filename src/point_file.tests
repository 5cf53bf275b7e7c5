import ./samples { spot, units }

test "columns are split by commas, spaces or tabs" {
  text =
    each("1,2,3", "1 2 3", " 1 ,\t2, 3 \r\n", "1\t2 \t\t 3\n", "\u{feff}1,2,3", "1 2 3 # peg, 4")
  expect parse_survey(text) == [Reading { spot: spot(1, 2), height: units(3), line: 1 }]
}

test "comments, blank lines and a header are skipped, and lines keep their numbers" {
  readings = parse_survey("# Bench 4\nEasting (m), Northing (m), RL\n1,2,3\n\n4,5,6\n")
  expect readings.map(reading => reading.line) == [3, 5]
}

test "a line that isn't a point is never skipped" {
  expect parse_survey("1O,2,3") fails BadLine { line: 1, reason: :not_a_number(1) }
  expect parse_survey("1,2,3\nx,y,z") fails BadLine { line: 2, reason: :not_a_number(1) }
  expect parse_survey("1,,3") fails BadLine { line: 1, reason: :not_a_number(2) }
  expect parse_survey("1 2 NaN") fails BadLine { line: 1, reason: :not_a_number(3) }
  expect parse_survey("1 5e9 3") fails BadLine { line: 1, reason: :out_of_range(2) }
  expect parse_survey("1 2") fails BadLine { line: 1, reason: :survey_columns(2) }
}

test "a space doesn't split a line that has a tab between its columns" {
  expect parse_survey(each("0 0\t10", "1\t2   3", "peg 1\t2  3 TOE")) fails BadLine { line: 1, .. }
  expect parse_boundary("0 0\t10") fails BadLine { line: 1, reason: :not_a_number(1) }
  expect parse_survey(each("\t1 2 3\t", "1 2 3\t# peg\t4, bent"))
    == [Reading { spot: spot(1, 2), height: units(3), line: 1 }]
}

test "a point number or a decimal comma isn't mistaken for a coordinate" {
  expect parse_survey("101,1,2,3") fails BadLine { line: 1, reason: :survey_columns(4) }
  expect parse_boundary("1,5 2") fails BadLine { line: 1, reason: :not_a_number(2) }
}

test "a boundary may have heights" {
  expect parse_boundary(each("1 2", "1 2 3")) == [Corner { spot: spot(1, 2), line: 1 }]
  expect parse_boundary("1") fails BadLine { line: 1, reason: :boundary_columns(1) }
  expect parse_boundary("1 2 3 4") fails BadLine { line: 1, reason: :boundary_columns(4) }
}

test "points read back as they were written" (points: List<(Length, Length, Length)>) {
  lines = points.map(((x, y, z)) => "{length.text(x)},{length.text(y)},{length.text(z)}")
  readings = parse_survey(lines.join("\n"))
  expect readings.map(reading => (reading.spot.x, reading.spot.y, reading.height)) == points
}

// What C libraries, Python and spreadsheets write where they have no number.
const placeholders: List<Text> = [
  "NaN", "nan", "-nan", "-nan(ind)", "inf", "-inf", "Infinity", "1.#INF", "-1.#IND00", "1.#QNAN",
  "1.#J", "#N/A", "#REF!", "#VALUE!", "#DIV/0!", "#NUM!", "#NAME?", "#NULL!",
]

test "a file is refused at the line that lacks a value, wherever the gap is" {
  separator = each(",", ", ", " ", "\t")
  for placeholder in placeholders {
    for row in 0..3 {
      // Each bit of `gaps` stands for a column.
      for gaps in 1..8 {
        fields = List.filled_by(3, at => if (gaps >> at) % 2 == 1 { placeholder[..] } else { "7" })
        var lines = List.filled(3, ["1", "2", "3"].join(separator))
        lines[row] = fields.join(separator)
        text = lines.join("\n")
        expect parse_survey(text) fails BadLine { line, .. } and line == row + 1
        expect parse_boundary(text) fails BadLine { line, .. } and line == row + 1
      }
    }
  }
}

test "no character in or beside a number makes the rest of it go unread" {
  number = "-12.345"
  for byte in u8(0)..128 {
    if byte.is_space() or byte.is_digit() or byte is 'e' | 'E' { continue }
    for at in 1..=number.size {
      expect parse_survey("1 2 {number[..at]}{Char(byte)}{number[at..]}") fails _
    }
  }
}

type Line = point(Length, Length, Length) | noted_point(Length, Length, Length) | comment | blank

// A CSV that Python writes on Windows often has two CRs.
table Ending | text: Str {
  unix       | "\n"
  windows    | "\r\n"
  mac        | "\r"
  doubled    | "\r\r\n"
}

test "every point is read, on its own line, however the file is laid out" (
  rows: List<(Line, Ending)>,
) {
  var text = "", expected = List<Reading>()
  for index, (row, ending) in rows {
    match row {
      :point(x, y, height) | :noted_point(x, y, height) => {
        text.add([x, y, height].map(ticks => length.text(ticks)).join(" "))
        if row is :noted_point(_, _, _) { text.add(" # peg 4, bent") }
        expected.push(Reading { spot: Spot { x, y }, height, line: index + 1 })
      }
      :comment => text.add("#1 2 3")
      :blank => text.add(" ")  // With nothing on it, two endings could run together as one.
    }

    text.add(ending.text)
  }

  expect parse_survey(text) == expected
}

type Digit = Int where 0 <= it <= 9

test "a file is refused if one of its lines gains or loses a column" (digits: [Digit; 4]) {
  (columns, slipped) = each((2, 1), (2, 3), (3, 2), (3, 4))
  separator = each(",", " ")
  line_of = List.filled_by(5, count => digits[..count].map(digit => "{digit}").join(separator))
  var lines = List.filled(4, line_of[columns])
  expect parse_boundary(lines.join("\n")).size == 4

  lines[each(0..4)] = line_of[slipped]
  expect parse_boundary(lines.join("\n")) fails _
  expect parse_survey(lines.join("\n")) fails _
}

// Small enough that a file of them can be moved or numbered, and stay on the map.
type Nearby = Int where -1_000_000_000_000_000 <= it <= 1_000_000_000_000_000

fn text_of(rows: [List<Int>]) -> Text {
  rows.map(row => row.map(ticks => length.text(ticks)).join(",")).join("\n")
}

// The numbers start anywhere, and may skip some. There are at least two lines.
fn numbered(start: Nearby, first: Spot, second: Spot, rest: [(u8, Spot)]) -> List<List<Int>> {
  var rows: List<List<Int>> = [[start, first.x, first.y]], number: Int = start
  for (skipped, spot) in [(u8(0), second)] + rest {
    number += units(Int(skipped) + 1)
    rows.push([number, spot.x, spot.y])
  }

  rows
}

test "a numbered boundary is never read as an outline" (
  start: Nearby,
  first: Spot,
  second: Spot,
  rest: List<(u8, Spot)>,
) {
  var rows = numbered(start, first, second, rest)
  if each(false, true) { rows.push(copy rows[0]) }
  expect parse_boundary(each("", "point,x,y\n# Bench 4\n") + text_of(rows)) fails PointNumbers {}
}

test "a boundary is read if one step of its first column isn't a whole rise" (
  start: Nearby,
  first: Spot,
  second: Spot,
  rest: List<(u8, Spot)>,
  position: u8,
) {
  var rows = numbered(start, first, second, rest)
  at = 1 + Int(position) % (rows.size - 1)
  step = each(0, 1, units(1) - 1, units(1) + 1, units(3) / 2, -units(1))
  change = step - (rows[at][0] - rows[at - 1][0])
  for edit row in rows[at..] { row[0] += change }

  // Whether or not the last line happened to repeat the first, this is the one that's left aside.
  rows.push(copy rows[0])
  expect parse_boundary(text_of(rows)).map(corner => corner.spot)
    == rows.map(row => Spot { x: row[0], y: row[1] })
}

test "a rising first column is read if there's no third, or the last line doesn't quite repeat" {
  expect parse_boundary("1,10\n2,90\n3,10").size == 3
  last = each("0,10,5", "1,11,5", "1,10,6", "1,10,5\n1,10,5")
  expect parse_boundary("1,10,5\n2,90,5\n3,10,5\n{last}") is [_, _, _, _, ..]
}

test "one corner has no step to go by" {
  expect parse_boundary(each("1,10,5", "1,10,5\n1,10,5")) is [_, ..]
}

test "a coded line has any name, and a code that's empty or begins with a letter" {
  name = each("7", "STN1", "", "old peg", "NaN", "#N/A", "5e99", "é")
  code = each("TOE", "t", "Z-9.5", "TOP OF BANK", "NaN", "")
  expect parse_survey("Point,East,North,Height,Code\n{name}, 1,2,3, {code} # checked")
    == [Reading { spot: spot(1, 2), height: units(3), line: 2, code }]
}

test "a coded line may be split by spaces, and isn't taken for a header" {
  expect parse_survey("peg 1 2  3 TOE")
    == [Reading { spot: spot(1, 2), height: units(3), line: 1, code: "TOE" }]
}

test "any other code is refused" {
  code = each("5", "1TOE", "_TOE", "-", "\"TOE\"", "#N/A", "É")
  expect parse_survey("7,1,2,3,{code}") fails BadLine { line: 1, reason: :not_a_code }
}

test "a coded line's columns are counted from its name" {
  expect parse_survey("7,x,2,3,TOE") fails BadLine { line: 1, reason: :not_a_number(2) }
  expect parse_survey("A,NaN,NaN,NaN,TOE") fails BadLine { line: 1, reason: :not_a_number(2) }
  expect parse_survey("7,1,2,5e9,") fails BadLine { line: 1, reason: :out_of_range(4) }
}

test "a survey is coded on every line or on none" {
  (line, count) = each(("1,2,3", 3), ("8,1,2,3", 4), ("8 1 2 3 ", 4), ("8,1,2,3,TOE,", 6))
  expect parse_survey("\n7,1,2,3,TOE\n{line}") fails BadLine { line: 3, reason }
    and reason == :uneven(:columns, count, Width { line: 2, fields: 5 })
  expect parse_survey("1,2,3\n7,1,2,3,") fails BadLine { line: 2, reason }
    and reason == :uneven(:columns, 5, Width { line: 1, fields: 3 })
}

expect parse_boundary("7,1,2,3,TOE") fails BadLine { line: 1, reason: :not_a_number(5) }

test "bytes that aren't UTF-8 may be anywhere but in a number" {
  odd: [u8] = [0xd6]
  text = concat(["# ", odd, "\nH", odd, "HE\n", odd, ",1,2,3,B", odd, "K # ", odd])
  expect parse_survey(text)
    == [Reading { spot: spot(1, 2), height: units(3), line: 3, code: "B\u{fffd}K" }]
  expect parse_survey(concat(["1,2", odd, ",3"])) fails BadLine {
    line: 1,
    reason: :not_a_number(2),
  }
}

test "a byte order mark is skipped, even if the file has been given another" {
  expect parse_boundary("\u{feff}\u{feff}1,2") == [Corner { spot: spot(1, 2), line: 1 }]
}

// Any bytes that make one column, however the line is split, and that can't start a comment.
fn word_of(bytes: [u8]) -> List<u8> {
  word = bytes.filter(byte => byte != ',' and not byte.is_space())
  if word.is_empty() or word[0] == '#' { concat(["-", word]) } else { word }
}

fn without_digits(bytes: [u8]) -> List<u8> { bytes.filter(byte => not byte.is_digit()) }

// The first line of a survey that's either read or refused.
fn first_line_heeded(text: [u8]) -> Int? {
  readings = parse_survey(text) catch bad { return bad.line }
  readings.first()?.line
}

test "a first point is read or refused, whatever stands for the values that it lacks" (
  bytes: List<u8>,
  gaps: [Bool; 3],
) {
  (separator, missing) = each(
    (",", List<u8>()),
    (",", word_of(without_digits(bytes))),
    (" ", word_of(without_digits(bytes))),
    ("\t", word_of(without_digits(bytes))),
  )

  values = gaps.map(is_gap => if is_gap { copy missing } else { copy "7".bytes })
  plain = values.join(separator)
  name = each("Peg", "Peg #4", "Old peg\t#4")
  point = each(plain, concat([name, separator, plain, separator, "G"]))

  // After a blank line, no drawn bytes can be taken for the file's byte order mark.
  expect first_line_heeded(concat(["\n", point])) == 2
  expect parse_boundary(concat(["\n", missing, separator, missing])) fails BadLine { line: 2, .. }
}

test "a first line with a known missing value is refused, whatever its sign, quotes or neighbors" {
  (separator, sign, quote) = (each(",", " ", "\t"), each("", "+", "-"), each("", "\""))
  for placeholder in placeholders {
    for column in 0..3 {
      var fields: List<Text> = ["east", "north", "up"]
      fields[column] = "{quote}{sign}{placeholder.trim_prefix("-")}{quote}"
      expect parse_survey(fields.join(separator)) fails BadLine { line: 1, .. }
    }
  }
}

// Each title begins with a bracket, so that it can't be a missing value.
test "titles in any encoding make a header, unless there's a digit or two neighbors are the same" (
  first: List<u8>,
  rest: List<List<u8>>,
  note: List<u8>,
) {
  titles = ([first] + rest).map(bytes => concat(["(", word_of(without_digits(bytes))]))
  header = concat([titles.join(each(",", " , ", " ", "\t", "\t\t\t")), " # ", word_of(note)])
  is_refused = note.any(byte => byte.is_digit())
    or any at in 1..titles.size { titles[at - 1] == titles[at] }
  expect first_line_heeded(concat([header, "\n1,2,3"])) == if is_refused { 1 } else { 2 }
}

test "a header may have titles that are nearly the same, or nearly missing values" {
  header = each("East (m) North (m)", "x,X", ",x,y,", "\"x\",\"y\",\"z\"", "info,+/-,\"", "x,NA,y")
  expect first_line_heeded("{header}\n1,2,3") == 2
  expect first_line_heeded([0xd6, ',', 0xc4]) is none
}

type Capital = u8 where 'A' <= it <= 'Z'

// What a survey and a boundary make of a text: the spots and their lines, or the line that's
// refused.
type Outcome = read_as(List<(Spot, Int)>) | refused(BadLine) | numbered

fn outcomes(text: [u8]) -> (Outcome, Outcome) {
  survey = Outcome.read_as(parse_survey(text).map(point => (point.spot, point.line))) catch bad {
    Outcome.refused(bad)
  }

  boundary = Outcome.read_as(parse_boundary(text).map(point => (point.spot, point.line))) catch e {
    match e {
      BadLine(bad) => Outcome.refused(bad)
      PointNumbers(_) => Outcome.numbered
    }
  }

  (survey, boundary)
}

// Each @ is a place for an error, with a comma or a tab right after it.
const lines_with_errors: List<Text> = [
  "@,2,3",
  "@\t2\t3",
  "1, @,3",
  "1\t@\t3",
  "1\t2\t@\t",
  "1 2 3 @\t",
  " @,",
  "@\t",
  "@,1,2,3,TOE",
  "peg @\t1\t2\t3\tTOE",
  "7,1,2,3,TOE @\t",
  "@,north",
  "east,@,up",
  "east\t@\t",
  "east -@\t",
  "east,\"@\",up",
  "# @,2,3",
  "1,2,3 # @,",
]

test "any spreadsheet's error fares as #N/A does, wherever it stands" (
  first: Capital,
  rest: List<Capital>,
  width: u8,
) {
  name = concat(["#", [first], rest])
  error = each(concat([name, "!"]), concat([name, "?"]), List.filled(3 + Int(width), u8('#')))
  above = each("", "4,5,6\n", "p,4,5,6,G\n")
  for line in lines_with_errors {
    text = above + line
    expect outcomes(text.bytes.replace("@", error)) == outcomes(text.replace("@", "#N/A"))
  }
}

// The pieces that errors are made of, and their near misses.
const comment_pieces: List<Text> = ["", "#", "A", "Z", "a", "4", "É", "!", "?", ",", "\t", " "]

test "whatever else starts with # is a comment" {
  (a, b) =
    (comment_pieces[each(0..comment_pieces.size)], comment_pieces[each(0..comment_pieces.size)])
  for c in comment_pieces {
    for d in comment_pieces {
      tail = a + b + c + d
      (after_capitals, after_hashes) =
        (tail.trim_start_chars(ascii_set("AZ")), tail.trim_start_chars("#"))
      is_error = (after_capitals != tail and after_capitals.bytes is ['!' | '?', ..])
        or (tail.starts_with("##") and after_hashes.bytes is [',' | '\t', ..])
      expect (outcomes("1,2,3\n#{tail}") == outcomes("1,2,3")) == not is_error
      expect (outcomes("1,2,3 #{tail}") == outcomes("1,2,3")) == not is_error
    }
  }
}

test "a row of # with no comma or tab right after it may be a title" {
  expect first_line_heeded("{each("x,###", "x,### ,y", "x###,###", "x,##,y")}\n1,2,3") == 2
}

// Any bytes that make one column between either commas or tabs. They may hold spaces and digits.
fn column_of(bytes: [u8]) -> List<u8> {
  column = bytes.filter(byte => byte is not ',' | '\t' | '\n' | '\r' | '#')
  if column.trim().is_empty() { concat([column, "Peg 4"]) } else { column }
}

type Column = number(Length) | two_numbers(Digit, Digit) | other(List<u8>)

fn Column.bytes(self) -> List<u8> {
  match self {
    :number(ticks) => concat([length.text(ticks)])
    :two_numbers(first, second) => concat(["{first} {second}"])
    :other(bytes) => column_of(bytes)
  }
}

test "any columns fare the same between tabs as between commas" (
  first: Column,
  second: Column,
  rest: List<Column>,
) {
  columns = ([first, second] + rest).map(column => column.bytes())
  above = each("\n", "4,5,6\n", "p,4,5,6,G\n")
  expect outcomes(concat([above, columns.join(each("\t", " \t ", "\t\t", "\t \t"))]))
    == outcomes(concat([above, columns.join(",")]))
}

test "a coded point is read as it's given, and is refused without a value, whatever its name" (
  name: Column,
  point: [Length; 3],
  code_end: List<u8>,
) {
  code = concat(["T", column_of(code_end)])
  var columns = [name.bytes()] + point.map(ticks => Column.number(ticks).bytes()) + [code]
  (above, separator) = ("p,4,5,6,G\n", each(",", "\t", " \t\t"))
  expect parse_survey(concat([above, columns.join(separator)]))[1] == Reading {
    spot: Spot { x: point[0], y: point[1] },
    height: point[2],
    line: 2,
    code: code.trim().utf8_lossy(),
  }

  columns[each(1..4)] = []
  expect parse_survey(concat([above, columns.join(separator)])) fails BadLine { line: 2, .. }
}

test "if a kind isn't ASCII, any code that isn't UTF-8 is refused, in its turn" {
  code = each(concat(["B", [0xd6], "K"]), concat([[0xd6], "L"]), concat(["G", [0xc3]]))
  text = concat(["7,1,2,3,BÖK\n8,1,2,3,", code, "\n9,x"])
  expect parse_survey(text, ["TOE", "BÖK"]) fails BadLine {
    line: 2,
    reason: :code_in_wrong_encoding,
  }

  expect parse_survey(concat(["9,x\n", text]), ["BÖK"]) fails BadLine { line: 1, .. }
}

test "a code that is UTF-8 is read, whatever the name, the header and the comments hold" {
  (odd, code) = ([u8(0xd6)], each("BÖK", "B\u{fffd}K", "V\u{74a}KA", "TOE", ""))
  text = concat(["H", odd, "HE\n", odd, ",1,2,3,", code, " # ", odd])
  expect parse_survey(text, ["BÖK", "TOE"])
    == [Reading { spot: spot(1, 2), height: units(3), line: 2, code }]
}

expect from_windows_1252([0x7f, 0x80, 0x8a, 0x9f, 0xa0, 0xff]) == "\u{7f}€ŠŸ\u{a0}ÿ"
