import ./outcomes { outcomes }

type Capital = u8 where 'A' <= it <= 'Z'

// Each @ is a place for an error, with a comma or a tab right after it.
const lines_with_errors: List<Text> = [
  "@,2,3",
  "@\t2\t3",
  "1, @,3",
  "1\t@\t3",
  "1\t2\t@\t",
  "1 2 3 @\t",
  " @,",
  "@\t",
  "@,1,2,3,TOE",
  "peg @\t1\t2\t3\tTOE",
  "7,1,2,3,TOE @\t",
  "@,north",
  "east,@,up",
  "east\t@\t",
  "east -@\t",
  "east,\"@\",up",
  "# @,2,3",
  "1,2,3 # @,",
]

test "any spreadsheet's error fares as #N/A does, wherever it stands" (
  first: Capital,
  rest: List<Capital>,
  width: u8,
) {
  name = concat(["#", [first], rest])
  error = each(concat([name, "!"]), concat([name, "?"]), List.filled(3 + Int(width), u8('#')))
  above = each("", "4,5,6\n", "p,4,5,6,G\n")
  for line in lines_with_errors {
    text = above + line
    expect outcomes(text.bytes.replace("@", error)) == outcomes(text.replace("@", "#N/A"))
  }
}

// The pieces that errors are made of, and their near misses.
const comment_pieces: List<Text> = ["", "#", "A", "Z", "a", "4", "É", "!", "?", ",", "\t", " "]

test "whatever starts with # is a comment, unless it's a spreadsheet's error" {
  (a, b) =
    (comment_pieces[each(0..comment_pieces.size)], comment_pieces[each(0..comment_pieces.size)])
  for c in comment_pieces {
    for d in comment_pieces {
      tail = a + b + c + d
      (after_capitals, after_hashes) =
        (tail.trim_start_chars(ascii_set("AZ")), tail.trim_start_chars("#"))
      is_error = (after_capitals != tail and after_capitals.bytes is ['!' | '?', ..])
        or (tail.starts_with("##") and after_hashes.bytes is [',' | '\t', ..])
      expect (outcomes("1,2,3\n#{tail}") == outcomes("1,2,3")) == not is_error
      expect (outcomes("1,2,3 #{tail}") == outcomes("1,2,3")) == not is_error
    }
  }
}
