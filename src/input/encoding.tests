import ../samples { spot, units }
import ../survey { Reading }
import ./rows { BadLine }
import ./survey_file { parse_survey }

test "bytes that aren't UTF-8 may be anywhere but in a number" {
  odd: [u8] = [0xd6]
  text = concat(["# ", odd, "\nH", odd, "HE\n", odd, ",1,2,3,B", odd, "K # ", odd])
  expect parse_survey(text)
    == [Reading { spot: spot(1, 2), height: units(3), line: 3, code: "B\u{fffd}K" }]
  expect parse_survey(concat(["1,2", odd, ",3"])) fails BadLine {
    line: 1,
    reason: :not_a_number(2),
  }
}

test "if a kind isn't ASCII, any code that isn't UTF-8 is refused, in its turn" {
  code = each(concat(["B", [0xd6], "K"]), concat([[0xd6], "L"]), concat(["G", [0xc3]]))
  text = concat(["7,1,2,3,BÖK\n8,1,2,3,", code, "\n9,x"])
  expect parse_survey(text, ["TOE", "BÖK"]) fails BadLine {
    line: 2,
    reason: :code_in_wrong_encoding,
  }

  expect parse_survey(concat(["9,x\n", text]), ["BÖK"]) fails BadLine { line: 1, .. }
}

test "a code that is UTF-8 is read, whatever the name, the header and the comments hold" {
  (odd, code) = ([u8(0xd6)], each("BÖK", "B\u{fffd}K", "V\u{74a}KA", "TOE", ""))
  text = concat(["H", odd, "HE\n", odd, ",1,2,3,", code, " # ", odd])
  expect parse_survey(text, ["BÖK", "TOE"])
    == [Reading { spot: spot(1, 2), height: units(3), line: 2, code }]
}

expect from_windows_1252([0x7f, 0x80, 0x8a, 0x9f, 0xa0, 0xff]) == "\u{7f}€ŠŸ\u{a0}ÿ"
