expect parse("12") == 12_000_000_000
expect parse("-0.25") == -250_000_000
expect parse("+.5") == 500_000_000
expect parse("7.012345678e6") == 7_012_345_678_000_000
expect parse("-0") == 0

test "digits beyond the ninth place round to the nearest tick, and a tie goes up" {
  expect parse("512345.67799999999") == parse("512345.678")
  expect parse("0.00000000149") == 1
  expect parse("0.0000000015") == 2
  expect parse("-0.0000000015") == -1
  expect parse("-0.00000000151") == -2
  expect parse("0.0000000005") == 1
  expect parse("0.00000000009") == 0
  expect parse("1e-999999999999") == 0
}

test "a number beyond four billion is refused" {
  expect parse("4000000000") == max_ticks
  expect parse("-4000000000") == -max_ticks
  expect parse(
    each("4000000000.000000001", "-4000000001", "1e10", "1e999999999999")
  ) fails :out_of_range
  expect parse(each("9223372036.8547758079", "123456789012345678901234567890")) fails :out_of_range
}

test "anything but a plain number is refused" {
  expect parse(each("", "-", ".", "NaN", "inf", "1,5", "12m", "0x10", "1 2")) fails :not_a_number
}

test "a length reads back from its text" (ticks: Length) { expect parse(text(ticks)) == ticks }

expect text(100_000_000_000) == "100"
expect text(-1) == "-0.000000001"
