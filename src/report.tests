fn fraction(numerator: Int, denominator: Int) -> Text {
  figure(Integer.from_int(numerator), Integer.from_int(denominator))
}

test "figures have three places, and a half goes up" {
  expect fraction(0, 7) == "0.000"
  expect fraction(2, 3) == "0.667"
  expect fraction(5, 10_000) == "0.001"
  expect fraction(4_999, 10_000_000) == "0.000"
  expect fraction(99_999_996, 10_000) == "10000.000"
}

expect distance_text(0.000000001) == "less than 0.001"
expect distance_text(0.000499) == "less than 0.001"
expect distance_text(0.001) == "0.001"
