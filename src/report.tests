fn fraction(numerator: Int, denominator: Int) -> Text {
  figure(Integer.from_int(numerator), Integer.from_int(denominator))
}

test "figures have three places, and a half goes up" {
  expect fraction(0, 7) == "0.000"
  expect fraction(2, 3) == "0.667"
  expect fraction(5, 10_000) == "0.001"
  expect fraction(4_999, 10_000_000) == "0.000"
  expect fraction(99_999_996, 10_000) == "10000.000"
}

expect distance_text(0.000000001) == "less than 0.001"
expect distance_text(0.000499) == "less than 0.001"
expect distance_text(0.001) == "0.001"

test "a length is rounded up, unless it's exact" {
  (tick, unit) = (i128(1), i128(1_000_000_000))
  expect length_text(tick) == "0.001"
  expect length_text(2 * unit * unit) == "1.415"
  expect length_text(2500 * unit * unit - 1) == "50.000"
  expect length_text(2500 * unit * unit) == "50.000"
  expect length_text(2500 * unit * unit + 1) == "50.001"

  // This is the whole map's diagonal, which doesn't fit in an Int.
  width = i128(2 * length.max_ticks)
  expect length_text(2 * width * width) == "11313708498.985"
}

test "a length's figure is the least that passes as a limit" (east: u32, north: u32, scale: u16) {
  (x, y) = ((i128(east) + 1) * (Int(scale) + 1), i128(north) * scale)
  shown = i128(length.parse(length_text(x * x + y * y)))
  less = shown - 1_000_000
  expect less * less < x * x + y * y <= shown * shown
}
