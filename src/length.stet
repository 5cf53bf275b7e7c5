// Coordinates and heights, kept as whole numbers of ticks so that geometry on them can be exact.
// A tick is a billionth of whatever unit the files use.
import decimal

pub const places = 9
pub const ticks_per_unit = 1_000_000_000

// The range is the widest round one in which the difference of two lengths fits in an Int, and the
// cross product of two such differences fits in an i128.
pub const max_units = 4_000_000_000
pub const max_ticks = max_units * ticks_per_unit

pub type Length = Int where -max_ticks <= it <= max_ticks
pub type LengthError = not_a_number | out_of_range

// Reads a number such as "-12.5" or "1.25e3", to the nearest tick.
pub fn parse(text: Str) -> Length {
  written = decimal.split(text) else fail LengthError.not_a_number
  ticks = nearest_ticks(written) else fail LengthError.out_of_range
  Length.of(ticks) else fail LengthError.out_of_range
}

// A tie goes up whatever the sign, so that numbers round alike wherever the map's origin is.
// Returns none if the result doesn't fit in an Int.
fn nearest_ticks(written: decimal.Written) -> Int? {
  (digits, exponent) = written.significant()
  extra_digits = max(-exponent - places, 0)
  if extra_digits > digits.size { return 0 }

  kept = digits[..digits.size - extra_digits]
  dropped = digits[digits.size - extra_digits..]
  whole = if kept.is_empty() { 0 } else { try kept.to_int() }
  size = try decimal.from_digits(whole, exponent + extra_digits, places)

  // `dropped` has no zeros at its end, so it compares as text just as it does as a fraction.
  if written.is_negative {
    (-size).checked_sub(if dropped > "5" { 1 } else { 0 })
  } else {
    size.checked_add(if dropped >= "5" { 1 } else { 0 })
  }
}

pub fn text(ticks: Int) -> Text { decimal.text(ticks, places).without_trailing_zeros() }
