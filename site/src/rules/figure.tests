import big { Integer }

fn figure(text: Str) -> Figure { Figure.read(text) else panic("not a figure") }

expect figure("0.0250") == Figure { digits: 250, place: -4 }
expect figure("1200") == Figure { digits: 1200, place: 0, loose_zeros: 2, notation: :whole_number }
expect figure("1200.") == Figure { digits: 1200, place: 0, notation: :final_point }
expect Figure.read("1.234567890123") is none
expect Figure.read("1.2.3") is none

expect Figure.nearest(14.3394, 3).text() == "14.3"
expect Figure.nearest(2.0, 3).text() == "2.00"
expect Figure.nearest(9.97, 2).text() == "10"
expect Figure.nearest(-0.04449, 3).text() == "−0.0445"
expect Figure.nearest(1204.0, 3).text() == "1.20 × 10³"
expect Figure.nearest(1.602e-19, 2).text() == "1.6 × 10⁻¹⁹"
expect Figure.nearest(1.15 * 3.0, 2).text() == "3.5"
expect Figure.nearest(0.0, 3).text() == "0"

test "a figure is held to its last digit" {
  expect figure("2.9").is_rounding_of(2.923)
  expect not figure("2.90").is_rounding_of(2.923)
  expect not figure("14.3").is_rounding_of(14.3501)
}

test "an exact half may go either way" {
  expect figure("2.4").is_rounding_of(2.45) and figure("2.5").is_rounding_of(2.45)
}

test "zero doesn't pass for something small" {
  expect figure("0.0").is_rounding_of(0.0)
  expect not figure("0").is_rounding_of(1.6e-19)
}

test "the zeros that end a whole number count only as far as they're asked to" {
  expect figure("1200").read_to(2).is_rounding_of(1234.0)
  expect not figure("1200").read_to(3).is_rounding_of(1234.0)
  expect not figure("1200.").read_to(2).is_rounding_of(1234.0)
}

test "the nearest figure passes, and one that's two digits off doesn't" (
  digits: i32,
  place: i8,
  extra: u8,
) {
  if digits == 0 { return }
  value = F64.from_decimal(digits, place)
  count = 1 + Int(extra) % max_figures
  nearest = Figure.nearest(value, count)
  expect nearest.count() == count and nearest.is_rounding_of(value)
  expect not Figure { ..nearest, digits: nearest.digits + 2 }.is_rounding_of(value)
}

// Rounding in whole numbers of any size, from the float's own bits. It allows one part in 10¹⁵ of
// the figure for each unit of `slack`.
fn is_exactly_near(digits: Int, place: Int, value: F64, slack: Int) -> Bool {
  (fraction, exponent) = value.frexp()
  bits = Integer.from_float(fraction.ldexp(53)) else return false

  // Everything is counted in units of 2⁻¹²⁰⁰ × 10⁻²⁵⁰.
  ten = Integer.from_int(10)
  actual = bits.shl(Size(1200 + exponent - 53)).mul(ten.pow(250))
  last_digit = ten.pow(Size(250 + place)).shl(1200)
  printed = last_digit.mul_int(digits)
  error = printed.sub(actual).abs().mul(ten.pow(15))
  error.compare(last_digit.shr(1).mul(ten.pow(15)).add(printed.abs().mul_int(slack))) <= 0
}

type Written = Int where -999_999_999_999 <= it <= 999_999_999_999
type Power = Int where -200 <= it <= 200

test "a figure passes for the values that exact arithmetic rounds to it, and no others" (
  digits: Written,
  place: Power,
  floats_away: i8,
  anything: F64,
) {
  if digits == 0 { return }

  // These are the figure itself, the halves on each side, and the same digits in other places.
  (tenths, shift) = each((0, 0), (-5, 0), (5, 0), (-4, 0), (6, 0), (0, 1), (0, -18), (0, 19))
  near = F64.from_decimal(digits * 10 + tenths, place - 1 + shift)
  for value in [near, near * (1.0 + F64(floats_away) * 2e-16), -near, anything] {
    passes = Figure { digits, place }.is_rounding_of(value)

    // The allowance is 10 parts in 10¹⁵, and a float's digits are within 1 part of its bits.
    if is_exactly_near(digits, place, value, 9) { expect passes }
    if not is_exactly_near(digits, place, value, 11) { expect not passes }
  }
}

test "no figure passes for zero, or for what isn't a number" {
  value = each(0.0, -0.0, F64.nan(), F64.infinity(), -F64.infinity())
  expect not Figure { digits: each(1, -1), place: each(-400, 0, 400) }.is_rounding_of(value)
}

test "a figure's bounds both round to it" (digits: i8, place: i8) {
  figure = Figure { digits, place }
  expect figure.is_rounding_of(figure.bounds().0) and figure.is_rounding_of(figure.bounds().1)
}
