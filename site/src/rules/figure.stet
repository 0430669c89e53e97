// A number as it's printed. Its last digit says how precise it claims to be, so 2.9 isn't 2.90.
import ./fraction { Fraction, max_term }
import ./kinds { superscript }

// Calculations keep about 16 digits, so this many can be judged with some to spare.
pub const max_figures = 12

// These hold all the digits of any float, and any power of ten that can be typed.
type Digits = Int where -100_000_000_000_000_000 <= it <= 100_000_000_000_000_000
type Place = Int where -10_000 <= it <= 10_000

// An author's own notation is kept. With `either`, a power of ten is used only where it's needed.
pub type Notation = either | whole_number | final_point | scientific

// The number is `digits` × 10^`place`. A whole number such as 1200 ends in `loose_zeros`, which may
// be significant or may only hold their places.
pub data Figure { digits: Digits, place: Place, loose_zeros: Int = 0, notation: Notation = :either }

// Reads digits with an optional point, such as "0.0250". Returns none if there are too many.
pub fn Figure.read(text: Str) -> Figure? {
  (whole, decimals) = text.cut('.')
  digits = try Digits.of(try (whole + (decimals else "")).parse_digits(10))
  figure = match decimals {
    some("") => Figure { digits, place: 0, notation: :final_point }
    some(after) => Figure { digits, place: -after.size }
    none => Figure {
      digits,
      place: 0,
      loose_zeros: trailing_zeros(digits),
      notation: :whole_number,
    }
  }

  if figure.count() - figure.loose_zeros > max_figures { none } else { figure }
}

fn trailing_zeros(number: Int) -> Int {
  if number != 0 and number % 10 == 0 { 1 + trailing_zeros(number / 10) } else { 0 }
}

// Rounds a finite value to `count` significant figures, with a half going away from zero.
pub fn Figure.nearest(value: F64, count: Int) -> Figure {
  require 1 <= count <= max_figures

  (digits, place) = value.decimal_digits() else panic("a value isn't finite")
  if digits == 0 { return Figure { digits: 0, place: 0 } }

  // The first rounding drops the noise of binary arithmetic, which could hide an exact half.
  Figure { digits, place }.with_count(max_figures + 2).with_count(count)
}

// Rounds or pads the figure to `count` significant figures.
pub fn Figure.with_count(self, count: Int) -> Figure {
  extra = @count() - count
  digits = if extra > 0 {
    divide_to_nearest(@digits, 10.pow(extra))
  } else {
    @digits * 10.pow(-extra)
  }

  rounded = Figure { digits, place: @place + extra, notation: @notation }

  // Rounding 9.97 up gives 10.0, which has a figure too many.
  if rounded.count() > count { rounded.with_count(count) } else { rounded }
}

fn divide_to_nearest(number: Int, divisor: Int) -> Int {
  require divisor > 0
  claim -divisor <= 2 * (result * divisor - number) <= divisor

  size = (number.abs() + divisor / 2) / divisor
  if number < 0 { -size } else { size }
}

// The number of digits from the first that isn't zero.
pub fn Figure.count(self) -> Int {
  claim result >= 1 and @digits.abs() < Int(10).power(result)
  claim result == 1 or @digits.abs() >= Int(10).power(result - 1)

  "{@digits.abs()}".size
}

// Settles which loose zeros are significant: just enough of them to make `count` figures.
pub fn Figure.read_to(self, count: Int) -> Figure {
  placeholders = (@count() - count).clamp(0, @loose_zeros)
  Figure {
    ..self,
    digits: @digits / 10.pow(placeholders),
    place: @place + placeholders,
    loose_zeros: 0,
  }
}

pub fn Figure.times_ten_to(self, power: Int) -> Figure {
  Figure { digits: @digits, place: @place + power, notation: :scientific }
}

pub fn Figure.negated(self) -> Figure { Figure { ..self, digits: -@digits } }

pub fn Figure.value(self) -> F64 { F64.from_decimal(@digits, @place) }

// Whether the figure is a whole number that a float can hold with no rounding.
pub fn Figure.is_held_exactly(self) -> Bool { @place == 0 and 0 < @digits < 1_000_000_000_000_000 }

// This is the largest power of ten in an Int.
const max_shift = 18
const powers_of_ten = List.filled_by(max_shift + 1, power => 10.pow(power))

// Returns none if the figure has too many digits for a Fraction.
pub fn Figure.as_fraction(self) -> Fraction? {
  claim if result is some(it) {
    @place <= 0 and it.top * Int(10).power(-@place) == @digits * it.bottom
  }

  claim if @digits.abs() <= 1_000_000_000 and -9 <= @place <= 0 { result is not none }

  if not (-max_term <= @digits <= max_term and -9 <= @place <= 0) { return none }
  Fraction.reduced(@digits, powers_of_ten[-@place])
}

// The least and the greatest values that round to this figure. Only zero rounds to zero.
pub fn Figure.bounds(self) -> (F64, F64) {
  if @digits == 0 { return (0.0, 0.0) }
  (F64.from_decimal(@digits * 10 - 5, @place - 1), F64.from_decimal(@digits * 10 + 5, @place - 1))
}

// Whether the amount is no more than a hundredth of the last digit.
pub fn Figure.dwarfs(self, amount: F64) -> Bool { amount <= F64.from_decimal(1, @place - 2) }

// An exact half may be rounded either way, since houses differ on that. Only zero rounds to zero,
// or else "0 J" would pass for the energy of any photon.
pub fn Figure.is_rounding_of(self, value: F64) -> Bool {
  claim if @digits == 0 { result == (value == 0.0) }
  claim if @digits != 0 {
    result == (value.decimal_digits() is some((digits, place)) and @is_within_half(digits, place))
  }

  if @digits == 0 { return value == 0.0 }
  (digits, place) = value.decimal_digits() else return false

  // Neither number has digits enough to make up for a larger shift.
  shift = @place - place
  if not (-max_shift <= shift <= max_shift) { return false }

  last_digit = i128(powers_of_ten[max(shift, 0)])
  printed = last_digit * @digits
  actual = i128(powers_of_ten[max(-shift, 0)]) * digits

  // Binary arithmetic can leave a true half a little to either side.
  noise = 2 * printed.abs() / 100_000_000_000_000
  2 * (printed - actual).abs() <= last_digit + noise
}

// Whether `digits` × 10^`place` differs from the figure by no more than half of its last digit,
// and one part in 10¹⁴ of the figure.
spec fn Figure.is_within_half(self, digits: Int, place: Int) -> Bool {
  finest = min(@place, place)
  last_digit = Int(10).power(@place - finest)
  (printed, actual) = (@digits * last_digit, digits * Int(10).power(place - finest))
  parts = 100_000_000_000_000
  2 * (printed - actual).abs() * parts <= last_digit * parts + 2 * printed.abs()
}

// A wrong sign never passes, and nor does anything but zero for zero.
pub proof fn rounding_keeps_the_sign(figure: Figure, value: F64) {
  require figure.digits != 0 and figure.is_rounding_of(value)
  claim value.decimal_digits() is some((digits, _))
    and digits != 0
    and (digits < 0) == (figure.digits < 0)
}

// The allowance for noise never lets a third number pass, in as many figures as may be written.
pub proof fn only_neighbors_both_pass(a: Figure, b: Figure, value: F64) {
  require a.place == b.place and a.is_rounding_of(value) and b.is_rounding_of(value)
  require 0 < a.digits.abs() < 1_000_000_000_000 and 0 < b.digits.abs() < 1_000_000_000_000
  claim (a.digits - b.digits).abs() <= 1
}

pub fn Figure.text(self) -> Text {
  if @notation == :whole_number and @place >= 0 {
    return with_point(@digits, 0) + "0".repeat(@place)
  }

  if @notation == :final_point and @place == 0 { return "{with_point(@digits, 0)}." }

  magnitude = @count() - 1 + @place
  if @digits != 0
      and (@notation == :scientific or @place > 0 or magnitude < -4)
      and magnitude != 0 {
    return "{with_point(@digits, @count() - 1)} × 10{superscript(magnitude)}"
  }

  with_point(@digits, max(-@place, 0))
}

fn with_point(digits: Int, decimals: Int) -> Text {
  sign = if digits < 0 { "−" } else { "" }
  padded = "{digits.abs()}".pad_start(decimals + 1, fill: '0')
  point = padded.size - decimals
  if decimals == 0 { "{sign}{padded}" } else { "{sign}{padded[..point]}.{padded[point..]}" }
}
