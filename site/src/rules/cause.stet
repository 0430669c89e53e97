// The reasons why a line can be wrong.
import ./figure { Figure }
import ./line { Trouble }
import ./measurement { Measurement }
import ./quantity { Quantity }

// The ways to put something other than its true value into a formula. Where several would explain
// a result, those with the least `penalty` are chosen.
pub table SlipKind | penalty: Int {
  as_displayed     | 1
  outdated         | 3
  unconverted      | 4
  taken_as_degrees | 4
  shortened        | 5
}

// The author used `used` for the line at this position.
pub data Slip { kind: SlipKind, line: Size, used: Text }

// A `bare_temperature` is a result that's displayed as a zero with no unit. Unlike one in a given
// or a formula, it's no trouble, since its line still has a value to check and to hand on.
pub type Cause =
  | trouble(Trouble)
  | not_the_books
  | dimension
  | bare_temperature
  | slips(List<Slip>, is_compounded: Bool)
  | sign
  | left_in_si
  | power_of_ten(Int)
  | last_digit
  | unexplained

// Says what it can from a wrong result alone, for when no slip in its inputs explains it.
pub fn compare(shown: Measurement, exact: Quantity) -> Cause {
  // A bare zero has been read in its value's dimension, unless that's a temperature.
  if not shown.unit.dimension.matches(exact.dimension) {
    return if shown.is_bare_zero() { :bare_temperature } else { :dimension }
  }

  (figure, number) = (shown.figure, shown.number_for(exact).0)
  if figure.digits == 0 or number == 0.0 { return :unexplained }
  if figure.is_rounding_of(-number) { return :sign }
  if figure.is_rounding_of(exact.value) { return :left_in_si }

  power = (figure.value() / number).abs().log10().round().to_int_clamped(-999, 999)
  if figure.times_ten_to(-power).is_rounding_of(number) { return :power_of_ten(power) }

  is_next =
    [-1, 1].any(step => Figure { ..figure, digits: figure.digits + step }.is_rounding_of(number))
  if is_next { :last_digit } else { :unexplained }
}
