// Judges what's displayed against a recomputed value and its noise.
import ./measurement { Measurement }
import ./quantity { Quantity }

// Whether `shown` is a correct way to print the quantity, wherever in its noise the true value
// lies. If the noise is slight, a value that's within it of a half is taken for that half.
pub fn agrees(shown: Measurement, quantity: Quantity) -> Bool {
  if not shown.unit.dimension.matches(quantity.dimension) { return false }

  (number, spread) = shown.number_for(quantity)
  if shown.figure.dwarfs(spread) {
    shown.figure.is_rounding_of(number - spread) or shown.figure.is_rounding_of(number + spread)
  } else {
    shown.figure.is_rounding_of(number - spread) and shown.figure.is_rounding_of(number + spread)
  }
}

// Whether the quantity's noise leaves it open if `shown` is right or wrong.
pub fn is_too_fine(shown: Measurement, quantity: Quantity) -> Bool {
  (number, spread) = shown.number_for(quantity)
  (low, high) = shown.figure.bounds()
  shown.unit.dimension.matches(quantity.dimension)
    and (shown.figure.digits != 0 or number == 0.0)
    and low - spread <= number <= high + spread
    and not agrees(shown, quantity)
}
