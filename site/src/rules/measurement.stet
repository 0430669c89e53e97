// A figure with its unit, as an author writes a given, a displayed result or a printed answer.
import ./figure { Figure }
import ./noise { Noise }
import ./quantity { Quantity }
import ./unit_names { Unit }

pub data Measurement { figure: Figure, unit: Unit, label: Text }

pub fn Measurement.is_bare_zero(self) -> Bool { @figure.digits == 0 and @label.is_empty() }

// A unit's size is a product of rounded numbers, so converting adds this much noise.
fn Measurement.conversion_noise(self, above_zero: F64) -> Noise {
  roundings = if @unit.size == 1.0 { 1.0 } else { 16.0 }
  Noise {}.with_rounding(above_zero, times: roundings).with_rounding(@unit.zero, times: 4.0)
}

// Returns what `number` of this measurement's unit comes to.
pub fn Measurement.quantity_of(self, number: F64) -> Quantity {
  above_zero = number * @unit.size
  (value, spread) = (above_zero + @unit.zero, @conversion_noise(above_zero))
  if value.abs() < spread.size { return Quantity { value: 0.0, dimension: @unit.dimension } }
  Quantity { value, dimension: @unit.dimension, noise: spread }
}

pub fn Measurement.quantity(self) -> Quantity { @quantity_of(@figure.value()) }

// Returns what a change of one in the last digit comes to in SI.
pub fn Measurement.last_digit(self) -> F64 { F64.from_decimal(1, @figure.place) * @unit.size }

// Returns how many of this measurement's unit there are in the quantity, and how far off that may
// be.
pub fn Measurement.number_for(self, quantity: Quantity) -> (F64, F64) {
  above_zero = quantity.value - @unit.zero
  spread = quantity.noise.size + @conversion_noise(above_zero).size
  is_near_zero = @unit.zero != 0.0 and above_zero.abs() <= spread
  if not is_near_zero { return (above_zero / @unit.size, spread / @unit.size) }

  // Taking off a scale's zero cancels terms as a sum does, so a hidden one may be all that's left.
  (0.0, if quantity.noise.may_hide_a_term { spread / @unit.size } else { 0.0 })
}

pub fn Measurement.text(self) -> Text {
  if @label is "" | "°" | "%" { @figure.text() + @label } else { "{@figure.text()} {@label}" }
}
