// Settles what a value's own text leaves open, by the symbol and the dimension of its line.
import ./dimension { Dimension }
import ./kinds { Kind }
import ./measurement { Measurement }
import ./symbol { Symbol }
import ./unit_names { Unit }

// The symbol says whether °C or °F is a difference, and what a revolution is.
pub fn under_symbol(value: Measurement, symbol: Symbol?) -> Measurement {
  unit = match symbol {
    some(name) if name.is_change() => Unit { ..value.unit, zero: 0.0 }
    some(name) if name.counts_revolutions() => value.unit.counting_revolutions()
    else => value.unit
  }

  Measurement { ..value, unit }
}

// A difference of temperature isn't one, since its zero is the same on every scale.
pub fn is_temperature(dimension: Dimension, symbol: Symbol?) -> Bool {
  dimension.matches(Kind.temperature.dimension) and not (symbol is some(name) and name.is_change())
}

// Gives a bare zero the dimension that's needed, though it's still printed with no unit. It never
// stands for a temperature, since 0 K isn't 0 °C.
pub fn settle_zero(value: Measurement, needed: Dimension?, symbol: Symbol?) -> Measurement {
  // It's printed as it was typed, and nothing but a bare zero is changed at all.
  claim identical(result, Measurement { ..value, unit: result.unit })
  claim identical(result, value) or (value.figure.digits == 0 and value.label == "")

  if not value.is_bare_zero() { return value }
  dimension = needed else Dimension()
  unit = if is_temperature(dimension, symbol) { Unit {} } else { Unit { dimension } }
  Measurement { ..value, unit }
}
