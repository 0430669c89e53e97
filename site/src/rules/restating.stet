// Rounds a recomputed value to be printed, in a remark or as a correction.
import ./figure { Figure, Notation }
import ./kinds { si_unit }
import ./measurement { Measurement }
import ./quantity { Quantity }
import ./unit_names { Unit }

pub fn in_si(quantity: Quantity, figures: Int) -> Measurement {
  Measurement {
    figure: sure_figure(quantity.value, quantity.noise.size, figures),
    unit: Unit { dimension: quantity.dimension },
    label: si_unit(quantity.dimension),
  }
}

// Writes the quantity in the unit and style of `shown`, or in SI if that unit doesn't suit it.
pub fn restate(shown: Measurement, quantity: Quantity, figures: Int) -> Measurement {
  if not shown.unit.dimension.matches(quantity.dimension) { return in_si(quantity, figures) }
  if shown.is_bare_zero() and quantity.value != 0.0 { return in_si(quantity, figures) }
  (number, spread) = shown.number_for(quantity)
  notation: Notation = if shown.figure.notation == :scientific { :scientific } else { :either }
  Measurement { ..shown, figure: Figure { ..sure_figure(number, spread, figures), notation } }
}

// Rounds to that many figures, or to fewer if the last would be near the noise.
fn sure_figure(number: F64, spread: F64, figures: Int) -> Figure {
  sure = number.abs().log10().floor() - spread.log10().ceil()
  Figure.nearest(number, if spread == 0.0 { figures } else { sure.to_int_clamped(1, figures) })
}
