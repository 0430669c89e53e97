// A figure with its unit, as an author writes a given, a displayed result or a printed answer.
import ./dimension { Dimension }
import ./figure { Figure, Notation, max_figures }
import ./kinds { si_unit }
import ./symbol { Symbol }
import ./tokens { Token, Tokens, Unreadable, out_of_range, scientific }
import ./unit { WrittenUnit, read_exponent, read_unit }
import ./unit_names { Unit }

// A value in SI base units, at full precision.
pub data Quantity { value: F64, dimension: Dimension }

pub data Measurement { figure: Figure, unit: Unit, label: Text }

// Values and units are kept within these sizes, so that no conversion can overflow.
// A float that's far too small becomes zero, so the caller says whether the true value may be zero.
pub fn is_in_range(value: F64, allows_zero: Bool) -> Bool {
  (value == 0.0 and allows_zero) or 1e-200 <= value.abs() <= 1e200
}

fn is_usable(unit: Unit) -> Bool { 1e-100 <= unit.size <= 1e100 }

// `symbol` is that of the line on which the text is written.
pub fn Measurement.read(text: Str, symbol: Symbol? = none) -> Measurement {
  var input = Tokens(without_digit_gaps(text))
  figure = read_figure(edit input)
  written = if input.peek() is none { WrittenUnit {} } else { read_unit(edit input) }
  input.finish()

  measurement = Measurement { figure, unit: written.unit, label: written.label }.under(symbol)
  allows_zero = figure.digits == 0 or measurement.unit.zero != 0.0
  if not is_usable(measurement.unit) or not is_in_range(measurement.quantity().value, allows_zero) {
    fail out_of_range()
  }

  measurement
}

pub fn Measurement.try_read(text: Str, symbol: Symbol? = none) -> Measurement? {
  Measurement.read(text, symbol) catch _ { return none }
}

// Settles what the unit alone can't: whether °C or °F is a difference, and what a revolution is.
pub fn Measurement.under(self, symbol: Symbol?) -> Measurement {
  unit = match symbol {
    some(name) if name.is_change() => Unit { ..@unit, zero: 0.0 }
    some(name) if name.counts_revolutions() => @unit.counting_revolutions()
    else => @unit
  }

  Measurement { ..self, unit }
}

// Joins digits that are grouped in threes, as in "12 000" or "6.626 070 15".
fn without_digit_gaps(text: Str) -> Text {
  var joined = "", last = ""
  for part in text.replace("\u{2009}", " ").replace("\u{202f}", " ").split(' ') {
    before = last.size - 1 - (last.bytes.find_last_where(byte => not byte.is_digit()) else -1)
    after = part.bytes.find_where(byte => not byte.is_digit()) else part.size
    if min(before, after) == 0 or max(before, after) != 3 { joined.add(" ") }
    joined.add(part)
    last = part
  }

  joined
}

const ten = Token.number(Figure.read("10") else panic("10 is a figure"))

fn read_figure(edit input: Tokens) -> Figure {
  is_negative = not input.eat('+') and input.eat('-')
  some(:number(digits)) = input.pop()
    else fail Unreadable { why: "Write a number and then its unit, as in 9.81 m/s^2." }

  figure = if is_negative { digits.negated() } else { digits }
  if eat_times_ten(edit input) { return scientific(figure, read_power_of_ten(edit input)) }

  // "10^5 Pa" is short for 1 × 10^5 Pa.
  if Token.number(digits) == ten and input.eat('^') {
    return scientific(
      Figure { digits: figure.digits / 10, place: 0 },
      read_power_of_ten(edit input),
    )
  }

  figure
}

fn read_power_of_ten(edit input: Tokens) -> Int {
  power = read_exponent(edit input)
  if power.bottom != 1 {
    fail Unreadable { why: "A power of ten has to be a whole number." }
  }

  power.top
}

fn eat_times_ten(edit input: Tokens) -> Bool {
  input.eat_all([:sign('*'), ten, :sign('^')])
    or input.eat_all([:word("x"), ten, :sign('^')])
    or input.eat_all([:word("x10"), :sign('^')])
}

// Returns what `number` of this measurement's unit comes to.
pub fn Measurement.quantity_of(self, number: F64) -> Quantity {
  Quantity { value: number * @unit.size + @unit.zero, dimension: @unit.dimension }
}

pub fn Measurement.quantity(self) -> Quantity { @quantity_of(@figure.value()) }

// Returns what a change of one in the last digit comes to in SI.
pub fn Measurement.last_digit(self) -> F64 { F64.from_decimal(1, @figure.place) * @unit.size }

// Returns how many of this measurement's unit there are in a value that's in SI.
pub fn Measurement.number_for(self, value: F64) -> F64 {
  clean_sum(value, -@unit.zero) / @unit.size
}

// Terms that cancel leave binary noise behind, which would make a true zero or an exact half look
// wrong. So a sum that's within noise of a decimal, no finer than `a` could be written, becomes
// that.
pub fn clean_sum(a: F64, b: F64) -> F64 {
  claim identical(result, a + b)
    or (result == 0.0 and (a + b).abs() <= a.abs() * 4e-15)
    or (result - (a + b)).abs() <= a.abs() * 1e-15

  sum = a + b
  if sum.abs() <= a.abs() * 4e-15 { return 0.0 }
  if not (sum.abs() < a.abs() / 4.0) { return sum }

  place = a.abs().log10().floor().to_int_clamped(-300, 300) + 1 - max_figures
  digits = (sum / F64.from_decimal(1, place)).round().to_int_clamped()
  decimal = F64.from_decimal(digits, place)
  if (decimal - sum).abs() <= a.abs() * 1e-15 { decimal } else { sum }
}

// Whether this is a correct way to print the quantity.
pub fn Measurement.states(self, quantity: Quantity) -> Bool {
  @unit.dimension.matches(quantity.dimension)
    and @figure.is_rounding_of(@number_for(quantity.value))
}

pub fn Measurement.in_si(quantity: Quantity, figures: Int) -> Measurement {
  Measurement {
    figure: Figure.nearest(quantity.value, figures),
    unit: Unit { dimension: quantity.dimension },
    label: si_unit(quantity.dimension),
  }
}

// Writes a quantity in this measurement's unit and style, or in SI if that unit doesn't suit it.
pub fn Measurement.restate(self, quantity: Quantity, figures: Int) -> Measurement {
  if not @unit.dimension.matches(quantity.dimension) { return Measurement.in_si(quantity, figures) }
  nearest = Figure.nearest(@number_for(quantity.value), figures)
  notation = if @figure.notation == :scientific { Notation.scientific } else { Notation.either }
  Measurement { ..self, figure: Figure { ..nearest, notation } }
}

pub fn Measurement.text(self) -> Text {
  if @label is "" | "°" | "%" { @figure.text() + @label } else { "{@figure.text()} {@label}" }
}
