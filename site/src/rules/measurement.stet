// A figure with its unit, as an author writes a given, a displayed result or a printed answer.
import unicode
import ./figure { Figure }
import ./noise { Noise }
import ./quantity { Quantity, is_in_range }
import ./settling { under_symbol }
import ./symbol { Symbol }
import ./tokens { Token, Tokens, Unreadable, out_of_range, scientific, unexpected }
import ./unit { WrittenUnit, read_exponent, read_unit }
import ./unit_names { Unit }

pub data Measurement { figure: Figure, unit: Unit, label: Text }

fn is_usable(unit: Unit) -> Bool { 1e-100 <= unit.size <= 1e100 }

// `symbol` is that of the line on which the text is written.
pub fn Measurement.read(text: Str, symbol: Symbol? = none) -> Measurement {
  lone_one = find_lone_one(text)
  digits_end = lone_one else text.size
  var input = Tokens(without_digit_gaps(text[..digits_end]) + text[digits_end..])
  figure = read_figure(edit input)
  written = if lone_one is not none and input.peek() == one {
    read_reciprocal(edit input)
  } else if input.peek() is none {
    WrittenUnit {}
  } else {
    read_unit(edit input)
  }

  input.finish()

  measurement =
    under_symbol(Measurement { figure, unit: written.unit, label: written.label }, symbol)
  allows_zero = figure.digits == 0 or measurement.unit.zero != 0.0
  if not is_usable(measurement.unit) or not is_in_range(measurement.quantity().value, allows_zero) {
    fail out_of_range()
  }

  measurement
}

pub fn Measurement.try_read(text: Str, symbol: Symbol? = none) -> Measurement? {
  Measurement.read(text, symbol) catch _ { return none }
}

pub fn Measurement.is_bare_zero(self) -> Bool { @figure.digits == 0 and @label.is_empty() }

// Finds a 1 that stands by itself before the first slash. In "0.050 1/s" that's no group of digits.
fn find_lone_one(text: Str) -> Size? {
  (before, some(_)) = text.replace("÷", "/").cut('/') else return none
  (number, some(gap)) = before.cut_last('1') else return none
  is_alone = number.bytes.last() is not some('0'..='9') and unicode.trim(gap).is_empty()
  if is_alone { number.size } else { none }
}

fn read_reciprocal(edit input: Tokens) -> WrittenUnit {
  first = input.pop()
  if input.peek() != :sign('/') { fail unexpected(first) }
  below = read_unit(edit input)
  WrittenUnit { ..below, label: "1{below.label}" }
}

// Joins digits that are grouped in threes, as in "12 000" or "6.626 070 15".
fn without_digit_gaps(text: Str) -> Text {
  var joined = "", last = ""
  for part in text.replace("\u{2009}", " ").replace("\u{202f}", " ").split(' ') {
    before = last.size - 1 - (last.bytes.find_last_where(byte => not byte.is_digit()) else -1)
    after = part.bytes.find_where(byte => not byte.is_digit()) else part.size

    // The groups are counted from the point, so only the furthest on each side may be short.
    (nearer, further) = if joined.has('.') { (before, after) } else { (after, before) }
    if not (nearer == 3 and 1 <= further <= 3) { joined.add(" ") }
    joined.add(part)
    last = part
  }

  joined
}

const one = Token.number(Figure.read("1") else panic("1 is a figure"))
const ten = Token.number(Figure.read("10") else panic("10 is a figure"))

fn read_figure(edit input: Tokens) -> Figure {
  is_negative = not input.eat('+') and input.eat('-')
  some(:number(digits)) = input.pop()
    else fail Unreadable { why: "Write a number and then its unit, as in 9.81 m/s^2." }

  figure = if is_negative { digits.negated() } else { digits }
  if eat_times_ten(edit input) { return scientific(figure, read_power_of_ten(edit input)) }

  // "10^5 Pa" is short for 1 × 10^5 Pa.
  if Token.number(digits) == ten and input.eat('^') {
    return scientific(
      Figure { digits: figure.digits / 10, place: 0 },
      read_power_of_ten(edit input),
    )
  }

  figure
}

fn read_power_of_ten(edit input: Tokens) -> Int {
  power = read_exponent(edit input)
  if power.bottom != 1 {
    fail Unreadable { why: "A power of ten has to be a whole number." }
  }

  power.top
}

fn eat_times_ten(edit input: Tokens) -> Bool {
  input.eat_all([:sign('*'), ten, :sign('^')])
    or input.eat_all([:word("x"), ten, :sign('^')])
    or input.eat_all([:word("x10"), :sign('^')])
}

// A unit's size is a product of rounded numbers, so converting adds this much noise.
fn Measurement.conversion_noise(self, above_zero: F64) -> Noise {
  roundings = if @unit.size == 1.0 { 1.0 } else { 16.0 }
  Noise {}.with_rounding(above_zero, times: roundings).with_rounding(@unit.zero, times: 4.0)
}

// Returns what `number` of this measurement's unit comes to.
pub fn Measurement.quantity_of(self, number: F64) -> Quantity {
  above_zero = number * @unit.size
  (value, spread) = (above_zero + @unit.zero, @conversion_noise(above_zero))
  if value.abs() < spread.size { return Quantity { value: 0.0, dimension: @unit.dimension } }
  Quantity { value, dimension: @unit.dimension, noise: spread }
}

pub fn Measurement.quantity(self) -> Quantity { @quantity_of(@figure.value()) }

// Returns what a change of one in the last digit comes to in SI.
pub fn Measurement.last_digit(self) -> F64 { F64.from_decimal(1, @figure.place) * @unit.size }

// Returns how many of this measurement's unit there are in the quantity, and how far off that may
// be.
pub fn Measurement.number_for(self, quantity: Quantity) -> (F64, F64) {
  above_zero = quantity.value - @unit.zero
  spread = quantity.noise.size + @conversion_noise(above_zero).size
  is_near_zero = @unit.zero != 0.0 and above_zero.abs() <= spread
  if not is_near_zero { return (above_zero / @unit.size, spread / @unit.size) }

  // Taking off a scale's zero cancels terms as a sum does, so a hidden one may be all that's left.
  (0.0, if quantity.noise.may_hide_a_term { spread / @unit.size } else { 0.0 })
}

pub fn Measurement.text(self) -> Text {
  if @label is "" | "°" | "%" { @figure.text() + @label } else { "{@figure.text()} {@label}" }
}
