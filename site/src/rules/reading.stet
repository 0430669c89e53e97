// Reads a value as an author types it, such as "6.67 × 10^-11 N m^2/kg^2".
import ./figure { Figure }
import ./measurement { Measurement }
import ./quantity { is_in_range }
import ./settling { under_symbol }
import ./symbol { Symbol }
import ./tokens { Token, Tokens, Unreadable, out_of_range, scientific }
import ./unit { WrittenUnit, read_exponent, read_unit }
import ./unit_names { Unit }

// `symbol` is that of the line on which the text is written.
pub fn read_measurement(text: Str, symbol: Symbol? = none) -> Measurement {
  var input = Tokens.of_value(text)
  figure = read_figure(edit input)
  written = read_any_unit(edit input)
  input.finish()

  value = under_symbol(Measurement { figure, unit: written.unit, label: written.label }, symbol)
  allows_zero = figure.digits == 0 or value.unit.zero != 0.0
  if not is_usable(value.unit) or not is_in_range(value.quantity().value, allows_zero) {
    fail out_of_range()
  }

  value
}

pub fn try_measurement(text: Str, symbol: Symbol? = none) -> Measurement? {
  read_measurement(text, symbol) catch _ { return none }
}

fn is_usable(unit: Unit) -> Bool { 1e-100 <= unit.size <= 1e100 }

// A lone 1 that's left over from the figure is the unit's, as in 0.050 1/s, and is printed with it.
fn read_any_unit(edit input: Tokens) -> WrittenUnit {
  if input.peek() is none { return WrittenUnit {} }
  if not input.eat_lone_one() { return read_unit(edit input) }
  below = read_unit(edit input)
  WrittenUnit { ..below, label: "1{below.label}" }
}

const ten = Token.number(Figure.read("10") else panic("10 is a figure"))

fn read_figure(edit input: Tokens) -> Figure {
  is_negative = not input.eat('+') and input.eat('-')
  some(:number(digits)) = input.pop()
    else fail Unreadable { why: "Write a number and then its unit, as in 9.81 m/s^2." }

  figure = if is_negative { digits.negated() } else { digits }
  if eat_times_ten(edit input) { return scientific(figure, read_power_of_ten(edit input)) }

  // "10^5 Pa" is short for 1 × 10^5 Pa.
  if Token.number(digits) == ten and input.eat('^') {
    return scientific(
      Figure { digits: figure.digits / 10, place: 0 },
      read_power_of_ten(edit input),
    )
  }

  figure
}

fn read_power_of_ten(edit input: Tokens) -> Int {
  power = read_exponent(edit input)
  if power.bottom != 1 {
    fail Unreadable { why: "A power of ten has to be a whole number." }
  }

  power.top
}

fn eat_times_ten(edit input: Tokens) -> Bool {
  input.eat_all([:sign('*'), ten, :sign('^')])
    or input.eat_all([:word("x"), ten, :sign('^')])
    or input.eat_all([:word("x10"), :sign('^')])
}
