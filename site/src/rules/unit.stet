// Reads a unit that's built from named ones, such as "kg m/s^2" or "J/(kg·K)".
import ./fraction { Fraction }
import ./kinds { with_power }
import ./tokens { Tokens, Unreadable, out_of_range, unexpected }
import ./unit_names { Unit, look_up }

// `label` is how the unit is printed.
pub data WrittenUnit { unit: Unit = Unit {}, label: Text = "" }

// All that follows a slash is below the line, so "J/kg·K" is joules per kilogram per kelvin.
pub fn read_unit(edit input: Tokens) -> WrittenUnit fails Unreadable {
  var whole = if input.peek() == :sign('/') { WrittenUnit {} } else { read_product(edit input) }
  while input.eat('/') {
    below = read_product(edit input)
    unit = times(whole.unit, raised(below.unit, Fraction { top: -1 }))
    whole = WrittenUnit { unit, label: "{whole.label}/{below.label}" }
  }

  whole
}

fn read_product(edit input: Tokens) -> WrittenUnit fails Unreadable {
  var whole = read_power(edit input)
  while input.eat('*') or input.eat('.') or input.peek() is some(:word(_) | :sign('(')) {
    factor = read_power(edit input)
    whole = WrittenUnit {
      unit: times(whole.unit, factor.unit),
      label: "{whole.label}·{factor.label}",
    }
  }

  whole
}

fn read_power(edit input: Tokens) -> WrittenUnit fails Unreadable {
  base = read_base(edit input)
  if not input.eat('^') { return base }
  exponent = read_exponent(edit input)

  // A first power isn't printed, so it mustn't turn °C into a difference.
  if exponent.top == exponent.bottom { return base }
  WrittenUnit { unit: raised(base.unit, exponent), label: with_power(base.label, exponent) }
}

fn read_base(edit input: Tokens) -> WrittenUnit fails Unreadable {
  match input.pop() {
    some(:word(first)) => {
      word = read_name(edit input, first)
      (label, unit) = look_up(word) else fail Unreadable {
        why: "“{word}” isn’t a known unit. Write units apart and powers with ^, as in kg m/s^2.",
      }

      WrittenUnit { unit, label }
    }
    some(:sign('(')) => {
      inner = read_unit(edit input)
      input.close_bracket()
      WrittenUnit { unit: inner.unit, label: "({inner.label})" }
    }
    other => fail unexpected(other)
  }
}

// "° C" is one name, and not an angle times a coulomb.
fn read_name(edit input: Tokens, first: Str) -> Text {
  some(:word(next)) = input.peek() else return first
  if not (is_sign_and_scale(first, next) or is_sign_and_scale(next, first)) { return first }
  _ = input.pop()
  first + next
}

fn is_sign_and_scale(sign: Str, scale: Str) -> Bool {
  sign is "°" | "deg" and scale is "C" | "F" | "K"
}

// Reads what follows a caret, such as "2", "-1" or "(1/2)".
pub fn read_exponent(edit input: Tokens) -> Fraction {
  is_bracketed = input.eat('(')
  top = read_whole_number(edit input)
  bottom = if is_bracketed and input.eat('/') { read_whole_number(edit input) } else { 1 }
  if is_bracketed { input.close_bracket() }
  Fraction.reduced(top, bottom) else fail out_of_range()
}

fn read_whole_number(edit input: Tokens) -> Int {
  sign = if input.eat('-') { -1 } else { 1 }
  if input.pop() is some(:number(figure)) and figure.place == 0 { return sign * figure.digits }
  fail Unreadable { why: "Write a power as a whole number or a fraction, as in s^-2 or m^(1/2)." }
}

// These two drop a scale's zero, since a degree inside a larger unit is a change of temperature.
fn times(a: Unit, b: Unit) -> Unit {
  dimension = a.dimension.times(b.dimension) else fail out_of_range()
  Unit { size: a.size * b.size, dimension, revolutions: a.revolutions + b.revolutions }
}

fn raised(base: Unit, exponent: Fraction) -> Unit {
  dimension = base.dimension.raised(exponent) else fail out_of_range()
  power = exponent.to_float()
  Unit { size: base.size.pow(power), dimension, revolutions: base.revolutions * power }
}
