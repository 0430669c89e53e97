// Recognizes a conversion between °C and K that's made by hand. Every temperature is in kelvins
// once it's read, so such a step would put the offset in twice.
import ./figure { Figure }
import ./formula { Formula }
import ./line { Line }
import ./measurement { Measurement }
import ./unit_names { ice_point }

// `shown` is the step's displayed result, as it was typed.
pub fn converts_by_hand(step: Line, shown: Str, above: [Line]) -> Bool {
  formula = step.formula else return false
  if adds_offset(formula, above) { return true }

  formula is :binary(:minus, :symbol(_), taken)
    and is_offset(taken, above)
    and is_celsius(Measurement.try_read(shown, step.symbol))
}

fn adds_offset(formula: Formula, above: [Line]) -> Bool {
  match formula {
    :number(_) | :zero(_, _) | :degrees(_) | :pi | :symbol(_) => false
    :negative(inner) | :call(_, inner) => adds_offset(inner, above)
    :binary(:plus, left, right) if are_celsius_and_offset(last_term(left), right, above) => true
    :binary(_, left, right) | :power(left, right) =>
      adds_offset(left, above) or adds_offset(right, above)
  }
}

// In a + b + c, the second plus sign stands between b and c.
fn last_term(formula: Formula) -> Formula {
  if formula is :binary(:plus, _, last) { last } else { formula }
}

fn are_celsius_and_offset(a: Formula, b: Formula, above: [Line]) -> Bool {
  (is_celsius(line_of(a, above)?.taken_as()) and is_offset(b, above))
    or (is_celsius(line_of(b, above)?.taken_as()) and is_offset(a, above))
}

// A difference in °C has no zero, so it doesn't count.
fn is_celsius(shown: Measurement?) -> Bool { shown?.unit.zero == ice_point }

fn is_offset(term: Formula, above: [Line]) -> Bool {
  figure = if term is :number(bare) {
    bare
  } else {
    given_in_kelvins(term, above) else return false
  }

  figure.value() == 273.0 or figure.value() == ice_point
}

fn given_in_kelvins(term: Formula, above: [Line]) -> Figure? {
  line = try line_of(term, above)
  (:given, some(symbol), some(shown)) = (line.role, line.symbol, line.taken_as()) else return none
  is_kelvins = shown.label.replace("(", "").replace(")", "") == "K"
  if is_kelvins and not symbol.is_change() { shown.figure } else { none }
}

fn line_of(term: Formula, above: [Line]) -> read Line? {
  :symbol(symbol) = term else return none
  above.last_where(line => line.symbol == symbol)
}
