// Recognizes a step that converts a unit by hand. Every value is in SI once it's read, so such a
// step would convert it twice.
import ./evaluate { Scope, evaluate }
import ./figure { Figure }
import ./formula { Formula }
import ./line { Line }
import ./measurement { Measurement }
import ./reading { try_measurement }
import ./unit_names { ice_point }

// The `offset` is the 273 between °C and K, as in T = T_C + 273. A `factor` takes one unit to
// another, as in u = v/3.6.
pub type Conversion = offset | factor

// The step has been worked out just as it's written, and its result has been read.
pub fn conversion_in(step: Line, above: [Line]) -> Conversion? {
  if uses_offset(step, above) { return :offset }
  if uses_factor(step, above) { :factor } else { none }
}

// The offset counts whether the result is right or wrong, and even if the step has no value.
fn uses_offset(step: Line, above: [Line]) -> Bool {
  formula = step.formula else return false
  if adds_offset(formula, above) { return true }

  formula is :binary(:minus, :symbol(_), taken)
    and is_offset(taken, above)
    and is_celsius(step.shown)
}

fn adds_offset(formula: Formula, above: [Line]) -> Bool {
  match formula {
    :number(_) | :zero(_, _) | :degrees(_) | :pi | :symbol(_) => false
    :negative(inner) | :call(_, inner) => adds_offset(inner, above)
    :binary(:plus, left, right) if are_celsius_and_offset(last_term(left), right, above) => true
    :binary(_, left, right) | :power(left, right) =>
      adds_offset(left, above) or adds_offset(right, above)
  }
}

// In a + b + c, the second plus sign stands between b and c.
fn last_term(formula: Formula) -> Formula {
  if formula is :binary(:plus, _, last) { last } else { formula }
}

fn are_celsius_and_offset(a: Formula, b: Formula, above: [Line]) -> Bool {
  (is_celsius(line_of(a, above)?.taken_as()) and is_offset(b, above))
    or (is_celsius(line_of(b, above)?.taken_as()) and is_offset(a, above))
}

// A difference in °C has no zero, so it doesn't count.
fn is_celsius(shown: Measurement?) -> Bool { shown?.unit.zero == ice_point }

fn is_offset(term: Formula, above: [Line]) -> Bool {
  figure = if term is :number(bare) {
    bare
  } else {
    given_in_kelvins(term, above) else return false
  }

  figure.value() == 273.0 or figure.value() == ice_point
}

fn given_in_kelvins(term: Formula, above: [Line]) -> Figure? {
  line = try line_of(term, above)
  (:given, some(symbol), some(shown)) = (line.role, line.symbol, line.taken_as()) else return none
  is_kelvins = shown.label.replace("(", "").replace(")", "") == "K"
  if is_kelvins and not symbol.is_change() { shown.figure } else { none }
}

fn line_of(term: Formula, above: [Line]) -> read Line? {
  :symbol(symbol) = term else return none
  above.last_where(line => line.symbol == symbol)
}

// The floats for two units of one size, such as L and dm³, differ by far less than this part.
const slack = 1e-12

// A step may have a reason of its own to scale, so a factor only counts if the result is wrong.
fn uses_factor(step: Line, above: [Line]) -> Bool {
  (none, some(formula), some(shown)) = (step.trouble, step.formula, step.shown) else return false
  [input] = step.inputs else return false
  if step.is_right() { return false }

  (source, scale) = (above[input.line], scale_of(formula) else return false)
  (some(typed), some(taken)) = (source.shown, source.taken_as()) else return false
  (converts(scale, typed, shown) or converts(scale, taken, shown))
    and not (rests_on_a_mistake(input.line, above) and is_carried_on(source, scale, shown))
}

// Returns what the formula multiplies its symbol by, if that's all that it does.
fn scale_of(formula: Formula) -> F64? {
  match formula {
    :symbol(_) => 1.0
    :negative(inner) => -(try scale_of(inner))
    :binary(:times, left, right) if number_of(left) is some(number) => number * try scale_of(right)
    :binary(:times, left, right) => (try scale_of(left)) * try number_of(right)
    :binary(:over, top, bottom) => (try scale_of(top)) / try number_of(bottom)
    else => none
  }
}

fn number_of(formula: Formula) -> F64? {
  quantity = evaluate(formula, Scope()) catch _ { return none }
  quantity.value
}

// No factor takes a temperature to or from °C or °F, since those scales have zeros of their own.
fn converts(scale: F64, from: Measurement, to: Measurement) -> Bool {
  factor = from.unit.size / to.unit.size
  from.unit.dimension.matches(to.unit.dimension)
    and (from.unit.zero == 0.0 and to.unit.zero == 0.0)
    and not (is_one(factor) or is_one(scale))
    and (is_near(scale, factor) or is_near(scale, usual_size(from) / usual_size(to)))
}

fn is_one(factor: F64) -> Bool { (factor - 1.0).abs() <= slack }

fn is_near(scale: F64, factor: F64) -> Bool { (scale / factor - 1.0).abs() <= 0.01 + slack }

// An author takes rpm to rad/s with 2π/60, even on a line where a revolution counts as one.
fn usual_size(value: Measurement) -> F64 {
  try_measurement("1 {value.label}")?.unit.size else value.unit.size
}

// Whether the line, or one that feeds it, displays a wrong result or is a held given.
fn rests_on_a_mistake(at: Size, above: [Line]) -> Bool {
  var reached = List<Bool>()
  for line in above[..=at] {
    is_wrong = line.shown is not none and not line.is_right()
    reached.push(is_wrong or line.inputs.any(input => reached[input.line]))
  }

  reached[at]
}

// L = 10 d may be meant, from cm to mm. Its result then has the units' factor as well as its own.
fn is_carried_on(source: Line, scale: F64, shown: Measurement) -> Bool {
  factor = (source.shown else return false).unit.size / shown.unit.size
  is_multiple(shown, scale * factor, source) and not is_multiple(shown, scale, source)
}

// Whether the displayed number could be that many times the source's. A given has no hidden digits.
fn is_multiple(shown: Measurement, times: F64, source: Line) -> Bool {
  figure = (source.shown else return false).figure
  (low, high) = if source.role == :given {
    (figure.value(), figure.value())
  } else {
    figure.bounds()
  }

  (least, most) = shown.figure.bounds()
  low * times <= most and least <= high * times
}
