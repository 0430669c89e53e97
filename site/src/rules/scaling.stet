// Recognizes a unit that's converted by hand, as in u = v/3.6. Every value is in SI once it's read,
// so such a step would put the factor in twice.
import ./evaluate { Scope, evaluate }
import ./formula { Formula }
import ./line { Line }
import ./measurement { Measurement }

// The floats for two units of one size, such as L and dm³, differ by far less than this part.
const slack = 1e-12

// The step has been worked out, and its result has been read.
pub fn scales_by_hand(step: Line, above: [Line]) -> Bool {
  (none, some(formula), some(shown)) = (step.trouble, step.formula, step.shown) else return false
  [input] = step.inputs else return false
  if step.is_right() { return false }

  (source, scale) = (above[input.line], scale_of(formula) else return false)
  (some(typed), some(taken)) = (source.shown, source.taken_as()) else return false
  (converts(scale, typed, shown) or converts(scale, taken, shown))
    and not (rests_on_a_mistake(input.line, above) and is_carried_on(source, scale, shown))
}

// Returns what the formula multiplies its symbol by, if that's all that it does.
fn scale_of(formula: Formula) -> F64? {
  match formula {
    :symbol(_) => 1.0
    :negative(inner) => -(try scale_of(inner))
    :binary(:times, left, right) if number_of(left) is some(number) => number * try scale_of(right)
    :binary(:times, left, right) => (try scale_of(left)) * try number_of(right)
    :binary(:over, top, bottom) => (try scale_of(top)) / try number_of(bottom)
    else => none
  }
}

fn number_of(formula: Formula) -> F64? {
  quantity = evaluate(formula, Scope()) catch _ { return none }
  quantity.value
}

// No factor takes a temperature to or from °C or °F, since those scales have zeros of their own.
fn converts(scale: F64, from: Measurement, to: Measurement) -> Bool {
  factor = from.unit.size / to.unit.size
  from.unit.dimension.matches(to.unit.dimension)
    and (from.unit.zero == 0.0 and to.unit.zero == 0.0)
    and not (is_one(factor) or is_one(scale))
    and (is_near(scale, factor) or is_near(scale, usual_size(from) / usual_size(to)))
}

fn is_one(factor: F64) -> Bool { (factor - 1.0).abs() <= slack }

fn is_near(scale: F64, factor: F64) -> Bool { (scale / factor - 1.0).abs() <= 0.01 + slack }

// An author takes rpm to rad/s with 2π/60, even on a line where a revolution counts as one.
fn usual_size(value: Measurement) -> F64 {
  Measurement.try_read("1 {value.label}")?.unit.size else value.unit.size
}

// Whether the line, or one that feeds it, displays a wrong result or is a held given.
fn rests_on_a_mistake(at: Size, above: [Line]) -> Bool {
  var reached = List<Bool>()
  for line in above[..=at] {
    is_wrong = line.shown is not none and not line.is_right()
    reached.push(is_wrong or line.inputs.any(input => reached[input.line]))
  }

  reached[at]
}

// L = 10 d may be meant, from cm to mm. Its result then has the units' factor as well as its own.
fn is_carried_on(source: Line, scale: F64, shown: Measurement) -> Bool {
  factor = (source.shown else return false).unit.size / shown.unit.size
  is_multiple(shown, scale * factor, source) and not is_multiple(shown, scale, source)
}

// Whether the displayed number could be that many times the source's. A given has no hidden digits.
fn is_multiple(shown: Measurement, times: F64, source: Line) -> Bool {
  figure = (source.shown else return false).figure
  (low, high) = if source.role == :given {
    (figure.value(), figure.value())
  } else {
    figure.bounds()
  }

  (least, most) = shown.figure.bounds()
  low * times <= most and least <= high * times
}
