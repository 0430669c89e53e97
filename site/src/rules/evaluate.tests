import ./helpers { Moves, formula_from }
import ./reading { read_measurement }
import ./restating { in_si }

fn work_out(formula: Str) -> Text {
  var scope = Scope()
  for (name, value) in [("d", "8 m"), ("h", "50 cm"), ("t", "2 s"), ("m", "3 kg"), ("n", "2")] {
    scope[Symbol(name)] = read_measurement(value).quantity()
  }

  in_si(evaluate(Formula.read(formula), scope), 4).text()
}

expect work_out("d + h") == "8.500 m"
expect work_out("h - d") == "−7.500 m"
expect work_out("1/2 m (d/t)^2") == "24.00 J"
expect work_out("sqrt(d h) / t") == "1.000 m/s"
expect work_out("abs(-d) t^-2") == "2.000 m/s²"
expect work_out("cbrt(-d)") == "−2.000 m^(1/3)"
expect work_out("(d/h)^n") == "256.0"
expect work_out("sin(30°) + 10 cos(60°) + 100 tan(45°)") == "105.5"
expect work_out("(asin(0.5) + 2 acos(0.5) + 4 atan(1)) / pi") == "1.833"
expect work_out("ln(exp(2)) + log(1000)") == "5.000"

test "a length and a time can't be added, however deep the sum is" {
  formula = each("d + t", "d - t", "0 (d + t)", "sqrt(m / (d + t))", "2^(d - t)", "(d + t)^0")
  expect work_out(formula) fails Fault.unlike(_, _)
}

test "fractional exponents come back to whole ones exactly" {
  expect work_out("d^(1/3) d^(2/3) + h") == "8.500 m"
  expect work_out("d^0.1 d^0.2 / d^0.3 + 1") == "2.000"
  expect work_out("(d^0.333333)^3 + h") fails Fault.unlike(_, _)
}

test "a true zero comes out as zero" {
  expect work_out(each("cos(90°)", "sin(2 pi)", "0.1 + 0.2 - 0.3")) == "0"
}

test "a value that's too small for a float isn't taken for zero" {
  tiny = "0.{"0".repeat(330)}1"
  formula =
    each("1e-200 * 1e-200", "1e-200 / 1e200", "d^-400", "0.5^(1000 n)", "exp(-800)", "#", "#°")
  expect work_out(formula.replace("#", tiny)) fails Fault.out_of_range
}

test "zero may be a factor, a numerator or a base" {
  expect work_out(each("0 n", "n * 0", "0 / n", "0^2", "0^n", "sqrt(0)", "abs(0)", "0°", "ln(1)"))
    == "0"
}

expect work_out("sin(d)") fails Fault.argument_has_unit(:sin, _)
expect work_out("2^t") fails Fault.exponent_has_unit(_)
expect work_out("d^n") fails Fault.inexact_exponent
expect work_out("(d^0.00001)^0.00001") fails Fault.exponent_too_large
expect work_out("d / (t - t)") fails Fault.division_by_zero
expect work_out("sqrt(h - d)") fails Fault.no_real_value
expect work_out("asin(2)") fails Fault.no_real_value
expect work_out("tan(90°)") fails Fault.out_of_range
expect work_out("asin((0.1 + 0.2) / 0.3)") == "1.571"

const numbers: List<(Text, F64)> = [("a", 0.37), ("b", -1.9), ("c", 3.0)]

// What a pocket calculator gives. It's none near a zero, a pole or the edge of a function's domain,
// where noise would decide the answer.
fn calculated(formula: Formula) -> F64? {
  value = match formula {
    :number(figure) | :zero(figure, _) => figure.value()
    :degrees(figure) => figure.value().to_radians()
    :pi => 3.141592653589793
    :symbol(name) => (try numbers.first_where(number => number.0 == name.base)).1
    :negative(inner) => -(try calculated(inner))
    :binary(operator, left, right) => {
      (a, b) = (try calculated(left), try calculated(right))
      match operator {
        :plus => a + b
        :minus => a - b
        :times => a * b
        :over => a / b
      }
    }
    :power(base, exponent) => (try calculated(base)).pow(try calculated(exponent))
    :call(function, inner) => {
      x = try calculated(inner)
      if function is :asin | :acos and x.abs() > 0.999 { return none }
      match function {
        :sqrt => x.sqrt()
        :cbrt => x.cbrt()
        :abs => x.abs()
        :sin => x.sin()
        :cos => x.cos()
        :tan => x.tan()
        :asin => x.asin()
        :acos => x.acos()
        :atan => x.atan()
        :exp => x.exp()
        :ln => x.ln()
        :log => x.ln() / 10.0.ln()
      }
    }
  }

  if 1e-3 <= value.abs() <= 1e3 { value } else { none }
}

test "a formula comes to what a calculator gives" (moves: Moves) {
  formula = formula_from(moves)
  expected = calculated(formula) else return
  scope =
    Map.of(numbers, ((name, value)) => (Symbol(name), Quantity { value, dimension: Dimension() }))
  expect (evaluate(formula, scope).value / expected - 1.0).abs() < 1e-9
}
