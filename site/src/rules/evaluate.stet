// Works out a formula at full precision, along with its dimension.
import math
import ./dimension { Dimension }
import ./figure { Figure }
import ./formula { Formula, Function, Operator }
import ./fraction { Fraction }
import ./laws { adds_unlike, lawful_dimension, may_be_zero, written_fraction }
import ./negligible { Part }
import ./noise { Noise }
import ./quantity { Quantity, is_in_range }
import ./symbol { Symbol }
import ./unit_names { degree }

pub type Scope = Map<Symbol, Quantity>

// Why a formula has no value.
pub type Fault =
  | unlike(Dimension, Dimension)
  | argument_has_unit(Function, Dimension)
  | exponent_has_unit(Dimension)
  | inexact_exponent
  | exponent_too_large
  | division_by_zero
  | no_real_value
  | out_of_range
  | lost_in_noise
  | unknown(Symbol)

pub fn evaluate(formula: Formula, scope: Scope) -> Quantity fails Fault {
  claim if succeeds { lawful_dimension(formula, scope) == some(result.dimension) }
  claim if adds_unlike(formula, scope) { fails }
  claim if fails Fault.unlike(_, _) { adds_unlike(formula, scope) }

  // A value is never lost by being too small for a float.
  claim if succeeds and result.value == 0.0 { may_be_zero(formula, scope) }

  evaluate_part(formula, scope).quantity()
}

// Each operation is tried on floats first, and on bounds if it or its operands are out of range.
fn evaluate_part(formula: Formula, scope: Scope) -> Part fails Fault {
  claim if succeeds {
    lawful_dimension(formula, scope) == some(result.bound().dimension)
  }

  claim if adds_unlike(formula, scope) { fails }
  claim if fails Fault.unlike(_, _) { adds_unlike(formula, scope) }
  claim if succeeds and result is :known(quantity) and quantity.value == 0.0 {
    may_be_zero(formula, scope)
  }

  :known(match formula {
    :number(figure) if figure.is_held_exactly() => Quantity {
      value: figure.value(),
      dimension: Dimension(),
    }
    :number(figure) => return written_part(figure, figure.value(), Noise {})
    :zero(_, dimension) => Quantity { value: 0.0, dimension }
    :degrees(figure) => {
      angle = figure.value() * degree
      return written_part(figure, angle, Noise {}.with_rounding(angle, times: 3.0))
    }
    :pi => checked(math.pi, Noise {}, Dimension(), false)
    :symbol(name) => scope.get(name) else fail Fault.unknown(name)
    :negative(inner) => return evaluate_part(inner, scope).negated()
    :binary(operator, left, right) => {
      (a, b) = (evaluate_part(left, scope), evaluate_part(right, scope))
      combine(operator, a.quantity(), b.quantity()) catch :out_of_range {
        return negligible.combine(operator, a, b)
      }
    }
    :power(base, exponent) => {
      part = evaluate_part(base, scope)
      if exact_value(exponent) is some(fraction) {
        proof laws.fraction_has_no_sum(exponent, scope)
        raise_exactly(part.quantity(), fraction) catch :out_of_range {
          return negligible.raise_exactly(part, fraction)
        }
      } else {
        power = evaluate_part(exponent, scope).quantity()
        raise_number(part.quantity(), power) catch :out_of_range {
          return negligible.raise_number(part, power)
        }
      }
    }
    :call(function, argument) => {
      part = evaluate_part(argument, scope)
      apply(function, part.quantity()) catch :out_of_range {
        return negligible.apply(function, part)
      }
    }
  })
}

fn written_part(figure: Figure, value: F64, inherited: Noise) -> Part {
  :known(checked(value, inherited, Dimension(), figure.digits == 0)) catch :out_of_range {
    return negligible.of_figure(figure)
  }
}

fn combine(operator: Operator, a: Quantity, b: Quantity) -> Quantity {
  if operator is :plus | :minus and not a.dimension.matches(b.dimension) {
    fail Fault.unlike(a.dimension, b.dimension)
  }

  match operator {
    :plus => checked(a.value + b.value, noise.of_sum(a, b), a.dimension, true)
    :minus => checked(a.value - b.value, noise.of_sum(a, b), a.dimension, true)
    :times => checked(
      a.value * b.value,
      noise.of_product(a, b),
      a.dimension.times(b.dimension),
      a.value == 0.0 or b.value == 0.0,
    )
    :over if b.value == 0.0 => fail Fault.division_by_zero
    :over => checked(
      a.value / b.value,
      noise.of_quotient(a, b),
      a.dimension.over(b.dimension),
      a.value == 0.0,
    )
  }
}

// Returns an exponent such as 2, -0.5 or 3/2 as a fraction, without passing through a float.
pub fn exact_value(exponent: Formula) -> Fraction? {
  claim result == written_fraction(exponent)

  match exponent {
    :number(figure) => figure.as_fraction()
    :negative(inner) => (try exact_value(inner)).negated()
    :binary(:over, top, bottom) => (try exact_value(top)).over(try exact_value(bottom))
    else => none
  }
}

fn raise_exactly(base: Quantity, exponent: Fraction) -> Quantity {
  if base.value == 0.0 and exponent.top < 0 { fail Fault.division_by_zero }
  if base.value < 0.0 and exponent.bottom % 2 == 0 { fail Fault.no_real_value }

  power = exponent.to_float()
  rounding = if exponent.bottom <= 2 { Noise {} } else { Noise {}.with_rounding(power) }
  size = base.value.abs().pow(power)
  is_negative = base.value < 0.0 and exponent.top % 2 != 0
  checked(
    if is_negative { -size } else { size },
    noise.of_power(base, Quantity { value: power, dimension: Dimension(), noise: rounding }, size),
    base.dimension.raised(exponent),
    base.value == 0.0,
  )
}

// An exponent that's only known as a float would make a unit's exponents inexact.
fn raise_number(base: Quantity, exponent: Quantity) -> Quantity {
  if not exponent.dimension.is_pure_number() { fail Fault.exponent_has_unit(exponent.dimension) }
  if not base.dimension.is_pure_number() { fail Fault.inexact_exponent }
  value = base.value.pow(exponent.value)
  checked(value, noise.of_power(base, exponent, value), Dimension(), base.value == 0.0)
}

fn apply(function: Function, argument: Quantity) -> Quantity {
  x = argument.value
  value = match function {
    :sqrt => return raise_exactly(argument, Fraction { top: 1, bottom: 2 })
    :cbrt => return raise_exactly(argument, Fraction { top: 1, bottom: 3 })
    :abs => return Quantity { ..argument, value: x.abs() }
    :sin => x.sin()
    :cos => x.cos()
    :tan => x.tan()
    :asin => within_one(argument).asin()
    :acos => within_one(argument).acos()
    :atan => x.atan()
    :exp => x.exp()
    :ln => x.ln()
    :log => x.log10()
  }

  if not argument.dimension.is_pure_number() {
    fail Fault.argument_has_unit(function, argument.dimension)
  }

  // No float is exactly a right angle, so tan 90° would come out as 1.6 × 10¹⁶.
  if function == :tan and x.cos().abs() <= argument.noise.size {
    fail if argument.noise.may_hide_a_term { Fault.lost_in_noise } else { Fault.out_of_range }
  }

  checked(value, noise.of_call(function, argument, value), Dimension(), function != :exp)
}

// At a critical angle, noise can leave a sine just over 1.
fn within_one(ratio: Quantity) -> F64 {
  if (ratio.value.abs() - 1.0).abs() <= ratio.noise.size { ratio.value.sign() } else { ratio.value }
}

// Every value that's returned is either exactly zero, or further from zero than its noise.
fn checked(value: F64, inherited: Noise, lawful: Dimension?, allows_zero: Bool) -> Quantity {
  if value.is_nan() { fail Fault.no_real_value }
  if not is_in_range(value, allows_zero) { fail Fault.out_of_range }
  dimension = lawful else fail Fault.exponent_too_large

  total = inherited.with_rounding(value)
  if value.abs() > total.size { return Quantity { value, dimension, noise: total } }
  if not allows_zero or (total.may_hide_a_term and total.size > 0.0) { fail Fault.lost_in_noise }
  Quantity { value: 0.0, dimension }
}
