// Takes over where part of a formula is out of range, as exp(−1000) is. Only a bound on its size is
// carried on, so the step still has no value unless a sum makes that part negligible.
import ./dimension { Dimension }
import ./evaluate { Fault }
import ./figure { Figure }
import ./formula { Function, Operator }
import ./fraction { Fraction }
import ./noise { Noise }
import ./quantity { Quantity }

// The size is at most e to the power `log_size`, which may be far too small for a float.
pub data Bound { log_size: F64, dimension: Dimension, may_be_negative: Bool }

pub type Part = known(Quantity) | bounded(Bound)

// This is just short of 10²⁰⁰.
const max_log_size = 460.0

// A term that's less than this part of another changes none of a float's digits.
const negligible_ratio = 1e-17

pub fn Part.quantity(self) -> Quantity {
  :known(quantity) = self else fail Fault.out_of_range
  quantity
}

pub fn Part.negated(self) -> Part {
  match self {
    :known(quantity) => :known(Quantity { ..quantity, value: -quantity.value })
    :bounded(bound) => :bounded(Bound { ..bound, may_be_negative: true })
  }
}

pub fn Part.bound(self) -> Bound {
  match self {
    :known(quantity) => Bound {
      log_size: (quantity.value.abs() + quantity.noise.size).ln(),
      dimension: quantity.dimension,
      may_be_negative: quantity.value < 0.0,
    }
    :bounded(bound) => bound
  }
}

fn Part.least_size(self) -> F64 {
  if self is :known(quantity) { quantity.value.abs() - quantity.noise.size } else { 0.0 }
}

// A bound that's infinite or not a number is refused, as one is after dividing by what may be zero.
fn bounded(log_size: F64, lawful: Dimension?, may_be_negative: Bool) -> Part {
  if not (log_size <= max_log_size) { fail Fault.out_of_range }
  dimension = lawful else fail Fault.exponent_too_large
  :bounded(Bound { log_size, dimension, may_be_negative })
}

pub fn of_figure(figure: Figure) -> Part {
  bounded(F64(figure.digits).ln() + F64(figure.place) * 10.0.ln(), Dimension(), false)
}

pub fn combine(operator: Operator, left: Part, right: Part) -> Part {
  (a, b) = (left.bound(), right.bound())
  may_be_negative = a.may_be_negative or b.may_be_negative
  match operator {
    :plus => add(left, right)
    :minus => add(left, right.negated())
    :times => bounded(a.log_size + b.log_size, a.dimension.times(b.dimension), may_be_negative)
    :over =>
      bounded(a.log_size - right.least_size().ln(), a.dimension.over(b.dimension), may_be_negative)
  }
}

fn add(left: Part, right: Part) -> Part {
  (a, b) = (left.bound(), right.bound())
  if not a.dimension.matches(b.dimension) { fail Fault.unlike(a.dimension, b.dimension) }

  if (absorb(left, b) else absorb(right, a)) is some(sum) {
    return :known(Quantity { ..sum, dimension: a.dimension })
  }

  log_size = max(a.log_size, b.log_size) + 2.0.ln()
  bounded(log_size, a.dimension, a.may_be_negative or b.may_be_negative)
}

// The small term lives on as noise, so what's left if the large one cancels isn't taken for zero.
fn absorb(large: Part, small: Bound) -> Quantity? {
  :known(quantity) = large else return none
  limit = negligible_ratio * large.least_size()
  if not (small.log_size < limit.ln()) { return none }
  Quantity { ..quantity, noise: Noise { size: quantity.noise.size + limit, may_hide_a_term: true } }
}

pub fn raise_exactly(base: Part, exponent: Fraction) -> Part {
  if base.bound().may_be_negative and exponent.bottom % 2 == 0 { fail Fault.out_of_range }
  raise(base, exponent.to_float(), 0.0, base.bound().dimension.raised(exponent))
}

pub fn raise_number(base: Part, exponent: Quantity) -> Part {
  if not exponent.dimension.is_pure_number() { fail Fault.exponent_has_unit(exponent.dimension) }
  if not base.bound().dimension.is_pure_number() { fail Fault.inexact_exponent }
  if base.bound().may_be_negative and exponent.value != exponent.value.round() {
    fail Fault.out_of_range
  }

  raise(base, exponent.value, exponent.noise.size, Dimension())
}

fn raise(base: Part, power: F64, spread: F64, lawful: Dimension?) -> Part {
  log_base = if power > 0.0 { base.bound().log_size } else { base.least_size().ln() }
  bounded(power * log_base + spread * log_base.abs(), lawful, base.bound().may_be_negative)
}

pub fn apply(function: Function, argument: Part) -> Part {
  bound = argument.bound()
  match function {
    :sqrt => raise_exactly(argument, Fraction { top: 1, bottom: 2 })
    :cbrt => raise_exactly(argument, Fraction { top: 1, bottom: 3 })
    :abs => bounded(bound.log_size, bound.dimension, false)
    _ if not bound.dimension.is_pure_number() =>
      fail Fault.argument_has_unit(function, bound.dimension)
    :exp => {
      power = argument.quantity()
      bounded(power.value + power.noise.size, Dimension(), false)
    }

    // Between −1 and 1, each of these is less than twice its argument.
    :sin | :tan | :asin | :atan if bound.log_size < 0.0 =>
      bounded(bound.log_size + 2.0.ln(), Dimension(), bound.may_be_negative)
    else => fail Fault.out_of_range
  }
}
