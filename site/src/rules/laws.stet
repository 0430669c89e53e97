// The laws of dimensional analysis, which `evaluate` is proved to keep. None of this ever runs.
import ./dimension { Dimension }
import ./evaluate { Scope }
import ./formula { Formula }
import ./fraction { Fraction }

// Whether two different dimensions are added or subtracted anywhere in the formula.
pub spec fn adds_unlike(formula: Formula, scope: Scope) -> Bool {
  match formula {
    :number(_) | :zero(_, _) | :degrees(_) | :pi | :symbol(_) => false
    :negative(inner) | :call(_, inner) => adds_unlike(inner, scope)
    :binary(:plus | :minus, left, right) if differ(left, right, scope) => true
    :binary(_, left, right) | :power(left, right) =>
      adds_unlike(left, scope) or adds_unlike(right, scope)
  }
}

spec fn differ(left: Formula, right: Formula, scope: Scope) -> Bool {
  lawful_dimension(left, scope) is some(a)
    and lawful_dimension(right, scope) is some(b)
    and not a.matches(b)
}

// The formula's dimension, or none if it has no meaning.
pub spec fn lawful_dimension(formula: Formula, scope: Scope) -> Dimension? {
  match formula {
    :number(_) | :degrees(_) | :pi => Dimension()
    :zero(_, dimension) => dimension
    :symbol(name) => scope.get(name)?.dimension
    :negative(inner) | :call(:abs, inner) => lawful_dimension(inner, scope)
    :call(:sqrt, inner) =>
      (try lawful_dimension(inner, scope)).raised(Fraction { top: 1, bottom: 2 })
    :call(:cbrt, inner) =>
      (try lawful_dimension(inner, scope)).raised(Fraction { top: 1, bottom: 3 })
    :call(_, inner) => if (try lawful_dimension(inner, scope)).is_pure_number() {
      Dimension()
    } else {
      none
    }
    :binary(operator, left, right) => {
      (a, b) = (try lawful_dimension(left, scope), try lawful_dimension(right, scope))
      match operator {
        :plus | :minus => if a.matches(b) { a } else { none }
        :times => a.times(b)
        :over => a.over(b)
      }
    }
    :power(base, exponent) => {
      a = try lawful_dimension(base, scope)
      if written_fraction(exponent) is some(fraction) { return a.raised(fraction) }
      b = try lawful_dimension(exponent, scope)
      if a.is_pure_number() and b.is_pure_number() { Dimension() } else { none }
    }
  }
}

// Only a sum, or a function such as sin or ln, can make zero out of values that aren't zero.
pub spec fn may_be_zero(formula: Formula, scope: Scope) -> Bool {
  match formula {
    :number(figure) | :degrees(figure) => figure.digits == 0
    :zero(_, _) => true
    :pi | :call(:exp, _) => false
    :symbol(name) => scope.get(name) is some(quantity) and quantity.value == 0.0
    :negative(inner) | :call(:sqrt | :cbrt | :abs, inner) => may_be_zero(inner, scope)
    :binary(:over, first, _) | :power(first, _) => may_be_zero(first, scope)
    :binary(:times, left, right) => may_be_zero(left, scope) or may_be_zero(right, scope)
    :binary(:plus | :minus, _, _) | :call(_, _) => true
  }
}

// The value of an exponent that's written as a number or as a ratio of numbers.
pub spec fn written_fraction(exponent: Formula) -> Fraction? {
  match exponent {
    :number(figure) => figure.as_fraction()
    :negative(inner) => (try written_fraction(inner)).negated()
    :binary(:over, top, bottom) => (try written_fraction(top)).over(try written_fraction(bottom))
    else => none
  }
}

pub proof fn fraction_has_no_sum(exponent: Formula, scope: Scope) {
  claim if written_fraction(exponent) is not none { not adds_unlike(exponent, scope) }

  if exponent is :negative(inner) { fraction_has_no_sum(inner, scope) }
  if exponent is :binary(_, top, bottom) {
    fraction_has_no_sum(top, scope)
    fraction_has_no_sum(bottom, scope)
  }
}
