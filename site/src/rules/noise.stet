// How far a float may have strayed from the true value. That's usually a few parts in 10¹⁶, but
// where terms nearly cancel it can be all that's left, as in γ − 1 at an everyday speed.
import ./formula { Function }
import ./quantity { Quantity }

// The true value is within `size` of the float. If a far smaller term went into it, what's left
// when the rest cancels may be that term's doing, and so can't be taken for zero.
pub data Noise { size: F64 = 0.0, may_hide_a_term: Bool = false }

// One operation on floats is off by at most this part of its result, and a function by a few times
// as much.
const rounding = 1.25e-16

pub fn Noise.with_rounding(self, value: F64, times: F64 = 1.0) -> Noise {
  Noise { ..self, size: @size + times * rounding * value.abs() }
}

// A term's effect may only show in its square, so one part in 10⁷ is already near the noise.
fn are_far_apart(a: F64, b: F64) -> Bool {
  0.0 < min(a.abs(), b.abs()) < 1e-7 * max(a.abs(), b.abs())
}

fn relative_noise(quantity: Quantity) -> F64 { quantity.noise.size / quantity.value.abs() }

fn from_both(size: F64, a: Quantity, b: Quantity, hides_a_term: Bool = false) -> Noise {
  Noise {
    size,
    may_hide_a_term: hides_a_term or a.noise.may_hide_a_term or b.noise.may_hide_a_term,
  }
}

// These return the noise that a result inherits, before it's rounded itself.
pub fn of_sum(a: Quantity, b: Quantity) -> Noise {
  from_both(a.noise.size + b.noise.size, a, b, hides_a_term: are_far_apart(a.value, b.value))
}

pub fn of_product(a: Quantity, b: Quantity) -> Noise {
  from_both(a.noise.size * (b.value.abs() + b.noise.size) + b.noise.size * a.value.abs(), a, b)
}

pub fn of_quotient(top: Quantity, bottom: Quantity) -> Noise {
  spread = top.noise.size + top.value.abs() * relative_noise(bottom)
  from_both(spread / (bottom.value.abs() - bottom.noise.size), top, bottom)
}

pub fn of_power(base: Quantity, exponent: Quantity, value: F64) -> Noise {
  if base.value == 0.0 { return Noise {} }

  in_logarithm = (exponent.value.abs() + exponent.noise.size) * -(-relative_noise(base)).log1p()
    + exponent.noise.size * base.value.abs().ln().abs()
  from_both(
    value.abs() * in_logarithm.expm1(),
    base,
    exponent,
    hides_a_term: are_far_apart(exponent.value, 1.0),
  )
}

pub fn of_call(function: Function, argument: Quantity, value: F64) -> Noise {
  (x, spread) = (argument.value.abs(), argument.noise.size)
  size = match function {
    // Near 1 the slope has no limit, and the noise goes as its own square root.
    :asin | :acos =>
      (spread / (1.0 - (x + spread).pow(2.0)).sqrt()).min_ignoring_nan(3.0 * spread.sqrt())
    :tan => spread / (x.cos().abs() - spread).pow(2.0)
    :atan => spread / (1.0 + (x - spread).pow(2.0))
    :exp => value * spread.expm1()
    :ln | :log => -(-relative_noise(argument)).log1p()
    :sin | :cos | :abs => spread
    :sqrt | :cbrt => panic("a root is worked out as a power")
  }

  hides_a_term = function is not :ln | :log and are_far_apart(x, 1.0)
  from_both(size, argument, argument, hides_a_term: hides_a_term).with_rounding(value, times: 3.0)
}
