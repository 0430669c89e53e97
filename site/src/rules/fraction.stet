// Exact fractions, for the exponents of units. An operation gives the exact answer or none at all.

// This keeps every product of two terms well inside an Int.
pub const max_term = 1_000_000_000

type Numerator = Int where -max_term <= it <= max_term
type Denominator = Int where 1 <= it <= max_term

pub data Fraction { top: Numerator, bottom: Denominator = 1 }

// Returns top/bottom in its lowest terms, or none if those are too large or bottom is zero.
pub fn Fraction.reduced(top: Int, bottom: Int) -> Fraction? {
  claim if result is some(it) { bottom != 0 and it.top * bottom == top * it.bottom }
  claim if top.abs() <= max_term and 1 <= bottom <= max_term { result is not none }

  if bottom == 0 { return none }
  if bottom == 1 { return Fraction { top: try Numerator.of(top) } }
  (small_top, small_bottom) = lowest_terms(top.abs(), bottom.abs())
  signed_top = if (top < 0) == (bottom < 0) { small_top } else { -small_top }
  Fraction { top: try Numerator.of(signed_top), bottom: try Denominator.of(small_bottom) }
}

// This is Euclid's algorithm, which rebuilds the ratio from its quotients on the way back.
fn lowest_terms(a: Int, b: Int) -> (Int, Int) {
  require a >= 0 and b >= 0 and (a > 0 or b > 0)
  claim result.0 * b == a * result.1
  claim 0 <= result.0 <= a and 0 <= result.1 <= b
  claim (result.0 > 0) == (a > 0) and (result.1 > 0) == (b > 0)
  decreases b

  if b == 0 { return (1, 0) }
  (small_b, small_rest) = lowest_terms(b, a % b)
  (a / b * small_b + small_rest, small_b)
}

pub fn Fraction.equals(self, other: Fraction) -> Bool { @top * other.bottom == other.top * @bottom }

pub spec fn is_sum(sum: Fraction, a: Fraction, b: Fraction) -> Bool {
  sum.top * (a.bottom * b.bottom) == (a.top * b.bottom + b.top * a.bottom) * sum.bottom
}

pub spec fn is_product(product: Fraction, a: Fraction, b: Fraction) -> Bool {
  product.top * (a.bottom * b.bottom) == (a.top * b.top) * product.bottom
}

// Fractions this small are never refused, and the exponents in physics are far smaller.
pub spec fn Fraction.is_modest(self) -> Bool { -10_000 <= @top <= 10_000 and @bottom <= 10_000 }

pub fn Fraction.plus(self, other: Fraction) -> Fraction? {
  claim if result is some(sum) { is_sum(sum, self, other) }
  claim if @is_modest() and other.is_modest() { result is not none }

  Fraction.reduced(@top * other.bottom + other.top * @bottom, @bottom * other.bottom)
}

pub fn Fraction.times(self, other: Fraction) -> Fraction? {
  claim if result is some(product) { is_product(product, self, other) }
  claim if @is_modest() and other.is_modest() { result is not none }

  Fraction.reduced(@top * other.top, @bottom * other.bottom)
}

pub fn Fraction.over(self, other: Fraction) -> Fraction? {
  claim if result is some(quotient) { is_product(self, quotient, other) }

  Fraction.reduced(@top * other.bottom, @bottom * other.top)
}

pub fn Fraction.negated(self) -> Fraction {
  claim is_sum(Fraction { top: 0 }, self, result)

  Fraction { top: -@top, bottom: @bottom }
}

pub fn Fraction.to_float(self) -> F64 { F64(@top) / F64(@bottom) }

pub fn Fraction.text(self) -> Text {
  if @bottom == 1 { "{@top}" } else { "{@top}/{@bottom}" }
}
