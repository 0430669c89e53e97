// What kind of quantity something is, as an exact power of each of the SI base units.
import ./fraction { Fraction, is_product, is_sum }

pub const base_units: List<Text> = ["kg", "m", "s", "A", "K", "mol", "cd"]
pub const base_count = 7

// The powers are in the order of `base_units`.
pub data Dimension { powers: [Fraction; 7] }

pub fn Dimension.new(
  kg: i8 = 0,
  m: i8 = 0,
  s: i8 = 0,
  ampere: i8 = 0,
  kelvin: i8 = 0,
  mol: i8 = 0,
  cd: i8 = 0,
) -> Dimension {
  Dimension {
    powers: [whole(kg), whole(m), whole(s), whole(ampere), whole(kelvin), whole(mol), whole(cd)],
  }
}

fn whole(power: i8) -> Fraction { Fraction { top: power } }

pub fn Dimension.matches(self, other: Dimension) -> Bool {
  claim result == every base in 0..base_count {
    @powers[base].top * other.powers[base].bottom == other.powers[base].top * @powers[base].bottom
  }

  for base in 0..base_count {
    if not @powers[base].equals(other.powers[base]) { return false }
  }

  true
}

pub fn Dimension.is_pure_number(self) -> Bool {
  claim result == @matches(Dimension())

  @powers.all(power => power.top == 0)
}

// Multiplying two quantities adds their exponents.
pub fn Dimension.times(self, other: Dimension) -> Dimension? {
  claim if result is some(product) {
    every base in 0..base_count {
      is_sum(product.powers[base], @powers[base], other.powers[base])
    }
  }

  var product = Dimension()
  for base in 0..base_count {
    product.powers[base] = try @powers[base].plus(other.powers[base])
  }

  product
}

// Dividing them subtracts their exponents.
pub fn Dimension.over(self, other: Dimension) -> Dimension? {
  claim if result is some(quotient) {
    every base in 0..base_count {
      is_sum(quotient.powers[base], @powers[base], other.powers[base].negated())
    }
  }

  var quotient = Dimension()
  for base in 0..base_count {
    quotient.powers[base] = try @powers[base].plus(other.powers[base].negated())
  }

  quotient
}

// Raising a quantity to a power multiplies its exponents.
pub fn Dimension.raised(self, exponent: Fraction) -> Dimension? {
  claim if result is some(power) {
    every base in 0..base_count { is_product(power.powers[base], @powers[base], exponent) }
  }

  var power = Dimension()
  for base in 0..base_count { power.powers[base] = try @powers[base].times(exponent) }

  power
}
