// The dimensions that have names, so that a message can say "a length" and "N".
import ./dimension { Dimension, base_units }
import ./fraction { Fraction }

pub table Kind | noun: Str              | unit: Str | dimension: Dimension {
  number       | "a pure number"        | ""        | Dimension()
  mass         | "a mass"               | "kg"      | Dimension(kg: 1)
  length       | "a length"             | "m"       | Dimension(m: 1)
  time         | "a time"               | "s"       | Dimension(s: 1)
  current      | "a current"            | "A"       | Dimension(ampere: 1)
  temperature  | "a temperature"        | "K"       | Dimension(kelvin: 1)
  amount       | "an amount"            | "mol"     | Dimension(mol: 1)
  luminosity   | "a luminous intensity" | "cd"      | Dimension(cd: 1)
  area         | "an area"              | "m²"      | Dimension(m: 2)
  volume       | "a volume"             | "m³"      | Dimension(m: 3)
  density      | "a density"            | "kg/m³"   | Dimension(kg: 1, m: -3)
  rate         | "a rate"               | "s⁻¹"     | Dimension(s: -1)
  speed        | "a speed"              | "m/s"     | Dimension(m: 1, s: -1)
  acceleration | "an acceleration"      | "m/s²"    | Dimension(m: 1, s: -2)
  momentum     | "a momentum"           | "kg·m/s"  | Dimension(kg: 1, m: 1, s: -1)
  force        | "a force"              | "N"       | Dimension(kg: 1, m: 1, s: -2)
  stiffness    | "a stiffness"          | "N/m"     | Dimension(kg: 1, s: -2)
  pressure     | "a pressure"           | "Pa"      | Dimension(kg: 1, m: -1, s: -2)
  energy       | "an energy"            | "J"       | Dimension(kg: 1, m: 2, s: -2)
  power        | "a power"              | "W"       | Dimension(kg: 1, m: 2, s: -3)
  charge       | "a charge"             | "C"       | Dimension(s: 1, ampere: 1)
  voltage      | "a voltage"            | "V"       | Dimension(kg: 1, m: 2, s: -3, ampere: -1)
  resistance   | "a resistance"         | "Ω"       | Dimension(kg: 1, m: 2, s: -3, ampere: -2)
  conductance  | "a conductance"        | "S"       | Dimension(kg: -1, m: -2, s: 3, ampere: 2)
  capacitance  | "a capacitance"        | "F"       | Dimension(kg: -1, m: -2, s: 4, ampere: 2)
  inductance   | "an inductance"        | "H"       | Dimension(kg: 1, m: 2, s: -2, ampere: -2)
  field        | "an electric field"    | "V/m"     | Dimension(kg: 1, m: 1, s: -3, ampere: -1)
  flux         | "a magnetic flux"      | "Wb"      | Dimension(kg: 1, m: 2, s: -2, ampere: -1)
  flux_density | "a magnetic field"     | "T"       | Dimension(kg: 1, s: -2, ampere: -1)
}

fn kind_of(dimension: Dimension) -> Kind? {
  Kind.all.first_where(kind => kind.dimension.matches(dimension))
}

// Returns the dimension's SI unit, such as "N" or "kg·m^(1/2)".
pub fn si_unit(dimension: Dimension) -> Text {
  if kind_of(dimension) is some(kind) { return kind.unit }

  var factors = List<Text>()
  for base, power in dimension.powers {
    if power.top != 0 { factors.push(with_power(base_units[base], power)) }
  }

  factors.join("·")
}

// Returns words such as "a length (m)".
pub fn describe(dimension: Dimension) -> Text {
  match kind_of(dimension) {
    some(:number) => Kind.number.noun
    some(kind) => "{kind.noun} ({kind.unit})"
    none => "a quantity in {si_unit(dimension)}"
  }
}

pub fn with_power(unit: Str, power: Fraction) -> Text {
  if power.bottom != 1 { return "{unit}^({power.text()})" }
  if power.top == 1 { unit } else { "{unit}{superscript(power.top)}" }
}

pub const raised_digits: List<Char> = ['⁰', '¹', '²', '³', '⁴', '⁵', '⁶', '⁷', '⁸', '⁹']

pub fn superscript(number: Int) -> Text {
  var raised = ""
  for char in "{number}".chars {
    raised.push_char(if char.to_digit(10) is some(digit) { raised_digits[digit] } else { '⁻' })
  }

  raised
}
