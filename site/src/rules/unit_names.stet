// The units that can be named, and their sizes in SI.
import math
import ./dimension { Dimension }
import ./kinds { Kind }

// x of this unit is x * `size` + `zero` in SI. Only a temperature scale has a `zero`. The size has
// a factor of 2π for each of its `revolutions`, of which rpm has 1 and mm/rev has -1.
pub data Unit {
  size: F64 = 1.0,
  dimension: Dimension = Dimension(),
  zero: F64 = 0.0,
  revolutions: F64 = 0.0,
}

const revolution = 2.0 * math.pi

// The same unit, with each revolution counted as one.
pub fn Unit.counting_revolutions(self) -> Unit {
  Unit { ..self, size: @size / revolution.pow(@revolutions), revolutions: 0.0 }
}

pub data Named { spellings: List<Text>, unit: Unit }

fn named(
  spellings: Str,
  kind: Kind,
  size: F64 = 1.0,
  zero: F64 = 0.0,
  revolutions: F64 = 0.0,
) -> Named {
  var all = List<Text>()
  for spelling in spellings.split(' ') { all.push(spelling) }

  Named { spellings: all, unit: Unit { size, dimension: kind.dimension, zero, revolutions } }
}

pub const degree = math.pi / 180.0

// 0 °C in kelvins.
pub const ice_point = 273.15

pub const metric_units: List<Named> = [
  named("m", :length),
  named("g", :mass, size: 1e-3),
  named("s", :time),
  named("A", :current),
  named("K", :temperature),
  named("mol", :amount),
  named("cd", :luminosity),
  named("rad", :number),
  named("Hz", :rate),
  named("Bq", :rate),
  named("N", :force),
  named("Pa", :pressure),
  named("J", :energy),
  named("W", :power),
  named("C", :charge),
  named("V", :voltage),
  named("Ω ohm", :resistance),
  named("S", :conductance),
  named("F", :capacitance),
  named("H", :inductance),
  named("Wb", :flux),
  named("T", :flux_density),
  named("L l", :volume, size: 1e-3),
  named("eV", :energy, size: 1.602176634e-19),
  named("cal", :energy, size: 4.184),
  named("Wh", :energy, size: 3600.0),
  named("bar", :pressure, size: 1e5),
]

pub const other_units: List<Named> = [
  named("min", :time, size: 60.0),
  named("h hr", :time, size: 3600.0),
  named("d day days", :time, size: 86400.0),
  named("yr y", :time, size: 31557600.0),
  named("° deg", :number, size: degree),
  named("rev", :number, size: revolution, revolutions: 1.0),
  named("rpm", :rate, size: revolution / 60.0, revolutions: 1.0),
  named("%", :number, size: 0.01),
  named("°C degC", :temperature, zero: ice_point),
  named("C°", :temperature),
  named("°F degF", :temperature, size: 5.0 / 9.0, zero: 459.67 * 5.0 / 9.0),
  named("t", :mass, size: 1000.0),
  named("u", :mass, size: 1.66053906892e-27),
  named("atm", :pressure, size: 101325.0),
  named("mmHg", :pressure, size: 133.322387415),
  named("Å", :length, size: 1e-10),
  named("au AU", :length, size: 149597870700.0),
  named("ly", :length, size: 9.4607304725808e15),
  named("in", :length, size: 0.0254),
  named("ft", :length, size: 0.3048),
  named("mi", :length, size: 1609.344),
  named("mph", :speed, size: 0.44704),
  named("lb", :force, size: 4.4482216152605),
  named("psi", :pressure, size: 6894.757293168),
  named("hp", :power, size: 745.69987158227),
]

const all_units = metric_units + other_units

const prefixes: List<(Text, F64)> = [
  ("f", 1e-15), ("p", 1e-12), ("n", 1e-9), ("μ", 1e-6), ("u", 1e-6), ("m", 1e-3), ("c", 1e-2),
  ("d", 1e-1), ("h", 1e2), ("k", 1e3), ("M", 1e6), ("G", 1e9), ("T", 1e12), ("P", 1e15),
]

// Returns the unit's usual spelling too, so that "kohm" is printed as "kΩ".
pub fn look_up(word: Str) -> (Text, Unit)? {
  if find(all_units, word) is some(found) { return (found.spellings[0], found.unit) }

  for (prefix, factor) in prefixes {
    found = find(metric_units, word.strip_prefix(prefix) else continue) else continue
    spelling = prefix.replace("u", "μ") + found.spellings[0]
    return (spelling, Unit { ..found.unit, size: factor * found.unit.size })
  }

  none
}

fn find(units: [Named], word: Str) -> Named? { units.first_where(unit => unit.spellings.has(word)) }
