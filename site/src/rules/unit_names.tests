import ./reading { read_measurement }

// Each unit in base units, from the SI Brochure and NIST SP 811, and not from the page's own table.
const handbook: List<(Text, Text)> = [
  ("g", "0.001 kg"),
  ("rad", "1"),
  ("Hz Bq", "1 s^-1"),
  ("N", "1 kg m s^-2"),
  ("Pa", "1 kg m^-1 s^-2"),
  ("J", "1 kg m^2 s^-2"),
  ("W", "1 kg m^2 s^-3"),
  ("C", "1 A s"),
  ("V", "1 kg m^2 s^-3 A^-1"),
  ("Ω ohm", "1 kg m^2 s^-3 A^-2"),
  ("S", "1 kg^-1 m^-2 s^3 A^2"),
  ("F", "1 kg^-1 m^-2 s^4 A^2"),
  ("H", "1 kg m^2 s^-2 A^-2"),
  ("Wb", "1 kg m^2 s^-2 A^-1"),
  ("T", "1 kg s^-2 A^-1"),
  ("L l", "0.001 m^3"),
  ("eV", "1.602176634e-19 kg m^2 s^-2"),
  ("cal", "4.184 kg m^2 s^-2"),
  ("Wh", "3600 kg m^2 s^-2"),
  ("bar", "100000 kg m^-1 s^-2"),
  ("min", "60 s"),
  ("h hr", "3600 s"),
  ("d day days", "86400 s"),
  ("yr y", "31557600 s"),
  ("° deg", "0.0174532925199"),
  ("rev", "6.28318530718"),
  ("rpm", "0.104719755120 s^-1"),
  ("%", "0.01"),
  ("°C degC", "274.15 K"),
  ("C°", "1 K"),
  ("°F degF", "255.927777778 K"),
  ("t", "1000 kg"),
  ("u", "1.66053906892e-27 kg"),
  ("atm", "101325 kg m^-1 s^-2"),
  ("mmHg", "133.322387415 kg m^-1 s^-2"),
  ("Å", "1e-10 m"),
  ("au AU", "149597870700 m"),
  ("ly", "9.46073047258e15 m"),
  ("in", "0.0254 m"),
  ("ft", "0.3048 m"),
  ("mi", "1609.344 m"),
  ("mph", "0.44704 m s^-1"),
  ("lb", "4.44822161526 kg m s^-2"),
  ("psi", "6894.75729317 kg m^-1 s^-2"),
  ("hp", "745.699871582 kg m^2 s^-3"),
]

const bases: List<(Text, Dimension)> = [
  ("kg", Dimension(kg: 1)),
  ("m", Dimension(m: 1)),
  ("s", Dimension(s: 1)),
  ("A", Dimension(ampere: 1)),
  ("K", Dimension(kelvin: 1)),
  ("mol", Dimension(mol: 1)),
  ("cd", Dimension(cd: 1)),
]

fn is_close(text: Str, other: Str) -> Bool {
  (a, b) = (read_measurement(text).quantity(), read_measurement(other).quantity())
  a.dimension == b.dimension and (a.value / b.value - 1.0).abs() < 5e-12
}

test "each base unit is one of its own dimension, and of no other's" {
  for (name, dimension) in bases {
    quantity = read_measurement("1 {name}").quantity()
    expect quantity.value == 1.0 and quantity.dimension == dimension
    expect bases.count(other => other.1.matches(dimension)) == 1
  }
}

test "every other unit has the size and the dimension that the handbooks give it" {
  for (spellings, value) in handbook {
    for spelling in spellings.split(' ') { expect is_close("1 {spelling}", value) }
  }
}

test "no unit is left out of those tests, or has a name that another has" {
  tested = handbook.flat_map(row => row.0.split(' ').list().map(name => "{name}"))
    + bases.map(base => base.0)
  named = all_units.flat_map(unit => unit.spellings) + ["kg"]
  expect tested.sorted() == named.sorted() and Set.of(named).size == named.size
}

test "every prefix has its power of ten, on every unit that takes one" {
  powers: List<(Text, Int)> = [
    ("f", -15), ("p", -12), ("n", -9), ("μ", -6), ("u", -6), ("m", -3), ("c", -2),
    ("d", -1), ("h", 2), ("k", 3), ("M", 6), ("G", 9), ("T", 12), ("P", 15),
  ]
  expect powers.size == prefixes.size
  for (prefix, power) in powers {
    for name in metric_units.flat_map(unit => unit.spellings) {
      expect is_close("1 {prefix}{name}", "1e{power} {name}")
    }
  }
}

test "a sign that looks like a letter is read as that letter" {
  expect is_close("1 \u{b5}m", "1e-6 m") and is_close("1 \u{2126}", "1 ohm")
  expect is_close("1 \u{212b}", "1e-10 m")
}
