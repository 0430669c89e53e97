import ./helpers { book_of }

fn standing(rows: [Str], given: Str) -> Text {
  [typed] = book_of([given]) else panic("the given can't be read")
  match standing_in(book_of(rows), typed.symbol, typed.value, false) {
    :uncovered => "uncovered"
    :agrees => "agrees"
    :own(_) => "own"
    :held(first) => "held to {first.row.value}"
  }
}

test "a row covers a given with its symbol and its dimension" {
  rows = ["g = 9.80 m/s^2", "h = 6.626e-34 J s", "epsilon0 = 8.854e-12 F/m"]
  expect standing(rows, each("h = 12.0 m", "g_M = 1.62 m/s^2", "G = 9.81 m/s^2")) == "uncovered"
  expect standing(rows, each("g = 980 cm/s^2", "g = 9.8 m/s^2", "g = 9.800 N/kg")) == "agrees"
  expect standing(rows, "ε_0 = 8.85e-12 F/m") == "held to 8.854e-12 F/m"
  expect standing(rows, each("g = -9.80 m/s^2", "g = 32.2 ft/s^2")) == "held to 9.80 m/s^2"
  expect standing([], "g = 9.81 m/s^2") == "uncovered"
}

test "a given may agree with any row that covers it, and is otherwise held to the first" {
  rows = ["R = 8.314 J/(mol K)", "R = 0.0821 L atm/(mol K)", "k = 9.0e9 blorp"]
  expect standing(rows, each("R = 8.314 J/(mol K)", "R = 0.0821 L atm/(mol K)")) == "agrees"
  expect standing(rows, "R = 0.08206 L atm/(mol K)") == "held to 8.314 J/(mol K)"
  expect standing(rows, each("R = 100 ohm", "k = 8.99e9", "k = 8.99e9 N m^2/C^2")) == "uncovered"
}

test "a row that can't be read is left out" {
  expect book_of(["k = 9.0e9 blorp", " = 2", "x = ", "pi = 3.14", "a b = 2", "y = 2"]).size == 1
}

test "a row's degrees and revolutions go by its symbol, as a given's do" {
  rows = ["T0 = 0 °C", "DeltaT = 5 °C", "f = 60 rpm", "omega = 60 rpm", "v0 = 0 m/s"]
  same = each("T0 = 273.15 K", "T0 = 32 °F", "ΔT = 5 K", "ΔT = 9 °F", "f = 1 Hz", "v0 = 0.0 mph")
  expect standing(rows, same) == "agrees"
  other = each("T0 = 273 K", "T0 = 0 K", "ΔT = 278.15 K", "ω = 1 rad/s", "v0 = 1e-200 m/s")
  expect standing(rows, other).starts_with("held")
}

// One `large` unit is exactly `factor` × 10^`power` of the `small` one.
table Pair  | large: Str      | small: Str     | factor: Int | power: Int {
  metric    | "m/s^2"         | "cm/s^2"       | 1           | 2
  density   | "g/cm^3"        | "kg/m^3"       | 1           | 3
  speed     | "m/s"           | "km/h"         | 36          | -1
  inch      | "in"            | "mm"           | 254         | -1
  mile      | "mi^2"          | "ft^2"         | 278784      | 2
  gas       | "L atm/(mol K)" | "J/(mol K)"    | 101325      | -3
  heat      | "kcal/(kg °C)"  | "J/(g K)"      | 4184        | -3
  radiation | "W/(nm^2 mK^4)" | "kW/(m^2 K^4)" | 1           | 27
}

type Digits = Int where 100_000 <= it <= 999_999

test "a quantity is the same in any unit, and differs if its twelfth figure does" (
  digits: Digits,
  power: i8,
) {
  pair = each(Pair.all)
  row = "x = {digits}e{power} {pair.large}"
  padding = 12 - "{digits * pair.factor}".size
  (converted, place) = (digits * pair.factor * 10.pow(padding), Int(power) + pair.power - padding)
  expect standing([row], "x = {converted}e{place} {pair.small}") == "agrees"
  expect standing([row], "x = {converted + each(-1, 1)}e{place} {pair.small}").starts_with("held")
}
