// These decide in whole numbers whether a result is right, and expect the page to say the same.
import ./helpers { solved }

type Reading = Int where 1 <= it <= 999_999
type Gap = Int where -999 <= it <= 999

table Length | label: Str | power: Int {
  millimeter | "mm"       | -3
  centimeter | "cm"       | -2
  meter      | "m"        | 0
  kilometer  | "km"       | 3
}

// Writes `count` × 10^`power` meters in the unit.
fn written(count: Int, power: Int, unit: Length) -> Text {
  "{count}e{power - unit.power} {unit.label}"
}

fn is_checked(rows: [Text]) -> Bool { solved(rows).outcome.status == :checked }

// Whether `printed`, whose last digit is worth `last_digit`, is a right way to print `exact`.
fn should_pass(printed: Int, last_digit: Int, exact: Int) -> Bool {
  if printed == 0 { exact == 0 } else { 2 * (printed * last_digit - exact).abs() <= last_digit }
}

test "a sum, a difference or a product is passed just when it's rightly rounded" (
  first: Reading,
  gap: Gap,
  units: [Length; 3],
) {
  // The two lengths are close, and they differ by a number of millimeters that ends in 5 or 4.
  second = first + 10 * gap + each(5, 4)
  (formula, exact) =
    each(("a + b", first + second), ("a - b", first - second), ("a b / c", first * second))
  for printed in exact / 10 - 1..=exact / 10 + 1 {
    expect is_checked([
      "a = {written(first, -3, units[0])}",
      "b = {written(second, -3, units[1])}",
      "c = 1.0 mm",
      "x = {formula} = {written(printed, -2, units[2])}",
    ]) == should_pass(printed, 10, exact)
  }
}

test "a temperature in °C is passed just when it's rightly rounded" (tenths: Gap) {
  // Every one of these is an exact half, since the offset is 273.15.
  for printed in tenths - 2..=tenths + 1 {
    expect is_checked(["T = {2731 + tenths}e-1 K", "t = T = {printed}e-1 °C"])
      == should_pass(printed, 10, 10 * tenths - 5)
  }
}

test "an exact half may go either way when its terms nearly cancel" {
  expect is_checked(["a = 100.35 m", "b = 100.2 m", "x = a - b = {each("0.1", "0.2")} m"])
  expect is_checked(["T = 274.0 K", "t = T = {each("0.8", "0.9")} °C"])
}

test "a small difference that isn't a decimal keeps its digits" {
  rows: List<Text> = ["b = 1.000e-4", "x = 1 / sqrt(1 - b^2) - 1 = {each("5.000", "5.00000")}e-9"]
  expect is_checked(rows)
  expect is_checked(["a = 1.0 m", "b = 3.0e-13 m", "x = (a + b) - a = 3.0e-13 m"])
}

type Figures = Int where 1 <= it <= 6

test "final zeros count as far as the least precise given does, and to at least two figures" (
  exact: Reading,
  figures: Figures,
  rounded_to: Figures,
) {
  step = 10.pow(rounded_to - 1)
  printed = (exact + each(0, step)) / step * step
  if printed == 0 { return }

  var last_digit = 1
  while printed % (10 * last_digit) == 0
      and printed / (10 * last_digit) >= 10.pow(max(figures, 2) - 1) {
    last_digit *= 10
  }

  expect is_checked(["a = 1.{"0".repeat(figures - 1)} m", "n = {exact}", "x = n a = {printed} m"])
    == should_pass(printed / last_digit, last_digit, exact)
}
