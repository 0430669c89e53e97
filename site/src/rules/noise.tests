// These try solutions whose terms so nearly cancel that a float's own rounding shows.
import ./correction { corrections_from }
import ./figure { Figure }
import ./helpers { outline, solved }
import ./reading { read_measurement }
import ./unit_names { metric_units, other_units }

fn kinetic_energy(speed: Str, shown: Str) -> Text {
  outline(solved([
    "v = {speed}",
    "c = 2.998e8 m/s",
    "m = 1.000e3 kg",
    "K = (1 / sqrt(1 - v^2 / c^2) - 1) m c^2 = {shown}",
  ]))
}

test "digits that are only a float's noise are never stamped as checked" {
  // The true values are 4.50 × 10⁵ J and 5.00 × 10⁴ J.
  expect kinetic_energy("30.0 m/s", "4.59e5 J").starts_with("Needs correction")
  expect kinetic_energy("10.0 m/s", "0 J").starts_with("Needs correction")
}

test "a right result isn't called wrong for want of digits" {
  doubt = "Needs correction | step 1: Terms nearly cancel | the answer: Waiting on step 1"
  expect kinetic_energy("30.0 m/s", "4.50e5 J") == doubt
  expect kinetic_energy("10.0 m/s", "5.00e4 J") == doubt
}

test "the figures that are clear of the noise are passed, and offered in place of too many" {
  // The true value is 4.5000 × 10⁷ J.
  expect kinetic_energy("300.0 m/s", "4.50e7 J") == "Checked"
  expect kinetic_energy("300.0 m/s", "4.5000e7 J")
    .starts_with("Needs correction | step 1: Terms nearly cancel, use 4.5 × 10⁷ J")
}

test "an exact half may go either way in a unit that isn't decimal" {
  shown = each("0.1", "0.2")
  expect outline(solved(["a = 100.35 km/h", "b = 100.2 km/h", "x = a - b = {shown} km/h"]))
    .starts_with("Checked")
}

test "the logarithm of a ratio of equal values is zero" {
  expect outline(solved(["a = 0.30 m", "b = 0.10 m", "x = ln(a / (3 b)) = 0"])) == "Checked"
}

test "a small term that's well clear of the noise doesn't hide a zero" {
  expect outline(solved(["a = 1.57", "x = sin(a)^2 + cos(a)^2 - 1 = 0"])) == "Checked"
}

test "an angle that's too large for a float to place has no cosine" {
  expect outline(solved(["omega = 3.1e15 rad/s", "t = 1.0 s", "x = cos(omega t) = 0"]))
    .contains("step 1: Terms nearly cancel")
}

// Each of these loses digits as x gets smaller.
table Difference | formula: Str {
  lorentz        | "1 / sqrt(1 - x) - 1"
  square         | "(1 + x)^2 - 1"
  reciprocal     | "x^2 / ((1 + x) - 1)"
  charging       | "1 - exp(-x)"
  decay          | "1 - 0.5^x"
  growth         | "ln(1 + x)"
  level          | "log(1 + x)"
  sag            | "1 - cos(x)"
  horizon        | "acos(1 / (1 + x))"
  elevation      | "pi / 2 - asin(1 - x)"
  slope          | "pi / 2 - atan(1 / x)"
  phase          | "sin(pi - x)"
  steepness      | "1 / tan(pi / 2 - x)"
  second_order   | "sqrt(1 + x) - 1 - x / 2"
}

// The same values, rearranged by algebra so that nothing cancels.
fn true_value(difference: Difference, x: F64) -> F64 {
  match difference {
    :lorentz => (-0.5 * (-x).log1p()).expm1()
    :square => x * (2.0 + x)
    :reciprocal => x
    :charging => -(-x).expm1()
    :decay => -(-x * 2.0.ln()).expm1()
    :growth => x.log1p()
    :level => x.log1p() / 10.0.ln()
    :sag => 2.0 * (x / 2.0).sin().pow(2.0)
    :horizon => (x * (2.0 + x)).sqrt().atan()
    :elevation => 2.0 * (x / 2.0).sqrt().asin()
    :slope => x.atan()
    :phase => x.sin()
    :steepness => x.tan()
    :second_order => -x * x / (2.0 * (1.0 + (1.0 + x).sqrt()).pow(2.0))
  }
}

type Digits = Int where 100 <= it <= 999
type Smallness = Int where 3 <= it <= 24
type Figures = Int where 1 <= it <= 6

// How many of its own last digits the figure is from the value.
fn digits_off(figure: Figure, value: F64) -> F64 {
  (figure.value() - value).abs() / F64.from_decimal(1, figure.place)
}

test "however nearly terms cancel, no wrong digit is passed or offered, and no right one is blamed" (
  difference: Difference,
  digits: Digits,
  smallness: Smallness,
  figures: Figures,
) {
  truth = true_value(difference, F64.from_decimal(digits, -smallness))
  nearest = Figure.nearest(truth, figures)
  for printed in [nearest.digits, nearest.digits - 1, nearest.digits + 1, 0] {
    rows: List<Text> = [
      "x = {digits}e-{smallness}",
      "y = {difference.formula} = {printed}e{nearest.place}",
    ]
    sheet = solved(rows)
    is_checked = sheet.outcome.status == :checked

    off = digits_off(Figure { digits: printed, place: nearest.place }, truth)
    if off > 0.52 { expect not is_checked }
    if off < 0.4999 {
      // Down to this size, a float has digits to spare.
      may_give_up = smallness > 5
      expect is_checked or (may_give_up and outline(sheet).contains("step 1: Terms nearly cancel"))
    }

    for correction in corrections_from(sheet.report, 1) {
      offered = read_measurement(correction.text).figure
      expect offered.digits != 0 and digits_off(offered, truth) <= 0.52
    }
  }
}

const labels: List<Text> =
  (metric_units + other_units).map(unit => unit.spellings[0]) + ["km/h", "g/cm^3", "lb/in^2"]

test "a close difference may be rounded either way just when it's an exact half, in any unit" (
  pick: u8,
  first: u16,
  gap: Digits,
) {
  unit = labels[Int(pick) % labels.size]
  last = each(5, 4)
  for printed in gap - 1..=gap + 2 {
    rows: List<Text> = [
      "a = {Int(first) + 10 * gap + last}e-2 {unit}",
      "b = {first}e-2 {unit}",
      "Deltax = a - b = {printed}e-1 {unit}",
    ]
    expect (solved(rows).outcome.status == :checked)
      == (printed == gap or (printed == gap + 1 and last == 5))
  }
}

test "what's truly zero is passed as zero" (first: Digits, second: Digits) {
  formula = each(
    "a / b * b - a",
    "(a + b)^2 - a^2 - 2 a b - b^2",
    "(sqrt(a b)^2 - a b) / b",
    "sin(a)^2 + cos(a)^2 - 1",
    "cos(a + 90°) + sin(a)",
    "tan(atan(a)) - a",
    "exp(ln(a)) - a",
    "log(a b / (b a))",
    "acos(a / b * b / a)",
    "sin({first} pi)",
    "c - 36 b / 10",
    "(d - e) / e",
  )
  rows: List<Text> = [
    "a = {first}e-2", "b = {second}e-1", "c = {36 * second}e-2", "d = {36 * first}e-1 km/h",
    "e = {first} m/s", "x = {formula} = 0",
  ]
  expect outline(solved(rows)) == "Checked"
}
