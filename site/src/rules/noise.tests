// These try solutions whose terms so nearly cancel that a float's own rounding shows.
import ./helpers { outline, solved }

fn kinetic_energy(speed: Str, shown: Str) -> Text {
  outline(solved([
    "v = {speed}",
    "c = 2.998e8 m/s",
    "m = 1.000e3 kg",
    "K = (1 / sqrt(1 - v^2 / c^2) - 1) m c^2 = {shown}",
  ]))
}

test "digits that are only a float's noise are never stamped as checked" {
  // The true values are 4.50 × 10⁵ J and 5.00 × 10⁴ J.
  expect kinetic_energy("30.0 m/s", "4.59e5 J").starts_with("Needs correction")
  expect kinetic_energy("10.0 m/s", "0 J").starts_with("Needs correction")
}

test "a right result isn't called wrong for want of digits" {
  expect kinetic_energy("30.0 m/s", "4.50e5 J").contains("step 1: Terms nearly cancel")
  expect kinetic_energy("10.0 m/s", "5.00e4 J")
    == "Needs correction | step 1: Terms nearly cancel | the answer: Waiting on step 1"
}

test "an exact half may go either way in a unit that isn't decimal" {
  shown = each("0.1", "0.2")
  expect outline(solved(["a = 100.35 km/h", "b = 100.2 km/h", "x = a - b = {shown} km/h"]))
    .starts_with("Checked")
}

test "the logarithm of a ratio of equal values is zero" {
  expect outline(solved(["a = 0.30 m", "b = 0.10 m", "x = ln(a / (3 b)) = 0"])) == "Checked"
}
