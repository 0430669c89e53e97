import ./check { check }
import ./helpers { outline, problem_of, solved }
import ./problem { Problem }
import ./summary { summarize }

fn last_note(rows: [Str]) -> Text {
  note = note_on(check(problem_of(rows)), rows.size - 1)
  "{note.title}: {note.detail}"
}

test "a note names the slip, and gives the true value in the author's unit" {
  expect last_note(["d = 10.0 cm", "x = d / 3 = 3.3 cm", "A = x^2 = 10.9 cm^2"])
    == "Early rounding: This is what you get with x rounded to 3.3 cm, as step 1 displays it. "
      + "At full precision it’s 11.111 cm²."
  expect last_note(["a = 35°", "s = sin(a) = -0.43"])
    == "Unit not converted: This is what you get with a calculator in radians for a = 35°. "
      + "At full precision it’s 0.5736."
  expect last_note(["d = 2.0 m", "x = 3 d = 0.060 m"])
    == "Power of ten: The digits are right, but it’s 100 times too small. "
      + "At full precision it’s 6.000 m."
}

test "a note on units names both dimensions" {
  expect last_note(["d = 2 m", "t = 1 s", "x = d + t = 3 m"])
    == "Units clash: You can’t add or subtract a length (m) and a time (s)."
  expect last_note(["d = 2 m", "t = 1 s", "v = d / t = 2 m"]).starts_with(
    "Wrong unit: This is written as a length (m), but the working gives a speed (m/s)."
  )
}

test "a wrong sign, a missing degree sign, an SI number and a stray answer each have their note" {
  expect last_note(["m = 2.00 kg", "a = 3.00 m/s^2", "F = -m a = 6.00 N"])
    .starts_with("Wrong sign: The size is right, but the sign isn’t.")
  expect last_note(["θ = 35", "L = 2.00 m", "h = L sin(θ) = 1.15 m"])
    .starts_with("Missing degree sign: This is what you get if θ is 35° and not 35 radians.")
  expect last_note(["d = 14.37 m", "x = d = 14.4 km"]).starts_with(
    "Unit not converted: The number is right in SI units, but not in the unit beside it."
  )
  expect last_note(["d = 100.0 m", "t = 8.00 s", "v = d/t = 12.5 m/s", "14.0 m/s"])
    .starts_with("Doesn’t match: This isn’t what the solution comes to.")
}

test "a line that can't be worked out says why, and the lines that use it wait" {
  product = ["m = 2.0 kg", "a = 3.0 m/s^2", "F = ma = 6.0 N"]
  expect last_note(product)
    == "Check the formula: ma isn’t a given or the result of an earlier step. "
      + "To multiply symbols, put a space between them."
  expect outline(solved(product))
    == "Needs correction | step 1: Check the formula | the answer: Waiting on step 1"

  twice = ["d = 2.0 m", "d = 3.0 m", "x = 2 d = 4.0 m"]
  expect last_note(twice[..2])
    == "Check the symbol: d already has a value above, so choose another symbol."
  expect outline(solved(twice))
    == "Needs correction | given d: Check the symbol | step 1: Waiting on given d"
      + " | the answer: Waiting on given d"

  power = ["V = 2.0 m^3", "γ = 1.4", "x = V^γ = 2.6"]
  expect last_note(power)
    == "Inexact unit: A quantity with a unit can only be raised to a written number, "
      + "such as 2, 1.4 or (1/3)."
  expect outline(solved(power))
    == "Needs correction | step 1: Inexact unit | the answer: Waiting on step 1"
}

test "a summary counts mistakes apart from their consequences" {
  found = summarize(check(problem_of(["d = 2.0 m", "x = 3 d = 7.0 m", "y = 2 x = 14 m", "14 m"])))
  expect found.headline == "1 mistake"
  expect found.detail == "Look at step 1. As a consequence, 2 later results are wrong too."
}

expect summarize(check(Problem {})).detail == "Add a step."
expect summarize(check(problem_of(["x = 2 = 2"]))).detail == "Add the printed answer."
expect summarize(check(problem_of(["x = 2 = ", ""]))).detail == "Finish step 1 and the answer."

test "degrees that may be a difference get advice on how to say so" {
  expect last_note(["a = 20 °C", "b = 85 °C", "rise = b - a = 65 °C"]).contains("with Δ")
  expect last_note(["rise = 20 °C", "C = 3.0 J/K", "Q = C rise = 60 J"]).contains("with Δ")
}
