import ./check { check }
import ./helpers { problem_of }
import ./summary { summarize }

fn last_note(rows: [Str]) -> Text {
  note = note_on(check(problem_of(rows)), rows.size - 1)
  "{note.title}: {note.detail}"
}

test "a note names the slip, and gives the true value in the author's unit" {
  expect last_note(["d = 10.0 cm", "x = d / 3 = 3.3 cm", "A = x^2 = 10.9 cm^2"])
    == "Early rounding: This is what you get with x rounded to 3.3 cm, as step 1 displays it. "
      + "At full precision it’s 11.111 cm²."
  expect last_note(["a = 35°", "s = sin(a) = -0.43"])
    == "Unit not converted: This is what you get with a calculator in radians for a = 35°. "
      + "At full precision it’s 0.5736."
  expect last_note(["d = 2.0 m", "x = 3 d = 0.060 m"])
    == "Power of ten: The digits are right, but it’s 100 times too small. "
      + "At full precision it’s 6.000 m."
}

test "a note on units names both dimensions" {
  expect last_note(["d = 2 m", "t = 1 s", "x = d + t = 3 m"])
    == "Units clash: You can’t add or subtract a length (m) and a time (s)."
  expect last_note(["d = 2 m", "t = 1 s", "v = d / t = 2 m"]).starts_with(
    "Wrong unit: This is written as a length (m), but the working gives a speed (m/s)."
  )
}

test "a summary counts mistakes apart from their consequences" {
  found = summarize(check(problem_of(["d = 2.0 m", "x = 3 d = 7.0 m", "y = 2 x = 14 m", "14 m"])))
  expect found.headline == "1 mistake"
  expect found.detail == "Look at step 1. As a consequence, 2 later results are wrong too."
}

expect summarize(check(problem_of([]))).detail == "Add a step."
expect summarize(check(problem_of(["x = 2 = 2"]))).detail == "Add the printed answer."
expect summarize(check(problem_of(["x = 2 = ", ""]))).detail == "Finish step 1 and the answer."

test "degrees that may be a difference get advice on how to say so" {
  expect last_note(["a = 20 °C", "b = 85 °C", "rise = b - a = 65 °C"]).contains("with Δ")
  expect last_note(["rise = 20 °C", "C = 3.0 J/K", "Q = C rise = 60 J"]).contains("with Δ")
}
