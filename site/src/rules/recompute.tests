import ./helpers { outline, problem_of, solved }

fn last_line(rows: [Str]) -> Line { recompute(problem_of(rows)).last() else panic("no lines") }

test "a step is worked out from the givens, and not from what's displayed above it" {
  answer = last_line(["d = 10.0 m", "x = d / 3 = 3.3 m", "y = 3 x = 9.9 m", "1000 cm"])
  expect answer.exact?.value == 10.0 and answer.is_right()
}

test "a result has the figures of its least precise given, and a count has no limit" {
  expect last_line(["a = 1.234 m", "b = 1.20 m", "c = 1 m", "n = 2", "x = n (a + b) = "]).figures
    == 3
}

test "final zeros are significant as far as the givens are" {
  expect last_line(["a = 35 m", "A = a^2 = 1200 m^2"]).is_right()
  expect not last_line(["a = 35.0 m", "A = a^2 = 1200 m^2"]).is_right()
  expect not last_line(["a = 8 m", "b = 3 a = 20 m"]).is_right()
}

test "final zeros count to three figures when every given is exact" {
  expect last_line(["n = 1234", "x = n = 1230"]).is_right()
  expect not last_line(["n = 1234", "x = n = 1200"]).is_right()
}

test "starting from rest doesn't limit the figures" {
  givens = [each("v0 = 0 m/s", "v0 = 0.0 m/s"), "a = 2.00 m/s^2", "t = 62.0 s"]
  expect outline(solved(givens[..] + ["v = v0 + a t = 124 m/s"])) == "Checked"
  expect outline(solved(givens[..] + ["v = v0 + a t = 120 m/s"]))
    == "Needs correction | step 1: Doesn’t follow, use 124 m/s"
      + " | the answer: Consequence of step 1, use 124 m/s"
}

test "starting from 0 °C doesn't limit the figures" {
  givens = ["T1 = 0 °C", "T2 = 62.4 °C", "m = 2.00 kg", "c = 4186 J/(kg K)"]
  expect outline(solved(givens[..] + ["Q = m c (T2 - T1) = 522 kJ"])) == "Checked"
}

test "adding a given of zero changes no verdict, query or correction" (tenths: u16) {
  zero = each("0 m", "0.0 km", "-0.000 ft", "0e3 m", "00 m")
  given = "d = {1 + Int(tenths)}e-1 m"

  // The first result has lost a digit, and the second has a final zero that may be significant.
  (first, second) = ("{tenths / 10} m", "y = x = {tenths / 100}0 m")
  expect outline(solved(["z = {zero}", given, "x = d + z = {first}", second]))
    == outline(solved([given, "x = d = {first}", second]))
}

test "a whole number with no unit is exact, however it's spelled" {
  count = each("12000", "12 000", "12\u{2009}000", "+12000", "-2", "−2", "– 2", "200\u{a0}")
  expect last_line(["n = {count}", "x = n = "]).figures is none
}

test "a number with a point, a power of ten or a unit isn't a count" {
  value = each("12.", "1.2", "1.2e3", "12 × 10³", "12 rev", "12%", "12 m/m")
  expect last_line(["n = {value}", "x = n = "]).figures == 2
}

test "a count with a gap in its digits doesn't cost a result its figures" {
  expect outline(solved(["N = 12 000", "a = 1.234 m", "x = N a = 15000 m"]))
    .starts_with("Needs correction | step 1: Doesn’t follow, use 1.481 × 10⁴ m")
}

test "only a written zero is exact" {
  expect last_line(["T0 = 0.0 °F", "T = T0 = "]).figures is none
  expect last_line(["T0 = -273.15 °C", "T = T0 = "]).figures == 5
  expect last_line(["d = 2.0 m", "z = d - d = 0 m", "x = 2 z = "]).figures == 2
}

test "a change of temperature isn't shifted to kelvins" {
  expect last_line(["T1 = 20 °C", "T2 = 85 °C", "DeltaT = T2 - T1 = 65 °C", "65 °C"]).is_right()
}

test "an answer can report any step, and notices when that has gone" {
  var draft = problem_of(["d = 2.0 m", "x = 2 d = 4.0 m", "y = 3 d = 6.0 m", "4.0 m"])
  expect not recompute(draft)[3].is_right()
  draft.answers[0].step = draft.steps[0].id
  expect recompute(draft)[3].is_right()
  _ = draft.steps.remove(0)
  expect recompute(draft)[2].trouble == :blank(:formula)
}

expect last_line(["d = "]).trouble == :blank(:value)
expect last_line(["d = 2 m", "d = 3 m"]).trouble is some(:unreadable(:symbol, _))
expect last_line(["x = 2 x = 4 m"]).trouble is some(:unreadable(:formula, _))
expect last_line(["x = 2 q = 4 m", "y = 3 q = 6 m"]).trouble == :blocked
expect last_line(["d = 2 parsnips", "x = 2 d = 4 m"]).trouble == :blocked
expect last_line(["d = 2 m", "t = 1 s", "x = d + t = 3 m"]).trouble is some(:fault(:unlike(_, _)))

test "a whole number is printed as its author wrote it" {
  expect last_line(["m = 1200 kg"]).shown?.text() == "1200 kg"
}
