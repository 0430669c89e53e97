import ./helpers { outline, solved }
import ./wording { note_on }

const refused = "Needs correction | step 1: Converted by hand | the answer: Waiting on step 1"

test "adding 273 to a temperature in °C is refused, whatever is displayed" {
  step = each(
    "T = T_C + T0 = 300 K",
    "T = T_C + T0 = 573 K",
    "T = T_C + 273 = 300 K",
    "T = T_C + 273.15 = 300 K",
    "x = 2 (T0 + T_C) = 600 K",
  )
  sheet = solved(["T_C = 27.0 °C", "T0 = 273.15 K", step])
  expect outline(sheet) == refused
  expect note_on(sheet.report, 2).detail
    == "The page converts between °C and K itself, so the 273 should be left out, as in T = T_C."
}

test "taking 273 off to get °C is refused, unless the result is a difference" {
  givens = ["T = 300.0 K", "T0 = 273 K"]
  expect outline(solved(givens + ["T_C = T - T0 = 27.0 °C"])) == refused
  expect outline(solved(givens + ["DeltaT = T - T0 = 27.0 °C"])) == "Checked"
}

expect outline(solved(["T_C = 27.0 °C", "T0 = 273.15 K", "T = T_C = 300 K"])) == "Checked"
expect outline(solved(["T1 = 20.0 °C", "DeltaT = 273 K", "T2 = T1 + DeltaT = 293 °C"])) == "Checked"
