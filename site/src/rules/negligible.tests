// These try formulas that have a part below 10⁻²⁰⁰.
import ./helpers { outline, solved }

fn capacitor(step: Str) -> Text {
  outline(solved(["V0 = 12.0 V", "V1 = 5.00 V", "R = 100 ohm", "C = 10.0 uF", "t = 1.00 s", step]))
}

test "a capacitor's voltage is checked after a thousand time constants" {
  expect capacitor("V = V0 (1 - exp(-t/(R C))) = 12.0 V") == "Checked"
  expect capacitor("V = V1 + V0 exp(-t/(R C)) = 5.00 V") == "Checked"
  expect capacitor("V = V0 (1 - exp(-t/(R C))) = 11.9 V")
    == "Needs correction"
      + " | step 1: Misrounded, use 12.0 V | the answer: Consequence of step 1, use 12.0 V"
}

test "a tiny part isn't dropped where it's all that's left, or where it grows back" {
  (step, title) = each(
    ("x = exp(-a) = 0", "No value"),
    ("x = 1 - exp(-a) - 1 = 0", "Terms nearly cancel"),
    ("x = 1 + exp(-a) exp(a/2) exp(a/2) = 1.00", "No value"),
  )
  expect outline(solved(["a = 800", step]))
    == "Needs correction | step 1: {title} | the answer: Waiting on step 1"
}
