import ./check { check }
import ./correction { apply, corrections_from }
import ./helpers { outline, problem_of, solved }
import ./sheet { Sheet }
import ./wording { note_on }

test "a displayed or printed zero needs no unit if the value is zero" {
  zero = each("0", "0.0", "-0", "0e3")
  expect outline(solved(["F1 = 5.0 N", "F2 = 5.0 N", "F = F1 - F2 = {zero}"])) == "Checked"
}

test "a bare zero for a value that isn't zero is corrected with that value's unit" {
  made = solved(["F1 = 5.0 N", "F2 = 3.0 N", "F = F1 - F2 = 0"])
  expect outline(made)
    == "Needs correction | step 1: Doesn’t follow, use 2.0 N"
      + " | the answer: Consequence of step 1, use 2.0 N"
  var draft = copy made.problem
  apply(edit draft, corrections_from(made.report, 2))
  expect draft.steps[0].shown == "2.0 N" and draft.answers[0].printed == "2.0 N"
  expect check(draft).is_ready()
}

type Newtons = Int where 0 <= it <= 3

test "a bare result is judged as one in its value's unit is" (forces: [Newtons; 4]) {
  judged = ["0", "0 N"].map(zero => outline(Sheet(problem_of([
    "F1 = {forces[0]}.0 N was {forces[1]}.0 N",
    "F2 = {forces[2]}.0 N",
    "F = F1 - F2 = {zero}",
    "P = 2 F = {2 * forces[3]}.0 N",
    "Q = P + F = {zero}",
    zero,
  ]))))
  expect judged[0].replace("use 0 N", "use 0") == judged[1].replace("use 0 N", "use 0")
}

test "a zero with the wrong unit is still wrong" {
  expect outline(solved(["F1 = 5.0 N", "F2 = 5.0 N", "F = F1 - F2 = {each("0 J", "0°", "0 m/m")}"]))
    .starts_with("Needs correction | step 1: Wrong unit, use 0 N")
}

test "a displayed or printed temperature needs its unit, whichever zero it is" {
  (given, drop) = (each("T1 = 20.0 °C", "T1 = 20.0 K", "T1 = 300 K"), "DeltaT = 20.0 K")
  made = solved([given, drop, "T = T1 - DeltaT = 0"])
  expect outline(made).starts_with("Needs correction | step 1: Unit needed")
  expect note_on(made.report, 2).detail.starts_with("T is a temperature, so write its unit")
  expect outline(Sheet(problem_of(["T1 = 20.0 °C", drop, "T = T1 - DeltaT = 0 °C", "0"])))
    == "Needs correction | the answer: Unit needed"
}

test "a difference of temperature may be displayed as a bare zero" {
  expect outline(solved(["T1 = 20.0 °C", "T2 = 20.0 °C", "{each("ΔT", "dT")} = T2 - T1 = 0"]))
    == "Checked"
  expect outline(solved(["T1 = 20.0 °C", "T2 = 25.0 °C", "DeltaT = T2 - T1 = 0"]))
    .starts_with("Needs correction | step 1: Doesn’t follow, use 5.00 K")
}
