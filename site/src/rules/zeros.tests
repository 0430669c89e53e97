import ./check { check }
import ./correction { apply, corrections_from }
import ./figure { Figure }
import ./formula { Formula }
import ./helpers { book_of, from_rest, outline, problem_of, solved }
import ./sheet { Sheet }
import ./typeset { typeset }
import ./wording { note_on }
import ./problem { Problem }

test "a displayed or printed zero needs no unit if the value is zero" {
  zero = each("0", "0.0", "-0", "0e3")
  expect outline(solved(["F1 = 5.0 N", "F2 = 5.0 N", "F = F1 - F2 = {zero}"])) == "Checked"
}

test "a bare zero for a value that isn't zero is corrected with that value's unit" {
  made = solved(["F1 = 5.0 N", "F2 = 3.0 N", "F = F1 - F2 = 0"])
  expect outline(made)
    == "Needs correction | step 1: Doesn’t follow, use 2.0 N"
      + " | the answer: Consequence of step 1, use 2.0 N"
  var draft = copy made.problem
  apply(edit draft, corrections_from(made.report, 2))
  expect draft.steps[0].shown == "2.0 N" and draft.answers[0].printed == "2.0 N"
  expect check(draft).is_ready()
}

type Newtons = Int where 0 <= it <= 3

test "a bare result is judged as one in its value's unit is" (forces: [Newtons; 4]) {
  judged = ["0", "0 N"].map(zero => outline(Sheet(problem_of([
    "F1 = {forces[0]}.0 N was {forces[1]}.0 N",
    "F2 = {forces[2]}.0 N",
    "F = F1 - F2 = {zero}",
    "P = 2 F = {2 * forces[3]}.0 N",
    "Q = P + F = {zero}",
    zero,
  ]))))
  expect judged[0].replace("use 0 N", "use 0") == judged[1].replace("use 0 N", "use 0")
}

test "a zero with the wrong unit is still wrong" {
  expect outline(solved(["F1 = 5.0 N", "F2 = 5.0 N", "F = F1 - F2 = {each("0 J", "0°", "0 m/m")}"]))
    .starts_with("Needs correction | step 1: Wrong unit, use 0 N")
}

test "a displayed or printed temperature needs its unit, whichever zero it is" {
  (given, drop) = (each("T1 = 20.0 °C", "T1 = 20.0 K", "T1 = 300 K"), "DeltaT = 20.0 K")
  made = solved([given, drop, "T = T1 - DeltaT = 0"])
  expect outline(made).starts_with("Needs correction | step 1: Unit needed")
  expect note_on(made.report, 2).detail.starts_with("T is a temperature, so write its unit")
  expect outline(Sheet(problem_of(["T1 = 20.0 °C", drop, "T = T1 - DeltaT = 0 °C", "0"])))
    == "Needs correction | the answer: Unit needed"
}

test "a difference of temperature may be displayed as a bare zero" {
  expect outline(solved(["T1 = 20.0 °C", "T2 = 20.0 °C", "{each("ΔT", "dT")} = T2 - T1 = 0"]))
    == "Checked"
  expect outline(solved(["T1 = 20.0 °C", "T2 = 25.0 °C", "DeltaT = T2 - T1 = 0"]))
    .starts_with("Needs correction | step 1: Doesn’t follow, use 5.00 K")
}

test "a given zero has the unit that the solution needs, and is printed as it was typed" {
  speed = each("0", "0.0")
  made = Sheet(Problem { ..from_rest(speed: speed), statement: "It starts at 0 m/s." })
  expect outline(made) == "Checked"
  expect made.plain_text("").contains("    x0 = 0\n  Given v0:\n    v0 = {speed}\n")
  expect made.report.entries.last()?.line.figures == 3
}

test "a mistake after a bare zero is corrected, and the givens stay as they were typed" {
  var draft = from_rest(distance: "18.0 m")
  expect outline(Sheet(draft))
    == "Needs correction | step 2: Doesn’t follow, use 9.00 m"
      + " | the answer: Consequence of step 2, use 9.00 m"
  apply(edit draft, corrections_from(check(draft), 5))
  expect draft == from_rest()
}

fn pushed(start: Str) -> Sheet {
  givens = ["m = 2.00 kg", "v0 = 0", "W = 36.0 J", "K0 = 1/2 m v0^2 = {start}"]
  solved(givens[..] + ["K = K0 + W = 36.0 J", "v = sqrt(2 K/m) = 6.00 m/s"])
}

test "a zero's unit may only show in a later step" {
  expect outline(pushed(each("0", "0 J"))) == "Checked"
  expect outline(pushed("0 N")) == "Needs correction | step 1: Wrong unit, use 0 J"
  expect outline(pushed("")) == "Unfinished | step 1: Unfinished, use 0 J"
}

test "a zero whose unit nothing decides is never given one to print" {
  givens = ["m = 2.00 kg", "v0 = 0"]
  expect outline(solved(givens[..] + ["K0 = 1/2 m v0^2 = 0"], statement: "It’s at 30°."))
    == "Checked"
  blank = solved(givens[..] + ["K0 = 1/2 m v0^2 = "])
  expect outline(blank) == "Unfinished | step 1: Unfinished, use 0 | the answer: Unfinished, use 0"
  expect outline(solved(givens[..] + ["K0 = 1/2 m v0^2 = 5.0 J"]))
    .starts_with("Needs correction | step 1: Doesn’t follow, use 0 J")
}

// Returns what the author sees, and expects the same with v0's unit written.
fn as_with_its_unit(steps: [Str]) -> Text {
  seen = ["v0 = 0", "v0 = 0 m/s"].map(
    given => outline(solved([given, "a = 2.00 m/s^2", "t = 3.00 s", "d = 6.00 m"] + steps))
  )
  expect seen[0] == seen[1]
  seen[0]
}

test "a given zero has one unit throughout, so it can't be both a speed and a length" {
  clash = "Needs correction | step #: Units clash | the answer: Waiting on step #"
  expect as_with_its_unit(["v = v0 + a t = 6.00 m/s", "x = v0 + 1/2 a t^2 = 9.00 m"])
    == clash.replace("#", "2")
  expect as_with_its_unit(["x = {each("v0 + v0 t", "v0 + d + t", "d + v0 - a t")} = 6.00 m"])
    == clash.replace("#", "1")
  expect note_on(solved(["z = 0", "d = 2 m", "t = 3 s", "x = z + d + t = 5 m"]).report, 3).detail
    == "You can’t add or subtract a length (m) and a time (s)."
}

test "a slip doesn't give a zero a unit that makes a sound step look wrong" {
  expect as_with_its_unit(["v = v0 + a = 6.00 m/s", "x = v0 t + 1/2 a t^2 = 9.00 m"])
    == "Needs correction | step 1: Units clash"
  expect as_with_its_unit(["v = d / t = 2.00 m", "w = v0 + v = 2.00 m/s"])
    == "Needs correction | step 1: Wrong unit, use 2.00 m/s"
  expect as_with_its_unit(["v = d t = 2.00 m/s", "w = v0 + v = 2.00 m/s"])
    == "Needs correction | step 1: Wrong unit | step 2: Waiting on step 1"
      + " | the answer: Waiting on step 1"
}

test "a bare zero may be a given's present value or its earlier one" {
  for (values, shown) in [("0 was 5.00 m/s", "11.0 m/s"), ("5.00 m/s was 0", "6.00 m/s")] {
    expect outline(solved(["v0 = {values}", "u = 6.00 m/s", "v = v0 + u = {shown}"]))
      .starts_with("Needs correction | step 1: Outdated given")
  }
}

test "a given temperature needs its unit" {
  rest = ["T2 = 20.0 °C", "DeltaT = T2 - T1 = 20.0 K"]
  made = solved(["T1 = 0"] + rest[..])
  expect outline(made)
    == "Needs correction | given T1: Unit needed | step 1: Waiting on given T1"
      + " | the answer: Waiting on given T1"
  expect note_on(made.report, 0).detail.starts_with("T1 is a temperature, so write its unit")
  expect outline(solved(["T1 = 0 °C"] + rest[..])) == "Checked"
}

test "a temperature is found wherever the solution shows it to be one" {
  step = each("P = R T / V = 0 Pa", "P = R T / V = 2270 Pa", "T2 = T = 0 °C", "x = T1 / T = 1.07")
  expect outline(solved(["T = 0", "T1 = 293 K", "R = 8.31 J/K", "V = 1.00 m^3", step]))
    .starts_with("Needs correction | given T: Unit needed | step 1: Waiting on given T")
}

test "a given difference of temperature may be a bare zero" {
  expect outline(solved(["T1 = 20.0 °C", "DeltaT = 0", "T2 = T1 + DeltaT = 20.0 °C"])) == "Checked"
}

test "a zero that needn't be a temperature isn't taken for one" {
  zeros = each(["alpha = 0", "e0 = 0"], ["e0 = 0", "alpha = 0"])
  expect outline(solved(zeros[..] + ["DeltaT = 5.0 K", "e = e0 + alpha DeltaT = 0"])) == "Checked"
}

test "a bare zero is covered by the book's row for the unit that it needs" {
  made = Sheet(from_rest(), book_of(["x0 = 0 cm", "v0 = 1.00 m/s", "v0 = 0 kg"]))
  expect made.plain_text("").contains("    x0 = 0\n    [Book's value.]\n")
  expect outline(made)
    == "Needs correction | given v0: Not the book's value, use 1.00 m/s"
      + " | step 1: Consequence of given v0, use 7.00 m/s"
      + " | step 2: Consequence of given v0, use 12.0 m"
      + " | the answer: Consequence of given v0, use 12.0 m"
}

test "a zero that could have any unit isn't held to a row" {
  book = book_of(["n = 1.33", "n = 2 m", "n = 0 mol"])
  expect outline(solved([each("n = 0 mol", "n = 0"), "x = 2 n = 0"], book: book)) == "Checked"
  expect outline(solved(["n = 0", "x = 2 + n = 2"], book: book))
    .starts_with("Needs correction | given n: Not the book's value, use 1.33")
}

test "each zero in a formula has the unit that it needs there" {
  givens = ["v = 12.0 m/s", "t = 3.00 s", "a = (0 - v)/t = -4.00 m/s^2"]
  made = solved(givens[..] + ["d = (0^2 - v^2)/(2 a) = 18.0 m"])
  expect outline(made) == "Checked"
  expect made.plain_text("").contains("d = (0^2 - v^2)/(2 a) = 18.0 m")
  formula = each("0 + 0.0 t - 1/2 a t^2", "v t^0 t/2 - sqrt(0) cos(0)", "abs(0 - v) t/(2 + 0/t)")
  expect outline(solved(givens[..] + ["d = {formula} = 18.0 m"])) == "Checked"
}

test "a zero in a formula is typeset as it was before it had a unit" {
  formula = "v - 0^2 + t * 0.0 - 0"
  line = solved(["v = 2 m/s", "t = 3 s", "u = {formula} = 2 m/s"]).report.entries[2].line
  expect line.is_right() and line.formula.map(it => typeset(it)) == typeset(Formula.read(formula))
}

test "a zero in a formula doesn't let unlike terms be added, and one with a unit keeps it" {
  formula = each("d + 0 + t", "0 (d + t) + d", "(0 + d) - (0 + t)", "d + 0°", "d + sin(0)")
  expect outline(solved(["d = 2.0 m", "t = 3.0 s", "x = {formula} = 2.0 m"]))
    .starts_with("Needs correction | step 1: Units clash")
}

test "a zero in a formula never stands for a temperature" {
  step = each(
    "DeltaT = T2 - 0 = 293.15 K",
    "DeltaT = T2 - 0 = 20.0 K",
    "T = (T2 + 0)/2 = 10.0 °C",
    "T = 0 + DeltaT1 = 5.0 K",
    "T = 0 = 0 °C",
  )
  made = solved(["T2 = 20.0 °C", "DeltaT1 = 5.0 K", step])
  expect outline(made) == "Needs correction | step 1: Unit needed | the answer: Waiting on step 1"
  expect note_on(made.report, 2).detail.contains("make it a given with its unit")
}

test "a zero in a formula is a difference if every symbol in its step is one" {
  givens = ["T1 = 20.0 °C", "DeltaT1 = 5.0 K"]
  expect outline(solved(givens[..] + ["DeltaT = 0 = 0", "T2 = T1 + DeltaT = 20.0 °C"])) == "Checked"
  expect outline(solved(givens[..] + ["DeltaT2 = 0 - DeltaT1 = -5.0 K"])) == "Checked"
  expect outline(solved(givens[..] + ["x = 0 T1 + 0 = 0"])) == "Checked"
}

test "a wrong zero isn't blamed for a later result that it doesn't give" {
  rows: List<Text> = [
    "x1 = 5.0 mm",
    "x2 = 3.0 mm",
    "L = 20.0 mm",
    "d = x1 - x2 = {each("0", "0 m", "0 mm")}",
  ]
  judged = ["220 mm", "20.0 mm"].map(y => solved(rows + ["y = L + d = {y}"]))
  expect judged[0].outcome.headline == "2 mistakes"
  expect outline(judged[0])
    .contains("step 2: Power of ten, use 22 mm | the answer: Consequence of step 2")
  expect judged[1].outcome.headline == "1 mistake"
  expect outline(judged[1])
    .contains("step 2: Consequence of step 1, use 22.0 mm | the answer: Consequence of step 1")
}

// Each zero, the unit of the lines around it, and what it comes to in that unit.
const wrong_zeros: List<(Text, Text, Int)> = [
  ("0", "mm", 0), ("0.0", "μC", 0), ("0 km", "m", 0), ("0 m", "mm", 0), ("-0.00 h", "s", 0),
  ("0e3 J", "J", 0), ("0 K", "K", 0), ("0 °C", "K", 27315), ("0%", "", 0), ("0 kg", "mm", 0),
]

type Hundredths = Int where -60 <= it <= 60

test "a result is only the consequence of a wrong zero if exactly zero gives it" (
  pick: u8,
  error: Hundredths,
) {
  (zero, unit, worth) = wrong_zeros[Int(pick) % wrong_zeros.size]
  result = Figure { digits: 2000 + worth + error, place: -2 }
  rows: List<Text> = [
    "a = 7.00 {unit}",
    "Δb = 20.00 {unit}",
    "x = a = {zero}",
    "y = Δb + x = {result.text()} {unit}",
  ]
  verdict = solved(rows).report.entries[3].verdict
  expect if error == 0 { verdict == :consequence([2]) } else { verdict is :mistake(_) }
}
