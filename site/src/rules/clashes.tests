import ./helpers { outline, solved }
import ./wording { note_on }

test "a clash says which zero it comes from, and which line decided that zero's unit" {
  givens = ["v0 = 0", "a = 2.00 m/s^2", "t = 3.00 s"]
  made = solved(givens[..] + ["x = v0 + 1/2 a t^2 = 9.00 m", "v = v0 + a t = 6.00 m/s"])
  expect outline(made) == "Needs correction | step 2: Units clash | the answer: Waiting on step 2"
  expect note_on(made.report, 4).detail
    == "You can’t add or subtract a length (m) and a speed (m/s)."
      + " Having no unit, v0 was taken for a length (m) because of step 1."
  expect outline(solved(givens[..] + ["x = v0 t + 1/2 a t^2 = 9.00 m", "v = v0 + a t = 6.00 m/s"]))
    == "Checked"
}

test "a wrong unit names its zero too, and keeps its button" {
  givens = ["v0 = 0", "a = 2.00 m/s^2", "t = 3.00 s"]
  made = solved(givens[..] + ["v = v0 + a t = 6.00 m/s", "x = v0 = 0 m"])
  expect outline(made)
    == "Needs correction | step 2: Wrong unit, use 0 m/s"
      + " | the answer: Consequence of step 2, use 0 m/s"
  expect note_on(made.report, 4).detail
    == "This is written as a length (m), but the working gives a speed (m/s)."
      + " Having no unit, v0 was taken for a speed (m/s) because of step 1."
      + " At full precision it’s 0 m/s."
}

// Each of these makes z a length. The zero o has nothing to do with it.
const deciding: List<Text> = [
  "z + d = 2.0 m", "d - z + o t = 2.0 m", "z/t + u = 3.0 m/s", "sqrt(z^2 + d^2) = 2.0 m",
  "cos(z/d) = 1.0", "2 z = 0 m",
]

// Each of these needs "#" to be something else.
const clashing: List<Text> = [
  "# + u = 3.0 m/s", "u - 2 # = 3.0 m/s", "(0 + #) t + d = 2.0 m", "abs(#)/d + t = 4.0 s",
  "sin(#) = 0", "2^# = 1.0",
]

// Returns the sentences of a step's remark that are about zeros.
fn on_zeros(steps: [Text], step: Size) -> List<Text> {
  rows: List<Text> = ["o = 0", "z = 0", "d = 2.0 m", "u = 3.0 m/s", "t = 4.0 s"] + steps
  made = solved(rows)
  expect made.report.entries[4 + step].verdict is :mistake(_)
  note_on(made.report, 4 + step).detail
    .split_text("Having no unit, ")
    .list()[1..]
    .map(it => it.cut('.').0 + ".")
}

test "any clash that a zero's unit causes is traced to it, however it reaches the step" {
  // A displayed unit counts for less than a formula, so the last can only be met with another.
  (first, second) = (each(0..deciding.size), each(0..=clashing.size))
  if first == deciding.size - 1 and second < clashing.size { return }

  before: List<Text> = each([], ["p = 2 d = 4.0 m"], ["p = o + u = 3.0 m/s"])
  clash = (clashing.get(second) else "# = 0 kg").replace("#", each("z", "w"))
  steps = before + ["w = 3 z = 0", "x = {deciding[first]}", "y = {clash}"]
  expect on_zeros(steps, steps.size)
    == ["z was taken for a length (m) because of step {before.size + 2}."]
}

test "a clash that no zero's unit causes doesn't mention one" {
  clash = each("x + t", "d + t + z", "z + d + t", "z + z t", "d + 0 + t", "sin(x)", "x")
  expect on_zeros(["x = z + d = 2.0 m", "y = {clash} = 2.0 s"], 2).is_empty()
}

test "a later line may have decided the unit, and each zero in a clash is named" {
  expect on_zeros(["v = z + u = 3.0 m", "x = z + d = 2.0 m"], 1)
    == ["z was taken for a length (m) because of step 2."]
  expect on_zeros(["x = z + d = 2.0 m", "v = o + u = 3.0 m/s", "y = z + o = 0"], 3) == [
    "o was taken for a speed (m/s) because of step 2.",
    "z was taken for a length (m) because of step 1.",
  ]
}

test "a zero in a formula is named by its step, and a unit may be decided through another zero" {
  expect on_zeros(["w = 0 = 0", "x = w + d = 2.0 m", "y = w + u = 3.0 m/s"], 3)
    == ["a zero in step 1 was taken for a length (m) because of step 2."]
  expect on_zeros(["w = z + o t = 0", "v = o + u = 3.0 m/s", "y = z + t = 4.0 s"], 3)
    == ["z was taken for a length (m) because of step 2."]
}

test "a clash is still traced below a zero that the choice of units never reached" {
  // The choice gives up at x's exponent, which is too fine to keep, and so never sees the 0.
  steps: List<Text> = ["x = z + 2 = 2", "y = (x^0.00001)^0.00001 + 0 = 1.0", "w = z = 0 m"]
  expect on_zeros(steps, 3) == ["z was taken for a pure number because of step 1."]
}
