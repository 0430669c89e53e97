import ./correction { apply, corrections_from }
import ./helpers { offered, outline, problem_of, solved }
import ./sheet { Sheet }
import ./wording { note_on }

const advice: List<Text> = [
  "The page converts between °C, °F and K itself, as in T = T_C.",
  "For a difference of temperature, start the symbol with Δ or Delta.",
]

// How many times the line's remark gives each sentence of the advice.
fn advice_at(sheet: Sheet, at: Size) -> List<Int> {
  detail = note_on(sheet.report, at).detail
  advice.map(sentence => detail.split_text(sentence).list().size - 1)
}

test "a difference of temperatures with no Δ gets advice, and no button" {
  sheet = solved(["T1 = 20 °C", "T2 = 85 °C", "rise = T2 - T1 = 65 °C"])
  expect outline(sheet)
    == "Needs correction | step 1: Unit not converted | the answer: Consequence of step 1"
  expect advice_at(sheet, 2) == [1, 1] and advice_at(sheet, 3) == [0, 0]
  expect outline(solved(["T1 = 20 °C", "T2 = 85 °C", "DeltaT = T2 - T1 = 65 °C"])) == "Checked"
}

test "a conversion by hand that isn't refused gets advice, and no button" {
  sheet = each(
    solved(["T_F = 68.0 °F", "T0 = 32 °F", "T_C = 5/9 (T_F - T0) = 20.0 °C"]),
    solved(["T_C = 27.0 °C", "DeltaT = 5.0 K", "T0 = 273.15 K", "T = T_C + DeltaT + T0 = 305 K"]),
  )
  step = sheet.positions_of(:step)[0]
  expect sheet.report.entries[step].verdict is :mistake(_) and advice_at(sheet, step) == [1, 1]
  expect sheet.report.positions().all(at => offered(sheet.report, at).is_empty())
}

test "a temperature that's only a little out keeps its button" {
  sheet = solved(["T1 = 20.0 °C", "DeltaT = 10.0 °C", "T2 = T1 + DeltaT = 31.0 °C"])
  expect offered(sheet.report, 2) == ["30.0 °C", "30.0 °C"] and advice_at(sheet, 2) == [0, 0]
}

test "a temperature with no °C or °F in sight keeps its button" {
  sheet = solved(["T1 = 315 K", "T2 = 2 T1 = 945 K"])
  expect offered(sheet.report, 1) == ["630 K", "630 K"] and advice_at(sheet, 1) == [0, 0]
}

test "an earlier mistake's button leaves out a consequence that a line in doubt feeds" {
  sheet = solved([
    "T1 = 20.0 °C",
    "T2 = 85.0 °C",
    "m = 2.00 kg",
    "c = 500 J/(kg K)",
    "C = m c = 1100 J/K",
    "D = 2 C = 2200 J/K",
    "rise = T2 - T1 = 65.0 °C",
    "Q = C rise = 372 kJ",
  ])
  expect sheet.report.entries[7].verdict == :consequence([4, 6])
  expect offered(sheet.report, 4) == ["1.0 × 10³ J/K", "2.0 × 10³ J/K"]
}

test "a line in doubt gets the advice even if its terms nearly cancel" {
  sheet =
    solved(["a = 1.00000000015e19 °C", "b = 1e19 °C", "c = 5e4 K", "T = a - b + c = 1.5000e9 K"])
  expect note_on(sheet.report, 3).title == "Terms nearly cancel"
  expect advice_at(sheet, 3) == [1, 1] and offered(sheet.report, 3).is_empty()
}

// A twentieth of a kelvin is `step` hundredths of a degree, and 0 °C is `ice` hundredths.
table Scale  | unit: Str | step: Int | ice: Int {
  celsius    | "°C"      | 5         | 0
  fahrenheit | "°F"      | 9         | 3200
  kelvin     | "K"       | 5         | 27315
}

type Twentieths = Int where -2500 <= it <= 2500

fn written(twentieths: Int, scale: Scale) -> Text {
  "{twentieths * scale.step + scale.ice}e-2 {scale.unit}"
}

test "a wrong temperature has advice for a button just when it's over 100 K out, near °C or °F" (
  truth: Twentieths,
  drawn_gap: Twentieths,
  scales: [Scale; 3],
) {
  gap = each(drawn_gap, 2000, -2000, 2001, -2001)
  is_in_answer = each(false, true)
  if gap == 0 { return }

  // The line that's wrong is the last, and the one above it is right.
  (right, wrong) = (written(truth, scales[1]), written(truth + gap, scales[2]))
  rows: List<Text> = [
    "T0 = {written(truth, scales[0])}",
    "T1 = T0 = {right}",
    if is_in_answer { wrong } else { "T2 = T1 = {wrong}" },
  ]
  sheet = Sheet(problem_of(rows))
  expect sheet.report.entries[2].verdict is :mistake(_)

  is_in_doubt = gap.abs() > 2000 and (scales[1] != :kelvin or scales[2] != :kelvin)
  expect offered(sheet.report, 2).is_empty() == is_in_doubt
  expect (advice_at(sheet, 2) == [1, 1]) == is_in_doubt
}

test "a line that's far out keeps its button if it's a difference, or isn't a temperature" {
  row = each(
    "DeltaT = T2 - T1 = 650 °C",
    "dT = T2 - T1 = 650 K",
    "Q = C (T2 - T1) = 650 J",
    "x = T2 - T1 = 65 m",
    "Q = C (T2 - T1) = 130 °C",
    "T3 = T_K + DeltaT1 = 650 K",
  )
  sheet = solved(["T1 = 20 °C", "T2 = 85 °C", "C = 2.0 J/K", "T_K = 310 K", "DeltaT1 = 10 °C", row])
  expect offered(sheet.report, 5).size > 0 and advice_at(sheet, 5)[0] == 0
}

type Display = right | blank | a_little_out | far_out

// The mean of two earlier lines, which are all truly 20.0 °C.
type Mean { first: u8, second: u8, display: Display }
type Means = List<Mean> where it.size <= 6

table shown_as(display: Display) -> Str {
  :right        => "20.0 °C"
  :blank        => ""
  :a_little_out => "24.0 °C"
  :far_out      => "293 °C"
}

test "buttons mend every wrong line but those in doubt and those that they feed" (means: Means) {
  var rows: List<Text> = ["T0 = 20.0 °C"], inputs = List<(Int, Int)>()
  for mean in means {
    (first, second) = (Int(mean.first) % rows.size, Int(mean.second) % rows.size)
    inputs.push((first, second))
    rows.push("T{rows.size} = (T{first} + T{second}) / 2 = {shown_as(mean.display)}")
  }

  sheet = Sheet(problem_of(rows))
  var is_spared: List<Bool> = [false]
  for index, (first, second) in inputs {
    is_in_doubt =
      means[index].display == :far_out and sheet.report.entries[index + 1].verdict is :mistake(_)
    is_spared.push(is_in_doubt or is_spared[first] or is_spared[second])
  }

  var mended = sheet.problem
  for at in sheet.report.positions() { apply(edit mended, corrections_from(sheet.report, at)) }
  for index, step in mended.steps {
    display = means[index].display
    corrected = if display == :blank { "293 K" } else { "20.0 °C" }
    expect step.shown == if is_spared[index + 1] { shown_as(display) } else { corrected }
  }
}
