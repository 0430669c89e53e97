import ./correction { corrections_from }
import ./helpers { outline, solved }
import ./sheet { Sheet }
import ./wording { note_on }

const advice: List<Text> = [
  "The page converts between °C, °F and K itself, as in T = T_C.",
  "For a difference of temperature, start the symbol with Δ or Delta.",
]

// How many times the line's remark gives each sentence of the advice.
fn advice_at(sheet: Sheet, at: Size) -> List<Int> {
  detail = note_on(sheet.report, at).detail
  advice.map(sentence => detail.split_text(sentence).list().size - 1)
}

fn offered(sheet: Sheet, at: Size) -> List<Text> {
  corrections_from(sheet.report, at).map(correction => correction.text)
}

test "a difference of temperatures with no Δ gets advice, and no button" {
  sheet = solved(["T1 = 20 °C", "T2 = 85 °C", "rise = T2 - T1 = 65 °C"])
  expect outline(sheet)
    == "Needs correction | step 1: Unit not converted | the answer: Consequence of step 1"
  expect advice_at(sheet, 2) == [1, 1] and advice_at(sheet, 3) == [0, 0]
  expect outline(solved(["T1 = 20 °C", "T2 = 85 °C", "DeltaT = T2 - T1 = 65 °C"])) == "Checked"
}

test "a conversion by hand that isn't refused gets advice, and no button" {
  sheet = each(
    solved(["T_F = 68.0 °F", "T0 = 32 °F", "T_C = 5/9 (T_F - T0) = 20.0 °C"]),
    solved(["T_C = 27.0 °C", "DeltaT = 5.0 K", "T0 = 273.15 K", "T = T_C + DeltaT + T0 = 305 K"]),
  )
  step = sheet.positions_of(:step)[0]
  expect sheet.report.entries[step].verdict is :mistake(_) and advice_at(sheet, step) == [1, 1]
  expect sheet.report.positions().all(at => offered(sheet, at).is_empty())
}

test "a temperature that's only a little out keeps its button" {
  sheet = solved(["T1 = 20.0 °C", "DeltaT = 10.0 °C", "T2 = T1 + DeltaT = 31.0 °C"])
  expect offered(sheet, 2) == ["30.0 °C", "30.0 °C"] and advice_at(sheet, 2) == [0, 0]
}

test "a temperature with no °C or °F in sight keeps its button" {
  sheet = solved(["T1 = 315 K", "T2 = 2 T1 = 945 K"])
  expect offered(sheet, 1) == ["630 K", "630 K"] and advice_at(sheet, 1) == [0, 0]
}

test "an earlier mistake's button leaves out a consequence that a line in doubt feeds" {
  sheet = solved([
    "T1 = 20.0 °C",
    "T2 = 85.0 °C",
    "m = 2.00 kg",
    "c = 500 J/(kg K)",
    "C = m c = 1100 J/K",
    "D = 2 C = 2200 J/K",
    "rise = T2 - T1 = 65.0 °C",
    "Q = C rise = 372 kJ",
  ])
  expect sheet.report.entries[7].verdict == :consequence([4, 6])
  expect offered(sheet, 4) == ["1.0 × 10³ J/K", "2.0 × 10³ J/K"]
}
