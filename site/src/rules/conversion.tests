import ./figure { Figure }
import ./helpers { book_of, outline, solved }
import ./wording { note_on }

const refused = "Needs correction | step 1: Converted by hand | the answer: Waiting on step 1"

test "adding 273 to a temperature in °C is refused, whatever is displayed" {
  step = each(
    "T = T_C + T0 = 300 K",
    "T = T_C + T0 = 573 K",
    "T = T_C + 273 = 300 K",
    "T = T_C + 273.15 = 300 K",
    "x = 2 (T0 + T_C) = 600 K",
  )
  sheet = solved(["T_C = 27.0 °C", "T0 = 273.15 K", step])
  expect outline(sheet) == refused
  expect note_on(sheet.report, 2).detail
    == "The page converts between °C and K itself, so the 273 should be left out, as in T = T_C."
}

test "taking 273 off to get °C is refused, unless the result is a difference" {
  givens = ["T = 300.0 K", "T0 = 273 K"]
  expect outline(solved(givens[..] + ["T_C = T - T0 = 27.0 °C"])) == refused
  expect outline(solved(givens[..] + ["DeltaT = T - T0 = 27.0 °C"])) == "Checked"
}

expect outline(solved(["T_C = 27.0 °C", "T0 = 273.15 K", "T = T_C = 300 K"])) == "Checked"
expect outline(solved(["T1 = 20.0 °C", "DeltaT = 273 K", "T2 = T1 + DeltaT = 293 °C"])) == "Checked"

test "a conversion is a mistake of its own, whatever is wrong above it" {
  expect outline(solved(["T1 = 300 K", "T_C = T1 = 35 °C", "T = T_C + 273 = 308 K"]))
    .ends_with("step 2: Converted by hand | the answer: Waiting on step 2")
  expect outline(solved(["T1 = ", "T_C = T1 = 27 °C", "T = T_C + 273 = 300 K"]))
    .ends_with("step 2: Converted by hand | the answer: Waiting on step 2")
}

test "an unknown symbol isn't taken for the step in °C that first used it" {
  expect outline(solved(["T_C = 2 q = 27 °C", "T = q + 273 = 300 K"]))
    .contains("step 2: Waiting on step 1")
}

expect outline(solved(["T = 300.0 K", "T0 = 273 [K]", "T_C = T - T0 = 27.0 (°C)"])) == refused

type Meaning = celsius | offset | neither

// Some terms are a temperature in °C or the offset, and the rest only look like one. A bare number
// has no `kelvins`.
table Term        | text: Str | meaning: Meaning | kelvins: F64? {
  celsius         | "T_C"     | :celsius         | 300.15
  spelled_out     | "T_d"     | :celsius         | 546.15
  celsius_step    | "T_s"     | :celsius         | 310.0
  offset          | "T0"      | :offset          | 273.15
  short_offset    | "T1"      | :offset          | 273.0
  bare            | "273"     | :offset          | none
  bare_in_full    | "273.150" | :offset          | none
  other_bare      | "274"     | :neither         | none
  absolute        | "T_K"     | :neither         | 310.0
  near_offset     | "T2"      | :neither         | 273.16
  offset_step     | "T3"      | :neither         | 273.0
  fahrenheit      | "T_F"     | :neither         | 283.15
  rise            | "DeltaT"  | :neither         | 5.0
  rise_of_273     | "dT"      | :neither         | 273.0
  celsius_degrees | "D"       | :neither         | 273.0
  doubled         | "2 T_C"   | :neither         | 600.3
  halved          | "T0 / 2"  | :neither         | 136.575
}

const rows_above: List<Text> = [
  "T_C = 27.0 °C", "T_d = 273 degC", "T0 = 273.15 K", "T1 = 2.730e2 K", "T_K = 310 K",
  "T2 = 273.16 K", "T_F = 50 °F", "DeltaT = 5.0 °C", "dT = 273 K", "D = 273 C°",
  "T_s = T_K = 36.85 °C", "T3 = T1 = 273 K",
]

// A formula with the sum in place of "#" comes to `factor` times the sum.
table Setting    | text: Str                | factor: F64 {
  alone          | "#"                      | 1.0
  multiplied     | "2 (#)"                  | 2.0
  below_the_line | "T_K^2 / (T_K^2 / -(#))" | -1.0
  in_a_call      | "cbrt((#)^3)"            | 1.0
}

type Terms = List<(Bool, Term)> where 2 <= it.size <= 4

test "a sum is refused just when it converts by hand, and otherwise adds up in kelvins" (
  terms: Terms,
  setting: Setting,
) {
  (symbol, shown) =
    each(("x", "27 °C"), ("x", "573 K"), ("x", "81 °F"), ("x", ""), ("Deltax", "27 °C"))
  var sum = "", total = 0.0, is_conversion = false
  for at, (is_added, term) in terms {
    sum += (if not is_added { " - " } else if at > 0 { " + " } else { "" }) + term.text
    total += (if is_added { 1.0 } else { -1.0 }) * (term.kelvins else 0.0)
    if at > 0 and is_added and terms[at - 1].0 {
      sides = (terms[at - 1].1.meaning, term.meaning)
      is_conversion = is_conversion or sides is (:celsius, :offset) | (:offset, :celsius)
    }
  }

  if terms is [(true, first), (false, second)] and setting == :alone {
    is_symbol = first.kelvins is not none and not first.text.has(' ')
    is_conversion = is_symbol and second.meaning == :offset and (symbol, shown) == ("x", "27 °C")
  }

  step = "{symbol} = {setting.text.replace("#", sum)} = {shown}"
  sheet = solved(rows_above + [step])
  line = sheet.report.entries[rows_above.size].line
  expect outline(sheet).contains("Converted by hand") == is_conversion
  if is_conversion {
    expect line.exact is none
      and outline(sheet).contains("step 3: Converted by hand | the answer: Waiting on step 3")
  } else if terms.all(((_, term)) => term.kelvins is not none) and total.abs() > 1e-6 {
    expect line.exact is some(exact) and (exact.value - setting.factor * total).abs() < 1e-6
  }
}

test "a speed that's converted by hand is refused, and nothing is offered in its place" {
  givens = ["v = 72 km/h", "t = 5.0 s"]
  sheet = solved(givens[..] + ["u = v/3.6 = 20 m/s", "d = u t = 100 m"])
  expect outline(sheet)
    == "Needs correction | step 1: Converted by hand | step 2: Waiting on step 1"
      + " | the answer: Waiting on step 1"
  expect note_on(sheet.report, 2).detail.contains("The page converts units itself")
    and note_on(sheet.report, 2).detail.contains("as in u = v")
  expect outline(solved(givens[..] + ["u = v = 20 m/s", "d = u t = 100 m"])) == "Checked"
}

test "so is a time or an angle" {
  expect outline(solved(["t = 2.0 min", "t_s = 60 t = 120 s"])) == refused
  rows = ["x = 4.00 m", "y = 3.00 m", "φ = atan(y/x) = 0.644", "θ = φ * 180/π = 36.9°"]
  expect outline(solved(rows)) == refused.replace("step 1", "step 2")
}

test "the 273 and a factor are two mistakes, each with a remark of its own" {
  (givens, rate) = (["T_C = 27.0 °C", "t = 2.0 min"], "r = T/t_s = 2.5 K/s")
  sheet = solved(givens[..] + ["T = T_C + 273 = 300 K", "t_s = 60 t = 120 s", rate])
  expect outline(sheet)
    == "Needs correction | step 1: Converted by hand | step 2: Converted by hand"
      + " | step 3: Waiting on step 1 and step 2 | the answer: Waiting on step 1 and step 2"
  expect note_on(sheet.report, 2).detail.contains("the 273 should be left out")
  expect note_on(sheet.report, 3).detail.contains("the factor should be left out")
  expect outline(solved(givens[..] + ["T = T_C = 300 K", "t_s = t = 120 s", rate])) == "Checked"
}

test "a step that scales for a reason of its own isn't refused" {
  expect outline(solved(["d = 20.0 cm", "r = d/2 = 10.0 m"]))
    .starts_with("Needs correction | step 1: Unit not converted, use 0.100 m")
  expect outline(solved(["N = 5.00 rev", "θ = 2 π N = 31.4 rad"])) == "Checked"
  expect outline(solved(["d = 2.0 cm", "L = 10 d = 200 mm"])) == "Checked"
}

test "a factor that's exactly 1% out is refused, and so is one with any wrong result" {
  step = each("x = 60.6 t = 121 s", "x = 59.4 t = 119 s", "x = 60 t = 999 s", "x = 60 t = 0")
  expect outline(solved(["t = 2.0 min", step])) == refused
}

test "revolutions and differences of temperature are converted by hand too" {
  rows = each(
    ["f = 120 rpm", "f2 = f/60 = 2.0 Hz"],
    ["n = 120 rpm", "ω = 2 π n/60 = 12.6 rad/s"],
    ["N = 5.00 rev", "θ = 360 N = 1800°"],
    ["ΔT = 10.0 °C", "ΔT_F = 9/5 ΔT = 18.0 °F"],
  )
  expect outline(solved(rows)) == refused
}

test "no other wrong or blank result is put down to a factor" {
  rows = each(
    ["V = 2.0 L", "W = 1.005 V = 3.0 dm^3"],
    ["N = 5.00 rev", "θ = 2 π N = 30.0 rad"],
    ["f = 600 rpm", "x = f = 600 rpm"],
    ["T = 10.0 °C", "T_F = 9/5 T = 18.0 °F"],
    ["t = 2.0 min", "x = 60 t = 120 m"],
    ["t = 2.0 min", "x = -60 t = -120 s"],
    ["t = 2.0 min", "x = 60.61 t = 121 s"],
    ["t = 2.0 min", "x = 30 t + 30 t = 120 s"],
    ["t = 1.0 min", "x = 60 t t = 60 s"],
    ["t = 1.0 min", "x = 60/t = 60 s"],
    ["t = 2.0 min", "x = 60 t = "],
  )
  expect outline(solved(rows)).contains("step 1: ")
    and not outline(solved(rows)).contains("by hand")
}

test "a conversion is refused below a wrong result or a held given, from either of its units" {
  expect outline(solved(["w = 72 km/h", "v = w = 90 km/h", "u = v/3.6 = 25 m/s"]))
    .ends_with("step 2: Converted by hand | the answer: Waiting on step 2")
  (typed, row) = each(("72 km/h", "20.1 m/s"), ("20 m/s", "72.1 km/h"))
  expect outline(solved(["v = {typed}", "u = v/3.6 = 20 m/s"], book: book_of(["v = {row}"])))
    .ends_with("step 1: Converted by hand | the answer: Waiting on step 1")
}

test "a step that only carries on an earlier mistake is still its consequence" {
  expect outline(solved(["a = 2.0 cm", "d = a = 3.0 cm", "L = 10 d = {each(301, 304)} mm"]))
    .contains("step 2: Consequence of step 1, use 200 mm")
  book = book_of(["a = 2.004 cm"])
  expect outline(solved(["a = 2.002 cm", "L = 10 a = 200.2 mm"], book: book))
    .contains("step 1: Consequence of given a, use 200.4 mm")
  expect outline(solved(["a = 2.002 cm", "d = a = 2.0 cm", "L = 10 d = 200.2 mm"], book: book))
    .contains("step 2: Consequence of given a, use 200.4 mm")
}

// One `from` is `factor` of `to`, as a handbook has it.
table Pair   | from: Str | to: Str | factor: F64 {
  speed      | "km/h"    | "m/s"   | 0.277778
  road_speed | "m/s"     | "mph"   | 2.23694
  time       | "h"       | "s"     | 3600.0
  length     | "ft"      | "cm"    | 30.48
  area       | "cm^2"    | "m^2"   | 0.0001
  energy     | "eV"      | "J"     | 1.602177e-19
  pressure   | "atm"     | "bar"   | 1.01325
  angle      | "°"       | ""      | 0.0174533
  share      | ""        | "%"     | 100.0
  spin       | "rpm"     | "rad/s" | 0.10472
}

// Each multiplies a by k.
const scalings: List<Text> = [
  "k a", "a * k", "a/(1/k)", "(2 k a)/2", "a * k/10^3 * 1000", "-a * -k",
]

// The formula's factor is out by this many parts in a thousand.
type Skew = Int where -20 <= it <= 20

test "a result that was converted by hand is refused just when its factor is within 1%" (
  pair: Pair,
  number: u8,
  pick: u8,
  skew: Skew,
) {
  // The handbook's factors are rounded, so they can't settle a gap of exactly 1%.
  if skew.abs() == 10 { return }

  (value, factor) = (1.0 + F64(number), pair.factor * (1.0 + F64(skew) / 1000.0))
  formula = scalings[Int(pick) % scalings.size].replace(
    "k",
    "({Figure.nearest(factor, 7).text().replace(" × 10", " * 10")})",
  )
  step = "b = {formula} = {Figure.nearest(value * factor, 4).text()} {pair.to}"
  given = "{value.to_fixed(1)} {pair.from}"
  rows: List<Text> = each(["a = {given}", step], ["c = {given}", "a = c = {given}", step])
  found = outline(solved(rows))
  if skew.abs() < 10 {
    expect found == refused.replace("step 1", "step {rows.size - 1}")
  } else {
    expect not found.contains("Converted by hand")
  }
}

test "a step with such a factor is checked if its result is what its formula gives" (number: u8) {
  (from, factor, to) = each(("cm", 10, "mm"), ("h", 60, "min"), ("", 100, "%"))
  step = "b = {factor} a = {factor * factor * number}.0 {to}"
  expect solved(["a = {number}.0 {from}", step]).report.is_ready()
}
