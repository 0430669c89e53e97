import math
import ./figure { Figure }
import ./helpers { outline, solved }

test "a frequency in rpm counts each revolution as one" {
  expect outline(solved(["f = 1200 rpm", "omega = 2 pi f = 126 rad/s"])) == "Checked"
  expect outline(solved(["f = 1200 rpm", "omega = 2 pi f = 790 rad/s"]))
    == "Needs correction | step 1: Doesn’t follow, use 1.3 × 10² rad/s"
      + " | the answer: Consequence of step 1, use 1.3 × 10² rad/s"
}

test "a period and a frequency in revolutions are each other's inverse" {
  expect outline(solved(["f = 45.0 rev/min", "T = 1/f = 1.33 s"])) == "Checked"
  expect solved(["f = 45.0 rev/min", "T = 1/f = 0.212 s"]).outcome.status == :has_mistakes
  expect outline(solved(["T = 0.500 s", "f_1 = 1/T = 120 rpm"])) == "Checked"
}

test "an angular speed in rpm has 2π to a revolution" {
  expect outline(solved(["omega = 1200 rpm", "r = 0.250 m", "v = omega r = 31.4 m/s"])) == "Checked"
}

test "a number of turns can be written in revolutions" {
  expect outline(solved(["theta = 31.4 rad", "N = theta/(2 pi) = 5.00 rev"])) == "Checked"
}

test "an earlier frequency is read as the present one is" {
  expect outline(solved(["f = 45.0 rpm was 78.0 rpm", "T = 1/f = 0.769 s"]))
    == "Needs correction | step 1: Outdated given, use 1.33 s"
      + " | the answer: Consequence of step 1, use 1.33 s"
}

test "the statement is read by the symbol of the given that it's compared with" {
  statement = "It turns at 45.0 rpm."
  expect solved(["f = 0.750 Hz"], statement: statement).queries.is_empty()
  expect solved(["omega = 4.712 rad/s"], statement: statement).queries.is_empty()
  expect solved(["f = 4.712 Hz"], statement: statement).queries.map(query => query.text)
    == ["The problem says 45.0 rpm, but f is 4.712 Hz. Is one of them out of date?"]
}

// A unit is `factor` of the `plain` one, times a revolution to the given `power`.
table Spelling | unit: Str   | power: F64 | factor: F64     | plain: Str {
  turns        | "rev"       | 1.0        | 1.0             | ""
  rpm          | "rpm"       | 1.0        | 1.0 / 60.0      | "Hz"
  per_minute   | "rev/min"   | 1.0        | 1.0 / 60.0      | "rad/s"
  bracketed    | "(rev s⁻¹)" | 1.0        | 1.0             | "s^-1"
  speeding_up  | "rpm/s"     | 1.0        | 1.0 / 60.0      | "s^-2"
  pitch        | "mm/rev"    | -1.0       | 0.001           | "m"
  squared      | "rpm^2"     | 2.0        | 1.0 / 3600.0    | "s^-2"
  root         | "rev^(1/2)" | 0.5        | 1.0             | ""
  canceled     | "rpm/rev"   | 0.0        | 1.0 / 60.0      | "Hz"
  degrees      | "°"         | 0.0        | math.pi / 180.0 | "rad"
  radians      | "rad/min"   | 0.0        | 1.0 / 60.0      | "Hz"
  hertz        | "kHz"       | 0.0        | 1000.0          | "rad/s"
}

const counting_bases: List<Text> = ["f", "ν", "nu", "n", "N"]
const other_bases: List<Text> = ["omega", "theta", "F", "v", "fn", "Deltaf"]
const subscripts: List<Text> = ["", "0", "_1", "₂", "_max", "_f"]

type Amount = Int where 101 <= it <= 999

// Each solution pairs a value in revolutions with the same value in a unit that has none.
test "a revolution has its symbol's size wherever it's written" (
  spelling: Spelling,
  amount: Amount,
  counts: Bool,
  picks: [u8; 2],
) {
  bases = if counts { counting_bases } else { other_bases }
  symbol = bases[Int(picks[0]) % bases.size] + subscripts[Int(picks[1]) % subscripts.size]
  revolution = if counts { 1.0 } else { 2.0 * math.pi }
  value = F64(amount) * spelling.factor * revolution.pow(spelling.power)
  written = "{amount}.0 {spelling.unit}"
  plain = "{Figure.nearest(value, 9).text()} {spelling.plain}"
  rounded = "{Figure.nearest(value, 4).text()} {spelling.plain}"

  given = solved(["{symbol} = {written}", "x = {symbol} = {rounded}"])
  expect given.outcome.status == :checked

  earlier = solved(["{symbol} = 7.0001 {spelling.unit} was {written}", "x = {symbol} = {rounded}"])
  expect outline(earlier).contains("step 1: Outdated given")

  result_and_answer = solved(["x = {plain}", "{symbol} = x = {written}"])
  expect result_and_answer.outcome.status == :checked

  // k gives the correction four figures.
  corrected = solved(["k = 1.000", "x = {plain}", "{symbol} = k x = 1 {spelling.unit}"])
  expect outline(corrected).contains("use {amount}.0")

  stated = solved(["{symbol} = {plain}"], statement: "It is {written}.")
  expect stated.queries.is_empty()
}
