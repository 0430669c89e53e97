import ./check { check }
import ./helpers { problem_of }
import ./reading { read_measurement }
import ./samples { samples }

fn asked(statement: Str, rows: [Str]) -> List<Text> {
  queries_on(check(problem_of(rows)), statement).map(query => query.text)
}

test "a given that differs from the statement is queried" {
  expect asked("A car goes at 30 m/s.", ["v = 25 m/s"])
    == ["The problem says 30 m/s, but v is 25 m/s. Is one of them out of date?"]
}

test "a conversion, a constant or a result to be shown raises no query" {
  expect asked("A car goes at 90 km/h.", ["v = 25 m/s"]).is_empty()
  expect asked("A lift gains 2.0 m/s².", ["a = 2.0 m/s^2", "g = 9.8 m/s^2"]).is_empty()
  expect asked("Show that it's 4.0 m.", ["r = 2.0 m", "d = 2 r = 4.0 m"]).is_empty()
}

test "an answer with far more or fewer figures than its givens is queried" {
  expect asked("", ["d = 2.0 m", "x = d / 3 = 0.6667 m", "0.667 m"]).is_empty()
  expect asked("", ["d = 2.00 m", "x = d / 3 = 0.667 m", "0.7 m"]).size == 1
  expect asked("", ["d = 2.0 m", "x = d / 3 = 0.67 m", "0.6667 m"])
    == ["This has 4 significant figures, where its least precise given has 2. Is that intended?"]
}

expect samples.all(sample => queries_on(check(sample), sample.statement).is_empty())

test "degrees in the statement are a difference when they're compared with one" {
  expect asked("It warms by 20 °C.", ["DeltaT = 20 K"]).is_empty()
  expect asked("It starts at 20 °C.", ["T = 20 K"]).size == 1
}

test "a given is compared with the statement as books word it" {
  expect asked(each("A 2.0-kg block slides.", "A block (2.0 kg) slides."), ["m = 3.0 kg"])
    == ["The problem says 2.0 kg, but m is 3.0 kg. Is one of them out of date?"]
}

test "a unit of several words isn't cut short" {
  expect asked("A torque of 5.0 N m acts.", ["F = 10.0 N", "tau = 5.0 N m"]).is_empty()
}

// Each has a quantity in place of "#".
const sentences: List<Text> = [
  "# is given.", "It is #", "It is #. A ball falls.", "Is it #?", "It is #, in all.",
  "It has # in the end.", "It (#) is known.", "It is known (#).", "It is [#].", "It is “#”.",
  "With x=#; find y.", "It is\u{a0}#!", "It is\t#\r\nFind y.", "It—#—is known.", "It is ≈#:",
  "It is # (h).", "A # bar falls.",
]

const units: List<Text> = [
  "kg", "m/s²", "N m", "kg m/s", "J/(kg K)", "J/kg K", "N m^2/kg^2", "° C", "°", "in", "km/h",
]

test "a stated quantity is queried just when its given differs, wherever it stands" (
  picks: [u8; 2],
) {
  sentence = sentences[Int(picks[0]) % sentences.size]
  unit = units[Int(picks[1]) % units.size]
  number = each("2.5", "−2.5", "12 500", "2.5 × 10^-3")
  statement = sentence.replace("#", number + each(" ", "\u{a0}", "-", "") + unit)

  stated = read_measurement("{number} {unit}").text()
  expect asked(statement, ["x = {number} {unit}"]).is_empty()
  expect asked(statement, ["x = 7.0 {unit}"]) is [query]
    and query.starts_with("The problem says {stated}, but")
}
