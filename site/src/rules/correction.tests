import ./check { check }
import ./doubt { spread_of_doubt }
import ./helpers { book_of, climb, earth, offered, problem_of }
import ./unit_names { metric_units, other_units }

test "a correction keeps the author's units and figures, and covers the consequences" {
  rows = ["d = 2.00 m", "x = 3 d = 700.0 cm", "y = 2 x = 14 m", "z = 5 d = 11 m"]
  expect offered(check(problem_of(rows)), 1) == ["600.0 cm", "12.0 m"]
}

test "a wrong unit is corrected only if the number suits the formula" {
  expect offered(check(problem_of(["d = 8.0 m", "t = 2.0 s", "v = d / t = 4.0 m"])), 2)
    == ["4.0 m/s"]
  expect offered(check(problem_of(["d = 8.0 m", "t = 2.0 s", "v = d t = 4.0 m/s"])), 2).is_empty()
}

test "a corrected line always agrees" (digits: i16, power: i8) {
  (formula, shown) = each(("d / 7", "1.234567 km"), ("d / 7", "3e4 ft"), ("cbrt(d)", ""))
  var draft = problem_of(["d = {digits}e{power / 4} m", "x = {formula} = {shown}"])
  apply(edit draft, corrections_from(check(draft), 1))
  expect check(draft).entries[1].verdict == :correct
}

test "a correction that wouldn't agree isn't offered" {
  // These would need a power of ten that can't be read back.
  expect offered(check(problem_of(["d = 1e200 m", "x = d = 1 fm"])), 1).is_empty()
  expect offered(check(problem_of(["d = 1e-200 m", "x = d = 1 km"])), 1).is_empty()

  // This is too near a half to be rounded safely, and too far from it to go either way.
  rows = ["a = 1.3 m", "b = 0.050 m", "c = 4.0e-14 m", "x = a - b - c = 7 m"]
  expect offered(check(problem_of(rows)), 3).is_empty()
}

test "a unit to the first power is corrected as the unit that it's printed as" {
  expect offered(check(problem_of(["T = 300.0 K", "x = T = 1 °C^1"])), 1) == ["26.85 °C"]
}

const spellings: List<Text> =
  (metric_units + other_units).flat_map(unit => unit.spellings) + ["fm", "Ps", "kohm", "rev/min"]

const shapes: List<Text> = ["#", "(#)", "#^1", "#^-2", "#^(1/2)", "#/s", "/#", "m/#", "# rev"]
const symbols: List<Text> = ["x", "f", "nu_0", "n", "N2", "omega", "DeltaT", "dT", "T_C"]

type Power = Int where -200 <= it <= 200

fn pick(choices: [Text], number: u8) -> Text { choices[Int(number) % choices.size] }

test "an offered correction agrees, in any unit and under any symbol" (
  digits: i16,
  power: Power,
  picks: [u8; 4],
) {
  unit = pick(shapes, picks[0]).replace("#", pick(spellings, picks[1]))
  shown = each("1 {unit}", "1200 {unit}", "-1.2345e3 {unit}", "")
  var draft = problem_of([
    "{pick(symbols, picks[2])}9 = {digits}e{power} {unit}",
    "{pick(symbols, picks[3])} = {each(1, 1000)} {pick(symbols, picks[2])}9 / 7 = {shown}",
    shown,
  ])

  for at in [1, 2] {
    report = check(draft)
    corrections = corrections_from(report, Size(at))
    apply(edit draft, corrections)
    for entry in check(draft).entries {
      // At everyday sizes there's always one to offer, unless a temperature is in doubt.
      is_due = entry.line.id == report.entries[at].line.id
        and power.abs() <= 50
        and not spread_of_doubt(report)[at]
      if is_due or corrections.any(correction => correction.id == entry.line.id) {
        expect entry.verdict == :correct
      }
    }
  }
}

test "a held given's button puts in the row's value, keeps its own, and corrects what followed" {
  (book, before) = (book_of([earth]), climb())
  var draft = copy before
  corrections = corrections_from(check(draft, book), 2)
  expect corrections.map(it => it.text) == ["9.80 m/s^2", "637 N", "7.64 kJ", "7.64 kJ"]
  apply(edit draft, corrections)
  expect draft.givens[2]
    == Given { id: 3, symbol: "g", value: "9.80 m/s^2", earlier: ["9.81 m/s^2"] }
  expect draft.givens[..2] == before.givens[..2] and check(draft, book).is_ready()
}

test "a held given's button leaves a mistake that isn't its consequence" {
  report = check(climb(energy: "9.99 kJ"), book_of([earth]))
  expect offered(report, 2) == ["9.80 m/s^2", "637 N"]
}

test "a held given is offered the first row that covers it, however far off a temperature is" {
  book = book_of(["R = 8.314 J/(mol K)", "R = 0.0821 L atm/(mol K)", "T0 = 273.15 K"])
  report = check(problem_of(["R = 0.08206 L atm/(mol K)", "T0 = 273.15 °C"]), book)
  expect offered(report, 0) == ["8.314 J/(mol K)"]
  expect offered(report, 1) == ["273.15 K"]
}

test "a held given's button leaves a sound solution checked, at any number of figures" (
  digits: [u16; 2],
  places: [u8; 2],
) {
  values: List<Text> = [0, 1].map(at => "{Int(digits[at]) + 1}e-{places[at] % 4} m/s^2")
  book = book_of(["g = {values[0]}"])
  var draft = problem_of(["m = 65.00 kg", "g = {values[1]}", "W = m g = ", "a = W / m + g = ", ""])
  for at in [2, 3, 4] { apply(edit draft, corrections_from(check(draft), Size(at))) }
  expect check(draft).is_ready()
  apply(edit draft, corrections_from(check(draft, book), 1))
  expect check(draft, book).is_ready()
}
