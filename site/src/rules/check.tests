import ./author { Plan, displayed, planned_rows, rests_on, worked, worked_with }
import ./cause { Slip, SlipKind }
import ./figure { Figure }
import ./helpers { problem_of }
import ./report { Verdict }

// Returns the verdicts on the steps and the answers.
fn verdicts<Row: Shown>(rows: [Row]) -> List<Verdict> {
  check(problem_of(rows)).entries
    .filter(entry => entry.line.role != :given)
    .map(entry => entry.verdict)
}

fn slip(kind: SlipKind, line: Size, used: Str) -> Verdict {
  :mistake(:slips([Slip { kind, line, used }], is_compounded: false))
}

test "a sound solution is ready, but not without its answer" {
  rows = ["d = 100.0 m", "t = 9.58 s", "v = d / t = 10.4 m/s", "37.6 km/h"]
  expect check(problem_of(rows)).is_ready()
  expect not check(problem_of(rows[..3])).is_ready()
}

test "early rounding is reported where it first changes a result" {
  found = verdicts(["d = 10.0 m", "x = d / 3 = 3.3 m", "A = x^2 = 10.9 m^2", "10.9 m^2"])
  expect found == [:correct, slip(:as_displayed, 1, "3.3 m"), :consequence([2])]
}

test "rounding that hides in one step is found in the next" {
  found = verdicts(["d = 10.0 m", "x = d / 3 = 3.33 m", "y = 2 x = 6.7 m", "A = y^2 = 44.36 m^2"])
  expect found == [:correct, :correct, slip(:as_displayed, 1, "3.33 m")]
}

test "rounding twice is caught in the answer" {
  expect verdicts(["d = 4.898 m", "r = d / 2 = 2.45 m", "2.5 m"])
    == [:correct, slip(:as_displayed, 1, "2.45 m")]
}

test "a given that was cut short is found" {
  expect verdicts(["g = 9.81 m/s^2", "m = 72.0 kg", "W = m g = 705.6 N"])
    == [slip(:shortened, 0, "9.8 m/s²")]
}

test "an outdated given is one mistake, however many steps use it" {
  found = verdicts([
    "a = 5.0 m was 4.0 m",
    "A = a^2 = 16 m^2",
    "P = 4 a = 16 m",
    "V = A a = 64 m^3",
    "125 m^3",
  ])
  expect found == [slip(:outdated, 0, "4.0 m"), :consequence([1]), :consequence([1]), :correct]
}

test "an answer that's left from an earlier draft is traced to its given" {
  found = verdicts(["a = 5.0 m was 4.0 m", "A = a^2 = 25 m^2", "V = A a = 125 m^3", "64 m^3"])
  expect found == [:correct, :correct, slip(:outdated, 0, "4.0 m")]
}

test "two givens that changed together are both named" {
  found = verdicts(["a = 5.0 m was 4.0 m", "b = 3.0 m was 7.0 m", "A = a b = 15 m^2", "28 m^2"])
  expect found is [:correct, :mistake(:slips([Slip { line: 0, .. }, Slip { line: 1, .. }], _))]
}

test "a unit that wasn't converted is found" {
  expect verdicts(["v = 72 km/h", "t = 3.0 s", "d = v t = 216 m"]) == [slip(:unconverted, 0, "72")]
  expect verdicts(["a = 35°", "s = sin(a) = -0.43"]) == [slip(:unconverted, 0, "35")]
  expect verdicts(["a = 35", "s = sin(a) = 0.574"]) == [slip(:taken_as_degrees, 0, "35")]
}

test "a wrong result that's carried on with hidden digits still has consequences" {
  // The author's x was 7.34 m, which they displayed as 7.3 m.
  found = verdicts(["d = 2.00 m", "x = 3 d = 7.3 m", "A = x^2 = 53.9 m^2"])
  expect found == [:mistake(:unexplained), :consequence([1])]
}

test "a second mistake isn't excused by the first" {
  found = verdicts(["d = 2.0 m", "x = 3 d = 7.0 m", "y = 2 x = 19 m", "z = x + y = 26 m"])
  expect found == [:mistake(:unexplained), :mistake(:unexplained), :consequence([1, 2])]
}

test "a wrong unit that's copied on is one mistake" {
  found =
    verdicts(["d = 8.0 m", "t = 2.0 s", "v = d / t = 4.0 m", "x = v t = 8.0 m", "w = 3 v = 12 m"])
  expect found == [:mistake(:dimension), :correct, :consequence([2])]
}

test "a sum isn't blamed for the wrong formula above it" {
  found = verdicts([
    "d = 8.0 m",
    "t = 2.0 s",
    "u = 1.0 m/s",
    "v = d t = 4.0 m/s",
    "w = u + v = 5.0 m/s",
    "5.0 m/s",
  ])
  expect found == [:mistake(:dimension), :waiting([3]), :waiting([3])]
}

test "nothing that rests on a length plus a time is passed" {
  found = verdicts(["d = 8.0 m", "t = 2.0 s", "x = d + t = 10 m", "y = 2 x = 20 m", "20 m"])
  expect found is [:mistake(:trouble(:fault(:unlike(_, _)))), :waiting([2]), :waiting([2])]
}

test "one planted mistake is reported once, where it was planted" (
  plans: [Plan; 7],
  pick: u8,
  copies_display: Bool,
) {
  planted = 1 + Int(pick) % plans.size
  values = worked_with([1.37], plans, (at, value) => {
    if at != planted { return value }
    if copies_display { displayed(value * 1.43).value() } else { value * 1.43 }
  })

  true_values = worked([1.37], plans)
  expected: List<Verdict> = List.filled_by(plans.size, step => if step + 1 == planted {
    :mistake(:unexplained)
  } else if displayed(values[step + 1]).is_rounding_of(true_values[step + 1]) {
    :correct
  } else {
    :consequence([planted])
  })

  expect verdicts(planned_rows(["x0 = 1.37 m"], plans, values)) == expected
}

test "copying a dozen rounded results is found, though there are too many mixtures to try" {
  parts: List<Text> = List.filled_by(12, part => "x{part} = 10 / 3 = 3.3")
  rows = parts + ["total = {List.filled_by(12, part => "x{part}").join(" + ")} = 39.60"]
  expect verdicts(rows)[12] is :mistake(:slips(slips, _)) and slips.size == 12
}

test "an outdated given is one mistake, at the first step that uses it" (plans: [Plan; 6]) {
  rows =
    planned_rows(["x0 = 1.37 m was 2.91 m", "x1 = 0.853 m"], plans, worked([2.91, 0.853], plans))
  uses = rests_on(0, 2, plans)
  first = uses.find(true) else plans.size
  for at, verdict in verdicts(rows) {
    expect verdict
      == if at == first {
        slip(:outdated, 0, "2.91 m")
      } else if uses[at] {
        :consequence([first + 2])
      } else {
        :correct
      }
  }
}

test "an author who copies each displayed result is only ever told of early rounding" (
  plans: [Plan; 6],
) {
  values = worked_with([1.37, 0.853], plans, (_, value) => displayed(value).value())
  for verdict in verdicts(planned_rows(["x0 = 1.37 m", "x1 = 0.853 m"], plans, values)) {
    expect verdict is not :mistake(_)
      or (verdict is :mistake(:slips(slips, _)) and slips.all(it => it.kind == :as_displayed))
  }
}

test "a step with no value is one mistake, and just the steps that rest on it wait" (
  plans: [Plan; 6],
  pick: u8,
) {
  planted = 2 + Int(pick) % plans.size
  var rows = planned_rows(["x0 = 1.37 m", "x1 = 0.853 m"], plans, worked([1.37, 0.853], plans))
  rows[planted] = "x{planted} = {each("x0 + x1^2", "x0 / 0", "2 q", "x0 +")} = 1.0 m"
  uses = rests_on(planted, 2, plans)
  for at, verdict in verdicts(rows) {
    if at + 2 == planted {
      expect verdict is :mistake(:trouble(_))
    } else {
      expect verdict == if uses[at] { :waiting([planted]) } else { :correct }
    }
  }
}

test "a mistake in another part of the solution is never an excuse" {
  // The second result is wrong by the same factor as the first, which it doesn't use.
  found =
    verdicts(["a = 2.0 m", "b = 2.0 m", "x = 3 a = 7.0 m", "y = 3 b = 7.0 m", "z = 2 y = 14 m"])
  expect found == [:mistake(:unexplained), :mistake(:unexplained), :consequence([3])]
}

test "two different slips in one given are two mistakes" {
  found = verdicts(["a = 5.0 cm was 4.0 cm", "x = 2 a = 0.080 m", "y = 3 a = 15 m"])
  expect found == [slip(:outdated, 0, "4.0 cm"), slip(:unconverted, 0, "5.0")]
}

test "a new slip on top of an earlier mistake is a mistake of its own" {
  found = verdicts(["d = 2.0 m", "k = 30 cm", "x = 3 d = 7.0 m", "A = x k = 210 m^2"])
  expect found[1]
    == :mistake(:slips([Slip { kind: :unconverted, line: 1, used: "30" }], is_compounded: true))
}

test "rounding is followed through a step whose result is still blank" {
  found = verdicts(["d = 10.0 m", "x = d / 3 = 3.3 m", "y = 2 x = ", "A = y^2 = 43.56 m^2"])
  expect found == [:correct, :unfinished, slip(:as_displayed, 1, "3.3 m")]
}

test "a result that only lies between two ways of rounding isn't put down to either" {
  found =
    verdicts(["d = 10.0 m", "x = d / 3 = 3.33 m", "y = 100 x = 333 m", "z = y + 10 x = 366.50 m"])
  expect found == [:correct, :correct, :mistake(:unexplained)]
}

test "a given that was cut to three figures is found" {
  expect verdicts(["g = 9.8067 m/s^2", "m = 72.00 kg", "W = m g = 706.32 N"])
    == [slip(:shortened, 0, "9.81 m/s²")]
}

test "a speed that isn't converted is a new mistake, even if that speed was wrong" {
  found = verdicts([
    "d = 40.0 km",
    "h = 0.500 h",
    "t = 3.00 s",
    "v = d / h = 90.0 km/h",
    "x = v t = 270 m",
  ])
  expect found[1]
    == :mistake(:slips([Slip { kind: :unconverted, line: 3, used: "90.0" }], is_compounded: true))
}

// One `unit` is `size` of the SI unit.
table Display | unit: Str | si_unit: Str | size: F64 {
  speed       | "km/h"    | "m/s"        | 1.0 / 3.6
  length      | "cm"      | "m"          | 0.01
  time        | "min"     | "s"          | 60.0
  angle       | "°"       | "rad"        | 0.017453292519943295
}

// With 37 after these, a number changes whether it is cut to three figures or to two.
type Hundreds = Int where 11 <= it <= 49

test "a misused result is a mistake where it's first misused, whether it was right or wrong" (
  display: Display,
  hundreds: Hundreds,
) {
  is_wrong = each(false, true)
  digits = 100 * hundreds + 37
  (number, rounded) = (F64(digits), F64(100 * hundreds))
  (kind, used): (SlipKind?, F64) = each(
    (none, number * display.size),
    (some(:unconverted), number),
    (some(:shortened), (number + 3.0) * display.size),
    (some(:shortened), rounded * display.size),
  )

  rows: List<Text> = [
    "a = {if is_wrong { digits + 5000 } else { digits }} {display.unit}",
    "x = a = {digits} {display.unit}",
    "y = 3 x = {Figure.nearest(3.0 * used, 6).text()} {display.si_unit}",
    "z = 7 x = {Figure.nearest(7.0 * used, 6).text()} {display.si_unit}",
  ]
  [_, first, second] = verdicts(rows) else panic("there are three steps")

  if kind is none {
    expect first == second and first == if is_wrong { :consequence([1]) } else { :correct }
  } else {
    expect first is :mistake(:slips([found], is_compounded))
      and (found.kind == kind and is_compounded == is_wrong)
    expect second == :consequence(if is_wrong { [1, 2] } else { [2] })
  }
}

test "a result whose only fault is its unit is one mistake, though its number is used again" {
  expect verdicts(["d = 14.37 m", "x = d = 14.4 km", "y = 100 x = 1440 m"])
    == [:mistake(:left_in_si), :consequence([1])]
  expect verdicts(["a = atan(1/2) = 27", "s = sin(a) = 0.454"])
    == [:mistake(:unexplained), :consequence([0])]
}

test "a result that only lies between two meanings of a wrong one is a new mistake" {
  expect verdicts(["a = 2.0", "x = 3 a = 7.0", "y = 2 x = 5.3"])[1] is :mistake(_)
  expect verdicts(["d = 14.37 m", "x = d = 14.4 km", "y = 100 x = 5300 m"])[1] is :mistake(_)
}

test "the slips behind a wrong result aren't carried on past it" {
  // Step 3 copies a wrong result and a rounded one, and step 4 only copies step 3.
  found = verdicts([
    "d = 10.0 m",
    "x = 2 d = 23.0 m",
    "y = d / 3 = 3.3 m",
    "A = x y = 75.9 m^2",
    "B = 2 A = 152 m^2",
  ])
  expect found[2] is :mistake(:slips(_, true)) and found[3] == :consequence([3])
}

test "a given that was retyped with the same value isn't called outdated" {
  found = verdicts([
    "p = 1.0 was 1.0",
    "q = 1.0 was 1.0",
    "r = 1.0 was 1.00",
    "s = 1.0 was 1",
    "t = 1.0 was 100%",
    "a = 2.0 m was 3.0 m",
    "b = 2.0 m was 5.0 m",
    "c = 2.0 m was 7.0 m",
    "V = a b c p q r s t = 8.0 m^3",
    "105 m^3",
  ])
  expect found[1] is :mistake(:slips(slips, _)) and slips.map(it => it.line) == [5, 6, 7]
}
