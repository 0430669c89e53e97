// These check whole solutions against a book, and read back the verdicts.
import ./author { Plan, displayed, planned_rows, rests_on, worked }
import ./helpers { book_of, climb, earth, outline, solved }
import ./sheet { Sheet }

fn judged(rows: [Str], book: [Str] = [earth], statement: Str = "") -> Text {
  outline(solved(rows, statement: statement, book: book_of(book)), has_buttons: false)
}

fn judged_climb(weight: Str, energy: Str) -> Text {
  outline(Sheet(climb(weight: weight, energy: energy), book_of([earth])), has_buttons: false)
}

const at_g = "Needs correction | given g: Not the book's value"

test "a given that differs is one mistake, and what follows from it is its consequence" {
  expect judged_climb("638 N", "7.65 kJ")
    == "{at_g} | step 1: Consequence of given g | step 2: Consequence of given g"
      + " | the answer: Consequence of given g"
}

test "a result that's right anyway stays right" {
  expect judged(["h = 20.0 m", "g = 9.81 m/s^2", "t = sqrt(2 h/g) = 2.02 s"]) == at_g
  expect judged_climb("637 N", "7.64 kJ") == at_g
}

test "a result that doesn't follow from the typed value is a mistake of its own" {
  expect judged_climb("638 N", "9.99 kJ")
    == "{at_g} | step 1: Consequence of given g | step 2: Doesn’t follow"
      + " | the answer: Consequence of step 2"
}

test "a given has no hidden digits to excuse a result with" {
  expect judged(["m = 65.0 kg", "g = 10 m/s^2", "W = m g = {each(645, 660)} N"])
    == "{at_g} | step 1: Doesn’t follow | the answer: Consequence of step 1"
  expect judged(["g = 1.62 m/s^2", "a = 2 g = ", "x = a g = 20.0 m^2/s^4"])
    == "{at_g} | step 1: Unfinished | step 2: Doesn’t follow | the answer: Consequence of step 2"
}

test "a step is never covered" {
  expect judged(["F = 105 N", "m = 65.0 kg", "g = F/m = 1.62 m/s^2"]) == "Checked"
}

test "a given that agrees keeps its own figures" {
  expect judged(["m = 65.0 kg", "g = {each("9.8 m/s^2", "980 cm/s^2")}", "W = m g = 640 N"])
    == "Checked"
}

test "later lines are limited by the row's figures, and not by the typed value's" {
  // At the two figures of 9.7, 630 N is right for 630.5 N. At three it's 7 N out.
  expect judged(["m = 65.1 kg", "g = 9.7 m/s^2", "W = m g = 630 N"])
    == "{at_g} | step 1: Consequence of given g | the answer: Consequence of given g"
  expect judged(["m = 65.0 kg", "g = 9.807 m/s^2", "W = m g = 640 N"], book: ["g = 9.8 m/s^2"])
    == at_g
}

test "the usual slips are still found, with the typed value or with the book's" {
  for speed in ["19.62", "19.60"] {
    expect judged([
      "h = 20.0 m",
      "g = 9.81 m/s^2",
      "t = sqrt(2 h/g) = 2.0 s",
      "v = g t = {speed} m/s",
    ]) == "{at_g} | step 2: Early rounding | the answer: Consequence of step 2"
  }

  expect judged(["m = 65.0 kg", "g = 981 cm/s^2", "W = m g = 63765 N"])
    == "{at_g} | step 1: Unit not converted | the answer: Consequence of step 1"
}

test "a result that's left from a draft with the typed value is traced to its outdated given" {
  rows = ["m = 65.0 kg was 50.0 kg", "g = 9.18 m/s^2", "W = m g = 597 N", "F = 2 W = 918 N"]
  expect judged(rows)
    == "{at_g} | step 1: Consequence of given g | step 2: Outdated given"
      + " | the answer: Consequence of step 2"
}

test "a result is the consequence of just the held givens that feed it" {
  rows = ["a = 2.10 m", "b = 3.20 m", "x = 2 a = 4.20 m", "y = 2 b = 6.40 m", "A = x y = 26.9 m^2"]
  expect judged(rows, book: ["a = 2.00 m", "b = 3.00 m"]).ends_with(
    "step 1: Consequence of given a | step 2: Consequence of given b"
      + " | step 3: Consequence of given a and given b"
      + " | the answer: Consequence of given a and given b"
  )
}

test "a step that only has no value with the book's waits on the given" {
  rows = ["a = 5.00 m/s^2", "h = 2.00 m", "g = 1.62 m/s^2", "v = sqrt(2 (a - g) h) = 3.68 m/s"]
  expect judged(rows) == "{at_g} | step 1: Waiting on given g | the answer: Waiting on given g"
}

test "a conversion by hand is refused as if the book's value were typed" {
  expect judged(["T_C = 27 °C", "T0 = 274 K", "T = T_C + T0 = 574 K"], book: ["T0 = 273.15 K"])
    .ends_with("step 1: Converted by hand | the answer: Waiting on step 1")
}

test "a factor that only looks like a conversion with the book's value waits on the given" {
  rows = ["v = 20.0 m/s", "u = v/3.6 = 5.56 m/s"]
  expect judged(rows, book: []) == "Checked"
  expect judged(rows, book: ["v = 72.5 km/h"])
    .ends_with("step 1: Waiting on given v | the answer: Waiting on given v")
}

test "a held given still accounts for its value in the problem's wording" {
  rows = ["a = 2.00 m/s^2", "g = 9.81 m/s^2", "x = 2 a = 4.00 m/s^2"]
  expect judged(rows, statement: "Take gravity as 981 cm/s².") == at_g
}

type Gap = Int where -40 <= it <= 40

test "a result that's wrong only because of held givens is the consequence of those that feed it" (
  plans: [Plan; 8],
  gaps: [Gap; 4],
) {
  givens: List<Text> = List.filled_by(4, at => "x{at} = {1371 + gaps[at]}e-3 m")
  book: List<Text> = List.filled_by(4, at => "x{at} = 1.371 m")
  typed = worked(gaps.map(gap => F64(1371 + gap) / 1000.0), plans)
  by_book = worked([1.371; 4], plans)

  var expected: List<Text> = gaps.map(gap => if gap == 0 { "right" } else { "mistake" })
  for step in 0..plans.size {
    held = [0, 1, 2, 3].filter(given => gaps[given] != 0 and rests_on(given, 4, plans)[step])
    origins = held.map(given => "{given}").join(" ")
    is_right = displayed(typed[4 + step]).is_rounding_of(by_book[4 + step])
    expected.push(if is_right { "right" } else { "from {origins}" })
  }

  sheet = solved(planned_rows(givens, plans, typed), book: book_of(book))
  for at, wanted in expected {
    found: Text = match sheet.report.entries[at].verdict {
      :correct => "right"
      :mistake(:not_the_books) => "mistake"
      :consequence(origins) => "from {origins.map(given => "{given}").join(" ")}"
      else => "something else"
    }

    expect found == wanted
  }
}

test "a sum of more held givens than the search can mix is still their consequence" {
  givens: List<Text> = List.filled_by(12, at => "x{at} = 2.01 m")
  thirds: List<Text> = List.filled_by(12, at => "y{at} = x{at} / 3 = 0.7 m")
  rows = givens + thirds + ["total = {List.filled_by(12, at => "y{at}").join(" + ")} = 8.04 m"]
  book: List<Text> = List.filled_by(12, at => "x{at} = 2.00 m")
  sheet = solved(rows, book: book_of(book))
  expect sheet.report.entries[24].verdict is :consequence(origins) and origins.size == 12
}
