import ./helpers { book_of, climb, deuteron, earth, fall, landing, lift, problem_of, proton }
import ./problem { Given }

fn reason_for(problem: Problem, book: [BookValue]) -> Reason? { decide(problem, 1, book)?.reason() }

test "an update counts the printed answers that it changes" {
  book = book_of([earth])
  for (draft, count) in [(climb(), 1), (fall(), 0)] {
    update = update_for("", draft, 1, book) else panic("there's no update")
    expect update.changed_answers() == count and check(update.after, book).is_ready()
  }
}

test "only a given within 1% of the row's value is updated" {
  book = book_of([earth])
  for near in ["9.898 m/s^2", "9.702 m/s^2", "989.8 cm/s^2", "970.2 cm/s^2", "32.2 ft/s^2"] {
    expect update_for("", fall(gravity: near), 1, book)?.after.givens[1].value == "9.80 m/s^2"
  }

  for far in ["9.89800000001", "9.70199999999", "9.18", "-9.80", "0", "9.8"] {
    expect update_for("", fall(gravity: "{far} m/s^2"), 1, book) is none
  }
}

test "an update leaves an own value, and a given that's held to another row" {
  book = book_of([earth, "m = 65.1 kg"])
  var ticked = climb()
  ticked.givens[2].is_own = true
  expect update_for("", ticked, 1, book) is none
  expect update_for("", climb(), 2, book)?.after.givens.map(it => it.value)
    == ["65.1 kg", "12.0 m", "9.81 m/s^2"]
}

test "a small gap that would ruin an answer isn't updated" {
  expect update_for("", deuteron(), 1, book_of([proton])) is none
}

test "a problem with a mistake of its own isn't updated" {
  book = book_of([earth])
  expect update_for("", landing(), 1, book) is none
  expect update_for("", climb(energy: "9.99 kJ"), 1, book) is none

  var draft = climb()
  draft.answers[0].printed = "7.56 kJ"
  draft.givens.push(Given { id: 9, symbol: "k", value: "2 blorp" })
  expect update_for("", draft, 1, book) is none
  expect reason_for(draft, book) == :mistakes(["given k", "the answer"])
}

test "a problem that's only unfinished is updated, unless a blank result would move too far" {
  book = book_of([earth])
  draft = problem_of(["g = 9.81 m/s^2", "h = ", "a = 2 g = 19.62 m/s^2", "x = g h = ", "y =  = "])
  expect update_for("", draft, 1, book)?.after.steps.map(it => it.shown) == ["19.60 m/s²", "", ""]
  expect reason_for(lift("99.9 N", ""), book) == :large_move("step 1")
}

test "a step that would gain or lose its value has moved too far" {
  step = each("x = sqrt((g - a)/g) = 0", "x = g/(g - a) = ", "x = g/(g - b) = 981")
  draft = problem_of(["g = 9.81 m/s^2", "a = 9.81 m/s^2", "b = 9.80 m/s^2", step])
  expect reason_for(draft, book_of([earth])) == :large_move("step 1")
}

test "a temperature's move is measured in kelvins" {
  draft = problem_of(["T0 = 2.0 °C", "T = T0 = 2.0 °C"])
  expect update_for("", draft, 1, book_of(["T0 = 0 °C"]))?.after.steps[0].shown == "0 °C"
}

test "a step may move by 5% of its typed value, and no more" {
  book = book_of([earth])
  expect update_for("", lift("100.2 N", "2.10 N"), 1, book)?.after.steps[0].shown == "2.20 N"
  expect update_for("", lift("100.1 N", "2.00 N"), 1, book)?.after.steps[0].shown == "2.10 N"
  expect update_for("", lift("96.1 N", "-2.00 N"), 1, book)?.after.steps[0].shown == "−1.90 N"
  for (force, net) in [("100.099999999 N", "2.00 N"), ("99.9 N", "1.80 N"), ("98.1 N", "0")] {
    expect update_for("", lift(force, net), 1, book) is none
  }
}

type Gap = Int where -10 <= it <= 10
type Offset = Int where -400 <= it <= 400

// A step that adds a given to an earlier line, or takes one from it.
type Sum { line: u8, given: u8, is_added: Bool }

// Returns every line's value, in whole meters.
fn added_up(starts: [Int], sums: [Sum]) -> List<Int> {
  var values: List<Int> = starts
  for sum in sums {
    term = starts[Int(sum.given) % starts.size]
    values.push(values[Int(sum.line) % values.size] + if sum.is_added { term } else { -term })
  }

  values
}

// The book has 1000 m for x0 and x1, and the update is for x0.
test "a problem is updated just when it has no other mistake, and no step moves by over 5%" (
  gaps: [Gap; 2],
  offset: Offset,
  sums: [Sum; 3],
) {
  slip = each(none, some(3), some(5))
  typed = added_up([1000 + gaps[0], 1000 + gaps[1], 1000 + offset], sums)
  var rows: List<Text> = List.filled_by(3, at => "x{at} = {typed[at]}.0 m")
  for sum in sums {
    at = rows.size
    formula = "x{Int(sum.line) % at} {if sum.is_added { "+" } else { "-" }} x{sum.given % 3}"
    rows.push("x{at} = {formula} = {typed[at] + if at == slip { 777 } else { 0 }}.0 m")
  }

  is_harmless = [1000, typed[1]].all(second => {
    updated = added_up([1000, second, typed[2]], sums)
    [3, 4, 5].all(at => 20 * (updated[at] - typed[at]).abs() <= typed[at].abs())
  })

  book = book_of(["x0 = 1000.0 m", "x1 = 1000.0 m"])
  draft = problem_of(rows)
  is_due = slip is none and is_harmless
  expect (update_for("", draft, 1, book) is not none) == (gaps[0] != 0 and is_due)
  expect (reason_for(draft, book) is not none) == (gaps[0] != 0 and not is_due)
}
