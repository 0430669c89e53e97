import ./check { check }
import ./helpers { book_of, climb, earth, fall, from_rest, moon, problem_of }
import ./update { update_for }

fn listed_under(row: Id, candidates: [Candidate], book: [BookValue]) -> List<Listing> {
  listings_of(candidates, book).get(row) else []
}

fn titles_held_to(row: Size, rows: [Str], problems: [Problem]) -> List<Text> {
  book = book_of(rows)
  listed_under(book[row].row.id, problems.map(it => Candidate("", it)), book)
    .map(it => "{it.heading}: {it.value}")
}

fn is_listed_as_far(problem: Problem, book: [BookValue]) -> Bool {
  listed_under(1, [Candidate("", problem)], book) is [listing]
    and listing.reason is some(:far_givens(_))
}

test "a row has the problems that are held to it, and no later row does" {
  rows = [earth, "g = 32 ft/s^2"]
  problems = [climb(), moon(is_own: true), fall(gravity: "32.0 ft/s^2"), moon()]
  expect titles_held_to(0, rows, problems) == ["Climb: 9.81 m/s²", "Moon: 1.62 m/s²"]
  expect titles_held_to(1, rows, problems).is_empty()
}

const givens: List<Text> = [
  earth,
  "g = 9.81 m/s^2",
  "g = 9.81 m",
  "g = 1.62 m/s^2",
  "g = 9.81 blorp",
  "g = ",
  "h = 9.80 m",
]

type Pick = Int where 0 <= it <= 6

test "a row lists just the problems in which the check holds a given to it" (
  typed: [Pick; 2],
  listed: [Pick; 3],
  is_own: Bool,
) {
  var draft = problem_of(typed.map(pick => givens[pick]))
  draft.givens[0].is_own = is_own
  book = book_of(listed.map(pick => givens[pick]))
  for row in book {
    expect listed_under(row.row.id, [Candidate("", draft)], book).size
      == check(draft, book).entries.count(it => it.line.standing is :held(first) and first == row)
  }
}

test "the rows that are in use give a problem the same verdicts as the whole book" (
  typed: [Pick; 2],
  listed: [Pick; 3],
) {
  draft = problem_of(typed.map(pick => givens[pick]) + ["x = 2 g = 19.62 m/s^2"])
  book = book_of(listed.map(pick => givens[pick]))
  expect check(draft, rows_in_use(book, [Candidate("", draft)])) == check(draft, book)
}

// With both rows, each of these is the book's, near it or far from it, in that order.
const masses: List<Text> = ["65.0 kg", "65.6 kg", "65.7 kg"]
const temperatures: List<Text> = ["20 °C", "22 °C", "23 °C"]

test "a problem is updated, and counted, only if none of its held givens is far from its row" {
  (mass, temperature, is_own) = (each(0..3), each(0..3), each(false, true))
  book = book_of([earth, "m = {masses[0]}", "T = {temperatures[0]}"])
  var draft =
    problem_of(["m = {masses[mass]}", "g = 9.81 m/s^2", "T = {temperatures[temperature]}"])
  draft.givens[0].is_own = is_own
  is_left = (mass == 2 and not is_own) or temperature == 2
  expect (update_for("key", draft, 1, book) is none) == is_left
  expect is_listed_as_far(draft, book) == is_left
}

test "a bare zero is listed, and keeps its problem from an update, just where it's held" {
  rows = ["a = 2.01 m/s^2", "v0 = 5", "v0 = 1.00 m/s"]
  (needed, open) = (from_rest(), Problem { givens: from_rest().givens })
  expect titles_held_to(1, rows, [needed, open]).is_empty()
  expect titles_held_to(2, rows, [needed, open]) == ["Untitled: 0"]
  for (draft, is_left) in [(needed, true), (open, false)] {
    expect (update_for("", draft, 1, book_of(rows)) is none) == is_left
    expect is_listed_as_far(draft, book_of(rows)) == is_left
  }
}

test "the shortcuts list what a full check of each problem would, with the whole book" {
  mass = each("10.0 kg", "10.1 kg", "12.0 kg")
  start = each("F0 = 0", "F0 = 0 N", "F0 = 1.00 N")
  step = each("N = F0 + m g = ", "N = F0 + m g = 999 N", "N = F - m g = ")
  var draft = problem_of(["m = {mass}", "g = 9.81 m/s^2", "F = 99.9 N", start, step])
  draft.givens[0].is_own = each(false, true)
  book =
    book_of(["m = 3 s", earth, "m = 10.0 kg", "g = 32 ft/s^2", each("F0 = 0 N", "F0 = 1.00 N")])

  candidates = [Candidate("", draft)]
  for id in book.map(it => it.row.id) {
    listed = listed_under(id, candidates, rows_in_use(book, candidates))
    expect listed.map(it => it.reason)
      == if decide(draft, id, book) is some(decision) { [decision.reason()] } else { [] }
    expect listed.any(it => it.reason is none) == (update_for("", draft, id, book) is not none)
  }
}
