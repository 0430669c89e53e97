import ./book { BookRow, BookValue, read_book }
import ./correction { corrections_from }
import ./figure { Figure }
import ./formula { Formula, Function, Operator }
import ./problem { Answer, Given, Problem, Step }
import ./report { Report }
import ./sheet { Sheet }
import ./symbol { Symbol }
import ./wording { note_on }

// Builds a problem from rows such as "d = 5 m was 4 m", "v = d / t = 2.5 m/s" and "2.5 m/s", which
// are a given, a step and an answer. A row may be a Str or a Text.
pub fn problem_of<Row: Shown>(rows: [Row]) -> Problem {
  var built = Problem {}
  for row in rows {
    id = built.new_id()
    match "{row}".split('=').list().map(part => part.trim()) {
      [printed] => built.answers.push(Answer { id, printed })
      [symbol, values] => {
        (value, before) = values.cut_text(" was ")
        earlier: List<Text> = if before is some(text) { [text] } else { [] }
        built.givens.push(Given { id, symbol, value, earlier })
      }
      [symbol, formula, shown] => built.steps.push(Step { id, symbol, formula, shown })
      else => panic("a row has too many parts")
    }
  }

  built
}

// Builds the book's values from rows such as "g = 9.80 m/s^2".
pub fn book_of<Row: Shown>(rows: [Row]) -> List<BookValue> {
  read_book(problem_of(rows).givens
    .map(it => BookRow { id: it.id, symbol: it.symbol, value: it.value }))
}

pub const earth = "g = 9.80 m/s^2"

// The recurring problems of the book's tests, of which only the Moon's g is meant.
pub fn climb(weight: Str = "638 N", energy: Str = "7.65 kJ") -> Problem {
  givens: List<Text> = ["m = 65.0 kg", "h = 12.0 m", "g = 9.81 m/s^2"]
  rows = givens + ["W = m g = {weight}", "U = W h = {energy}", energy]
  Problem { ..problem_of(rows), title: "Climb" }
}

pub fn fall(gravity: Str = "9.81 m/s^2") -> Problem {
  rows = ["h = 20.0 m", "g = {gravity}", "t = sqrt(2 h/g) = 2.02 s", "2.02 s"]
  Problem { ..problem_of(rows), title: "Fall" }
}

pub fn moon(is_own: Bool = false) -> Problem {
  var built = problem_of(["m = 65.0 kg", "g = 1.62 m/s^2", "W = m g = 105 N", "105 N"])
  built.givens[1].is_own = is_own
  Problem { ..built, title: "Moon" }
}

pub const gravitation = "G = 6.67e-11 N m^2/kg^2"

// Its G is near the book's, and its g isn't.
pub fn moons_mass() -> Problem {
  givens = ["g = 1.62 m/s^2", "G = 6.674e-11 N m^2/kg^2", "r = 1.74e6 m"]
  Problem { ..problem_of(givens[..] + ["M = g r^2/G = 7.35e22 kg", "7.35e22 kg"]), title: "Mass" }
}

pub const proton = "m_p = 1.67e-27 kg"

// Its m_p is near the book's, but its answer is a small difference of large masses.
pub fn deuteron() -> Problem {
  givens = ["m_p = 1.007276 u", "m_n = 1.008665 u", "m_d = 2.013553 u", "c = 2.998e8 m/s"]
  rows = givens[..] + ["E = (m_p + m_n - m_d) c^2 = 2.22 MeV", "2.22 MeV"]
  Problem { ..problem_of(rows), title: "Deuteron" }
}

// Its results are right, but its first formula has lost a 2.
pub fn landing() -> Problem {
  givens = ["h = 20.0 m", "g = 9.81 m/s^2"]
  rows = givens[..] + ["t = sqrt(h/g) = 2.02 s", "v = g t = 19.8 m/s", "19.8 m/s"]
  Problem { ..problem_of(rows), title: "Landing" }
}

pub fn lift(force: Str, net: Str) -> Problem {
  rows: List<Text> = ["m = 10.0 kg", "g = 9.81 m/s^2", "F = {force}", "N = F - m g = {net}", net]
  Problem { ..problem_of(rows), title: "Lift" }
}

pub fn from_rest(speed: Str = "0", distance: Str = "9.00 m") -> Problem {
  givens: List<Text> = ["x0 = 0", "v0 = {speed}", "a = 2.00 m/s^2", "t = 3.00 s"]
  steps: List<Text> = ["v = v0 + a t = 6.00 m/s", "x = x0 + v0 t + 1/2 a t^2 = {distance}"]
  problem_of(givens + steps + [distance])
}

// Checks givens and steps, with the last step's displayed result as the answer.
pub fn solved<Row: Shown>(rows: [Row], statement: Str = "", book: [BookValue] = []) -> Sheet {
  var built = problem_of(rows)
  built.statement = statement
  built.answers.push(Answer { id: built.new_id(), printed: built.steps.last()?.shown else "" })
  Sheet(built, book)
}

// What the line's button would put in it, and then in its consequences.
pub fn offered(report: Report, at: Size) -> List<Text> {
  corrections_from(report, at).map(correction => correction.text)
}

// Sums up what the author sees: the stamp, each line that isn't right, and each query.
pub fn outline(sheet: Sheet, has_buttons: Bool = true) -> Text {
  var parts: List<Text> = [sheet.outcome.status.label]
  for at, entry in sheet.report.entries {
    if entry.verdict is :correct { continue }
    offer = if has_buttons and offered(sheet.report, at) is [own, ..] { ", use {own}" } else { "" }
    parts.push("{entry.line.name}: {note_on(sheet.report, at).title}{offer}")
  }

  (parts + sheet.queries.map(query => query.text)).join(" | ")
}

pub type Leaf = a | b | c | two | half | angle | pi

// Each move wraps the formula so far. `double` joins it to what it was one move earlier.
pub type Move =
  | negate
  | call(Function)
  | raise(Leaf, is_left: Bool)
  | join(Operator, Leaf, is_left: Bool)
  | double(Operator)

pub type Moves = List<Move> where it.size <= 6

pub fn formula_from(moves: Moves) -> Formula {
  var built = leaf_formula(:a), before = leaf_formula(:b)
  for move in moves {
    next: Formula = match move {
      :negate => :negative(built)
      :call(function) => :call(function, built)
      :raise(leaf, true) => :power(leaf_formula(leaf), built)
      :raise(leaf, false) => :power(built, leaf_formula(leaf))
      :join(operator, leaf, true) => :binary(operator, leaf_formula(leaf), built)
      :join(operator, leaf, false) => :binary(operator, built, leaf_formula(leaf))
      :double(operator) => :binary(operator, before, built)
    }

    before = built
    built = next
  }

  built
}

fn leaf_formula(leaf: Leaf) -> Formula {
  match leaf {
    :a | :b | :c => :symbol(Symbol(leaf.name))
    :two => :number(Figure { digits: 2, place: 0, notation: :whole_number })
    :half => :number(Figure { digits: 5, place: -1 })
    :angle => :degrees(Figure { digits: 35, place: 0, notation: :whole_number })
    :pi => :pi
  }
}
