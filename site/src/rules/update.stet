// Finds the problems that are held to a row of the book, and brings them into line with it.
import ./book { BookRow, BookValue, Standing, standing_in }
import ./check { check }
import ./correction { apply, corrections_from }
import ./line { Line }
import ./measurement { Measurement, Quantity }
import ./problem { Id, Problem }
import ./recompute { recompute }
import ./report { Report }
import ./symbol { Symbol }
import ./zeros { has_zero_to_settle }

// A given that the book may hold, with the key and the heading of its problem.
pub data Usage { key key: Text, heading: Text, symbol: Symbol, value: Measurement }

// This needs no book, so it isn't done again as the list is typed.
pub fn usages_in(key: Str, problem: Problem) -> List<Usage> {
  // Only a bare zero needs the steps, for its unit. If they leave that open, it's never held.
  var lines = recompute(Problem { givens: problem.givens })
  if lines.any(line => has_zero_to_settle(line)) { lines = recompute(problem) }

  var usages = List<Usage>()
  for at, line in lines[..problem.givens.size] {
    (none, some(symbol), some(value)) = (line.trouble, line.symbol, line.shown) else continue
    if not problem.givens[at].is_own and not line.need.is_open {
      usages.push(Usage { key, heading: problem.heading(), symbol, value })
    }
  }

  usages
}

pub fn held_to(row: BookValue, usages: [Usage], book: [BookValue]) -> List<Usage> {
  usages.filter(
    it => it.symbol == row.symbol
      and standing_in(book, it.symbol, it.value, false) is :held(first)
      and first.row.id == row.row.id
  )
}

// Returns all of the book that bears on these givens: the rows that cover one, without meanings.
pub fn rows_in_use(book: [BookValue], usages: [Usage]) -> List<BookValue> {
  book
    .filter(known => usages.any(it => known.covers(it.symbol, it.value)))
    .map(known => BookValue { ..known, row: BookRow { ..known.row, meaning: "" } })
}

// A larger gap may be meant. One of exactly 1% mustn't be tipped over by the floats' noise.
fn is_near(row: BookValue, value: Measurement) -> Bool {
  (ours, theirs) = (row.value.quantity(), value.quantity())
  (ours.value - theirs.value).abs()
    <= ours.value.abs() / 100.0 + ours.noise.size + theirs.noise.size
}

// Returns, by their problems' keys, the held givens that aren't near their rows. An update would
// work its results out with those rows' values too, so it leaves these problems out.
pub fn far_givens(usages: [Usage], book: [BookValue]) -> Map<Text, List<Usage>> {
  var far = Map<Text, List<Usage>>()
  for usage in usages {
    if is_far(standing_in(book, usage.symbol, usage.value, false), usage.value) {
      far.get_or_insert(usage.key, []).push(usage)
    }
  }

  far
}

fn is_far(standing: Standing, value: Measurement) -> Bool {
  standing is :held(first) and not is_near(first, value)
}

// Whether a value moves by 5% at most, and isn't gained or lost. Noise mustn't tip exactly 5% over,
// but where terms nearly cancel it mustn't excuse a larger move either.
fn stays_close(typed: Quantity?, updated: Quantity?) -> Bool {
  (some(before), some(after)) = (typed, updated) else return typed is none and updated is none
  slack = min(before.noise.size + after.noise.size, before.value.abs() * 1e-9)
  (after.value - before.value).abs() <= before.value.abs() / 20.0 + slack
}

// Why a problem whose givens are all near is still left out. Each has the names of lines.
pub type Risk = mistakes(List<Text>) | large_move(Text)

pub fn risk_of_updating(problem: Problem, row: Id, book: [BookValue]) -> Risk? {
  report = check(problem, book)
  risk_in(report, problem, try brought_into_line(problem, report, row))
}

fn brought_into_line(take problem: Problem, report: Report, row: Id) -> Problem? {
  at = try report.entries.find_where(it => it.line.standing is :held(first) and first.row.id == row)
  apply(edit problem, corrections_from(report, at))
  problem
}

fn risk_in(report: Report, before: Problem, after: Problem) -> Risk? {
  mistakes = report.entries.filter(it => it.verdict is :mistake(_) and not it.line.is_held())
  if not mistakes.is_empty() { return :mistakes(mistakes.map(it => it.line.name)) }

  // The results are corrected with every held given's row, but only one given is replaced. The
  // others may yet be ticked as their own, so a step has to stay close both ways.
  typed = recompute(before)
  moved = first_to_move(typed, report.entries.map(it => it.line.exact))
    else try first_to_move(typed, recompute(after).map(line => line.exact))
  :large_move(typed[moved].name)
}

fn first_to_move(typed: [Line], values: [Quantity?]) -> Size? {
  claim if result is none {
    every at, line in typed { line.role != :step or stays_close(line.exact, values[at]) }
  }

  for at, line in typed {
    if line.role == :step and not stays_close(line.exact, values[at]) { return at }
  }

  none
}

pub data Update { key: Text, before: Problem, after: Problem }

// Returns what the given's button would do, if the problem has a given that's held to the row, all
// of its held givens are near their rows, and there's no other risk.
pub fn update_for(key: Str, problem: Problem, row: Id, book: [BookValue]) -> Update? {
  // A problem is only updated for a given that's held to this row, is near it and isn't ticked.
  claim if result is some(update) {
    update.before == problem and any at, entry in check(problem, book).entries {
      at < problem.givens.size
        and not problem.givens[at].is_own
        and entry.line.standing is :held(first)
        and first.row.id == row
        and entry.line.shown is some(typed)
        and is_near(first, typed)
    }
  }

  // There's no update for a problem that has a held given far from its row, whichever row that is.
  claim every entry in check(problem, book).entries {
    if entry.line.standing is :held(first) and entry.line.shown is some(typed) {
      is_near(first, typed) or result is none
    }
  }

  // A problem that has any other mistake is never changed.
  claim every entry in check(problem, book).entries {
    if entry.verdict is :mistake(_) and not entry.line.is_held() { result is none }
  }

  // No step moves far from what the typed givens make it, whether the other held givens are then
  // brought into line or kept as they are.
  claim if result is some(update) {
    every at, typed in recompute(problem) {
      if typed.role == :step {
        stays_close(typed.exact, check(problem, book).entries[at].line.exact)
          and stays_close(typed.exact, recompute(update.after)[at].exact)
      }
    }
  }

  report = check(problem, book)
  if report.entries.any(it => it.line.shown is some(typed) and is_far(it.line.standing, typed)) {
    return none
  }

  after = try brought_into_line(problem, report, row)
  if risk_in(report, problem, after) is none {
    Update { key, before: problem, after }
  } else {
    none
  }
}

pub fn Update.changed_answers(self) -> Int {
  @after.answers.count(answer => not @before.answers.has(answer))
}
