// Finds the problems that are held to a row of the book, and brings them into line with it.
import ./book { BookValue, standing_in }
import ./check { check }
import ./correction { apply, corrections_from }
import ./measurement { Measurement }
import ./problem { Id, Problem }
import ./recompute { recompute }
import ./symbol { Symbol }

// A given that the book may hold, with the key and the heading of its problem.
pub data Usage { key key: Text, heading: Text, symbol: Symbol, value: Measurement }

// This needs no book, so it isn't done again as the list is typed.
pub fn usages_in(key: Str, problem: Problem) -> List<Usage> {
  var usages = List<Usage>()
  for at, line in recompute(Problem { givens: problem.givens }) {
    (none, some(symbol), some(value)) = (line.trouble, line.symbol, line.shown) else continue
    if not problem.givens[at].is_own {
      usages.push(Usage { key, heading: problem.heading(), symbol, value })
    }
  }

  usages
}

pub fn held_to(row: BookValue, usages: [Usage], book: [BookValue]) -> List<Usage> {
  usages.filter(
    it => it.symbol == row.symbol
      and standing_in(book, it.symbol, it.value, false) is :held(first)
      and first.row.id == row.row.id
  )
}

// A larger gap may be meant. One of exactly 1% mustn't be tipped over by the floats' noise.
pub fn is_near(row: BookValue, value: Measurement) -> Bool {
  (ours, theirs) = (row.value.quantity(), value.quantity())
  (ours.value - theirs.value).abs()
    <= ours.value.abs() / 100.0 + ours.noise.size + theirs.noise.size
}

pub data Update { key: Text, before: Problem, after: Problem }

// Returns what the given's button would do, if the problem has a given that's held to the row and
// is near it.
pub fn update_for(key: Str, problem: Problem, row: Id, book: [BookValue]) -> Update? {
  // A problem is only updated for a given that's held to this row, is near it and isn't ticked.
  claim if result is some(update) {
    update.before == problem and any at, entry in check(problem, book).entries {
      at < problem.givens.size
        and not problem.givens[at].is_own
        and entry.line.standing is :held(first)
        and first.row.id == row
        and entry.line.shown is some(typed)
        and is_near(first, typed)
    }
  }

  report = check(problem, book)
  at = try report.entries.find_where(
    entry => entry.line.standing is :held(first)
      and first.row.id == row
      and entry.line.shown is some(typed)
      and is_near(first, typed)
  )

  var after = copy problem
  apply(edit after, corrections_from(report, at))
  Update { key, before: problem, after }
}

pub fn Update.changed_answers(self) -> Int {
  @after.answers.count(answer => not @before.answers.has(answer))
}
