// Finds the problems that are held to a row of the book, and brings them into line with it.
import ./book { BookValue, Standing, standing_in }
import ./check { check }
import ./correction { apply, corrections_from }
import ./measurement { Measurement, Quantity }
import ./problem { Id, Problem }
import ./recompute { recompute }
import ./symbol { Symbol }
import ./zeros { has_zero_to_settle }

// A given that the book may hold, with the key and the heading of its problem.
pub data Usage { key key: Text, heading: Text, symbol: Symbol, value: Measurement }

// This needs no book, so it isn't done again as the list is typed.
pub fn usages_in(key: Str, problem: Problem) -> List<Usage> {
  // Only a bare zero needs the steps, for its unit. If they leave that open, it's never held.
  var lines = recompute(Problem { givens: problem.givens })
  if lines.any(line => has_zero_to_settle(line)) { lines = recompute(problem) }

  var usages = List<Usage>()
  for at, line in lines[..problem.givens.size] {
    (none, some(symbol), some(value)) = (line.trouble, line.symbol, line.shown) else continue
    if not problem.givens[at].is_own and not line.need.is_open {
      usages.push(Usage { key, heading: problem.heading(), symbol, value })
    }
  }

  usages
}

pub fn held_to(row: BookValue, usages: [Usage], book: [BookValue]) -> List<Usage> {
  usages.filter(
    it => it.symbol == row.symbol
      and standing_in(book, it.symbol, it.value, false) is :held(first)
      and first.row.id == row.row.id
  )
}

// A larger gap may be meant. One of exactly 1% mustn't be tipped over by the floats' noise.
fn is_near(row: BookValue, value: Measurement) -> Bool {
  (ours, theirs) = (row.value.quantity(), value.quantity())
  (ours.value - theirs.value).abs()
    <= ours.value.abs() / 100.0 + ours.noise.size + theirs.noise.size
}

// Returns, by their problems' keys, the held givens that aren't near their rows. An update would
// work its results out with those rows' values too, so it leaves these problems out.
pub fn far_givens(usages: [Usage], book: [BookValue]) -> Map<Text, List<Usage>> {
  var far = Map<Text, List<Usage>>()
  for usage in usages {
    if is_far(standing_in(book, usage.symbol, usage.value, false), usage.value) {
      far.get_or_insert(usage.key, []).push(usage)
    }
  }

  far
}

fn is_far(standing: Standing, value: Measurement) -> Bool {
  standing is :held(first) and not is_near(first, value)
}

// Whether a value moves by 5% at most, and isn't gained or lost. Noise mustn't tip exactly 5% over,
// but where terms nearly cancel it mustn't excuse a larger move either.
fn stays_close(typed: Quantity?, updated: Quantity?) -> Bool {
  (some(before), some(after)) = (typed, updated) else return typed is none and updated is none
  slack = min(before.noise.size + after.noise.size, before.value.abs() * 1e-9)
  (after.value - before.value).abs() <= before.value.abs() / 20.0 + slack
}

pub data Update { key: Text, before: Problem, after: Problem }

// Returns what the given's button would do, if the problem has a given that's held to the row, and
// all of its held givens are near their rows.
pub fn update_for(key: Str, problem: Problem, row: Id, book: [BookValue]) -> Update? {
  // A problem is only updated for a given that's held to this row, is near it and isn't ticked.
  claim if result is some(update) {
    update.before == problem and any at, entry in check(problem, book).entries {
      at < problem.givens.size
        and not problem.givens[at].is_own
        and entry.line.standing is :held(first)
        and first.row.id == row
        and entry.line.shown is some(typed)
        and is_near(first, typed)
    }
  }

  // There's no update for a problem that has a held given far from its row, whichever row that is.
  claim every entry in check(problem, book).entries {
    if entry.line.standing is :held(first) and entry.line.shown is some(typed) {
      is_near(first, typed) or result is none
    }
  }

  // A problem that has any other mistake is never changed.
  claim every entry in check(problem, book).entries {
    if entry.verdict is :mistake(_) and not entry.line.is_held() { result is none }
  }

  // No step moves far from what the typed givens make it, whether the other held givens are then
  // brought into line or kept as they are.
  claim if result is some(update) {
    every at, typed in recompute(problem) {
      if typed.role == :step {
        stays_close(typed.exact, check(problem, book).entries[at].line.exact)
          and stays_close(typed.exact, recompute(update.after)[at].exact)
      }
    }
  }

  report = check(problem, book)
  if report.entries.any(it => it.line.shown is some(typed) and is_far(it.line.standing, typed)) {
    return none
  }

  at = try report.entries.find_where(it => it.line.standing is :held(first) and first.row.id == row)

  var after = copy problem
  apply(edit after, corrections_from(report, at))
  Update { key, before: problem, after }
}

pub fn Update.changed_answers(self) -> Int {
  @after.answers.count(answer => not @before.answers.has(answer))
}
