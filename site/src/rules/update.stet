// Decides whether a problem that's held to a row of the book is brought into line with it.
import ./book { BookValue }
import ./check { check }
import ./correction { apply, corrections_from }
import ./line { Line }
import ./measurement { Measurement }
import ./problem { Id, Problem }
import ./quantity { Quantity }
import ./recompute { recompute }
import ./report { Report }

// Why a problem is left out. These have the symbols of givens, and the names of lines and of a
// step.
pub type Reason = far_givens(List<Text>) | mistakes(List<Text>) | large_move(Text)

// An update has the problem as the held given's button would leave it.
pub type Decision = update(Problem) | leave_out(Reason)

pub fn Decision.reason(self) -> Reason? {
  if self is :leave_out(reason) { reason } else { none }
}

// Both the list on the screen and its button go by this. It gives the first reason that applies,
// and returns none if no given is held to the row.
pub fn decide(problem: Problem, row: Id, book: [BookValue]) -> Decision? {
  report = check(problem, book)
  held = try report.entries.find_where(it => it.line.is_held_to(row))
  givens = report.entries[..problem.givens.size].map(it => it.line)
  if far_givens(givens) is some(reason) { return :leave_out(reason) }
  if other_mistakes(report) is some(reason) { return :leave_out(reason) }

  var after = copy problem
  apply(edit after, corrections_from(report, held))
  if large_move(report, problem, after) is some(reason) { return :leave_out(reason) }
  :update(after)
}

// An update works its results out with every held given's row, so all of them have to be near.
pub fn far_givens(givens: [Line]) -> Reason? {
  claim (result is none) == every given in givens { not is_far(given) }

  far = givens.filter(given => is_far(given))
  if far.is_empty() { none } else { :far_givens(far.map(given => given.symbol_text())) }
}

fn is_far(given: Line) -> Bool {
  given.standing is :held(first) and given.shown is some(typed) and not is_near(first, typed)
}

// A larger gap may be meant. One of exactly 1% mustn't be tipped over by the floats' noise.
fn is_near(row: BookValue, value: Measurement) -> Bool {
  (ours, theirs) = (row.value.quantity(), value.quantity())
  (ours.value - theirs.value).abs()
    <= ours.value.abs() / 100.0 + ours.noise.size + theirs.noise.size
}

fn other_mistakes(report: Report) -> Reason? {
  mistakes = report.entries.filter(it => it.verdict is :mistake(_) and not it.line.is_held())
  if mistakes.is_empty() { none } else { :mistakes(mistakes.map(it => it.line.name)) }
}

// The results are corrected with every held given's row, but only one given is replaced. The others
// may yet be ticked as their own, so a step has to stay close both ways.
fn large_move(report: Report, before: Problem, after: Problem) -> Reason? {
  typed = recompute(before)
  moved = first_to_move(typed, report.entries.map(it => it.line.exact))
    else try first_to_move(typed, recompute(after).map(line => line.exact))
  :large_move(typed[moved].name)
}

fn first_to_move(typed: [Line], values: [Quantity?]) -> Size? {
  claim if result is none {
    every at, line in typed { line.role != :step or stays_close(line.exact, values[at]) }
  }

  for at, line in typed {
    if line.role == :step and not stays_close(line.exact, values[at]) { return at }
  }

  none
}

// Whether a value moves by 5% at most, and isn't gained or lost. Noise mustn't tip exactly 5% over,
// but where terms nearly cancel it mustn't excuse a larger move either.
fn stays_close(typed: Quantity?, updated: Quantity?) -> Bool {
  (some(before), some(after)) = (typed, updated) else return typed is none and updated is none
  slack = min(before.noise.size + after.noise.size, before.value.abs() * 1e-9)
  (after.value - before.value).abs() <= before.value.abs() / 20.0 + slack
}

pub data Update { key: Text, before: Problem, after: Problem }

// Returns none if the problem is left out, or isn't held to the row.
pub fn update_for(key: Str, problem: Problem, row: Id, book: [BookValue]) -> Update? {
  // A problem is only updated for a given that's held to this row, is near it and isn't ticked.
  claim if result is some(update) {
    update.before == problem and any at, entry in check(problem, book).entries {
      at < problem.givens.size
        and not problem.givens[at].is_own
        and entry.line.standing is :held(first)
        and first.row.id == row
        and entry.line.shown is some(typed)
        and is_near(first, typed)
    }
  }

  // There's no update for a problem that has a held given far from its row, whichever row that is.
  claim every entry in check(problem, book).entries {
    if entry.line.standing is :held(first) and entry.line.shown is some(typed) {
      is_near(first, typed) or result is none
    }
  }

  // A problem that has any other mistake is never changed.
  claim every entry in check(problem, book).entries {
    if entry.verdict is :mistake(_) and not entry.line.is_held() { result is none }
  }

  // No step moves far from what the typed givens make it, whether the other held givens are then
  // brought into line or kept as they are.
  claim if result is some(update) {
    every at, typed in recompute(problem) {
      if typed.role == :step {
        stays_close(typed.exact, check(problem, book).entries[at].line.exact)
          and stays_close(typed.exact, recompute(update.after)[at].exact)
      }
    }
  }

  some(:update(after)) = decide(problem, row, book) else return none
  Update { key, before: problem, after }
}

pub fn Update.changed_answers(self) -> Int {
  @after.answers.count(answer => not @before.answers.has(answer))
}
