// Offers to put the recomputed value in place of a wrong or missing one.
import ./agreement { agrees }
import ./doubt { rests_on_doubt, spread_of_doubt }
import ./line { Line }
import ./problem { Answer, Given, Id, Problem, Step }
import ./report { Report }

pub data Correction { id: Id, text: Text }

// Returns the line's own correction, followed by those of its consequences.
pub fn corrections_from(report: Report, at: Size) -> List<Correction> {
  // Each is for a wrong line, and none is for a line that's in doubt or is fed by one.
  claim every correction in result {
    any target, entry in report.entries {
      mends(correction, entry.line) and not rests_on_doubt(report, target)
    }
  }

  own = correction_of(report.entries[at].line) else return []
  doubted = spread_of_doubt(report)
  if doubted[at] { return [] }

  consequences = report.consequences_of(at).filter(later => not doubted[later])
  [own] + consequences.filter_map(later => correction_of(report.entries[later].line))
}

// The line isn't right, and the correction is the row that it's held to, or else a right way to
// print its recomputed value.
spec fn mends(correction: Correction, line: Line) -> Bool {
  correction.id == line.id
    and not line.is_right()
    and if line.standing is :held(first) {
      correction.text == first.row.value
    } else {
      line.exact is some(exact)
        and line.read_value(correction.text) returns reread
        and agrees(reread, exact)
    }
}

// If both the unit and the number are wrong, the formula is the likelier culprit, and copying its
// result would only hide that.
fn correction_of(line: Line) -> Correction? {
  claim if result is some(correction) { mends(correction, line) }

  exact = try line.exact
  if line.is_right() { return none }
  if line.standing is :held(first) { return Correction { id: line.id, text: first.row.value } }
  if line.shown is some(shown)
      and not shown.unit.dimension.matches(exact.dimension)
      and not shown.figure.is_rounding_of(exact.value) {
    return none
  }

  // A value may not survive being printed, as when it's too large for the author's unit.
  text = (try line.true_value(line.fair_figures())).text()
  reread = line.read_value(text) catch _ { return none }
  if agrees(reread, exact) { Correction { id: line.id, text } } else { none }
}

pub fn apply(edit problem: Problem, corrections: [Correction]) {
  // Nothing changes but the givens' values, displayed results and printed answers that the
  // corrections name, and the earlier values of those givens.
  spec before = old problem
  claim problem
    == Problem { ..before, givens: problem.givens, steps: problem.steps, answers: problem.answers }
  claim problem.givens.size == before.givens.size and every at, given in problem.givens {
    given == before.givens[at] or any correction in corrections {
      correction.id == given.id
        and given == Given { ..before.givens[at], value: correction.text, earlier: given.earlier }
    }
  }

  claim problem.steps.size == before.steps.size and every at, step in problem.steps {
    step == before.steps[at] or any correction in corrections {
      correction.id == step.id and step == Step { ..before.steps[at], shown: correction.text }
    }
  }

  claim problem.answers.size == before.answers.size and every at, answer in problem.answers {
    answer == before.answers[at] or any correction in corrections {
      correction.id == answer.id
        and answer == Answer { ..before.answers[at], printed: correction.text }
    }
  }

  for correction in corrections {
    for edit given in problem.givens {
      if given.id != correction.id { continue }
      given.remember_value()
      given.value = correction.text
    }

    for edit step in problem.steps {
      if step.id == correction.id { step.shown = correction.text }
    }

    for edit answer in problem.answers {
      if answer.id == correction.id { answer.printed = correction.text }
    }
  }
}
