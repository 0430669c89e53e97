// Offers to put the recomputed value in place of a wrong or missing one.
import ./line { Line }
import ./problem { Id, Problem }
import ./report { Report }

pub data Correction { id: Id, text: Text }

// Returns the line's own correction, followed by those of its consequences.
pub fn corrections_from(report: Report, at: Size) -> List<Correction> {
  own = correction_of(report.entries[at].line) else return []
  [own] + report.consequences_of(at).filter_map(later => correction_of(report.entries[later].line))
}

// If both the unit and the number are wrong, the formula is the likelier culprit, and copying its
// result would only hide that.
fn correction_of(line: Line) -> Correction? {
  exact = try line.exact
  if line.is_right() { return none }
  if line.shown is some(shown)
      and not shown.unit.dimension.matches(exact.dimension)
      and not shown.figure.is_rounding_of(exact.value) {
    return none
  }

  // A value may not survive being printed, as when it's too large for the author's unit.
  text = (try line.true_value(line.fair_figures())).text()
  reread = line.read_value(text) catch _ { return none }
  if reread.states(exact) { Correction { id: line.id, text } } else { none }
}

pub fn apply(edit problem: Problem, corrections: [Correction]) {
  for correction in corrections {
    for edit step in problem.steps {
      if step.id == correction.id { step.shown = correction.text }
    }

    for edit answer in problem.answers {
      if answer.id == correction.id { answer.printed = correction.text }
    }
  }
}
