// Checks a whole problem.
import ./blame { blame_is_handed_on, blames_fairly }
import ./book { BookValue }
import ./cause { Slip }
import ./drafts { past_values }
import ./excuses { excuses_for }
import ./precision { have_their_figures }
import ./problem { Problem }
import ./recompute { recompute }
import ./report { Report }
import ./trace { Tracer }
import ./working { are_linked, is_working_of, keeps_the_laws }

pub fn check(problem: Problem, book: [BookValue] = []) -> Report {
  // No row escapes a verdict.
  claim result.entries.size == problem.givens.size + problem.steps.size + problem.answers.size

  // The lines that are judged are those that were typed, worked out from the givens.
  claim is_working_of(problem, result.lines()) and are_linked(result.lines())
  claim have_their_figures(result.lines())

  // A solution that's stamped "Checked" adds no unlike dimensions, and prints no wrong unit.
  claim if result.is_ready() {
    every index, step in problem.steps {
      keeps_the_laws(
        step,
        result.lines()[problem.givens.size + index],
        result.lines()[..problem.givens.size + index],
      )
    }
  }

  // A consequence's origin feeds it, or misused a line that does.
  claim blames_fairly(result.entries, result.lines())

  lines = recompute(problem, book)
  past = past_values(lines)
  excuses = excuses_for(problem, lines)
  var report = Report(), tracer = Tracer(lines)
  for at, line in lines {
    invariant identical(report.lines(), lines[..at])
    invariant identical(tracer.lines, lines) and tracer.position() == at

    // A slip is first seen at the line that's reported for it.
    invariant every slip: Slip {
      if tracer.first_saw(slip) is some(seen) {
        seen < at and report.entries[seen].verdict is :mistake(:slips(slips, _)) and slips.has(slip)
      }
    }

    spec earlier = report.entries
    report.add(line, tracer.follow(line, past[at], excuses[at]))
    proof blame_is_handed_on(earlier, report.entries, lines)
  }

  report
}
