// Checks a whole problem.
import ./blame { blame_is_handed_on, blames_fairly }
import ./book { BookValue }
import ./cause { Slip }
import ./drafts { past_values }
import ./excuses { excuses_for }
import ./holding { are_held_to }
import ./line { Line }
import ./precision { have_their_figures }
import ./problem { Problem }
import ./recompute { recompute }
import ./report { Report }
import ./trace { Tracer }
import ./working { are_linked, feeds, has_no_bare_temperature, is_working_of, keeps_the_laws }

pub fn check(problem: Problem, book: [BookValue] = []) -> Report {
  // No row escapes a verdict.
  claim result.entries.size == problem.givens.size + problem.steps.size + problem.answers.size

  // The lines that are judged are those that were typed, worked out from the givens.
  claim is_working_of(problem, result.lines()) and are_linked(result.lines())
  claim have_their_figures(result.lines())
  claim are_held_to(book, problem, result.lines())

  // A bare zero is never taken for a temperature.
  claim every line in result.lines() { has_no_bare_temperature(line) }

  // A held given is a mistake of its own.
  claim every entry in result.entries {
    if entry.line.is_held() { entry.verdict is :mistake(:not_the_books) }
  }

  // A result that's right without the book and wrong with it is the consequence of every held given
  // that feeds it.
  claim every at, entry in result.entries {
    if recompute(problem)[at].is_right() and is_wrong_result(entry.line) {
      every source in 0..at {
        if result.lines()[source].is_held() and feeds(result.lines(), source, at) {
          entry.verdict is :consequence(origins) and origins.has(source)
        }
      }
    }
  }

  // A solution that's stamped "Checked" adds no unlike dimensions, and prints no wrong unit.
  claim if result.is_ready() {
    every index, step in problem.steps {
      keeps_the_laws(
        step,
        result.lines()[problem.givens.size + index],
        result.lines()[..problem.givens.size + index],
      )
    }
  }

  // A consequence's origin feeds it, or misused a line that does.
  claim blames_fairly(result.entries, result.lines())

  lines = recompute(problem, book)
  past = past_values(lines)
  excuses = excuses_for(problem, lines)
  var report = Report(), tracer = Tracer(lines)
  for at, line in lines {
    invariant identical(report.lines(), lines[..at])
    invariant identical(tracer.lines, lines) and tracer.position() == at

    // A slip is first seen at the line that's reported for it.
    invariant every slip: Slip {
      if tracer.first_saw(slip) is some(seen) {
        seen < at and report.entries[seen].verdict is :mistake(:slips(slips, _)) and slips.has(slip)
      }
    }

    invariant every entry in report.entries {
      if entry.line.is_held() { entry.verdict is :mistake(:not_the_books) }
    }

    invariant every done, entry in report.entries {
      every source in excuses[done] {
        if is_wrong_result(entry.line) {
          entry.verdict is :consequence(origins) and origins.has(source)
        }
      }
    }

    spec earlier = report.entries
    report.add(line, tracer.follow(line, past[at], excuses[at]))
    proof blame_is_handed_on(earlier, report.entries, lines)
  }

  report
}

spec fn is_wrong_result(line: Line) -> Bool {
  line.trouble is none and not line.is_held() and not line.is_right()
}
