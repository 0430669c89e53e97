// Checks a whole problem.
import ./drafts { past_values }
import ./problem { Problem }
import ./recompute { recompute }
import ./report { Report }
import ./trace { Tracer }

pub fn check(problem: Problem) -> Report {
  // No row escapes a verdict.
  claim result.entries.size == problem.givens.size + problem.steps.size + problem.answers.size

  lines = recompute(problem)
  past = past_values(lines)
  var report = Report(), tracer = Tracer()
  for at, line in lines { report.add(line, tracer.follow(line, past[at])) }

  report
}
