import ./helpers { problem_of }
import ./recompute { recompute }

// Judges each line as if the search had blamed the one above it.
fn judged_in_a_chain(rows: [Str]) -> List<Verdict> {
  var report = Report()
  for at, line in recompute(problem_of(rows)) {
    report.add(line, Finding { cause: :unexplained, inherited: [max(at - 1, 0)] })
  }

  report.entries.map(entry => entry.verdict)
}

test "blame skips right lines, and goes back to where the mistake begins" {
  found = judged_in_a_chain(["a = 2 m", "b = 2 a = 5 m", "c = 3 b = 15 m", "15 m"])
  expect found == [:correct, :mistake(:unexplained), :consequence([1]), :consequence([1])]
}

test "a line that can't be worked out waits on the one that's unfinished" {
  expect judged_in_a_chain(["a = ", "b = 2 a = 4 m", "4 m"])
    == [:unfinished, :waiting([0]), :waiting([0])]
}

expect not Report().is_ready()
