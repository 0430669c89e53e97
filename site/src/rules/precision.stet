// The rule for how many figures a result is held to. None of this ever runs.
import ./line { Line }
import ./working { are_linked, feeds }

// Each line that has a value is held to the figures of the least precise given that feeds it, and
// has no limit only if all of those are exact.
pub spec fn have_their_figures(lines: [Line]) -> Bool {
  every at, line in lines {
    if line.exact is not none { has_least_figures(lines, at) }
  }
}

spec fn has_least_figures(lines: [Line], at: Int) -> Bool {
  0 <= at < lines.size
    and (every source, given in lines {
      if feeds(lines, source, at) and measured_figures(given) is some(count) {
        lines[at].figures is some(limit) and limit <= count
      }
    })
    and if lines[at].figures is some(limit) {
      any source, given in lines {
        feeds(lines, source, at) and measured_figures(given) == limit
      }
    }
}

// The figures of a given that's neither zero nor a whole number with no unit.
spec fn measured_figures(line: Line) -> Int? {
  (:given, some(shown)) = (line.role, line.taken_as()) else return none
  is_count = shown.figure.notation == :whole_number and shown.label == ""
  if shown.figure.digits == 0 or is_count { none } else { shown.figure.count() }
}

// This is the same rule for one line, in terms of the lines that it uses directly.
pub spec fn inherits_figures(line: Line, above: [Line]) -> Bool {
  if line.exact is none { return true }
  if line.role == :given {
    return line.inputs.is_empty() and line.figures == measured_figures(line)
  }

  (every input in line.inputs {
    input.line < above.size
      and if above[input.line].figures is some(count) {
        line.figures is some(limit) and limit <= count
      }
  })
    and if line.figures is not none {
      any input in line.inputs {
        input.line < above.size and above[input.line].figures == line.figures
      }
    }
}

pub proof fn figures_come_from_givens(lines: [Line]) {
  require are_linked(lines) and every at, line in lines { inherits_figures(line, lines[..at]) }
  claim have_their_figures(lines)

  prove every at, line in lines {
    if line.exact is not none { has_least_figures(lines, at) }
  } by {
    figures_at(lines, at)
  }
}

proof fn figures_at(lines: [Line], at: Int) {
  require are_linked(lines)
    and every index, line in lines { inherits_figures(line, lines[..index]) }
  require 0 <= at < lines.size and lines[at].exact is not none
  claim has_least_figures(lines, at)
  decreases at

  prove every input in lines[at].inputs { has_least_figures(lines, input.line) } by {
    figures_at(lines, input.line)
  }
}
