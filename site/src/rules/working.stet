// What it means for lines to be the working of a problem, which `recompute` and `check` are proved
// to deliver. None of this ever runs.
import ./dimension { Dimension }
import ./evaluate { Scope, evaluate }
import ./formula { Formula }
import ./laws { adds_unlike, lawful_dimension }
import ./line { Line }
import ./problem { Answer, Given, Problem, Step }
import ./symbol { Symbol }

// There's a line for each given, then for each step, and then for each answer.
pub spec fn is_working_of(problem: Problem, lines: [Line]) -> Bool {
  first_step = problem.givens.size
  first_answer = first_step + problem.steps.size
  lines.size == first_answer + problem.answers.size and every at, line in lines {
    if at < first_step {
      is_given(problem.givens[at], line, lines[..at])
    } else if at < first_answer {
      is_step(problem.steps[at - first_step], line, lines[..at])
    } else {
      is_answer(problem.answers[at - first_answer], line, lines[..at])
    }
  }
}

// A given's value is just what's written, or else the book's value that it's held to.
pub spec fn is_given(given: Given, line: Line, above: [Line]) -> Bool {
  opaque
  line.role == :given
    and line.id == given.id
    and shows(line, given.value)
    and line.formula is none
    and if line.exact is some(exact) {
      defines(line, given.symbol, above)
        and line.shown is some(shown)
        and if line.standing is :held(first) {
          identical(exact, first.value.quantity())
        } else {
          identical(exact, shown.quantity())
        }
    }
}

// A step's value is its formula's, with the recomputed values of the lines above it.
pub spec fn is_step(step: Step, line: Line, above: [Line]) -> Bool {
  opaque
  line.role == :step
    and line.id == step.id
    and shows(line, step.shown)
    and has_formula(line, step.formula)
    and (if line.trouble is some(:fault(:unlike(_, _))) { has_clash(line, above) })
    and if line.exact is not none {
      defines(line, step.symbol, above) and has_its_value(line, above)
    }
}

pub spec fn has_formula(line: Line, text: Str) -> Bool {
  if line.formula is some(formula) {
    Formula.read(text) returns written and formula.is_reading_of(written)
  }
}

pub spec fn has_clash(line: Line, above: [Line]) -> Bool {
  line.formula is some(formula) and any scope: Scope {
    has_values_from(scope, above) and adds_unlike(formula, scope)
  }
}

pub spec fn has_its_value(line: Line, above: [Line]) -> Bool {
  line.formula is some(formula) and any scope: Scope {
    has_values_from(scope, above)
      and evaluate(formula, scope) returns value
      and identical(line.exact, some(value))
  }
}

// The step's formula adds no unlike dimensions, and has the dimension of its displayed result.
pub spec fn keeps_the_laws(step: Step, line: Line, above: [Line]) -> Bool {
  has_formula(line, step.formula)
    and line.formula is some(formula)
    and line.shown is some(shown)
    and any scope: Scope {
      has_values_from(scope, above)
        and not adds_unlike(formula, scope)
        and lawful_dimension(formula, scope) is some(dimension)
        and shown.unit.dimension.matches(dimension)
    }
}

// A zero with no unit is only taken to be in kelvins where it's a difference: on a line whose
// symbol is one, and in a formula only if all of its symbols are too.
pub spec fn has_no_bare_temperature(line: Line) -> Bool {
  kelvins = Dimension(kelvin: 1)
  is_difference = line.symbol is some(symbol) and symbol.is_change()
  (if line.shown is some(shown) and shown.figure.digits == 0 and shown.label == "" {
    is_difference or not shown.unit.dimension.matches(kelvins)
  })
    and if line.exact is not none
        and line.formula is some(formula)
        and formula.has_zero_of(kelvins) {
          is_difference and every used: Symbol { used.is_change() or not formula.mentions(used) }
        }
}

// An answer has the symbol and the value of the step that it names, or else of the last step.
pub spec fn is_answer(answer: Answer, line: Line, above: [Line]) -> Bool {
  opaque
  line.role == :answer
    and line.id == answer.id
    and shows(line, answer.printed)
    and line.formula == line.symbol.map(symbol => Formula.symbol(symbol))
    and if line.exact is not none {
      any at, step in above {
        step.role == :step
          and (if answer.step is some(id) {
            step.id == id
          } else {
            every later in at + 1..above.size { above[later].role != :step }
          })
          and step.symbol == line.symbol
          and identical(step.exact, line.exact)
      }
    }
}

pub spec fn has_values_from(scope: Scope, above: [Line]) -> Bool {
  every symbol, value in scope {
    any line in above { line.symbol == symbol and identical(line.exact, some(value)) }
  }
}

// No symbol is given a second value.
spec fn defines(line: Line, text: Str, above: [Line]) -> Bool {
  Symbol.read(text) returns symbol
    and line.symbol == symbol
    and every other in above { other.symbol != symbol }
}

// The line displays what was typed, and only lacks a value if it has a trouble that says why.
spec fn shows(line: Line, text: Str) -> Bool {
  (line.trouble is not none or (line.shown is not none and line.exact is not none))
    and if line.shown is some(shown) {
      line.read_value(text) returns written and identical(written, shown)
    }
}

// Each of the line's inputs is a symbol in its formula, and points to a line above. If the line has
// a value, there's an input for every symbol, and it points to the line that has that symbol.
pub spec fn is_linked(line: Line, above: [Line]) -> Bool {
  (every input in line.inputs {
    input.line < above.size
      and line.formula is some(formula)
      and formula.mentions(input.symbol)
      and if above[input.line].exact is not none { above[input.line].symbol == input.symbol }
  })
    and if line.exact is not none {
      (every input in line.inputs { above[input.line].exact is not none })
        and every symbol: Symbol {
          if line.formula is some(formula) and formula.mentions(symbol) {
            any input in line.inputs { input.symbol == symbol }
          }
        }
    }
}

pub spec fn are_linked(lines: [Line]) -> Bool {
  every at, line in lines { is_linked(line, lines[..at]) }
}

// Whether the line at `source` is the one at `at`, or is used by it, however indirectly.
pub spec fn feeds(lines: [Line], source: Int, at: Int) -> Bool {
  claim if result { 0 <= source <= at < lines.size }
  decreases max(at, 0)

  if not (0 <= at < lines.size) { return false }
  source == at
    or any input in lines[at].inputs { input.line < at and feeds(lines, source, input.line) }
}
