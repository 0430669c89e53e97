// Reads a problem from top to bottom, and works out every line from the givens.
import ./agreement { is_too_fine }
import ./book { BookValue, standing_in }
import ./clashes { needs_with_clashes }
import ./conversion { conversion_in }
import ./dimension { Dimension }
import ./equations { has_zero_to_settle }
import ./evaluate { Scope, evaluate }
import ./formula { Formula }
import ./holding { are_held_to, has_its_standing }
import ./kinds { Kind }
import ./line { Input, Line, Need, Trouble }
import ./measurement { Measurement }
import ./precision { figures_come_from_givens, have_their_figures, inherits_figures }
import ./problem { Answer, Given, Problem, Step }
import ./reading { try_measurement }
import ./settling { is_temperature, settle_zero }
import ./symbol { Symbol }
import ./working {
  are_linked, has_clash, has_formula, has_its_value, has_no_bare_temperature, has_values_from,
  is_answer, is_given, is_linked, is_step, is_working_of,
}
import ./zeros { choose_units }

// Returns the givens, then the steps, and then the answers.
pub fn recompute(problem: Problem, book: [BookValue] = []) -> List<Line> {
  claim result.size == problem.givens.size + problem.steps.size + problem.answers.size
  claim is_working_of(problem, result)
  claim are_held_to(book, problem, result)
  claim are_linked(result)
  claim have_their_figures(result)
  claim every line in result { has_no_bare_temperature(line) }

  // Even on a line with no value, the figures are those of a given that isn't zero.
  claim every line in result {
    if line.figures is some(count) {
      any given in result { is_measured_to(given, count) }
    }
  }

  // No given can be called outdated on account of the value that it has today.
  claim every line in result { has_changed_from_each(line) }

  // A bare zero's unit may only show further down, so a problem that has one is read twice.
  count = problem.givens.size + problem.steps.size + problem.answers.size
  lines = work_through(problem, book, List.filled(count, Need {}))
  if not lines.any(line => has_zero_to_settle(line)) { return lines }
  work_through(problem, book, needs_with_clashes(choose_units(lines, book), lines))
}

fn work_through(problem: Problem, book: [BookValue], needs: [Need]) -> List<Line> {
  // All that `recompute` claims holds whichever units are proposed for the zeros.
  claim is_working_of(problem, result) and are_held_to(book, problem, result)
  claim are_linked(result) and have_their_figures(result)
  claim every line in result {
    has_no_bare_temperature(line) and has_changed_from_each(line)
  }

  claim every line in result {
    if line.figures is some(count) {
      any given in result { is_measured_to(given, count) }
    }
  }

  var lines = List<Line>()
  for given in problem.givens {
    lines.push(given_line(given, needs[lines.size], lines, book))
  }

  for index, step in problem.steps { lines.push(step_line(step, index, needs[lines.size], lines)) }
  for index in 0..problem.answers.size {
    lines.push(answer_line(problem, index, needs[lines.size], lines))
  }

  proof figures_come_from_givens(lines)
  lines
}

spec fn is_measured_to(line: Line, count: Int) -> Bool {
  line.role == :given
    and line.taken_as() is some(taken)
    and taken.figure.digits != 0
    and taken.figure.count() == count
}

spec fn has_changed_from_each(line: Line) -> Bool {
  every earlier in line.earlier {
    line.exact is some(exact)
      and (earlier.quantity().value != exact.value
        or not earlier.unit.dimension.matches(exact.dimension))
  }
}

spec fn has_figures_from(line: Line, above: [Line]) -> Bool {
  if line.figures is some(count) {
    any source in above { source.figures == some(count) }
  }
}

fn given_line(given: Given, need: Need, above: [Line], book: [BookValue]) -> Line {
  claim is_given(given, result, above) and is_linked(result, above)
  claim inherits_figures(result, above) and has_changed_from_each(result)
  claim if result.figures is some(count) { is_measured_to(result, count) }
  claim has_its_standing(result, given.is_own, book) and has_no_bare_temperature(result)

  var line = Line { id: given.id, role: :given, name: "given {above.size + 1}", need }
  read_symbol(edit line, given.symbol, above)
  read_shown(edit line, given.value)
  if need.zeros.any(zero => is_temperature(zero, line.symbol)) {
    note(edit line, :bare_temperature(:value))
  }

  if line.symbol is some(symbol) { line.name = "given {symbol.text()}" }
  if (line.trouble, line.symbol, line.shown) is (none, some(symbol), some(shown)) {
    line.standing = standing_in(book, symbol, shown, given.is_own)
    taken = line.taken_as() else panic("a given that was read has no value")
    line.exact = taken.quantity()
    line.earlier = given.earlier
      .filter_map(text => try_measurement(text, line.symbol))
      .map(earlier => settle_zero(earlier, shown.unit.dimension, symbol))
      .filter(earlier => not are_equal(earlier, shown) and not are_equal(earlier, taken))
    line.figures = if is_exact(taken) { none } else { taken.figure.count() }
  }

  line
}

fn are_equal(a: Measurement, b: Measurement) -> Bool {
  a.quantity().value == b.quantity().value and a.unit.dimension.matches(b.unit.dimension)
}

// A zero is exact in any unit, and so is a whole number with none, such as 200 turns of wire.
fn is_exact(shown: Measurement) -> Bool {
  shown.figure.digits == 0 or (shown.figure.notation == :whole_number and shown.label.is_empty())
}

fn step_line(step: Step, index: Int, need: Need, above: [Line]) -> Line {
  proved require are_linked(above)
  claim is_step(step, result, above) and is_linked(result, above)
  claim has_figures_from(result, above) and inherits_figures(result, above)
  claim result.earlier.is_empty() and result.standing is :uncovered
  claim has_no_bare_temperature(result)

  var line = Line { id: step.id, role: :step, name: "step {index + 1}", need }
  read_symbol(edit line, step.symbol, above)
  read_formula(edit line, step.formula, above)

  // A conversion shows in a trial of the step as it's written. It's then refused before it has a
  // value, as a formula with any other trouble is.
  trial = with_result(line, step.shown, above)
  conversion = conversion_in(trial, above) else return trial
  note(edit line, :converted_by_hand(conversion))
  with_result(line, step.shown, above)
}

fn with_result(take step: Line, shown: Str, above: [Line]) -> Line {
  proved require is_linked(step, above) and step.exact is none

  if has_bare_temperature(step) { note(edit step, :bare_temperature(:formula)) }
  work_out(edit step, above)
  read_shown(edit step, shown)
  step
}

// A zero in a formula has no symbol to show that it's a difference, so all the others have to.
fn has_bare_temperature(step: Line) -> Bool {
  (some(symbol), some(formula)) = (step.symbol, step.formula) else return false
  formula.has_zero_of(Kind.temperature.dimension)
    and not (symbol.is_change() and formula.symbols().all(used => used.is_change()))
}

// An answer is checked as a step whose formula is just the symbol that it reports.
fn answer_line(problem: Problem, index: Size, need: Need, above: [Line]) -> Line {
  require index < problem.answers.size
  proved require every line in above {
    if line.exact is not none { line.symbol is not none }
  }

  claim is_answer(problem.answers[index], result, above) and is_linked(result, above)
  claim has_figures_from(result, above) and inherits_figures(result, above)
  claim result.earlier.is_empty() and result.standing is :uncovered
  claim has_no_bare_temperature(result)

  answer = problem.answers[index]
  name = if problem.answers.size == 1 { "the answer" } else { "answer {index + 1}" }
  var line = Line { id: answer.id, role: :answer, name, need }

  if find_source(answer, above) is some(source) {
    symbol = above[source].symbol else Symbol("?")
    line.symbol = symbol
    line.formula = :symbol(symbol)
    line.inputs = [Input { symbol, line: source }]
    work_out(edit line, above)

    // The formula is a lone symbol, so its value is that of the step.
    prove if line.exact is not none { identical(line.exact, above[source].exact) }
  } else {
    line.trouble = :blank(:formula)
  }

  read_shown(edit line, answer.printed)
  line
}

fn find_source(answer: Answer, above: [Line]) -> Size? {
  above.find_last_where(line => line.role == :step and (answer.step else line.id) == line.id)
}

// A line reports the first of its troubles.
fn note(edit line: Line, trouble: Trouble) {
  if line.trouble is none { line.trouble = trouble }
}

fn read_symbol(edit line: Line, text: Str, above: [Line]) {
  if text.is_blank() { return note(edit line, :blank(:symbol)) }
  symbol = Symbol.read(text) catch e { return note(edit line, :unreadable(:symbol, e.why)) }
  line.symbol = symbol
  if above.any(other => other.symbol == symbol) {
    note(
      edit line,
      :unreadable(:symbol, "{symbol.text()} already has a value above, so choose another symbol."),
    )
  }
}

fn read_formula(edit line: Line, text: Str, above: [Line]) {
  proved require are_linked(above)
    and line.formula is none
    and line.inputs.is_empty()
    and line.exact is none
  claim identical(line, Line {
    ..old line,
    formula: line.formula,
    inputs: line.inputs,
    trouble: line.trouble,
  })

  claim is_linked(line, above) and has_formula(line, text)
  claim if line.trouble is some(:fault(_)) { identical(line.trouble, (old line).trouble) }
  claim if line.trouble is none {
    (old line).trouble is none and line.formula is some(formula) and every symbol: Symbol {
      if formula.mentions(symbol) {
        any input in line.inputs { input.symbol == symbol }
      }
    }
  }

  if text.is_blank() { return note(edit line, :blank(:formula)) }
  written = Formula.read(text) catch e { return note(edit line, :unreadable(:formula, e.why)) }
  var dimensions = Deque<Dimension>()
  for dimension in line.need.zeros { dimensions.push_back(dimension) }

  formula = written.with_zeros(edit dimensions)
  line.formula = formula
  symbols = formula.symbols()
  for done, symbol in symbols {
    invariant if line.trouble is none {
      every seen in symbols[..done] {
        any input in line.inputs { input.symbol == seen }
      }
    }

    match find_line_for(symbol, above) {
      some(source) => line.inputs.push(Input { symbol, line: source })
      none => note(edit line, :unreadable(:formula, unknown_symbol(symbol)))
    }
  }
}

// A symbol with no value is one mistake however often it's used, so later uses wait on the first.
fn find_line_for(symbol: Symbol, above: [Line]) -> Size? {
  proved require are_linked(above)
  claim if result is some(at) {
    at < above.size and (above[at].symbol == symbol or above[at].exact is none)
  }

  if above.find_last_where(line => line.symbol == symbol) is some(source) { return source }
  above.find_where(line => line.formula is some(formula) and formula.symbols().has(symbol))
}

fn unknown_symbol(symbol: Symbol) -> Text {
  advice = if symbol.base.char_count() > 1 {
    " To multiply symbols, put a space between them."
  } else {
    ""
  }

  "{symbol.text()} isn’t a given or the result of an earlier step.{advice}"
}

fn work_out(edit line: Line, above: [Line]) {
  proved require is_linked(line, above) and line.exact is none
  claim identical(line, Line {
    ..old line,
    figures: line.figures,
    exact: line.exact,
    trouble: line.trouble,
  })

  claim if line.exact is not none {
    (old line).trouble is none
      and has_its_value(line, above)
      and every input in line.inputs { above[input.line].exact is not none }
  }

  claim if line.trouble is none and line.formula is not none { line.exact is not none }
  claim if (old line).trouble is not none { identical(line, old line) }
  claim if (old line).trouble is none and line.trouble is some(:fault(:unlike(_, _))) {
    has_clash(line, above)
  }

  claim line.figures == (old line).figures or has_figures_from(line, above)
  claim line.role == :given or inherits_figures(line, above)

  if line.trouble is not none { return }
  formula = copy (line.formula else return)

  var scope = Scope()
  for input in copy line.inputs {
    invariant has_values_from(scope, above)

    scope[input.symbol] = above[input.line].exact else return note(edit line, :blocked)
  }

  line.figures = line.inputs.filter_map(input => above[input.line].figures).min()
  line.exact = evaluate(formula, scope) catch fault { return note(edit line, :fault(fault)) }
}

fn read_shown(edit line: Line, text: Str) {
  if text.is_blank() { return note(edit line, :blank(:value)) }
  shown = line.read_value(text) catch e { return note(edit line, :unreadable(:value, e.why)) }
  line.shown = shown
  if line.exact is some(exact) and is_too_fine(shown, exact) { note(edit line, :too_fine) }
}
