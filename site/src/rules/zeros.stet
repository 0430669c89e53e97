// Finds the unit that the solution needs for each bare zero. These are only proposals, since every
// formula is then worked out with them just as if they had been written.
import ./book { BookValue }
import ./dimension { Dimension }
import ./evaluate { exact_value }
import ./formula { Formula }
import ./fraction { Fraction }
import ./kinds { Kind }
import ./line { Line, Need }
import ./symbol { Symbol }
import ./unknowns { Term, Unknowns }

// A line's dimension, the ratios that its formula needs to be pure numbers, and its bare zeros.
type Working { term: Term? = none, ratios: List<Term> = [], zeros: List<Term> = [] }

type Solver { unknowns: Unknowns = Unknowns(), scope: Map<Symbol, Term> = Map() }

pub fn has_zero_to_settle(line: Line) -> Bool {
  line.role == :given and line.shown is some(shown) and shown.is_bare_zero()
}

// Returns each line's need. Where lines disagree, formulas count for more than displayed units,
// and a line that's at odds with itself or with those above counts least. So one slip doesn't give
// a zero a unit that makes sound lines look wrong.
pub fn needs_of(lines: [Line], book: [BookValue]) -> List<Need> {
  var solver = Solver {}, workings = List<Working>()
  var displayed = List<Term>(), doubtful = List<Term>()
  for line in lines {
    working = solver.working_of(line)
    var handed_on = copy working.term
    if handed_on is none or not solver.accept(working, line) {
      // Later lines may use what this one comes to, or what it displays.
      handed_on = solver.unknowns.add()
      doubtful.extend(working.ratios)
      doubtful.extend(ratio_of(working.term, handed_on))
      doubtful.extend(ratio_of(handed_on, written_unit(line)))
    } else {
      displayed.extend(ratio_of(handed_on, written_unit(line)))
    }

    if (line.role, line.symbol, handed_on) is (:given | :step, some(symbol), some(term)) {
      solver.scope[symbol] = term
    }

    workings.push(working)
  }

  for ratio in displayed + doubtful { solver.unknowns.impose(ratio) }
  are_open =
    workings.map(it => it.term is some(term) and solver.unknowns.dimension_of(term) is none)
  var unwanted = List<Term>()
  for at, line in lines { unwanted.extend(unwanted_in(workings[at], line, book)) }

  solver.unknowns.settle(unwanted)
  List.filled_by(lines.size, at => Need {
    zeros: workings[at].zeros.map(zero => solver.unknowns.dimension_of(zero) else Dimension()),
    is_open: are_open[at],
  })
}

// A zero that could have any unit mustn't be refused on account of the one that it's given. So it's
// neither made a temperature, nor covered by a row of the book that has another value.
fn unwanted_in(working: Working, line: Line, book: [BookValue]) -> List<Term> {
  temperature = Term(Kind.temperature.dimension)
  rows = book.filter(row => row.symbol == line.symbol and row.value.quantity().value != 0.0)
  ratio_of(working.term, temperature)
    + rows.flat_map(row => ratio_of(working.term, Term(row.value.unit.dimension)))
}

fn written_unit(line: Line) -> Term? {
  shown = try line.shown
  if shown.is_bare_zero() { none } else { Term(shown.unit.dimension) }
}

// There's no equation if either side is missing.
fn ratio_of(top: Term?, bottom: Term?) -> List<Term> {
  if (top, bottom) is (some(a), some(b)) and a.over(b) is some(ratio) { [ratio] } else { [] }
}

// Imposes what the formula needs, unless the line would be wrong even so.
fn Solver.accept(edit self, working: Working, line: Line) -> Bool {
  var trial = copy @unknowns
  for ratio in working.ratios {
    if not trial.impose(ratio) { return false }
  }

  if not ratio_of(working.term, written_unit(line)).all(it => trial.allows(it)) { return false }
  @unknowns = trial
  true
}

fn Solver.working_of(edit self, line: Line) -> Working {
  var working = Working {}
  term = if has_zero_to_settle(line) {
    some(@add_zero(edit working))
  } else if line.formula is some(formula) {
    @term_of(formula, edit working)
  } else {
    written_unit(line)
  }

  Working { ..working, term }
}

fn Solver.add_zero(edit self, edit working: Working) -> Term {
  zero = @unknowns.add()
  working.zeros.push(zero)
  zero
}

// Returns none if an exponent can't be kept exactly.
fn Solver.term_of(edit self, formula: Formula, edit working: Working) -> Term? {
  match formula {
    :number(_) | :degrees(_) | :pi => Term()
    :symbol(name) => if @scope.has(name) { @scope[name] } else { @unknowns.add() }
    :negative(inner) | :call(:abs, inner) => @term_of(inner, edit working)
    :call(function, inner) => {
      argument = try @term_of(inner, edit working)
      if function == :sqrt { return argument.raised(Fraction { top: 1, bottom: 2 }) }
      if function == :cbrt { return argument.raised(Fraction { top: 1, bottom: 3 }) }
      working.ratios.push(argument)
      Term()
    }
    :binary(operator, left, right) => {
      (a, b) = (try @term_of(left, edit working), try @term_of(right, edit working))
      if operator == :times { return a.times(b) }
      if operator == :over { return a.over(b) }
      working.ratios.push(try a.over(b))
      a
    }
    :power(base, exponent) => {
      (a, b) = (try @term_of(base, edit working), try @term_of(exponent, edit working))
      working.ratios.push(b)
      if exact_value(exponent) is some(fraction) { return a.raised(fraction) }
      working.ratios.push(a)
      Term()
    }
  }
}
