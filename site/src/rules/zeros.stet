// Finds the unit that the solution needs for each bare zero. These are only proposals, since every
// formula is then worked out with them just as if they had been written.
import ./book { BookValue }
import ./dimension { Dimension }
import ./evaluate { exact_value }
import ./formula { Formula }
import ./fraction { Fraction }
import ./kinds { Kind }
import ./line { ChosenUnit, Line, Need }
import ./symbol { Symbol }
import ./unknowns { Term, Unknowns }

// A line's dimension, the ratios that its formula needs to be pure numbers, and its bare zeros.
type Working { term: Term? = none, ratios: List<Term> = [], zeros: List<Term> = [] }

// The `displayed` and `doubtful` ratios are put off until every formula has been seen, and each has
// its line's position. A solver that `is_tracing` gives a sum the term that owes least to a zero.
type Solver {
  unknowns: Unknowns = Unknowns(),
  scope: Map<Symbol, Term> = Map(),
  displayed: List<(Term, Size)> = [],
  doubtful: List<(Term, Size)> = [],
  is_tracing: Bool = false,
}

// Whether a line that was read with no need has a bare zero as its given value or in its formula.
pub fn has_zero_to_settle(line: Line) -> Bool {
  if line.formula is some(formula) { return formula.has_zero_of(Dimension()) }
  line.role == :given and line.shown is some(shown) and shown.is_bare_zero()
}

// Returns each line's need. Where lines disagree, formulas count for more than displayed units,
// and a line that's at odds with itself or with those above counts least. So one slip doesn't give
// a zero a unit that makes sound lines look wrong.
pub fn needs_of(lines: [Line], book: [BookValue]) -> List<Need> {
  var solver = Solver {}, workings = List<Working>(), unwanted = List<Term>()
  for at, line in lines {
    working = solver.working_of(line)
    handed_on = solver.take_in(working, written_unit(line), at)
    if line.role != :answer and line.symbol is some(symbol) { solver.scope[symbol] = handed_on }
    unwanted.extend(unwanted_in(working, line, book))
    workings.push(working)
  }

  Solver { unknowns, displayed, doubtful, .. } = take solver
  var decided = unknowns, has_clash = false
  for (ratio, at) in displayed + doubtful {
    if not decided.impose(ratio, source: at) { has_clash = true }
  }

  var settled = copy decided
  settled.settle(unwanted)
  var needs = workings.map(working => Need {
    zeros: working.zeros.map(zero => settled.dimension_of(zero) else Dimension()),
    is_open: working.term is some(term) and decided.dimension_of(term) is none,
  })

  if has_clash {
    deciders = workings.map(working => working.zeros.map(zero => decided.decider_of(zero)))
    trace_clashes(edit needs, lines, deciders)
  }

  needs
}

// Goes through the lines again with the units that were chosen. A line's first ratio that isn't a
// pure number is its clash, and comes from the zeros that are left in it.
fn trace_clashes(edit needs: List<Need>, lines: [Line], deciders: [List<Size?>]) {
  var solver = Solver { is_tracing: true }, chosen = List<(Term, ChosenUnit)>()
  for at, line in lines {
    working = solver.working_of(line)
    for index, zero in working.zeros {
      // The choice of units may have given up before this zero, which is then a pure number.
      dimension = needs[at].zeros.get(index) else Dimension()
      for ratio in ratio_of(zero, Term(dimension)) { solver.unknowns.impose(ratio) }
      some(some(decider)) = deciders[at].get(index) else continue
      chosen.push((zero, ChosenUnit { line: at, dimension, decider }))
    }

    if line.role != :answer and line.symbol is some(symbol) {
      solver.scope[symbol] = working.term else solver.unknowns.add()
    }

    ratios = working.ratios + ratio_of(working.term, written_unit(line))
    clash = ratios.first_where(ratio => not solver.unknowns.allows(ratio)) else continue
    needs[at].clashing = chosen.filter(it => clash.shares_an_unknown(it.0)).map(it => it.1)
  }
}

// A zero that could have any unit mustn't be refused on account of the one that it's given. So it's
// neither made a temperature, nor covered by a row of the book that has another value.
fn unwanted_in(working: Working, line: Line, book: [BookValue]) -> List<Term> {
  temperature = Term(Kind.temperature.dimension)
  rows = book.filter(row => row.symbol == line.symbol and row.value.quantity().value != 0.0)
  ratio_of(working.term, temperature)
    + working.zeros.flat_map(zero => ratio_of(zero, temperature))
    + rows.flat_map(row => ratio_of(working.term, Term(row.value.unit.dimension)))
}

fn written_unit(line: Line) -> Term? {
  shown = try line.shown
  if shown.is_bare_zero() { none } else { Term(shown.unit.dimension) }
}

// There's no equation if either side is missing.
fn ratio_of(top: read Term?, bottom: read Term?) -> List<Term> {
  if (top, bottom) is (some(a), some(b)) and a.over(b) is some(ratio) { [ratio] } else { [] }
}

// Returns the dimension that later lines are to use for this one.
fn Solver.take_in(edit self, working: Working, written: Term?, at: Size) -> Term {
  displayed = ratio_of(working.term, written)
  var trial = copy @unknowns
  if working.term is some(term)
      and working.ratios.all(ratio => trial.impose(ratio, source: at))
      and displayed.all(ratio => trial.allows(ratio)) {
    @unknowns = trial
    @displayed.extend(displayed.map(ratio => (ratio, at)))
    return term
  }

  // Either its formula or its displayed unit may be at fault, so later lines get to say which.
  meant = @unknowns.add()
  ratios = working.ratios + ratio_of(working.term, meant) + ratio_of(meant, written)
  @doubtful.extend(ratios.map(ratio => (ratio, at)))
  meant
}

fn Solver.working_of(edit self, line: Line) -> Working {
  var working = Working {}
  term = if line.formula is some(formula) {
    @term_of(formula, edit working)
  } else if has_zero_to_settle(line) {
    some(@add_zero(edit working))
  } else {
    written_unit(line)
  }

  Working { ..working, term }
}

fn Solver.add_zero(edit self, edit working: Working) -> Term {
  zero = @unknowns.add()
  working.zeros.push(zero)
  zero
}

// Returns none if an exponent can't be kept exactly.
fn Solver.term_of(edit self, formula: Formula, edit working: Working) -> Term? {
  match formula {
    :number(figure) if figure.digits == 0 => @add_zero(edit working)
    :number(_) | :degrees(_) | :pi => Term()
    :zero(_, dimension) => Term(dimension)
    :symbol(name) => if @scope.has(name) { @scope[name] } else { @unknowns.add() }
    :negative(inner) | :call(:abs, inner) => @term_of(inner, edit working)
    :call(function, inner) => {
      argument = try @term_of(inner, edit working)
      if function == :sqrt { return argument.raised(Fraction { top: 1, bottom: 2 }) }
      if function == :cbrt { return argument.raised(Fraction { top: 1, bottom: 3 }) }
      working.ratios.push(argument)
      Term()
    }
    :binary(operator, left, right) => {
      (a, b) = (try @term_of(left, edit working), try @term_of(right, edit working))
      if operator == :times { return a.times(b) }
      if operator == :over { return a.over(b) }
      working.ratios.push(try a.over(b))
      if @is_tracing { a.or_sooner(b) } else { a }
    }
    :power(base, exponent) => {
      (a, b) = (try @term_of(base, edit working), try @term_of(exponent, edit working))
      working.ratios.push(b)
      if exact_value(exponent) is some(fraction) { return a.raised(fraction) }
      working.ratios.push(a)
      Term()
    }
  }
}
