// Turns a solution into equations between dimensions, in which each bare zero is an unknown.
import ./dimension { Dimension }
import ./evaluate { exact_value }
import ./formula { Formula }
import ./fraction { Fraction }
import ./line { Line }
import ./symbol { Symbol }
import ./unknowns { Term, Unknowns }

// What one line says about dimensions.
pub data Equations {
  // The dimension of its formula, or of a given's value.
  term: Term? = none,
  // The dimension that it displays, unless that's a bare zero.
  written: Term? = none,
  // The ratios that its formula needs to be pure numbers.
  ratios: List<Term> = [],
  // Its bare zeros, from left to right.
  zeros: List<Term> = [],
}

// Whether a line that was read with no need has a bare zero as its given value or in its formula.
pub fn has_zero_to_settle(line: Line) -> Bool {
  if line.formula is some(formula) { return formula.has_zero_of(Dimension()) }
  line.role == :given and line.shown is some(shown) and shown.is_bare_zero()
}

// There's no equation if either side is missing.
pub fn ratio_of(top: read Term?, bottom: read Term?) -> List<Term> {
  if (top, bottom) is (some(a), some(b)) and a.over(b) is some(ratio) { [ratio] } else { [] }
}

type Reader { unknowns: Unknowns, scope: Map<Symbol, Term>, side_of_sum: fn(Term, Term) -> Term }

// Returns each line's equations, and the unknowns in them. In a solution that isn't sound, the
// sides of a sum may differ, and so may a line's formula and its unit. So the caller picks the side
// that stands for a sum, and `hand_on` gives the dimension that later lines use for the one at a
// position.
pub fn equations_in(
  lines: [Line],
  take side_of_sum: fn(Term, Term) -> Term,
  hand_on: fn(edit Unknowns, Equations, Size) -> Term,
) -> (List<Equations>, Unknowns) {
  var reader = Reader { unknowns: Unknowns(), scope: Map(), side_of_sum }, all = List<Equations>()
  for at, line in lines {
    found = reader.equations_of(line)
    handed_on = hand_on(edit reader.unknowns, found, at)
    if line.role != :answer and line.symbol is some(symbol) { reader.scope[symbol] = handed_on }
    all.push(found)
  }

  (all, reader.unknowns)
}

fn Reader.equations_of(edit self, line: Line) -> Equations {
  var found = Equations { written: written_unit(line) }
  term = if line.formula is some(formula) {
    @term_of(formula, edit found)
  } else if has_zero_to_settle(line) {
    some(@add_zero(edit found))
  } else {
    copy found.written
  }

  Equations { ..found, term }
}

fn written_unit(line: Line) -> Term? {
  shown = try line.shown
  if shown.is_bare_zero() { none } else { Term(shown.unit.dimension) }
}

fn Reader.add_zero(edit self, edit found: Equations) -> Term {
  zero = @unknowns.add()
  found.zeros.push(zero)
  zero
}

// Returns none if an exponent can't be kept exactly.
fn Reader.term_of(edit self, formula: Formula, edit found: Equations) -> Term? {
  match formula {
    :number(figure) if figure.digits == 0 => @add_zero(edit found)
    :number(_) | :degrees(_) | :pi => Term()
    :zero(_, dimension) => Term(dimension)
    :symbol(name) => if @scope.has(name) { @scope[name] } else { @unknowns.add() }
    :negative(inner) | :call(:abs, inner) => @term_of(inner, edit found)
    :call(function, inner) => {
      argument = try @term_of(inner, edit found)
      if function == :sqrt { return argument.raised(Fraction { top: 1, bottom: 2 }) }
      if function == :cbrt { return argument.raised(Fraction { top: 1, bottom: 3 }) }
      found.ratios.push(argument)
      Term()
    }
    :binary(operator, left, right) => {
      (a, b) = (try @term_of(left, edit found), try @term_of(right, edit found))
      if operator == :times { return a.times(b) }
      if operator == :over { return a.over(b) }
      found.ratios.push(try a.over(b))
      @side_of_sum(a, b)
    }
    :power(base, exponent) => {
      (a, b) = (try @term_of(base, edit found), try @term_of(exponent, edit found))
      found.ratios.push(b)
      if exact_value(exponent) is some(fraction) { return a.raised(fraction) }
      found.ratios.push(a)
      Term()
    }
  }
}
