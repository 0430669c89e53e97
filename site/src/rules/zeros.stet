// Finds the unit that the solution needs for each bare zero. These are only proposals, since every
// formula is then worked out with them just as if they had been written.
import ./book { BookValue }
import ./dimension { Dimension }
import ./equations { Equations, equations_in, ratio_of }
import ./kinds { Kind }
import ./line { Line, Need }
import ./unknowns { Term, Unknowns }

// There's a need for each line. The choice `is_unanimous` if it meets every line's equations.
pub type UnitChoice {
  pub readonly needs: List<Need>,
  pub readonly is_unanimous: Bool,
  equations: List<Equations>,
  decided: Unknowns,
}

// The ratios that are put off until every formula has been seen, each with its line's position.
// Those that are `disputed` come from a line that's at odds with itself or with those above.
type PutOff { displayed: List<(Term, Size)> = [], disputed: List<(Term, Size)> = [] }

// Where lines disagree, formulas count for more than displayed units, and a disputed line counts
// least. So one slip doesn't give a zero a unit that makes sound lines look wrong.
pub fn choose_units(lines: [Line], book: [BookValue]) -> UnitChoice {
  var put_off = PutOff {}
  (equations, unknowns) = equations_in(
    lines,
    left_side,
    (edit known, found, at) => take_in(edit known, edit put_off, found, at),
  )

  var decided = unknowns, is_unanimous = true
  for (ratio, at) in put_off.displayed + put_off.disputed {
    if not decided.impose(ratio, at) { is_unanimous = false }
  }

  var settled = copy decided, unwanted = List<Term>()
  for at, found in equations { unwanted.extend(unwanted_in(found, lines[at], book)) }
  settled.settle(unwanted)
  needs = equations.map(found => Need {
    zeros: found.zeros.map(zero => settled.dimension_of(zero) else Dimension()),
    is_open: found.term is some(term) and decided.dimension_of(term) is none,
  })

  UnitChoice { needs, is_unanimous, equations, decided }
}

fn left_side(left: Term, _: Term) -> Term { left }

// Returns the dimension that later lines are to use for this one.
fn take_in(edit unknowns: Unknowns, edit put_off: PutOff, found: Equations, at: Size) -> Term {
  displayed = ratio_of(found.term, found.written)
  var trial = copy unknowns
  if found.term is some(term)
      and found.ratios.all(ratio => trial.impose(ratio, at))
      and displayed.all(ratio => trial.allows(ratio)) {
    unknowns = trial
    put_off.displayed.extend(displayed.map(ratio => (ratio, at)))
    return term
  }

  // Either its formula or its displayed unit may be at fault, so later lines get to say which.
  meant = unknowns.add()
  ratios = found.ratios + ratio_of(found.term, meant) + ratio_of(meant, found.written)
  put_off.disputed.extend(ratios.map(ratio => (ratio, at)))
  meant
}

// A zero that could have any unit mustn't be refused on account of the one that it's given. So it's
// neither made a temperature, nor covered by a row of the book that has another value.
fn unwanted_in(found: Equations, line: Line, book: [BookValue]) -> List<Term> {
  temperature = Term(Kind.temperature.dimension)
  rows = book.filter(row => row.symbol == line.symbol and row.value.quantity().value != 0.0)
  ratio_of(found.term, temperature)
    + found.zeros.flat_map(zero => ratio_of(zero, temperature))
    + rows.flat_map(row => ratio_of(found.term, Term(row.value.unit.dimension)))
}

// Returns the position of the line that decided the unit of a line's zero, if any line did.
pub fn UnitChoice.decider_of(self, at: Size, zero: Size) -> Size? {
  @decided.decider_of(try @equations[at].zeros.get(zero))
}
