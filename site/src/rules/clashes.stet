// Finds the bare zeros that a clash of units comes from, so that its remark can name them. This
// comes after their units are chosen, and changes no verdict.
import ./dimension { Dimension }
import ./equations { equations_in, ratio_of }
import ./line { ChosenUnit, Line, Need }
import ./unknowns { Term }
import ./zeros { UnitChoice }

// Returns the choice's needs, each with the zeros behind its line's clash. That's the line's first
// ratio that isn't a pure number with the chosen units, and it comes from the zeros left in it.
pub fn needs_with_clashes(take choice: UnitChoice, lines: [Line]) -> List<Need> {
  if choice.is_unanimous { return choice.needs }

  // A zero isn't named where another term shows the unit anyway, so a sum goes by the side that
  // owes least to one.
  (equations, unsolved) =
    equations_in(lines, Term.or_sooner, (edit known, found, _) => found.term else known.add())

  var needs = copy choice.needs, unknowns = unsolved, chosen = List<(Term, ChosenUnit)>()
  for at, found in equations {
    for index, zero in found.zeros {
      // The choice may have given up before this zero, which is then a pure number.
      dimension = needs[at].zeros.get(index) else Dimension()
      for ratio in ratio_of(zero, Term(dimension)) { unknowns.impose(ratio, at) }
      decider = choice.decider_of(at, index) else continue
      chosen.push((zero, ChosenUnit { line: at, dimension, decider }))
    }

    ratios = found.ratios + ratio_of(found.term, found.written)
    clash = ratios.first_where(ratio => not unknowns.allows(ratio)) else continue
    needs[at].clashing = chosen.filter(it => clash.shares_an_unknown(it.0)).map(it => it.1)
  }

  needs
}
