// Solves for dimensions that aren't known yet. Their exponents make linear equations, which are
// solved exactly, one at a time.
import ./dimension { Dimension }
import ./fraction { Fraction }

// A known dimension, times a power of each of some unknown ones. None of the powers is zero.
pub type Term { known: Dimension, powers: Map<Size, Fraction> = Map() }

pub fn Term.new(known: Dimension = Dimension()) -> Term { Term { known } }

// Like a dimension's, these operations give none if an exponent can't be kept exactly.
pub fn Term.times(self, other: Term) -> Term? {
  var powers = copy @powers
  for unknown, power in other.powers {
    powers[unknown] = try power.plus(powers.get(unknown) else Fraction { top: 0 })
  }

  Term { known: try @known.times(other.known), powers: powers.filter((_, it) => it.top != 0) }
}

pub fn Term.raised(self, exponent: Fraction) -> Term? {
  var powers = Map<Size, Fraction>()
  if exponent.top != 0 {
    for unknown, power in @powers { powers[unknown] = try power.times(exponent) }
  }

  Term { known: try @known.raised(exponent), powers }
}

pub fn Term.over(self, other: Term) -> Term? { @times(try other.raised(Fraction { top: -1 })) }

fn Term.last_unknown(self) -> Size? { @powers.keys().max() }

pub fn Term.shares_an_unknown(self, other: Term) -> Bool {
  other.powers.any((unknown, _) => @powers.has(unknown))
}

// Returns the term whose unknowns were all added sooner, so one that has none comes first.
pub fn Term.or_sooner(self, other: Term) -> Term {
  if (other.last_unknown() else -1) < (@last_unknown() else -1) { other } else { self }
}

fn Term.is_pure_number(self) -> Bool { @powers.is_empty() and @known.is_pure_number() }

// An equation is given as a ratio, which has to be a pure number. Each one is solved for its last
// unknown, so a solution only ever has earlier unknowns in it.
pub type Unknowns {
  count: Size = 0,
  solved: Map<Size, Term> = Map(),
  // Each unknown that an equation was solved for, in order, and where that equation came from.
  sources: List<(Size, Size)> = [],
}

pub fn Unknowns.new() -> Unknowns { Unknowns {} }

pub fn Unknowns.add(edit self) -> Term {
  @count += 1
  Term { known: Dimension(), powers: Map.of_pairs([(Size(@count - 1), Fraction { top: 1 })]) }
}

// Returns the same dimension, with no unknown left in it that has been solved for.
fn Unknowns.reduced(self, term: Term) -> Term? {
  var rest = copy term
  loop {
    unknown = rest.powers.keys().filter(it => @solved.has(it)).max() else return rest
    power = rest.powers.swap_remove(unknown) else panic("a key has no value")
    rest = try rest.times(try @solved[unknown].raised(power))
  }
}

// Returns none if the equations so far leave it open.
pub fn Unknowns.dimension_of(self, term: Term) -> Dimension? {
  rest = try @reduced(term)
  if rest.powers.is_empty() { rest.known } else { none }
}

// Returns the source of the last equation that narrowed the term down, if any did.
pub fn Unknowns.decider_of(self, term: Term) -> Size? {
  var rest = copy term, decider: Size? = none
  for (unknown, source) in @sources {
    power = rest.powers.swap_remove(unknown) else continue
    rest = try rest.times(try @solved[unknown].raised(power))
    decider = source
  }

  decider
}

// Whether the equation agrees with those so far.
pub fn Unknowns.allows(self, ratio: Term) -> Bool {
  @reduced(ratio) is some(rest) and (not rest.powers.is_empty() or rest.is_pure_number())
}

// Adds the equation and returns true, or else changes nothing, if it can't be made to hold.
// `source` says where it came from, for `decider_of`.
pub fn Unknowns.impose(edit self, ratio: Term, source: Size) -> ignorable Bool {
  var rest = @reduced(ratio) else return false
  unknown = rest.last_unknown() else return rest.is_pure_number()
  power = rest.powers.swap_remove(unknown) else panic("a key has no value")
  root = Fraction { top: -1 }.over(power) else return false
  @solved[unknown] = rest.raised(root) else return false
  @sources.push((unknown, source))
  true
}

// Gives each unknown that's still open the first of 1, m, m² and so on that keeps all of these
// ratios from becoming pure numbers. Each ratio can only rule out one of those.
pub fn Unknowns.settle(edit self, unwanted: [Term]) {
  var decided_by = List.filled(@count, List<Term>())
  for ratio in unwanted {
    rest = @reduced(ratio) else continue
    decided_by[rest.last_unknown() else continue].push(rest)
  }

  for unknown, ratios in decided_by {
    if @solved.has(unknown) { continue }
    var choice = Dimension()
    for _ in 0..=ratios.size {
      @solved[unknown] = Term(choice)
      if not ratios.any(ratio => @reduced(ratio)?.is_pure_number() == true) { break }
      choice = choice.times(Dimension(m: 1)) else panic("there are a billion ratios")
    }
  }
}
