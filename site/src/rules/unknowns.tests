fn power_of(term: Term, top: Int, bottom: Int = 1) -> Term {
  exponent = Fraction.reduced(top, bottom) else panic("the exponent is too large")
  term.raised(exponent) else panic("the power is too large")
}

fn product(terms: [Term]) -> Term {
  var total = Term()
  for term in terms {
    total = total.times(term) else panic("the product is too large")
  }

  total
}

const length = Term(Dimension(m: 1))
const time = Term(Dimension(s: 1))

test "two unknowns are open until there's an equation for each" {
  var unknowns = Unknowns()
  (x, v) = (unknowns.add(), unknowns.add())
  expect unknowns.impose(product([v, time, power_of(x, -1)]), 0)
  expect unknowns.dimension_of(x) is none and unknowns.dimension_of(v) is none
  expect unknowns.dimension_of(product([x, power_of(v, -1)])) == Dimension(s: 1)
  expect unknowns.impose(product([power_of(x, 1, 2), power_of(length, -1, 2)]), 1)
  expect unknowns.dimension_of(v) == Dimension(m: 1, s: -1)
}

test "an equation that can't hold is refused, and changes nothing" {
  var unknowns = Unknowns()
  x = unknowns.add()
  clash = product([x, time, power_of(x, -1)])
  expect not unknowns.allows(clash) and not unknowns.impose(clash, 0)
  expect unknowns.dimension_of(x) is none and unknowns.dimension_of(power_of(x, 0)) == Dimension()
  expect unknowns.allows(product([x, time])) and unknowns.impose(product([x, length]), 1)
  expect not unknowns.allows(product([x, time])) and not unknowns.impose(product([x, time]), 2)
  expect unknowns.dimension_of(x) == Dimension(m: -1)
}

test "an open unknown is settled as the first power of a length that isn't unwanted" {
  var unknowns = Unknowns()
  (x, y, z) = (unknowns.add(), unknowns.add(), unknowns.add())
  unknowns.settle([y, product([y, power_of(length, -1)]), product([z, power_of(x, 3)]), Term()])
  expect [x, y, z].map(it => unknowns.dimension_of(it))
    == [some(Dimension()), some(Dimension(m: 2)), some(Dimension(m: 1))]
}

type Small = Int where -3 <= it <= 3

test "equations that have a solution are all met, and nothing is found but that solution" (
  planted: [(Small, Small); 4],
  equations: [[Small; 4]; 4],
  count: u8,
) {
  var unknowns = Unknowns()
  terms = List.filled_by(4, _ => unknowns.add())
  truths = planted.map(((m, s)) => Dimension(m: i8(m), s: i8(s)))
  ratios = equations[..1 + count % 4].map(powers => product(List.filled_by(4, at => product([
    power_of(terms[at], powers[at], 2),
    power_of(Term(truths[at]), -powers[at], 2),
  ]))))
  for at, ratio in ratios { expect unknowns.allows(ratio) and unknowns.impose(ratio, at) }
  for at, term in terms {
    expect (unknowns.dimension_of(term) else truths[at]) == truths[at]
  }

  open = terms.filter(term => unknowns.dimension_of(term) is none)
  unknowns.settle(open)
  for ratio in ratios { expect unknowns.dimension_of(ratio) == Dimension() }
  for term in open {
    expect unknowns.dimension_of(term) is some(it) and not it.is_pure_number()
  }
}
