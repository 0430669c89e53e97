const half = Fraction { top: 1, bottom: 2 }

expect Kind.force.dimension.times(Kind.length.dimension) == Kind.energy.dimension
expect Kind.voltage.dimension.over(Kind.current.dimension) == Kind.resistance.dimension
expect Kind.area.dimension.raised(half) == Kind.length.dimension
expect Kind.speed.dimension.raised(half).map(root => si_unit(root)) == "m^(1/2)·s^(-1/2)"
expect describe(Dimension(m: 1, s: -2)) == "an acceleration (m/s²)"
expect describe(Dimension(m: 1, s: -12)) == "a quantity in m·s⁻¹²"
expect describe(Dimension()) == "a pure number"

test "no two kinds have the same dimension" (kind: Kind) { expect kind_of(kind.dimension) == kind }

test "ten tenth roots of a length make exactly a length, which floats would miss" {
  root = Kind.length.dimension.raised(Fraction { top: 1, bottom: 10 }) else panic("no root")
  var product = Dimension()
  for _ in 0..10 { product = product.times(root) else panic("no product") }
  expect product == Kind.length.dimension
}
