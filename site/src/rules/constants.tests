import ./check { check }
import ./helpers { book_of, earth, problem_of }

test "the constants give the values that the handbooks derive from them" {
  givens: List<Text> = Constant.all.map(constant => "{constant.symbol} = {constant.value}")
  derived: List<Text> = [
    "faraday = e N_A = 9.65e4 C/mol",
    "ratio = m_p / m_e = 1.84e3",
    "rest = m_e c^2 = 511 keV",
    "compton = h / (m_e c) = 2.43 pm",
    "planck = sqrt(h c / (2 pi G)) = 2.18e-8 kg",
    "fall = g = 32.2 ft/s^2",
    "one = 4 pi k epsilon0^2 mu0 c^2 R / (k_B N_A) = 1.00",
    "1.00",
  ]
  rows = givens + derived
  expect check(problem_of(rows)).is_ready()
}

test "a constant gives way to a row with its symbol and its dimension" {
  expect not_covered_by([]) == Constant.all
  left = not_covered_by(book_of([earth, "ε_0 = 8.85e-12 F/m", "h = 12.0 m", "k = 9.0e9 blorp"]))
  expect Constant.all.filter(it => not left.has(it)) == [Constant.free_fall, :electric]
}
