import ./check { check }
import ./helpers { problem_of }

test "the constants give the values that the handbooks derive from them" {
  givens: List<Text> = Constant.all.map(constant => "{constant.symbol} = {constant.value}")
  derived: List<Text> = [
    "faraday = e N_A = 9.65e4 C/mol",
    "ratio = m_p / m_e = 1.84e3",
    "rest = m_e c^2 = 511 keV",
    "compton = h / (m_e c) = 2.43 pm",
    "planck = sqrt(h c / (2 pi G)) = 2.18e-8 kg",
    "fall = g = 32.2 ft/s^2",
    "one = 4 pi k epsilon0^2 mu0 c^2 R / (k_B N_A) = 1.00",
    "1.00",
  ]
  rows = givens + derived
  expect check(problem_of(rows.map(row => row[..]))).is_ready()
}
