// Constants that can be added as givens, to the precision that textbooks usually print.
import ./book { BookRow, BookValue }

pub table Constant | meaning: Str             | symbol: Str | value: Str {
  free_fall        | "free-fall acceleration" | "g"         | "9.81 m/s^2"
  gravitation      | "gravitational constant" | "G"         | "6.674e-11 N m^2/kg^2"
  light            | "speed of light"         | "c"         | "2.998e8 m/s"
  planck           | "Planck constant"        | "h"         | "6.626e-34 J s"
  charge           | "elementary charge"      | "e"         | "1.602e-19 C"
  electron         | "electron mass"          | "m_e"       | "9.109e-31 kg"
  proton           | "proton mass"            | "m_p"       | "1.673e-27 kg"
  coulomb          | "Coulomb constant"       | "k"         | "8.988e9 N m^2/C^2"
  electric         | "electric constant"      | "epsilon0"  | "8.854e-12 F/m"
  magnetic         | "magnetic constant"      | "mu0"       | "1.257e-6 T m/A"
  boltzmann        | "Boltzmann constant"     | "k_B"       | "1.381e-23 J/K"
  gas              | "gas constant"           | "R"         | "8.314 J/(mol K)"
  avogadro         | "Avogadro constant"      | "N_A"       | "6.022e23 mol^-1"
}

pub fn Constant.as_row(self) -> BookRow {
  BookRow { symbol: @symbol, value: @value, meaning: @meaning }
}

pub fn not_covered_by(book: [BookValue]) -> List<Constant> {
  Constant.all.filter(constant => {
    ours = constant.as_row().read() else panic("a built-in constant can't be read")
    not book.any(it => it.covers(ours.symbol, ours.value))
  })
}
