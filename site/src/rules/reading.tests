import ./agreement { agrees }
import ./figure { max_figures }
import ./helpers { book_of, outline, solved }
import ./kinds { Kind }
import ./restating { restate }
import ./sheet { Sheet }

fn is_same(shown: Str, exact: Str) -> Bool {
  agrees(read_measurement(shown), read_measurement(exact).quantity())
}

test "units convert as the handbooks say" {
  expect is_same("20.000 m/s", "72 km/h")
  expect is_same("1.0000 N", "1 kg m/s^2")
  expect is_same("3.6000e6 J", "1 kWh")
  expect is_same("1000.0 kg/m³", "1 g/cm^3")
  expect is_same("1.000 mL", "1 cm^3")
  expect is_same("760.00 mmHg", "1 atm")
  expect is_same("14.696 psi", "1 atm")
  expect is_same("1.00000000 lb/in^2", "1 psi")
  expect is_same("88.000 ft/s", "60 mph")
  expect is_same("5280.00 ft", "1 mi")
  expect is_same("550.000 ft lb/s", "1 hp")
  expect is_same("63241 au", "1 ly")
  expect is_same("365.25 d", "1 yr")
  expect is_same("3.14159 rad", "180°")
  expect is_same("2.0000 rev/s", "120 rpm")
  expect is_same("2.179e-18 J", "13.6 eV")
  expect is_same("4.700 ms", "4.7 kohm uF")
}

test "the same number in another dimension isn't the same" {
  expect not is_same("2.0 m/s", "2.0 m/s^2")
}

test "every SI unit that the page prints reads back as itself" (kind: Kind) {
  quantity = read_measurement("1 {kind.unit}").quantity()
  expect quantity.value == 1.0 and quantity.dimension == kind.dimension
}

test "degrees are a temperature alone, and a difference in a larger unit or a change" {
  expect is_same("293.15 K", "20 °C")
  expect is_same("0 °C", "32 °F")
  expect is_same("212.00 °F", "100 °C") and is_same("-40.000 °F", "-40 °C")
  expect is_same("4186 J/(kg K)", "4.186 J/g·°C")
  expect read_measurement("20 °C", symbol: Symbol("DeltaT")).quantity().value == 20.0
}

test "a power of ten can be written in any of the usual ways" {
  text = each("-3.00e8 m", "−3.00 × 10⁸ m", "-3.00x10^8 m", "-3.00 x 10^(8) m", "-3.00*10^8m")
  expect read_measurement(text).text() == "−3.00 × 10⁸ m"
}

expect read_measurement("3.00E+8 m").text() == "3.00 × 10⁸ m"
expect read_measurement("12 000 kg m^2/s").text() == "12000 kg·m²/s"
expect read_measurement("6.626 070 15").text() == "6.62607015"
expect read_measurement("4 nV/Hz^(1/2)").text() == "4 nV/Hz^(1/2)"
expect read_measurement("35.0 deg").text() == "35.0°"

expect restate(read_measurement("1 km/h"), read_measurement("10 m/s").quantity(), 3).text()
  == "36.0 km/h"

test "what can't be read is refused" {
  text = each(
    "",
    "m",
    "5 furlongs",
    "5 m/",
    "5 m2",
    "5 (m",
    "5 m^0.5",
    "5 m^(1/0)",
    "1 2 m",
    "5 Tm^99",
    "5 m + 2 s",
  )
  expect read_measurement(text) fails Unreadable { .. }
}

test "a number that's too small for a float isn't read as zero" {
  expect read_measurement("0.{"0".repeat(330)}1 m") fails Unreadable { .. }
  expect read_measurement("0.{"0".repeat(50)}1e-200 fm^6") fails Unreadable { .. }
  expect read_measurement("-273.15 °C").quantity().value == 0.0
}

expect read_measurement("-10^5 Pa").text() == "−1 × 10⁵ Pa"

test "two numbers aren't joined unless they're groups of three" {
  expect read_measurement(each("120 5 m", "100 25 m", "1.5 100 m")) fails Unreadable { .. }
}

fn decay(rate: Str, left: Str) -> Sheet {
  solved(["k = {rate}", "t = 100.0 s", "N0 = 1.00e6", "N = N0 exp(-k t) = {left}"])
}

test "a value in 1/s is read as it's written, as a given or as a result" {
  rate = each("0.050 1/s", "0.05 1/s", "5.0e-2 1/s", "0.050 1 / s")
  expect outline(decay(rate, "6.74e3")).starts_with("Checked")
  expect not decay(rate, "6.74e3").plain_text("").contains("0.0501")
  expect outline(decay(rate, "6.67e3")).starts_with("Needs correction | step 1: ")
  expect outline(solved(["T = 8.00 s", "f = 1/T = 0.125 1/s"])) == "Checked"
}

test "a value in 1/s may be the book's, or an earlier one" {
  book = book_of(["k = 0.050 1/s"])
  same = solved(["k = 3.0 1/min", "t = 10.0 s", "x = k t = 0.50"], book: book)
  expect outline(same) == "Checked"
  expect same.plain_text("").contains("k = 3.0 1/min\n    [Book's value.]")

  givens = ["k = 0.050 1/s was 0.040 1/s", "t = 10.0 s", "N0 = 1.00e3"]
  outdated = solved(givens[..] + ["N = N0 exp(-k t) = 670"], book: book)
  expect outdated.plain_text("").contains(
    "[Outdated given. This is what you get with the earlier k = 0.040 1/s, which is now 0.050 1/s."
  )
}

test "a 1 with no slash after it is still a digit, and a mixed number is still refused" {
  expect read_measurement("0.050 1 m").text() == "0.0501 m"
  expect read_measurement(each("1 1/2 m", "0.050 1/2 m")) fails Unreadable { .. }
}

test "a 1 before a slash is only the unit's if it stands alone after the number" {
  for text in [
    "1/s", "− 1 / s", "0.0501/s", "12 001/s", "0.050 01/s", "5e-1/s", "10^ 1/s", ".1/s",
  ] {
    expect read_measurement(text).label == "/s"
  }

  for text in ["0.5 001/s", "5 1.0/s", "5 m 1/s", "5 1 m^1/s", "5 1 1/s", "5 1/"] {
    expect read_measurement(text) fails Unreadable { .. }
  }
}

type Width = Int where 1 <= it <= 4

test "digits are joined just when they're grouped in threes from the point" (widths: [Width; 4]) {
  [a, b, c, d] = widths.map(width => "1234"[..width]) else panic("there are four widths")
  gap = each(" ", "\u{2009}", "\u{202f}")
  (text, is_grouped) = each(
    ("{a} {b}", a.size <= 3 and b.size == 3),
    ("0.{c} {d}", c.size == 3 and d.size <= 3),
    ("{a} {b}.{c} {d}", a.size <= 3 and b.size == 3 and c.size == 3 and d.size <= 3),
  )
  expect try_measurement("{text.replace(" ", gap)} m")?.figure.text()
    == if is_grouped { some(text.replace(" ", "")) } else { none }
}

const numbers: List<Text> = [
  "#", "-#", "#.", "0.#", "0.0#", "0.123 #", "# 000", "#e2", "1.5e-#", "#e-2", "# × 10^-2",
  "# × 10⁻²",
]

// Each unit, and the same unit with no digit in front.
const reciprocals: List<(Text, Text)> = [
  ("1/s", "s^-1"), ("1 /s", "s^-1"), ("1/ min", "min^-1"), ("1  /  cm^3", "cm^-3"),
  ("1\u{2009}/\u{2009}K", "K^-1"), ("1\u{a0}/s", "s^-1"), ("1\t/s", "s^-1"), ("1÷h", "h^-1"),
  ("1/(m s)", "m^-1 s^-1"), ("1/m/s", "m^-1 s^-1"), ("/s", "s^-1"),
]

test "a value's number is the same whichever unit follows it, and is printed so" {
  number = numbers[each(0..numbers.size)].replace("#", "1051"[..each(1..=4)])
  (unit, plainly) = reciprocals[each(0..reciprocals.size)]

  // These two would make "0.123 1 /s", in which the 1 is the unit's.
  if number.ends_with(" 1") and unit == "/s" { return }

  found = try_measurement(number + each(" ", "  ", "\u{2009}", "\u{202f}", "\u{a0}") + unit)
  expect found?.figure == try_measurement(number)?.figure
  if found is some(value) {
    expect is_same("{number} {plainly}", value.text())
    expect read_measurement(value.text()).figure.value() == value.figure.value()
  }
}

type Zeros = Int where 0 <= it <= 5

test "a value is printed with just the figures that it was written with" (
  digits: u16,
  zeros: Zeros,
) {
  whole = "{1 + Int(digits)}{"0".repeat(zeros)}"
  number = each("#", "#.", "#.0", "0.#", ".000000#", "#e0", "#e-1", "#.e3", "# × 10^-{zeros}")
  written = read_measurement("{each("", "-")}{number.replace("#", whole)} {each("", "m", "°")}")
  printed = read_measurement(written.text())

  // However many of its loose zeros a line counts, the two have to mean the same.
  for figures in 2..=max_figures {
    (a, b) = (written.figure.read_to(figures), printed.figure.read_to(figures))
    expect (a.digits, a.place, written.unit) == (b.digits, b.place, printed.unit)
  }
}
