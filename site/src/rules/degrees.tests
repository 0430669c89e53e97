import ./helpers { outline, solved }
import ./reading { read_measurement, try_measurement }

test "20° C is a temperature, and not an angle times a charge" {
  degrees = each("° C", " deg C")
  givens: List<Text> = ["T1 = 20.0{degrees}", "T2 = 80.0{degrees}", "P1 = 101 kPa"]
  for (shown, status) in [("122 kPa", "Checked"), ("404 kPa", "Needs correction")] {
    rows = givens + ["P2 = P1 T2 / T1 = {shown}"]
    expect outline(solved(rows)).starts_with(status)
  }
}

// x degrees is x * `size` + `zero` kelvins.
table Scale  | letter: Str | size: F64 | zero: F64 {
  celsius    | "C"         | 1.0       | 273.15
  fahrenheit | "F"         | 5.0 / 9.0 | 255.3722222222222
  kelvin     | "K"         | 1.0       | 0.0
}

// A unit with the degrees in place of "#" is this `power` of a kelvin, times `others`.
table Setting | text: Str  | power: F64 | others: Str {
  alone       | "#"        | 1.0        | ""
  rate        | "#/s"      | 1.0        | "/s"
  expansion   | "/#"       | -1.0       | ""
  raised      | "#^-1"     | -1.0       | ""
  capacity    | "J/(kg #)" | -1.0       | "J/kg"
  reordered   | "J/# kg"   | -1.0       | "J/kg"
}

type Degrees = Int where 1 <= it <= 999

test "degrees on a scale are a temperature or are refused, however they're spaced" (
  scale: Scale,
  setting: Setting,
  degrees: Degrees,
) {
  sign = each("°", "deg", "º", "˚", "degrees")
  gap = each("", " ", "  ", "\u{a0}", "\u{2009}")
  is_sign_first = each(true, false)
  name = if is_sign_first { "{sign}{gap}{scale.letter}" } else { "{scale.letter}{gap}{sign}" }

  found = try_measurement("{degrees} {setting.text.replace("#", name)}") else {
    expect not (is_sign_first and sign is "°" | "deg" and scale != :kelvin)
    return
  }

  // With the letter first, as in 20 C°, it's a difference.
  zero = if setting == :alone and is_sign_first { scale.zero } else { 0.0 }
  kelvins = F64(degrees) * scale.size.pow(setting.power) + zero
  expected = read_measurement("1 K^{setting.power.to_fixed(0)} {setting.others}")
  expect found.unit.dimension == expected.unit.dimension
  expect (found.quantity().value / kelvins - 1.0).abs() < 1e-12
}
