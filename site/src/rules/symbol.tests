expect Symbol.read("theta_0") == Symbol.read(" θ₀ ")
expect Symbol.read("v_0y").text() == "v0y"
expect Symbol.read("F_net") == Symbol { base: "F", subscript: "net" }
expect Symbol.read("DeltaT").text() == "ΔT"
expect Symbol.read("t") != Symbol.read("T")
expect Symbol("DeltaT").is_change() and not Symbol("T_f").is_change()

test "anything but one word is refused" {
  expect Symbol.read(each("", "2x", "a b", "a+b", "pi", "°")) fails Unreadable { .. }
}
