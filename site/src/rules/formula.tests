fn reads_as(text: Str, bracketed: Str) -> Bool { Formula.read(text) == Formula.read(bracketed) }

expect reads_as("a - b + c", "(a - b) + c")
expect reads_as("v0 t + 1/2 a t^2", "(v0 * t) + (((1 / 2) * a) * (t^2))")
expect reads_as("-x^2", "-(x^2)")
expect reads_as("a^b^-c", "a^(b^(-c))")
expect reads_as("a / b * c", "(a / b) * c")
expect reads_as("2π √(L/g)", "2 * pi * sqrt(L / g)")
expect reads_as("arctan(y**2)", "atan(y^2)")
expect not reads_as("sin(30°)", "sin(30)")

expect Formula.read("m g sin(theta) - mu m g").symbols().map(name => name.text())
  == ["m", "g", "θ", "μ"]

test "a formula that's broken or could be read two ways is refused" {
  text = each("", "a +", "(a", "a)", "sin x", "a = b", "2 3", "v^2 / 2g", "a / b (c + d)")
  expect Formula.read(text) fails Unreadable { .. }
}

test "the deepest formula that fits on a line is read" {
  expect reads_as("(".repeat(199) + "x" + ")".repeat(199), "x")
}
