const third = Fraction { top: 1, bottom: 3 }

expect Fraction.reduced(6, -4) == Fraction { top: -3, bottom: 2 }
expect Fraction.reduced(0, 7) == Fraction { top: 0 }
expect Fraction.reduced(1, 0) is none
expect third.plus(Fraction { top: 1, bottom: 6 })?.text() == "1/2"
expect third.times(Fraction { top: 3 })?.text() == "1"
expect third.over(Fraction { top: -2 })?.text() == "-1/6"

test "a fraction that's too fine is refused, and not rounded" {
  expect third.times(Fraction { top: 1, bottom: max_term }) is none
}

test "a common factor is always taken out" (top: i8, bottom: u8, factor: u8) {
  scale = Int(factor) + 1
  expect Fraction.reduced(scale * top, scale * bottom) == Fraction.reduced(top, bottom)
}
