test "quantities are picked out of prose" {
  found = quantities_in("In 1905, 2 rays at 3.00 × 10^8 m/s crossed 12 000 km at 35°.")
  expect found.map(quantity => quantity.text()) == ["3.00 × 10⁸ m/s", "12000 km", "35°"]
}

test "the 1 of a stated 1/s is neither a digit of its number nor a number of its own" {
  unit = each("1/s", "1 / s")
  for (number, stated) in [("0.050", "0.050"), ("0.05", "0.05"), ("5.0 × 10^-2", "5.0 × 10⁻²")] {
    expect quantities_in("It is {number} {unit}.").map(it => it.text()) == ["{stated} 1/s"]
  }

  expect quantities_in("It is 1,200 {unit}.").is_empty()
}
