import ./helpers { outline, solved }

test "20° C is a temperature, and not an angle times a charge" {
  degrees = each("° C", " deg C")
  givens: List<Text> = ["T1 = 20.0{degrees}", "T2 = 80.0{degrees}", "P1 = 101 kPa"]
  for (shown, status) in [("122 kPa", "Checked"), ("404 kPa", "Needs correction")] {
    rows = givens + ["P2 = P1 T2 / T1 = {shown}"]
    expect outline(solved(rows.map(row => row[..]))).starts_with(status)
  }
}
