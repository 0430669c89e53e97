import ./helpers { outline, solved }

test "a frequency in rpm counts each revolution as one" {
  expect outline(solved(["f = 1200 rpm", "omega = 2 pi f = 126 rad/s"])) == "Checked"
  expect outline(solved(["f = 1200 rpm", "omega = 2 pi f = 790 rad/s"]))
    == "Needs correction | step 1: Doesn’t follow, use 1.3 × 10² rad/s"
      + " | the answer: Consequence of step 1, use 1.3 × 10² rad/s"
}

test "a period and a frequency in revolutions are each other's inverse" {
  expect outline(solved(["f = 45.0 rev/min", "T = 1/f = 1.33 s"])) == "Checked"
  expect solved(["f = 45.0 rev/min", "T = 1/f = 0.212 s"]).outcome.status == :has_mistakes
  expect outline(solved(["T = 0.500 s", "f_1 = 1/T = 120 rpm"])) == "Checked"
}

test "an angular speed in rpm has 2π to a revolution" {
  expect outline(solved(["omega = 1200 rpm", "r = 0.250 m", "v = omega r = 31.4 m/s"])) == "Checked"
}

test "a number of turns can be written in revolutions" {
  expect outline(solved(["theta = 31.4 rad", "N = theta/(2 pi) = 5.00 rev"])) == "Checked"
}

test "an earlier frequency is read as the present one is" {
  expect outline(solved(["f = 45.0 rpm was 78.0 rpm", "T = 1/f = 0.769 s"]))
    == "Needs correction | step 1: Outdated given, use 1.33 s"
      + " | the answer: Consequence of step 1, use 1.33 s"
}

test "the statement is read by the symbol of the given that it's compared with" {
  statement = "It turns at 45.0 rpm."
  expect solved(["f = 0.750 Hz"], statement: statement).queries.is_empty()
  expect solved(["omega = 4.712 rad/s"], statement: statement).queries.is_empty()
  expect solved(["f = 4.712 Hz"], statement: statement).queries.map(query => query.text)
    == ["The problem says 45.0 rpm, but f is 4.712 Hz. Is one of them out of date?"]
}
