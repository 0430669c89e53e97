import ./helpers { problem_of }

test "the plain text has every line with its verdict" {
  draft = problem_of(["r = 2.0 m", "d = 2 r = 5.0 m", "5.0 m"])
  expect Sheet(Problem { ..draft, number: "1.1", statement: "A radius is 3.0 m." })
      .plain_text("Ada")
    == """
      1.1 Untitled
      Solution by Ada
      NEEDS CORRECTION: Look at step 1. As a consequence, 1 later result is wrong too.

      A radius is 3.0 m.

      Given
        Given r:
          r = 2.0 m
          [Query. The problem says 3.0 m, but r is 2.0 m. Is one of them out of date?]

      Solution
        Step 1:
          d = 2 r = 5.0 m
          [Doesn’t follow. Either the formula or the arithmetic has a slip. At full precision it’s 4.000 m.]

      At the back of the book
        The answer:
          d = 5.0 m
          [Consequence of step 1. This follows from what went wrong there. At full precision it’s 4.000 m.]

      """
}
