# Reviews

## 2027-01-09, at 52955ab

I read the rules, their claims and the views, and checked about 70 solutions written by hand: bare zeros, temperatures, the book's values, pasted notation and final zeros. On the page I tried updates, two tabs, importing a file twice or cut short, eight deletions in a row, 600 problems, and a solution of 100 wrong steps. Nothing panicked or took more than a few seconds, and no claim was broken. Each bug below was seen on the page. In each example the printed answer is the same as the last step's result.

### Bugs, worst first

1. **A value in "1/s" is silently read as another number, and a wrong answer is stamped "Checked".**
   - Input: k = `0.050 1/s`, t = 100.0 s, N0 = 1.00e6, and N = N0 exp(-k t) = 6.74e3.
   - Right: "Checked", since 10⁶ exp(−5) is 6738, and as it is with `0.050 /s`. Or else k is refused, as `0.05 1/s` is.
   - Seen: k is taken as 0.0501 /s, with no remark on it. The step is called "Early rounding", and its button puts 6.67 × 10³ in the step and the answer. That's "Checked", with `0.050 1/s` still on the form and 0.0501 /s in the editor's text. Results are misread too: with T = 8.00 s, f = 1/T = `0.125 1/s` is "Misrounded".
2. **Where every given is exact, a wrong whole number is stamped "Checked".**
   - Input: N1 = 251, k = 4, and N2 = k N1 = 1000.
   - Right: a mistake, since it's exactly 1004. README.md says that exact givens never limit a result's figures, for final zeros or corrections.
   - Seen: "Checked", beside "At full precision it’s 1004.0". With n1 = 12 000 and n2 = 34, N = n1 + n2 = 12 000 passes too, and a blank result is offered 1.20 × 10⁴. A test expects this limit of three figures, but README.md's rules didn't give it.
3. **"Update" replaces a right printed answer with a wrong one, and can't be undone.**
   - Input: the book has g = 9.80 m/s^2. The problem has h = 20.0 m, g = 9.81 m/s^2, t = sqrt(h/g) = 2.02 s, whose formula has lost its 2, and v = g t = 19.8 m/s. Press "Update 1 problem".
   - Right: g changes, and 19.8 m/s stays. It's what either g gives with the displayed t, and it's the true answer. With an empty list, the page blames it on step 1 alone.
   - Seen: step 2 and the answer become 14.0 m/s, worked out from the formula that the page has marked as a mistake, and both then say "Agrees". The question only said "1 printed answer will change", and Undo is disabled. The problem still "Needs correction", but once its formula is mended, the author is told that step 2 "Doesn’t follow".
4. **A wrong zero is blamed for a later mistake that has nothing to do with it.**
   - Input: x1 = 5.0 mm, x2 = 3.0 mm, L = 20.0 mm, d = x1 - x2 = 0, and y = L + d = 220 mm.
   - Right: two mistakes, as there are if d is displayed as 0 mm. The wrong d gives 20 mm and the right one 22 mm, and README.md says that a result that doesn't follow from an earlier mistake is a new one.
   - Seen: "1 mistake", and step 2 is "Consequence of step 1". It's the same with 0 m. So is F = q E = 77 N, where 2.0 μC is displayed as q = 0, and E = 1.0e3 N/C.

### For the owner to decide

README.md allows these, or they may be meant, but each could hurt an author.

**A right result is called wrong, and its button ends in a wrong one that's "Checked".**

| Written | The button puts in |
|-|-|
| T_C = 0, and T = T_C + 273 = 273 K. No remark asks for T_C's unit, though the ticket wants one for a temperature | 273 with no unit, and a pressure from it in kg·m⁻¹·s⁻²·K⁻¹ |
| m = 2.00 kg, and W = 9.80 m = 19.6 N | 19.6 kg |
| u = 5.0 ms^-1, a = 9.81 ms^-2, t = 2.00 s, and v = u + a t = 24.6 ms^-1, where "ms" is read as milliseconds | 1.96 × 10⁴ ms⁻¹ |
| k = 100.0 N/m, m = 1.00 kg, and f = 1/2π sqrt(k/m) = 1.59 Hz, which is read as half of π | 15.7 Hz |
| W = 40.0 J, Q = 100.0 J, and e = 100 W/Q = 40.0% | 4.00 × 10³% |
| f1 = 600 rpm, f2 = 1200 rpm, and Δf = f2 - f1 = 600 rpm | 95 rpm |
| ω = 10.0 rad/s, t = 4.00 s, and N = 1/2 ω t = 3.18 | 20.0 |
| A formula that wants the Celsius number, such as v = v0 + k T = 343 m/s, or ice melting in water to 15.5 °C | 507 m/s, or −9.36 °C |

**A slip is "Checked" as it's typed.**

- f = 60.0 Hz with ω = f = 60.0 rad/s, and 96 m printed as 100 m.
- With v0 = 0, x = v0 t^2 + 1/2 a t^2. With m = 0, W = m g = 0 kg.
- T = 0 with P = n R T/V = 0, which is also offered for a blank result. g = 0 with W = m g = 0, though the book has a g.
- These givens raise no query: m1 = m2 = 3.0 kg for "blocks of 2.0 kg and 3.0 kg", 2.4 m for "2 m", and 1300 m/s for "1,200 m/s".

**Others.**

- With v0 = 0, the slip x = v0 + 1/2 a t^2 "Agrees", and the sound step after it, v = v0 + a t, is told "Units clash".
- E2 = 4E1 is read as 40, and called "Wrong unit", though m2 = 4m1 is a product.
- On the form, G's button still turns the Moon's mass into 4.45 × 10²³ kg if its g isn't ticked. That can be undone.
- Removing one of the book's values doesn't ask, and can't be undone.
