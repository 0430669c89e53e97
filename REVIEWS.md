# Reviews

## 2027-01-09, at 52955ab

I read the rules, their claims and the views, and checked about 70 solutions written by hand: bare zeros, temperatures, the book's values, pasted notation and final zeros. On the page I tried updates, two tabs, importing a file twice or cut short, eight deletions in a row, 600 problems, and a solution of 100 wrong steps. Nothing panicked or took more than a few seconds, and no claim was broken. Each bug below was seen on the page. In each example the printed answer is the same as the last step's result.

### Bugs, worst first

1. **A value in "1/s" is silently read as another number, and a wrong answer is stamped "Checked".**
   - Input: k = `0.050 1/s`, t = 100.0 s, N0 = 1.00e6, and N = N0 exp(-k t) = 6.74e3.
   - Right: "Checked", since 10⁶ exp(−5) is 6738, and as it is with `0.050 /s`. Or else k is refused, as `0.05 1/s` is.
   - Seen: k is taken as 0.0501 /s, with no remark on it. The step is called "Early rounding", and its button puts 6.67 × 10³ in the step and the answer. That's "Checked", with `0.050 1/s` still on the form and 0.0501 /s in the editor's text. Results are misread too: with T = 8.00 s, f = 1/T = `0.125 1/s` is "Misrounded".
2. **Where every given is exact, a wrong whole number is stamped "Checked".**
   - Input: N1 = 251, k = 4, and N2 = k N1 = 1000.
   - Right: a mistake, since it's exactly 1004. README.md says that exact givens never limit a result's figures, for final zeros or corrections.
   - Seen: "Checked", beside "At full precision it’s 1004.0". With n1 = 12 000 and n2 = 34, N = n1 + n2 = 12 000 passes too, and a blank result is offered 1.20 × 10⁴. A test expects this limit of three figures, but README.md's rules didn't give it.
3. **"Update" replaces a right printed answer with a wrong one, and can't be undone.**
   - Input: the book has g = 9.80 m/s^2. The problem has h = 20.0 m, g = 9.81 m/s^2, t = sqrt(h/g) = 2.02 s, whose formula has lost its 2, and v = g t = 19.8 m/s. Press "Update 1 problem".
   - Right: g changes, and 19.8 m/s stays. It's what either g gives with the displayed t, and it's the true answer. With an empty list, the page blames it on step 1 alone.
   - Seen: step 2 and the answer become 14.0 m/s, worked out from the formula that the page has marked as a mistake, and both then say "Agrees". The question only said "1 printed answer will change", and Undo is disabled. The problem still "Needs correction", but once its formula is mended, the author is told that step 2 "Doesn’t follow".
4. **A wrong zero is blamed for a later mistake that has nothing to do with it.**
   - Input: x1 = 5.0 mm, x2 = 3.0 mm, L = 20.0 mm, d = x1 - x2 = 0, and y = L + d = 220 mm.
   - Right: two mistakes, as there are if d is displayed as 0 mm. The wrong d gives 20 mm and the right one 22 mm, and README.md says that a result that doesn't follow from an earlier mistake is a new one.
   - Seen: "1 mistake", and step 2 is "Consequence of step 1". It's the same with 0 m. So is F = q E = 77 N, where 2.0 μC is displayed as q = 0, and E = 1.0e3 N/C.

### For the owner to decide

README.md allows these, or they may be meant, but each could hurt an author.

**A right result is called wrong, and its button ends in a wrong one that's "Checked".**

| Written | The button puts in |
|-|-|
| T_C = 0, and T = T_C + 273 = 273 K. No remark asks for T_C's unit, though the ticket wants one for a temperature | 273 with no unit, and a pressure from it in kg·m⁻¹·s⁻²·K⁻¹ |
| m = 2.00 kg, and W = 9.80 m = 19.6 N | 19.6 kg |
| u = 5.0 ms^-1, a = 9.81 ms^-2, t = 2.00 s, and v = u + a t = 24.6 ms^-1, where "ms" is read as milliseconds | 1.96 × 10⁴ ms⁻¹ |
| k = 100.0 N/m, m = 1.00 kg, and f = 1/2π sqrt(k/m) = 1.59 Hz, which is read as half of π | 15.7 Hz |
| W = 40.0 J, Q = 100.0 J, and e = 100 W/Q = 40.0% | 4.00 × 10³% |
| f1 = 600 rpm, f2 = 1200 rpm, and Δf = f2 - f1 = 600 rpm | 95 rpm |
| ω = 10.0 rad/s, t = 4.00 s, and N = 1/2 ω t = 3.18 | 20.0 |
| A formula that wants the Celsius number, such as v = v0 + k T = 343 m/s, or ice melting in water to 15.5 °C | 507 m/s, or −9.36 °C |

**A slip is "Checked" as it's typed.**

- f = 60.0 Hz with ω = f = 60.0 rad/s, and 96 m printed as 100 m.
- With v0 = 0, x = v0 t^2 + 1/2 a t^2. With m = 0, W = m g = 0 kg.
- T = 0 with P = n R T/V = 0, which is also offered for a blank result. g = 0 with W = m g = 0, though the book has a g.
- These givens raise no query: m1 = m2 = 3.0 kg for "blocks of 2.0 kg and 3.0 kg", 2.4 m for "2 m", and 1300 m/s for "1,200 m/s".

**Others.**

- With v0 = 0, the slip x = v0 + 1/2 a t^2 "Agrees", and the sound step after it, v = v0 + a t, is told "Units clash".
- E2 = 4E1 is read as 40, and called "Wrong unit", though m2 = 4m1 is a product.
- On the form, G's button still turns the Moon's mass into 4.45 × 10²³ kg if its g isn't ticked. That can be undone.
- Removing one of the book's values doesn't ask, and can't be undone.

## 2027-01-09, at 9bf09be

I looked where the review above didn't, and drove the built page in Chromium. I tried how formulas are drawn on the screen and with the print styles, earlier values entered by hand, answers whose steps are moved, removed and restored, the order of the list, a full disk, and 300 problems that each have 20 earlier values. I also checked about 70 more solutions: angles, conversions by hand, outdated givens, and values at the edges of the range. Nothing panicked, no claim was broken, and a failed save is reported. The slowest screen, the editor's copy of all 300, took 6 seconds. The code hasn't changed since the review above, and I didn't try its bugs again. In each example the printed answer is the same as the last step's result.

### Bugs, worst first

1. **An exponent with a fraction or a root in it can't be read in the editor's copy.**
   - Input: N0 = 800., t = 12.0 h, T = 4.00 h, and N = `N0 (1/2)^(t/T)` = 100. Open "Editor's copy".
   - Right: a legible t/T, as the 3/2 in `k^(3/2)` is. This copy is the checked solution that the editor gets.
   - Seen: t, T and the bar are drawn on top of each other, so the exponent looks like one letter that's struck out. It's stamped "Checked", and is the same with the print styles and in the form's preview. So are the exponents of `(1 - v^2/c^2)^(-1/2)` and `T1 (p2/p1)^((k-1)/k)`. In `k^sqrt(k)` the root's sign is flattened into a dash, so the exponent looks like −k. It only shows in a picture of the page.
2. **An earlier value with a comma is silently split into two other values.**
   - Input: m = 1500 kg, a = 2.0 m/s^2, and F = m a = 2400 N. Press "Add an earlier value" beside m, type `1,200 kg`, and press Enter.
   - Right: it's marked "can't be read", since README.md says that `1,200` is refused. With `1200 kg`, the step is an "Outdated given".
   - Seen: m gets two earlier values, `1` and `200 kg`, and neither is marked. The step stays "Doesn't follow". If F is displayed as 400 N, it's blamed on "the earlier m = 200 kg", which no draft had. `1,5°` becomes `1` and `5°`.

### For the owner to decide

README.md allows these, or they may be meant, but each could hurt an author.

**A gap of under 1% in a given can ruin an answer in an update.** The book has m_p = 1.67e-27 kg. A problem has m_p = 1.007276 u, m_n = 1.008665 u, m_d = 2.013553 u, c = 2.998e8 m/s, and E = (m_p + m_n - m_d) c^2 = 2.22 MeV, which is the deuteron's binding energy. "Update 1 problem" makes that 0.754 MeV, which is "Checked" with no query, and can't be undone. The question says that 1 printed answer will change, but not by how much.

**A right result is called wrong, and its button ends in a wrong one that's "Checked".**

| Written | The button puts in |
|-|-|
| θ = 30, and F = m g sin(θ) = 24.5 N. The remark sees that θ's degree sign is missing, but the button changes F. With sin(30) in the formula, degrees aren't mentioned | −48.4 N |
| v = 72 km/h, and u = v/3.6 = 20 m/s. It's called "Unit not converted". Neither the help nor README.md warns against converting by hand, except for temperatures | 5.6 m/s |
| t = 2.0 min, and t_s = 60 t = 120 s | 7.2 × 10³ s |
| φ = atan(y/x) = 0.644, and θ = φ * 180/π = 36.9° | 2.11 × 10³° |
| m = 2.00 kg, g = 9.81 m/s with its square left off, and W = m g = 19.6 N | 19.6 kg·m/s |
| m = 2.00 kg, c = 4186 J/(kg K), deltaT = 20.0 °C with a small d, and Q = m c deltaT = 167 kJ. The remark does say to write Delta | 2.45 × 10³ kJ |
| T = 0.500 s/rev, r = 1.00 m, and v = 2 π r/T = 12.6 m/s | 79.0 m/s |

**A slip is "Checked" as it's typed.**

- Figures are counted in a sum as they are in a product. With M = 1200.0 kg and m = 45 kg, M + m = 1200 kg passes. T = T_C = 300 K still passes after T_C is changed from 27 °C to 22 °C, and a blank T is offered 3.0 × 10² K.
- T = −300 °C, which is below absolute zero, passes with the negative pressure that follows from it.

**Others.**

- A problem that's exported with no name is imported as by "Unknown". If its author sends it again with their name, it's skipped, and stays "Unknown".
- `I0 10^(beta/10)` and `N0 2^(-t/T)` are refused, with a remark that the number "is out of place", though the help says that a space multiplies.
- The list puts P10.1 before P2.1, Q10 before Q9, and 3–10 before 3–9 if that's an en dash.
