# Worked Solution Submission

This is a form for the authors of physics textbooks. It recomputes every step of a worked solution, checks its units and rounding, and shows where a wrong result came from. It then makes a checked copy for the editor. It checks that a solution agrees with itself, and can't tell whether its formulas are the right physics.

The page runs in the browser, with no server. It's written in Stet, whose pages are experimental. The first of these commands starts it, and needs Node 22.15 or later.

    stet run --watch    # serves it at http://127.0.0.1:8080
    stet prove          # proves the claims
    stet test           # runs the tests, a few of them in Chromium
    stet release        # writes the site to site/dist

## Checking a solution

A first visit has three samples, two of them with mistakes. To check a solution of your own, such as this one for a ball that falls 20 m, follow these steps.

1. Press "New problem". Then press "Add a given" and "Add a step", so that there are two of each.
2. Fill in the lines as the book prints them. A space multiplies, and "How to write it" has the rest of the notation.

   | Line | Symbol | Formula | Value or result |
   |-|-|-|-|
   | Given 1 | `h` | | `20.0 m` |
   | Given 2 | `g` | | `9.81 m/s^2` |
   | Step 1 | `t` | `sqrt(2 h/g)` | `2.0 s` |
   | Step 2 | `v` | `g t` | `19.6 m/s` |
   | The answer at the back of the book | | | `19.6 m/s` |

3. Read the remarks, which appear as you type. Step 1 agrees, and the answer is a "Consequence of step 2". Step 2 says:

   > Early rounding. This is what you get with t rounded to 2.0 s, as step 1 displays it. At full precision it’s 19.809 m/s.

4. Press the button beside it, "Use 19.8 m/s, and correct 1 consequence". The form now says "Ready for the editor".
5. Open "Editor's copy". It has the typeset solution with its verdicts and the stamp "Checked". Fill in "Your name", and press "Print" or "Download as text".

A button trusts your givens and your formula, so check those before you press it. [Limits](#limits) shows what can go wrong.

There are two more screens. "All problems" lists your work, and exports it as a file for an editor. "Book's values" lists the constants that the book prints, which every problem then has to use.

## What's proved, and what's only tested

Three things are only tested, and every proof rests on them.

- **Reading what's typed** is tested, along with the table of units. The proofs start from the symbols, numbers and units that were read, so a value that's misread can be stamped "Checked".
- **The arithmetic** of each operation and conversion is compared with handbooks and a calculator. So is its *noise*, which is the page's bound on the computer's own rounding.
- **The screens** are tested, with everything that the page saves, exports or downloads.

The proofs also don't say that a check always finishes. In the table, a line *feeds* another if the other uses it, however indirectly. A *bare zero* is a zero that's written with no unit. A given is *held* if it should be one of the book's values and isn't.

| Subject | What's proved | What's only tested |
|-|-|-|
| Recomputing | Every line gets a verdict. A given has its written value, or the book's if it's held. A step is worked out from the recomputed values above it, and never from displayed ones. An answer has its step's value. No symbol gets a second value. | Only the three things above are left to tests. |
| Adding dimensions | In a "Checked" solution, no step adds or subtracts two different dimensions, and each result has its formula's dimension. A step is only told that it adds unlike dimensions if it does. Both count a bare zero in the unit that the page chose for it. | A sound formula isn't refused for another reason. |
| Unit exponents | Multiplying, dividing and raising dimensions gives exactly the right fractions, or is refused. An exponent such as 0.5 becomes exactly its fraction. Adding or multiplying two exponents is never refused if their tops and bottoms are at most 10,000. | A unit such as J/(kg K) is built correctly from its parts. |
| The last digit | A number agrees with a value exactly when they differ by at most half of its last digit, plus one part in 10¹⁴. Zero agrees only with zero. A formula only comes to zero through a zero in it, a sum, or a function such as sin or ln. | The page picks the right last digit in a number such as 1200. What cancels to zero is truly zero, and only negligible terms are ignored. |
| The stamp | A solution is "Checked" exactly when it has an answer and every line passes. Each step and answer then has the dimension of its recomputed value, and agrees with that value in spite of its noise. Noise within a hundredth of the last digit may count in the author's favor. | A right line passes. |
| Where a mistake begins | A consequence names at least one earlier mistake, and each of those feeds it, or misused a line that does. A cause, such as early rounding, only names lines that feed the wrong one. The first wrong line is never called a consequence. | A consequence really follows from the mistakes that it names, a new mistake is reported as new, and the cause is the slip that the author made. |
| Significant figures | The page finds the fewest figures among the givens that feed a line and aren't exact. A held given counts as the book's value. | That number is used as the rules say for final zeros, queries and corrections. |
| Buttons | A button only has corrections for lines that are wrong or blank. It changes nothing but their results, printed answers, or values and earlier values. A held given is only offered the book's value. | A button is offered, it corrects just its own line and that line's consequences, and a given's old value is kept. |
| Temperatures that may be misread | No button has a correction for a line that the page finds to be [in doubt](#temperatures), or for one that such a line feeds. | The right lines are in doubt, and other lines keep their buttons. |
| Bare zeros | The page chooses a unit for nothing but a bare zero, and a given has the same one in every step. It's only ever taken to be in kelvins as a difference, such as ΔT. | The page chooses the unit that's needed, and so notices a temperature. A displayed zero gets the right verdict, and a clash names the right zero and line. A "Checked" solution stays so without the units on its zeros. |
| The book's values | In a "Checked" solution, every given that the book [covers](#the-books-values) is the same as a row that covers it, or is ticked as its own and queried. One that differs and isn't ticked is a mistake, and is held to the first row that covers it. No other line is held. | The page tells which two values are the same quantity, and which rows cover a bare zero. |
| What follows from a held given | A result that's right with an empty list, and wrong with the book's, is the consequence of every held given that feeds it, unless it can no longer be checked. | There always is such a given. |
| Updating problems to the book's values | A problem is only updated for a given that's held to that row and isn't ticked, only if all its held givens are near their rows, and only if no line but a held given is a mistake. Each step's value is then close to what the typed givens made it, both with the book's values and with the givens as they're left. | "Near" is within 1%, and "close" is within 5%. Every other problem is updated, as its given's button would do it. The screen shows the right counts and reasons, and asks first. |
| Authors | Every problem that's read from a file has an author, and a problem that has one is credited to them, whatever "Your name" is. | It's the author in the file, and only its field changes it afterwards. |

That a corrected result agrees is checked each time one is offered, and so is how far an update moves each step. The size of a revolution, the refusal of conversions by hand and the other queries are only tested. So is the rule that the book's list and the problems never change each other.

## The rules

### Notation

- Ambiguous notation is refused, such as `a / 2 g`, `1½`, `³√` or `1,200`. The exception is an earlier value of a given, which is split at a comma, so that `1,200 kg` becomes `1` and `200 kg`.
- `1/2 m` is half of m. In a unit, all that follows a slash is below the line.
- Digits may be grouped in threes, so `0.050 1 m` is 0.0501 m. But a lone 1 between a number and a slash belongs to the unit, as in `0.050 1/s` or `0.050 1 / s`, and is printed with it.
- A number may have 12 figures, and a power of ten that's written with e, as in 1e-200, can't go beyond 200. A symbol, a formula or a value may have 400 characters, and a formula may be 50 operations deep.
- A fraction in an exponent is set on one line, as t/T, on the form and in the editor's copy.

### Units

- Quantities of different dimensions are never added or subtracted, and the exponents of units are kept exactly.
- An angle is a pure number.
- A revolution goes by the symbol of its line, and an answer uses its step's symbol. For f, ν (nu), n or N, with or without a subscript, it counts as one, so f = 60 rpm is 1 Hz and N = 5 rev is 5. For any other symbol it's 2π, so ω = 60 rpm is 6.28 rad/s.

### Rounding and figures

- Every line is recomputed from the givens at full precision, which is a 64-bit float. A result has to be that value rounded to its own last digit. An exact half may go either way, and only zero may be printed as zero.
- Final zeros, in a result such as 1200, are significant as far as its least precise given is, and to at least two figures.
- An *exact* given is a whole number with no unit, such as 12 000 or −2, or one whose written number is zero, such as 0 m/s, 0.0 m or 0 °C. Exact givens don't limit a result's figures, for final zeros, queries or corrections. The exception is a result whose givens are all exact. The page then uses three figures, so 251 × 4 passes as 1000.

### Mistakes and their causes

- A wrong line gets a likely cause, such as early rounding, an outdated given or a calculator in radians. The page finds it by redoing the solution with the usual slips, likeliest first, up to a limit.
- Displaying 2.9 s for 2.923 s is right. Early rounding is a mistake at the first step whose result changes by using 2.9 s, and its remark names the step that rounded.
- An outdated given is a value that was changed in the form, or entered as an earlier value. One that equals the present value, or the row's that it's held to, doesn't count.
- One slip is one mistake. If several steps use the same outdated given, the first is the mistake and the rest are its *consequences*.
- A wrong result that doesn't follow from an earlier mistake is a new one. So is one that takes a wrong result and also leaves it unconverted or cuts it short.
- An earlier wrong result stands for anything within half of its last digit. But one that's displayed as zero stands for exactly zero, in any unit.
- A line that can't be worked out yet is *waiting*.

### Buttons and queries

- A wrong line usually has a button, which corrects it and its consequences. A correction is read back as its line would read it, and isn't offered if it wouldn't agree. For example, 10²¹⁵ fm is too large to read.
- A query doesn't fail the check. One is raised for an own value that differs from the book's, for a given that differs from the problem's wording, and for an answer with at least two figures more or fewer than its least precise given.
- The wording is read by the symbol that it's compared with, both for revolutions and for differences in °C or °F. A number with a comma in it, such as 1,200 kg, isn't read there.

### Temperatures

°C and °F are temperatures, except inside a larger unit, or for a symbol that starts with Δ or is dT. There they're *differences*, and no rule about temperatures applies to them. A space after the sign, as in 20° C, changes nothing.

The page can't know what was meant by a step or an answer when all of these hold, and the line is then *in doubt*:

- it's a mistake of its own, and its symbol isn't a difference;
- what it displays and its recomputed value are temperatures more than 100 K apart; and
- it, or a line that it uses directly, is a temperature written in °C or °F.

No button puts a value into such a line, or into any line that it feeds, even a blank one. Its remark says that the page converts by itself, and how to write a difference. Its verdict is unchanged, and a real slip that large loses its button too.

### Converting by hand

The page converts units itself, so write T = T_C or u = v, with the result in the unit that you want. Two kinds of step are refused as "Converted by hand". A refused step has no value and no button, and the lines that use it wait on it.

The first kind uses the *offset* between °C and K. That's 273 or 273.15, as a bare number or as a given in K whose symbol isn't a difference. Such a step is a mistake whatever it displays, and even if it uses a line that's wrong or has no value. It's refused if:

- anywhere in its formula, the two sides of one plus sign are the offset and a symbol whose line is a temperature written in °C. In a longer sum, the sides are the two terms next to the sign; or
- its whole formula is a symbol minus the offset, and its result is a temperature written in °C.

Other conversions of temperature aren't refused, such as T_C + ΔT + T0 or one from °F. They're worked out in kelvins as they're written, which usually leaves them in doubt.

The second kind uses the *factor* between two units, as u = v/3.6 does from km/h to m/s. It's refused if its result is wrong, and its formula only scales one symbol by the factor from that symbol's unit to the result's, to within 1%.

- The factor mustn't be 1, and there's none to or from a temperature in °C or °F. A held given's unit is the typed one or its row's. Both 1/60 and 2π/60 are factors from the rpm of f or n.
- A step that only carries on an earlier mistake stays its consequence, as L = 10 d = 300 mm does after a wrong or held d = 3.0 cm.

### Bare zeros

A bare zero, such as 0 or 0.0, is shown as it was typed, on the form, in the editor's copy and in the text. A zero with a unit is read like any other value.

- As a given or in a formula, it takes the unit that the solution needs, and it's still exact. A given has one unit throughout, so v0 = 0 can't be added to a speed in one step and to a length in the next. Each zero in a formula has its own, and an earlier value has its given's.
- The unit may come from any formula, or from a result or an answer that has one. Where they disagree, formulas count for more than displayed units, and earlier lines for more than later ones. A line that's wrong whatever the unit counts least.
- If nothing decides a zero's unit, it's never taken for a temperature, held to the book or queried. A blank result that could have any unit is offered as 0.
- As a displayed result or a printed answer, it's right if the recomputed value is zero, whatever its unit. Otherwise the line is judged as if the zero had that value's unit.
- It never stands for a temperature, since 0 K isn't 0 °C. That's a mistake, and its remark asks for the unit. A difference, such as ΔT, may be a bare zero. A zero in a formula only counts as a difference if every symbol in its step is one, as in ΔT2 = 0 − ΔT1, so ΔT = T2 − 0 and T2 = T1 + 0 are refused.
- A clash that comes from a zero's unit may be the fault of either line. So "Units clash", "Wrong unit" and "Inexact unit" name the zero, the unit that it took and the line that decided that. If it took several lines, the one that settled it is named. A zero isn't named where another term shows the unit anyway, as in x + t after x = x0 + d.

### Very close and very small values

- Every value carries its noise, which only matters where terms nearly cancel. If the noise leaves it open whether a result is right, the line is marked "Terms nearly cancel", and has to display fewer figures or be rearranged.
- What cancels to within its noise is zero. But it has no value if it comes from a sum whose terms are over 10⁷ times apart, or from an exponent or a trigonometric function's argument that's as far from 1, since the small part may be all that's left. For the same reason, such a value isn't passed as 0 °C or 0 °F, though it can be displayed in K.
- A step has no value if any part of it is larger than 10²⁰⁰, or smaller than 10⁻²⁰⁰ without being zero. So exp(−800) isn't taken for zero.
- The exception is a *negligible* term, as in 1 − exp(−800), which the page is sure is 10¹⁷ times smaller than what it's added to or taken from. It becomes part of that value's noise, so 1 − exp(−800) − 1 isn't zero. The page keeps only an upper bound on a tiny part, so it refuses a term that divides by one, has one as an exponent, or takes its cos, acos, exp or logarithm.

### The book's values

The list starts empty. A row has a symbol, a value and a meaning, and is read as a given is. One that can't be read says why, and is ignored. "Add a constant" offers the rows first, in place of any built-in constant that they cover.

- A row *covers* a given with the same symbol and dimension, and never a step. A given that's a bare zero goes by the unit that it needs. A row that's a bare zero has no solution to go by, so it's a pure number.
- A covered given has to be the same quantity as one of the rows that cover it, in any unit and to any number of figures. It's then marked "Book's value" in the editor's copy and its text. Two values are the same if they differ by no more than the noise of converting them, which is a few parts in 10¹⁵.
- One that differs is a mistake, "Not the book's value", and is held to the first row that covers it. Later lines are recomputed, and limited in their figures, as if that row's value were typed there.
- A wrong result that follows from the typed value is the given's consequence, or that of each if several are held. A step that has no value with the book's, such as the root of a negative number, waits on the given.
- A held given's button puts in the row's value, keeps the typed one as an earlier value and corrects the consequences, as one step to undo.
- A covered given whose "Own value" is ticked isn't held. It's queried if it differs, and is marked "Book's value" if it doesn't. The tick is saved, exported and duplicated with its problem.
- A change to the list shows at once in every verdict, and changes no problem.

### Updating problems

Each row lists the problems that are held to it. "Update N problems" asks, and then does what the given's button would in each. It can't be undone. It skips a problem if another tab changes it, or the list, while the question is open.

A problem that's left out stays in the list, and N doesn't count it. The list gives the first of these reasons that applies.

1. It has a held given that's more than 1% from its row, whichever row that is.
2. It has a mistake that the form shows, besides its held givens. A line that's only unfinished doesn't count.
3. A step would gain or lose its value, or its value at full precision would move by more than 5% of what the typed givens make it. Any move from zero is too large. Where several givens are held, a step has to stay within 5% both with all of their rows and with just the one that's being updated.

Exactly 1% or 5% is allowed. Both are measured in kelvins for a temperature, so 22 °C is within 1% of 20 °C.

### Saving and sharing

- Problems and the book's list are kept only in this browser. A problem's deletion can be undone for ten seconds.
- On "All problems", Export makes a file that an editor can import, and that's checked afresh there. It neither carries the book's list nor changes it.
- "Book's values" has its own Export and Import. Import asks, and then replaces the whole list. Any other file is refused.
- A saved problem that can't be read is left out of the list of problems and the export, but isn't erased, and a notice says how many there are. If the book's saved list can't be read, its screen says so, and problems are checked as with an empty one.
- A problem's optional "Author" is its byline on the screen, in print and in the text. Left blank, it means the name in "Your name", which an export gives it without changing what's saved. A duplicate keeps the author.
- An imported problem has the file's author, or "Unknown" if the file has none. One that differs only in its author from a problem that's already here is skipped.

## Limits

### A button can spoil a right result

A button trusts the givens and the formula. If the slip is in one of those, or the page reads it otherwise than you meant, the button puts a wrong result over a right one, and the solution is then "Checked".

| With this | The button replaces |
|-|-|
| θ = 30 with no degree sign, or sin(30), in F = m g sin(θ). Only the first gets a remark about degrees. | 24.5 N with −48.4 N |
| g = 9.81 m/s with its square left off, in W = m g | 19.6 N with 19.6 kg·m/s |
| W = 9.80 m, whose number has no unit | 19.6 N with 19.6 kg |
| ms^-1 for m/s, since ms is a millisecond | 24.6 ms⁻¹ with 1.96 × 10⁴ ms⁻¹ |
| f = 1/2π sqrt(k/m), which is read as half of π | 1.59 Hz with 15.7 Hz |
| A conversion by hand that isn't refused, as in d = v t/3.6 or e = 100 W/Q | 100 m with 28 m, or 40.0% with 4.00 × 10³% |
| Revolutions that are counted the other way, as in N = 1/2 ω t, a Δf in rpm or a period in s/rev | a result with one that's out by a factor of 2π |
| A formula that wants the Celsius number, such as v = v0 + k T or one for melting ice, since it gets kelvins | 343 m/s with 507 m/s |
| deltaT = 20.0 °C with a small d, in Q = m c deltaT, though the remark says to write Delta | 167 kJ with 2.45 × 10³ kJ |
| T_C = 0 in T = T_C + 273, where nothing asks for T_C's unit | 273 K with a bare 273 |

A button also uses the book's value for every held given. So tick a Moon problem's g before using another given's button, or the results that use both get the book's g too.

### A slip can be stamped "Checked"

- The page can't tell Hz from rad/s, or J from N·m. So ω = f passes with no 2π.
- 96 m may be printed as 100 m at two figures, since that's right to its last digit, the tens.
- Figures are counted in a sum as they are in a product, so 1200.0 kg + 45 kg passes as 1200 kg. Likewise, 22 °C passes as 300 K.
- 12 000 + 34 passes as 12 000, since both givens are exact, and a blank result is offered as 1.20 × 10⁴.
- A bare zero takes whatever unit fits, unless another line shows its unit. So it can hide a slip in a term that it multiplies, such as v0 t² for v0 t, or m g = 0 kg. Nothing shows that T = 0 is a temperature in P = n R T/V = 0, or that g = 0 is the book's g in W = m g = 0.
- A temperature below absolute zero passes.
- The wording raises no query for m1 = m2 = 3.0 kg against "2.0 kg and 3.0 kg", for 2.4 m against "2 m", or for anything against "1,200 m/s".

### A remark can mislead

- A cause may fit by coincidence, and a coarse wrong result, such as 2 m, can be blamed for a new mistake. A consequence that rests on many wrong results at once, such as a sum of eight, is now and then reported as a mistake of its own. None of this changes which lines are wrong.
- A slip can give a bare zero the wrong unit, and be blamed on a sound step. With v0 = 0, x = v0 + 1/2 a t² agrees, and v = v0 + a t after it is told "Units clash".
- A sound step such as L = 10 d, from cm to mm, is called "Converted by hand" when it has any mistake of its own, even early rounding or an outdated given. A conversion by a factor isn't noticed while its result is blank.
- The two parts of an earlier value with a comma aren't marked as unreadable, so a result may be blamed on a value that no draft had.
- E2 = 4E1 is read as 40, though m2 = 4m1 is a product.

### Other limits

- Some sound formulas are refused, and must be rearranged. They include V^γ with a unit on V, γ − 1 at a car's speed, and a number with only a space between it and the factor before it, as in `I0 10^(beta/10)`.
- Removing one of the book's values doesn't ask, and can't be undone.
- A problem that was imported as by "Unknown" stays so if its author sends it again with their name.
- The list of problems puts P10.1 before P2.1, Q10 before Q9, and 3–10 before 3–9 if that's an en dash.

## The code

`site/src/rules/` has the rules, with no vars or views. Start at `check.stet`, where `recompute` works out each line, `trace` proposes causes, and `report` decides the verdicts. The rest of that folder goes by subject.

- **Values.** `reading.stet` reads a typed value as a `Measurement`, with `tokens.stet` and `digit_gaps.stet`, and `settling.stet` fits it to its line. A recomputed value is a `Quantity`. `agreement.stet` compares the two, and `restating.stet` prints a recomputed one.
- **Arithmetic.** `evaluate.stet` works out a formula. `noise.stet` bounds the floats' rounding errors, and `negligible.stet` bounds the parts that are too small for a float.
- **Bare zeros.** `equations.stet` reads a solution as equations between dimensions, which `unknowns.stet` solves. `zeros.stet` chooses the units, and `clashes.stet` finds the zeros that a remark names.
- **Remarks and buttons.** `wording.stet` has the remarks, and `correction.stet` has the buttons. `conversion.stet` recognizes conversions by hand, and `doubt.stet` finds the lines that no button may change. `queries.stet` raises the queries, and `prose.stet` reads the problem's wording for it.
- **The book.** `book.stet` compares a given with the book's values, and `excuses.stet` finds the results that are only wrong on their account. `update.stet` decides whether a problem is updated, and `held_list.stet` lists those decisions quickly.
- **The claims.** `laws.stet`, `working.stet`, `precision.stet`, `holding.stet` and `blame.stet` never run. They define what the claims say.

In `site/src/`, the state is in `library.stet`, `book_list.stet`, `desk.stet` and `screens.stet`, and `views/` draws it. The tests are beside the code, and share the two `helpers.tests` and `rules/author.tests`. `saved/` records the layout of what's kept in the browser, and `proofs/found/` has the proofs that took a long search.

The page uses Stet's look, data table, sortable list, undo, tabs, menu, dialog, toasts, tooltips, MultiSelect, uploads and icons. Three parts that might have fitted are left out. The data table's grid isn't used for givens, steps and the book's values, since each is a small form with a remark or a list of links under it. Panes aren't used, since the form scrolls as one sheet of paper. Shortcuts aren't used, since the focus is nearly always in a field, where the browser keeps Ctrl+Z.
