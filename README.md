# Worked Solution Submission

A form for the authors of physics textbooks. It recomputes every step of a worked solution, checks its units and rounding, and shows where a wrong result came from. It runs in the browser, with no server. It's written in Stet, whose pages are experimental.

    stet run --watch    # serves it at http://127.0.0.1:8080 (needs Node 22.15 or later)
    stet prove          # proves the claims
    stet test           # runs the tests, a few of them in Chromium
    stet release        # writes the site to site/dist

## Using it

- **Solution.** Fill in the givens, a formula and a displayed result for each step, and the answers at the back of the book. Each line is checked as you type. A wrong one gets a likely cause, such as early rounding, an outdated given or a calculator in radians, and usually a button that corrects it and its consequences. "How to write it" has the notation.
- **Editor's copy** is the typeset solution with its verdicts and a stamp, to print or to download as text. A fraction in an exponent is set on one line, as t/T, there and on the form.
- **All problems** lists your work, which is kept only in this browser. Export makes a file that an editor can import, and that's checked afresh there. A saved problem that can't be read is left out of both, but isn't erased, and a notice says how many there are.
- **Book's values** lists the constants that the book prints, and every problem is held to them. It starts empty, and is kept only in this browser.

Each problem has an optional "Author", which is its byline on the screen, in print and in the text. Left blank, it means the name in "Your name", and that's the name that an export gives it, without changing what's saved. An imported problem has the file's author, or "Unknown" if the file has none. One that differs only in its author from a problem that's already here is skipped. A duplicate keeps the author.

A first visit has three samples, two of them with mistakes.

## A zero with no unit

A *bare zero* is a number that's written as zero with no unit, such as 0 or 0.0. It's shown as it was typed, on the form, in the editor's copy and in the text. A zero with a unit is read like any other value.

- **As a given or in a formula,** it's taken to have the unit that the solution needs, and it's still exact.
- **As a displayed result or a printed answer,** it's right if the recomputed value is zero, whatever its unit. Otherwise the line is judged as if the zero had that value's unit.
- **It never stands for a temperature,** since 0 K isn't 0 °C. That's a mistake, and its remark asks for the unit. A difference, such as ΔT, may be a bare zero.
- **A clash that comes from a zero's unit** may be the fault of either line. So its remark names the zero, the unit that it was taken to have and the line that decided that.

The ticket left these open.

- A given has one unit throughout, so v0 = 0 can't be added to a speed in one step and to a length in the next. Each zero in a formula has its own. An earlier value that's a bare zero has its given's.
- The unit may come from any formula, or from a result or an answer that has one. Where they disagree, formulas count for more than displayed units, and earlier lines for more than later ones. A line that's wrong whatever the unit counts least.
- "Wrong unit" and "Inexact unit" name a zero just as "Units clash" does. If it took several lines to decide its unit, the one that settled it is named. A zero isn't named where another term shows the unit anyway, as in x + t after x = x0 + d.
- If nothing decides a zero's unit, it's never taken for a temperature, held to the book or queried. A blank result that could have any unit is offered as 0.
- A zero in a formula counts as a difference of temperature only if every symbol in its step is a difference, as in ΔT2 = 0 − ΔT1. So ΔT = T2 − 0 and T2 = T1 + 0 are refused.
- The book covers a bare zero by the unit that it needs. A row that's a bare zero has no solution to go by, so it's a pure number.

## The book's values

A row has a symbol, a value and a meaning, and is read as a given is. One that can't be read says why, and is ignored. "Add a constant" offers the rows first, in place of any built-in constant that they cover.

- **Covered.** A row *covers* a given with the same symbol and dimension, and never a step. A covered given has to be the same quantity as one of the rows that cover it, in any unit and to any number of figures. It's then marked "Book's value" in the editor's copy and its text.
- **Held.** One that differs is a mistake, "Not the book's value", and is *held to* the first row that covers it. Later lines are recomputed, and limited in their figures, as if that row's value were typed there. A wrong result that follows from the typed value is the given's consequence. The given's button puts in the row's value, keeps the typed one as an earlier value and corrects the consequences, as one step to undo.
- **Own value.** A covered given whose box is ticked isn't held, and raises a query if it differs. The tick is saved, exported and duplicated with its problem.
- **Changing the book.** A change to the list shows at once in every verdict, and changes no problem. Each row lists the problems that are held to it. "Update N problems" asks, and then does what the given's button would wherever the given is within 1% of the row's value. A problem that it leaves out stays in the list, which says why, and N doesn't count it. It leaves out one:
  - that has a held given more than 1% from its row, whichever row that is;
  - that has any mistake besides its held givens; or
  - in which a step's value at full precision would move by more than 5% of what the typed givens make it. Exactly 5% is updated, a temperature is measured in kelvins, and any move from zero is too large.
- **Sharing.** The screen has its own Export and Import. Import asks, and then replaces the whole list. Any other file is refused. A file of problems neither carries the list nor changes it.

The ticket left these open.

- Two values are the same if they differ by no more than the noise of converting them, which is a few parts in 10¹⁵. A ticked given that's the same as a row is marked "Book's value" too.
- A result that follows from several held givens is the consequence of each. A step that has no value with the book's, such as the root of a negative number, waits on the given.
- A gap of exactly 1% is updated. A temperature's gap is measured in kelvins, so 22 °C is within 1% of 20 °C.
- A step that would gain or lose its value has moved too far. Where several givens are held, a step has to stay within 5% both with all of their rows and with just the one that's being updated.
- Another mistake is one that the form shows. A line that's only unfinished doesn't keep a problem from an update.
- An update can't be undone. It skips a problem if another tab changes it, or the list, while the question is open.
- If the saved list can't be read, its screen says so, and problems are checked as with an empty one.

## The rules, and what's proved

The page checks that a solution agrees with itself, and can't tell whether its formulas are the right physics. Three things are only tested, and every rule below rests on them:

- **Reading what's typed,** including the table of units. The proofs start from the symbols, numbers and units that were read, so a value that's misread can be stamped "Checked".
- **The arithmetic** of each operation and conversion, and its *noise*, which is the page's bound on the computer's own rounding. These are compared with handbooks and a calculator.
- **The screens,** and everything that the page saves, exports or downloads.

The proofs also don't say that a check always finishes. Below, a line *feeds* another if the other uses it, however indirectly.

| Rule | Proved | Only tested |
|-|-|-|
| Every line is recomputed from the givens | Every row gets a verdict. A given has its written value, or the book's if it's held to one. A step is worked out from the recomputed values above it, and never from displayed ones. An answer has its step's value. No symbol gets a second value | Only the three things above |
| Different dimensions are never added | In a "Checked" solution, no step adds or subtracts two different dimensions, and each result has its formula's dimension. A step is only told that it adds unlike dimensions if it does. Both count a bare zero in the unit that the page chose for it | That a sound formula isn't refused for another reason |
| A bare zero has the unit that's needed, and never stands for a temperature | The page chooses a unit for nothing but a bare zero, and a given has the same one in every step. It's only ever taken to be in kelvins as a difference, such as ΔT | Choosing the unit, and so noticing that a zero is a temperature. A slip can lead to the wrong choice, and then go unseen or be blamed on a sound step. Also the verdict on a displayed zero, which zero and line a clash names, and that a "Checked" solution stays so without the units on its zeros |
| Unit exponents are exact | Multiplying, dividing and raising dimensions gives exactly the right fractions, or is refused. An exponent such as 0.5 becomes exactly its fraction. Adding or multiplying two exponents is never refused if their tops and bottoms are at most 10,000 | Building a unit such as J/(kg K) from its parts |
| A result is right to its last digit | A number agrees with a value exactly when they differ by at most half of its last digit, plus one part in 10¹⁴. Zero agrees only with zero. A formula only comes to zero through a zero in it, a sum, or a function such as sin or ln | Which digit is the last in a number such as 1200. That what cancels to zero is truly zero, and which tiny terms can be ignored |
| Only a sound solution is stamped "Checked" | It's "Checked" exactly when it has an answer and every line passes. Each step and answer then has the dimension of its recomputed value, and agrees with that value in spite of its noise. Noise within a hundredth of the last digit may count in the author's favor | That a right line passes |
| A mistake is reported where it begins | A consequence names at least one earlier mistake, and each of those feeds it, or misused a line that does. A cause, such as early rounding, only names lines that feed the wrong one. The first wrong line is never called a consequence | That a consequence really follows from the mistakes that it names, that a new mistake is reported as new, and that the cause is the slip that the author made |
| A result is held to its least precise given | The page finds the fewest figures among the givens that feed a line and aren't exact. A held given counts as the book's value | How that number is used for final zeros, queries and corrections. If all the givens are exact, the page uses three figures, so 1004 passes as 1000 |
| No button changes a line in doubt, or one that it feeds | No button has a correction for a line that the page finds to be in doubt, or for one that such a line feeds | Which lines are in doubt, and that other lines keep their buttons |
| A correction changes only what it names | A button only has corrections for lines that are wrong or blank. It changes nothing but their results, printed answers, or values and earlier values. A held given is only offered the book's value | That a button is offered, that it corrects just its own line and that line's consequences, and that a given's old value is kept |
| Every problem is held to the book's values | In a "Checked" solution, every covered given is the same as a row that covers it, or is ticked as its own and queried. One that differs and isn't ticked is a mistake, and is held to the first row that covers it. No other line is held | Which two values are the same quantity, and which rows cover a bare zero |
| What follows from a held given is its consequence | A result that's right with an empty list, and wrong with the book's, is the consequence of every held given that feeds it, unless it can no longer be checked | That there always is such a given |
| An update leaves out a problem with a given that's far from the book's | A problem is only updated for a given that's held to that row and isn't ticked, and only if all its held givens are near their rows | That "near" is within 1%, what the update changes, the counts that it shows, and that it asks first |
| An update never moves a step by more than 5%, or changes a problem that has another mistake | No problem is updated if a line other than a held given is a mistake. In one that's updated, each step's value is close to what the typed givens made it, both with the book's values and with the givens as they're left | That "close" is within 5%, that every other problem is updated, and the reason that the list gives |
| An imported problem never takes the importer's name | Every problem that's read from a file has an author, and a problem that has one is credited to them, whatever "Your name" is | That it's the author in the file, and that only its field changes it afterwards |

That a corrected result agrees is checked each time one is offered, and so is how far an update moves each step. The size of a revolution, the refusal of conversions by hand and the other queries are only tested. So is the rule that the book's list and the problems never change each other.

A cause is found by redoing the solution with the usual slips, likeliest first, up to a limit. So it may fit by coincidence. An earlier wrong result is taken to stand for anything within half of its last digit, so a coarse one, such as 2 m, can be blamed for a new mistake. But one that's displayed as zero stands for exactly zero, in any unit. And a consequence that rests on many wrong results at once, such as a sum of eight, is now and then reported as a mistake of its own. None of this changes which lines are wrong.

## What the brief left open

- **Where rounding begins.** Displaying 2.9 s for 2.923 s is right. The mistake is at the first step whose result changes by using 2.9 s, and its note names the step that rounded.
- **One slip is one mistake.** If several steps use the same outdated given, the first is the mistake and the rest are its consequences. A wrong result that doesn't follow from an earlier mistake is a new one, and so is one that takes a wrong result and also leaves it unconverted or cuts it short. A line that can't be worked out yet is "waiting".
- **Agreement.** A result has to be the true value rounded to its own last digit. An exact half may go either way, and only zero may be printed as zero. "Full precision" is a 64-bit float, and a number may have up to 12 figures.
- **Noise.** Every value carries a bound on its float's rounding errors, which only matters where terms nearly cancel, as in γ − 1 at an everyday speed. If the bound leaves it open whether a result is right, the line is marked "Terms nearly cancel", and has to display fewer figures or be rearranged. What cancels to within its noise is zero. But it has no value if it comes from a sum whose terms are over 10⁷ times apart, or from an exponent or a trigonometric function's argument that's as far from 1, since the small part may be all that's left. For the same reason, such a value isn't passed as 0 °C or 0 °F, though it can be displayed in K.
- **Range.** A step has no value if any part of it is larger than 10²⁰⁰, or smaller than 10⁻²⁰⁰ without being zero. So exp(−800) isn't taken for zero. The exception is a negligible term, as in 1 − exp(−800): one that the page is sure is 10¹⁷ times smaller than what it's added to or taken from. It becomes part of that value's noise, so 1 − exp(−800) − 1 isn't zero. The page keeps only an upper bound on a tiny part, so it refuses a term that divides by one, has one as an exponent, or takes its cos, acos, exp or logarithm. A power of ten written with e, as in 1e-200, can't go beyond 200.
- **Final zeros.** In a result such as 1200, they're significant as far as its least precise given is, and to at least two figures.
- **Exact givens** never limit a result's figures, for final zeros, queries or corrections. They're whole numbers with no unit, such as 12 000 or −2, and those whose written number is zero, such as 0 m/s, 0.0 m or 0 °C.
- **Corrections** are read back as their line would read them. One that wouldn't agree, such as 10²¹⁵ fm, which is too large to read, isn't offered.
- **Outdated givens** are those that were changed in the form, or entered as earlier values. One that equals the present value, or the row's that it's held to, doesn't count.
- **Queries** don't fail the check. They're raised for an own value that differs from the book's, for a given that differs from the problem's wording, and for an answer with at least two figures more or fewer than its least precise given. The wording is read by the symbol that it's compared with, both for revolutions and for differences in °C or °F. A number with a comma in it, such as 1,200 kg, isn't read there.
- **Angles** are pure numbers, so the page can't tell Hz from rad/s, or J from N·m.
- **A revolution** goes by the symbol of the line on which it's written. If that's f, ν (nu), n or N, with or without a subscript, it counts as one: f = 60 rpm is 1 Hz, and N = 5 rev is 5. With any other symbol it's 2π, so ω = 60 rpm is 6.28 rad/s. An answer uses its step's symbol. Since the page still can't tell Hz from rad/s, it passes ω = f with no 2π.
- **°C and °F** are temperatures, except inside a larger unit, or for a symbol that starts with Δ or is dT. A space after the sign, as in 20° C, makes no difference.
- **Converting a unit by hand** is refused, since the page converts units itself: write u = v. A step is "Converted by hand" if its result is wrong, and its formula only scales one symbol by the factor from that symbol's unit to the result's, to within 1%, as u = v/3.6 does from km/h to m/s. It has no value and no button, and the lines that use it wait on it.
  - The factor mustn't be 1, and there's none to or from a temperature in °C or °F. A held given's unit is the typed one or its row's. Both 1/60 and 2π/60 are factors from the rpm of f or n.
  - A step that only carries on an earlier mistake stays its consequence, as L = 10 d = 300 mm does after a wrong or held d = 3.0 cm.
- **Converting a temperature by hand** is refused, since the page converts between °C and K itself: write T = T_C. "The offset" is 273 or 273.15, as a bare number or as a given in K whose symbol isn't a difference. A step is refused if:
  - anywhere in its formula, the two sides of one plus sign are the offset and a symbol whose line is a temperature written in °C. In a longer sum, the sides are the two terms next to the sign; or
  - its whole formula is a symbol minus the offset, and its result is a temperature written in °C.

  A difference in °C isn't a temperature here. A refused step is a mistake whatever it displays, and even if it uses a line that's wrong or has no value. It has no value and no correction, and the lines that use it wait on it. Other conversions by hand aren't refused, such as T_C + ΔT + T0 or one from °F. They're worked out in kelvins as they're written, which usually leaves them in doubt.
- **In doubt.** The page can't know what was meant by a step or an answer when all of these hold:
  - it's a mistake of its own, and its symbol isn't a difference;
  - what it displays and its recomputed value are temperatures more than 100 K apart; and
  - it, or a line that it uses directly, is a temperature written in °C or °F. A difference in °C or °F doesn't count.

  No button puts a value into such a line, or into any line that it feeds, even a blank one. Its remark says that the page converts by itself, and how to write a difference. Its verdict is unchanged, and a real slip that large loses its button too.
- **Size.** A symbol, a formula or a value may have 400 characters, and a formula may be 50 operations deep.
- **Ambiguous notation** is refused, such as `a / 2 g`, `1,200`, `1½` or `³√`. But `1/2 m` is half of m, and in a unit all that follows a slash is below the line.
- **Digits may be grouped** in threes, so `0.050 1 m` is 0.0501 m. But a lone 1 between a number and a slash belongs to the unit, as in `0.050 1/s` or `0.050 1 / s`, and is printed with it.

## Limits

In the first five, a wrong number can be stamped "Checked".

- Hz isn't told from rad/s, and only f, ν, n and N count revolutions. So ω = f passes with no 2π, and N = 1/2 ω t comes out 2π too large.
- A formula that wants the Celsius number, such as v = v0 + k T, gets kelvins.
- 96 m may be printed as 100 m at two figures, since that's right to its last digit, the tens.
- A bare zero takes whatever unit fits, so it can hide a slip in a term that it multiplies, such as v0 t² for v0 t, unless another line shows its unit. And with T = 0 and P = n R T/V = 0, nothing shows that T is a temperature.
- Other conversions by hand, or one whose result is blank, aren't noticed. With v in km/h, d = v t/3.6 is called wrong, and its button puts in a distance that's 3.6 times too small.
- A step such as L = 10 d, from cm to mm, is called "Converted by hand" when it has any mistake of its own, even early rounding or an outdated given.
- V^γ with a unit on V, and γ − 1 at a car's speed, are refused, and must be rearranged.
- A problem's deletion can be undone for ten seconds. Removing one of the book's values can't be.
- A button on the form uses the book's value for every held given. So tick a Moon problem's g before using another given's button, or the results that use both get the book's g too.

## The code

- `site/src/rules/` has no vars or views. Start at `check.stet`, where `recompute` works out each line, `trace` proposes causes, and `report` decides the verdicts. `noise.stet` bounds the floats' rounding errors, and `negligible.stet` the parts that are too small for a float. `zeros.stet` proposes the units of bare zeros, from the equations that `equations.stet` reads and `unknowns.stet` solves, and `clashes.stet` finds the zeros behind a clash. `conversion.stet` recognizes conversions by hand. `doubt.stet` finds the lines that no button may change. `book.stet` compares a given with the book's values, `excuses.stet` finds the results that are only wrong on their account, `held_list.stet` lists the held problems, and `update.stet` updates them.
- `reading.stet` reads a typed value, `settling.stet` settles its temperatures and bare zeros, `agreement.stet` judges it, and `restating.stet` prints a recomputed one. `prose.stet` finds the quantities in a problem's wording.
- `laws.stet`, `working.stet`, `precision.stet`, `holding.stet` and `blame.stet`, in that folder, never run. They define what the claims say.
- `library.stet`, `book_list.stet`, `desk.stet` and `screens.stet`, in `site/src/`, hold the state, and `views/` draws it.
- `saved/` records the layout of what's kept in the browser, and `proofs/found/` has the proofs that took a long search.

It uses Stet's look, data table, sortable list, undo, tabs, menu, dialog, toasts, tooltips, MultiSelect, uploads and icons. Three parts that might have fitted are left out. The data table's grid isn't used for givens, steps and the book's values, since each is a small form with a remark or a list of links under it. Panes aren't used, since the form scrolls as one sheet of paper. Shortcuts aren't used, since the focus is nearly always in a field, where the browser keeps Ctrl+Z.
