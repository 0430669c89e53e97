// Explains how to fill in the form.
import icons { Icon }
import widgets/dialog
import ../rules/formula { Function }
import ../rules/unit_names { Named, metric_units, other_units }

pub view HelpButton() {
  var is_open = false

  <button class="ghost small" on.click={@is_open = true}>
    <Icon name={icons.info}/>"How to write it"
  </button>
  if @is_open {
    <dialog.Sheet side={:right} class="help" aria-label="Help" on.close={@is_open = false}>
      <header class="row">
        <h2>"How to write it"</h2>
        <button class="small end" on.click={@is_open = false}>"Close"</button>
      </header>
      <Topics/>
    </dialog.Sheet>
  }
}

view Topics() {
  <dl>
    <Topic
      title="Values"
      examples={["9.81 m/s^2", "1.60e-19 C", "3.00 × 10⁸ m/s", "4186 J/(kg K)"]}
    >
      "Write each as it’s printed. A result has to be right to its last digit, in whichever unit "
      "you choose."
    </Topic>
    <Topic title="Zero" examples={["v0 = 0", "(0 - v) / t", "DeltaT = 0", "T1 = 0 °C"]}>
      "A zero needs no unit. As a given or in a formula, it’s exact, and takes the unit that the "
      "solution needs. As a result or an answer, it’s right if the value is zero. A temperature "
      "still needs its unit, since 0 K isn’t 0 °C, but a difference such as ΔT doesn’t."
    </Topic>
    <Topic title="Symbols" examples={["v0", "F_net", "theta", "DeltaT"]}>
      "Digits and underscores make subscripts, and Greek letters can be spelled out."
    </Topic>
    <Topic title="Formulas" examples={["1/2 m v^2", "v^2 / (2 g)", "2 pi sqrt(L / g)", "V^(1/3)"]}>
      "A space multiplies. Use givens and earlier steps, and make a given of any number that has "
      "a unit. The functions are {Function.all.map(function => function.name).join(", ")}."
    </Topic>
    <Topic title="Converting units" examples={["v = 72 km/h", "u = v = 20 m/s"]}>
      "The page converts units itself, so leave out a factor such as 3.6, 60 or 180/π, as in "
      "u = v. Just write the result in the unit that you want."
    </Topic>
    <Topic title="Angles and temperatures" examples={["35°", "35 deg", "20 °C", "20 degC"]}>
      "An angle with no unit is in radians. For a difference in °C or °F, start the symbol with "
      "Δ or Delta. The page converts between °C and K itself, so leave out the 273, as in "
      "T = T_C."
    </Topic>
    <Topic title="Revolutions" examples={["1200 rpm", "45.0 rev/min", "5 rev"]}>
      "On a line whose symbol is f, ν (nu), n or N, with or without a subscript, a revolution "
      "counts as one, so f = 60 rpm is 1 Hz. With any other symbol it’s 2π, so ω = 60 rpm is "
      "6.28 rad/s."
    </Topic>
    <Topic title="Outdated givens">
      "When you change a given, its old value is kept, and results that still come from it are "
      "pointed out. You can also enter values from an earlier edition."
    </Topic>
    <Topic title="Book's values" examples={["g = 9.80 m/s^2", "g = 980 cm/s^2"]}>
      "List the book’s constants under “Book's values”, or import your editor’s list there. A "
      "given with the same symbol and dimension has to be the same quantity, in any unit and to "
      "any number of figures. If it isn’t, later lines are checked with the book’s value. Where a "
      "problem needs another, as on the Moon, tick “Own value”, and the editor gets a query."
    </Topic>
    <Topic title="Units">
      "With or without a prefix: {spell_out(metric_units)}. Also {spell_out(other_units)}."
    </Topic>
  </dl>
}

view Topic(title: Str, examples: List<Text> = [], children: view()) {
  <dt>{title}</dt>
  <dd>
    <p>children()</p>
    for example in examples { <code>{example}</code> }
  </dd>
}

fn spell_out(units: [Named]) -> Text { units.map(unit => unit.spellings[0]).join(", ") }
