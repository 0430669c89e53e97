// The part of the form that has the given quantities.
import ../desk
import ../rules/problem { Given }
import ./row { AddButton, MathField, Row }

pub view Givens() {
  <section class="givens" tabindex="-1">
    <h2>"Given"</h2>
    for index, given in desk.current.givens {
      <Row id={given.id}><GivenFields given={given} name="given {index + 1}"/></Row>
    }
    <div class="row additions"><AddButton role={:given}>"Add a given"</AddButton></div>
  </section>
}

view GivenFields(given: Given, name: Str) {
  <div class="fields">
    <MathField
      id="first-{given.id}"
      aria-label="Symbol of {name}"
      placeholder="symbol"
      value={given.symbol}
      on.input={desk.change_given(given.id, it => it.symbol = value)}
    />
    <span class="equals">"="</span>
    <MathField
      id="value-{given.id}"
      aria-label="Value of {name}"
      placeholder="value and unit"
      value={given.value}
      on.input={desk.change_given(given.id, it => it.value = value)}
    />
    <input
      class="prose"
      aria-label="Meaning of {name}"
      placeholder="What it is"
      value={given.note}
      on.input={desk.change_given(given.id, it => it.note = value)}
    />
  </div>
}
