// The part of the form that has the given quantities.
import icons { Icon }
import widgets/combobox
import widgets/menus
import ../book_list
import ../desk
import ../rules/book { BookRow }
import ../rules/constants { not_covered_by }
import ../rules/reading { try_measurement }
import ../rules/wording { capitalized }
import ../rules/problem { Role, Given, Id }
import ./row { AddButton, MathField, Row }

pub view Givens() {
  <section class="givens" tabindex="-1">
    <h2>{Role.given.heading}</h2>
    for index, given in desk.current.givens {
      <Row id={given.id}><GivenFields given={given} name="given {index + 1}"/></Row>
    }
    <div class="row additions">
      <AddButton role={:given}>"Add a given"</AddButton><ConstantMenu/>
    </div>
  </section>
}

view GivenFields(given: Given, name: Str) {
  var is_adding_earlier = false

  // Only the value from before the first keystroke is remembered, and not the half-typed ones.
  fn revise(value: Str) {
    is_first_keystroke = not desk.is_typing
    desk.change_given(given.id, it => {
      if is_first_keystroke { it.remember_value() }
      it.value = value
    })
  }

  fn add_earlier() {
    @is_adding_earlier = true
    Window.focus("earlier-{given.id}")
  }

  <div class="fields">
    <MathField
      id="first-{given.id}"
      aria-label="Symbol of {name}"
      placeholder="symbol"
      value={given.symbol}
      on.input={desk.change_given(given.id, it => it.symbol = value)}
    />
    <span class="equals">"="</span>
    <MathField
      id="value-{given.id}"
      aria-label="Value of {name}"
      placeholder="value and unit"
      value={given.value}
      on.input={revise(value)}
    />
    <input
      class="prose"
      aria-label="Meaning of {name}"
      placeholder="What it is"
      value={given.note}
      on.input={desk.change_given(given.id, it => it.note = value)}
    />
    <button
      class="ghost icon small"
      aria-label="Add an earlier value of {name}"
      data-tip="Add a value from an earlier draft"
      on.click={add_earlier()}
    >
      <Icon name={icons.history}/>
    </button>
  </div>
  if is_covered(given.id) { <OwnValue given={given} name={name}/> }
  if @is_adding_earlier or not given.former_values().is_empty() {
    <EarlierValues given={given} name={name}/>
  }
}

fn is_covered(id: Id) -> Bool {
  desk.report.entries.any(entry => entry.line.id == id and entry.line.standing is not :uncovered)
}

view OwnValue(given: Given, name: Str) {
  <label class="own-value">
    <input
      type="checkbox"
      aria-label="Own value of {name}"
      checked={given.is_own}
      on.change={desk.change_given(given.id, it => it.is_own = checked)}
    />
    "Own value"
  </label>
}

view EarlierValues(given: Given, name: Str) {
  <div class="earlier">
    <small>"Earlier values"</small>
    <combobox.MultiSelect
      id="earlier-{given.id}"
      aria-label="Earlier values of {name}"
      allows_custom={true}
      options={[]}
      no_options=""
      chosen={given.former_values().map(text => combobox.Option { value: text, label: text })}
      on.change={desk.change_given(given.id, it => it.earlier = value.map(option => option.value))}
    >
      view chip(option) {
        {option.label}
        if try_measurement(option.value) is none { " (can’t be read)" }
      }
    </combobox.MultiSelect>
  </div>
}

view ConstantMenu() {
  fn add(constant: BookRow) {
    given = constant.as_given(desk.current.new_id())
    desk.change(it => it.add_given(given))
  }

  <menus.Menu class="small ghost">
    view label() { "Add a constant"<Icon name={icons.chevron_down}/> }
    for listed in book_list.values key listed.row.id {
      <menus.MenuItem on.click={add(listed.row)}>
        {listed.text()}
        if not listed.row.meaning.is_blank() { ", {listed.row.meaning}" }
      </menus.MenuItem>
    }
    for constant in not_covered_by(book_list.values) {
      <menus.MenuItem on.click={add(constant.as_row())}>
        {capitalized(constant.meaning)}
      </menus.MenuItem>
    }
  </menus.Menu>
}
