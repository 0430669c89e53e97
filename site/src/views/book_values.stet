// The screen that lists the book's values.
import icons { Icon }
import uploads
import ../book_list
import ../rules/book { BookRow }
import ../rules/wording { capitalized, trouble_note }
import ./held_problems { HeldProblems }
import ./row { MathField }

pub view BookValues() {
  fn add() {
    id = book_list.add_row()
    Window.focus("book-row-{id}")
  }

  <div class="paper stack book" tabindex="-1">
    <header class="row">
      <h2>"Book's values"</h2>
      <uploads.FileButton
        class="end"
        accept=".json"
        multiple={false}
        on.files={for file in value { book_list.import_file(file) }}
      >
        <Icon name={icons.upload}/>"Import"
      </uploads.FileButton>
      <button on.click={book_list.export_file()}><Icon name={icons.download}/>"Export"</button>
    </header>
    if book_list.is_damaged {
      <p class="alert warning" role="status">
        "The saved list can’t be read, so no problem is being held to it."
      </p>
    }
    <p class="muted">
      "A given with the symbol and the dimension of a row has to have that row’s value, in every "
      "problem. The list is kept in this browser only, so export it for your authors."
    </p>
    if book_list.rows.is_empty() {
      <p class="empty">"There are no values yet. Add one, such as g = 9.80 m/s^2."</p>
    }
    for index, row in book_list.rows { <ValueRow row={row} name="row {index + 1}"/> }
    <div class="row">
      <button class="small" on.click={add()}><Icon name={icons.plus}/>"Add a value"</button>
    </div>
  </div>
}

view ValueRow(row: BookRow, name: Str) {
  live line = row.line()

  <section
    class="book-row {if @line.trouble is some(:unreadable(_, _)) { "is-mistake" } else { "is-pending" }}"
    aria-label={capitalized(name)}
  >
    <RowFields row={row} name={name}/>
    if @line.trouble is not none {
      <div class="remark"><p><strong>"Ignored."</strong>" {trouble_note(@line).detail}"</p></div>
    }
    if row.read() is some(known) { <HeldProblems row={known} name={name}/> }
  </section>
}

view RowFields(row: BookRow, name: Str) {
  <div class="fields">
    <MathField
      id="book-row-{row.id}"
      aria-label="Symbol of {name}"
      placeholder="symbol"
      value={row.symbol}
      on.input={book_list.change_row(row.id, it => it.symbol = copy value)}
    />
    <span class="equals">"="</span>
    <MathField
      aria-label="Value of {name}"
      placeholder="value and unit"
      value={row.value}
      on.input={book_list.change_row(row.id, it => it.value = copy value)}
    />
    <input
      class="prose"
      aria-label="Meaning of {name}"
      placeholder="What it is"
      value={row.meaning}
      on.input={book_list.change_row(row.id, it => it.meaning = copy value)}
    />
    <button
      class="ghost icon small"
      aria-label="Remove {name}"
      on.click={book_list.remove_row(row.id)}
    >
      <Icon name={icons.trash_2}/>
    </button>
  </div>
}
