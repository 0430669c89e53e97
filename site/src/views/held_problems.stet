// The problems that are held to one of the book's values, and the button that updates them.
import widgets/dialog
import widgets/toasts
import ../book_list
import ../library
import ../rules/book { BookValue }
import ../rules/problem { Id }
import ../rules/update {
  Usage, far_givens, held_to, risk_of_updating, rows_in_use, update_for, usages_in,
}
import ../rules/wording { in_a_list }
import ../screens

live usages: List<Usage> =
  library.keyed_in_book_order().flat_map(((key, problem)) => usages_in(key, problem))

// Each near problem is checked in full, so that mustn't be done again at every key in the list.
live in_use = rows_in_use(book_list.values, @usages)

live far = far_givens(@usages, @in_use)

pub view HeldProblems(row: BookValue, name: Str) {
  live held = held_to(row, @usages, book_list.values)
  live id = row.row.id
  live reasons = Map.of(@held, it => (it.key, why_left(it.key, @id)))
  live ready_keys = @held.map(it => it.key).filter(key => @reasons[key] is none)

  if @held.is_empty() { return }

  <div class="held is-mistake">
    <div class="remark">
      <p>
        <strong>"{count_problems(@held.size)} with another value."</strong>
        if @held.any(it => @far.has(it.key)) {
          " A gap of over 1% may be meant, so a problem that has one isn’t updated from here."
        }
      </p>
      if not @ready_keys.is_empty() {
        <button class="small" on.click={ask_to_update(row, @ready_keys)}>
          "Update {count_problems(@ready_keys.size)}"
        </button>
      }
    </div>
    <ul aria-label="Problems held to {name}">
      for usage in @held {
        <li>
          <button class="link" on.click={screens.open_problem(usage.key)}>{usage.heading}</button>
          <span>{usage.value.text()}</span>
          if @reasons.get(usage.key) is some(some(reason)) {
            <small>"Left out, since {reason}."</small>
          }
        </li>
      }
    </ul>
  </div>
}

fn why_left(key: Str, row: Id) -> Text? {
  if @far.get(key) is some(givens) {
    symbols = in_a_list(givens.map(it => it.symbol.text()))
    return "its {symbols} {if givens.size == 1 { "is" } else { "are" }} more than 1% from the book’s"
  }

  match try risk_of_updating(try library.problems.get(key), row, @in_use) {
    :mistakes([line]) => "it has another mistake, in {line}"
    :mistakes(lines) => "it has other mistakes, in {in_a_list(lines)}"
    :large_move(step) => "the value of {step} would move by more than 5%"
  }
}

fn count_problems(count: Int) -> Text { count.with_noun("problem", "problems") }

action ask_to_update(row: BookValue, keys: List<Text>) {
  skip if running

  book = copy book_list.values
  updates = keys.filter_map(key => update_for(key, try library.problems.get(key), row.row.id, book))
  answers = updates.sum(it => it.changed_answers()).with_noun("printed answer", "printed answers")
  is_agreed = await dialog.confirm(
    "Update {count_problems(updates.size)} to {row.text()}?",
    detail: "{answers} will change. This can’t be undone, but each given keeps its earlier value.",
    accept: "Update",
  )
  if not is_agreed { return }

  // Another tab may have changed the list or a problem while the question was open.
  current =
    updates.filter(it => book_list.values == book and library.problems.get(it.key) == it.before)
  for update in current { library.put(update.key, update.after) }
  left = updates.size - current.size
  note = if left == 0 {
    ""
  } else {
    " {left.with_noun("was", "were")} left, after a change in another tab."
  }

  toasts.show("Updated {count_problems(current.size)}.{note}")
}
