// The problems that are held to one of the book's values, and the button that updates them.
import widgets/dialog
import widgets/toasts
import ../book_list
import ../library
import ../rules/book { BookValue }
import ../rules/update { Usage, far_givens, held_to, update_for, usages_in }
import ../rules/wording { in_a_list }
import ../screens

live usages: List<Usage> =
  library.keyed_in_book_order().flat_map(((key, problem)) => usages_in(key, problem))

live far = far_givens(@usages, book_list.values)

pub view HeldProblems(row: BookValue, name: Str) {
  live held = held_to(row, @usages, book_list.values)
  live near_keys = @held.map(it => it.key).filter(key => not @far.has(key))

  if @held.is_empty() { return }

  <div class="held is-mistake">
    <div class="remark">
      <p>
        <strong>"{count_problems(@held.size)} with another value."</strong>
        if @near_keys.size < @held.size {
          " A gap of over 1% may be meant, so a problem that has one isn’t updated from here."
        }
      </p>
      if not @near_keys.is_empty() {
        <button class="small" on.click={ask_to_update(row, @near_keys)}>
          "Update {count_problems(@near_keys.size)}"
        </button>
      }
    </div>
    <ul aria-label="Problems held to {name}">
      for usage in @held {
        <li>
          <button class="link" on.click={screens.open_problem(usage.key)}>{usage.heading}</button>
          <span>{usage.value.text()}</span>
          if @far.get(usage.key) is some(givens) { <small>{why_left(givens)}</small> }
        </li>
      }
    </ul>
  </div>
}

fn why_left(givens: [Usage]) -> Text {
  symbols = in_a_list(givens.map(it => it.symbol.text()))
  verb = if givens.size == 1 { "is" } else { "are" }
  "Left out, since its {symbols} {verb} more than 1% from the book’s."
}

fn count_problems(count: Int) -> Text { count.with_noun("problem", "problems") }

action ask_to_update(row: BookValue, keys: List<Text>) {
  skip if running

  book = copy book_list.values
  updates = keys.filter_map(key => update_for(key, try library.problems.get(key), row.row.id, book))
  answers = updates.sum(it => it.changed_answers()).with_noun("printed answer", "printed answers")
  is_agreed = await dialog.confirm(
    "Update {count_problems(updates.size)} to {row.text()}?",
    detail: "{answers} will change. This can’t be undone, but each given keeps its earlier value.",
    accept: "Update",
  )
  if not is_agreed { return }

  // Another tab may have changed the list or a problem while the question was open.
  current =
    updates.filter(it => book_list.values == book and library.problems.get(it.key) == it.before)
  for update in current { library.put(update.key, update.after) }
  left = updates.size - current.size
  note = if left == 0 {
    ""
  } else {
    " {left.with_noun("was", "were")} left, after a change in another tab."
  }

  toasts.show("Updated {count_problems(current.size)}.{note}")
}
