// The problems that are held to one of the book's values, and the button that updates them.
import widgets/dialog
import widgets/toasts
import ../book_list
import ../library
import ../rules/book { BookValue }
import ../rules/held_list { Candidate, listings_of, rows_in_use }
import ../rules/update { Reason, update_for }
import ../rules/wording { in_a_list }
import ../screens

// Each is a live value of its own, so that it's only worked out again when what it reads changes.
live candidates = library.keyed_in_book_order().map(((key, problem)) => Candidate(key, problem))
live in_use = rows_in_use(book_list.values, @candidates)
live listings = listings_of(@candidates, @in_use)

pub view HeldProblems(row: BookValue, name: Str) {
  live id = row.row.id
  live held = @listings.get(@id) else []
  live ready_keys = @held.filter(it => it.reason is none).map(it => it.key)

  if @held.is_empty() { return }

  <div class="held is-mistake">
    <div class="remark">
      <p>
        <strong>"{count_problems(@held.size)} with another value."</strong>
        if @held.any(it => it.reason is some(:far_givens(_))) {
          " A gap of over 1% may be meant, so a problem that has one isn’t updated from here."
        }
      </p>
      if not @ready_keys.is_empty() {
        <button class="small" on.click={ask_to_update(row, @ready_keys)}>
          "Update {count_problems(@ready_keys.size)}"
        </button>
      }
    </div>
    <ul aria-label="Problems held to {name}">
      for listing in @held {
        <li>
          <button class="link" on.click={screens.open_problem(listing.key)}>
            {listing.heading}
          </button>
          <span>{listing.value}</span>
          if listing.reason is some(reason) {
            <small>"Left out, since {in_words(reason)}."</small>
          }
        </li>
      }
    </ul>
  </div>
}

fn in_words(reason: Reason) -> Text {
  match reason {
    :far_givens([symbol]) => "its {symbol} is more than 1% from the book’s"
    :far_givens(symbols) => "its {in_a_list(symbols)} are more than 1% from the book’s"
    :mistakes([line]) => "it has another mistake, in {line}"
    :mistakes(lines) => "it has other mistakes, in {in_a_list(lines)}"
    :large_move(step) => "the value of {step} would move by more than 5%"
  }
}

fn count_problems(count: Int) -> Text { count.with_noun("problem", "problems") }

action ask_to_update(row: BookValue, keys: List<Text>) {
  skip if running

  book = copy book_list.values
  updates = keys.filter_map(key => update_for(key, try library.problems.get(key), row.row.id, book))
  answers = updates.sum(it => it.changed_answers()).with_noun("printed answer", "printed answers")
  is_agreed = await dialog.confirm(
    "Update {count_problems(updates.size)} to {row.text()}?",
    detail: "{answers} will change. This can’t be undone, but each given keeps its earlier value.",
    accept: "Update",
  )
  if not is_agreed { return }

  // Another tab may have changed the list or a problem while the question was open.
  current =
    updates.filter(it => book_list.values == book and library.problems.get(it.key) == it.before)
  for update in current { library.put(update.key, update.after) }
  left = updates.size - current.size
  note = if left == 0 {
    ""
  } else {
    " {left.with_noun("was", "were")} left, after a change in another tab."
  }

  toasts.show("Updated {count_problems(current.size)}.{note}")
}
