// The problem that's open in this tab, and the changes that can be made to it.
import storage
import ./library
import ./rules/check { check }
import ./rules/problem { Answer, Given, Id, Problem, Step }
import ./rules/summary { summarize }

live chosen = storage.slot<Text>("open", "", area: :session)

pub live open_key: Text? = if library.problems.has(@chosen.value) {
  @chosen.value
} else {
  library.problems.keys().first()
}

pub live current: Problem = library.problems.get(@open_key else "") else Problem {}
pub live report = check(@current)
pub live outcome = summarize(@report)

pub fn open(key: Str) { @chosen.set(key) }

pub fn change(make_change: fn(edit Problem)) {
  key = copy (@open_key else return)
  var changed = copy @current
  make_change(edit changed)
  library.put(key, changed)
  @chosen.set(key)
}

pub fn change_given(id: Id, make_change: fn(edit Given)) {
  change(it => if edit it.givens.first_where(row => row.id == id) is some(row) {
    make_change(edit row)
  })
}

pub fn change_step(id: Id, make_change: fn(edit Step)) {
  change(it => if edit it.steps.first_where(row => row.id == id) is some(row) {
    make_change(edit row)
  })
}

pub fn change_answer(id: Id, make_change: fn(edit Answer)) {
  change(it => if edit it.answers.first_where(row => row.id == id) is some(row) {
    make_change(edit row)
  })
}
