// The problem that's open in this tab, and the changes that can be made to it.
import storage
import extra/undo
import ./book_list
import ./library
import ./rules/queries { queries_on }
import ./rules/check { check }
import ./rules/problem { Answer, Given, Id, Problem, Step }
import ./rules/summary { summarize }

live chosen = storage.slot<Text>("open", "", area: :session)

pub live open_key: Text? = if library.problems.has(@chosen.value) {
  @chosen.value
} else {
  library.problems.keys().first()
}

pub live current: Problem = library.problems.get(@open_key else "") else Problem {}
pub live report = check(@current, book_list.values)
pub live queries = queries_on(@report, @current.statement)
pub live outcome = summarize(@report)

var history = undo.History<Problem>.new(max_steps: 200)

// The history only applies while the problem is as this tab left it. Otherwise Undo would wipe out
// another tab's work, or put one problem in the place of another.
var last_saved: (Text, Problem)? = none

live is_history_current =
  @last_saved is some((key, saved)) and @open_key == key and saved == @current

pub live can_undo = @is_history_current and @history.can_undo()
pub live can_redo = @is_history_current and @history.can_redo()

// Whether there has been a change since the focus last moved or the pointer was last pressed.
pub var is_typing = false

pub fn stop_typing() { @is_typing = false }

pub fn open(key: Str) { @chosen.set(key) }

// All that's typed during one stay in a field is one step to undo.
pub fn change(make_change: fn(edit Problem)) {
  var changed = copy @current
  make_change(edit changed)
  if not @is_history_current { @history.clear() }
  if not (@is_typing and @history.can_undo()) { @history.record(@current) }
  @is_typing = true
  save(changed)
}

pub fn step_back() {
  var restored = copy @current
  if @can_undo and @history.undo(edit restored) { save(restored) }
}

pub fn step_forward() {
  var restored = copy @current
  if @can_redo and @history.redo(edit restored) { save(restored) }
}

fn save(problem: Problem) {
  key = copy (@open_key else return)
  library.put(key, problem)
  @last_saved = (key, problem)

  // A problem that was only open by default stays open, whatever is added before it.
  if @chosen.value != key { open(key) }
}

pub fn change_given(id: Id, make_change: fn(edit Given)) {
  change(it => if edit it.givens.first_where(row => row.id == id) is some(row) {
    make_change(edit row)
  })
}

pub fn change_step(id: Id, make_change: fn(edit Step)) {
  change(it => if edit it.steps.first_where(row => row.id == id) is some(row) {
    make_change(edit row)
  })
}

pub fn change_answer(id: Id, make_change: fn(edit Answer)) {
  change(it => if edit it.answers.first_where(row => row.id == id) is some(row) {
    make_change(edit row)
  })
}
