// A problem just as its author typed it. Everything else is worked out from this.
import json { Json }
import ./reading { try_measurement }

pub table Role | heading: Str {
  given        | "Given"
  step         | "Solution"
  answer       | "At the back of the book"
}

const max_id = 1_000_000_000

// An id tells a row from the others in its problem.
pub type Id = Int where 0 <= it <= max_id

// `earlier` has the values from past drafts. A given that `is_own` needn't be the book's value.
pub data Given {
  key id: Id,
  symbol: Text = "",
  value: Text = "",
  note: Text = "",
  earlier: List<Text> = [],
  is_own: Bool = false,
}

pub data Step {
  key id: Id,
  note: Text = "",
  symbol: Text = "",
  formula: Text = "",
  shown: Text = "",
}

// With no `step`, the answer is the result of whichever step comes last.
pub data Answer { key id: Id, step: Id? = none, printed: Text = "" }

// A blank `author` stands for whoever is using the page.
pub data Problem {
  number: Text = "",
  title: Text = "",
  author: Text = "",
  statement: Text = "",
  givens: List<Given> = [],
  steps: List<Step> = [],
  answers: List<Answer> = [],
}

pub Problem is Json

// An answer may still name a step that was removed, so that id isn't given out again.
pub fn Problem.new_id(self) -> Id {
  claim @givens.all(given => given.id != result) and @steps.all(step => step.id != result)
  claim @answers.all(answer => answer.id != result and answer.step != result)

  @highest_id() + 1
}

// A file that was edited by hand may repeat an id, or leave no room for more.
pub fn Problem.has_usable_ids(self) -> Bool {
  Set.of(@row_ids()).size == @row_ids().size and @highest_id() < max_id / 2
}

fn Problem.highest_id(self) -> Id {
  used = @row_ids() + @answers.filter_map(answer => answer.step)
  used.max() else 0
}

fn Problem.row_ids(self) -> List<Id> {
  @givens.map(given => given.id) + @steps.map(step => step.id) + @answers.map(answer => answer.id)
}

pub const blank = Problem {
  givens: [Given { id: 1 }],
  steps: [Step { id: 2 }],
  answers: [Answer { id: 3 }],
}

pub fn Problem.add_row(edit self, role: Role, id: Id) {
  match role {
    :given => @givens.push(Given { id })
    :step => @steps.push(Step { id })
    :answer => @answers.push(Answer { id })
  }
}

// The given takes the place of any that are still empty.
pub fn Problem.add_given(edit self, given: Given) {
  @givens.retain(other => other != Given { id: other.id, is_own: other.is_own })
  @givens.push(given)
}

pub fn Problem.remove_row(edit self, id: Id) {
  @givens.retain(given => given.id != id)
  @steps.retain(step => step.id != id)
  @answers.retain(answer => answer.id != id)
}

// Keeps the present value as an earlier one, before it's replaced.
pub fn Given.remember_value(edit self) {
  value = copy @value
  if try_measurement(value) is none { return }
  @earlier = @former_values() + [value]
}

// A value that has been changed and then changed back isn't outdated.
pub fn Given.former_values(self) -> List<Text> { @earlier.filter(value => value != @value) }

pub fn Problem.shown_title(self) -> Text {
  if @title.is_blank() { "Untitled" } else { @title }
}

pub fn Problem.heading(self) -> Text { "{@number} {@shown_title()}".trim() }

pub fn Problem.author_or(self, name: Str) -> Text {
  claim if not @author.is_blank() { result == @author }

  if @author.is_blank() { name } else { @author }
}

pub fn Problem.without_author(self) -> Problem { Problem { ..self, author: "" } }

// Sorts 3.9 before 3.14 and 14.6, and problems with no number last.
pub fn Problem.book_order(self) -> (Bool, List<Text>) {
  parts = @number.trim().replace("-", ".").split('.').list()
  (@number.is_blank(), parts.map(part => padded(part)))
}

fn padded(part: Str) -> Text {
  digits = part.bytes.find_where(byte => not byte.is_digit()) else part.size
  part[..digits].pad_start(9) + part[digits..]
}
