// The checked solution that goes to the editor.
import ./book { BookValue }
import ./check { check }
import ./holding { are_held_to, is_covered, is_in_book }
import ./problem { Problem, Role }
import ./queries { Query, keeps_its_own, queries_on }
import ./report { Report }
import ./summary { Summary, summarize }
import ./wording { book_mark, capitalized, note_on, sentences }
import ./working { is_working_of }

// A sheet can only be made from a problem, so its verdicts are never those of another draft.
pub type Sheet {
  pub readonly problem: Problem,
  pub readonly report: Report,
  pub readonly outcome: Summary,
  pub readonly queries: List<Query>,
}
  claim @report.entries.size == @problem.givens.size + @problem.steps.size + @problem.answers.size
  claim is_working_of(@problem, @report.lines())
  claim if @outcome.status == :checked {
    every entry in @report.entries { entry.line.is_right() }
  }

pub fn Sheet.new(problem: Problem, book: [BookValue] = []) -> Sheet {
  claim are_held_to(book, problem, result.report.lines())

  // In a solution that's stamped "Checked", every covered given is one of the book's values, or is
  // ticked as its own and queried.
  claim if result.outcome.status == :checked {
    every at, given in problem.givens {
      line = result.report.entries[at].line
      line.symbol is some(symbol)
        and line.shown is some(typed)
        and if is_covered(symbol, typed, book) {
          is_in_book(symbol, typed, book)
            or (given.is_own
              and line.standing is :own(first)
              and result.queries.has(Query { at, text: keeps_its_own(first) }))
        }
    }
  }

  report = check(problem, book)
  Sheet {
    problem,
    report,
    outcome: summarize(report),
    queries: queries_on(report, problem.statement),
  }
}

pub fn Sheet.positions_of(self, role: Role) -> List<Size> {
  @report.positions().filter(at => @report.entries[at].line.role == role)
}

// The author's own words about a line.
pub fn Sheet.caption(self, at: Size) -> Text {
  id = @report.entries[at].line.id
  if @problem.givens.first_where(row => row.id == id) is some(given) { return given.note }
  @problem.steps.first_where(row => row.id == id)?.note else ""
}

pub fn Sheet.plain_text(self, own_name: Str) -> Text {
  author = @problem.author_or(own_name)
  var lines: List<Text> = [@problem.heading()]
  if not author.is_blank() { lines.push("Solution by {author}") }
  lines.push("{@outcome.status.label.upper_ascii()}: {@outcome.detail}")
  if not @problem.statement.is_blank() { lines.extend(["", @problem.statement]) }
  for role in Role.all {
    lines.extend(["", role.heading])
    for at in @positions_of(role) { lines.extend(@plain_entry(at)) }
  }

  lines.join("\n") + "\n"
}

fn Sheet.plain_entry(self, at: Size) -> List<Text> {
  entry = @report.entries[at]
  (symbol, shown) = (entry.line.symbol_text(), entry.line.shown?.text() else "?")
  var lines: List<Text> = ["  " + sentences(["{capitalized(entry.line.name)}:", @caption(at)])]
  lines.push(match @problem.steps.first_where(step => step.id == entry.line.id) {
    some(step) => "    {step.symbol} = {step.formula} = {shown}"
    none => "    {symbol} = {shown}"
  })

  note = note_on(@report, at)
  if entry.line.standing is :agrees { lines.push("    [{book_mark}.]") }
  if entry.needs_remark() { lines.push("    [{note.title}. {note.detail}]") }
  lines + @queries.filter(query => query.at == at).map(query => "    [Query. {query.text}]")
}
