// What givens, steps and answers have in common on the form.
import icons { Icon }
import ./equation { Equation }
import ../desk
import ../rules/queries { Query }
import ../rules/correction { Correction, corrections_from }
import ../rules/line { Line }
import ../rules/problem { Id, Role }
import ../rules/report { Report, Verdict }
import ../rules/wording { capitalized, note_on }

// The class that gives an element a verdict's color.
pub table tone(verdict: Verdict) -> Literal {
  :correct                   => "is-correct"
  :mistake(_)                => "is-mistake"
  :consequence(_)            => "is-consequence"
  :unfinished or :waiting(_) => "is-pending"
}

pub view Mark(verdict: Verdict) {
  <span class="mark {tone(verdict)}">
    match verdict {
      :correct => <Icon name={icons.check}/>
      :mistake(_) => <Icon name={icons.x}/>
      :consequence(_) => <Icon name={icons.corner_down_right}/>
      :unfinished => <Icon name={icons.pencil}/>
      :waiting(_) => <Icon name={icons.ellipsis}/>
    }
  </span>
}

// A row's fields, with its verdict beside and below them.
pub view Row(id: Id, children: view()) {
  at = desk.report.entries.find_where(entry => entry.line.id == id) else return
  entry = desk.report.entries[at]
  name = entry.line.name

  <div id="row-{id}" class="line {tone(entry.verdict)}" role="group" aria-label={capitalized(name)}>
    <Mark verdict={entry.verdict}/>
    <div class="line-body">
      children()
      if entry.line.role == :step and entry.line.formula is not none {
        <div class="preview"><Equation line={entry.line}/></div>
      }
      if entry.needs_remark() {
        <Remark report={desk.report} at={at}>
          <CorrectButton line={entry.line} corrections={corrections_from(desk.report, at)}/>
        </Remark>
      }
      <Queries all={desk.queries} at={at}/>
    </div>
    <button
      class="ghost icon small"
      aria-label="Remove {name}"
      on.click={desk.change(it => it.remove_row(id))}
    >
      <Icon name={icons.trash_2}/>
    </button>
  </div>
}

pub view Remark(report: Report, at: Size, children: view()) {
  if at >= report.entries.size { return }

  note = note_on(report, at)

  <div class="remark">
    <p><strong>"{note.title}."</strong>" {note.detail}"</p>
    children()
  </div>
}

pub view Queries(all: [Query], at: Size) {
  for query in all.filter(query => query.at == at) key query.text {
    <p class="query"><strong>"Query."</strong>" {query.text}"</p>
  }
}

view CorrectButton(line: Line, corrections: List<Correction>) {
  own = corrections.first() else return
  offer = if line.standing is :held(first) { first.value.text() } else { own.text }
  others = corrections.size - 1
  also = if others == 0 {
    ""
  } else {
    ", and correct {others.with_noun("consequence", "consequences")}"
  }

  <button class="small" on.click={desk.change(it => correction.apply(edit it, corrections))}>
    "Use {offer}{also}"
  </button>
}

// A field for mathematics, which a phone mustn't capitalize or correct.
pub view MathField(...input) {
  <input class="math-field" autocomplete="off" autocapitalize="off" spellcheck="false" .../>
}

pub view AddButton(role: Role, children: view()) {
  fn add() {
    id = desk.current.new_id()
    desk.change(it => it.add_row(role, id))
    Window.focus("first-{id}")
  }

  <button class="small" on.click={add()}><Icon name={icons.plus}/>children()</button>
}
