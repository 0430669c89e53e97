// The screen that shows the checked solution as the editor will get it.
import browser
import icons { Icon }
import ../book_list
import ../desk
import ../library
import ../rules/problem { Problem, Role }
import ../rules/sheet { Sheet }
import ../rules/wording { book_mark, capitalized }
import ./equation { Equation }
import ./row { Mark, Queries, Remark, tone }

pub view EditorsCopy() {
  var has_every_problem = false
  live chosen: List<Problem> = if @has_every_problem {
    library.in_book_order()
  } else {
    [desk.current]
  }

  live sheets = @chosen.map(it => Sheet(it, book_list.values))

  fn download() {
    text = @sheets.map(it => it.plain_text(library.own_name)).join("\n\n")
    Files.download(File([text], "checked-solutions.txt"))
  }

  <div class="editors-copy">
    <div class="row copy-options">
      <input
        aria-label="Your name"
        placeholder="Your name, for the byline"
        autocomplete="name"
        value={library.own_name}
        on.input={library.set_own_name(value)}
      />
      <label>
        <input type="checkbox" role="switch" checked={edit @has_every_problem}/>"Every problem"
      </label>
      <button class="end" on.click={download()}>
        <Icon name={icons.download}/>"Download as text"
      </button>
      <button on.click={Window.print()}><Icon name={icons.printer}/>"Print"</button>
    </div>
    for index, it in @sheets key index { <Proof sheet={it}/> }
  </div>
}

view Proof(sheet: Sheet) {
  author = sheet.problem.author_or(library.own_name)

  <article class="paper proof">
    <header>
      <div>
        <h2><span>{sheet.problem.number}</span>" {sheet.problem.shown_title()}"</h2>
        if not author.is_blank() { <p class="muted">"Solution by {author}"</p> }
      </div>
      <strong class="stamp {sheet.outcome.status.name}">{sheet.outcome.status.label}</strong>
    </header>
    <p class="statement">{sheet.problem.statement}</p>
    for role in Role.all {
      <section class="part-{role.name}">
        <h3>{role.heading}</h3>
        for at in sheet.positions_of(role) { <CheckedLine sheet={sheet} at={at}/> }
      </section>
    }
    <footer class="{sheet.outcome.status.name}">
      <strong>"{sheet.outcome.headline}."</strong>" {sheet.outcome.detail}"
    </footer>
  </article>
}

view CheckedLine(sheet: Sheet, at: Size) {
  entry = sheet.report.entries.get(at) else return

  <div class="checked-line {tone(entry.verdict)}">
    <div>
      match entry.line.role {
        :given => {
          <Equation line={entry.line}/><span class="meaning">{sheet.caption(at)}</span>
        }
        :step => {
          <p><b>"{capitalized(entry.line.name)}."</b>" {sheet.caption(at)}"</p>
          <div class="display"><Equation line={entry.line}/></div>
        }
        :answer => {
          <b>"{capitalized(entry.line.name)}. "</b><Equation line={entry.line}/>
        }
      }
    </div>
    <Mark verdict={entry.verdict}/>
    <div class="margin">
      if entry.needs_remark() { <Remark report={sheet.report} at={at}/> }
      if entry.line.standing is :agrees {
        <div class="remark"><p><strong>{book_mark}</strong></p></div>
      }
      <Queries all={sheet.queries} at={at}/>
    </div>
  </div>
}
