// The screen where an author fills in a problem.
import icons { Icon }
import ../desk
import ../library
import ./help { HelpButton }
import ./answers { Answers }
import ./givens { Givens }
import ./steps { Steps }
import ./trail { Trail }

pub view Form() {
  if library.is_sample(desk.open_key else "") {
    <p class="welcome">
      "Every step of a physics solution is recomputed from its givens as you type. This one is a "
      "sample, so change a given or a result, and see what follows."
    </p>
  }
  <div class="workspace">
    <div class="paper" on.focusin={desk.stop_typing()} on.pointerdown={desk.stop_typing()}>
      <Toolbar/>
      <Heading/>
      <Givens/>
      <Steps/>
      <Answers/>
    </div>
    <aside aria-label="The check">
      <div class="outcome {desk.outcome.status.name}" role="status">
        <h2>{desk.outcome.headline}</h2>
        <p>{desk.outcome.detail}</p>
        match desk.queries.size {
          0 => {}
          1 => <p>"There’s 1 query to consider."</p>
          count => <p>"There are {count} queries to consider."</p>
        }
      </div>
      <Trail report={desk.report}/>
    </aside>
  </div>
}

view Toolbar() {
  <div class="toolbar">
    <HelpButton/>
    <button class="ghost small" disabled={not desk.can_undo} on.click={desk.step_back()}>
      <Icon name={icons.undo_2}/>"Undo"
    </button>
    <button class="ghost small" disabled={not desk.can_redo} on.click={desk.step_forward()}>
      <Icon name={icons.redo_2}/>"Redo"
    </button>
  </div>
}

view Heading() {
  <div class="problem-heading">
    <input
      class="prose"
      aria-label="Problem number"
      placeholder="No."
      id="number"
      value={desk.current.number}
      on.input={desk.change(it => it.number = value)}
    />
    <input
      class="prose"
      aria-label="Title"
      placeholder="Title of the problem"
      value={desk.current.title}
      on.input={desk.change(it => it.title = value)}
    />
    <label>
      "Author"
      <input
        class="prose"
        placeholder="Leave blank for your own name"
        value={desk.current.author}
        on.input={desk.change(it => it.author = value)}
      />
    </label>
    <textarea
      class="prose"
      aria-label="Problem statement"
      placeholder="The problem, as it’s printed in the book"
      value={desk.current.statement}
      on.input={desk.change(it => it.statement = value)}
    ></textarea>
  </div>
}
