// The part of the form that has the steps of the solution.
import extra/sortable { Sortable }
import ../desk
import ../rules/problem { Role, Id, Step }
import ./row { AddButton, MathField, Row }

pub view Steps() {
  <section class="steps" tabindex="-1">
    <h2>{Role.step.heading}</h2>
    <Sortable
      items={desk.current.steps}
      id={step => step.id}
      name={step => "the step for {step.symbol}"}
      label="Steps"
      by_handle_only={true}
      on.move={move(value)}
    >
      view row(step) { <Row id={step.id}><StepFields step={step}/></Row> }
    </Sortable>
    <div class="row additions"><AddButton role={:step}>"Add a step"</AddButton></div>
  </section>
}

fn move(dropped: sortable.Move<Id>) {
  desk.change(it => dropped.apply(edit it.steps, step => step.id))
}

view StepFields(step: Step) {
  number = 1 + (desk.current.steps.find_where(other => other.id == step.id) else return)

  <div class="step-heading">
    <h3>"Step {number}"</h3>
    <textarea
      class="prose"
      rows="1"
      id="first-{step.id}"
      aria-label="Reasoning of step {number}"
      placeholder="What this step does"
      value={step.note}
      on.input={desk.change_step(step.id, it => it.note = value)}
    ></textarea>
  </div>
  <div class="fields">
    <MathField
      aria-label="Symbol of step {number}"
      placeholder="symbol"
      value={step.symbol}
      on.input={desk.change_step(step.id, it => it.symbol = value)}
    />
    <span class="equals">"="</span>
    <MathField
      aria-label="Formula of step {number}"
      placeholder="formula, as in 1/2 m v^2"
      value={step.formula}
      on.input={desk.change_step(step.id, it => it.formula = value)}
    />
    <span class="equals">"="</span>
    <MathField
      id="value-{step.id}"
      aria-label="Result of step {number}"
      placeholder="displayed result"
      value={step.shown}
      on.input={desk.change_step(step.id, it => it.shown = value)}
    />
  </div>
}
