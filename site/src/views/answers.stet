// The part of the form that has the answers at the back of the book.
import ../desk
import ../rules/problem { Role, Answer, Id }
import ./row { AddButton, MathField, Row }

pub view Answers() {
  <section class="answers" tabindex="-1">
    <h2>{Role.answer.heading}</h2>
    for index, answer in desk.current.answers {
      <Row id={answer.id}><AnswerFields answer={answer} name="answer {index + 1}"/></Row>
    }
    <div class="row additions"><AddButton role={:answer}>"Add an answer"</AddButton></div>
  </section>
}

view AnswerFields(answer: Answer, name: Str) {
  fn choose(option: Str) {
    step = desk.current.steps.first_where(step => "{step.id}" == option)?.id
    desk.change_answer(answer.id, it => it.step = step)
  }

  <div class="fields">
    <select
      id="first-{answer.id}"
      aria-label="Step of {name}"
      value={answer.step.map(id => "{id}") else "last"}
      on.change={choose(value)}
    >
      <option value="last">"The last step"</option>
      for index, step in desk.current.steps {
        <option value="{step.id}">"Step {index + 1}: {step.symbol}"</option>
      }
      if answer.step is some(id) and not desk.current.steps.any(step => step.id == id) {
        <option value="{id}">"A removed step"</option>
      }
    </select>
    <span class="equals">"="</span>
    <MathField
      id="value-{answer.id}"
      aria-label="Printed {name}"
      placeholder="printed answer"
      value={answer.printed}
      on.input={desk.change_answer(answer.id, it => it.printed = value)}
    />
  </div>
}
