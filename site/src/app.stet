import icons { Icon }
import page
import widgets/tooltips
import ./desk
import ./library
import ./rules/problem
import ./views/form { Form }

fn start_problem() {
  key = page.uuid()
  library.put(key, problem.blank)
  desk.open(key)
  Window.focus("number")
}

view Page() {
  <div class="app">
    <header class="masthead">
      <h1><Icon name={icons.book_open_check}/>"Worked Solutions"</h1>
      <button class="end" disabled={library.is_loading} on.click={start_problem()}>
        <Icon name={icons.plus}/>"New problem"
      </button>
    </header>
    <main>
      if desk.open_key is some(key) { <Form key={key}/> }
    </main>
    <tooltips.Tooltips/>
  </div>
}
