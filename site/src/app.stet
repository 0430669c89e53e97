// The frame of the page. The checking is in rules/, and the screens are in views/.
import icons { Icon }
import widgets/dialog
import widgets/tabs
import widgets/toasts
import widgets/tooltips
import ./desk
import ./views/book_values { BookValues }
import ./views/editors_copy { EditorsCopy }
import ./library
import ./rules/problem
import ./screens { Screen }
import ./views/form { Form }
import ./views/problems { Problems }

view Page() {
  <div class="app">
    <Masthead/>
    <main>
      <tabs.Panel id="screens">
        if library.is_loading {
          <p class="empty">"Opening your problems…"</p>
        } else {
          <CurrentScreen/>
        }
      </tabs.Panel>
    </main>
    <dialog.ConfirmDialog/>
    <toasts.ToastList/>
    <tooltips.Tooltips/>
  </div>
}

view Masthead() {
  <header class="masthead">
    <h1><Icon name={icons.book_open_check}/>"Worked Solutions"</h1>
    <tabs.Tabs
      id="screens"
      aria-label="Screens"
      items={Screen.all}
      selected={screens.showing}
      on.select={screens.show(value)}
    >
      view label(screen) { {screen.label} }
    </tabs.Tabs>
    <button
      class="primary end"
      disabled={library.is_loading}
      on.click={screens.start_problem(problem.blank)}
    >
      <Icon name={icons.plus}/>"New problem"
    </button>
  </header>
}

view CurrentScreen() {
  match (screens.showing, desk.open_key) {
    (:problems, _) => <Problems/>
    (:book_values, _) => <BookValues/>
    (_, none) => <p class="empty">"There’s nothing to check yet. Start with “New problem”."</p>
    (:editors_copy, some(_)) => <EditorsCopy/>
    (:form, some(key)) => <Form key={key}/>
  }
}
