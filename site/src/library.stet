// The author's problems, which are kept in the browser.
import browser
import page
import storage
import widgets/toasts
import ./rules/submission
import ./rules/problem { Problem }
import ./rules/samples { samples }

const sample_prefix = "sample-"

live saved = storage.records<Problem>("problems")
live has_had_samples = storage.slot("has_had_samples", false)
live saved_name = storage.slot<Text>("author", "")

pub live own_name = @saved_name.value
pub live problems = @saved.all
pub live damaged_count = @saved.unreadable.size
pub live is_loading = @saved.is_loading

task add_samples {
  run while not @saved.is_loading

  if @has_had_samples.value or @saved.all.size > 0 { return }
  for index, sample in samples {
    // A damaged problem may be an author's own work that began as this sample.
    key = "{sample_prefix}{index}"
    if not @saved.unreadable.has(key) { @saved.set(key, sample) }
  }

  @has_had_samples.set(true)
}

pub fn is_sample(key: Str) -> Bool { key.starts_with(sample_prefix) }

pub fn set_own_name(name: Str) { @saved_name.set(name) }

pub fn in_book_order() -> List<Problem> { @problems.values().sorted_by(it => it.book_order()) }

pub fn keyed_in_book_order() -> List<(Text, Problem)> {
  @problems.map((key, problem) => (key, problem)).sorted_by(pair => pair.1.book_order())
}

pub fn put(key: Str, problem: Problem) { @saved.set(key, problem) }

// Returns the new problem's key.
pub fn add(problem: Problem) -> ignorable Text {
  key = page.uuid()
  @saved.set(key, problem)
  key
}

pub action delete(key: Text) {
  overlap if running

  problem = copy (@saved.all.get(key) else return)
  @saved.remove(key)
  if await toasts.show_with_button("Deleted {problem.heading()}.", "Restore") {
    @saved.set(key, problem)
  }
}

pub fn export_file() {
  Files.download(File([submission.write(in_book_order(), @own_name)], "worked-solutions.json"))
}

// Nothing is replaced, so a revised problem appears beside the one that's already here. A
// change of author alone isn't a revision.
pub action import_file(file: File) {
  queue if running

  text = await Files.read_text(file)
  found = submission.parse(text else "")
    else return toasts.show("{Files.name(file)} isn’t a file of worked solutions.", kind: :error)

  here = @saved.all.map((_, problem) => problem.without_author())
  new = found.filter(problem => not here.has(problem.without_author()))
  for problem in new { add(problem) }
  skipped = found.size - new.size
  note = if skipped == 0 { "" } else { " {skipped.with_noun("was", "were")} already here." }
  toasts.show("Added {new.size.with_noun("problem", "problems")}.{note}")
}
