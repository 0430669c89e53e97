// The screen that lists every problem with the outcome of its check.
import fields
import icons { Icon }
import uploads
import extra/data_table { DataTable, FilterOption }
import widgets/menus
import ../book_list
import ../library
import ../rules/book { BookValue }
import ../rules/check { check }
import ../rules/problem { Problem }
import ../rules/summary { Status, summarize }
import ../screens

// `rank` is the problem's place in the book, which is what its number sorts by.
data Listing {
  key: Text,
  rank: Int,
  number: Text,
  title: Text,
  heading: Text,
  status: Status,
  finding: Text,
}

Listing is fields.Fields

const statuses = Status.all.map(status => FilterOption { value: status.name, label: status.label })

const columns = [
  data_table.column("rank", "No.", width: 90, searchable: false),
  data_table.column("title", "Title", cell_class: "wrap", also_shows: ["number"]),
  data_table.column("status", "Status", options: statuses, width: 180),
  data_table.column("finding", "To do", sortable: false, cell_class: "wrap wide-only"),
  data_table.actions_column("Actions"),
]

fn listing(key: Str, rank: Int, problem: Problem, book: [BookValue]) -> Listing {
  outcome = summarize(check(problem, book))
  finding = if outcome.status == :checked { "" } else { outcome.detail }
  Listing {
    key,
    rank,
    number: problem.number,
    title: problem.shown_title(),
    heading: problem.heading(),
    status: outcome.status,
    finding,
  }
}

pub view Problems() {
  live ordered = library.keyed_in_book_order()
  live listings = List.filled_by(
    @ordered.size,
    rank => listing(@ordered[rank].0, rank, @ordered[rank].1, book_list.values),
  )
  live table = data_table.table(@listings, row => row.key, columns, default_sort: "rank")

  <uploads.DropZone class="paper stack problems" tabindex="-1" on.files={import_files(value)}>
    if library.damaged_count > 0 {
      <p class="alert warning" role="status">{damage_notice(library.damaged_count)}</p>
    }
    <dl class="stats">
      for status in Status.all {
        <div class="{status.name}">
          <dt>{status.label}</dt><dd>"{@listings.count(row => row.status == status)}"</dd>
        </div>
      }
    </dl>
    <DataTable
      table={@table}
      label="Problems"
      empty="There are no problems yet. Start one with “New problem”."
    >
      view cell(row, field) { <Cell row={row} field={field}/> }
      view buttons() { <FileButtons/> }
    </DataTable>
    <small>
      "Problems are kept in this browser only. Export them for a backup, or for an editor to import and check again."
    </small>
  </uploads.DropZone>
}

fn damage_notice(count: Int) -> Text {
  problems = count.with_noun("saved problem", "saved problems")
  verb = if count == 1 { "is" } else { "are" }
  "{problems} can't be read, and {verb} left out of the list and the export."
}

fn import_files(files: [File]) {
  for file in files { library.import_file(file) }
}

view FileButtons() {
  <uploads.FileButton accept=".json" on.files={import_files(value)}>
    <Icon name={icons.upload}/>"Import"
  </uploads.FileButton>
  <button disabled={library.problems.size == 0} on.click={library.export_file()}>
    <Icon name={icons.download}/>"Export"
  </button>
}

view Cell(row: Listing, field: Str) {
  match field {
    "rank" => "{row.number}"
    "title" => <button class="link" on.click={screens.open_problem(row.key)}>{row.title}</button>
    "status" => <span class="pill {row.status.name}">{row.status.label}</span>
    "finding" => "{row.finding}"
    else => <Actions row={row}/>
  }
}

view Actions(row: Listing) {
  fn duplicate() {
    original = library.problems.get(row.key) else return
    screens.start_problem(Problem { ..original, title: "{row.title} (copy)" })
  }

  <menus.Menu class="ghost icon small" aria-label="Actions for {row.heading}">
    view label() { <Icon name={icons.ellipsis}/> }
    <menus.MenuItem on.click={duplicate()}>"Duplicate"</menus.MenuItem>
    <menus.MenuItem on.click={library.delete(row.key)}>"Delete"</menus.MenuItem>
  </menus.Menu>
}
