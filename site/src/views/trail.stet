// The solution at a glance, with an arc along each path that an error takes.
import ../rules/links { Link, LinkKind, links_in }
import ../rules/report { Report }
import ../rules/wording { capitalized, note_on }
import ./equation { Letter }
import ./row { Mark }

// The drawing is stretched over the list, so these are only proportions.
const row_height = 40
const gutter = 36

pub view Trail(report: Report) {
  links = links_in(report)

  if report.entries.is_empty() { return }

  <nav class="trail paper" aria-label="Lines of the solution">
    <div class="map">
      <svg
        viewBox="0 0 {gutter} {report.entries.size * row_height}"
        preserveAspectRatio="none"
        aria-hidden="true"
      >
        for index, link in links key index { <Arc link={link}/> }
      </svg>
      for at, entry in report.entries key entry.line.id {
        <button
          class="plain stop {row.tone(entry.verdict)}"
          aria-label="Go to {entry.line.name}"
          on.click={Window.focus("value-{entry.line.id}")}
        >
          <Mark verdict={entry.verdict}/>
          <span class="words">
            <span class="value">
              <Letter symbol={entry.line.symbol}/>" = {entry.line.shown?.text() else "?"}"
            </span>
            if entry.verdict is not :correct { <small>{note_on(report, at).title}</small> }
          </span>
          <small class="place">
            {if entry.line.role == :given { "Given" } else { capitalized(entry.line.name) }}
          </small>
        </button>
      }
    </div>
    <Legend kinds={LinkKind.all.filter(kind => links.any(link => link.kind == kind))}/>
  </nav>
}

// A longer arc swings wider, so that it clears the shorter ones inside it.
view Arc(link: Link) {
  (start, end) = (link.from * row_height + row_height / 2, link.to * row_height + row_height / 2)
  swing = gutter - min(12 + 5 * (link.to - link.from), 46)

  <path
    class="arc {link.kind.name}"
    d="M{gutter} {start} C{swing} {start} {swing} {end} {gutter} {end}"
  />
}

view Legend(kinds: [LinkKind]) {
  if kinds.is_empty() { return }

  <ul class="legend">
    for kind in kinds {
      <li>
        <svg viewBox="0 0 24 4" aria-hidden="true"><path class="{kind.name}" d="M0 2 H24"/></svg>
        {kind.meaning}
      </li>
    }
  </ul>
}
