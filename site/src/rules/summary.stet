// Sums up a report in a line or two.
import ./report { Report }
import ./wording { names, sentences }

pub table Status | label: Str {
  has_mistakes   | "Needs correction"
  unfinished     | "Unfinished"
  checked        | "Checked"
}

pub data Summary { status: Status, headline: Text, detail: Text }

pub fn summarize(report: Report) -> Summary {
  claim (result.status == :checked) == report.is_ready()

  if report.is_ready() {
    return Summary {
      status: :checked,
      headline: "Ready for the editor",
      detail: "Every step and answer agrees with the givens, in its unit and to its last digit.",
    }
  }

  mistakes = report.positions().filter(at => report.entries[at].verdict is :mistake(_))
  if mistakes.is_empty() {
    return Summary {
      status: :unfinished,
      headline: "Not finished yet",
      detail: what_is_left(report),
    }
  }

  count = report.entries.count(entry => entry.verdict is :consequence(_))
  spread = if count == 0 {
    ""
  } else {
    "As a consequence, {count.with_noun("later result is", "later results are")} wrong too."
  }

  Summary {
    status: :has_mistakes,
    headline: mistakes.size.with_noun("mistake", "mistakes"),
    detail: sentences(["Look at {names(report, mistakes)}.", spread]),
  }
}

fn what_is_left(report: Report) -> Text {
  blanks = report.positions().filter(at => report.entries[at].verdict is :unfinished)
  if not report.has(:step) { return "Add a step." }
  if blanks.is_empty() { "Add the printed answer." } else { "Finish {names(report, blanks)}." }
}
