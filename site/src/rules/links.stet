// The paths that errors take through a solution.
import ./report { Report, Verdict }

pub table LinkKind | meaning: Str {
  misused          | "a value that was misused"
  spread           | "a mistake that was carried on"
  holds_up         | "a line that’s held up"
}

// `from` and `to` are positions in the report.
pub data Link { from: Size, to: Size, kind: LinkKind }

pub fn links_in(report: Report) -> List<Link> {
  report.positions().flat_map(to => links_to(to, report.entries[to].verdict))
}

fn links_to(to: Size, verdict: Verdict) -> List<Link> {
  match verdict {
    :mistake(:slips(slips, _)) => slips.map(slip => Link { from: slip.line, to, kind: :misused })
    :consequence(origins) => origins.map(from => Link { from, to, kind: :spread })
    :waiting(origins) => origins.map(from => Link { from, to, kind: :holds_up })
    else => []
  }
}
