// The verdict on every line. The search in trace.stet proposes where each error came from, and
// this file decides, so no bug in the search can pass a wrong line or blame a right one.
import ./cause { Cause }
import ./figure { Figure }
import ./line { Line }
import ./problem { Role }

// A `consequence` is wrong because of the mistakes at those positions. A line that's `waiting`
// can't be checked until the lines at those positions are mended or filled in.
pub type Verdict =
  | correct
  | unfinished
  | mistake(Cause)
  | consequence(List<Size>)
  | waiting(List<Size>)

pub data Entry { line: Line, verdict: Verdict }

// There's nothing to say about a given that can be read.
pub fn Entry.needs_remark(self) -> Bool { @line.role != :given or @verdict is not :correct }

// `inherited` has the positions of the lines whose errors account for this one, if any do.
pub data Finding { cause: Cause, inherited: List<Size> = [] }

pub type Report { pub readonly entries: List<Entry> = [] }
  claim every entry in @entries { (entry.verdict is :correct) == entry.line.is_right() }
  claim every at in 0..@entries.size { points_back(@entries, at, @entries[at].verdict) }

// Every consequence names at least one line, and each is an earlier line where a mistake begins.
spec fn points_back(entries: [Entry], at: Int, verdict: Verdict) -> Bool {
  match verdict {
    :consequence(origins) => origins.size > 0 and every origin in origins {
      origin < at and origin < entries.size and entries[origin].verdict is :mistake(_)
    }
    :waiting(origins) => origins.size > 0 and every origin in origins {
      origin < at and origin < entries.size and entries[origin].verdict is :mistake(_) | :unfinished
    }
    else => true
  }
}

pub spec fn Report.lines(self) -> [Line] { @entries.map(entry => entry.line) }

pub fn Report.new() -> Report { Report {} }

pub fn Report.add(edit self, take line: Line, finding: Finding) {
  spec before = old @entries
  claim @entries.size == before.size + 1 and identical(@entries[..before.size], before[..])
  claim identical(@entries[before.size].line, line)

  // A mistake that's handed down is never reported again as a new one.
  claim every source in finding.inherited {
    if (old self).is_wrong(source) { @entries[before.size].verdict is not :mistake(_) }
  }

  // Blame only goes where the search sent it, or on to where that line's error began.
  claim every origin in @entries[before.size].verdict.origins() {
    any source in finding.inherited { (old self).leads_to(source, origin) }
  }

  // A wrong result is the consequence of each mistake that the search sent it to.
  claim every source in finding.inherited {
    if line.trouble is none and not line.is_right() and (old self).is_mistake(source) {
      @entries[before.size].verdict is :consequence(origins) and origins.has(source)
    }
  }

  claim if @entries[before.size].verdict is :mistake(cause) { identical(cause, finding.cause) }
  claim if finding.inherited.is_empty() and line.trouble is none and not line.is_right() {
    @entries[before.size].verdict is :mistake(_)
  }

  judged = @judge(line, finding)
  @entries.push(Entry { line, verdict: judged })
}

spec fn Report.is_wrong(self, at: Size) -> Bool {
  at < @entries.size and @entries[at].verdict is :mistake(_) | :consequence(_)
}

spec fn Report.is_mistake(self, at: Size) -> Bool {
  at < @entries.size and @entries[at].verdict is :mistake(_)
}

pub spec fn Report.leads_to(self, source: Size, origin: Size) -> Bool {
  source < @entries.size and (origin == source or @entries[source].verdict.origins().has(origin))
}

fn Report.judge(self, line: Line, finding: Finding) -> Verdict {
  if line.is_right() { return :correct }
  if line.trouble is some(:blank(_)) { return :unfinished }

  is_unchecked = line.trouble is not none
  origins = @origins_of(finding.inherited, is_unchecked)
  if origins.is_empty() { return :mistake(finding.cause) }
  if is_unchecked { :waiting(origins) } else { :consequence(origins) }
}

fn Report.origins_of(self, sources: [Size], is_unchecked: Bool) -> List<Size> {
  claim every origin in result { @can_be_blamed(origin, is_unchecked) }
  claim every origin in result {
    any source in sources { @leads_to(source, origin) }
  }

  claim every source in sources {
    if @is_wrong(source) { result.size > 0 }
  }

  claim every source in sources {
    if @is_mistake(source) { result.has(source) }
  }

  var origins = List<Size>()
  for source in sources {
    entry = @entries.get(source) else continue
    @add_origin(edit origins, source, is_unchecked)
    spec found = origins.size
    for seen, origin in entry.verdict.origins() {
      invariant origins.size >= found and (origins.size > 0 or seen == 0 or not @is_wrong(source))

      @add_origin(edit origins, origin, is_unchecked)
    }
  }

  origins.sorted()
}

fn Report.add_origin(self, edit origins: List<Size>, at: Size, is_unchecked: Bool) {
  if @can_be_blamed(at, is_unchecked) and not origins.has(at) { origins.push(at) }
}

pub fn Report.positions(self) -> List<Size> { List.filled_by(@entries.size, at => Size(at)) }

// An unfinished line can hold another up, but can't make it wrong.
fn Report.can_be_blamed(self, at: Size, is_unchecked: Bool) -> Bool {
  match @entries.get(at)?.verdict {
    some(:mistake(_)) => true
    some(:unfinished) => is_unchecked
    else => false
  }
}

pub fn Verdict.origins(self) -> List<Size> {
  if self is :consequence(origins) | :waiting(origins) { origins } else { [] }
}

// Returns the positions of the lines that a mistake has made wrong.
pub fn Report.consequences_of(self, origin: Size) -> List<Size> {
  @positions().filter(at => @entries[at].verdict is :consequence(origins) and origins.has(origin))
}

pub fn Report.has(self, role: Role) -> Bool { @entries.any(entry => entry.line.role == role) }

// Whether the solution can go to the editor as checked.
pub fn Report.is_ready(self) -> Bool {
  claim result == (@has(:answer) and every entry in @entries { entry.line.is_right() })

  // Nothing that's passed for print is missing, in the wrong dimension or wrongly rounded.
  claim if result {
    every entry in @entries { entry.line.role == :given or is_fit_to_print(entry.line) }
  }

  @has(:answer) and @entries.all(entry => entry.verdict is :correct)
}

spec fn is_fit_to_print(line: Line) -> Bool {
  line.shown is some(shown)
    and line.exact is some(exact)
    and shown.unit.dimension.matches(exact.dimension)
    and rounds_in_spite_of(shown.figure, shown.number_for(exact).0, shown.number_for(exact).1)
}

// It's right at both ends of the noise, or at one if that's within a hundredth of its last digit.
spec fn rounds_in_spite_of(figure: Figure, number: F64, spread: F64) -> Bool {
  (low, high) = (figure.is_rounding_of(number - spread), figure.is_rounding_of(number + spread))
  (low and high) or ((low or high) and spread <= F64.from_decimal(1, figure.place - 2))
}

// The author is never sent looking for an earlier mistake that isn't there.
pub proof fn first_wrong_line_is_an_origin(report: Report, at: Size) {
  require at < report.entries.size and not report.entries[at].line.is_right()
  require every earlier in 0..at { report.entries[earlier].line.is_right() }
  claim report.entries[at].verdict is :mistake(_) | :unfinished
}
