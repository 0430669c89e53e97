// Finds the temperatures that the page may have misread. A difference with no Δ, or a conversion by
// hand, comes out hundreds of kelvins from what the author meant, and looks like any other slip.
import ./kinds { Kind }
import ./quantity { Quantity }
import ./report { Report }
import ./working { feeds }

const max_slip_in_kelvins = 100.0

pub fn is_in_doubt(report: Report, at: Size) -> Bool {
  line = report.entries[at].line
  (some(symbol), some(shown), some(exact)) = (line.symbol, line.shown, line.exact) else return false

  report.entries[at].verdict is :mistake(_)
    and line.role != :given
    and not symbol.is_change()
    and are_distant_temperatures(shown.quantity(), exact)
    and (line.is_on_a_scale()
      or line.inputs.any(input => report.entries[input.line].line.is_on_a_scale()))
}

// A gap of exactly the limit mustn't be tipped over it by the floats' noise.
fn are_distant_temperatures(a: Quantity, b: Quantity) -> Bool {
  a.dimension.matches(Kind.temperature.dimension)
    and b.dimension.matches(Kind.temperature.dimension)
    and (a.value - b.value).abs() > max_slip_in_kelvins + a.noise.size + b.noise.size
}

// Returns, for each line, whether it's in doubt or is fed by one that is.
pub fn spread_of_doubt(report: Report) -> List<Bool> {
  claim result.size == report.entries.size
  claim every at, is_reached in result { is_reached == rests_on_doubt(report, at) }

  var reached = List<Bool>()
  for at, entry in report.entries {
    reached.push(is_in_doubt(report, at) or entry.line.inputs.any(input => reached[input.line]))
  }

  reached
}

pub spec fn rests_on_doubt(report: Report, at: Int) -> Bool {
  any source in 0..report.entries.size {
    is_in_doubt(report, source) and feeds(report.lines(), source, at)
  }
}
