// Puts verdicts into words for the author and the editor.
import ./cause { Cause, Slip, SlipKind }
import ./conversion { Conversion }
import ./doubt { is_in_doubt }
import ./evaluate { Fault }
import ./figure { max_figures }
import ./kinds { describe, superscript }
import ./line { Field, Line, Trouble }
import ./problem { Role }
import ./report { Report }

pub data Note { title: Text, detail: Text = "" }

pub const book_mark = "Book's value"

pub fn note_on(report: Report, at: Size) -> Note {
  line = report.entries[at].line
  match report.entries[at].verdict {
    :correct => Note { title: "Agrees", detail: recomputed(line) }
    :unfinished => Note {
      title: "Unfinished",
      detail: sentences([trouble_note(line).detail, recomputed(line)]),
    }
    :mistake(cause) => mistake_note(cause, report, at)
    :consequence(origins) => Note {
      title: "Consequence of {names(report, origins)}",
      detail: "This follows from what went wrong there. {recomputed(line)}",
    }
    :waiting(origins) => Note {
      title: "Waiting on {names(report, origins)}",
      detail: "This can’t be checked until that’s put right.",
    }
  }
}

// The true value has two more figures than the author's, so that they can see how it rounds.
fn recomputed(line: Line) -> Text {
  value = line.true_value(min(line.fair_figures() + 2, max_figures)) else return ""
  if line.role == :given { "" } else { "At full precision it’s {value.text()}." }
}

fn mistake_note(cause: Cause, report: Report, at: Size) -> Note {
  line = report.entries[at].line
  advice = sentences([zeros_behind(cause, report, at), degrees_advice(cause, report, at)])
  (title, reason): (Text, Text) = match cause {
    :trouble(_) => {
      note = trouble_note(line)
      return Note { ..note, detail: sentences([note.detail, advice]) }
    }
    :not_the_books => ("Not the book's value", held_reason(line))
    :dimension => ("Wrong unit", mismatch(line))
    :bare_temperature => (unit_needed, unit_request(line, :value))
    :slips(slips, is_compounded) => {
      also = if is_compounded { ", on top of an earlier mistake" } else { "" }
      worst = slips.min_by(slip => slip.kind is :as_displayed | :shortened) else panic("no slips")
      (
        slip_title(worst.kind),
        "This is what you get {in_a_list(slips.map(slip => slip_phrase(slip, report)))}{also}.",
      )
    }
    :sign => ("Wrong sign", "The size is right, but the sign isn’t.")
    :left_in_si =>
      ("Unit not converted", "The number is right in SI units, but not in the unit beside it.")
    :power_of_ten(power) => ("Power of ten", "The digits are right, but it’s {ten_times(power)}.")
    :last_digit => ("Misrounded", "The last digit is out by one.")
    :unexplained if line.role == :answer =>
      ("Doesn’t match", "This isn’t what the solution comes to.")
    :unexplained => ("Doesn’t follow", "Either the formula or the arithmetic has a slip.")
  }

  Note { title, detail: sentences([reason, advice, recomputed(line)]) }
}

fn held_reason(line: Line) -> Text {
  :held(first) = line.standing else panic("a given isn't held to anything")
  "The book has {first.text()}, so that’s what later lines are checked with."
}

const conversion_advice = "The page converts between °C, °F and K itself, as in T = T_C."
const difference_advice = "For a difference of temperature, start the symbol with Δ or Delta."

const unit_needed = "Unit needed"

fn unit_request(line: Line, field: Field) -> Text {
  if field == :formula {
    return "A zero here is a temperature, so make it a given with its unit: 0 K isn’t 0 °C."
  }

  "{line.symbol_text()} is a temperature, so write its unit: 0 K isn’t 0 °C. {difference_advice}"
}

// The page can't know whether this line is wrong, or the one that decided a zero's unit.
fn zeros_behind(cause: Cause, report: Report, at: Size) -> Text {
  if not is_about_units(cause) { return "" }

  var told = List<Text>()
  for chosen in report.entries[at].line.need.clashing {
    (line, decider) = (report.entries[chosen.line].line, report.entries[chosen.decider].line)
    zero = if line.role == :given { line.symbol_text() } else { "a zero in {line.name}" }
    unit = describe(chosen.dimension)
    sentence = "Having no unit, {zero} was taken for {unit} because of {decider.name}."
    if not told.has(sentence) { told.push(sentence) }
  }

  sentences(told)
}

fn is_about_units(cause: Cause) -> Bool {
  :trouble(:fault(fault)) = cause else return cause is :dimension | :bare_temperature
  fault is :unlike(_, _) | :argument_has_unit(_, _) | :exponent_has_unit(_) | :inexact_exponent
}

fn degrees_advice(cause: Cause, report: Report, at: Size) -> Text {
  if is_in_doubt(report, at) { return "{conversion_advice} {difference_advice}" }

  // Degrees that seem unconverted may be a difference that the page took for a temperature.
  may_be_difference = match cause {
    :left_in_si => report.entries[at].line.is_on_a_scale()
    :slips(slips, _) => slips.any(
      slip => slip.kind == :unconverted and report.entries[slip.line].line.is_on_a_scale()
    )
    else => false
  }

  if may_be_difference { difference_advice } else { "" }
}

fn ten_times(power: Int) -> Text {
  factor = if power.abs() <= 3 { "{10.pow(power.abs())}" } else { "10{superscript(power.abs())}" }
  "{factor} times too {if power > 0 { "large" } else { "small" }}"
}

fn mismatch(line: Line) -> Text {
  (shown, exact) = (line.shown?.unit.dimension else return "", line.exact?.dimension else return "")
  "This is written as {describe(shown)}, but the working gives {describe(exact)}."
}

table slip_title(kind: SlipKind) -> Str {
  :as_displayed or :shortened => "Early rounding"
  :outdated                   => "Outdated given"
  :unconverted                => "Unit not converted"
  :taken_as_degrees           => "Missing degree sign"
}

fn slip_phrase(slip: Slip, report: Report) -> Text {
  source = report.entries[slip.line].line
  symbol = source.symbol_text()
  shown = source.shown else panic("a slip was read off a blank line")
  match slip.kind {
    :as_displayed => "with {symbol} rounded to {slip.used}, as {source.name} displays it"
    :shortened => "with {symbol} cut short to {slip.used}"
    :outdated => "with the earlier {symbol} = {slip.used}, which is now {shown.text()}"
    :unconverted if shown.label == "°" =>
      "with a calculator in radians for {symbol} = {shown.text()}"
    :unconverted => "with {symbol} put in as {slip.used}, unconverted from {shown.label}"
    :taken_as_degrees => "if {symbol} is {slip.used}° and not {slip.used} radians"
  }
}

pub fn trouble_note(line: Line) -> Note {
  match line.trouble {
    some(:blank(field)) => Note { title: "Unfinished", detail: request(line.role, field) }
    some(:unreadable(field, why)) => Note { title: "Check the {field.name}", detail: why }
    some(:fault(fault)) => fault_note(fault)
    some(:converted_by_hand(conversion)) => Note {
      title: "Converted by hand",
      detail: what_to_leave_out(conversion),
    }
    some(:bare_temperature(field)) => Note { title: unit_needed, detail: unit_request(line, field) }
    some(:too_fine) if line.shown?.figure.digits == 0 => fault_note(:lost_in_noise)
    some(:too_fine) => Note {
      title: "Terms nearly cancel",
      detail: "The page can’t be sure of this many figures. Display fewer, or rearrange the working so that less cancels.",
    }
    some(:blocked) | none => Note { title: "Can’t be checked" }
  }
}

table what_to_leave_out(conversion: Conversion) -> Str {
  :offset => "The page converts between °C and K itself, so the 273 should be left out, as in T = T_C."
  :factor => "The page converts units itself, so the factor should be left out, as in u = v."
}

table request(role: Role, field: Field) -> Str {
  _       | :symbol  => "Give this a symbol."
  :answer | :formula => "Choose the step that this answer reports."
  _       | :formula => "Fill in the formula."
  :given  | :value   => "Fill in the value, with its unit."
  :step   | :value   => "Fill in the result as it’s displayed."
  :answer | :value   => "Fill in the answer as it’s printed."
}

fn fault_note(fault: Fault) -> Note {
  (title, detail): (Text, Text) = match fault {
    :unlike(a, b) => ("Units clash", "You can’t add or subtract {describe(a)} and {describe(b)}.")
    :argument_has_unit(function, unit) =>
      ("Units clash", "{function.name} needs a pure number, but is given {describe(unit)}.")
    :exponent_has_unit(unit) =>
      ("Units clash", "An exponent has to be a pure number, but this one is {describe(unit)}.")
    :inexact_exponent => (
      "Inexact unit",
      "A quantity with a unit can only be raised to a written number, such as 2, 1.4 or (1/3).",
    )
    :exponent_too_large =>
      ("Inexact unit", "An exponent here is too large or too fine to keep exactly.")
    :division_by_zero => ("No value", "This divides by zero.")
    :no_real_value =>
      ("No value", "A root, a logarithm or an inverse sine or cosine here has no real value.")
    :out_of_range => ("No value", "Part of this is too large or too small to work out.")
    :lost_in_noise => (
      "Terms nearly cancel",
      "The page can’t tell what’s left from zero. Rearrange the working so that less cancels.",
    )
    :unknown(symbol) => ("No value", "{symbol.text()} has no value.")
  }

  Note { title, detail }
}

pub fn names(report: Report, positions: [Size]) -> Text {
  in_a_list(positions.map(at => report.entries[at].line.name))
}

// Returns "a", "a and b" or "a, b and c".
pub fn in_a_list(items: [Text]) -> Text {
  if items.size <= 1 { return items.join("") }
  "{items[..items.size - 1].join(", ")} and {items[items.size - 1]}"
}

pub fn sentences(all: [Text]) -> Text { all.filter(sentence => not sentence.is_empty()).join(" ") }

// The page's own phrases all begin with an ASCII letter.
pub fn capitalized(phrase: Str) -> Text { phrase[..1].upper_ascii() + phrase[1..] }
