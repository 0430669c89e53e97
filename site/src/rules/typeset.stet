// Lays a formula out as a book would print it, so that its author can see how it was read.
import ./formula { Formula }
import ./symbol { Symbol }

pub type Piece =
  | plain(Text)
  | symbol(Symbol)
  | power(List<Piece>, List<Piece>)
  | bracketed(List<Piece>)
  | fraction(List<Piece>, List<Piece>)
  | root(index: Text, List<Piece>)

// In an exponent there's no room to stack a fraction, so it's written with a slash.
pub fn typeset(formula: Formula, is_raised: Bool = false) -> List<Piece> {
  match formula {
    :number(figure) | :zero(figure, _) => [:plain(figure.text())]
    :degrees(figure) => [:plain("{figure.text()}°")]
    :pi => [:symbol(symbol.pi)]
    :symbol(name) => [:symbol(name)]
    :negative(inner) => joined([], "−", as_factor(inner, is_raised))
    :binary(:plus, left, right) =>
      joined(typeset(left, is_raised), " + ", as_factor(right, is_raised))
    :binary(:minus, left, right) =>
      joined(typeset(left, is_raised), " − ", as_factor(right, is_raised))
    :binary(:times, left, right) => product(left, right, is_raised)
    :binary(:over, top, bottom) if is_raised => slashed(top, bottom)
    :binary(:over, top, bottom) => [:fraction(typeset(top), typeset(bottom))]
    :power(base, exponent) => [
      :power(enclosed(base, is_raised, not is_simple(base)), typeset(exponent, true)),
    ]
    :call(:sqrt, inner) => [:root(index: "", typeset(inner, is_raised))]
    :call(:cbrt, inner) => [:root(index: "3", typeset(inner, is_raised))]
    :call(:abs, inner) => joined(joined([], "|", typeset(inner, is_raised)), "|", [])
    :call(function, inner) => [:plain(function.name), :bracketed(typeset(inner, is_raised))]
  }
}

fn joined(left: [Piece], sign: Str, right: [Piece]) -> List<Piece> {
  left + [Piece.plain(sign)] + right
}

fn enclosed(formula: Formula, is_raised: Bool, needs_brackets: Bool) -> List<Piece> {
  pieces = typeset(formula, is_raised)
  if needs_brackets { [:bracketed(pieces)] } else { pieces }
}

// Factors stand side by side, unless that would run two numbers together.
fn product(left: Formula, right: Formula, is_raised: Bool) -> List<Piece> {
  first = enclosed(left, is_raised, is_sum(left) or (is_raised and is_quotient(left)))
  second = enclosed(right, is_raised, is_loose(right) or (is_raised and is_quotient(right)))
  joined(first, if starts_with_number(right) { " × " } else { " " }, second)
}

fn slashed(top: Formula, bottom: Formula) -> List<Piece> {
  is_one_piece = is_simple(bottom) or bottom is :power(_, _) | :call(_, _)
  joined(
    enclosed(top, true, is_sum(top) or is_quotient(top)),
    "/",
    enclosed(bottom, true, not is_one_piece),
  )
}

fn starts_with_number(formula: Formula) -> Bool {
  match formula {
    :number(_) | :zero(_, _) | :degrees(_) => true
    :binary(:times | :over, first, _) | :power(first, _) => starts_with_number(first)
    else => false
  }
}

fn as_factor(formula: Formula, is_raised: Bool) -> List<Piece> {
  is_signed_slash = is_raised and formula is :binary(:over, top, _) and starts_with_minus(top)
  enclosed(formula, is_raised, is_loose(formula) or is_signed_slash)
}

fn is_loose(formula: Formula) -> Bool { is_sum(formula) or starts_with_minus(formula) }

fn is_sum(formula: Formula) -> Bool { formula is :binary(:plus | :minus, _, _) }

fn is_quotient(formula: Formula) -> Bool {
  formula is :binary(:over, _, _) or (formula is :negative(inner) and is_quotient(inner))
}

fn starts_with_minus(formula: Formula) -> Bool {
  formula is :negative(_) or (formula is :binary(:times, first, _) and starts_with_minus(first))
}

fn is_simple(formula: Formula) -> Bool {
  formula is :pi | :symbol(_) | :zero(_, _)
    or (formula is :number(figure) and not figure.text().has(' '))
}

// Whether brackets have to stretch to hold these pieces.
pub fn is_tall(pieces: [Piece]) -> Bool {
  pieces.any(piece => match piece {
    :fraction(_, _) => true
    :bracketed(inner) | :root(_, inner) | :power(inner, _) => is_tall(inner)
    else => false
  })
}
