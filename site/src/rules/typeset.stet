// Lays a formula out as a book would print it, so that its author can see how it was read.
import ./formula { Formula }
import ./symbol { Symbol }

pub type Piece =
  | plain(Text)
  | symbol(Symbol)
  | raised(List<Piece>)
  | bracketed(List<Piece>)
  | fraction(List<Piece>, List<Piece>)
  | root(index: Text, List<Piece>)

pub fn typeset(formula: Formula) -> List<Piece> {
  match formula {
    :number(figure) | :zero(figure, _) => [:plain(figure.text())]
    :degrees(figure) => [:plain("{figure.text()}°")]
    :pi => [:symbol(symbol.pi)]
    :symbol(name) => [:symbol(name)]
    :negative(inner) => joined([], "−", as_factor(inner))
    :binary(:plus, left, right) => joined(typeset(left), " + ", as_factor(right))
    :binary(:minus, left, right) => joined(typeset(left), " − ", as_factor(right))
    :binary(:times, left, right) => product(left, right)
    :binary(:over, top, bottom) => [:fraction(typeset(top), typeset(bottom))]
    :power(base, exponent) => as_base(base) + [Piece.raised(as_exponent(exponent))]
    :call(:sqrt, inner) => [:root(index: "", typeset(inner))]
    :call(:cbrt, inner) => [:root(index: "3", typeset(inner))]
    :call(:abs, inner) => joined(joined([], "|", typeset(inner)), "|", [])
    :call(function, inner) => [:plain(function.name), :bracketed(typeset(inner))]
  }
}

fn joined(left: [Piece], sign: Str, right: [Piece]) -> List<Piece> {
  left + [Piece.plain(sign)] + right
}

// Factors stand side by side, unless that would run two numbers together.
fn product(left: Formula, right: Formula) -> List<Piece> {
  first = if left is :binary(:plus | :minus, _, _) { as_factor(left) } else { typeset(left) }
  joined(first, if starts_with_number(right) { " × " } else { " " }, as_factor(right))
}

fn starts_with_number(formula: Formula) -> Bool {
  match formula {
    :number(_) | :zero(_, _) | :degrees(_) => true
    :binary(:times | :over, first, _) | :power(first, _) => starts_with_number(first)
    else => false
  }
}

fn as_factor(formula: Formula) -> List<Piece> {
  is_loose = formula is :binary(:plus | :minus, _, _) or starts_with_minus(formula)
  if is_loose { [:bracketed(typeset(formula))] } else { typeset(formula) }
}

fn starts_with_minus(formula: Formula) -> Bool {
  formula is :negative(_) or (formula is :binary(:times, first, _) and starts_with_minus(first))
}

fn as_base(formula: Formula) -> List<Piece> {
  is_simple = formula is :pi | :symbol(_) | :zero(_, _)
    or (formula is :number(figure) and not figure.text().has(' '))
  if is_simple { typeset(formula) } else { [:bracketed(typeset(formula))] }
}

fn as_exponent(formula: Formula) -> List<Piece> {
  match formula {
    :binary(:over, :number(top), :number(bottom)) => [:plain("{top.text()}/{bottom.text()}")]
    else => typeset(formula)
  }
}

// Whether brackets have to stretch to hold these pieces.
pub fn is_tall(pieces: [Piece]) -> Bool {
  pieces.any(piece => match piece {
    :fraction(_, _) => true
    :bracketed(inner) | :root(_, inner) => is_tall(inner)
    else => false
  })
}
