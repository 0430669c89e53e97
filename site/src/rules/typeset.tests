// Angle brackets mark what's stacked, raised or under a root.
fn outline(pieces: [Piece]) -> Text {
  parts: List<Text> = pieces.map(piece => match piece {
    :plain(text) => text
    :symbol(name) => name.text()
    :raised(inner) => "^<{outline(inner)}>"
    :bracketed(inner) => "({outline(inner)})"
    :fraction(top, bottom) => "<{outline(top)} over {outline(bottom)}>"
    :root(index, inner) => "{index}√<{outline(inner)}>"
  })

  parts.join("")
}

fn printed(text: Str) -> Text { outline(typeset(Formula.read(text))) }

expect printed("2*pi*sqrt(L/g)") == "2 π √<<L over g>>"
expect printed("(v^2 - u^2) / (2 a)") == "<v^<2> − u^<2> over 2 a>"
expect printed("a - (b - c)") == "a − (b − c)"
expect printed("(a + b) (c)") == "(a + b) c"
expect printed("a (-b c)") == "a (−b c)"
expect printed("(-x)^2 - x^(1/3)") == "(−x)^<2> − x^<1/3>"
expect printed("2 * 3 * (1/2)") == "2 × 3 × <1 over 2>"
expect printed("3e8^2") == "(3 × 10⁸)^<2>"
