// Draws mathematics.
import ../rules/line { Line }
import ../rules/symbol { Symbol }
import ../rules/typeset { Piece, is_tall, typeset }

// A line as it would be printed, with a question mark for each part that can't be read.
pub view Equation(line: Line) {
  <span class="equation">
    <Letter symbol={line.symbol}/>
    if line.role == :step {
      " = "
      if line.formula is some(formula) { <Pieces pieces={typeset(formula)}/> } else { "?" }
    }
    " "
    <span class="result">"= {line.shown?.text() else "?"}"</span>
  </span>
}

pub view Letter(symbol: Symbol?) {
  <var>{symbol?.base else "?"}</var>
  if symbol?.subscript is some(subscript) and not subscript.is_empty() { <sub>{subscript}</sub> }
}

view Pieces(pieces: [Piece]) {
  for index, piece in pieces key index {
    match piece {
      :plain(text) => "{text}"
      :symbol(symbol) => <Letter symbol={symbol}/>
      :power(base, exponent) => <span class="power">
        <Pieces pieces={base}/><sup><Pieces pieces={exponent}/></sup>
      </span>
      :bracketed(inner) if is_tall(inner) => <span class="tall-brackets">
        <Pieces pieces={inner}/>
      </span>
      :bracketed(inner) => <span>"("<Pieces pieces={inner}/>")"</span>
      :fraction(top, bottom) => <Fraction top={top} bottom={bottom}/>
      :root(degree, inner) => <Root degree={degree} inner={inner}/>
    }
  }
}

view Fraction(top: [Piece], bottom: [Piece]) {
  <span class="fraction">
    <span><Pieces pieces={top}/></span>
    <span class="sr-only">" over "</span>
    <span><Pieces pieces={bottom}/></span>
  </span>
}

view Root(degree: Str, inner: [Piece]) {
  <span class="root">
    <small>{degree}</small>
    <span>
      <svg viewBox="0 0 10 20" preserveAspectRatio="none" role="img" aria-label="root of">
        <path d="M0 13 L2.5 11 L5.5 20 L10 0"/>
      </svg>
      <Pieces pieces={inner}/>
    </span>
  </span>
}
