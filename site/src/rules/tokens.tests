expect Tokens("½ m v₀²").all == Tokens("(1/2) m v0^2").all
expect Tokens("kg·s⁻¹²").all == Tokens("kg * s^-12").all
expect Tokens("\u{b5}\u{2126}").all == [:word("μΩ")]

expect Tokens("5eV").all
  == [:number(Figure { digits: 5, place: 0, notation: :whole_number }), :word("eV")]

expect Tokens("1.60e-19").all
  == [:number(Figure { digits: 160, place: -21, notation: :scientific })]

expect Tokens("1,200") fails Unreadable { .. }
expect Tokens("1000000000000000e3") fails Unreadable { .. }
expect Tokens("1e999") fails Unreadable { .. }
expect Tokens("(".repeat(401)) fails Unreadable { .. }

test "any text is either split or refused" (text: Text) {
  _ = Tokens(text) catch refusal { expect not refusal.why.is_empty() }
}
