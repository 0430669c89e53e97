// The name of a quantity. Spellings that print alike, such as theta_0 and θ0, are one symbol.
import ./tokens { Tokens, Unreadable }

pub data Symbol { base: Text, subscript: Text = "" }

const greek: List<(Text, Text)> = [
  ("alpha", "α"), ("beta", "β"), ("gamma", "γ"), ("delta", "δ"), ("epsilon", "ε"), ("zeta", "ζ"),
  ("eta", "η"), ("theta", "θ"), ("kappa", "κ"), ("lambda", "λ"), ("mu", "μ"), ("nu", "ν"),
  ("xi", "ξ"), ("pi", "π"), ("rho", "ρ"), ("sigma", "σ"), ("tau", "τ"), ("phi", "φ"), ("chi", "χ"),
  ("psi", "ψ"), ("omega", "ω"), ("Gamma", "Γ"), ("Sigma", "Σ"), ("Phi", "Φ"), ("Omega", "Ω"),
]

pub const pi = Symbol { base: "π" }

const subscript_start = ascii_set("_0123456789")

// The subscript begins at the first underscore or digit.
pub fn Symbol.new(word: Str) -> Symbol {
  split = word.bytes.find_in(subscript_start) else word.size
  Symbol { base: in_greek(word[..split]), subscript: in_greek(word[split..].replace("_", "")) }
}

fn in_greek(name: Str) -> Text {
  if name.strip_prefix("Delta") is some(rest) { return "Δ{in_greek(rest)}" }
  greek.first_where(letter => letter.0 == name)?.1 else name
}

// Reads the symbol that an author has chosen for a given or a step.
pub fn Symbol.read(text: Str) -> Symbol {
  var input = Tokens(text)
  if input.pop() is some(:word(word))
      and input.peek() is none
      and not word.contains("°")
      and not word.has('%') {
    if Symbol(word) == pi {
      fail Unreadable { why: "π is already known, so choose another symbol." }
    }

    return Symbol(word)
  }

  fail Unreadable { why: "A symbol is one word that starts with a letter, such as v0 or F_net." }
}

pub fn Symbol.text(self) -> Text {
  is_joined = @subscript.is_empty() or @subscript[0].is_digit()
  if is_joined { @base + @subscript } else { "{@base}_{@subscript}" }
}

// A change of 20 °C is 20 K, where a temperature of 20 °C is 293.15 K.
pub fn Symbol.is_change(self) -> Bool { @base.starts_with("Δ") or @base == "dT" }

// A frequency of 60 rpm is 1 Hz, where an angular speed of 60 rpm is 2π rad/s.
pub fn Symbol.counts_revolutions(self) -> Bool { @base is "f" | "ν" | "n" | "N" }
