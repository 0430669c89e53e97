// Draws sound solutions with many zeros, and then leaves the units off them.
import ./dimension { Dimension }
import ./figure { Figure }
import ./helpers { book_of, outline, problem_of }
import ./kinds { Kind, si_unit }
import ./problem { Problem }
import ./sheet { Sheet }

// `is_bare` says whether to leave the unit off if the value is zero.
type Seed { kind: Kind, is_zero: Bool, is_change: Bool, is_bare: Bool }

// Each step uses two earlier lines, a and b, and a new given k whose unit makes it sound.
table Shape | formula: Str {
  sum       | "a + k b"
  balance   | "k b - a + a"
  from_zero | "0 - k b"
  root      | "sqrt(a^2 + (k b)^2)"
  wave      | "a cos(k b)"
  product   | "a b k"
}

type Recipe { shape: Shape, first: u8, second: u8, seed: Seed }

// The test's own working, in plain floats.
type Known { symbol: Text, value: F64, dimension: Dimension, formula: Text = "", is_bare: Bool }

fn known(at: Int, value: F64, dimension: Dimension, seed: Seed, formula: Str = "") -> Known {
  is_temperature = dimension == Kind.temperature.dimension and not seed.is_change
  Known {
    symbol: if seed.is_change { "Δx{at}" } else { "x{at}" },
    value,
    dimension,
    formula,
    is_bare: value == 0.0 and seed.is_bare and not is_temperature,
  }
}

fn given(at: Int, dimension: Dimension, seed: Seed) -> Known {
  known(at, if seed.is_zero { 0.0 } else { 0.5 }, dimension, seed)
}

fn sound_lines(seeds: [Seed], recipes: [Recipe]) -> List<Known>? {
  var lines = List.filled_by(seeds.size, at => given(at, seeds[at].kind.dimension, seeds[at]))
  for recipe in recipes {
    (a, b) =
      (copy lines[Int(recipe.first) % lines.size], copy lines[Int(recipe.second) % lines.size])
    top = if recipe.shape == :wave { Dimension() } else { a.dimension }
    unit = if recipe.shape == :product {
      recipe.seed.kind.dimension
    } else {
      try top.over(b.dimension)
    }

    k = given(lines.size, unit, recipe.seed)
    (value, dimension) = match recipe.shape {
      :sum => (a.value + k.value * b.value, a.dimension)
      :balance => (k.value * b.value, a.dimension)

      // Here the zero would be a temperature.
      :from_zero if a.dimension == Kind.temperature.dimension => continue
      :from_zero => (-k.value * b.value, a.dimension)
      :root => ((a.value.pow(2.0) + (k.value * b.value).pow(2.0)).sqrt(), a.dimension)
      :wave => (a.value * (k.value * b.value).cos(), a.dimension)
      :product =>
        (a.value * b.value * k.value, try (try a.dimension.times(b.dimension)).times(unit))
    }

    formula =
      recipe.shape.formula.replace("a", a.symbol).replace("b", b.symbol).replace("k", k.symbol)
    lines.extend([k, known(lines.size + 1, value, dimension, recipe.seed, formula: formula)])
  }

  lines
}

fn typed(line: Known, is_stripped: Bool) -> Text {
  if line.is_bare and is_stripped { return "0" }

  // A pure number's zero gets a unit too, so that it isn't bare to begin with.
  unit = if line.dimension.is_pure_number() { "rad" } else { si_unit(line.dimension) }
  "{Figure.nearest(line.value, 4).text()} {unit}"
}

fn written(lines: [Known], is_stripped: Bool) -> Problem {
  rows: List<Text> = lines.map(
    it => [it.symbol, it.formula, typed(it, is_stripped)].filter(part => part != "").join(" = ")
  )
  answer = lines.last() else panic("there are no lines")
  problem_of(rows + [typed(answer, is_stripped)])
}

test "a checked solution stays so when the units are left off its zeros" (
  seeds: [Seed; 3],
  recipes: [Recipe; 5],
  has_book: Bool,
) {
  lines = sound_lines(seeds, recipes) else panic("an exponent is too large")
  if lines.size == seeds.size { return }

  // Each row has a given's symbol, but not the dimension that it's written with.
  rows: List<Text> = lines.flat_map(
    line => [Kind.number, Kind.length]
      .filter(kind => has_book and kind.dimension != line.dimension)
      .map(kind => "{line.symbol} = 7 {kind.unit}")
  )
  book = book_of(rows)
  expect outline(Sheet(written(lines, false), book)) == "Checked"
  expect outline(Sheet(written(lines, true), book)) == "Checked"
}

test "a wrong number is judged the same with the units on the zeros and off them" (
  seeds: [Seed; 3],
  recipes: [Recipe; 5],
  pick: u8,
) {
  var lines = sound_lines(seeds, recipes) else panic("an exponent is too large")
  if lines.size == seeds.size { return }

  edit wrong = lines[seeds.size + 1 + 2 * (Int(pick) % ((lines.size - seeds.size) / 2))]
  wrong.value += 3.0
  wrong.is_bare = false
  verdicts = [false, true].map(
    is_stripped => Sheet(written(lines, is_stripped)).report.entries.map(it => it.verdict)
  )
  expect verdicts[0] == verdicts[1]
}
