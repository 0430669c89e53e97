import test_tabs { BoundingBox, BrowserTab, css }
import ../helpers { go_to, open_page, open_with, remarks }
import ../rules/formula { Formula }
import ../rules/helpers as rules { problem_of }

with test_tabs

test "a minus key that's held down doesn't crash the page" {
  tab = open_page()
  tab.type("Formula of step 1", "-".repeat(399) + "g")
  expect remarks(tab).starts_with("Check the formula.")
}

// Each of these nests a formula one level further, in place of "#".
const layers: List<Text> = ["-#", "#/g", "g^#", "g^-#", "√(#)", "g(1+#)", "(#)²", "ln(#)", "½#"]

// Wraps a symbol for as long as the formula can still be read.
fn deepest(layer: Str) -> Text {
  var text = "g"
  loop {
    deeper = layer.replace("#", text)
    _ = Formula.read(deeper) catch _ { return text }
    text = deeper
  }
}

test "the deepest formula of each shape can be drawn, on the form and for the editor" {
  set_time_limit(120s)
  layer = layers[each(0..layers.size)]
  text = deepest(layer)

  // No book comes near 20 levels.
  expect text.size >= 20 * (layer.size - 1)

  tab = open_page()
  tab.type("Formula of step 1", text)
  expect tab.count(css(".preview")) == 4
  tab.click("Editor’s copy")
  expect tab.count(css(".display .equation")) == 4
}

// Opens the editor's copy of a problem with a step for each formula.
fn open_on(formulas: [Str]) -> BrowserTab {
  var rows: List<Text> = ["a = 2.0", "b = 3.0", "c = 4.0"]
  for at, formula in formulas { rows.push("x{at} = {formula} = 1.0") }

  tab = open_with([problem_of(rows)], [])
  go_to(tab, "Editor’s copy")
  tab
}

test "the letters of a fraction in an exponent are apart" {
  set_time_limit(120s)
  [top, bottom] = open_on(["a (1/2)^(b/c)"]).bounding_boxes(css(".display sup var"))
    else panic("the exponent has two letters")
  expect top.x + top.width <= bottom.x or top.y + top.height <= bottom.y
}

test "a root's sign in an exponent is as tall as a letter" {
  set_time_limit(120s)
  tab = open_on(["a^sqrt(b)"])
  (sign, letter) = (tab.bounding_box(css("sup svg")), tab.bounding_box(css("sup var")))
  expect sign.height >= 0.8 * letter.height
}

const exponents: List<Text> = [
  "b/c", "-(b - a)/c", "a/(b/c)", "sqrt(b)", "cbrt(b/c)", "a/sqrt(b^c)", "ln(b/c)", "b^c^a^b",
  "(a/b)^(b/c)",
]

// Each has the exponent in place of "#".
const settings: List<Text> = ["a^(#)", "(a/b)^(#)", "c/a^(#)", "a^(#)/c", "sqrt(a^(#))"]

fn spans(outer: BoundingBox, inner: BoundingBox) -> Bool {
  outer.y <= inner.y + 1.0 and inner.y + inner.height <= outer.y + outer.height + 1.0
}

// Boxes that only touch, as a letter and the next do, don't count.
fn collide(a: BoundingBox, b: BoundingBox) -> Bool {
  a.overlaps(BoundingBox {
    x: b.x + 1.0,
    y: b.y + 1.0,
    width: b.width - 2.0,
    height: b.height - 2.0,
  })
}

fn expect_legible(tab: BrowserTab) {
  letters = tab.bounding_boxes(css(".equation var"))
  barred = tab.bounding_boxes(css(".fraction > span:not(.sr-only), .root > span"))
  for raised in tab.bounding_boxes(css(".equation sup var")) {
    expect raised.height >= 11.0
    expect letters.count(letter => collide(letter, raised)) == 1

    // No bar of a fraction or a root runs through it.
    expect barred.all(part => spans(part, raised) or not collide(part, raised))
  }

  expect tab.bounding_boxes(css("sup svg")).all(sign => sign.height >= 11.0)
}

test "a line doesn't break inside an exponent, or part it from its base" {
  set_time_limit(120s)
  formulas: List<Text> = List.filled_by(12, count => "{"2 + ".repeat(count)}a^((b - 1)/c)")
  tab = open_on(formulas.map(formula => formula[..]))
  tab.resize(360, 800)
  letters = tab.bounding_boxes(css(".display var"))
  for step in letters.chunks(4) {
    [_, base, top, bottom] = step else panic("a step has four letters")
    expect base.x < top.x < bottom.x and top.y == bottom.y and base.y - 12.0 < top.y < base.y
  }
}

test "every kind of exponent is legible, on the form, for the editor and in print, at any width" {
  set_time_limit(120s)
  formulas = settings.flat_map(setting => exponents.map(it => setting.replace("#", it)))
  tab = open_on(formulas.map(formula => formula[..]))
  for width in [1200, 360] {
    tab.resize(width, 800)
    go_to(tab, "Solution")
    expect_legible(tab)
    go_to(tab, "Editor’s copy")
    expect_legible(tab)
    tab.set_printing(true)
    expect_legible(tab)
    tab.set_printing(false)
  }
}
