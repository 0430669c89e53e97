import test_tabs { BrowserTab, css }
import ../helpers { go_to, open_page, open_with, remarks }
import ../rules/formula { Formula }
import ../rules/helpers as rules { problem_of }

with test_tabs

test "a minus key that's held down doesn't crash the page" {
  tab = open_page()
  tab.type("Formula of step 1", "-".repeat(399) + "g")
  expect remarks(tab).starts_with("Check the formula.")
}

// Each of these nests a formula one level further, in place of "#".
const layers: List<Text> = ["-#", "#/g", "g^#", "g^-#", "√(#)", "g(1+#)", "(#)²", "ln(#)", "½#"]

// Wraps a symbol for as long as the formula can still be read.
fn deepest(layer: Str) -> Text {
  var text = "g"
  loop {
    deeper = layer.replace("#", text)
    _ = Formula.read(deeper) catch _ { return text }
    text = deeper
  }
}

test "the deepest formula of each shape can be drawn, on the form and for the editor" {
  set_time_limit(120s)
  layer = layers[each(0..layers.size)]
  text = deepest(layer)

  // No book comes near 20 levels.
  expect text.size >= 20 * (layer.size - 1)

  tab = open_page()
  tab.type("Formula of step 1", text)
  expect tab.count(css(".preview")) == 4
  tab.click("Editor’s copy")
  expect tab.count(css(".display .equation")) == 4
}

// Opens a problem whose only step has this formula.
fn open_on(formula: Str) -> BrowserTab {
  rows: List<Text> = ["a = 2.0", "b = 3.0", "c = 4.0", "x = {formula} = 1.0"]
  tab = open_with([problem_of(rows.map(row => row[..]))], [])
  go_to(tab, "Editor’s copy")
  tab
}

test "the letters of a fraction in an exponent are apart" {
  set_time_limit(120s)
  [top, bottom] = open_on("a (1/2)^(b/c)").bounding_boxes(css(".display sup var"))
    else panic("the exponent has two letters")
  expect top.x + top.width <= bottom.x or top.y + top.height <= bottom.y
}

test "a root's sign in an exponent is as tall as a letter" {
  set_time_limit(120s)
  tab = open_on("a^sqrt(b)")
  (sign, letter) = (tab.bounding_box(css("sup svg")), tab.bounding_box(css("sup var")))
  expect sign.height >= 0.8 * letter.height
}
