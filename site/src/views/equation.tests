import test_tabs { css }
import ../helpers { open_page, remarks }
import ../rules/formula { Formula }

with test_tabs

test "a minus key that's held down doesn't crash the page" {
  tab = open_page()
  tab.type("Formula of step 1", "-".repeat(399) + "g")
  expect remarks(tab).starts_with("Check the formula.")
}

// Each of these nests a formula one level further, in place of "#".
const layers: List<Text> = ["-#", "#/g", "g^#", "g^-#", "√(#)", "g(1+#)", "(#)²", "ln(#)", "½#"]

// Wraps a symbol for as long as the formula can still be read.
fn deepest(layer: Str) -> Text {
  var text = "g"
  loop {
    deeper = layer.replace("#", text)
    _ = Formula.read(deeper) catch _ { return text }
    text = deeper
  }
}

test "the deepest formula of each shape can be drawn, on the form and for the editor" {
  set_time_limit(120s)
  layer = layers[each(0..layers.size)]
  text = deepest(layer)

  // No book comes near 20 levels.
  expect text.size >= 20 * (layer.size - 1)

  tab = open_page()
  tab.type("Formula of step 1", text)
  expect tab.count(css(".preview")) == 4
  tab.click("Editor’s copy")
  expect tab.count(css(".display .equation")) == 4
}
