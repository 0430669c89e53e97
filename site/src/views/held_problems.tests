import test_tabs { BrowserTab, css, open_tab, wait }
import ../helpers { exported, go_to, open_with, reload, statuses, wait_until_loaded }
import ../rules/helpers as rules {
  climb, deuteron, earth, fall, gravitation, landing, lift, moon, moons_mass, problem_of, proton,
}
import ../rules/problem { Problem }
import ../rules/submission

with test_tabs

fn held(tab: BrowserTab) -> List<Text> {
  go_to(tab, "Book's values")
  (titles, values) = (tab.texts(css(".held .link")), tab.texts(css(".held li > span")))
  List.filled_by(titles.size, at => "{titles[at]}: {values[at]}").sorted()
}

test "a row lists the problems that are held to it, and updates those that are near" {
  tab = open_with([climb(), fall(), moon()], [earth])
  before = exported(tab)
  expect held(tab) == ["Climb: 9.81 m/s²", "Fall: 9.81 m/s²", "Moon: 1.62 m/s²"]
  tab.click("Update 2 problems")
  expect tab.has_text(css("dialog"), "Update 2 problems to g = 9.80 m/s²?")
  expect tab.has_text(css("dialog"), "1 printed answer will change.")
  tab.click("Cancel")
  expect exported(tab) == before

  go_to(tab, "Book's values")
  tab.click("Update 2 problems")
  tab.click("Update")
  expect tab.is_visible("Updated 2 problems.")
  expect held(tab) == ["Moon: 1.62 m/s²"] and tab.count(css(".held .remark button")) == 0
  reload(tab)
  expect statuses(tab) == ["Climb: Checked", "Fall: Checked", "Moon: Needs correction"]
  expect submission.parse(exported(tab)) is some(found)
    and found.any(it => it.without_author() == moon())
}

test "a listed problem opens on the form, and leaves the list once its value is its own" {
  tab = open_with([climb(), moon()], [earth])
  tab.click("Moon")
  expect tab.value("Title") == "Moon"
  tab.click("Own value of given 2")
  expect held(tab) == ["Climb: 9.81 m/s²"] and tab.is_visible("Update 1 problem")
  tab.type("Value of row 1", "9.81 m/s^2")
  expect tab.count(css(".held")) == 0
}

test "a problem with a given that's far from any row is listed, but left out until it's ticked" {
  tab = open_with([moons_mass()], [earth, gravitation])
  expect held(tab) == ["Mass: 1.62 m/s²", "Mass: 6.674 × 10⁻¹¹ N·m²/kg²"]
  why = "Left out, since its g is more than 1% from the book’s."
  expect tab.texts(css(".held small")) == [why, why] and tab.count(css(".held .remark button")) == 0

  go_to(tab, "Solution")
  tab.click("Own value of given 1")
  expect held(tab) == ["Mass: 6.674 × 10⁻¹¹ N·m²/kg²"] and tab.count(css(".held small")) == 0
  tab.click("Update 1 problem")
  expect tab.has_text(css("dialog"), "0 printed answers will change.")
  tab.click("Update")
  expect statuses(tab) == ["Mass: Checked"]
  go_to(tab, "Solution")
  expect tab.value("Value of given 2") == "6.67e-11 N m^2/kg^2"
  expect tab.value("Result of step 1") == "7.35e22 kg"
  expect tab.value("Printed answer 1") == "7.35e22 kg"
}

test "a row's button counts and updates only the problems that aren't left out" {
  tab = open_with([climb(), fall()], [earth, "m = 80 kg", "h = 20 m"])
  expect tab.texts(css(".held small"))[0]
    == "Left out, since its m and h are more than 1% from the book’s."
  tab.click("Update 1 problem")
  tab.click("Update")
  expect statuses(tab) == ["Climb: Needs correction", "Fall: Checked"]
  expect submission.parse(exported(tab)) is some(found)
    and found.any(it => it.without_author() == climb())
}

test "a problem that an update would harm is listed with the reason, and isn't counted or changed" {
  weight = problem_of(["m = 65.0 kg", "g = 9.81 m/s^2", "W = m g = 638 N", "638 N"])
  tab = open_with([deuteron(), landing(), Problem { ..weight, title: "Weight" }], [earth, proton])
  expect held(tab) == ["Deuteron: 1.007276 u", "Landing: 9.81 m/s²", "Weight: 9.81 m/s²"]
  expect tab.texts(css(".held small")) == [
    "Left out, since it has another mistake, in step 1.",
    "Left out, since the value of step 1 would move by more than 5%.",
  ]
  expect tab.texts(css(".held .remark button")) == ["Update 1 problem"]
  tab.click("Update 1 problem")
  tab.click("Update")
  expect statuses(tab).has("Weight: Checked")
  expect submission.parse(exported(tab)) is some(found)
    and [deuteron(), landing()].all(left => found.any(it => it.without_author() == left))
    and found.any(it => it.answers[0].printed == "637 N")

  go_to(tab, "Book's values")
  tab.click("Landing")
  tab.type("Formula of step 1", "sqrt(2 h/g)")
  go_to(tab, "Book's values")
  tab.click("Update 1 problem")
  tab.click("Update")
  expect statuses(tab).has("Landing: Checked")
  go_to(tab, "Solution")
  expect [1, 2].map(step => tab.value("Result of step {step}")) == ["2.02 s", "19.8 m/s"]
}

test "only the first reason for leaving a problem out is given" {
  givens = ["m = 10.0 kg", "g = 9.81 m/s^2", "F = 99.9 N"]
  draft = problem_of(givens[..] + ["N = F - m g = 1.80 N", "P = 2 F = 250 N", "260 N"])
  tab = open_with([draft], [earth])
  expect tab.texts(css(".held small"))
    == ["Left out, since it has other mistakes, in step 2 and the answer."]
  expect tab.count(css(".held .remark button")) == 0

  go_to(tab, "Solution")
  for field in ["Result of step 2", "Printed answer 1"] { tab.type(field, "199.8 N") }
  go_to(tab, "Book's values")
  expect tab.texts(css(".held small"))
    == ["Left out, since the value of step 1 would move by more than 5%."]
  expect tab.texts(css(".held .remark")) == ["1 problem with another value."]

  go_to(tab, "Solution")
  tab.type("Result of step 2", "250 N")
  go_to(tab, "Book's values")
  tab.click("Add a value")
  tab.type("Symbol of row 2", "m")
  tab.type("Value of row 2", "12.0 kg")
  why = "Left out, since its m is more than 1% from the book’s."
  remark = "1 problem with another value. "
    + "A gap of over 1% may be meant, so a problem that has one isn’t updated from here."
  expect tab.texts(css(".held small")) == [why, why]
  expect tab.texts(css(".held .remark")) == [remark, remark]
}

test "a problem that's left out can still be corrected with its given's button" {
  tab = open_with([lift("99.9 N", "1.80 N")], [earth])
  expect tab.count(css(".held small")) == 1 and tab.count(css(".held .remark button")) == 0
  tab.click("Lift")
  tab.click("Use 9.80 m/s², and correct 2 consequences")
  expect tab.value("Result of step 1") == "1.90 N" and statuses(tab) == ["Lift: Checked"]
}

test "an update doesn't overwrite what another tab did while it was asking" {
  first = open_with([climb(), fall()], [earth])
  wait(1s)
  second = open_tab("/", browser: "editor")
  wait_until_loaded(second)
  go_to(second, "Book's values")
  first.click("Update 2 problems")

  if each(true, false) {
    second.click("Fall")
    second.type("Title", "Drop")
    wait(2s)
    first.click("Update")
    expect first.is_visible("Updated 1 problem. 1 was left, after a change in another tab.")
    expect statuses(first) == ["Climb: Checked", "Drop: Needs correction"]
  } else {
    second.type("Value of row 1", "9.81 m/s^2")
    wait(2s)
    first.click("Update")
    expect first.is_visible("Updated 0 problems. 2 were left, after a change in another tab.")
    expect statuses(first) == ["Climb: Checked", "Fall: Checked"]
  }
}

test "a row and its problems fit a phone, and so does a held given" {
  set_time_limit(120s)
  tab = open_with([climb(), moon()], [earth, "k = 9.0e9 blorp"])
  tab.resize(360, 740)
  expect not tab.overflows_horizontally(css("html"))
  tab.click("Climb")
  expect not tab.overflows_horizontally(css("html"))
}
