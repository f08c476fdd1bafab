import test_tabs { css }
import ../helpers { open_step }

with test_tabs

test "the verdicts follow the distance" {
  // The name's capitals and the symbols are about 11 mm tall, and the role's capitals are 6 mm.
  tab = open_step("Paces")
  expect tab.texts(css(".readings li")) == [
    "Name clear to 5 paces Clear",
    "Role clear to 3 paces A squint",
    "Symbols clear to 5 paces Clear",
  ]
  for _ in 0..2 { tab.click("Farther") }
  expect tab.texts(css(".pacer p")) == ["6 paces 4.5 m"]
  expect tab.texts(css(".readings b")) == ["A squint", "Too small", "A squint"]
  for _ in 0..5 { tab.click("Closer") }
  expect tab.is_disabled("Closer")
}

test "at 3 m, a 120 mm pass looks like 18 mm at arm's length" {
  width = open_step("Paces").bounding_box(css(".scene polygon")).width
  expect (width * 25.4 / 96.0 - 18.0).abs() < 0.2
}

test "the hardest name is the one that's printed smallest" {
  tab = open_step("Paces")
  tab.click("Try the hardest name to read")
  expect tab.texts(css(".close-up .name text")) == ["Henrietta", "Featherstone-Vance"]
  expect tab.texts(css(".readings li"))[0] == "Name clear to 3 paces A squint"
}

test "the enlarged pass blurs by a minute of arc, and takes the chosen light" {
  // At 3 m that's 0.87 mm, or 0.727% of the pass's width.
  tab = open_step("Paces")
  tab.click("Glare")
  expect (tab.attribute(css(".lens.in-glare > svg"), "style") else "").contains("blur(0.727")
}
