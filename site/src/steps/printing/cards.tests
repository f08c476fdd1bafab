import test_tabs { css }
import ../../helpers { go_to, open_step, remove_zone }
import ../../rules/marks { Symbol }

with test_tabs

test "each gate's card shows its tab where the passes have it" {
  tab = open_step("Zones")
  remove_zone(tab, 2)
  go_to(tab, "Print")
  tab.click("Gate cards")
  expect tab.texts(css(".banner text"))
    == ["Main Gate", "Barns", "Food Court", "Stage", "Cash Office", "Night Camp"]
  stage = ".paper:nth-child(4)"
  expect tab.texts(css("{stage} .position text")) == ["It’s in spot 5, counting from the left"]
  expect tab.attribute(css("{stage} .tab path"), "d") == Symbol.bolt.path
  expect tab.attribute(css("{stage} .stop"), "x") == "614"  // The fifth spot begins 60 mm along.

  // Printing the cards doesn't count as printing any pass.
  tab.click("Print 6 sheets")
  tab.click("New and changed")
  expect tab.count(css(".uncut-pass")) == 10
}
