import test_tabs { css, wait }
import ../helpers { go_to, open_step, print_waiting, tab_words }

with test_tabs

test "a withdrawn zone is listed until it's snipped, and a double tap ticks off one pass" {
  tab = open_step("Snip")
  expect tab.is_visible("No passes are out yet.")
  print_waiting(tab)
  go_to(tab, "Roles")
  tab.click("Vendor in Cash Office")
  expect tab.texts(css(".count")) == ["2"]
  go_to(tab, "Snip")
  expect tab.texts(css("article hgroup"))
    == ["Priya Raman Snip off Cash Office.", "Gus Delacroix Snip off Cash Office."]
  expect tab_words(tab, "article:first-of-type .loose") == "Cash Office"
  tab.double_click("Snipped: Priya Raman, 7")
  wait(2s)
  expect tab.texts(css("article h3")) == ["Gus Delacroix"]

  // Scissors can't put a tab back, so only Priya needs a new pass.
  go_to(tab, "Roles")
  tab.click("Vendor in Cash Office")
  go_to(tab, "Print")
  expect tab.texts(css(".name text")) == ["Priya Raman"]
}

test "the pass of someone who has left is collected" {
  tab = open_step("Print")
  print_waiting(tab)
  go_to(tab, "People")
  tab.click("Edit Bo Yi")
  tab.click("Remove")
  tab.reload()
  go_to(tab, "Snip")
  tab.click("Collected: Bo Yi, 4")
  wait(1s)
  expect tab.is_visible("Of 9 printed passes, none opens a gate that it shouldn’t.")
}

test "in a long round, a pass is found by its wearer's name" {
  tab = open_step("Print")
  print_waiting(tab)
  go_to(tab, "Roles")
  for role in ["Judge", "Exhibitor", "Vendor", "Performer"] { tab.click("{role} in Main Gate") }
  go_to(tab, "Snip")
  expect tab.is_visible("Showing 8 of 9.")
  tab.type("Find a name", "kofi")
  expect tab.texts(css("article hgroup")) == ["Kofi Brennan Snip off Main Gate."]
}

test "a quick Undo takes back the tick, and not the withdrawal" {
  tab = open_step("Print")
  print_waiting(tab)
  go_to(tab, "Roles")
  tab.click("Vendor in Cash Office")
  go_to(tab, "Snip")
  for button in ["Snipped: Priya Raman, 7", "Undo"] { tab.click(button) }
  wait(1s)
  expect tab.texts(css("article h3")) == ["Priya Raman", "Gus Delacroix"]
}
