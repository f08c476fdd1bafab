// Whose passes are printed, how they're numbered, and what a print puts on the record.
// question.tests and question_model.tests share the helpers that come first.
import test_tabs { BrowserTab, css, wait }
import ../../helpers {
  add_person, begin_season, go_to, load_sample, on_sheets, open_fair, open_step, print_waiting,
  remove_zone, reprint, save_elsewhere, sheets_count, spot_tile,
}
import ../../rules/fair { Person }
import ../../rules/fixtures { judge, printed, printed_unnumbered }
import ../../rules/sample { sample_fair }

with test_tabs

pub const question = "Did they print, with the bar 127 mm (5 in) long?"

pub type Way = button | browser_menu

pub fn print_by(tab: BrowserTab, way: Way) {
  if way is :button { return tab.click("Print 3 sheets") }
  wait(3s)  // It takes her a moment to get to the menu.
  for is_printing in [true, false] { tab.set_printing(is_printing) }
}

// Closes Cash Office to the two vendors, and gives the names on the passes that come up to be
// snipped.
pub fn vendors_to_snip(tab: BrowserTab) -> List<Text> {
  go_to(tab, "Roles")
  tab.click("Vendor in Cash Office")
  go_to(tab, "Snip")
  tab.texts(css("article h3"))
}

pub fn sleep_through_a_print(tab: BrowserTab) {
  elsewhere = printed_unnumbered(sample_fair())
  save_elsewhere(tab, elsewhere, is_heard: false)
}

test "after a print, only the passes that change are waiting" {
  tab = open_step("Print")
  print_waiting(tab)
  expect tab.is_visible("Nobody is waiting for a pass.") and tab.is_disabled("Print 0 sheets")
  go_to(tab, "Roles")
  tab.click("Vendor in Stage")
  add_person(tab, "Ann Lee, Vet")
  go_to(tab, "Print")
  expect tab.texts(css(".name text")) == ["Priya Raman", "Gus Delacroix", "Ann Lee"]
  expect tab.is_visible("1 pass opens no gate at all. Check the roles in step 2.")
}

test "a torn pass can be printed again by itself" {
  tab = open_step("Print")
  print_waiting(tab)
  tab.click("Pick people")
  tab.type("Whose passes", "quinones")
  tab.click("Tomás Quiñones (Exhibitor)")
  expect tab.texts(css(".name text")) == ["Tomás Quiñones"] and tab.is_enabled("Print 1 sheet")
}

test "a pass that was printed again has both of its copies snipped" {
  tab = open_step("Print")
  print_waiting(tab)
  reprint(tab, "Gus Delacroix", "Vendor")
  expect vendors_to_snip(tab) == ["Priya Raman", "Gus Delacroix", "Gus Delacroix"]
  expect tab.texts(css("article .pass-number")) == ["No. 7", "No. 8", "No. 11"]
}

test "the copies of an unnumbered pass share one entry on the Snip list" {
  var fair = sample_fair()
  fair.note_batch(fair.passes() + [fair.passes()[7]])
  tab = open_fair(fair, "Print")
  expect vendors_to_snip(tab) == ["Priya Raman", "Gus Delacroix"]
  expect tab.texts(css("article hgroup")) == [
    "Priya Raman Snip off Cash Office.",
    "Gus Delacroix Snip off Cash Office. 2 copies were printed, so find them all.",
  ]
}

test "numbers count from 1, and only a second try or a fresh start uses one again" {
  tab = open_step("Print")
  shown = on_sheets(tab)
  expect [0, 3, 6, 7, 9].map(i => shown[i])
    == ["1 Marisol Okafor", "4 Bo Yi", "7 Priya Raman", "8 Gus Delacroix", "10 Kofi Brennan"]
  for _ in 0..2 { tab.click("Print 3 sheets") }
  expect sheets_count(tab, 1, 10)
  tab.click("No, scrap them")
  expect sheets_count(tab, 11, 20)
  print_waiting(tab)
  begin_season(tab)
  tab.reload()
  expect sheets_count(tab, 21, 30)
  load_sample(tab)
  expect sheets_count(tab, 1, 10)
}

test "a tab that slept through a print doesn't print its numbers again" {
  tab = open_step("Print")
  var elsewhere = printed(sample_fair())
  elsewhere.add_person(Person { name: "Ann Lee", role: judge })
  save_elsewhere(tab, elsewhere, is_heard: false)
  print_by(tab, each(Way.all))
  expect sheets_count(tab, 11, 21)
  tab.click("Yes, all good")
  go_to(tab, "Snip")
  expect tab.is_visible("Of 21 printed passes, none opens a gate that it shouldn’t.")
}

test "a print from the browser's menu can't be undone, and its spots are never reused" {
  tab = open_step("Roles")
  tab.click("Vendor in Stage")
  go_to(tab, "Print")
  tab.set_printing(true)
  tab.set_printing(false)
  expect tab.is_disabled("Undo")
  remove_zone(tab, 3)
  expect tab.texts(spot_tile(3)) == ["3 Retired Barns tabs may still be worn"]
  expect tab.is_disabled(spot_tile(3))
}

test "Redo can't bring back a fair from before a print" {
  tab = open_step("Roles")
  for button in ["Vendor in Stage", "Undo"] { tab.click(button) }
  expect tab.is_enabled("Redo")
  print_waiting(tab)
  expect tab.is_disabled("Redo")
}

test "a tab that slept through a print can't undo its way back past it" {
  tab = open_step("Roles")
  tab.click("Vendor in Stage")
  sleep_through_a_print(tab)
  tab.click("Undo")
  expect vendors_to_snip(tab) == ["Priya Raman", "Gus Delacroix"]
}
