// The question that follows a print of passes: second tries, scrapping, and when it ends.
import test_tabs { BrowserTab, css, open_tab }
import ../../helpers {
  add_person, begin_season, chosen_job, go_to, on_sheets, open_file, open_step, pick, print_waiting,
  rename_person, report_lost, save_copy, sheets_count, snip_list, waiting,
}
import ./passes { Way, print_by, question, sleep_through_a_print, vendors_to_snip }

with test_tabs

// Second tries

test "a second try says to destroy the first, and counts as one copy" {
  tab = open_step("Print")
  tab.click("Print 3 sheets")
  expect not tab.has_text(css("main"), "earlier")
  tab.click("Print 3 sheets")
  expect tab.has_text(css("[role=status]"), "Destroy the sheets from the earlier try")
  tab.click("Yes, all good")
  go_to(tab, "Snip")
  expect tab.is_visible("Of 10 printed passes, none opens a gate that it shouldn’t.")
}

test "however she prints, she's told to destroy sheets just when there was an earlier try" {
  set_time_limit(120s)
  (first, second) = (each(Way.all), each(Way.all))
  tab = open_step("Print")
  for fresh_start in ["Everyone", "No, scrap them", "Yes, all good", "Gate cards"] {
    for button in [fresh_start, "Everyone"] { tab.click(button) }
    for earlier_tries, way in [first, second, first] {
      print_by(tab, way)
      expect tab.has_text(css("[role=status]"), "Destroy") == (earlier_tries > 0)
    }
  }
}

test "on a tablet, the two answers are side by side after a second try" {
  tab = open_step("Print")
  tab.resize(1180, 820)
  for _ in 0..2 { tab.click("Print 3 sheets") }
  (yes, no) = (tab.bounding_box("Yes, all good"), tab.bounding_box("No, scrap them"))
  expect yes.y == no.y and 0.0 < no.x - (yes.x + yes.width) < 30.0
}

fn cancel_a_print_to_mend_a_name() -> BrowserTab {
  tab = open_step("Print")
  tab.click("Print 3 sheets")
  rename_person(tab, "Bo Yi", "Bo Yee")
  go_to(tab, "Print")
  expect tab.is_visible(question)
  tab
}

fn has_no_passes_out(tab: BrowserTab) -> Bool {
  go_to(tab, "Snip")
  tab.is_visible("No passes are out yet.")
}

test "a second try after a name is mended has everyone, and the answer covers both tries" {
  tab = cancel_a_print_to_mend_a_name()
  tab.click("Print 3 sheets")
  expect tab.texts(css(".serial text")).join(" ") == "1 2 3 11 5 6 7 8 9 10"
  expect on_sheets(tab)[3] == "11 Bo Yee"
  if each(true, false) {
    tab.click("Yes, all good")
    expect waiting(tab) == ""
    expect snip_list(tab) == ["Bo Yi Collect this old pass as you hand over the new one."]
    expect tab.texts(css(".pass-number")) == ["No. 4"]
  } else {
    tab.click("No, scrap them")
    expect has_no_passes_out(tab) and sheets_count(tab, 12, 21)
  }
}

test "a second try on another size gets new numbers, and a yes records both tries" {
  tab = open_step("Print")
  tab.click("Print 3 sheets")
  go_to(tab, "Zones")
  tab.click("10 spots 150 × 85 mm")
  go_to(tab, "Print")
  tab.click("Print 5 sheets")
  expect sheets_count(tab, 11, 20)
  expect tab.has_text(css(".outcome"), "Destroy the sheets from the earlier try")
  tab.click("Yes, all good")
  go_to(tab, "Snip")
  expect tab.is_visible("Of 20 printed passes, none opens a gate that it shouldn’t.")
}

// Scrapping

test "passes that were scrapped are waiting again, even after two tries" {
  tab = open_step("Print")
  for _ in 0..2 { tab.click("Print 3 sheets") }
  tab.click("No, scrap them")
  expect tab.count(css(".uncut-pass")) == 10
}

test "a print can still be scrapped after a name is mended" {
  tab = cancel_a_print_to_mend_a_name()
  tab.click("No, scrap them")
  expect has_no_passes_out(tab) and sheets_count(tab, 11, 20)
}

test "scrapping a reprint doesn't forget the passes that are being worn" {
  tab = open_step("Print")
  print_waiting(tab)
  add_person(tab, "Ann Lee, Vendor")
  go_to(tab, "Print")
  for button in ["Everyone", "Print 3 sheets", "No, scrap them"] { tab.click(button) }
  expect vendors_to_snip(tab) == ["Priya Raman", "Gus Delacroix"]
}

test "scrapping a print doesn't forget an earlier one of somebody else" {
  tab = open_step("Print")
  tab.click("Pick people")
  pick(tab, "Priya Raman", "Vendor")
  tab.click("Print 1 sheet")
  tab.click(css(".chip-remove"))
  pick(tab, "Gus Delacroix", "Vendor")
  for button in ["Print 1 sheet", "No, scrap them"] { tab.click(button) }
  expect vendors_to_snip(tab) == ["Priya Raman"]
}

test "scrapping a print doesn't forget another tab's print of the same passes" {
  (first, second) = (open_step("Print"), open_step("Print"))
  first.click("Print 3 sheets")
  for button in ["Everyone", "Print 3 sheets", "Yes, all good"] { second.click(button) }
  first.click("No, scrap them")
  expect vendors_to_snip(first) == ["Priya Raman", "Gus Delacroix"]
}

test "a tab that slept through a print can't scrap it" {
  tab = open_step("Print")
  sleep_through_a_print(tab)
  for button in ["Print 3 sheets", "No, scrap them"] { tab.click(button) }
  expect vendors_to_snip(tab) == ["Priya Raman", "Gus Delacroix"]
}

// When the question stays, and when it ends

test "Print reopens on the choice that's in question, and scrapping spares a lost pass" {
  tab = open_step("Print")
  for button in ["Everyone", "Print 3 sheets", "Everyone"] { tab.click(button) }
  for step in ["Arrange", "Print"] { go_to(tab, step) }
  expect chosen_job(tab) == "Everyone"
  expect tab.is_visible(question) and sheets_count(tab, 1, 10)
  report_lost(tab, "8")
  go_to(tab, "Print")
  tab.click("No, scrap them")
  go_to(tab, "Snip")
  tab.type("Find a pass by name or number", "a")
  expect tab.texts(css(".finder tbody strong")) == ["8", "Gus Delacroix", "Lost"]

  // With no question left, it's back to the passes that are waiting.
  expect sheets_count(tab, 11, 20)
  expect chosen_job(tab) == "New and changed"
}

test "Print reopens on the people who were picked, as they're now named" {
  tab = open_step("Print")
  tab.click("Pick people")
  pick(tab, "Bo Yi", "Exhibitor")
  tab.click("Print 1 sheet")
  rename_person(tab, "Bo Yi", "Bo Yee")
  expect on_sheets(tab) == ["2 Bo Yee"] and tab.is_visible(question)
  expect tab.has_text(css(".chip"), "Bo Yee (Exhibitor)")
}

test "passes count as worn if she never says how they printed" {
  tab = open_step("Print")
  for button in ["Print 3 sheets", "Everyone", "Print 3 sheets", "No, scrap them"] {
    tab.click(button)
  }

  tab.reload()
  expect vendors_to_snip(tab) == ["Priya Raman", "Gus Delacroix"]
}

test "undoing a new season brings back the printed passes, but not their question" {
  tab = open_step("Print")
  tab.click("Print 3 sheets")
  expect tab.is_visible(question)
  begin_season(tab)
  tab.click("Undo")
  expect not tab.is_visible(question) and tab.is_visible("Nobody is waiting for a pass.")
  go_to(tab, "Snip")
  expect tab.is_visible("Of 10 printed passes, none opens a gate that it shouldn’t.")
}

test "scrapping can't forget another device's passes, once another window has opened its copy" {
  (laptop, first, second) = (open_tab("/", browser: "laptop"), open_step("Print"), open_tab("/"))
  print_waiting(laptop)
  first.click("Print 3 sheets")
  open_file(second, save_copy(laptop))
  second.click("Replace")
  expect not first.is_visible(question)
  expect vendors_to_snip(first) == ["Priya Raman", "Gus Delacroix"]
}

test "replacing the fair ends the question, even if the browser has no room to say so" {
  tab = open_step("Print")
  tab.click("Print 3 sheets")
  tab.set_storage_full(true)
  open_file(tab, save_copy(tab))
  tab.click("Replace")
  expect not tab.is_visible(question)
  tab.click("Everyone")
  tab.click("Print 3 sheets")
  tab.click("No, scrap them")
  expect vendors_to_snip(tab) == ["Priya Raman", "Gus Delacroix"]
}

test "a tab that slept through the opening of a copy can't scrap that copy's passes" {
  tab = open_step("Print")
  tab.click("Print 3 sheets")
  tab.store(:unsent, "edition", "1", is_heard: false)
  tab.click("No, scrap them")
  expect vendors_to_snip(tab) == ["Priya Raman", "Gus Delacroix"]
}
