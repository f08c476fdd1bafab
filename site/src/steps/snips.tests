import test_tabs { css, wait }
import ../helpers {
  cards_in_doubt, gates_in_need, go_to, lists_shown, name_zone, open_fair, open_step,
  print_new_lists, print_waiting, remove_person, remove_zone, report_lost, snip_list, spot_tile,
  tab_words, tick, waiting, withdraw,
}
import ../rules/fixtures { printed, vendor }
import ../rules/sample { sample_fair }

with test_tabs

test "a withdrawn zone is listed until it's snipped, and a double tap ticks off one pass" {
  tab = open_step("Snip")
  expect tab.is_visible("No passes are out yet.")
  print_waiting(tab)
  go_to(tab, "Roles")
  tab.click("Vendor in Cash Office")
  expect tab.texts(css(".count")) == ["2"]
  go_to(tab, "Snip")
  expect tab.texts(css("article hgroup"))
    == ["Priya Raman Snip off Cash Office.", "Gus Delacroix Snip off Cash Office."]
  expect tab_words(tab, "article:first-of-type .loose") == "Cash Office"
  tab.double_click("Snipped: Priya Raman, 7")
  wait(2s)
  expect tab.texts(css("article h3")) == ["Gus Delacroix"]

  // Scissors can't put a tab back, so only Priya needs a new pass.
  go_to(tab, "Roles")
  tab.click("Vendor in Cash Office")
  go_to(tab, "Print")
  expect tab.texts(css(".name text")) == ["Priya Raman"]
}

test "a ticked pass stays on the list for as long as all of the buttons rest" {
  var fair = printed(sample_fair())
  fair.set_admitted(5, vendor, false)
  tab = open_fair(fair, "Snip")
  tab.click("Snipped: Priya Raman, 7")
  wait(600ms)
  expect tab.texts(css(".finishing h3")) == ["Priya Raman"]
  expect tab.count(css("article button:disabled")) == 4
  wait(200ms)
  expect tab.texts(css("article h3")) == ["Gus Delacroix"]
  expect tab.count(css("article button:disabled")) == 0
}

test "the pass of someone who has left is collected" {
  tab = open_step("Print")
  print_waiting(tab)
  remove_person(tab, "Bo Yi")
  tab.reload()
  tick(tab, "Collected: Bo Yi, 4")
  expect tab.is_visible("Of 9 printed passes, none opens a gate that it shouldn’t.")
}

test "in a long round, a pass is found by its wearer's name" {
  tab = open_step("Print")
  print_waiting(tab)
  go_to(tab, "Roles")
  for role in ["Judge", "Exhibitor", "Vendor", "Performer"] { tab.click("{role} in Main Gate") }
  go_to(tab, "Snip")
  expect tab.is_visible("Showing 8 of 9.")
  tab.type("Find a name", "kofi")
  expect tab.texts(css("article hgroup")) == ["Kofi Brennan Snip off Main Gate."]
}

test "a quick Undo takes back the tick, and not the withdrawal" {
  tab = open_step("Print")
  print_waiting(tab)
  go_to(tab, "Roles")
  tab.click("Vendor in Cash Office")
  go_to(tab, "Snip")
  for button in ["Snipped: Priya Raman, 7", "Undo"] { tab.click(button) }
  wait(1s)
  expect tab.texts(css("article h3")) == ["Priya Raman", "Gus Delacroix"]
}

test "a zone that comes back in another spot still has its worn tabs snipped and refused" {
  set_time_limit(120s)
  tab = open_step("Print")
  print_waiting(tab)
  withdraw(tab, "Cash Office", "Priya Raman")
  report_lost(tab, "8")
  print_new_lists(tab)
  remove_zone(tab, 6)
  expect snip_list(tab).is_empty() and cards_in_doubt(tab).is_empty()

  name_zone(tab, 8, "Cash Office")
  priya = "Priya Raman Snip off Cash Office."
  expect snip_list(tab) == ["June Abernathy Snip off Cash Office.", priya]
  expect tab.texts(css(".pass-number")) == ["No. 3", "No. 7"]
  expect gates_in_need(tab) == "Cash Office."
  expect lists_shown(tab, "New refuse lists") == ["Cash Office, 8, Gus Delacroix, Vendor"]
  expect cards_in_doubt(tab) == [
    "Cash Office is in spot 8, but a pass has its tab in spot 6. Replace its gate card if it shows the old spot.",
  ]

  go_to(tab, "Roles")
  tab.click("Fair Board in Cash Office")
  expect snip_list(tab) == [priya] and waiting(tab) == "June Abernathy, Gus Delacroix"
  print_waiting(tab)
  expect snip_list(tab)
    == ["June Abernathy Collect this old pass as you hand over the new one.", priya]
  for button in [
    "Collected: June Abernathy, 3",
    "Snipped: Priya Raman, 7",
    "Handed in: Gus Delacroix, 8",
  ] {
    expect cards_in_doubt(tab).size == 1
    tick(tab, button)
  }

  expect cards_in_doubt(tab).is_empty()
}

test "a zone's tabs count from each of its old spots, until it's given another name" {
  set_time_limit(120s)
  tab = open_step("Zones")
  tab.click("10 spots 150 × 85 mm")
  print_waiting(tab)
  remove_zone(tab, 6)
  name_zone(tab, 8, "Cash Office")
  go_to(tab, "Roles")
  tab.click("Vendor in Cash Office")
  print_waiting(tab)
  remove_zone(tab, 8)
  name_zone(tab, 9, "CASH OFFICE")
  expect snip_list(tab)
    == ["June Abernathy", "Priya Raman", "Gus Delacroix", "Priya Raman", "Gus Delacroix"].map(
      name => "{name} Snip off Cash Office."
    )
  expect tab.texts(css(".pass-number")) == ["No. 3", "No. 7", "No. 8", "No. 11", "No. 12"]
  expect cards_in_doubt(tab) == [
    "CASH OFFICE is in spot 9, but a pass has its tab in spot 6 or spot 8. Replace its gate card if it shows the old spot.",
  ]

  name_zone(tab, 9, "CashOffice")
  expect cards_in_doubt(tab).is_empty() and tab.is_visible("Nothing to snip")
}

test "a printed zone's dialog says that removing it forgets its withdrawals" {
  tab = open_step("Zones")
  for is_printed in [false, true] {
    if is_printed { print_waiting(tab) }
    go_to(tab, "Zones")
    tab.click(spot_tile(6))
    expect tab.has_text(css("dialog"), "Removing it forgets its withdrawals") == is_printed
    tab.click("Cancel")
  }
}
