import test_tabs { css }
import ../../helpers {
  chosen_job, gates_in_need, go_to, lists_shown, on_sheets, open_fair, open_step, print_waiting,
  remove_person, report_lost, save_elsewhere, tick, withdraw,
}
import ../../rules/fixtures { printed }
import ../../rules/sample { sample_fair }

with test_tabs

const gus = "8, Gus Delacroix, Vendor"
const vendor_gates = "Main Gate, Food Court, Cash Office."

test "a gate needs a list until she confirms that one printed with just its entries" {
  set_time_limit(120s)
  tab = open_step("Print")
  print_waiting(tab)
  report_lost(tab, "8")
  expect on_sheets(tab) == ["11 Gus Delacroix"]
  print_waiting(tab)
  for answer in ["", "No, scrap them", "Yes, all good"] {
    expect gates_in_need(tab) == vendor_gates
    expect lists_shown(tab, "New refuse lists")
      == ["Main Gate, {gus}", "Food Court, {gus}", "Cash Office, {gus}"]
    tab.click("Print 3 sheets")
    if answer.is_empty() { tab.reload() } else { tab.click(answer) }
  }

  tab.reload()
  expect gates_in_need(tab) == ""
  report_lost(tab, "4")
  bo = "4, Bo Yi, Exhibitor"
  expect gates_in_need(tab) == "Main Gate, Show Ring, Barns, Night Camp."
  expect lists_shown(tab, "New refuse lists")
    == ["Main Gate, {bo}, {gus}", "Show Ring, {bo}", "Barns, {bo}", "Night Camp, {bo}"]
  for button in ["Print 4 sheets", "Yes, all good"] { tab.click(button) }
  expect tab.is_disabled("Undo")
  tick(tab, "Handed in: Gus Delacroix, 8")
  expect gates_in_need(tab) == vendor_gates
  expect lists_shown(tab, "New refuse lists") == ["Main Gate, {bo}", "Food Court", "Cash Office"]
  tab.click("New and changed")
  expect on_sheets(tab) == ["12 Bo Yi"]
}

test "the lists go by the tabs as they were printed and since snipped" {
  set_time_limit(120s)
  tab = open_step("Print")
  print_waiting(tab)
  for name in ["Priya Raman", "Gus Delacroix"] { withdraw(tab, "Cash Office", name) }
  tick(tab, "Snipped: Priya Raman, 7")
  go_to(tab, "Roles")
  tab.click("Vendor in Stage")
  for number in ["7", "8"] { report_lost(tab, number) }
  remove_person(tab, "Gus Delacroix")
  expect gates_in_need(tab) == vendor_gates and tab.is_visible("Nothing to snip")
  expect on_sheets(tab) == ["11 Priya Raman"]
  both = "7, Priya Raman, Vendor, {gus}"
  expect lists_shown(tab, "All refuse lists") == [
    "Main Gate, {both}",
    "Show Ring",
    "Barns",
    "Food Court, {both}",
    "Stage",
    "Cash Office, {gus}",
    "Night Camp",
  ]
}

test "a yes only covers what was on the lists when they printed" {
  tab = open_fair(printed(sample_fair()), "Snip")
  report_lost(tab, "8")
  go_to(tab, "Print")
  for button in ["New refuse lists", "Print 3 sheets"] { tab.click(button) }
  if each(true, false) { tab.click("Undo") } else { report_lost(open_step("Snip"), "7") }
  tab.click("Yes, all good")
  expect gates_in_need(tab) == vendor_gates
}

test "the question about lists ends when she leaves Print, and their gates still need them" {
  tab = open_step("Print")
  print_waiting(tab)
  report_lost(tab, "8")
  go_to(tab, "Print")
  for button in ["New refuse lists", "Print 3 sheets"] { tab.click(button) }
  expect tab.texts(css(".outcome strong")) == ["Did every page of the lists print?"]
  for step in ["Snip", "Print"] { go_to(tab, step) }
  expect chosen_job(tab) == "New and changed" and tab.count(css(".outcome")) == 0
  expect gates_in_need(tab) == vendor_gates
}

test "the question about lists ends with another choice, but not with a tap on the same one" {
  tab = open_fair(printed(sample_fair()), "Print")
  for button in ["All refuse lists", "Print 7 sheets", "All refuse lists"] { tab.click(button) }
  expect tab.is_visible("Did every page of the lists print?")
  for button in [each("New refuse lists", "Gate cards"), "All refuse lists"] { tab.click(button) }
  expect tab.count(css(".outcome")) == 0
}

test "a tab that slept through a report prints it, even from the browser's menu" {
  var fair = printed(sample_fair())
  tab = open_fair(fair, "Print")
  tab.click("All refuse lists")
  fair.note_lost(copy fair.worn[7])
  save_elsewhere(tab, fair, is_heard: false)
  for is_printing in [true, false] { tab.set_printing(is_printing) }
  expect tab.count(css(".refusal")) == 3
  tab.click("Yes, all good")
  expect gates_in_need(tab) == ""
}
