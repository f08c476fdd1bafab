import test_tabs { BrowserTab, css, wait }
import ../helpers {
  gates_in_need, go_to, lists_shown, on_sheets, open_fair, open_step, print_waiting, report_lost,
  reprint, save_elsewhere, tick, withdraw,
}
import ../rules/fair { Fair, Person }
import ../rules/fixtures { printed }
import ../rules/sample { sample_fair }

with test_tabs

fn numbers_in(tab: BrowserTab, part: Str) -> List<Text> {
  tab.texts(css("{part} tbody tr > :first-child"))
}

test "a pass is reported from its entry on the Snip list, and Undo takes that back" {
  tab = open_step("Print")
  print_waiting(tab)
  reprint(tab, "Gus Delacroix", "Vendor")
  withdraw(tab, "Cash Office", "Gus Delacroix")
  go_to(tab, "Snip")
  expect tab.texts(css(".pass-number")) == ["No. 8", "No. 11"]
  tick(tab, "Report lost: Gus Delacroix, 8")
  expect tab.texts(css(".pass-number")) == ["No. 11"] and numbers_in(tab, ".lost") == ["8"]
  expect on_sheets(tab).is_empty() and gates_in_need(tab) == "Main Gate, Food Court, Cash Office."
  tab.click("Undo")
  expect gates_in_need(tab) == "" and tab.texts(css(".pass-number")) == ["No. 8", "No. 11"]
}

test "any recorded pass is found by its name or its number" {
  var fair = printed(sample_fair())
  fair.note_printed(Pass { ..fair.passes()[5], number: 1006, mismatch: :no_such_person })
  tab = open_fair(fair, "Snip")
  for (search, found) in [
    ("quinones ", "6 1006"), ("1", "1 10 1006"), ("1006", "1006"), ("11", ""),
  ] {
    tab.type("Find a pass by name or number", search)
    expect numbers_in(tab, ".finder").join(" ") == found
  }

  expect tab.is_visible("No recorded pass has that name or number.")
}

test "there's no all-clear until a lost pass is handed in, and she's then told to destroy it" {
  tab = open_fair(printed(sample_fair()), "Snip")
  report_lost(tab, "8")
  expect tab.is_visible("Nothing to snip") and not tab.has_text(css("main"), "none opens")
  tick(tab, "Handed in: Gus Delacroix, 8")
  expect tab.has_text(css("#destroy"), "Destroy the pass that was handed in: Gus Delacroix, 8.")
  expect tab.is_focused(css("#destroy"))
  expect tab.is_visible("Of 9 printed passes, none opens a gate that it shouldn’t.")
  for lost in [1, 0] {
    tab.click("Undo")
    expect numbers_in(tab, ".lost").size == lost and tab.count(css("#destroy")) == 0
  }
}

test "a double tap hands in one pass" {
  tab = open_fair(printed(sample_fair()), "Snip")
  for number in ["8", "7"] { report_lost(tab, number) }
  tab.double_click("Handed in: Priya Raman, 7")
  wait(1s)
  expect numbers_in(tab, ".lost") == ["8"]
}

test "the lost passes can be searched once there are more than eight" {
  tab = open_step("Print")
  print_waiting(tab)
  for number in 2..=9 { report_lost(tab, "{number}") }
  search = "Search the lost passes"
  expect numbers_in(tab, ".lost").size == 8 and not tab.is_visible(search)
  report_lost(tab, "10")
  expect tab.is_visible(search)
  tab.type(search, "gus")
  expect numbers_in(tab, ".lost") == ["8"]
  tab.type(search, "zed")
  expect tab.has_text(css(".lost"), "None has that name or number.")
}

test "a tab that slept through a report can't collect that pass off the record" {
  var fair = printed(sample_fair())
  paper = copy fair.worn[7]
  fair.remove_person(paper.wearer)
  tab = open_fair(fair, "Snip")
  fair.note_lost(paper)
  save_elsewhere(tab, fair, is_heard: false)
  tick(tab, "Collected: Gus Delacroix, 8")
  expect numbers_in(tab, ".lost") == ["8"]
}

test "the lost passes fit the screen with the longest names, and their buttons are big" {
  var fair = sample_fair()
  role = fair.add_role("M".repeat(32))
  fair.add_person(Person { name: "W".repeat(70), role })
  tab = open_fair(printed(fair), "Snip")
  for number in ["3", "11"] { report_lost(tab, number) }
  tab.type("Find a pass by name or number", "1")
  for width in [390, 768, 1180] {
    tab.resize(width, 820)
    expect not tab.overflows_horizontally(css("html"))
    for button in tab.bounding_boxes(css("td button")) {
      expect button.height >= 56.0 and button.x + button.width <= F64(width)
    }
  }
}

// This is the sample as it was saved before passes had numbers, with everyone's printed twice.
const before_numbers: Str = embed "../rules/before_numbers.json"

test "older passes stay good, and are reported together on one line" {
  tab = open_step("Print")
  tab.store(:unsent, "fair", before_numbers)
  expect tab.is_visible("Nobody is waiting for a pass.")
  report_lost(tab, "gus")
  expect numbers_in(tab, ".lost") == ["No number", "No number"]
  expect on_sheets(tab) == ["1 Gus Delacroix"]

  // The line stays until both have been handed in.
  line = "No number, Gus Delacroix, Vendor"
  for _ in 0..2 {
    expect lists_shown(tab, "New refuse lists")
      == ["Main Gate, {line}", "Food Court, {line}", "Cash Office, {line}"]
    tick(tab, css(".lost tbody tr:first-child button"))
  }

  expect gates_in_need(tab) == ""
}
