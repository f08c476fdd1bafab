// What the step does whatever is chosen. Each kind of print has its tests in printing/.
import test_tabs { css, open_tab }
import ../helpers { begin_season, chosen_job, on_sheets, open_step, pick }

with test_tabs

test "a new season only resets the choice of what to print in the window that began it" {
  (first, second) = (open_step("Print"), open_tab("/"))
  first.click("Gate cards")
  begin_season(second)
  expect chosen_job(first) == "Gate cards"
  begin_season(first)
  expect chosen_job(first) == "New and changed"
}

test "each choice has its own advice, and keeps the focus and the people who were picked" {
  tab = open_step("Print")
  tab.click("Pick people")
  pick(tab, "Bo Yi", "Exhibitor")
  for (job, advice, button) in [
    ("Gate cards", "Hang one at each gate.", "Print 7 sheets"),
    ("New refuse lists", "Give each gate its list, in place of its old one.", "Print 0 sheets"),
    ("Pick people", "Cut along the solid black line, and punch the hole.", "Print 1 sheet"),
  ] {
    tab.click(job)
    expect tab.is_focused(job) and tab.texts(css("main .primary")) == [button]
    expect tab.texts(css("main hgroup p"))
      == ["Use A4 or Letter card, at 100%. Print on one side only. {advice}"]
  }

  expect on_sheets(tab) == ["1 Bo Yi"]
}
