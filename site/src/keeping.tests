import test_tabs { BrowserTab, css, open_tab, role, wait }
import ./helpers {
  add_person, begin_season, cards_in_doubt, gates_in_need, go_to, has_saved, lists_shown,
  load_sample, name_zone, on_sheets, open_file, paste_people, previewed, print_new_lists,
  print_waiting, remove_person, remove_zone, report_lost, save_copy, save_elsewhere, sheets_count,
  snip_list, spot_tile, tick, waiting, withdraw,
}
import ./rules/fixtures { printed_unnumbered }

with test_tabs

// Prints everyone's pass, with the judges' Pie Tent tab in what was Cash Office's spot.
fn print_with_pie_tent(tab: BrowserTab) {
  remove_zone(tab, 6)
  name_zone(tab, 6, "Pie Tent")
  go_to(tab, "Roles")
  tab.click("Judge in Pie Tent")
  print_waiting(tab)
}

test "after an old copy is opened, a tab in another zone's spot is collected" {
  tab = open_tab("/")
  saved = save_copy(tab)
  print_with_pie_tent(tab)
  open_file(tab, saved)
  expect tab.has_text(css("dialog.confirm"), "It doesn’t know of 10 printed passes.")
  expect tab.texts(css("dialog.confirm .primary")) == ["Keep them"]
  tab.click("Keep them")
  advice =
    "Collect this pass. The copy that you opened had Cash Office in the spot of its Pie Tent tab."
  for is_given_to_judges in [false, true] {
    if is_given_to_judges {
      go_to(tab, "Roles")
      tab.click("Judge in Cash Office")
    }

    expect snip_list(tab) == ["Marisol Okafor {advice}", "Walt Lindqvist {advice}"]
    expect waiting(tab)
      == "Marisol Okafor, Walt Lindqvist, June Abernathy, Priya Raman, Gus Delacroix"
  }
}

test "after a copy from before a move is opened, a moved tab still counts at its own zone's gate" {
  set_time_limit(120s)
  tab = open_tab("/")
  for number in [2, 5] { remove_zone(tab, number) }
  saved = save_copy(tab)
  tab.click("5 spots 75 × 85 mm")
  print_waiting(tab)
  report_lost(tab, "8")
  print_new_lists(tab)
  open_file(tab, saved)
  tab.click("Keep them")
  withdraw(tab, "Cash Office", "Priya Raman")
  expect snip_list(tab) == ["Priya Raman Snip off Cash Office."]
  expect tab.texts(css(".pass-number")) == ["No. 7"]
  expect tab.attribute(css(".loose .tab > rect:nth-child(2)"), "x") == "150"  // That's spot 2.
  gus = "8, Gus Delacroix, Vendor"
  expect lists_shown(tab, "New refuse lists")
    == ["Main Gate, {gus}", "Food Court, {gus}", "Cash Office, {gus}"]
  advice = "Replace its gate card if it shows the old spot."
  expect cards_in_doubt(tab) == [
    "Cash Office is in spot 6, but a pass has its tab in spot 2. {advice}",
    "Night Camp is in spot 7, but a pass has its tab in spot 5. {advice}",
  ]
}

test "she can cancel opening an old copy, or forget the passes that it doesn't know of" {
  tab = open_tab("/")
  saved = save_copy(tab)
  print_with_pie_tent(tab)
  before = tab.stored(:unsent, "fair")
  open_file(tab, saved)
  if each(true, false) { tab.click("Cancel") } else { tab.press("escape") }
  tab.click("Close")
  expect tab.stored(:unsent, "fair") == before
  open_file(tab, saved)
  expect tab.has_text(css("dialog.confirm"), "snipped or collected on the other device")
  tab.click("Forget them")
  go_to(tab, "Zones")
  expect tab.texts(spot_tile(6)) == ["6 Cash Office 3 people"]
  expect snip_list(tab).is_empty() and tab.is_visible("No passes are out yet.")
}

test "the pass of someone who isn't in the copy is to collect, until a tick or a new season" {
  tab = open_tab("/")
  saved = save_copy(tab)
  add_person(tab, "Ada Finch, Judge")
  print_waiting(tab)
  open_file(tab, saved)
  expect tab.has_text(css("dialog.confirm"), "It doesn’t know of 11 printed passes.")
  tab.click("Keep them")
  chore =
    "Ada Finch Collect this pass. The copy that you opened didn’t have this person under this name."
  expect waiting(tab) == "" and snip_list(tab) == [chore]
  add_person(tab, "Ben Ott, Judge")
  tab.reload()
  expect waiting(tab) == "Ben Ott" and snip_list(tab) == [chore]
  if each(true, false) {
    tick(tab, "Collected: Ada Finch, 11")
    expect tab.is_visible("Of 10 printed passes, none opens a gate that it shouldn’t.")
  } else {
    begin_season(tab)
    expect tab.is_visible("No passes are out yet.")
  }
}

test "a kept pass is snipped as usual, and opening the copy again doesn't double it" {
  tab = open_tab("/")
  withdraw(tab, "Cash Office", "Gus Delacroix")
  saved = save_copy(tab)
  withdraw(tab, "Cash Office", "Gus Delacroix")
  print_waiting(tab)
  for _ in 0..2 {
    open_file(tab, saved)
    tab.click("Keep them")
  }

  expect snip_list(tab) == ["Gus Delacroix Snip off Cash Office."]
  tick(tab, "Snipped: Gus Delacroix, 8")
  expect tab.is_visible("Of 10 printed passes, none opens a gate that it shouldn’t.")
}

test "starting afresh warns of the printed passes, and then forgets them" {
  tab = open_tab("/")
  print_waiting(tab)
  ask_to(tab, each(Wipe.emptied, Wipe.sample_loaded))
  expect tab.has_text(css("dialog.confirm"), "Collect the 10 printed passes")
  tab.click("Replace")
  expect snip_list(tab).is_empty() and tab.is_visible("No passes are out yet.")
}

test "an old copy can't free a spot that has been printed since" {
  tab = open_tab("/")
  saved = save_copy(tab)
  name_zone(tab, 8, "Pie Tent")
  go_to(tab, "Roles")
  tab.click("Judge in Pie Tent")
  print_waiting(tab)
  open_file(tab, saved)
  expect tab.has_text(css("dialog.confirm"), "It doesn’t know of 10 printed passes.")
  tab.click(each("Keep them", "Forget them"))
  go_to(tab, "Zones")
  expect tab.texts(spot_tile(8)) == ["8 Retired Pie Tent tabs may still be worn"]
}

test "opening an old copy warns of the reprints that it doesn't know of" {
  tab = open_tab("/")
  print_waiting(tab)
  saved = save_copy(tab)
  for button in ["Everyone", "Print 3 sheets"] { tab.click(button) }
  open_file(tab, saved)
  expect tab.has_text(css("dialog.confirm"), "It doesn’t know of 10 printed passes.")
}

test "numbers go on from the higher side when a copy is opened, even if that's undone" {
  (tablet, laptop) = (open_tab("/"), open_tab("/", browser: "laptop"))
  print_waiting(tablet)
  open_file(tablet, save_copy(laptop))
  for button in [each("Keep them", "Forget them"), "Everyone"] { tablet.click(button) }
  expect sheets_count(tablet, 11, 20)
  open_file(laptop, save_copy(tablet))
  for button in ["Replace", "Undo", "Redo"] {
    laptop.click(button)
    go_to(laptop, "Print")
    laptop.click("Everyone")
    expect sheets_count(laptop, 11, 20)
  }
}

test "undoing a fresh start goes on from the old fair's numbers" {
  tab = open_tab("/")
  print_waiting(tab)
  load_sample(tab)
  for button in ["Undo", "Everyone"] { tab.click(button) }
  expect sheets_count(tab, 11, 20)
  tab.click("Redo")
  expect sheets_count(tab, 1, 10)
}

test "a lost pass outlasts forgetting the others, until a new season" {
  set_time_limit(120s)
  tab = open_tab("/")
  saved = save_copy(tab)
  print_waiting(tab)
  report_lost(tab, "8")
  open_file(tab, saved)
  expect tab.has_text(css("dialog.confirm"), "It doesn’t know of 9 printed passes.")
  tab.click("Forget them")
  expect gates_in_need(tab) == "Main Gate, Food Court, Cash Office." and sheets_count(tab, 11, 20)
  expect lists_shown(tab, "All refuse lists")
      .count(page => page.ends_with(", 8, Gus Delacroix, Vendor"))
    == 3
  ask_to(tab, :new_season)
  expect tab.has_text(css("dialog.confirm"), " 1 pass is lost")
  tab.click("Yes, forget them")
  expect gates_in_need(tab) == "" and tab.is_visible("No passes are out yet.")
}

test "opening a copy keeps the snip and the report that came after it" {
  set_time_limit(120s)
  tab = open_tab("/")
  print_waiting(tab)
  withdraw(tab, "Cash Office", "Priya Raman")
  saved = save_copy(tab)
  tick(tab, "Snipped: Priya Raman, 7")
  report_lost(tab, "8")
  open_file(tab, saved)
  expect not tab.has_text(css("dialog.confirm"), "pass")
  tab.click("Replace")
  expect snip_list(tab).is_empty() and tab.is_visible("Handed in: Gus Delacroix, 8")
  expect on_sheets(tab) == ["11 Gus Delacroix"]
}

test "starting afresh says how many passes are lost, and doesn't ask her to collect those" {
  set_time_limit(120s)
  tab = open_tab("/")
  print_waiting(tab)
  for number in ["7", "8"] { report_lost(tab, number) }
  ask_to(tab, each(Wipe.emptied, Wipe.sample_loaded))
  for words in ["Collect the 8 printed passes", " 2 passes are lost"] {
    expect tab.has_text(css("dialog.confirm"), words)
  }

  tab.click("Replace")
  expect gates_in_need(tab) == "" and tab.is_visible("No passes are out yet.")
}

test "a file that isn't a fair changes nothing" {
  tab = open_tab("/")
  open_file(tab, each("", "\{}", "Ann, Judge"))
  expect tab.is_visible("That file isn’t a saved fair.")
  tab.click("Close")
  expect tab.is_disabled("Undo")
}

test "a new season frees the retired spots, and everyone needs a pass" {
  tab = open_tab("/")
  print_waiting(tab)
  remove_zone(tab, 1)
  begin_season(tab)
  expect tab.is_enabled(spot_tile(1))
  go_to(tab, "Print")
  expect tab.count(css(".uncut-pass")) == 10
}

test "nothing forgets the worn passes if she cancels" {
  tab = open_tab("/")
  saved = save_copy(tab)
  print_waiting(tab)
  open_file(tab, saved)
  tab.click("Cancel")
  for button in ["Start an empty fair", "Load the sample", "Begin a new season"] {
    tab.click(button)
    tab.click("Cancel")
  }

  tab.click("Close")
  go_to(tab, "Snip")
  expect tab.is_visible("Of 10 printed passes, none opens a gate that it shouldn’t.")
}

test "a yes doesn't cover the passes that another tab printed while she was being asked" {
  (first, second) = (open_tab("/"), open_tab("/"))
  open_file(first, save_copy(first))
  name_zone(second, 8, "Pie Tent")
  go_to(second, "Roles")
  second.click("Judge in Pie Tent")
  print_waiting(second)
  first.click("Replace")
  expect first.has_text(css("dialog.confirm"), "It doesn’t know of 10 printed passes.")
  first.click("Forget them")
  expect first.texts(spot_tile(8)) == ["8 Retired Pie Tent tabs may still be worn"]
}

type Wipe = copy_opened | emptied | sample_loaded | new_season

fn ask_to(tab: BrowserTab, wipe: Wipe) {
  button = match wipe {
    :copy_opened => return open_file(tab, json.encode(Fair()))
    :emptied => "Start an empty fair"
    :sample_loaded => "Load the sample"
    :new_season => "Begin a new season"
  }

  tab.click("Fair")
  tab.click(button)
}

test "a yes only ever wipes the fair that she was asked about" {
  set_time_limit(120s)
  (wipe, is_heard) = (each(Wipe.all), each(true, false))
  var elsewhere = sample_fair()
  if each(true, false) {
    elsewhere = printed_unnumbered(elsewhere)
  } else {
    elsewhere.remove_zone(0)
  }

  tab = open_tab("/")
  ask_to(tab, wipe)
  save_elsewhere(tab, elsewhere, is_heard: is_heard)
  tab.click(css("dialog.confirm .danger"))
  expect has_saved(tab, elsewhere)
  expect tab.has_text(css("dialog.confirm"), "Another window has just changed this fair.")
  tab.click(css("dialog.confirm .danger, dialog.confirm .remove"))
  expect tab.count(css("dialog")) == 0
}

test "a print that failed here can't scrap the passes in a copy from another device" {
  (tablet, laptop) = (open_tab("/"), open_tab("/", browser: "laptop"))
  go_to(tablet, "Print")
  tablet.click("Print 3 sheets")
  expect tablet.is_visible("No, scrap them")
  print_waiting(laptop)
  open_file(tablet, save_copy(laptop))
  tablet.click("Replace")
  expect not tablet.is_visible("No, scrap them")
}

test "a copy takes the worn passes, the withdrawals and the retired spots to another device" {
  tab = open_tab("/")
  print_waiting(tab)
  remove_zone(tab, 3)
  withdraw(tab, "Cash Office", "Gus Delacroix")
  phone = open_tab("/", browser: "phone")
  open_file(phone, save_copy(tab))
  phone.click("Replace")
  expect phone.texts(spot_tile(3)) == ["3 Retired Barns tabs may still be worn"]
  go_to(phone, "Snip")
  expect phone.texts(css("article hgroup")) == ["Gus Delacroix Snip off Cash Office."]
}

test "a copy takes the lost passes to another device, where their gates need new lists" {
  set_time_limit(120s)
  (tab, phone) = (open_tab("/"), open_tab("/", browser: "phone"))
  print_waiting(tab)
  report_lost(tab, "8")
  go_to(tab, "Print")
  for button in ["All refuse lists", "Print 7 sheets", "Yes, all good"] { tab.click(button) }
  open_file(phone, save_copy(tab))
  phone.click("Replace")
  phone.reload()
  expect gates_in_need(phone)
    == "Main Gate, Show Ring, Barns, Food Court, Stage, Cash Office, Night Camp."
  expect phone.is_visible("Handed in: Gus Delacroix, 8")
}

test "a copy takes the past names to another device" {
  (tab, phone) = (open_tab("/"), open_tab("/", browser: "phone"))
  remove_person(tab, "Gus Delacroix")
  open_file(phone, save_copy(tab))
  phone.click("Replace")
  paste_people(phone, "Gus Delacroix, Vendor")
  expect phone.texts(css(".held label")) == ["Gus Delacroix as Vendor. No longer on the list."]
}

test "every step of an empty fair says what to do" {
  tab = open_tab("/")
  for button in ["Start my own", "Cancel", "Start my own", "Replace"] { tab.click(button) }
  expect previewed(tab) == "Pass for Wearer’s Name, Role: no zones"
  for (step, words) in [
    ("Roles", "There are no roles yet."),
    ("People", "Nobody is here yet."),
    ("Arrange", "Example pass"),
    ("Paces", "Example pass"),
    ("Print", "Nobody is waiting"),
    ("Snip", "No passes are out yet."),
  ] {
    go_to(tab, step)
    expect tab.has_text(css("main"), words)
  }
}

test "a browser with no room says so, and the work goes on" {
  tab = open_tab("/")
  tab.set_storage_full(true)
  remove_zone(tab, 1)
  remove_zone(tab, 2)
  expect tab.has_text(role(:alert), "couldn’t be saved")
  expect previewed(tab) == "Pass for Marisol Okafor, Judge: Barns, Stage, Night Camp"
}

test "a saved fair that's damaged isn't passed off as the sample" {
  tab = open_tab("/")
  tab.store(:unsent, "fair", "\{\"title\":")
  tab.reload()
  expect tab.has_text(role(:alert), "couldn’t be read")
}
