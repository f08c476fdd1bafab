// README.md's example, tap by tap. Change the two together.
import test_tabs { css, open_tab }
import ./helpers {
  add_role, go_to, name_zone, on_sheets, paste_people, snip_list, spot_tile, tick, waiting,
  withdraw, zones_of,
}

with test_tabs

test "the example goes from an empty fair to a snip, and shows what README.md says" {
  set_time_limit(120s)
  tab = open_tab("/")
  for button in ["Start my own", "Replace"] { tab.click(button) }
  expect tab.count(css(".spot"), showing: "Add a zone") == 8
  tab.type("Name of the fair", "Elm Show")

  for i, zone in ["Main Gate", "Barns", "Cash Office"] { name_zone(tab, i + 1, zone) }
  expect tab.texts(spot_tile(3)) == ["3 Cash Office 0 people"]

  for role in ["Judge", "Vendor"] { add_role(tab, role) }
  for zone in ["Main Gate", "Barns"] { tab.click("Judge in {zone}") }
  for zone in ["Main Gate", "Cash Office"] { tab.click("Vendor in {zone}") }
  expect tab.count(css("article .tab")) == 4

  paste_people(tab, """
    Name, Role
    Ada Finch, Judge
    Ben Ott, Vendor
    Cy Dunn, Vendor
    """)
  tab.click("Add 3 people")
  expect tab.texts(css("tbody strong")) == ["Ada Finch", "Ben Ott", "Cy Dunn"]
  expect zones_of(tab, "Ada Finch") == "Main Gate, Barns"
  expect zones_of(tab, "Ben Ott") == "Main Gate, Cash Office"

  expect on_sheets(tab) == ["1 Ada Finch", "2 Ben Ott", "3 Cy Dunn"]
  expect tab.count(css(".tab")) == 6 and tab.count(css(".waste")) == 18
  tab.click("Print 1 sheet")
  expect tab.is_visible("Did they print, with the bar 127 mm (5 in) long?")
  tab.click("Yes, all good")
  expect tab.is_visible("Nobody is waiting for a pass.")

  for button in ["Gate cards", "Print 3 sheets"] { tab.click(button) }
  expect tab.texts(css(".paper:last-child :is(.banner, .position) text"))
    == ["Cash Office", "It’s in spot 3, counting from the left"]

  withdraw(tab, "Cash Office", "Ben Ott")
  expect tab.texts(css("[role=tab] .count")) == ["1"]

  expect snip_list(tab) == ["Ben Ott Snip off Cash Office."]
  expect tab.texts(css(".pass-number")) == ["No. 2"]
  tick(tab, "Snipped: Ben Ott, 2")
  expect tab.is_visible("Of 3 printed passes, none opens a gate that it shouldn’t.")
  expect waiting(tab) == ""
  go_to(tab, "People")
  expect zones_of(tab, "Cy Dunn") == "Main Gate, Cash Office"
}
