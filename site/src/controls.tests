import json
import test_tabs { BrowserTab, css, open_tab, role }
import ./helpers { go_to, open_fair, open_file, paste_people, save_copy, spot_tile }
import ./rules/fair { Fair }
import ./rules/sample { sample_fair }

with test_tabs

const pie_tent = Mark { name: "Pie Tent", symbol: :tree, ink: :mint }

type Meddling = add | remove | replace | rename | narrow

fn meddle(edit fair: Fair, spot: Int, meddling: Meddling) {
  if meddling is :remove | :replace { fair.remove_zone(spot) }
  if meddling is :add | :replace { fair.add_zone(spot, pie_tent) }
  if meddling is :rename { fair.set_mark(spot, pie_tent) }
  if meddling is :narrow {
    for last in [5, 6] { fair.remove_zone(last) }
    fair.set_format(:pocket)
  }
}

test "a zone's dialog can save or remove just while its spot has the zone that it opened with" {
  (spot, meddling) = (each(5, 7), each(Meddling.all))
  var elsewhere = sample_fair()
  meddle(edit elsewhere, spot, meddling)

  tab = open_fair(sample_fair(), "Zones")
  tab.click(spot_tile(spot + 1))
  tab.type("Name", "Vault")
  tab.store(:unsent, "fair", json.encode(elsewhere))
  tab.click("Save")
  if elsewhere == sample_fair() {
    expect tab.has_text(spot_tile(spot + 1), "Vault")
  } else {
    expect tab.stored(:unsent, "fair") == json.encode(elsewhere)
    expect tab.has_text(role(:alert), "Another window") and not tab.is_visible("Remove")
  }
}

test "no dialog closes as if it had moved people to a role that has gone" {
  (step, button) = each(("People", "Edit June Abernathy"), ("Roles", "Edit Fair Board"))
  var fair = sample_fair()
  guest = fair.add_role("Guest")
  tab = open_fair(fair, step)
  tab.click(button)
  tab.type(css("dialog select"), "Guest")
  fair.remove_role(guest)
  tab.store(:unsent, "fair", json.encode(fair))
  tab.click("Save")
  expect tab.texts(role(:alert)) == ["Another window has removed that role. Tap Cancel to see it."]
}

fn add_vendor(tab: BrowserTab, name: Str) {
  paste_people(tab, "{name}, Vendor")
  tab.click("Add 1 person")
}

fn add_role(tab: BrowserTab, name: Str) {
  go_to(tab, "Roles")
  tab.click("Add a role")
  tab.type("Name", name)
  tab.click("Save")
}

test "a person's dialog leaves alone whoever a copy has put in their place" {
  (first, second) = (open_tab("/"), open_tab("/"))
  add_vendor(first, "Bob Stone")
  saved = save_copy(first)
  first.click("Undo")
  add_vendor(first, "Ada Finch")
  first.click("Edit Ada Finch")
  open_file(second, saved)
  second.click("Replace")
  first.type(css("dialog select"), "Fair Board")
  first.click(each("Save", "Remove"))
  go_to(second, "People")
  expect second.texts(css("tbody tr:last-child :is(td, th)"))[..2] == ["Bob Stone", "Vendor"]
  expect first.texts(role(:alert))
    == ["Another window has renamed or replaced this person. Tap Cancel to see the list."]
}

test "a role's dialog leaves alone the role that a copy has put in its place" {
  (first, second) = (open_tab("/"), open_tab("/"))
  add_role(first, "Steward")
  saved = save_copy(first)
  first.click("Undo")
  add_role(first, "Treasurer")
  first.click("Edit Treasurer")
  open_file(second, saved)
  second.click("Replace")
  first.click(each("Save", "Remove"))
  go_to(second, "Roles")
  expect second.texts(css("article h3")).last() == "Steward"
  expect first.texts(role(:alert))
    == ["Another window has renamed or replaced this role. Tap Cancel to see it."]
}
