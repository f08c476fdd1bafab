// What each dialog does when another window changes the fair while it's open.
import test_tabs { css, open_tab, role }
import ./helpers {
  add_person, add_role, go_to, has_saved, name_zone, open_fair, open_file, open_step, paste_people,
  previewed, remove_person, remove_zone, save_copy, save_elsewhere, saved_fair, set_role, spot_tile,
  withdraw, zones_of,
}
import ./rules/fair { Fair, Person }
import ./rules/fixtures { first_new_id, judge }
import ./rules/marks { Mark }
import ./rules/sample { sample_fair }

with test_tabs

const pie_tent = Mark { name: "Pie Tent", symbol: :tree, ink: :mint }

// Every dialog

// Each way that a dialog acts on a person, a role or a zone. The last two give a role to others.
table Errand    | step: Str | button: Str        | deed: Str {
  save_person   | "People"  | "Edit Ada Finch"   | "Save"
  remove_person | "People"  | "Edit Ada Finch"   | "Remove"
  save_role     | "Roles"   | "Edit Treasurer"   | "Save"
  remove_role   | "Roles"   | "Edit Treasurer"   | "Remove"
  save_zone     | "Zones"   | "8 Vault 0 people" | "Save"
  remove_zone   | "Zones"   | "8 Vault 0 people" | "Remove"
  give_role     | "People"  | "Edit Bo Yi"       | "Save"
  merge_role    | "Roles"   | "Edit Judge"       | "Save"
}

// What another window has done to all three.
type Fate = spared | renamed | replaced | removed

fn sample_with(person: Str, role_name: Str, zone: Str) -> Fair {
  var fair = sample_fair()
  fair.add_role(role_name)
  fair.add_person(Person { name: person, role: judge })
  fair.add_zone(7, Mark { ..pie_tent, name: zone })
  fair
}

fn after(fate: Fate) -> Fair {
  (treasurer, ada) = (first_new_id, first_new_id + 1)
  var fair = sample_with("Ada Finch", "Treasurer", "Vault")
  match fate {
    :spared => {
      fair.title = "Elm Show"
      fair.set_admitted(0, treasurer, true)
      fair.set_barred(0, ada, true)
    }
    :renamed => {
      fair.set_person(ada, Person { name: "Ada Moss", role: judge })
      fair.rename_role(treasurer, "Bursar")
      fair.set_mark(7, pie_tent)
    }
    :replaced => fair = sample_with("Bob Stone", "Steward", "Pie Tent")
    :removed => fair = sample_fair()
  }

  fair
}

test "a dialog acts just while what it's about is still there, and otherwise says why" {
  (errand, fate, is_heard) = (each(Errand.all), each(Fate.all), each(true, false))
  tab = open_fair(sample_with("Ada Finch", "Treasurer", "Vault"), errand.step)
  tab.click(errand.button)
  if errand is :give_role | :merge_role {
    tab.type(css("dialog select"), "Treasurer")
  } else {
    tab.type("Name", "Changed")
  }

  elsewhere = after(fate)
  save_elsewhere(tab, elsewhere, is_heard: is_heard)

  // A zone's dialog takes its Remove button away.
  if errand is not :remove_zone or tab.is_visible("Remove") { tab.click(errand.deed) }
  if fate is :spared {
    expect not has_saved(tab, elsewhere) and tab.count(css("dialog")) == 0
  } else {
    expect has_saved(tab, elsewhere)
    expect tab.has_text(css("dialog [role=alert]"), "Another window has")
  }
}

test "a dialog says at once that another window has removed what it's about" {
  (first, second) = (open_step("People"), open_tab("/"))
  first.click("Edit Bo Yi")
  remove_person(second, "Bo Yi")
  expect first.texts(role(:alert))
    == ["Another window has removed this person. Tap Cancel to see the list."]
  expect first.is_visible("Remove")
  first.click("Cancel")

  add_role(first, "Vet")
  first.click("Edit Vet")
  go_to(second, "Roles")
  for button in ["Edit Vet", "Remove"] { second.click(button) }
  expect first.texts(role(:alert))
    == ["Another window has removed this role. Tap Cancel to see it."]
  expect first.is_visible("Remove")
  first.click("Cancel")

  go_to(first, "Zones")
  first.click(spot_tile(3))
  remove_zone(second, 3)
  expect first.texts(role(:alert))
    == ["Another window has changed this spot. Tap Cancel to see it."]
  expect not first.is_visible("Remove")
}

// A zone's dialog

type Meddling = add | remove | replace | rename | narrow

fn meddle(edit fair: Fair, spot: Int, meddling: Meddling) {
  if meddling is :remove | :replace { fair.remove_zone(spot) }
  if meddling is :add | :replace { fair.add_zone(spot, pie_tent) }
  if meddling is :rename { fair.set_mark(spot, pie_tent) }
  if meddling is :narrow {
    for last in [5, 6] { fair.remove_zone(last) }
    fair.set_format(:pocket)
  }
}

test "a zone's dialog can save or remove just while its spot has the zone that it opened with" {
  (spot, meddling) = (each(5, 7), each(Meddling.all))
  var elsewhere = sample_fair()
  meddle(edit elsewhere, spot, meddling)

  tab = open_fair(sample_fair(), "Zones")
  tab.click(spot_tile(spot + 1))
  tab.type("Name", "Vault")
  save_elsewhere(tab, elsewhere)
  tab.click("Save")
  if elsewhere == sample_fair() {
    expect tab.has_text(spot_tile(spot + 1), "Vault")
  } else {
    expect has_saved(tab, elsewhere)
    expect tab.has_text(role(:alert), "Another window") and not tab.is_visible("Remove")
  }
}

test "a new zone can't take over one that another tab has put in its spot" {
  (first, second) = (open_tab("/"), open_tab("/"))
  first.click(spot_tile(8))
  first.type("Name", "Vault")
  name_zone(second, 8, "Pie Tent")
  go_to(second, "Roles")
  second.click("Judge in Pie Tent")
  first.click("Save")
  go_to(second, "Zones")
  expect second.texts(spot_tile(8)) == ["8 Pie Tent 2 people"]
  expect first.texts(role(:alert))
    == ["Another window has changed this spot. Tap Cancel to see it."]
}

test "a zone that another tab has removed isn't brought back by saving it" {
  (first, second) = (open_tab("/"), open_tab("/"))
  first.click(spot_tile(3))
  remove_zone(second, 3)
  first.click("Save")
  expect first.has_text(role(:alert), "Another window has changed this spot.")
  expect second.texts(spot_tile(3)) == ["3 Add a zone Spare, so cut off"]
}

test "a zone's dialog can't take over the zone that another tab has put in its place" {
  (first, second) = (open_tab("/"), open_tab("/"))
  first.click(spot_tile(6))
  remove_zone(second, 6)
  name_zone(second, 6, "Pie Tent")
  go_to(second, "Roles")
  second.click("Judge in Pie Tent")
  first.click("Save")
  expect previewed(first).ends_with("Stage, Pie Tent, Night Camp")
}

test "two tabs can't give their new zones the same symbol" {
  (first, second) = (open_tab("/"), open_tab("/"))
  first.click("10 spots 150 × 85 mm")
  first.click(spot_tile(8))
  first.type("Name", "Vault")
  name_zone(second, 9, "Pie Tent")
  first.click("Save")
  expect first.texts(role(:alert)) == ["Another window has taken that symbol. Choose another."]
  for button in ["Tree", "Save"] { first.click(button) }
  expect first.texts(spot_tile(8)) == ["8 Vault 0 people"]
}

// A role's dialog

test "a role's dialog leaves alone the role that a copy has put in its place" {
  (first, second) = (open_tab("/"), open_tab("/"))
  add_role(first, "Steward")
  saved = save_copy(first)
  first.click("Undo")
  add_role(first, "Treasurer")
  first.click("Edit Treasurer")
  open_file(second, saved)
  second.click("Replace")
  expect first.is_visible(role(:alert))
  first.click(each("Save", "Remove"))
  go_to(second, "Roles")
  expect second.texts(css("article h3")).last() == "Steward"
  expect first.texts(role(:alert))
    == ["Another window has renamed or replaced this role. Tap Cancel to see it."]
}

test "no dialog closes as if it had moved people to a role that has gone" {
  (step, button) = each(("People", "Edit June Abernathy"), ("Roles", "Edit Fair Board"))
  var fair = sample_fair()
  guest = fair.add_role("Guest")
  tab = open_fair(fair, step)
  tab.click(button)
  tab.type(css("dialog select"), "Guest")
  fair.remove_role(guest)
  save_elsewhere(tab, fair)
  tab.click("Save")
  expect tab.texts(role(:alert)) == ["Another window has removed that role. Tap Cancel to see it."]
}

test "a dialog won't move people to a role that was renamed, but will to one that was added" {
  (step, button) = each(("People", "Edit June Abernathy"), ("Roles", "Edit Fair Board"))
  var fair = sample_fair()
  tab = open_fair(fair, step)
  tab.click(button)
  tab.type(css("dialog select"), "Judge")
  fair.rename_role(judge, "Umpire")
  guest = fair.add_role("Guest")
  save_elsewhere(tab, fair)
  tab.click("Save")
  expect tab.texts(role(:alert))
    == ["Another window has renamed or replaced that role. Tap Cancel to see it."]
  tab.type(css("dialog select"), "Guest")
  tab.click("Save")
  expect saved_fair(tab)?.headcount(guest) == 1
}

// A person's dialog

test "a person's dialog leaves alone whoever a copy has put in their place" {
  (first, second) = (open_tab("/"), open_tab("/"))
  add_person(first, "Bob Stone, Vendor")
  saved = save_copy(first)
  first.click("Undo")
  add_person(first, "Ada Finch, Vendor")
  first.click("Edit Ada Finch")
  open_file(second, saved)
  second.click("Replace")
  first.type(css("dialog select"), "Fair Board")
  first.click(each("Save", "Remove"))
  go_to(second, "People")
  expect second.texts(css("tbody tr:last-child :is(td, th)"))[..2] == ["Bob Stone", "Vendor"]
  expect first.texts(role(:alert))
    == ["Another window has renamed or replaced this person. Tap Cancel to see the list."]
}

test "a person's dialog still saves once another window has renamed the role that they keep" {
  var fair = sample_fair()
  tab = open_fair(fair, "People")
  tab.click("Edit Marisol Okafor")
  tab.type("Name", "Mari Okafor")
  fair.rename_role(judge, "Umpire")
  save_elsewhere(tab, fair)
  tab.click("Save")
  expect tab.texts(css("tbody tr:first-child :is(td, th)"))[..2] == ["Mari Okafor", "Umpire"]
}

test "saving a name keeps the role and the withdrawal that another tab has given them" {
  (first, second) = (open_step("People"), open_step("People"))
  first.click("Edit June Abernathy")
  first.type("Name", "June Moss")
  withdraw(second, "Cash Office", "June Abernathy")
  set_role(second, "June Abernathy", "Vendor")
  first.click("Save")
  expect zones_of(first, "June Moss") == "Main Gate, Food Court"
}

test "a tap in a person's dialog follows its zone when another tab moves it" {
  var elsewhere = sample_fair()
  june = elsewhere.passes()[2].wearer
  for spot in [1, 6] { elsewhere.set_barred(spot, june, true) }
  tab = open_fair(elsewhere, "People")
  for button in ["Edit June Abernathy", "Cash Office", "Stage"] { tab.click(button) }

  // Cash Office takes Show Ring's spot, and Night Camp takes Stage's.
  for spot in [1, 4] { elsewhere.remove_zone(spot) }
  elsewhere.set_format(:pocket)
  elsewhere.set_mark(1, Mark { name: "Vault", symbol: :crown, ink: :orange })
  is_heard = each(true, false)
  save_elsewhere(tab, elsewhere, is_heard: is_heard)
  if is_heard {
    expect tab.texts(css("dialog [aria-pressed=false]")) == ["Vault", "Night Camp"]
  }

  for button in ["Night Camp", "Save"] { tab.click(button) }
  expect zones_of(tab, "June Abernathy") == "Main Gate, Barns, Food Court, Night Camp"
}

// The paste dialog

test "a tab that slept through a removal doesn't bring that person back" {
  tab = open_step("People")
  paste_people(tab, "Ada Finch, Judge")
  var elsewhere = sample_fair()
  elsewhere.add_person(Person { name: "Ada Finch", role: judge })
  elsewhere.remove_person(first_new_id)
  save_elsewhere(tab, elsewhere, is_heard: false)
  tab.click("Add 1 person")
  expect has_saved(tab, elsewhere)
  expect tab.texts(css(".held label")) == ["Ada Finch as Judge. No longer on the list."]
}
