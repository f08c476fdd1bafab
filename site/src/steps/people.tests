import test_tabs { BrowserTab, css, in_row }
import ../helpers { go_to, name_zone, open_step, paste_people, print_waiting }

with test_tabs

fn zones_of(tab: BrowserTab, name: Str) -> Text { tab.name_of(in_row(name, css(".tab-strip"))) }

test "a paste shows what it will add, and leaves the bad lines to be mended" {
  tab = open_step("People")
  paste_people(tab, "Ann Lee, vendor\nBo Yi, Exhibitor\nCy Cole\nDee Fox, Vet")
  expect tab.texts(css(".newcomers li")) == ["Ann Lee as vendor", "Dee Fox as Vet"]
  expect tab.texts(css("dialog .notice")) == [
    "New roles start with no zones, so set them in step 2: Vet.",
    "1 line will be left here to mend. Start with “Cy Cole”. It has no role.",
  ]
  tab.click("Add 2 people")
  expect tab.value(css("textarea")) == "Cy Cole"
  tab.type("Their role", "Performer")
  tab.click("Add 1 person")
  expect tab.count(css("tbody tr")) == 13
  expect zones_of(tab, "Ann Lee") == "Main Gate, Food Court, Cash Office"
  expect zones_of(tab, "Cy Cole") == "Main Gate, Food Court, Stage"
  expect zones_of(tab, "Dee Fox") == "no zones"
}

test "a namesake can be added on purpose, and Escape doesn't lose the list" {
  tab = open_step("People")
  paste_people(tab, "Bo Yi, Exhibitor")
  tab.press("escape")
  tab.click("Add people")
  expect tab.is_disabled("Add 0 people")
  tab.click("Also add 1 repeated name")
  tab.click("Add 1 person")
  expect tab.count(css("tbody tr"), showing: "Bo Yi") == 2
}

test "an old list doesn't bring back someone who was removed" {
  tab = open_step("People")
  for button in ["Edit Gus Delacroix", "Remove"] { tab.click(button) }
  paste_people(tab, "Gus Delacroix, Vendor")
  expect tab.texts(css("dialog .primary")) == ["Add 0 people"]
}

test "a zone that's withdrawn from one person stays so when their role changes" {
  tab = open_step("People")
  tab.click("Edit Gus Delacroix")
  tab.click("Cash Office")
  tab.click("Save")
  expect zones_of(tab, "Gus Delacroix") == "Main Gate, Food Court"
  expect zones_of(tab, "Priya Raman") == "Main Gate, Food Court, Cash Office"
  tab.click("Edit Gus Delacroix")
  tab.type(css("dialog select"), "Fair Board")
  tab.click("Save")
  expect zones_of(tab, "Gus Delacroix")
    == "Main Gate, Show Ring, Barns, Food Court, Stage, Night Camp"
}

fn toggle_zone(tab: BrowserTab, name: Str, zone: Str) {
  for button in ["Edit {name}", zone, "Save"] { tab.click(button) }
}

fn set_role(tab: BrowserTab, name: Str, role: Str) {
  tab.click("Edit {name}")
  tab.type(css("dialog select"), role)
  tab.click("Save")
}

test "a withdrawal outlasts a zone's new name, a print and a new season" {
  tab = open_step("People")
  toggle_zone(tab, "Gus Delacroix", "Cash Office")
  name_zone(tab, 6, "Vault")
  go_to(tab, "Roles")
  for _ in 0..2 { tab.click("Vendor in Vault") }
  print_waiting(tab)
  for button in ["Fair", "Begin a new season", "Yes, forget them"] { tab.click(button) }
  tab.reload()
  go_to(tab, "People")
  expect zones_of(tab, "Gus Delacroix") == "Main Gate, Food Court"
  expect zones_of(tab, "Priya Raman") == "Main Gate, Food Court, Vault"
}

test "a withdrawal outlasts a spell in a role without that zone, until it's tapped again" {
  tab = open_step("People")
  toggle_zone(tab, "Gus Delacroix", "Cash Office")
  set_role(tab, "Gus Delacroix", "Performer")
  expect zones_of(tab, "Gus Delacroix") == "Main Gate, Food Court, Stage"
  tab.click("Edit Gus Delacroix")
  tab.type(css("dialog select"), "Vendor")
  expect tab.texts(css("dialog [aria-pressed=false]")) == ["Cash Office"]
  tab.click("Save")
  expect zones_of(tab, "Gus Delacroix") == "Main Gate, Food Court"
  toggle_zone(tab, "Gus Delacroix", "Cash Office")
  expect zones_of(tab, "Gus Delacroix") == "Main Gate, Food Court, Cash Office"
}

test "saving a name keeps the role and the withdrawal that another tab has given them" {
  (first, second) = (open_step("People"), open_step("People"))
  first.click("Edit June Abernathy")
  first.type("Name", "June Moss")
  toggle_zone(second, "June Abernathy", "Cash Office")
  set_role(second, "June Abernathy", "Vendor")
  first.click("Save")
  expect zones_of(first, "June Moss") == "Main Gate, Food Court"
}

test "someone can be found, removed and brought back" {
  tab = open_step("People")
  tab.type("Find a name or a role", "judge")
  tab.click("Edit Marisol Okafor")
  tab.click("Remove")
  expect tab.texts(css("tbody strong")) == ["Walt Lindqvist"]
  tab.click("Undo")
  expect tab.texts(css("tbody strong")) == ["Marisol Okafor", "Walt Lindqvist"]
  expect tab.count(css("dialog")) == 0
}
