import test_tabs { css }
import ../helpers {
  add_person, begin_season, go_to, is_within, name_zone, open_step, paste_people, print_waiting,
  remove_person, rename_person, set_role, withdraw, zones_of,
}

with test_tabs

test "a paste shows what it will add, and leaves the bad lines to be mended" {
  tab = open_step("People")
  paste_people(tab, "Ann Lee, vendor\nBo Yi, Exhibitor\nCy Cole\nDee Fox, Vet")
  expect tab.texts(css(".newcomers li")) == ["Ann Lee as vendor", "Dee Fox as Vet"]
  expect tab.texts(css("dialog .notice")) == [
    "New roles start with no zones, so set them in step 2: Vet.",
    "1 line will be left here to mend. Start with “Cy Cole”. It has no role.",
  ]
  tab.click("Add 2 people")
  expect tab.value(css("textarea")) == "Cy Cole"
  tab.type("Their role", "Performer")
  tab.click("Add 1 person")
  expect tab.count(css("tbody tr")) == 13
  expect zones_of(tab, "Ann Lee") == "Main Gate, Food Court, Cash Office"
  expect zones_of(tab, "Cy Cole") == "Main Gate, Food Court, Stage"
  expect zones_of(tab, "Dee Fox") == "no zones"
}

test "a namesake can be added on purpose, and Escape doesn't lose the list" {
  tab = open_step("People")
  paste_people(tab, "Bo Yi, Exhibitor")
  tab.press("escape")
  tab.click("Add people")
  expect tab.is_disabled("Add 0 people")
  tab.click("Also add 1 repeated name")
  tab.click("Add 1 person")
  expect tab.count(css("tbody tr"), showing: "Bo Yi") == 2
}

test "pasted roles match whatever their case or extra spaces, but not with another apostrophe" {
  tab = open_step("People")
  paste_people(tab, "Ann Lee, Judge's Aide\nBo Chan, JUDGE'S  AIDE\nCy Dunn, Judge’s Aide")
  expect tab.texts(css("dialog .notice"))
    == ["New roles start with no zones, so set them in step 2: Judge's Aide, Judge’s Aide."]
  tab.click("Add 3 people")
  go_to(tab, "Roles")
  expect tab.texts(css("article hgroup"))[5..] == ["Judge's Aide 2 people", "Judge’s Aide 1 person"]
}

test "an old list doesn't bring back someone who was removed" {
  tab = open_step("People")
  remove_person(tab, "Gus Delacroix")
  paste_people(tab, "Gus Delacroix, Vendor")
  expect tab.texts(css("dialog .primary")) == ["Add 0 people"]
}

test "another apostrophe or an invisible mark doesn't bring back someone who was removed" {
  tab = open_step("People")
  add_person(tab, "Sean O'Neil, Fair Board")
  paste_people(tab, "Sean O’Neil, Fair Board")
  expect tab.is_visible("Also add 1 repeated name") and tab.is_disabled("Add 0 people")
  for button in ["Close", "Edit Sean O'Neil", "Remove"] { tab.click(button) }
  tab.reload()
  paste_people(tab, "Sean Neil, Fair Board")
  expect tab.count(css(".held")) == 0 and tab.is_enabled("Add 1 person")
  for name in [
    "Sean O’Neil",
    "Sean O‘Neil",
    "Sean OʼNeil",
    "\u{200e}Sean O'Neil",
    "\u{202a}Sean O'Neil\u{202c}",
    "Se\u{200b}an O'Neil",
    "Se\u{ad}an O'Neil",
  ] {
    tab.type(css("textarea"), "{name}, Fair Board")
    expect tab.has_text(css(".held label"), "as Fair Board. No longer on the list.")
    expect tab.is_disabled("Add 0 people")
  }
}

test "a zone that's withdrawn from one person stays so when their role changes" {
  tab = open_step("People")
  withdraw(tab, "Cash Office", "Gus Delacroix")
  expect zones_of(tab, "Gus Delacroix") == "Main Gate, Food Court"
  expect zones_of(tab, "Priya Raman") == "Main Gate, Food Court, Cash Office"
  set_role(tab, "Gus Delacroix", "Fair Board")
  expect zones_of(tab, "Gus Delacroix")
    == "Main Gate, Show Ring, Barns, Food Court, Stage, Night Camp"
}

test "a withdrawal outlasts a zone's new name, a print and a new season" {
  tab = open_step("People")
  withdraw(tab, "Cash Office", "Gus Delacroix")
  name_zone(tab, 6, "Vault")
  go_to(tab, "Roles")
  for _ in 0..2 { tab.click("Vendor in Vault") }
  print_waiting(tab)
  begin_season(tab)
  tab.reload()
  go_to(tab, "People")
  expect zones_of(tab, "Gus Delacroix") == "Main Gate, Food Court"
  expect zones_of(tab, "Priya Raman") == "Main Gate, Food Court, Vault"
}

test "a withdrawal outlasts a spell in a role without that zone, until it's tapped again" {
  tab = open_step("People")
  withdraw(tab, "Cash Office", "Gus Delacroix")
  set_role(tab, "Gus Delacroix", "Performer")
  expect zones_of(tab, "Gus Delacroix") == "Main Gate, Food Court, Stage"
  tab.click("Edit Gus Delacroix")
  tab.type(css("dialog select"), "Vendor")
  expect tab.texts(css("dialog [aria-pressed=false]")) == ["Cash Office"]
  tab.click("Save")
  expect zones_of(tab, "Gus Delacroix") == "Main Gate, Food Court"
  withdraw(tab, "Cash Office", "Gus Delacroix")
  expect zones_of(tab, "Gus Delacroix") == "Main Gate, Food Court, Cash Office"
}

const gus_is_held = "Gus Delacroix as Vendor. No longer on the list."

test "a name that the fair has or has had is held back with its reason, until she chooses it" {
  tab = open_step("People")
  remove_person(tab, "Gus Delacroix")
  rename_person(tab, "Bo Yi", "Bo Yee")
  set_role(tab, "June Abernathy", "Vendor")
  begin_season(tab)
  tab.reload()
  paste_people(tab, """
    Gus Delacroix, Vendor
    june abernathy, Fair Board
    Bo Yi, Exhibitor
    Priya Raman, Vendor
    Ada Finch, Judge
    """)
  expect tab.texts(css(".newcomers li")) == ["Ada Finch as Judge"]
  expect tab.texts(css(".held label")) == [
    gus_is_held,
    "june abernathy as Fair Board. Already here as Vendor.",
    "Bo Yi as Exhibitor. No longer on the list.",
  ]
  expect tab.is_visible("Also add 1 repeated name")
  for button in [gus_is_held, "Add 2 people"] { tab.click(button) }
  expect tab.count(css("tbody tr")) == 11
  expect tab.texts(css("tbody strong"))[9..] == ["Gus Delacroix", "Ada Finch"]
}

test "a name's second line makes no role, and Undo takes back a pasted name" {
  tab = open_step("People")
  paste_people(tab, "Ada Finch, Judge\nAda Finch, Farrier")
  expect tab.texts(css(".held label")) == ["Ada Finch as Farrier. Earlier in this paste."]
  expect tab.count(css("dialog .notice")) == 0
  tab.click("Add 1 person")
  expect tab.count(css("tbody tr")) == 11
  go_to(tab, "Roles")
  expect tab.is_visible("Edit Judge") and not tab.is_visible("Edit Farrier")
  tab.click("Undo")
  paste_people(tab, "Ada Finch, Judge")
  expect tab.count(css(".held")) == 0 and tab.is_enabled("Add 1 person")
}

test "a tick stays with its line as the list is edited, and only counts once" {
  tab = open_step("People")
  remove_person(tab, "Gus Delacroix")
  paste_people(tab, "Gus Delacroix, Vendor")
  for button in ["Add 1 person", "Add 0 people", "Add 1 person"] {
    tab.click(gus_is_held)
    expect tab.is_visible(button)
  }

  tab.type(css("textarea"), "Bo Yi, Fair Board\nGus Delacroix, Vendor\nBo Yi, Exhibitor\nCy")
  expect tab.texts(css(".newcomers li")) == ["Gus Delacroix as Vendor"]
  for button in ["Also add 1 repeated name", "Add 2 people"] { tab.click(button) }
  tab.type(css("textarea"), "Gus Delacroix, Vendor")
  expect tab.is_disabled("Add 0 people")
}

test "someone can be found, removed and brought back" {
  tab = open_step("People")
  tab.type("Find a name or a role", "judge")
  tab.click("Edit Marisol Okafor")
  tab.click("Remove")
  expect tab.texts(css("tbody strong")) == ["Walt Lindqvist"]
  tab.click("Undo")
  expect tab.texts(css("tbody strong")) == ["Marisol Okafor", "Walt Lindqvist"]
  expect tab.count(css("dialog")) == 0
}

test "on a tablet, Add stays in view however much the dialog has to say" {
  tab = open_step("People")
  tab.resize(1180, 820)
  paste_people(tab, List.filled_by(30, i => "Bo Yi, Job {i}\nGuest {i}, Vet\nNo role").join("\n"))
  for distance in [0.0, 5000.0] {
    tab.scroll_by(css("dialog"), 0.0, distance)
    frame = tab.bounding_box(css("dialog"))
    expect frame.y >= 0.0 and frame.y + frame.height <= 820.0
    expect is_within(tab.bounding_box("Add 30 people"), frame)
  }

  expect tab.texts(css("dialog footer strong")) == ["30 held back"]
}
