import test_tabs { css, role }
import ../helpers { go_to, open_step, previewed, tab_words }

with test_tabs

test "a tap keeps or cuts a tab, for the role and its people" {
  tab = open_step("Roles")
  tab.click("Judge in Barns")
  tab.click("Judge in Cash Office")
  expect tab.texts(css("article:first-of-type [aria-pressed=true]"))
    == ["Main Gate", "Show Ring", "Stage", "Cash Office", "Night Camp"]
  expect tab_words(tab, "article:first-of-type")
    == "Main Gate Show Ring Stage Cash Office Night Camp"
  go_to(tab, "Zones")
  expect previewed(tab).ends_with("Judge: Main Gate, Show Ring, Stage, Cash Office, Night Camp")
}

test "a new role may go nowhere, and can be renamed and removed" {
  tab = open_step("Roles")
  tab.click("Add a role")
  tab.click("Save")
  expect tab.texts(role(:alert)) == ["A name is needed."]
  tab.type("Name", "Medic")
  tab.press("enter")
  tab.click("Edit Medic")
  tab.type("Name", "Vet")
  tab.click("Save")
  expect tab.is_visible(role(:img, "Pass for Wearer’s Name, Vet: no zones"))
  tab.click("Edit Vet")
  tab.click("Remove")
  expect tab.texts(css("h3")) == ["Judge", "Fair Board", "Exhibitor", "Vendor", "Performer"]
}

test "a role that's in use is removed by moving its people" {
  tab = open_step("Roles")
  tab.click("Edit Judge")
  expect not tab.is_visible("Remove")
  tab.type(css("dialog select"), "Exhibitor")
  tab.click("Save")
  expect tab.texts(css("article hgroup"))
    == ["Fair Board 1 person", "Exhibitor 5 people", "Vendor 2 people", "Performer 2 people"]
}
