import test_tabs { css, open_tab, role }
import ../helpers {
  go_to, name_zone, previewed, print_waiting, remove_zone, reprint, spot_tile, tab_words,
}

with test_tabs

test "each spot says whose it is, and how many may enter" {
  expect open_tab("/").texts(css(".spot")) == [
    "1 Main Gate 10 people",
    "2 Show Ring 6 people",
    "3 Barns 6 people",
    "4 Food Court 5 people",
    "5 Stage 5 people",
    "6 Cash Office 3 people",
    "7 Night Camp 6 people",
    "8 Add a zone Spare, so cut off",
  ]
}

test "a new zone admits nobody, and outlasts a reload" {
  tab = open_tab("/")
  name_zone(tab, 8, "  Pie   Tent ")
  tab.reload()
  expect tab.texts(spot_tile(8)) == ["8 Pie Tent 0 people"]
}

test "removing a zone moves no other tab, and can be undone" {
  tab = open_tab("/")
  before = tab.bounding_boxes(css(".preview .tab")).map(box => box.x)
  remove_zone(tab, 2)
  expect tab.bounding_boxes(css(".preview .tab")).map(box => box.x) == before[..1] + before[2..]
  tab.click("Undo")
  expect tab_words(tab, ".preview") == "Main Gate Show Ring Barns Stage Night Camp"
  tab.click("Redo")
  expect tab_words(tab, ".preview") == "Main Gate Barns Stage Night Camp"
}

test "a zone needs a name and a symbol of its own" {
  tab = open_tab("/")
  name_zone(tab, 8, "barns")
  expect tab.texts(role(:alert)) == ["There’s already a zone called Barns."]
  expect tab.count(role(:button, "Barn")) == 0 and tab.count(role(:button, "Tree")) == 1
  tab.click("Cancel")
  expect tab.is_disabled("Undo")
}

test "a wider pass has more spots, and one that's too narrow is refused" {
  tab = open_tab("/")
  before = previewed(tab)
  expect tab.is_disabled("5 spots 75 × 85 mm")
  tab.click("12 spots 180 × 85 mm")
  expect tab.count(css(".spot")) == 12 and previewed(tab) == before
}

test "two tabs keep each other's changes, and neither undoes the other's" {
  (first, second) = (open_tab("/"), open_tab("/"))
  first.type("Name of the fair", "Elm Show")
  first.click(spot_tile(8))
  first.type("Name", "Pie Tent")
  remove_zone(second, 1)
  first.click("Save")
  expect second.texts(spot_tile(8)) == ["8 Pie Tent 0 people"] and second.is_disabled("Undo")
  expect second.texts(css(".preview .title text")) == ["Elm Show"]
  expect tab_words(first, ".preview") == "Show Ring Barns Stage Night Camp"
}

test "a new zone can't take over one that another tab has put in its spot" {
  (first, second) = (open_tab("/"), open_tab("/"))
  first.click(spot_tile(8))
  first.type("Name", "Vault")
  name_zone(second, 8, "Pie Tent")
  go_to(second, "Roles")
  second.click("Judge in Pie Tent")
  first.click("Save")
  go_to(second, "Zones")
  expect second.texts(spot_tile(8)) == ["8 Pie Tent 2 people"]
  expect first.texts(role(:alert))
    == ["Another window has changed this spot. Tap Cancel to see it."]
}

test "a zone that another tab has removed isn't brought back by saving it" {
  (first, second) = (open_tab("/"), open_tab("/"))
  first.click(spot_tile(3))
  remove_zone(second, 3)
  first.click("Save")
  expect first.has_text(role(:alert), "Another window has changed this spot.")
  expect second.texts(spot_tile(3)) == ["3 Add a zone Spare, so cut off"]
}

test "a zone's dialog can't take over the zone that another tab has put in its place" {
  (first, second) = (open_tab("/"), open_tab("/"))
  first.click(spot_tile(6))
  remove_zone(second, 6)
  name_zone(second, 6, "Pie Tent")
  go_to(second, "Roles")
  second.click("Judge in Pie Tent")
  first.click("Save")
  expect previewed(first).ends_with("Stage, Pie Tent, Night Camp")
}

test "two tabs can't give their new zones the same symbol" {
  (first, second) = (open_tab("/"), open_tab("/"))
  first.click("10 spots 150 × 85 mm")
  first.click(spot_tile(8))
  first.type("Name", "Vault")
  name_zone(second, 9, "Pie Tent")
  first.click("Save")
  expect first.texts(role(:alert)) == ["Another window has taken that symbol. Choose another."]
  for button in ["Tree", "Save"] { first.click(button) }
  expect first.texts(spot_tile(8)) == ["8 Vault 0 people"]
}

test "the fair's name is kept though she never leaves its field" {
  tab = open_tab("/")
  tab.type("Name of the fair", "Elm Show")
  tab.reload()
  expect tab.value("Name of the fair") == "Elm Show"
}

const five_spots = "5 spots 75 × 85 mm"
const eight_spots = "8 spots 120 × 85 mm"

test "a size with too few spots is dimmed, and says how many zones won't fit" {
  tab = open_tab("/")
  expect tab.is_disabled(five_spots)
  expect tab.texts(css(".obstacle")) == ["7 zones won’t fit on 5 spots."]
  remove_zone(tab, 5)
  expect tab.is_disabled(five_spots)
  expect tab.texts(css(".obstacle")) == ["6 zones won’t fit on 5 spots."]
  remove_zone(tab, 2)
  expect tab.is_enabled(five_spots) and tab.count(css(".obstacle")) == 0
}

test "a size that would move a printed tab is dimmed until a new season" {
  tab = open_tab("/")
  for number in [2, 5] { remove_zone(tab, number) }
  print_waiting(tab)
  go_to(tab, "Zones")
  expect tab.is_disabled(five_spots)
  expect tab.texts(css(".obstacle"))
    == ["5 spots would move printed tabs, which may still be worn: Cash Office, Night Camp."]
  for button in ["Fair", "Begin a new season", "Yes, forget them"] { tab.click(button) }
  expect tab.is_enabled(five_spots)
}

test "a size that would fill a retired spot is dimmed" {
  tab = open_tab("/")
  reprint(tab, "Kofi Brennan", "Performer")
  for number in [2, 5] { remove_zone(tab, number) }
  expect tab.is_disabled(five_spots)
  expect tab.texts(css(".obstacle"))
    == ["5 spots would put a zone in a retired spot, whose tabs may still be worn: spot 5."]
}
