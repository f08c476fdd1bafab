import test_tabs { BrowserTab, css, open_tab, role }
import ../helpers {
  begin_season, gates_in_need, go_to, has_saved, load_sample, name_zone, on_sheets, open_fair,
  previewed, print_waiting, remove_zone, report_lost, reprint, save_elsewhere, set_role, spot_tile,
  tab_words, withdraw,
}
import ../rules/fixtures { printed_unnumbered }
import ../rules/sample { sample_fair }

with test_tabs

test "each spot says whose it is, and how many may enter" {
  expect open_tab("/").texts(css(".spot")) == [
    "1 Main Gate 10 people",
    "2 Show Ring 6 people",
    "3 Barns 6 people",
    "4 Food Court 5 people",
    "5 Stage 5 people",
    "6 Cash Office 3 people",
    "7 Night Camp 6 people",
    "8 Add a zone Spare, so cut off",
  ]
}

test "a new zone admits nobody, and outlasts a reload" {
  tab = open_tab("/")
  name_zone(tab, 8, "  Pie   Tent ")
  tab.reload()
  expect tab.texts(spot_tile(8)) == ["8 Pie Tent 0 people"]
}

test "removing a zone moves no other tab, and can be undone" {
  tab = open_tab("/")
  before = tab.bounding_boxes(css(".preview .tab")).map(box => box.x)
  remove_zone(tab, 2)
  expect tab.bounding_boxes(css(".preview .tab")).map(box => box.x) == before[..1] + before[2..]
  tab.click("Undo")
  expect tab_words(tab, ".preview") == "Main Gate Show Ring Barns Stage Night Camp"
  tab.click("Redo")
  expect tab_words(tab, ".preview") == "Main Gate Barns Stage Night Camp"
}

test "a zone needs a name and a symbol of its own" {
  tab = open_tab("/")
  name_zone(tab, 8, "barns")
  expect tab.texts(role(:alert)) == ["There’s already a zone called Barns."]
  expect tab.count(role(:button, "Barn")) == 0 and tab.count(role(:button, "Tree")) == 1
  tab.click("Cancel")
  expect tab.is_disabled("Undo")
}

test "a wider pass has more spots, and one that's too narrow is refused" {
  tab = open_tab("/")
  before = previewed(tab)
  expect tab.is_disabled("5 spots 75 × 85 mm")
  tab.click("12 spots 180 × 85 mm")
  expect tab.count(css(".spot")) == 12 and previewed(tab) == before
}

test "two tabs keep each other's changes, and neither undoes the other's" {
  (first, second) = (open_tab("/"), open_tab("/"))
  first.type("Name of the fair", "Elm Show")
  first.click(spot_tile(8))
  first.type("Name", "Pie Tent")
  remove_zone(second, 1)
  first.click("Save")
  expect second.texts(spot_tile(8)) == ["8 Pie Tent 0 people"] and second.is_disabled("Undo")
  expect second.texts(css(".preview .title text")) == ["Elm Show"]
  expect tab_words(first, ".preview") == "Show Ring Barns Stage Night Camp"
}

test "the fair's name is kept though she never leaves its field" {
  tab = open_tab("/")
  tab.type("Name of the fair", "Elm Show")
  tab.reload()
  expect tab.value("Name of the fair") == "Elm Show"
}

const five_spots = "5 spots 75 × 85 mm"
const eight_spots = "8 spots 120 × 85 mm"

test "a size with too few spots is dimmed, and says how many zones won't fit" {
  tab = open_tab("/")
  expect tab.is_disabled(five_spots)
  expect tab.texts(css(".obstacle")) == ["7 zones won’t fit on 5 spots."]
  remove_zone(tab, 5)
  expect tab.is_disabled(five_spots)
  expect tab.texts(css(".obstacle")) == ["6 zones won’t fit on 5 spots."]
  remove_zone(tab, 2)
  expect tab.is_enabled(five_spots) and tab.count(css(".obstacle")) == 0
}

test "a size that would move a printed tab is dimmed until a new season" {
  tab = open_tab("/")
  for number in [2, 5] { remove_zone(tab, number) }
  print_waiting(tab)
  go_to(tab, "Zones")
  expect tab.is_disabled(five_spots)
  expect tab.texts(css(".obstacle"))
    == ["5 spots would move printed tabs, which may still be worn: Cash Office, Night Camp."]
  begin_season(tab)
  expect tab.is_enabled(five_spots)
}

test "a size that would fill a retired spot is dimmed" {
  tab = open_tab("/")
  reprint(tab, "Kofi Brennan", "Performer")
  for number in [2, 5] { remove_zone(tab, number) }
  expect tab.is_disabled(five_spots)
  expect tab.texts(css(".obstacle"))
    == ["5 spots would put a zone in a retired spot, whose tabs may still be worn: spot 5."]
}

const cash_office_moved = "Cash Office moved from spot 6 to spot 2."
const night_camp_moved = "Night Camp moved from spot 7 to spot 5."

fn narrow_sample(tab: BrowserTab) {
  for number in [2, 5] { remove_zone(tab, number) }
  tab.click(five_spots)
}

fn moves_shown(tab: BrowserTab) -> List<Text> {
  go_to(tab, "Zones")
  tab.texts(css(".moves strong"))
}

// Each spot's zone from the left, with a dash for a spare one.
fn zones_shown(tab: BrowserTab) -> Text {
  go_to(tab, "Zones")
  tab.texts(css(".spot strong")).join(", ").replace("Add a zone", "-")
}

// The spots whose tabs the cut goes round, on a pass that's ready to print. Both count from 1.
fn tabs_cut(tab: BrowserTab, position: Int) -> List<Int> {
  go_to(tab, "Print")
  (sheet, place) = ((position - 1) / 6 + 1, (position - 1) % 6 + 1)
  cut = css(".paper:nth-child({sheet}) .uncut-pass:nth-of-type({place}) .cut")
  points = tab.attribute(cut, "points") else panic("it has no cut")
  ends = points.words().list().filter_map(point => point.strip_suffix(",850")?.to_int())
  List.filled_by(ends.size / 2, i => ends[2 * i + 1] / 150)
}

test "one tap moves two zones, and the step, the preview, the sheets and the cards show it" {
  tab = open_tab("/")
  narrow_sample(tab)
  expect zones_shown(tab) == "Main Gate, Cash Office, Barns, Food Court, Night Camp"
  expect moves_shown(tab) == [cash_office_moved, night_camp_moved]
  for _ in 0..2 { tab.click("Next pass") }
  expect tab_words(tab, ".preview") == "Main Gate Cash Office Barns Food Court Night Camp"

  go_to(tab, "Print")
  expect tab.count(css(".uncut-pass")) == 10 and tab.is_enabled("Print 2 sheets")
  expect tab.name_of(css(".paper:first-child > svg")).contains("Passes are 75 × 85 mm.")
  expect on_sheets(tab)[0] == "1 Marisol Okafor" and tabs_cut(tab, 1) == [1, 3, 5]
  expect on_sheets(tab)[6] == "7 Priya Raman" and tabs_cut(tab, 7) == [1, 2, 4]
  tab.click("Gate cards")
  expect tab.texts(css(".paper:nth-child(2) :is(.banner, .position) text"))
    == ["Cash Office", "It’s in spot 2, counting from the left"]
}

test "a withdrawal moves with its zone, even from someone whose role doesn't have it" {
  tab = open_tab("/")
  withdraw(tab, "Cash Office", "Gus Delacroix")
  set_role(tab, "Gus Delacroix", "Performer")
  narrow_sample(tab)
  set_role(tab, "Gus Delacroix", "Vendor")
  expect on_sheets(tab)[7] == "8 Gus Delacroix" and tabs_cut(tab, 8) == [1, 4]
  withdraw(tab, "Cash Office", "Gus Delacroix")  // A second tap gives it back.
  expect tabs_cut(tab, 8) == [1, 2, 4]
}

test "one Undo takes back the size and the moves, and a wider size moves nothing back" {
  tab = open_tab("/")
  narrow_sample(tab)
  tab.click("Undo")
  expect zones_shown(tab) == "Main Gate, -, Barns, Food Court, -, Cash Office, Night Camp, -"
  expect tab.count(css(".moves")) == 0
  tab.click("Redo")
  expect moves_shown(tab) == [cash_office_moved, night_camp_moved]
  tab.reload()
  tab.click(eight_spots)
  expect zones_shown(tab) == "Main Gate, Cash Office, Barns, Food Court, Night Camp, -, -, -"
}

test "a zone that fits stays put, and each size tells of its own moves" {
  tab = open_tab("/")
  tab.click("12 spots 180 × 85 mm")
  name_zone(tab, 10, "Parking")
  name_zone(tab, 12, "Pit Lane")
  expect tab.is_disabled(eight_spots)
  expect tab.texts(css(".obstacle"))
    == ["9 zones won’t fit on 5 spots.", "9 zones won’t fit on 8 spots."]
  tab.click("10 spots 150 × 85 mm")
  expect zones_shown(tab).ends_with("Night Camp, Pit Lane, -, Parking")
  expect moves_shown(tab) == ["Pit Lane moved from spot 12 to spot 8."]
  remove_zone(tab, 3)
  tab.click(eight_spots)
  expect zones_shown(tab)
    == "Main Gate, Show Ring, Parking, Food Court, Stage, Cash Office, Night Camp, Pit Lane"
  expect moves_shown(tab) == ["Parking moved from spot 10 to spot 3."]
}

test "a zone that has moved is snipped and refused in its new spot" {
  tab = open_tab("/")
  narrow_sample(tab)
  print_waiting(tab)
  withdraw(tab, "Cash Office", "Priya Raman")
  go_to(tab, "Snip")
  expect tab.texts(css("article :is(.pass-number, hgroup)"))
    == ["No. 7", "Priya Raman Snip off Cash Office."]
  expect tab.attribute(css(".loose .tab > rect:nth-child(2)"), "x") == "150"
  report_lost(tab, "8")
  expect gates_in_need(tab) == "Main Gate, Cash Office, Food Court."
}

test "the message of a move outlasts a double tap and other work, and only tells what's still so" {
  tab = open_tab("/")
  narrow_sample(tab)
  tab.click(five_spots)
  tab.type("Name of the fair", "Elm Show")
  withdraw(tab, "Cash Office", "Priya Raman")
  expect moves_shown(tab) == [cash_office_moved, night_camp_moved]
  remove_zone(tab, 2)
  name_zone(tab, 2, "Cash Office")
  expect moves_shown(tab) == [night_camp_moved]
  name_zone(tab, 5, "Camp")
  expect tab.count(css(".moves")) == 0
  for _ in 0..4 { tab.click("Undo") }
  expect moves_shown(tab) == [cash_office_moved, night_camp_moved]
}

test "the message of a move goes with another size, another fair or another window's change" {
  tab = open_tab("/")
  narrow_sample(tab)
  match each("size", "fair", "window") {
    "size" => tab.click(eight_spots)
    "fair" => load_sample(tab)
    else => remove_zone(open_tab("/"), 2)
  }

  expect tab.count(css(".moves")) == 0
}

test "a tab that slept through a print can't move the zones that were printed" {
  var elsewhere = sample_fair()
  for spot in [1, 4] { elsewhere.remove_zone(spot) }
  tab = open_fair(elsewhere, "Zones")
  elsewhere = printed_unnumbered(elsewhere)
  save_elsewhere(tab, elsewhere, is_heard: false)
  tab.click(five_spots)
  expect has_saved(tab, elsewhere)
  expect tab.is_disabled(five_spots) and tab.count(css(".moves")) == 0
}
