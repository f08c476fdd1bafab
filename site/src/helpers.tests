import json
import test_tabs { BoundingBox, BrowserTab, css, open_tab, wait }
import ./rules/fair { Fair }

pub const pixels_per_mm = 96.0 / 25.4

pub fn is_within(inner: BoundingBox, outer: BoundingBox, margin_mm: F64 = 0.0) -> Bool {
  margin = margin_mm * pixels_per_mm
  inner.x >= outer.x + margin
    and inner.y >= outer.y + margin
    and inner.x + inner.width <= outer.x + outer.width - margin
    and inner.y + inner.height <= outer.y + outer.height - margin
}

// What a screen reader says of the pass in the preview.
pub fn previewed(tab: BrowserTab) -> Text { tab.name_of(css(".preview .pass-picture")) }

// The words on the tabs that are drawn inside an element, from left to right.
pub fn tab_words(tab: BrowserTab, within: Str) -> Text {
  tab.texts(css("{within} .tab text")).join(" ")
}

pub fn go_to(tab: BrowserTab, step: Str) { tab.click(css("[role=tab]", showing: step)) }

pub fn open_step(step: Str) -> BrowserTab {
  tab = open_tab("/")
  go_to(tab, step)
  tab
}

pub fn open_fair(fair: Fair, step: Str) -> BrowserTab {
  tab = open_tab("/")
  tab.store(:unsent, "fair", json.encode(fair))
  go_to(tab, step)
  tab
}

// Spots are numbered from 1 here, as they are on the page.
pub fn spot_tile(number: Int) -> Text { css(".spots li:nth-child({number}) button") }

pub fn name_zone(tab: BrowserTab, number: Int, name: Str) {
  go_to(tab, "Zones")
  tab.click(spot_tile(number))
  tab.type("Name", name)
  tab.click("Save")
}

pub fn remove_zone(tab: BrowserTab, number: Int) {
  go_to(tab, "Zones")
  tab.click(spot_tile(number))
  tab.click("Remove")
}

pub fn paste_people(tab: BrowserTab, list: Str) {
  go_to(tab, "People")
  tab.click("Add people")
  tab.paste(css("textarea"), list)
}

pub fn print_waiting(tab: BrowserTab) {
  go_to(tab, "Print")
  tab.click(css("button.primary"))
  tab.click("Yes, all good")
}

// The number and the name of each pass on the sheets.
pub fn on_sheets(tab: BrowserTab) -> List<Text> {
  go_to(tab, "Print")
  var found = List<Text>()
  for words in tab.texts(css(".uncut-pass .serial text, .uncut-pass .name text")) {
    if words.to_int() is none { found[found.size - 1] += " {words}" } else { found.push(words) }
  }

  found
}

pub fn sheets_count(tab: BrowserTab, first: Int, last: Int) -> Bool {
  go_to(tab, "Print")
  tab.texts(css(".serial text")) == List.filled_by(last - first + 1, i => "{first + i}")
}

pub fn reprint(tab: BrowserTab, name: Str, role: Str) {
  go_to(tab, "Print")
  tab.click("Pick people")
  tab.type("Whose passes", name)
  for button in ["{name} ({role})", "Print 1 sheet", "Yes, all good"] { tab.click(button) }
}

// Taps a button on the Snip step, and waits until it takes taps again.
pub fn tick(tab: BrowserTab, button: Str) {
  go_to(tab, "Snip")
  tab.click(button)
  wait(1s)
}

// Reports the first pass that's found.
pub fn report_lost(tab: BrowserTab, search: Str) {
  go_to(tab, "Snip")
  tab.type("Find a pass by name or number", search)
  tick(tab, css(".finder tbody tr:first-child button"))
}

pub fn withdraw(tab: BrowserTab, zone: Str, name: Str) {
  go_to(tab, "People")
  for button in ["Edit {name}", "{zone}", "Save"] { tab.click(button) }
}

// The gates that need a new refuse list, which both steps have to agree on.
pub fn gates_in_need(tab: BrowserTab) -> Text {
  go_to(tab, "Print")
  notices = tab.texts(css(".lists-needed"))
  go_to(tab, "Snip")
  expect tab.texts(css(".lists-needed")) == notices
  notice = notices.first() else return ""
  notice.cut_text(": ").1 else panic("it names no gate")
}

// The gate and the entries of each page that's ready to print.
pub fn lists_shown(tab: BrowserTab, job: Str) -> List<Text> {
  go_to(tab, "Print")
  tab.click(job)
  List.filled_by(tab.count(css(".paper")), i => {
    tab.texts(css(".paper:nth-child({i + 1}) :is(.gate, .refusal) text")).join(", ")
  })
}

pub fn print_new_lists(tab: BrowserTab) {
  go_to(tab, "Print")
  for button in ["New refuse lists", css("button.primary"), "Yes, all good"] { tab.click(button) }
}

// What's said of gate cards that may show an old spot, which both steps have to agree on.
pub fn cards_in_doubt(tab: BrowserTab) -> List<Text> {
  go_to(tab, "Print")
  notices = tab.texts(css(".cards-in-doubt"))
  go_to(tab, "Snip")
  expect tab.texts(css(".cards-in-doubt")) == notices
  notices
}

pub fn open_file(tab: BrowserTab, contents: [u8]) {
  tab.click("Fair")
  tab.add_file("copy.json", "application/json", contents)
  tab.type(css("input[type=file]"), "copy.json")
}

pub fn save_copy(tab: BrowserTab) -> List<u8> {
  for button in ["Fair", "Save a copy", "Close"] { tab.click(button) }
  (tab.downloads().last() else panic("nothing was saved")).body
}

pub fn snip_list(tab: BrowserTab) -> List<Text> {
  go_to(tab, "Snip")
  tab.texts(css("article hgroup"))
}

pub fn waiting(tab: BrowserTab) -> Text {
  go_to(tab, "Print")
  tab.texts(css(".name text")).join(", ")
}
