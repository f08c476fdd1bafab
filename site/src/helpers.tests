// What the tests of the page do and read again and again. rules/fixtures.tests has their fairs.
import json
import test_tabs { BoundingBox, BrowserTab, css, in_row, open_tab, wait }
import ./rules/fair { Fair }

// Opening the page

pub fn open_step(step: Str) -> BrowserTab {
  tab = open_tab("/")
  go_to(tab, step)
  tab
}

pub fn open_fair(fair: Fair, step: Str) -> BrowserTab {
  tab = open_tab("/")
  save_elsewhere(tab, fair)
  go_to(tab, step)
  tab
}

pub fn go_to(tab: BrowserTab, step: Str) { tab.click(css("[role=tab]", showing: step)) }

// The fair as a whole

// Saves a fair as another window would. A tab that's asleep doesn't hear of that.
pub fn save_elsewhere(tab: BrowserTab, fair: Fair, is_heard: Bool = true) {
  tab.store(:unsent, "fair", json.encode(fair), is_heard: is_heard)
}

pub fn saved_fair(tab: BrowserTab) -> Fair? {
  json.try_decode<Fair>(try tab.stored(:unsent, "fair"))
}

// Whether what's saved is this fair, to the letter.
pub fn has_saved(tab: BrowserTab, fair: Fair) -> Bool {
  tab.stored(:unsent, "fair") == json.encode(fair)
}

pub fn save_copy(tab: BrowserTab) -> List<u8> {
  for button in ["Fair", "Save a copy", "Close"] { tab.click(button) }
  (tab.downloads().last() else panic("nothing was saved")).body
}

pub fn open_file(tab: BrowserTab, contents: [u8]) {
  tab.click("Fair")
  tab.add_file("copy.json", "application/json", contents)
  tab.type(css("input[type=file]"), "copy.json")
}

pub fn begin_season(tab: BrowserTab) {
  for button in ["Fair", "Begin a new season", "Yes, forget them"] { tab.click(button) }
}

pub fn load_sample(tab: BrowserTab) {
  for button in ["Fair", "Load the sample", "Replace"] { tab.click(button) }
}

// Zones, roles and people

// Spots are numbered from 1 here, as they are on the page.
pub fn spot_tile(number: Int) -> Text { css(".spots li:nth-child({number}) button") }

pub fn name_zone(tab: BrowserTab, number: Int, name: Str) {
  go_to(tab, "Zones")
  tab.click(spot_tile(number))
  tab.type("Name", name)
  tab.click("Save")
}

pub fn remove_zone(tab: BrowserTab, number: Int) {
  go_to(tab, "Zones")
  tab.click(spot_tile(number))
  tab.click("Remove")
}

pub fn add_role(tab: BrowserTab, name: Str) {
  go_to(tab, "Roles")
  tab.click("Add a role")
  tab.type("Name", name)
  tab.click("Save")
}

pub fn paste_people(tab: BrowserTab, list: Str) {
  go_to(tab, "People")
  tab.click("Add people")
  tab.paste(css("textarea"), list)
}

// Pastes a line such as "Ann Lee, Vendor", and adds it.
pub fn add_person(tab: BrowserTab, line: Str) {
  paste_people(tab, line)
  tab.click("Add 1 person")
}

pub fn rename_person(tab: BrowserTab, name: Str, new_name: Str) {
  go_to(tab, "People")
  tab.click("Edit {name}")
  tab.type("Name", new_name)
  tab.click("Save")
}

pub fn set_role(tab: BrowserTab, name: Str, role: Str) {
  go_to(tab, "People")
  tab.click("Edit {name}")
  tab.type(css("dialog select"), role)
  tab.click("Save")
}

// Doing this again gives the zone back.
pub fn withdraw(tab: BrowserTab, zone: Str, name: Str) {
  go_to(tab, "People")
  for button in ["Edit {name}", "{zone}", "Save"] { tab.click(button) }
}

pub fn remove_person(tab: BrowserTab, name: Str) {
  go_to(tab, "People")
  for button in ["Edit {name}", "Remove"] { tab.click(button) }
}

// The zones that the People step shows for someone.
pub fn zones_of(tab: BrowserTab, name: Str) -> Text { tab.name_of(in_row(name, css(".tab-strip"))) }

// Printing

pub fn print_waiting(tab: BrowserTab) {
  go_to(tab, "Print")
  tab.click(css("button.primary"))
  tab.click("Yes, all good")
}

// What's chosen to print.
pub fn chosen_job(tab: BrowserTab) -> Text {
  tab.texts(css(".choices [aria-pressed=true]")).join(", ")
}

pub fn pick(tab: BrowserTab, name: Str, role: Str) {
  tab.type("Whose passes", name)
  tab.click("{name} ({role})")
}

pub fn reprint(tab: BrowserTab, name: Str, role: Str) {
  go_to(tab, "Print")
  tab.click("Pick people")
  pick(tab, name, role)
  for button in ["Print 1 sheet", "Yes, all good"] { tab.click(button) }
}

pub fn waiting(tab: BrowserTab) -> Text {
  go_to(tab, "Print")
  tab.texts(css(".name text")).join(", ")
}

// The number and the name of each pass on the sheets.
pub fn on_sheets(tab: BrowserTab) -> List<Text> {
  go_to(tab, "Print")
  var found = List<Text>()
  for words in tab.texts(css(".uncut-pass .serial text, .uncut-pass .name text")) {
    if words.to_int() is none { found[found.size - 1] += " {words}" } else { found.push(words) }
  }

  found
}

pub fn sheets_count(tab: BrowserTab, first: Int, last: Int) -> Bool {
  go_to(tab, "Print")
  tab.texts(css(".serial text")) == List.filled_by(last - first + 1, i => "{first + i}")
}

// The gate and the entries of each page that's ready to print.
pub fn lists_shown(tab: BrowserTab, job: Str) -> List<Text> {
  go_to(tab, "Print")
  tab.click(job)
  List.filled_by(tab.count(css(".paper")), i => {
    tab.texts(css(".paper:nth-child({i + 1}) :is(.gate, .refusal) text")).join(", ")
  })
}

pub fn print_new_lists(tab: BrowserTab) {
  go_to(tab, "Print")
  for button in ["New refuse lists", css("button.primary"), "Yes, all good"] { tab.click(button) }
}

// Snips and lost passes

pub fn snip_list(tab: BrowserTab) -> List<Text> {
  go_to(tab, "Snip")
  tab.texts(css("article hgroup"))
}

// Taps a button on the Snip step, and waits until it takes taps again.
pub fn tick(tab: BrowserTab, button: Str) {
  go_to(tab, "Snip")
  tab.click(button)
  wait(1s)
}

// Reports the first pass that's found.
pub fn report_lost(tab: BrowserTab, search: Str) {
  go_to(tab, "Snip")
  tab.type("Find a pass by name or number", search)
  tick(tab, css(".finder tbody tr:first-child button"))
}

// The gates that need a new refuse list, which both steps have to agree on.
pub fn gates_in_need(tab: BrowserTab) -> Text {
  go_to(tab, "Print")
  notices = tab.texts(css(".lists-needed"))
  go_to(tab, "Snip")
  expect tab.texts(css(".lists-needed")) == notices
  notice = notices.first() else return ""
  notice.cut_text(": ").1 else panic("it names no gate")
}

// What's said of gate cards that may show an old spot, which both steps have to agree on.
pub fn cards_in_doubt(tab: BrowserTab) -> List<Text> {
  go_to(tab, "Print")
  notices = tab.texts(css(".cards-in-doubt"))
  go_to(tab, "Snip")
  expect tab.texts(css(".cards-in-doubt")) == notices
  notices
}

// What's drawn

// What a screen reader says of the pass in the preview.
pub fn previewed(tab: BrowserTab) -> Text { tab.name_of(css(".preview .pass-picture")) }

// The words on the tabs that are drawn inside an element, from left to right.
pub fn tab_words(tab: BrowserTab, within: Str) -> Text {
  tab.texts(css("{within} .tab text")).join(" ")
}

pub const pixels_per_mm = 96.0 / 25.4

pub fn is_within(inner: BoundingBox, outer: BoundingBox, margin_mm: F64 = 0.0) -> Bool {
  margin = margin_mm * pixels_per_mm
  inner.x >= outer.x + margin
    and inner.y >= outer.y + margin
    and inner.x + inner.width <= outer.x + outer.width - margin
    and inner.y + inner.height <= outer.y + outer.height - margin
}
