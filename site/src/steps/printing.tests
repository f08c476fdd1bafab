import random
import test_tabs { BoundingBox, BrowserTab, css, open_tab, wait }
import ../helpers {
  add_person, begin_season, chosen_job, go_to, is_within, load_sample, on_sheets, open_fair,
  open_file, open_step, paste_people, pick, pixels_per_mm, print_waiting, remove_zone,
  rename_person, report_lost, reprint, save_copy, save_elsewhere, saved_fair, sheets_count,
  snip_list, spot_tile, tab_words, waiting,
}
import ../rules/fair { Fair, Person }
import ../rules/fixtures { judge, printed, printed_unnumbered }
import ../rules/marks { Symbol }
import ../rules/sample { sample_fair }

with test_tabs

test "the sheets have everyone once, with the forbidden and spare spots marked for cutting" {
  tab = open_step("Print")
  expect tab.count(css(".paper")) == 3 and tab.count(css(".uncut-pass")) == 10
  expect tab.count(css(".tab")) == 41 and tab.count(css(".waste")) == 39
  last = ".paper:last-child"
  expect tab.texts(css("{last} .name text")) == ["Dolly Whitefeather", "Kofi Brennan"]
  expect tab_words(tab, last) == "Main Gate Food Court Stage Main Gate Food Court Stage"
  for left in [150, 300, 750, 900, 1050] {
    expect tab.count(css("{last} .waste[transform='translate({left} 620)']")) == 2
  }
}

test "a pass prints at its stated size" {
  set_time_limit(120s)
  (spots, width) = each((5, 75), (8, 120), (10, 150), (12, 180))
  tab = open_step("Zones")
  for number in [6, 7] { remove_zone(tab, number) }
  tab.click("{spots} spots {width} × 85 mm")
  go_to(tab, "Print")
  tab.set_printing(true)
  expect not tab.is_visible("Print and cut")

  // On paper, the sheet is turned on its side.
  for cut in tab.bounding_boxes(css(".cut")) {
    expect (cut.height / pixels_per_mm - F64(width)).abs() < 0.05
    expect (cut.width / pixels_per_mm - 85.0).abs() < 0.05
  }
}

// The turned pass has its tabs on the left, and its hole on the right.
fn is_on_face(words: BoundingBox, cut: BoundingBox) -> Bool {
  words.x > cut.x + 23.0 * pixels_per_mm
    and words.x + words.width < cut.x + cut.width - 10.5 * pixels_per_mm
    and words.y > cut.y + 3.0 * pixels_per_mm
    and words.y + words.height < cut.y + cut.height - 3.0 * pixels_per_mm
}

test "as a browser draws them, awkward names stay clear of the cuts" {
  // These are vowel signs, which have no width of their own. Only a saved fair can have so many.
  var fair = printed_unnumbered(sample_fair())
  fair.add_person(Person { name: "\u{941}".repeat(40), role: judge })
  tab = open_fair(fair, "Print")
  awkward = [
    "W".repeat(70),
    "Ågjy",
    "Ễ",
    "ЖЩЮЖЩЮЖЩЮЖЩЮ",
    "عبدالرحمن",
    "山田太郎",
    "🐄🐖🐓🐑🐐🐎",
    "@".repeat(20),
  ]
  paste_people(tab, awkward.map(name => "{name}, Judge").join("\n"))
  tab.click("Add 8 people")
  go_to(tab, "Print")
  tab.set_printing(true)
  names = tab.bounding_boxes(css(".name"))
  expect names.size == 9
  for i, cut in tab.bounding_boxes(css(".cut")) { expect is_on_face(names[i], cut) }
}

test "after a print, only the passes that change are waiting" {
  tab = open_step("Print")
  print_waiting(tab)
  expect tab.is_visible("Nobody is waiting for a pass.") and tab.is_disabled("Print 0 sheets")
  go_to(tab, "Roles")
  tab.click("Vendor in Stage")
  add_person(tab, "Ann Lee, Vet")
  go_to(tab, "Print")
  expect tab.texts(css(".name text")) == ["Priya Raman", "Gus Delacroix", "Ann Lee"]
  expect tab.is_visible("1 pass opens no gate at all. Check the roles in step 2.")
}

test "passes that were scrapped are waiting again, even after two tries" {
  tab = open_step("Print")
  for _ in 0..2 { tab.click("Print 3 sheets") }
  tab.click("No, scrap them")
  expect tab.count(css(".uncut-pass")) == 10
}

test "the step and every sheet say to print on one side only" {
  tab = open_step("Print")
  expect tab.has_text(css("main hgroup"), "Print on one side only.")
  for number in 1..=3 {
    expect tab.texts(css(".paper:nth-child({number}) text")).has("Print on one side only.")
  }
}

test "a new season only resets the choice of what to print in the window that began it" {
  (first, second) = (open_step("Print"), open_tab("/"))
  first.click("Gate cards")
  begin_season(second)
  expect chosen_job(first) == "Gate cards"
  begin_season(first)
  expect chosen_job(first) == "New and changed"
}

test "each choice has its own advice, and keeps the focus and the people who were picked" {
  tab = open_step("Print")
  tab.click("Pick people")
  pick(tab, "Bo Yi", "Exhibitor")
  for (job, advice, button) in [
    ("Gate cards", "Hang one at each gate.", "Print 7 sheets"),
    ("New refuse lists", "Give each gate its list, in place of its old one.", "Print 0 sheets"),
    ("Pick people", "Cut along the solid black line, and punch the hole.", "Print 1 sheet"),
  ] {
    tab.click(job)
    expect tab.is_focused(job) and tab.texts(css("main .primary")) == [button]
    expect tab.texts(css("main hgroup p"))
      == ["Use A4 or Letter card, at 100%. Print on one side only. {advice}"]
  }

  expect on_sheets(tab) == ["1 Bo Yi"]
}

test "a second try says to destroy the first, and counts as one copy" {
  tab = open_step("Print")
  tab.click("Print 3 sheets")
  expect not tab.has_text(css("main"), "earlier")
  tab.click("Print 3 sheets")
  expect tab.has_text(css("[role=status]"), "Destroy the sheets from the earlier try")
  tab.click("Yes, all good")
  go_to(tab, "Snip")
  expect tab.is_visible("Of 10 printed passes, none opens a gate that it shouldn’t.")
}

const question = "Did they print, with the bar 127 mm (5 in) long?"

fn cancel_a_print_to_mend_a_name() -> BrowserTab {
  tab = open_step("Print")
  tab.click("Print 3 sheets")
  rename_person(tab, "Bo Yi", "Bo Yee")
  go_to(tab, "Print")
  expect tab.is_visible(question)
  tab
}

fn has_no_passes_out(tab: BrowserTab) -> Bool {
  go_to(tab, "Snip")
  tab.is_visible("No passes are out yet.")
}

test "a print can still be scrapped after a name is mended" {
  tab = cancel_a_print_to_mend_a_name()
  tab.click("No, scrap them")
  expect has_no_passes_out(tab) and sheets_count(tab, 11, 20)
}

test "a second try after a name is mended has everyone, and the answer covers both tries" {
  tab = cancel_a_print_to_mend_a_name()
  tab.click("Print 3 sheets")
  expect tab.texts(css(".serial text")).join(" ") == "1 2 3 11 5 6 7 8 9 10"
  expect on_sheets(tab)[3] == "11 Bo Yee"
  if each(true, false) {
    tab.click("Yes, all good")
    expect waiting(tab) == ""
    expect snip_list(tab) == ["Bo Yi Collect this old pass as you hand over the new one."]
    expect tab.texts(css(".pass-number")) == ["No. 4"]
  } else {
    tab.click("No, scrap them")
    expect has_no_passes_out(tab) and sheets_count(tab, 12, 21)
  }
}

test "a second try on another size gets new numbers, and a yes records both tries" {
  tab = open_step("Print")
  tab.click("Print 3 sheets")
  go_to(tab, "Zones")
  tab.click("10 spots 150 × 85 mm")
  go_to(tab, "Print")
  tab.click("Print 5 sheets")
  expect sheets_count(tab, 11, 20)
  expect tab.has_text(css(".outcome"), "Destroy the sheets from the earlier try")
  tab.click("Yes, all good")
  go_to(tab, "Snip")
  expect tab.is_visible("Of 20 printed passes, none opens a gate that it shouldn’t.")
}

test "undoing a new season brings back the printed passes, but not their question" {
  tab = open_step("Print")
  tab.click("Print 3 sheets")
  expect tab.is_visible(question)
  begin_season(tab)
  tab.click("Undo")
  expect not tab.is_visible(question) and tab.is_visible("Nobody is waiting for a pass.")
  go_to(tab, "Snip")
  expect tab.is_visible("Of 10 printed passes, none opens a gate that it shouldn’t.")
}

test "Print reopens on the choice that's in question, and scrapping spares a lost pass" {
  tab = open_step("Print")
  for button in ["Everyone", "Print 3 sheets", "Everyone"] { tab.click(button) }
  for step in ["Arrange", "Print"] { go_to(tab, step) }
  expect chosen_job(tab) == "Everyone"
  expect tab.is_visible(question) and sheets_count(tab, 1, 10)
  report_lost(tab, "8")
  go_to(tab, "Print")
  tab.click("No, scrap them")
  go_to(tab, "Snip")
  tab.type("Find a pass by name or number", "a")
  expect tab.texts(css(".finder tbody strong")) == ["8", "Gus Delacroix", "Lost"]

  // With no question left, it's back to the passes that are waiting.
  expect sheets_count(tab, 11, 20)
  expect chosen_job(tab) == "New and changed"
}

test "Print reopens on the people who were picked, as they're now named" {
  tab = open_step("Print")
  tab.click("Pick people")
  pick(tab, "Bo Yi", "Exhibitor")
  tab.click("Print 1 sheet")
  rename_person(tab, "Bo Yi", "Bo Yee")
  expect on_sheets(tab) == ["2 Bo Yee"] and tab.is_visible(question)
  expect tab.has_text(css(".chip"), "Bo Yee (Exhibitor)")
}

test "scrapping can't forget another device's passes, once another window has opened its copy" {
  (laptop, first, second) = (open_tab("/", browser: "laptop"), open_step("Print"), open_tab("/"))
  print_waiting(laptop)
  first.click("Print 3 sheets")
  open_file(second, save_copy(laptop))
  second.click("Replace")
  expect not first.is_visible(question)
  expect vendors_to_snip(first) == ["Priya Raman", "Gus Delacroix"]
}

test "replacing the fair ends the question, even if the browser has no room to say so" {
  tab = open_step("Print")
  tab.click("Print 3 sheets")
  tab.set_storage_full(true)
  open_file(tab, save_copy(tab))
  tab.click("Replace")
  expect not tab.is_visible(question)
  tab.click("Everyone")
  tab.click("Print 3 sheets")
  tab.click("No, scrap them")
  expect vendors_to_snip(tab) == ["Priya Raman", "Gus Delacroix"]
}

test "a tab that slept through the opening of a copy can't scrap that copy's passes" {
  tab = open_step("Print")
  tab.click("Print 3 sheets")
  tab.store(:unsent, "edition", "1", is_heard: false)
  tab.click("No, scrap them")
  expect vendors_to_snip(tab) == ["Priya Raman", "Gus Delacroix"]
}

test "on a tablet, the two answers are side by side after a second try" {
  tab = open_step("Print")
  tab.resize(1180, 820)
  for _ in 0..2 { tab.click("Print 3 sheets") }
  (yes, no) = (tab.bounding_box("Yes, all good"), tab.bounding_box("No, scrap them"))
  expect yes.y == no.y and 0.0 < no.x - (yes.x + yes.width) < 30.0
}

type Way = button | browser_menu

fn print_by(tab: BrowserTab, way: Way) {
  if way is :button { return tab.click("Print 3 sheets") }
  wait(3s)  // It takes her a moment to get to the menu.
  for is_printing in [true, false] { tab.set_printing(is_printing) }
}

test "however she prints, she's told to destroy sheets just when there was an earlier try" {
  set_time_limit(120s)
  (first, second) = (each(Way.all), each(Way.all))
  tab = open_step("Print")
  for fresh_start in ["Everyone", "No, scrap them", "Yes, all good", "Gate cards"] {
    for button in [fresh_start, "Everyone"] { tab.click(button) }
    for earlier_tries, way in [first, second, first] {
      print_by(tab, way)
      expect tab.has_text(css("[role=status]"), "Destroy") == (earlier_tries > 0)
    }
  }
}

// Closes Cash Office to the two vendors, and gives the names on the passes that come up to be
// snipped.
fn vendors_to_snip(tab: BrowserTab) -> List<Text> {
  go_to(tab, "Roles")
  tab.click("Vendor in Cash Office")
  go_to(tab, "Snip")
  tab.texts(css("article h3"))
}

test "scrapping a reprint doesn't forget the passes that are being worn" {
  tab = open_step("Print")
  print_waiting(tab)
  add_person(tab, "Ann Lee, Vendor")
  go_to(tab, "Print")
  for button in ["Everyone", "Print 3 sheets", "No, scrap them"] { tab.click(button) }
  expect vendors_to_snip(tab) == ["Priya Raman", "Gus Delacroix"]
}

test "scrapping a print doesn't forget an earlier one of somebody else" {
  tab = open_step("Print")
  tab.click("Pick people")
  pick(tab, "Priya Raman", "Vendor")
  tab.click("Print 1 sheet")
  tab.click(css(".chip-remove"))
  pick(tab, "Gus Delacroix", "Vendor")
  for button in ["Print 1 sheet", "No, scrap them"] { tab.click(button) }
  expect vendors_to_snip(tab) == ["Priya Raman"]
}

test "passes count as worn if she never says how they printed" {
  tab = open_step("Print")
  for button in ["Print 3 sheets", "Everyone", "Print 3 sheets", "No, scrap them"] {
    tab.click(button)
  }

  tab.reload()
  expect vendors_to_snip(tab) == ["Priya Raman", "Gus Delacroix"]
}

test "scrapping a print doesn't forget another tab's print of the same passes" {
  (first, second) = (open_step("Print"), open_step("Print"))
  first.click("Print 3 sheets")
  for button in ["Everyone", "Print 3 sheets", "Yes, all good"] { second.click(button) }
  first.click("No, scrap them")
  expect vendors_to_snip(first) == ["Priya Raman", "Gus Delacroix"]
}

test "a pass that was printed again has both of its copies snipped" {
  tab = open_step("Print")
  print_waiting(tab)
  reprint(tab, "Gus Delacroix", "Vendor")
  expect vendors_to_snip(tab) == ["Priya Raman", "Gus Delacroix", "Gus Delacroix"]
  expect tab.texts(css("article .pass-number")) == ["No. 7", "No. 8", "No. 11"]
}

test "the copies of an unnumbered pass share one entry on the Snip list" {
  var fair = sample_fair()
  fair.note_batch(fair.passes() + [fair.passes()[7]])
  tab = open_fair(fair, "Print")
  expect vendors_to_snip(tab) == ["Priya Raman", "Gus Delacroix"]
  expect tab.texts(css("article hgroup")) == [
    "Priya Raman Snip off Cash Office.",
    "Gus Delacroix Snip off Cash Office. 2 copies were printed, so find them all.",
  ]
}

fn sleep_through_a_print(tab: BrowserTab) {
  elsewhere = printed_unnumbered(sample_fair())
  save_elsewhere(tab, elsewhere, is_heard: false)
}

test "a tab that slept through a print can't undo its way back past it" {
  tab = open_step("Roles")
  tab.click("Vendor in Stage")
  sleep_through_a_print(tab)
  tab.click("Undo")
  expect vendors_to_snip(tab) == ["Priya Raman", "Gus Delacroix"]
}

test "a tab that slept through a print can't scrap it" {
  tab = open_step("Print")
  sleep_through_a_print(tab)
  for button in ["Print 3 sheets", "No, scrap them"] { tab.click(button) }
  expect vendors_to_snip(tab) == ["Priya Raman", "Gus Delacroix"]
}

test "a tab that slept through a print doesn't print its numbers again" {
  tab = open_step("Print")
  var elsewhere = printed(sample_fair())
  elsewhere.add_person(Person { name: "Ann Lee", role: judge })
  save_elsewhere(tab, elsewhere, is_heard: false)
  print_by(tab, each(Way.all))
  expect sheets_count(tab, 11, 21)
  tab.click("Yes, all good")
  go_to(tab, "Snip")
  expect tab.is_visible("Of 21 printed passes, none opens a gate that it shouldn’t.")
}

test "numbers count from 1, and only a second try or a fresh start uses one again" {
  tab = open_step("Print")
  shown = on_sheets(tab)
  expect [0, 3, 6, 7, 9].map(i => shown[i])
    == ["1 Marisol Okafor", "4 Bo Yi", "7 Priya Raman", "8 Gus Delacroix", "10 Kofi Brennan"]
  for _ in 0..2 { tab.click("Print 3 sheets") }
  expect sheets_count(tab, 1, 10)
  tab.click("No, scrap them")
  expect sheets_count(tab, 11, 20)
  print_waiting(tab)
  begin_season(tab)
  tab.reload()
  expect sheets_count(tab, 21, 30)
  load_sample(tab)
  expect sheets_count(tab, 1, 10)
}

test "Redo can't bring back a fair from before a print" {
  tab = open_step("Roles")
  for button in ["Vendor in Stage", "Undo"] { tab.click(button) }
  expect tab.is_enabled("Redo")
  print_waiting(tab)
  expect tab.is_disabled("Redo")
}

test "a print from the browser's menu can't be undone, and its spots are never reused" {
  tab = open_step("Roles")
  tab.click("Vendor in Stage")
  go_to(tab, "Print")
  tab.set_printing(true)
  tab.set_printing(false)
  expect tab.is_disabled("Undo")
  remove_zone(tab, 3)
  expect tab.texts(spot_tile(3)) == ["3 Retired Barns tabs may still be worn"]
  expect tab.is_disabled(spot_tile(3))
}

test "each gate's card shows its tab where the passes have it" {
  tab = open_step("Zones")
  remove_zone(tab, 2)
  go_to(tab, "Print")
  tab.click("Gate cards")
  expect tab.texts(css(".banner text"))
    == ["Main Gate", "Barns", "Food Court", "Stage", "Cash Office", "Night Camp"]
  stage = ".paper:nth-child(4)"
  expect tab.texts(css("{stage} .position text")) == ["It’s in spot 5, counting from the left"]
  expect tab.attribute(css("{stage} .tab path"), "d") == Symbol.bolt.path
  expect tab.attribute(css("{stage} .stop"), "x") == "614"  // The fifth spot begins 60 mm along.

  // Printing the cards doesn't count as printing any pass.
  tab.click("Print 6 sheets")
  tab.click("New and changed")
  expect tab.count(css(".uncut-pass")) == 10
}

test "a torn pass can be printed again by itself" {
  tab = open_step("Print")
  print_waiting(tab)
  tab.click("Pick people")
  tab.type("Whose passes", "quinones")
  tab.click("Tomás Quiñones (Exhibitor)")
  expect tab.texts(css(".name text")) == ["Tomás Quiñones"] and tab.is_enabled("Print 1 sheet")
}

test "the printed cut goes round a judge's tabs, in spots 1 to 3, 5 and 7" {
  tab = open_step("Print")
  points = tab.attribute(css(".paper:first-child .uncut-pass:first-of-type .cut"), "points") else ""
  expect points.words().list().filter_map(point => point.strip_suffix(",850")).join(" ")
    == "0 150 150 300 300 450 600 750 900 1050"
}

test "on paper, the ruler is 127 mm, and the passes lie apart and within the sheet" {
  tab = open_step("Print")
  tab.set_printing(true)
  sheet = tab.bounding_box(css(".paper:first-child"))
  ruler = tab.bounding_box(css(".paper:first-child .ruler"))
  expect (ruler.height / pixels_per_mm - 127.0).abs() < 0.05
  advice = tab.bounding_box(css(".paper:first-child .one-side"))
  expect is_within(advice, sheet)
  cuts = tab.bounding_boxes(css(".paper:first-child .cut"))
  expect not cuts.any(cut => cut.overlaps(advice))
  for i, cut in cuts {
    expect sheet.x < cut.x and cut.x + cut.width < sheet.x + sheet.width
    expect sheet.y < cut.y and cut.y + cut.height < sheet.y + sheet.height
    expect not cut.overlaps(ruler) and not cuts[..i].any(other => other.overlaps(cut))
  }
}

// A slow model of a print's question, written from the ticket's words. Its fair has two people, who
// each go by two names.
data Card { number: Int, who: Int, name: Text, is_lost: Bool = false }

data Model {
  names: List<Text> = ["Ann", "Bo"],
  cards: List<Card> = [],
  last_number: Int = 0,
  is_everyone: Bool = false,
  asked: List<Card> = [],  // Those of every try that she has yet to answer for.
}

fn Model.sheets(self) -> List<Card> {
  var found = List<Card>(), last = @last_number
  for who, name in @names {
    good = @cards.filter(card => card.name == name and not card.is_lost)
    if good.first_where(card => @asked.has(card)) is some(card) {
      found.push(card)
    } else if @is_everyone or good.is_empty() or @asked.any(card => card.who == who) {
      last += 1
      found.push(Card { number: last, who, name })
    }
  }

  found
}

type Deed =
  | print
  | accept
  | scrap
  | look_around
  | rename
  | report
  | choose_again
  | choose_other
  | reload
  | new_season

fn choice(is_everyone: Bool) -> Str {
  if is_everyone { "Everyone" } else { "New and changed" }
}

// A deed that can be done from any window is done in `window`, which may be `tab`.
fn do_deed(tab: BrowserTab, window: BrowserTab, edit model: Model, deed: Deed, who: Int) {
  match deed {
    :print => if not model.sheets().is_empty() {
      fresh = model.sheets().filter(card => card.number > model.last_number)
      model.cards += fresh
      model.asked += fresh
      model.last_number += fresh.size
      tab.click("Print 1 sheet")
    }
    :accept => if not model.asked.is_empty() { tab.click("Yes, all good") }
    :scrap => if not model.asked.is_empty() {
      model.cards.retain(card => not model.asked.has(card))
      tab.click("No, scrap them")
    }
    :look_around => go_to(window, "Arrange")
    :rename => {
      name = copy model.names[who]
      model.names[who] = if name.strip_suffix(" Lee") is some(first) {
        "{first}"
      } else {
        "{name} Lee"
      }

      rename_person(window, name, model.names[who])
    }
    :report => if model.cards.find_last_where(card => card.who == who and not card.is_lost)
        is some(at) {
      model.cards[at].is_lost = true
      report_lost(window, "{model.cards[at].name}, {model.cards[at].number}")
    }
    :choose_again | :choose_other => {
      if deed is :choose_other { model.is_everyone = not model.is_everyone }
      tab.click(choice(model.is_everyone))
    }
    :reload => tab.reload()
    :new_season => {
      model.cards = []
      go_to(window, "Zones")
      begin_season(window)
    }
  }

  if deed is :accept | :scrap | :choose_other | :reload | :new_season { model.asked = [] }
  if not tab.is_visible("Print and cut") {
    if model.asked.is_empty() { model.is_everyone = false }
    go_to(tab, "Print")
  }
}

// Each run is one long session, since a test that prints needs Chromium.
test "whatever she does between tries, the question and the record agree with a model" {
  set_time_limit(240s)
  var rng = random.new(each(1, 2)), model = Model {}, fair = Fair()
  role = fair.add_role("Vet")
  for name in model.names { fair.add_person(Person { name, role }) }
  (tab, other) = (open_fair(fair, "Print"), open_tab("/"))
  for _ in 0..3 {
    var deeds: List<Deed> = Deed.all + [Deed.rename, :report]
    rng.shuffle(edit deeds)
    for drawn in deeds {
      for deed in [Deed.print, drawn] {
        if deed is :print and rng.below(3) == 0 { continue }
        do_deed(tab, if rng.below(3) == 0 { other } else { tab }, edit model, deed, rng.below(2))
        saved = saved_fair(tab) else panic("nothing is saved")
        expect saved.worn.map(paper => (paper.number else 0, paper.name, paper.is_lost))
          == model.cards.map(card => (card.number, card.name, card.is_lost))
        expect tab.is_visible(question) == not model.asked.is_empty()
        expect chosen_job(tab) == choice(model.is_everyone)
        expect tab.texts(css(".serial text")) == model.sheets().map(card => "{card.number}")
      }
    }
  }
}
