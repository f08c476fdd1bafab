// What's on the cutting sheets, and how they measure on paper.
import test_tabs { BoundingBox, css }
import ../../helpers {
  go_to, is_within, open_fair, open_step, paste_people, pixels_per_mm, remove_zone, tab_words,
}
import ../../rules/fair { Person }
import ../../rules/fixtures { judge, printed_unnumbered }
import ../../rules/sample { sample_fair }

with test_tabs

test "the sheets have everyone once, with the forbidden and spare spots marked for cutting" {
  tab = open_step("Print")
  expect tab.count(css(".paper")) == 3 and tab.count(css(".uncut-pass")) == 10
  expect tab.count(css(".tab")) == 41 and tab.count(css(".waste")) == 39
  last = ".paper:last-child"
  expect tab.texts(css("{last} .name text")) == ["Dolly Whitefeather", "Kofi Brennan"]
  expect tab_words(tab, last) == "Main Gate Food Court Stage Main Gate Food Court Stage"
  for left in [150, 300, 750, 900, 1050] {
    expect tab.count(css("{last} .waste[transform='translate({left} 620)']")) == 2
  }
}

test "the printed cut goes round a judge's tabs, in spots 1 to 3, 5 and 7" {
  tab = open_step("Print")
  points = tab.attribute(css(".paper:first-child .uncut-pass:first-of-type .cut"), "points") else ""
  expect points.words().list().filter_map(point => point.strip_suffix(",850")).join(" ")
    == "0 150 150 300 300 450 600 750 900 1050"
}

test "the step and every sheet say to print on one side only" {
  tab = open_step("Print")
  expect tab.has_text(css("main hgroup"), "Print on one side only.")
  for number in 1..=3 {
    expect tab.texts(css(".paper:nth-child({number}) text")).has("Print on one side only.")
  }
}

test "a pass prints at its stated size" {
  set_time_limit(120s)
  (spots, width) = each((5, 75), (8, 120), (10, 150), (12, 180))
  tab = open_step("Zones")
  for number in [6, 7] { remove_zone(tab, number) }
  tab.click("{spots} spots {width} × 85 mm")
  go_to(tab, "Print")
  tab.set_printing(true)
  expect not tab.is_visible("Print and cut")

  // On paper, the sheet is turned on its side.
  for cut in tab.bounding_boxes(css(".cut")) {
    expect (cut.height / pixels_per_mm - F64(width)).abs() < 0.05
    expect (cut.width / pixels_per_mm - 85.0).abs() < 0.05
  }
}

test "on paper, the ruler is 127 mm, and the passes lie apart and within the sheet" {
  tab = open_step("Print")
  tab.set_printing(true)
  sheet = tab.bounding_box(css(".paper:first-child"))
  ruler = tab.bounding_box(css(".paper:first-child .ruler"))
  expect (ruler.height / pixels_per_mm - 127.0).abs() < 0.05
  advice = tab.bounding_box(css(".paper:first-child .one-side"))
  expect is_within(advice, sheet)
  cuts = tab.bounding_boxes(css(".paper:first-child .cut"))
  expect not cuts.any(cut => cut.overlaps(advice))
  for i, cut in cuts {
    expect sheet.x < cut.x and cut.x + cut.width < sheet.x + sheet.width
    expect sheet.y < cut.y and cut.y + cut.height < sheet.y + sheet.height
    expect not cut.overlaps(ruler) and not cuts[..i].any(other => other.overlaps(cut))
  }
}

// The turned pass has its tabs on the left, and its hole on the right.
fn is_on_face(words: BoundingBox, cut: BoundingBox) -> Bool {
  words.x > cut.x + 23.0 * pixels_per_mm
    and words.x + words.width < cut.x + cut.width - 10.5 * pixels_per_mm
    and words.y > cut.y + 3.0 * pixels_per_mm
    and words.y + words.height < cut.y + cut.height - 3.0 * pixels_per_mm
}

test "as a browser draws them, awkward names stay clear of the cuts" {
  // These are vowel signs, which have no width of their own. Only a saved fair can have so many.
  var fair = printed_unnumbered(sample_fair())
  fair.add_person(Person { name: "\u{941}".repeat(40), role: judge })
  tab = open_fair(fair, "Print")
  awkward = [
    "W".repeat(70),
    "Ågjy",
    "Ễ",
    "ЖЩЮЖЩЮЖЩЮЖЩЮ",
    "عبدالرحمن",
    "山田太郎",
    "🐄🐖🐓🐑🐐🐎",
    "@".repeat(20),
  ]
  paste_people(tab, awkward.map(name => "{name}, Judge").join("\n"))
  tab.click("Add 8 people")
  go_to(tab, "Print")
  tab.set_printing(true)
  names = tab.bounding_boxes(css(".name"))
  expect names.size == 9
  for i, cut in tab.bounding_boxes(css(".cut")) { expect is_on_face(names[i], cut) }
}
