import test_tabs { css, open_blank_tab, wait }
import ../helpers { go_to, is_within, open_fair }
import ../rules/fair { Person }
import ../rules/fixtures { vendor }
import ../rules/marks { Symbol }
import ../rules/numbering
import ../rules/sample { sample_fair }

with test_tabs

test "an empty list says so, under its zone's name and symbol and the time that it's printed" {
  tab = open_blank_tab()
  tab.set_time_zone("America/Chicago")
  tab.visit("/")
  go_to(tab, "Print")
  tab.click("All refuse lists")
  stage = ".paper:nth-child(5)"
  expect tab.attribute(css("{stage} .banner > path"), "d") == Symbol.bolt.path
  expect tab.texts(css("{stage} .all-clear text"))
    == ["This refuse list is empty. There are no passes to refuse."]
  wait(25h)  // The clock starts at 09:00 UTC on March 1.
  tab.click("Print 7 sheets")
  expect tab.texts(css("{stage} .banner text")) == ["Stage", "Page 1 of 1", "Mar 2, 2027, 4:00 AM"]
}

test "a long list runs on, with each line whole and each page headed" {
  set_time_limit(120s)
  var fair = sample_fair()
  for number in 11..=130 {
    name = if number % 40 == 0 { "W".repeat(70) } else { "Stall {number}" }
    fair.add_person(Person { name, role: vendor })
  }

  due = fair.passes()
  for paper in numbering.issue(edit fair, due)[10..] { fair.note_lost(paper) }
  for spot in [0, 3] { fair.remove_zone(spot) }
  tab = open_fair(fair, "Print")
  tab.click("New refuse lists")
  expect tab.is_enabled("Print 9 sheets")
  tab.set_printing(true)
  expect tab.texts(css(".refusal > :first-child text")) == List.filled_by(120, i => "{i + 11}")
  expect tab.texts(css(".gate text")) == List<Text>.filled(9, "Cash Office")
  expect tab.texts(css(".place text")) == List.filled_by(9, i => "Page {i + 1} of 9")
  for i, paper in tab.bounding_boxes(css(".paper")) {
    words = tab.bounding_boxes(css(".paper:nth-child({i + 1}) text"))
    for at, box in words {
      expect is_within(box, paper) and not words[..at].any(other => other.overlaps(box))
    }
  }
}
