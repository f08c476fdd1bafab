import test_tabs { css, open_tab }
import ./helpers { add_person, go_to, name_zone, previewed, print_waiting, tab_words }

with test_tabs

test "the preview goes through everyone's pass, and wraps round" {
  tab = open_tab("/")
  expect tab.texts(css(".preview .name text, .preview .role text")) == ["Marisol Okafor", "Judge"]
  expect tab_words(tab, ".preview") == "Main Gate Show Ring Barns Stage Night Camp"
  tab.click("Previous pass")
  expect tab.is_visible("Pass 10 of 10")
  expect previewed(tab) == "Pass for Kofi Brennan, Performer: Main Gate, Food Court, Stage"
}

test "every step fits the screen with the longest names, and its buttons are big" {
  set_time_limit(120s)
  tab = open_tab("/")
  tab.click("12 spots 180 × 85 mm")
  name_zone(tab, 12, "W".repeat(28))
  add_person(tab, "{"W".repeat(70)}, {"M".repeat(32)}")
  for width in [390, 768, 1024] {
    tab.resize(width, 900)
    for step in Step.all {
      go_to(tab, step.label)
      expect not tab.overflows_horizontally(css("html"))
      for button in tab.bounding_boxes(css("button")) {
        expect button.width >= 56.0 and button.height >= 56.0
      }
    }
  }
}

test "the browser's menu prints no pass from another step, where it wouldn't be recorded" {
  set_time_limit(120s)
  tab = open_tab("/")
  print_waiting(tab)
  go_to(tab, "Roles")
  tab.click("Vendor in Cash Office")
  for step in ["Zones", "Roles", "Arrange", "Paces", "Snip"] {
    go_to(tab, step)
    expect tab.screen().contains("GATE PASS")
    tab.set_printing(true)
    expect tab.screen() == "at /\nTo print passes or gate cards, choose them in step 6."
    tab.set_printing(false)
  }
}

test "tapping at random breaks nothing" {
  set_time_limit(120s)
  open_tab("/").run_random_steps(120)
}
