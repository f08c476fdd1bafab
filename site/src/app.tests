import test_tabs { css, open_tab }
import ./helpers { previewed, tab_words }

with test_tabs

test "the preview goes through everyone's pass, and wraps round" {
  tab = open_tab("/")
  expect tab.texts(css(".preview .name text, .preview .role text")) == ["Marisol Okafor", "Judge"]
  expect tab_words(tab, ".preview") == "Main Gate Show Ring Barns Stage Night Camp"
  tab.click("Previous pass")
  expect tab.is_visible("Pass 10 of 10")
  expect previewed(tab) == "Pass for Kofi Brennan, Performer: Main Gate, Food Court, Stage"
}
