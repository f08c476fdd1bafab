import test_tabs { BrowserTab, css }

// What a screen reader says of the pass in the preview.
pub fn previewed(tab: BrowserTab) -> Text { tab.name_of(css(".preview .pass-picture")) }

// The words on the tabs that are drawn inside an element, from left to right.
pub fn tab_words(tab: BrowserTab, within: Str) -> Text {
  tab.texts(css("{within} .tab text")).join(" ")
}
