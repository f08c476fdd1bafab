import test_tabs { BrowserTab, css }
import ../helpers { open_step }

with test_tabs

const picture = css(".preview .pass-picture")

fn top_of(tab: BrowserTab, selector: Str) -> F64 { tab.bounding_boxes(css(selector))[0].y }

fn is_name_on_top(tab: BrowserTab) -> Bool { top_of(tab, ".name") < top_of(tab, ".role") }

test "the buttons change the chosen line alone" {
  tab = open_step("Arrange")
  name_x = tab.attribute(css(".name text"), "x")
  for button in ["Role", "Role on a ribbon", "Left", "Shorter", "Up"] { tab.click(button) }
  expect tab.attribute(css(".role text"), "x") == "50"
  expect tab.attribute(css(".role text"), "font-size") == "83"
  expect tab.attribute(css(".grip-role"), "y") == "450"
  expect tab.attribute(css(".name text"), "x") == name_x
}

test "the lines swap, the symbols move, and Reset puts both back" {
  tab = open_step("Arrange")
  tab.click("Swap lines")
  tab.click("Below words")
  expect not is_name_on_top(tab) and top_of(tab, ".tab text") < top_of(tab, ".tab path")
  tab.click("Alone")
  expect tab.count(css(".tab text")) == 0
  tab.click("Reset")
  expect is_name_on_top(tab) and top_of(tab, ".tab path") < top_of(tab, ".tab text")
}

test "a whole drag is one step to undo" {
  tab = open_step("Arrange")
  tab.finger_down(picture, 600.0, 520.0)
  tab.finger_move(picture, 600.0, 100.0)
  tab.finger_up()
  expect not is_name_on_top(tab)
  tab.click("Undo")
  expect is_name_on_top(tab) and tab.is_disabled("Undo")
}

test "a drag ignores a second finger, and changes nothing if it's interrupted" {
  tab = open_step("Arrange")
  tab.finger_down(picture, 600.0, 520.0)
  tab.finger_move(picture, 600.0, 100.0)
  tab.finger_down(picture, 200.0, 400.0, finger: 2)
  tab.finger_up(finger: 2)
  expect not is_name_on_top(tab)
  tab.cancel_touch()
  expect is_name_on_top(tab) and tab.is_disabled("Undo")
}
