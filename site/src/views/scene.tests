import test_tabs { css }
import ../playing { reign_7_after }

with test_tabs

test "a control that Tab reaches isn't left behind the bar at the foot of the window" {
  tab = reign_7_after([:commission(:van_tyke), :send_portrait])
  tab.resize(1280, 700)
  tab.press_in("Gaspard", "tab")
  expect tab.is_focused("Look closer at Gaspard")
  expect not tab.bounding_box(css(":focus")).overlaps(tab.bounding_box(css(".onward")))
}
