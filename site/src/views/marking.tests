import test_tabs
import ../playing { reign_7_after }

with test_tabs

test "marks that are rubbed out can be put back, until a slider moves" {
  tab = reign_7_after([:commission(:van_tyke)])
  tab.type("Ears", "-5")
  tab.click("Never paints an underbite")
  tab.press_in("Rub out", "enter")
  expect tab.value("Ears") == "0" and not tab.is_checked("Never paints an underbite")
  expect tab.is_visible("Put back") and tab.is_focused("Put back")

  tab.press("enter")
  expect tab.is_focused("Rub out") and not tab.is_visible("Put back")
  for _ in 0..2 {
    expect tab.value("Ears") == "-5" and tab.is_checked("Never paints an underbite")
    tab.reload()
  }

  tab.click("Rub out")
  tab.type("Eyes", "1")
  expect not tab.is_visible("Put back")
  tab.type("Eyes", "0")
  expect tab.is_disabled("Rub out")
}
