import test_tabs { BrowserTab, css, open_tab }
import ../art/anatomy
import ../playing { begin_reign, draws, looks_of, reign_7_after }

with test_tabs

const meringue = looks_of([5, 10, 6, 7, 13, 8])

test "the portrait is the painter's, and marking it brings it back to the dog" {
  tab = begin_reign(7)
  tab.click("Anthony van Tyke")
  tab.click("Commission Van Tyke")
  expect draws(tab, ".canvas", looks_of([10, 10, 6, 11, 16, 8])) and draws(tab, ".sitter", meringue)
  expect tab.is_visible("3 features are still unexplained.")
  expect tab.count(css(".tracing path[d='{anatomy.ear(meringue)}']")) == 1

  tab.type("Ears", "-5")
  tab.type("Eyes", "-4")
  expect draws(tab, ".canvas", looks_of([5, 10, 6, 7, 16, 8]))
  expect tab.count(css(".tracing path[d='{anatomy.ear(meringue)}']")) == 1
  expect tab.is_visible("1 feature is still unexplained.")

  tab.type("Brow", "-3")
  expect tab.is_visible("Your marks explain this portrait.") and draws(tab, ".canvas", meringue)
  expect tab.texts(css(".reading"))
    == ["5 shorter", "as it is", "as it is", "4 smaller", "3 flatter", "as it is"]

  tab.click("As painted")
  expect draws(tab, ".canvas", looks_of([10, 10, 6, 11, 16, 8]))
}

test "in a narrow window, the pictures leave room to use the sliders" {
  tab = reign_7_after([:commission(:van_tyke), :send_portrait, :accept(:barkendam)])
  tab.resize(730, 650)
  tab.press_in("Never paints an underbite", "shift+tab")
  for _ in 0..6 { tab.press("shift+tab") }
  expect tab.is_focused("Ears")
  (easels, foot) = (tab.bounding_box(css(".easels")), tab.bounding_box(css(".onward")))
  expect not tab.bounding_box("Ears").overlaps(easels)
  expect foot.y - easels.height >= 200.0
}
