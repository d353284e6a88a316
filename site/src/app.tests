import test_tabs { BrowserTab, css, open_tab }
import ./playing { begin_reign, bijous_reign, first_moves, resume }

with test_tabs

test "the first year of reign 7 goes as README.md tells it" {
  tab = begin_reign(7)
  expect tab.texts(css(".heir strong, .heir small")) == ["Meringue", "Your heir: 43 points"]
  for label in ["Anthony van Tyke", "Commission Van Tyke"] { tab.click(label) }
  for (feature, steps) in [("Ears", "-5"), ("Eyes", "-4"), ("Brow", "-3")] {
    tab.type(feature, steps)
  }

  expect tab.texts(css(".marked .reading")) == ["5 shorter", "4 smaller", "3 flatter"]
  expect tab.is_visible("Your marks explain this portrait.")
  tab.click("Send it to the courts")
  expect tab.texts(css(".choice:nth-child(2) :is(h2, .appraisal span)"))
    == ["Dumpling", "76 as painted", "40 corrected"]
  expect tab.texts(css(".appraisal .shown b")) == ["79", "40", "73", "85", "76"]

  for label in ["Figaro", "Send for Figaro"] { tab.click(label) }
  expect tab.has_text(css(".lead"), "promised 85 points, and the dog earns 40.")
  expect tab.is_visible("Corrections for Le Bark")
  for label in ["On to the puppies", "Rollo", "Keep Rollo"] { tab.click(label) }
  expect tab.texts(css(".calendar strong, .heir strong")) == ["1661", "Rollo"]
}

test "the calendar counts down to the Jubilee" {
  tab = resume(first_moves(bijous_reign(), 30))
  expect tab.texts(css(".calendar :is(strong, small)")) == ["1666", "Jubilee in 1 year"]
}

test "resigning asks first" {
  tab = begin_reign(7)
  tab.click("Resign")
  tab.click("Cancel")
  expect tab.is_visible("1660")
  tab.click("Resign")
  tab.click("Yes, resign")
  tab.reload()
  expect tab.is_visible("Take up your post")
}

test "a new reign begins in the kennel, wherever the last one was left" {
  tab = begin_reign(7)
  for label in ["Notebook", "Resign", "Yes, resign"] { tab.click(label) }
  tab.type("Reign number", each("7", "8"))
  tab.click("Take up your post")
  expect tab.texts(css("#rooms [aria-selected=true]")) == ["Kennel"]
}

test "a whole reign can be played, and each scene takes the focus" {
  tab = begin_reign(each(1, 2))
  for year in 1660..=1667 {
    expect tab.texts(css(".calendar strong")) == ["{year}"]
    for _ in 0..if year < 1667 { 5 } else { 4 } {
      expect tab.is_focused(css("h1"))
      if tab.count(css(".choice")) > 0 { tab.click(css(".choice:nth-child(2) .choose")) }
      tab.click(css(".onward button"))
    }
  }

  expect tab.texts(css("h1")) == ["The Jubilee of 1667"]
}
