import test_tabs { css }
import ../playing { begin_reign, draws, looks_of, resume }
import ../rules/chronicle { Chronicle }

with test_tabs

test "a painter has to be chosen, and the choice can be changed" {
  tab = begin_reign(7)
  expect tab.is_disabled("Choose a painter")
  tab.click("Hans Houndbein")
  tab.click("Anthony van Tyke")
  expect tab.texts(css(".chosen h2")) == ["Anthony van Tyke"]
  expect not tab.is_disabled("Commission Van Tyke")
  expect tab.texts(css(".known"))[..2] == ["Known at Schnauzburg", "Known at Barkendam"]
  expect tab.texts(css(".tastes dd"))[2..4] == ["loves a long muzzle", "loves a domed brow"]
}

test "a forecast comes from the keeper's notes, even when they're wrong" {
  var chronicle = Chronicle(7)
  chronicle.notes[:van_tyke] = honest.with_shift(:muzzle, -2)
  tab = resume(chronicle)
  expect tab.count(css(".choice .spaniel")) == 1
  expect draws(tab, ".choice .frame-van_tyke", looks_of([5, 8, 6, 7, 13, 8]))
  expect tab.texts(css(".lies"))[..2] == ["No habits marked", "Shortens the muzzle by 2"]
}

test "a double click on a commission doesn't send the portrait unseen" {
  tab = begin_reign(7)
  tab.click("Anthony van Tyke")
  tab.double_click("Commission Van Tyke")
  expect tab.texts(css("h1")) == ["Van Tyke unveils the portrait"]
}
