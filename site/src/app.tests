import test_tabs { css, open_tab }
import ./playing { begin_reign }

with test_tabs

test "a reign begins with or without a number, and outlasts a reload" {
  tab = open_tab("/")
  tab.click("Take up your post")
  heir = tab.texts(css(".heir"))
  tab.reload()
  expect heir.size == 1 and tab.texts(css(".heir")) == heir
  expect tab.is_visible("Jubilee in 7 years")
}

test "a mistyped number doesn't begin a reign" {
  typed = each("0", "1000000", "4x", "-3")
  tab = open_tab("/")
  tab.type("Reign number", typed)
  tab.press("enter")
  expect tab.is_visible("Give a number from 1 to 999999, or leave it blank.")
  expect tab.is_disabled("Take up your post")
}

test "resigning asks first" {
  tab = begin_reign(7)
  tab.click("Resign")
  tab.click("Cancel")
  expect tab.is_visible("1660")
  tab.click("Resign")
  tab.click("Yes, resign")
  tab.reload()
  expect tab.is_visible("Take up your post")
}

test "a damaged save is reported, and a new reign can begin" {
  tab = open_tab("/")
  tab.store(:local, "portrait-of-a-suitor", `{"reign":{"number":0}}`)
  tab.reload()
  expect tab.is_visible("Your saved reign couldn't be read.")
  tab.click("Take up your post")
  expect tab.is_visible("1660")
}
