import test_tabs { css, open_tab }
import ../saves { saved_reign }

with test_tabs

test "a reign begins with or without a number, and outlasts a reload" {
  tab = open_tab("/")
  tab.click("Take up your post")
  heir = tab.texts(css(".heir"))
  tab.reload()
  expect heir.size == 1 and tab.texts(css(".heir")) == heir
  expect tab.is_visible("Jubilee in 7 years")
}

test "the welcome explains the contest" {
  tab = open_tab("/")
  expect ["champions", "wager", "close breeding"].all(word => tab.has_text(css(".letter"), word))
}

test "a mistyped number doesn't begin a reign" {
  typed = each("0", "1000000", "4x", "-3")
  tab = open_tab("/")
  tab.type("Reign number", typed)
  tab.press("enter")
  expect tab.is_visible("Give a number from 1 to 999999, or leave it blank.")
  expect tab.is_disabled("Take up your post")
}

test "a number may have spaces round it or zeros before it, but no exponent" {
  (typed, number, heir) = each((" 999999 ", 999_999, "Nerissa"), ("007", 7, "Meringue"))
  tab = open_tab("/")
  tab.type("Reign number", "1e3")
  expect tab.is_disabled("Take up your post")
  tab.type("Reign number", typed)
  tab.click("Take up your post")
  expect tab.texts(css("h1")) == ["Who shall paint {heir}?"] and saved_reign(tab)?.number == number
}
